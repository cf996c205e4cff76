import ./helpers { fixed, hour, ran, story_of, struck }
import ./verdict { judge }

fn read_at_noon(input: Input, kind: Kind = :batch, last_hour: Int = 1) -> Entry {
  read_after([ran(last_hour, "Linux", 9)], input, kind: kind)
}

// It's noon here too.
fn read_after(entries: [Entry], input: Input, kind: Kind = :batch) -> Entry {
  story = story_of(entries)
  input.entry(kind, "new", Diary([story]), story, hour(12))
}

const good = Input { platform: " linux ", runs: 10, failures: 10, when: :just_now }

test "a batch is dated now, and takes the diary's spelling of its platform" {
  expect read_at_noon(good) == Entry { ..ran(12, "Linux", 10, 10), id: "new" }
}

test "just now comes after an entry from a clock that runs fast" {
  expect read_at_noon(good, last_hour: 13).at == hour(13) + 1ms
}

test "a clock that runs fast doesn't carry our clean runs past a fix that's still to come" {
  entries: List<Entry> = [ran(1, "Linux", 9, 5), Entry { ..ran(2, "macOS", 9), at: hour(12) + 50m }]
  ours = read_after(entries, Input { ..good, failures: 0 })
  fix = Entry { ..fixed(12), at: hour(12) + 20m }
  expect judge(entries + [ours, fix], :usual).streak() == 0
}

test "a wrong date that's been struck out doesn't pass to the next entry" {
  expect read_after([struck(ran(9000, "Linux", 9))], good).at == hour(12)
}

test "a time that was typed is used only while Earlier is chosen" {
  expect read_at_noon(Input { ..good, when: :earlier, at: hour(3) }).at == hour(3)
  expect read_at_noon(Input { ..good, at: hour(3) }).at == hour(12)
}

test "a fix needs no answer, and then landed just now" {
  expect read_at_noon(Input { note: "Seed it" }, kind: :fix).at == hour(12)
}

test "each mistake has its own message" {
  expect read_at_noon(Input { ..good, platform: " " }) fails Problem.no_platform
  expect read_at_noon(Input { ..good, runs: none }) fails Problem.bad_runs
  expect read_at_noon(Input { ..good, runs: 0 }) fails Problem.bad_runs
  expect read_at_noon(Input { ..good, runs: 1_000_001 }) fails Problem.bad_runs
  expect read_at_noon(Input { ..good, failures: none }) fails Problem.bad_failures
  expect read_at_noon(Input { ..good, failures: -1 }) fails Problem.bad_failures
  expect read_at_noon(Input { ..good, failures: 11 }) fails Problem.too_many
  expect read_at_noon(Input { ..good, when: none }) fails Problem.no_beginning
  expect read_at_noon(Input { ..good, when: none, at: hour(3) }) fails Problem.no_beginning
  expect read_at_noon(Input { ..good, when: :earlier }) fails Problem.no_time
  expect read_at_noon(Input { ..good, when: :earlier, at: hour(13) }) fails Problem.in_future
  expect read_at_noon(Input { note: " " }, kind: :fix) fails Problem.no_description
}
