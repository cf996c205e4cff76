import ./helpers { ran, story_of }
import ./story { Batch, Entry, Name }

type Corrections = u32 where it <= 3

// Each entry is in one of two tests, and each diary has corrected it some number of times.
test "a message names just the entries that stopped or began counting" (
  copies: [(Bool, Corrections, Corrections)],
) {
  blank = Diary([story_of([], id: "a", name: "test_a"), story_of([], id: "b", name: "test_b")])
  var before = copy blank, theirs = copy blank
  for at, (is_first, in_ours, in_theirs) in copies {
    (id, entry) = (if is_first { "a" } else { "b" }, ran(at, "Linux", at + 2, 1))
    before.log(id, Entry { ..entry, corrections: in_ours })
    theirs.log(id, Entry { ..entry, corrections: in_theirs })
  }

  var after = copy before
  after.merge(theirs)
  said = of(before, theirs, after)
  for i, story in after.stories {
    for j, entry in story.entries {
      was = before.stories[i].entries[j]
      named = "“{words.title(entry)}” in {story.name}."
      expect said.contains("struck out {named}") == (was.is_failure() and not entry.is_failure())
      expect said.contains("restored {named}") == (entry.is_failure() and not was.is_failure())
    }
  }
}

type Choice = Int where 0 <= it <= 4

// Each copy of a batch is in one of two tests, and has been renamed to some platform.
fn renamed_copies(copies: [(Choice, Bool, Choice)]) -> Diary {
  platforms: List<Name> = ["a", "A", "b", "c", "d"]
  var made = Diary([story_of([], id: "true"), story_of([], id: "false", name: "test_b")])
  for (at, is_first, platform) in copies {
    batch = Batch { platform: platforms[platform], runs: 9, failures: 0, former: ["Linux"] }
    made.log("{is_first}", Entry { ..ran(at, "Linux", 9), event: :batch(batch) })
  }

  made
}

test "a message names just the pairs of platforms that a batch is on in the two diaries" (
  ours: [(Choice, Bool, Choice)],
  theirs: [(Choice, Bool, Choice)],
) {
  said = about_platform_names(renamed_copies(ours), renamed_copies(theirs)).lower_ascii()
  keys = ["a", "a", "b", "c", "d"]
  for first in keys {
    for second in keys {
      is_disputed = first != second and ours.any(a => theirs.any(b => {
        a.0 == b.0 and [keys[a.2], keys[b.2]].sorted() == [first, second].sorted()
      }))

      mentions = ["“{first}” is its “{second}”", "“{second}” is its “{first}”"]
      expect mentions.sum(it => said.split_text(it).list().size - 1)
        == if is_disputed { 1 } else { 0 }
    }
  }
}

// Entries are named by their hours, so two tests that have drawn the same hour share an entry.
data Drawn { id: Choice, name: Choice, hours: List<Choice> } where hours.size <= 2

fn diary_of(tests: [Drawn]) -> Diary {
  var made = Diary()
  for test in tests {
    id = if test.id == 0 { "example-0" } else { "{test.id}" }
    if made.find(id) is not none { continue }
    made.begin_story(id, "test_{test.name}") catch :name_taken { continue }
    for at in Set.of(test.hours) { made.log(id, ran(at, "Linux", 9)) }
  }

  made
}

// Each of the file's tests has a failure of its own, which shows where the merge really put it.
test "a message warns of just the real tests of ours that may have missed a file's failure" (
  our_tests: [Drawn],
  their_tests: [Drawn],
) {
  before = diary_of(our_tests)
  var theirs = diary_of(their_tests), after = copy before
  for i, story in copy theirs.stories { theirs.log(story.id, ran(10 + i, "Linux", 9, 1)) }
  after.merge(theirs)

  var expected = ""
  for i, sent in theirs.stories {
    failure = ran(10 + i, "Linux", 9, 1)
    home = after.stories.first_where(it => it.entries.has(failure)) else panic("it was merged")
    for other in before.stories {
      if other.id == home.id or other.id == "example-0" { continue }
      if other.name == sent.name or other.entries.any(entry => sent.entries.has(entry)) {
        expected.add(
          " Your {home.name} got the entries of the file's {sent.name}, but your {other.name} may be the same test, and may have missed them."
        )
      }
    }
  }

  expect about_tests_passed_over(before, theirs, after) == expected
  expect about_bars_for_luck(before, theirs).is_empty()
}
