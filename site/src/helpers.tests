// Entries for tests of the rules. Each is dated by an hour, counted from any day.
import ./story { Batch, Entry, Name, Runs, Story }

pub fn hour(number: Int) -> Moment { Moment.from_ms(number * 3_600_000) }

pub fn ran(at: Int, platform: Name, runs: Runs, failures: Int = 0) -> Entry {
  Entry { id: "{platform}-{at}", at: hour(at), event: :batch(Batch { platform, runs, failures }) }
}

pub fn fixed(at: Int) -> Entry {
  Entry { id: "fix-{at}", at: hour(at), event: :fix, note: "Fix at {at}" }
}

pub fn struck(entry: Entry) -> Entry { Entry { ..entry, corrections: 1 } }

pub fn story_of(entries: [Entry], id: Str = "solve", name: Name = "test_solve") -> Story {
  var story = Story(id, name)
  for entry in entries { story.add(entry) }
  story
}

// A run a night on each of three platforms. It failed on Windows on two nights, and a fix
// landed between nights 70 and 71.
pub fn nightly_story(failed_on: [Int] = [10, 30]) -> Story {
  platforms: List<Name> = ["Windows", "Linux", "macOS"]
  var story = story_of([fixed(70 * 24 + 12)])
  for night in 1..=120 {
    for platform in platforms {
      has_failed = platform == "Windows" and failed_on.has(night)
      story.add(ran(night * 24 + 2, platform, 1, if has_failed { 1 } else { 0 }))
    }
  }

  story
}
