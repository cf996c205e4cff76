// Entries and stories for tests. Most are dated by an hour, counted from any day. Those that are
// used beside CI's reports are dated in December 2026, since no report is from before 2000.
import time
import ./diary { Diary }
import ./story { Batch, Entry, Name, Runs, Story }

pub fn hour(number: Int) -> Moment { Moment.from_ms(number * 3_600_000) }

pub fn ran(at: Int, platform: Name, runs: Runs, failures: Int = 0) -> Entry {
  Entry { id: "{platform}-{at}", at: hour(at), event: :batch(Batch { platform, runs, failures }) }
}

pub fn fixed(at: Int) -> Entry {
  Entry { id: "fix-{at}", at: hour(at), event: :fix, note: "Fix at {at}" }
}

pub fn struck(entry: Entry) -> Entry { Entry { ..entry, corrections: 1 } }

pub fn story_of(entries: [Entry], id: Str = "solve", name: Name = "test_solve") -> Story {
  var story = Story(id, name)
  for entry in entries { story.add(entry) }
  story
}

// A run a night on each of three platforms. It failed on Windows on two nights, and a fix
// landed between nights 70 and 71.
pub fn nightly_story(failed_on: [Int] = [10, 30]) -> Story {
  platforms: List<Name> = ["Windows", "Linux", "macOS"]
  var story = story_of([fixed(70 * 24 + 12)])
  for night in 1..=120 {
    for platform in platforms {
      has_failed = platform == "Windows" and failed_on.has(night)
      story.add(ran(night * 24 + 2, platform, 1, if has_failed { 1 } else { 0 }))
    }
  }

  story
}

pub fn moment(text: Str) -> Moment { time.parse(text) else panic("it's a timestamp") }

pub fn december(day: Int, platform: Name, runs: Runs, failures: Int = 0) -> Entry {
  at = moment("2026-12-{day.zero_pad(2)}T12:00:00Z")
  Entry { id: "{platform}-{day}", at, event: :batch(Batch { platform, runs, failures }) }
}

// 5 failures in 100 runs on Windows, and then a fix, which needs 64 clean runs.
pub fn svd_story(fixed_at: Str = "2026-12-05T10:00:00Z") -> Story {
  failing = Batch { platform: "Windows", runs: 100, failures: 5 }
  var story = Story("svd", "linalg.test_svd")
  story.add(Entry { id: "svd-1", at: moment("2026-12-01T12:00:00Z"), event: :batch(failing) })
  story.add(Entry { id: "svd-2", at: moment(fixed_at), event: :fix, note: "Seed it" })
  story
}

// `svd_story`, with 40 clean runs on "win64" and 30 on Windows, so that there are 34 to go.
pub fn split_story() -> Story {
  var story = svd_story()
  story.add(december(6, "win64", 40))
  story.add(december(7, "Windows", 30))
  story
}

pub fn svd_with(batches: [Entry]) -> Diary {
  var diary = Diary([svd_story()])
  for batch in batches { diary.log("svd", batch) }
  diary
}

// This is written out as the page has always saved it, so that old diaries are known to open.
pub const strict_backup = """
  \{"stories":[\{"id":"qr","name":"test_qr","entries":[
  \{"id":"a","at":"2027-02-22T09:00:00.000252Z","event":\{"type":"batch","platform":"Windows","runs":100,"failures":5},"note":"","author":"Ines","corrections":0},
  \{"id":"b","at":"2027-02-23T09:00:00Z","event":\{"type":"fix"},"note":"seed it","author":"","corrections":0},
  \{"id":"c","at":"2027-02-24T09:00:00Z","event":\{"type":"batch","platform":"Windows","runs":64,"failures":0},"note":"","author":"","corrections":0}
  ]}],"confidence":"strict"}
  """
