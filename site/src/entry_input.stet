// Turns what a volunteer has typed into an entry, or says what's wrong with it.
import unicode
import ./diary { Diary, spelling }
import ./evidence { latest }
import ./story { Batch, Entry, Name, Runs, Story }

pub type Kind = batch | fix

pub data Input {
  platform: Text = "",
  runs: Int? = none,
  failures: Int? = none,  // This starts blank, so that no batch is logged as clean by an oversight.
  is_earlier: Bool = false,
  at: Moment? = none,
  note: Text = "",
  author: Text = "",
}

// `field` is the id of the field to correct.
pub table Problem | field: Str | message: Str {
  no_platform     | "platform" | "Say which platform these runs were on."
  bad_runs        | "runs"     | "Give the number of runs, from 1 to 1,000,000."
  bad_failures    | "failures" | "Give the number of failures, or 0 if there were none."
  too_many        | "failures" | "There can't be more failures than runs."
  no_description  | "note"     | "Say what was changed."
  no_time         | "at"       | "Give the date and the time."
  in_future       | "at"       | "That time is still in the future."
}

pub fn Input.entry(self, kind: Kind, id: Str, diary: Diary, story: Story, now: Moment) -> Entry {
  // So a failure that's logged as just now always resets the streak.
  claim if succeeds and not @is_earlier {
    every entry in story.entries { entry.at <= result.at }
  }

  claim if succeeds and @is_earlier { @at == result.at and result.at <= now }

  note = unicode.trim(@note)
  if kind == :fix and note.is_empty() { fail Problem.no_description }
  Entry {
    id,
    event: if kind == :fix { :fix } else { :batch(@batch(diary)) },
    at: if @is_earlier { @earlier_moment(now) } else { just_now(story, now) },
    note,
    author: unicode.trim(@author),
  }
}

fn Input.batch(self, diary: Diary) -> Batch {
  platform = Name.of(unicode.trim(@platform)) else fail Problem.no_platform
  runs = Runs.of(@runs else fail Problem.bad_runs) else fail Problem.bad_runs
  failures = @failures else fail Problem.bad_failures
  if failures < 0 { fail Problem.bad_failures }
  if failures > runs { fail Problem.too_many }
  Batch { platform: spelling(platform, diary.platforms()), runs, failures }
}

fn Input.earlier_moment(self, now: Moment) -> Moment {
  at = @at else fail Problem.no_time
  if at > now { fail Problem.in_future }
  at
}

// This follows all that's on record, even if some of that was dated by a clock that runs fast.
fn just_now(story: Story, now: Moment) -> Moment {
  last = latest(story.entries, _ => true) else return now
  if now > last { now } else { last + 1ms }
}
