// Turns what a volunteer has typed into an entry, or says what's wrong with it.
import unicode
import ./diary { Diary }
import ./evidence { latest_time }
import ./platform_name { spelling }
import ./sameness_spec { is_same_platform }
import ./story { Batch, Entry, Event, Name, Runs, Story }

pub type Kind = batch | fix
pub type When = just_now | earlier

pub data Input {
  platform: Text = "",
  runs: Int? = none,
  failures: Int? = none,  // This starts blank, so that no batch is logged as clean by an oversight.
  when: When? = none,     // A batch needs an answer. Without one, a fix landed just now.
  at: Moment? = none,
  note: Text = "",
  author: Text = "",
}

// `field` is the id of the field to correct.
pub table Problem | field: Str | message: Str {
  no_platform     | "platform" | "Say which platform these runs were on."
  bad_runs        | "runs"     | "Give the number of runs, from 1 to 1,000,000."
  bad_failures    | "failures" | "Give the number of failures, or 0 if there were none."
  too_many        | "failures" | "There can't be more failures than runs."
  no_description  | "note"     | "Say what was changed."
  no_beginning    | "when"     | "Say when these runs began."
  no_time         | "at"       | "Give the date and the time."
  in_future       | "at"       | "That time is still in the future."
}

pub fn Input.entry(self, kind: Kind, id: Str, diary: Diary, story: Story, now: Moment) -> Entry {
  spec is_clean = kind == :batch and @failures == 0

  // So a failure or a fix that's logged as just now always resets the streak.
  claim if succeeds and @when != :earlier and not is_clean {
    every entry in story.entries { entry.is_struck() or entry.at <= result.at }
  }

  claim if succeeds and @when == :earlier { @at is some(minute) and 0s <= result.at - minute < 1m }

  // A typed time doesn't say which came first in its minute, and that doubt never helps a fix.
  claim if succeeds and @when == :earlier and @at is some(minute) {
    goes_against_the_fix(result, in_minute(story, minute))
  }

  // Clean runs that were dated any later might count toward a fix that's still to come.
  claim if succeeds and is_clean { result.at <= now }
  claim if succeeds and @when != :earlier {
    result.at == now or any entry in story.entries {
      not entry.is_struck() and now <= entry.at and result.at == entry.at + 1ms
    }
  }

  // A batch is never dated by a guess, which might put it after a fix that it never ran.
  claim if succeeds and kind == :batch { @when is not none }

  claim succeeds == is_complete(self, kind, now)
  claim if succeeds {
    result.id == id and result.corrections == 0 and is_as_typed(result, self, kind)
  }

  // The harm to avoid is a failure that's saved as anything else.
  claim if succeeds { result.is_failure() == (kind == :batch and @failures != 0) }

  // Nor may it be set aside under a second spelling of a platform that the diary knows.
  claim if succeeds and result.event is :batch(batch) {
    diary.platforms().has(batch.platform)
      or every known in diary.platforms() { not is_same_platform(known, batch.platform) }
  }

  note = unicode.trim(@note)
  if kind == :fix and note.is_empty() { fail Problem.no_description }
  event: Event = if kind == :fix { :fix } else { :batch(@batch(diary)) }
  if kind == :batch and @when is none { fail Problem.no_beginning }
  Entry {
    id,
    event,
    at: if @when == :earlier {
      during(@earlier_moment(now), event, story)
    } else {
      just_now(event, story, now)
    },
    note,
    author: unicode.trim(@author),
  }
}

spec fn is_complete(input: Input, kind: Kind, now: Moment) -> Bool {
  has_time = input.when != :earlier or (input.at is some(at) and at <= now)
  if kind == :fix { return has_time and not unicode.trim(input.note).is_empty() }
  (some(runs), some(failures)) = (input.runs, input.failures) else return false
  has_time
    and input.when is not none
    and not unicode.trim(input.platform).is_blank()
    and 1 <= runs <= 1_000_000
    and 0 <= failures <= runs
}

spec fn is_as_typed(entry: Entry, input: Input, kind: Kind) -> Bool {
  if entry.note != unicode.trim(input.note) or entry.author != unicode.trim(input.author) {
    return false
  }

  :batch(batch) = entry.event else return kind == :fix
  kind == :batch
    and input.runs == batch.runs
    and input.failures == batch.failures
    and is_same_platform(batch.platform, unicode.trim(input.platform))
}

// A fix can't both follow the clean runs and precede a failure, and then the relapse matters more.
spec fn goes_against_the_fix(entry: Entry, tied: [Entry]) -> Bool {
  every other in tied {
    if entry.is_failure() {
      other.at <= entry.at
    } else if entry.is_fix() and not tied.any(it => it.is_failure()) {
      other.at <= entry.at
    } else {
      entry.at <= other.at
    }
  }
}

spec fn in_minute(story: Story, start: Moment) -> [Entry] {
  story.entries.filter(entry => not entry.is_struck() and start <= entry.at < start + 1m)
}

fn Input.batch(self, diary: Diary) -> Batch {
  platform = Name.of(unicode.trim(@platform)) else fail Problem.no_platform
  runs = Runs.of(@runs else fail Problem.bad_runs) else fail Problem.bad_runs
  failures = @failures else fail Problem.bad_failures
  if failures < 0 { fail Problem.bad_failures }
  if failures > runs { fail Problem.too_many }
  Batch { platform: spelling(platform, diary.platforms()), runs, failures }
}

fn Input.earlier_moment(self, now: Moment) -> Moment {
  at = @at else fail Problem.no_time
  if at > now { fail Problem.in_future }
  at
}

// The form takes no seconds, though an entry that was logged as just now has them. This ties with
// such an entry wherever coming before it would help a fix.
fn during(minute: Moment, event: Event, story: Story) -> Moment {
  tied = story.entries.filter(it => not it.is_struck() and minute <= it.at < minute + 1m)
  goes_last = match event {
    :batch(batch) => batch.failures > 0
    :fix => not tied.any(entry => entry.is_failure())
  }

  if goes_last { latest_time(tied, _ => true) else minute } else { minute }
}

// A failure or a fix follows all that counts, even if a clock that runs fast dated some of that.
fn just_now(event: Event, story: Story, now: Moment) -> Moment {
  if event is :batch(batch) and batch.failures == 0 { return now }
  last = latest_time(story.entries, entry => not entry.is_struck()) else return now
  if now > last { now } else { last + 1ms }
}
