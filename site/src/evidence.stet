// Sorts each platform's runs into the clean streak and what came before it. Only an entry's time
// matters here, and not the order in which it was logged.
import ./evidence_spec {
  describes, fewest_runs, has_failed_on, is_enough, is_recent, is_since_last_break,
}
import ./odds { Chance, Confidence, Count, Tally }
import ./story { Entry }

// How one test stands on one platform.
pub data Standing {
  key platform: Text,
  before: Tally,  // All the runs before the streak.
  recent: Tally,  // Those of them since the last fix that failed here, or all if none has.
  clean: Count,   // The passes since the latest fix and the latest failure on any platform.
}

pub fn Standing.has_failed(self) -> Bool { @before.failures > 0 }

// A fix that failed may still have made the failure rarer, and so harder to catch. A streak has to
// be unlikely at both the overall rate and the recent one.
pub fn Standing.luck_of(self, streak: Count) -> Chance {
  max(odds.luck(@before, streak), odds.luck(@recent, streak))
}

pub fn Standing.luck(self) -> Chance { @luck_of(@clean) }

pub fn Standing.needed(self, confidence: Confidence) -> Count {
  claim every streak: Count { (streak >= result) == is_enough(self, streak, confidence) }
  claim result == fewest_runs(self, confidence)

  max(odds.runs_needed(@before, confidence), odds.runs_needed(@recent, confidence))
}

pub fn Standing.remaining(self, confidence: Confidence) -> Count {
  // That many more clean runs would be enough, and one fewer wouldn't.
  claim is_enough(self, @clean + result, confidence)
  claim result == 0 or not is_enough(self, @clean + result - 1, confidence)
  claim (result == 0) == is_enough(self, @clean, confidence)

  max(@needed(confidence) - @clean, 0)
}

pub fn standings(entries: [Entry]) -> List<Standing> {
  claim every found in result { describes(found, entries) }
  claim result.all_distinct(found => found.platform)
  claim every platform: Text {
    if has_failed_on(entries, platform) {
      any found in result { found.platform == platform }
    }
  }

  platforms(entries).map(platform => standing(entries, platform))
}

fn standing(entries: [Entry], platform: Str) -> Standing {
  claim result.platform == platform and describes(result, entries)

  start = last_break(entries)
  failed_fix = last_failed_fix(entries, platform)
  before = tally(entries, platform, at => not is_after(at, start))
  recent = tally(entries, platform, at => not is_after(at, start) and not is_before(at, failed_fix))
  streak = tally(entries, platform, at => is_after(at, start))
  Standing { platform, before, recent, clean: streak.passes }
}

fn tally(entries: [Entry], platform: Str, is_counted: pure fn(Moment) -> Bool) -> Tally {
  Tally {
    failures: entries.sum(it => if is_counted(it.at) { it.failures_on(platform) } else { 0 }),
    passes: entries.sum(it => if is_counted(it.at) { it.passes_on(platform) } else { 0 }),
  }
}

// The streak begins after this.
pub fn last_break(entries: [Entry]) -> Moment? {
  claim every at: Moment { is_after(at, result) == is_since_last_break(entries, at) }

  latest_time(entries, entry => entry.is_fix() or entry.is_failure())
}

fn last_failed_fix(entries: [Entry], platform: Str) -> Moment? {
  claim every at: Moment { is_before(at, result) != is_recent(entries, platform, at) }

  last_failure = latest_time(entries, entry => entry.failures_on(platform) > 0)
  latest_time(entries, entry => entry.is_fix() and not is_after(entry.at, last_failure))
}

// Every platform that has runs, once.
pub fn platforms(entries: [Entry]) -> List<Text> {
  claim result.all_distinct(name => name)
  claim every entry in entries {
    if entry.platform() is some(name) { result.has(name) }
  }

  var names = List<Text>()
  for entry in entries {
    if entry.platform() is some(name) and not names.has(name) { names.push(name) }
  }

  names
}

pub fn latest_time(entries: [Entry], is_wanted: pure fn(Entry) -> Bool) -> Moment? {
  claim every entry in entries {
    if is_wanted(entry) { not is_after(entry.at, result) }
  }

  claim if result is some(at) {
    any entry in entries { is_wanted(entry) and entry.at == at }
  }

  var found: Moment? = none
  for entry in entries {
    if is_wanted(entry) and is_after(entry.at, found) { found = entry.at }
  }

  found
}

// Every moment is after something that never happened.
pub fn is_after(at: Moment, other: Moment?) -> Bool { at > (other else return true) }

fn is_before(at: Moment, other: Moment?) -> Bool { other is some(moment) and at < moment }
