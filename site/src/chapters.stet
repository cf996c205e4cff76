// Tells a story as chapters, one for each attempt at a fix, and says what each entry is worth.
import ./counting { is_repeat, repeats_in }
import ./evidence { is_after, last_break }
import ./story { Entry, Story }
import ./verdict { Verdict }

pub table Role   | label: Str {
  failure        | "Failed"
  evidence       | "In the streak"
  before_fix     | "Before the latest fix"
  before_failure | "Before the latest failure"
  elsewhere      | "Never failed here"
  fix            | "Fix"
  struck         | "Struck out"
  repeat         | "Counted already"
}

pub data Line { entry: Entry, role: Role }

// A story's entries from the oldest to the newest, each with its part in the verdict.
pub fn lines(story: Story, verdict: Verdict) -> List<Line> {
  claim is_permutation(result.map(line => line.entry), story.entries)
  claim every i in 1..result.size { result[i - 1].entry.at <= result[i].entry.at }
  claim every line in result {
    (line.role == :repeat) == is_repeat(line.entry, story.entries)
      and (line.role == :failure) == (line.entry.is_failure() and line.role != :repeat)
      and (line.role == :fix) == line.entry.is_fix()
  }

  streak_start = last_break(story.entries)
  repeats = repeats_in(story.entries)
  story.in_order().map(entry => Line {
    entry,
    role: if repeats.has(entry) { :repeat } else { role_of(entry, verdict, streak_start) },
  })
}

pub fn role_of(entry: Entry, verdict: Verdict, streak_start: Moment?) -> Role {
  if entry.is_struck() { return :struck }
  :batch(batch) = entry.event else return :fix
  if batch.failures > 0 { return :failure }
  if not verdict.affected.any(it => it.platform == batch.platform) { return :elsewhere }
  if is_after(entry.at, streak_start) { return :evidence }
  if verdict.has_standing_fix() { :before_fix } else { :before_failure }
}

// Chapter 0 has whatever came before the first fix, and each of the others begins with its fix.
pub data Chapter { key number: Int, lines: List<Line> }

pub fn by_attempt(lines: [Line]) -> List<Chapter> {
  // No entry is left out, and no attempt.
  claim result.flat_map(chapter => chapter.lines) == lines
  claim result.size == 1 + lines.count(line => line.role == :fix)

  var finished = List<Chapter>(), open = List<Line>()
  for line in lines {
    if line.role == :fix {
      finished.push(Chapter { number: finished.size, lines: open })
      open = []
    }

    open.push(line)
  }

  finished.push(Chapter { number: finished.size, lines: open })
  finished
}

// How many clean runs a fix lasted on the platforms that matter, or none if it never failed.
pub fn Chapter.runs_until_failure(self) -> Int? {
  end = try @lines.find_where(line => line.role == :failure)
  @lines[..end].sum(line => match (line.role, line.entry.event) {
    (:before_fix | :before_failure, :batch(batch)) => batch.runs
    else => 0
  })
}
