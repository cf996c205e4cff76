// The made-up diary that a first visit opens with.
import ./diary { Diary }
import ./story { Batch, Entry, Event, Name, Runs, Story }

pub fn is_example(story: Story) -> Bool { is_example_id(story.id) }

pub fn is_example_id(story_id: Str) -> Bool { story_id.starts_with("example-") }

// Each browser dates these entries from its own first visit, so a merge lets their times differ.
// All else must agree, so an example that's rewritten needs a new id.
pub const entry_ids: List<Text> = diary(Moment.from_ms(0)).entries().map(entry => entry.id)

data Step { days_ago: Int, author: Text, event: Event, note: Text }

pub fn diary(now: Moment) -> Diary {
  Diary([
    story(now, "eigsh", "sparse.test_eigsh_shift_invert", [
      ran(34, "Ines", "Windows", 60, 5, "ArpackNoConvergence, and never on the same matrix twice."),
      ran(32, "Tomo", "Linux", 400, 0),
      ran(29, "Priya", "macOS ARM", 120, 3),
      ran(26, "Ines", "Windows", 90, 7),
      fix(22, "Tomo", "Seed the starting vector"),
      ran(20, "Ines", "Windows", 20, 0),
      ran(17, "Ines", "Windows", 60, 3, "It's back, but only with more than one BLAS thread."),
      fix(11, "Priya", "Give each thread its own workspace"),
      ran(9, "Tomo", "Linux", 500, 0, "Left it running overnight."),
      ran(6, "Ines", "Windows", 100, 0),
      ran(2, "Priya", "macOS ARM", 60, 0),
    ]),
    story(now, "fft", "fft.test_plan_cache_threads", [
      ran(40, "Tomo", "Linux", 200, 14, "Segfault when two threads evict the same plan."),
      ran(37, "Ines", "Windows", 150, 0),
      fix(30, "Tomo", "Lock the plan cache during eviction"),
      ran(27, "Tomo", "Linux", 30, 0),
      ran(19, "Sam", "Linux", 50, 0),
    ]),
    story(now, "quad", "integrate.test_quad_oscillatory", [
      ran(45, "Priya", "macOS ARM", 50, 9, "Off by 3e-9, with a tolerance of 1e-9."),
      ran(42, "Sam", "Linux", 300, 0),
      fix(36, "Sam", "Loosen the tolerance to 1e-8"),
      ran(31, "Priya", "macOS ARM", 25, 0),
      ran(24, "Ines", "Windows", 80, 0),
      ran(4, "Priya", "macOS ARM", 40, 2, "Now off by 2e-8. Is it fused multiply-add?"),
    ]),
    story(now, "memmap", "io.test_memmap_cleanup", [
      ran(12, "Ines", "Windows", 40, 6, "PermissionError while deleting the temporary file."),
      ran(10, "Sam", "Linux", 200, 0),
      ran(8, "Priya", "macOS ARM", 100, 0),
      ran(5, "Ines", "Windows", 60, 8),
    ]),
    story(now, "kde", "stats.test_kde_resample", [
      ran(15, "Sam", "Linux", 500, 2, "The p-value check has no seed."),
      ran(13, "Ines", "Windows", 250, 1),
      ran(3, "Sam", "Linux", 100, 0),
    ]),
    story(now, "basin", "optimize.test_basinhopping_time", [
      ran(18, "Ines", "Windows", 80, 4, "Times out on a busy runner."),
      ran(16, "Tomo", "Linux", 120, 0),
      fix(7, "Sam", "Count iterations and not seconds"),
      ran(1, "Ines", "Windows", 12, 0),
    ]),
  ])
}

fn ran(
  days_ago: Int,
  author: Str,
  platform: Name,
  runs: Runs,
  failures: Int,
  note: Str = "",
) -> Step {
  Step { days_ago, author, event: :batch(Batch { platform, runs, failures }), note }
}

fn fix(days_ago: Int, author: Str, note: Str) -> Step {
  Step { days_ago, author, event: :fix, note }
}

fn story(now: Moment, id: Str, name: Name, steps: [Step]) -> Story {
  var made = Story("example-{id}", name)
  for i, step in steps {
    at = now - 24h * step.days_ago
    made.add(Entry { id: "{id}-{i}", at, event: step.event, note: step.note, author: step.author })
  }

  made
}
