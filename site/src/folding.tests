import ./helpers { fixed, nightly_story, ran, story_of, struck }
import ./story { Entry, Name, Story }
import ./verdict { judge }

fn lines_of(story: Story) -> List<Line> { chapters.lines(story, judge(story.entries, :usual)) }

fn runs_of(entries: [Entry]) -> List<Int> { fold(lines_of(story_of(entries))).map(it => it.runs()) }

test "120 nights on three platforms are 15 items" {
  items = fold(lines_of(nightly_story()))
  expect items.size == 15 and items.count(item => item.is_fold()) == 12
  on_windows = items.filter(item => item.last().entry.platform() == "Windows")
  expect on_windows.map(item => item.runs()) == [9, 1, 19, 1, 40, 50]
}

test "four clean batches fold, and three don't" {
  three = [ran(1, "Linux", 1), ran(2, "Linux", 2), ran(3, "Linux", 4)]
  expect runs_of(three) == [1, 2, 4] and runs_of([]) == []
  expect runs_of(three[..] + [ran(4, "macOS", 99), ran(5, "Linux", 8)]) == [99, 15]
  expect runs_of(three[..] + [struck(ran(5, "Linux", 8))]) == [1, 2, 4, 8]
}

test "a fix or a failure on any platform splits a fold, unless it's struck out" {
  (between, runs) = each((fixed(3), 0), (ran(3, "macOS", 99, 1), 99))
  four = [ran(1, "Linux", 1), ran(2, "Linux", 2), ran(4, "Linux", 4), ran(5, "Linux", 8)]
  expect runs_of(four[..] + [between]) == [1, 2, runs, 4, 8]
  expect runs_of(four[..] + [struck(between)]) == [runs, 15]
}

type Kind = Int where 0 <= it <= 11
type Hour = Int where 0 <= it <= 9

// Most entries are clean, so that there's something to fold, and many tie in time.
fn entry_of(kind: Kind, at: Hour) -> Entry {
  match kind {
    0 => fixed(at)
    1 => ran(at, "Linux", 5, 1)
    2 => struck(ran(at, "Linux", 5, at % 2))
    3..=5 => ran(at, "Windows", 3)
    else => ran(at, "Linux", 2)
  }
}

fn is_clean(entry: Entry) -> Bool { entry.platform() is not none and not entry.is_failure() }

test "each entry is in one item, and only four or more clean batches in a stretch are folded" (
  drawn: [(Kind, Hour)],
) {
  entries = List.filled_by(drawn.size, i => Entry { ..entry_of(drawn[i].0, drawn[i].1), id: "{i}" })
  lines = lines_of(story_of(entries))
  var expected = List<List<Line>>()
  for i, line in lines {
    var mates = List<Line>()
    for j, other in lines {
      between = lines[min(i, j)..max(i, j)]
      if is_clean(line.entry)
          and is_clean(other.entry)
          and other.entry.platform() == line.entry.platform()
          and not between.any(it => it.entry.is_fix() or it.entry.is_failure()) {
        mates.push(other)
      }
    }

    if mates.size < 4 {
      expected.push([line])
    } else if mates.last() == line {
      expected.push(mates)
    }
  }

  items = fold(lines)
  expect items.map(item => item.lines) == expected
  expect Set.of(items.map(item => item.id)).size == items.size

  // A fold says once whether its batches count.
  expect items.all(item => item.lines.all(line => line.role == item.last().role))
}
