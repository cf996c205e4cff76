// Folds long stretches of clean batches, so that a story's fixes and failures stay in sight.
import ./chapters { Line }

const smallest_fold = 4

// One entry, or a fold of clean batches on one platform, from the oldest to the newest.
pub data Item { key id: Text, lines: List<Line> } where not lines.is_empty()

pub fn Item.is_fold(self) -> Bool { @lines.size > 1 }

pub fn Item.first(self) -> read Line { @lines[0] }

pub fn Item.last(self) -> read Line { @lines[@lines.size - 1] }

pub fn Item.runs(self) -> Int {
  @lines.sum(line => if line.entry.event is :batch(batch) { Int(batch.runs) } else { 0 })
}

// A fold stands where its latest batch would.
pub fn fold(lines: [Line]) -> List<Item> {
  // Whatever else is folded, each fix, failure and struck entry has an item to itself.
  claim every line in lines {
    if must_show(line) { has_own_item(result, line) }
  }

  var items = List<Item>(), start = 0, after = ""
  for at, line in lines {
    invariant start <= at and every it in lines[start..at] { it.role is not :fix | :failure }
    invariant every it in lines[..start] {
      if must_show(it) { has_own_item(items, it) }
    }

    if line.role is :fix | :failure {
      items.append(fold_stretch(lines[start..at], after))
      items.push(single(line))
      (start, after) = (at + 1, line.entry.id)
    }
  }

  items + fold_stretch(lines[start..], after)
}

// There's no fix or failure in `lines`, and `after` is the id of the one that they follow. A fold
// is named by that, so that it stays open when one of its own entries is struck out.
fn fold_stretch(lines: [Line], after: Str) -> List<Item> {
  claim every line in lines {
    if line.entry.is_struck() { has_own_item(result, line) }
  }

  var totals = Map<Text, Int>(), seen = Map<Text, List<Line>>(), items = List<Item>()
  for line in lines {
    if kind_of(line) is some(kind) { totals.get_or_insert(kind, 0) += 1 }
  }

  for line in lines {
    if kind_of(line) is some(kind) and totals[kind] >= smallest_fold {
      edit folded = seen.get_or_insert(kind, [])
      folded.push(line)
      if folded.size == totals[kind] {
        items.push(Item { id: "{kind} after {after}", lines: folded })
      }
    } else {
      items.push(single(line))
    }
  }

  items
}

// Lines of one kind fold together. Batches that are counted already stay out of the others' total.
fn kind_of(line: Line) -> Text? {
  if line.entry.is_failure() { return none }
  platform = try line.entry.platform()
  if line.role == :repeat { "repeats on {platform}" } else { "runs on {platform}" }
}

fn single(line: Line) -> Item { Item { id: line.entry.id, lines: [line] } }

spec fn must_show(line: Line) -> Bool { line.role is :fix | :failure or line.entry.is_struck() }

spec fn has_own_item(items: [Item], line: Line) -> Bool {
  any item in items { item.lines == [line] }
}
