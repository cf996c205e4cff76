// Draws a story from left to right, with a lane for each platform and a line at each fix.
import locale
import ./chapters { Line }
import ./evidence
import ./folding { Item, fold }
import ./words

// Longer stories show only their latest items here. The record below has them all.
const timeline_length = 80
const strip_length = 16

// The last `count` items, leaving out what's struck out or counted already.
fn items_to_draw(lines: [Line], count: Int) -> List<Item> {
  items = fold(lines.filter(line => line.role is not :struck | :repeat))
  items[max(items.size - count, 0)..]
}

pub view Timeline(lines: [Line]) {
  live shown = items_to_draw(lines, timeline_length)
  live lanes = evidence.platforms(@shown.map(item => item.last().entry))
  live fixes = lines.filter(line => line.role == :fix)

  <figure class="timeline sheet">
    <div class="lanes">
      for lane in @lanes { <span>{lane}</span> }
    </div>
    <div class="scroller" tabindex="0" role="group" aria-label="Timeline">
      <ol>
        for item in @shown {
          line = item.last()
          <li class="role-{line.role.name}" class.fold={item.is_fold()} data-tip={tip(item)}>
            match line.entry.event {
              :batch(batch) => for lane in @lanes {
                <span class="slot">
                  if lane == batch.platform {
                    <Bubble runs={item.runs()} failures={batch.failures}/>
                  }
                </span>
              }
              :fix => <span class="flag">
                if @fixes.find(line) is some(index) { <b>"Fix {index + 1}"</b> }
              </span>
            }
            if item.is_fold() {
              <time>"{locale.moment_date(item.first().entry.at, :month_and_day)} to"</time>
            }
            <time>{locale.moment_date(line.entry.at, :month_and_day)}</time>
          </li>
        }
      </ol>
    </div>
    <figcaption>
      <span class="role-failure"><i></i>"Failures / runs"</span>
      <span class="role-evidence"><i></i>"Clean runs in the streak"</span>
      <span class="role-elsewhere"><i></i>"Clean runs that don't count"</span>
      if @shown.any(item => item.is_fold()) {
        <span class="role-elsewhere fold"><i></i>"Several clean batches"</span>
      }
      if @shown.size == timeline_length {
        <span>"These are the latest {timeline_length} items."</span>
      }
    </figcaption>
  </figure>
}

fn tip(item: Item) -> Text {
  if not item.is_fold() { return words.item_title(item) }
  "{words.item_title(item)}, in {item.lines.size} batches. {item.last().role.label}."
}

view Bubble(runs: Int, failures: Int) {
  // Batches range over several powers of ten, so their sizes go by the logarithm.
  pixels = (6.0 + 3.6 * F64(runs).ln()).to_int_clamped(8, 30)

  <i style.width="{pixels}px"></i>
  <b>
    if failures > 0 { "{failures}/{runs}" } else { "{runs}" }
  </b>
}

// The same in miniature, for a card.
pub view Strip(lines: [Line]) {
  <div class="strip" aria-hidden="true">
    for item in items_to_draw(lines, strip_length) {
      <span class="role-{item.last().role.name}" class.fold={item.is_fold()}><i></i></span>
    }
  </div>
}
