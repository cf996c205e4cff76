// Draws a story from left to right, with a lane for each platform and a line at each fix.
import locale
import ./chapters { Line }
import ./evidence
import ./story { Batch }
import ./words

// Longer stories show only their latest entries here. The record below has them all.
const timeline_length = 80
const strip_length = 16

fn latest(lines: [Line], count: Int) -> List<Line> {
  standing = lines.filter(line => line.role != :struck)
  standing[max(standing.size - count, 0)..]
}

pub view Timeline(lines: [Line]) {
  live shown = latest(lines, timeline_length)
  live lanes = evidence.platforms(@shown.map(line => line.entry))
  live fixes = lines.filter(line => line.role == :fix)

  <figure class="timeline sheet">
    <div class="lanes">
      for lane in @lanes { <span>{lane}</span> }
    </div>
    <div class="scroller" tabindex="0" role="group" aria-label="Timeline">
      <ol>
        for line in @shown key line.entry.id {
          <li class="role-{line.role.name}" data-tip={words.title(line.entry)}>
            match line.entry.event {
              :batch(batch) => for lane in @lanes {
                <span class="slot">
                  if lane == batch.platform { <Bubble batch={batch}/> }
                </span>
              }
              :fix => <span class="flag">
                if @fixes.find(line) is some(index) { <b>"Fix {index + 1}"</b> }
              </span>
            }
            <time>{locale.moment_date(line.entry.at, :month_and_day)}</time>
          </li>
        }
      </ol>
    </div>
    <figcaption>
      <span class="role-failure"><i></i>"Failures / runs"</span>
      <span class="role-evidence"><i></i>"Clean runs in the streak"</span>
      <span class="role-elsewhere"><i></i>"Clean runs that don't count"</span>
      if @shown.size == timeline_length {
        <span>"These are the latest {timeline_length} entries."</span>
      }
    </figcaption>
  </figure>
}

view Bubble(batch: Batch) {
  // Batches range over several powers of ten, so their sizes go by the logarithm.
  pixels = (6.0 + 3.6 * F64(batch.runs).ln()).to_int_clamped(8, 30)

  <i style.width="{pixels}px"></i>
  <b>
    if batch.failures > 0 { "{batch.failures}/{batch.runs}" } else { "{batch.runs}" }
  </b>
}

// The same in miniature, for a card.
pub view Strip(lines: [Line]) {
  <div class="strip" aria-hidden="true">
    for line in latest(lines, strip_length) key line.entry.id {
      <span class="role-{line.role.name}"><i></i></span>
    }
  </div>
}
