// The id of a batch that was read from one of CI's reports. Saved diaries and downloads hold these,
// so if the format changed, their reports would count again.
//
//     report-a31a743a247b5de96e609a6e-1e4d875b8f6a2dc6*+
//
// After "report-" come four parts:
// - The digest of the report's text.
// - A hash of the test's name and the platform, as they were when the report was read. It goes by
//   the test's name and not its id, since two volunteers may each have added the test.
// - A "*" if the batch is revised, which means that an older page would have read other figures
//   (see `junit.Case.as_an_older_page_read_it`). Without it the two pages' batches would have one
//   id and different figures, and a merge would be refused.
// - A "+" for each time that the test had the id already.
import codec
import sha256
import ./intake_spec { is_id_for }
import ./junit { Report }
import ./platform_name
import ./story { Entry }

const opening = "report-"
const revision_mark = "*"

// The id that every volunteer gives to this batch, unless their test has it already.
pub fn usual(report: Report, name: Str, platform: Str) -> Text {
  hash = sha256.sha256("{name.size} {name}{platform_name.key(platform)}")
  mark = if report.revised.has(name) { revision_mark } else { "" }
  prefix_for(report) + codec.hex(hash[..8]) + mark
}

fn prefix_for(report: Report) -> Text { "{opening}{report.digest}-" }

// A batch keeps its id when its platform is renamed. If it's then struck out, its report can be
// read under the old name again, and that batch needs an id of its own.
pub fn unused(usual_id: Str, entries: [Entry]) -> Text {
  claim is_id_for(result, usual_id, entries)

  var id: Text = usual_id
  while entries.any(entry => entry.id == id) { id += "+" }
  id
}

pub fn is_from(id: Str, report: Report) -> Bool { id.starts_with(prefix_for(report)) }

pub fn are_from_one_report(first: Str, second: Str) -> Bool {
  first.starts_with(opening)
    and second.starts_with(opening)
    and first.cut_last('-').0 == second.cut_last('-').0
}

pub fn is_revised(id: Str) -> Bool { id.contains(revision_mark) }

// Whether the two began as one id, which `unused` may then have lengthened.
pub fn began_alike(first: Str, second: Str) -> Bool {
  first.starts_with(second) or second.starts_with(first)
}

// Whether `older` began as the id that an older page gave in place of `revised`.
pub fn began_unrevised(older: Str, revised: Str) -> Bool {
  older.starts_with(revised.cut_text(revision_mark).0)
}
