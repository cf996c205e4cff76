// What claims mean by "the same". Each name for entries tells what may differ, and each allows all
// that the one before it does.
import unicode
import ./examples
import ./story { Entry, Event }

pub spec fn is_same_platform(a: Text, b: Text) -> Bool {
  unicode.name_key(a) == unicode.name_key(b)
}

// Either may have been struck out or restored.
pub spec fn is_same_up_to_corrections(a: Entry, b: Entry) -> Bool {
  a.id == b.id and a.at == b.at and a.event == b.event and a.note == b.note and a.author == b.author
}

// The platform's capitals may differ too.
pub spec fn is_same_up_to_spelling(a: Entry, b: Entry) -> Bool {
  is_same_up_to_renames(a, b)
    and if (a.event, b.event) is (:batch(first), :batch(second)) {
      first.former == second.former and is_same_platform(first.platform, second.platform)
    }
}

// The platform may be another altogether, if both were first logged on the same one.
pub spec fn is_same_up_to_renames(a: Entry, b: Entry) -> Bool {
  (a.id, a.at, a.note, a.author) == (b.id, b.at, b.note, b.author)
    and is_event_same_up_to_renames(a.event, b.event)
}

// The note and the author may differ too, as they do when two volunteers read one report. So may
// the date of a made-up entry, which each browser counts from its own first visit.
pub spec fn is_same_up_to_notes(a: Entry, b: Entry) -> Bool {
  a.id == b.id
    and is_event_same_up_to_renames(a.event, b.event)
    and (a.at == b.at or examples.entry_ids.has(a.id))
}

spec fn is_event_same_up_to_renames(first: Event, second: Event) -> Bool {
  match (first, second) {
    (:batch(a), :batch(b)) => a.runs == b.runs
      and a.failures == b.failures
      and is_same_platform(a.first_platform(), b.first_platform())
    else => first == second
  }
}
