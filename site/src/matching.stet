// Works out how another volunteer's diary lines up with ours.
import unicode
import ./examples { is_example }
import ./merge_spec { agree, is_home }
import ./story { Entry, Story }

// The id under which each of a file's stories belongs in our diary. A new story keeps its own.
pub fn homes_of(file: [Story], ours: [Story]) -> List<Text> {
  claim result.size == file.size
  claim every i, story in file { is_home(result[i], story, ours, file) }

  // The harm to avoid is a real test that's judged on made-up runs, or removed with the examples.
  claim every i, story in file { examples.is_example_id(result[i]) == is_example(story) }

  file.map(story => home_of(story, ours, file))
}

// Two volunteers may each begin a story for one test, so a name is enough for a match. But if the
// file has our story under another name, its old name now means a different test.
fn home_of(story: Story, ours: [Story], file: [Story]) -> Text {
  claim is_home(result, story, ours, file)

  if is_example(story) { return story.id }
  if relative(story, ours) is some(found) { return found.id }
  namesake: read Story? = ours.first_where(it => {
    it.name == story.name and not is_example(it) and relative(it, file) is none
  })

  namesake?.id else story.id
}

// Stories that were matched by name go on to share entries, so they still match after a rename.
fn relative(story: Story, others: [Story]) -> read Story? {
  ids = Set.of(story.entries.map(entry => entry.id))
  others.first_where(other => other.id == story.id)
    else others.first_where(it => not is_example(it) and it.entries.any(entry => ids.has(entry.id)))
}

// A merge knows an entry by its id. If a file gave one id to two different entries, or one of our
// ids to something else, one of them would be lost, and that might be a failure.
pub fn ids_agree(ours: [Entry], theirs: [Entry]) -> Bool {
  claim result == (agree(ours, theirs) and agree(theirs, theirs))

  by_id = Map.of(theirs, entry => (entry.id, entry))
  theirs.all(entry => fits(entry, by_id)) and ours.all(entry => fits(entry, by_id))
}

fn fits(entry: Entry, by_id: Map<Text, Entry>) -> Bool {
  other = by_id.get(entry.id) else return true
  if entry.at != other.at and not examples.entry_ids.has(entry.id) { return false }
  if entry.event == other.event { return true }
  (:batch(a), :batch(b)) = (entry.event, other.event) else return false
  (a.runs, a.failures) == (b.runs, b.failures)
    and unicode.name_key(a.platform) == unicode.name_key(b.platform)
}
