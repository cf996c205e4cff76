// Works out how another volunteer's diary lines up with ours.
import ./examples { is_example }
import ./merge_spec { agree, is_home, may_have_missed }
import ./platform_name
import ./story { Entry, Name, Story }

// The id under which each of a file's stories belongs in our diary. A new story keeps its own.
pub fn homes_of(file: [Story], ours: [Story]) -> List<Text> {
  claim result.size == file.size
  claim every i, story in file { is_home(result[i], story, ours, file) }

  // The harm to avoid is a real test that's judged on made-up runs, or removed with the examples.
  claim every i, story in file { examples.is_example_id(result[i]) == is_example(story) }

  file.map(story => home_of(story, ours, file))
}

// Two volunteers may each begin a story for one test, so a name is enough for a match. But if the
// file has our story under another name, its old name now means a different test.
fn home_of(story: Story, ours: [Story], file: [Story]) -> Text {
  claim is_home(result, story, ours, file)

  if is_example(story) { return story.id }
  if relative(story, ours) is some(found) { return found.id }
  namesake: read Story? = ours.first_where(it => {
    it.name == story.name and not is_example(it) and relative(it, file) is none
  })

  namesake?.id else story.id
}

// Stories that were matched by name go on to share entries, so they still match after a rename.
fn relative(story: Story, others: [Story]) -> read Story? {
  ids = Set.of(story.entries.map(entry => entry.id))
  others.first_where(other => other.id == story.id)
    else others.first_where(it => not is_example(it) and it.entries.any(entry => ids.has(entry.id)))
}

// For each of a file's stories, the positions of our other real tests that it might be.
pub fn passed_over(file: [Story], homes: [Text], ours: [Story]) -> List<List<Int>> {
  require homes.size == file.size
  claim result.size == file.size
  claim every i, story in file {
    every at: Int {
      result[i].has(at) == (0 <= at < ours.size and may_have_missed(ours[at], story, homes[i]))
    }
  }

  holders = holders_of(ours)
  List.filled_by(file.size, i => {
    relatives = Set.of(file[i].entries.flat_map(entry => holders.get(entry.id) else []))
    var found = List<Int>()
    for at, other in ours {
      invariant every j: Int {
        found.has(j) == (0 <= j < at and may_have_missed(ours[j], file[i], homes[i]))
      }

      is_alike = other.name == file[i].name or relatives.has(at)
      if is_alike and other.id != homes[i] and not is_example(other) { found.push(at) }
    }

    found
  })
}

// The positions of the stories that hold each entry, so that no story has to search the diary.
fn holders_of(stories: [Story]) -> Map<Text, List<Int>> {
  claim every id: Text, at: Int { (result.get(id) else []).has(at) == holds(stories, at, id) }

  var holders = Map<Text, List<Int>>()
  for at, story in stories {
    for done, entry in story.entries {
      invariant every id: Text, i: Int {
        (holders.get(id) else []).has(i)
          == if i == at {
            story.entries[..done].any(it => it.id == id)
          } else {
            i < at and holds(stories, i, id)
          }
      }

      holders.get_or_insert(entry.id, []).push(at)
    }
  }

  holders
}

spec fn holds(stories: [Story], at: Int, id: Text) -> Bool {
  0 <= at < stories.size and stories[at].entries.any(entry => entry.id == id)
}

// The platforms of each batch that a file has on another than we do, with ours first. A pair is
// listed once, whichever way round it comes.
pub fn disputed_platforms(ours: [Entry], theirs: [Entry]) -> List<(Name, Name)> {
  // Two tests may hold one batch, so an id can have several platforms.
  var sent = Map<Text, List<Name>>()
  for entry in theirs {
    if entry.event is :batch(batch) { sent.get_or_insert(entry.id, []).push(batch.platform) }
  }

  var pairs = Map<(Text, Text), (Name, Name)>()
  for entry in ours {
    :batch(batch) = entry.event else continue
    for other in sent.get(entry.id) else [] {
      if other == batch.platform { continue }
      (a, b) = (platform_name.key(batch.platform), platform_name.key(other))
      if a != b and not pairs.has((b, a)) { pairs[(a, b)] = (batch.platform, other) }
    }
  }

  pairs.values()
}

// A merge knows an entry by its id. If a file gave one id to two different entries, or one of our
// ids to something else, one of them would be lost, and that might be a failure.
pub fn ids_agree(ours: [Entry], theirs: [Entry]) -> Bool {
  claim result == (agree(ours, theirs) and agree(theirs, theirs))

  by_id = Map.of(theirs, entry => (entry.id, entry))
  theirs.all(entry => fits(entry, by_id)) and ours.all(entry => fits(entry, by_id))
}

fn fits(entry: Entry, by_id: Map<Text, Entry>) -> Bool {
  other = by_id.get(entry.id) else return true
  if entry.at != other.at and not examples.entry_ids.has(entry.id) { return false }
  if entry.event == other.event { return true }
  (:batch(a), :batch(b)) = (entry.event, other.event) else return false
  (a.runs, a.failures) == (b.runs, b.failures)
    and platform_name.are_same(a.first_platform(), b.first_platform())
}
