// Says slowly and plainly what a merge does. The code is proved to agree with it.
import ./diary { entries_at, has_story, keeps_all_up_to_renames }
import ./examples { is_example }
import ./sameness_spec { is_same_up_to_notes, is_same_up_to_spelling }
import ./story { Entry, Story, keeps_up_to_corrections }

// Whether `after` is what a story's entries become when `theirs` are merged into them.
pub spec fn is_merge(before: [Entry], theirs: [Entry], after: [Entry]) -> Bool {
  opaque

  keeps_up_to_corrections(before, after)
    and brings_all(theirs, after)
    and arrives_as_sent(before, theirs, after)
    and corrects_only(before, theirs, after)
    and doubles_nothing(before, after)
}

spec fn brings_all(theirs: [Entry], after: [Entry]) -> Bool {
  every sent in theirs {
    any entry in after {
      entry.id == sent.id and entry.corrections >= sent.corrections
    }
  }
}

// Each new entry is one of the file's, and a batch is on the platform that the file gives it.
spec fn arrives_as_sent(before: [Entry], theirs: [Entry], after: [Entry]) -> Bool {
  every i in before.size..after.size {
    any sent in theirs { is_same_up_to_spelling(after[i], sent) }
  }
}

// An entry is struck out or restored only to match a copy of theirs that's been corrected more
// often.
spec fn corrects_only(before: [Entry], theirs: [Entry], after: [Entry]) -> Bool {
  every i, entry in after {
    is_as_sent = any sent in theirs {
      sent.id == entry.id and sent.corrections == entry.corrections
    }

    if i < before.size {
      entry.corrections == before[i].corrections
        or (is_as_sent and entry.corrections > before[i].corrections)
    } else {
      is_as_sent
    }
  }
}

spec fn doubles_nothing(before: [Entry], after: [Entry]) -> Bool {
  every later in before.size..after.size {
    every earlier in 0..later { after[earlier].id != after[later].id }
  }
}

// Whether one of a file's stories belongs under this id in our diary.
pub spec fn is_home(id: Str, theirs: Story, ours: [Story], file: [Story]) -> Bool {
  if has_story(ours, theirs.id) or is_example(theirs) { return id == theirs.id }
  if any story in ours { are_related(story, theirs) } {
    return any story in ours { story.id == id and are_related(story, theirs) }
  }

  if any story in ours { is_namesake(story, theirs, file) } {
    return any story in ours { story.id == id and is_namesake(story, theirs, file) }
  }

  id == theirs.id
}

spec fn are_related(first: Story, second: Story) -> Bool {
  not is_example(first) and not is_example(second) and any a in first.entries {
    any b in second.entries { a.id == b.id }
  }
}

spec fn is_namesake(ours: Story, theirs: Story, file: [Story]) -> Bool {
  ours.name == theirs.name
    and not is_example(ours)
    and every other in file { other.id != ours.id and not are_related(other, ours) }
}

// Whether a story of ours may be the same test as a file's, whose entries went into `home` instead.
pub spec fn may_have_missed(ours: Story, theirs: Story, home: Str) -> Bool {
  shares_an_entry = any a in ours.entries {
    any b in theirs.entries { a.id == b.id }
  }

  ours.id != home and not is_example(ours) and (ours.name == theirs.name or shares_an_entry)
}

// `homes` has the id of the story that each of the file's stories goes into.
pub spec fn merges_all(before: [Story], file: [Story], homes: [Text], after: [Story]) -> Bool {
  file.size <= homes.size and every i, story in after {
    is_merge(entries_at(before, i), bound_for(story.id, file, homes), story.entries)
  }
}

pub spec fn merges_one(before: [Story], theirs: Story, home: Str, after: [Story]) -> Bool {
  every i, story in after {
    if story.id == home {
      is_merge(entries_at(before, i), theirs.entries, story.entries)
        and (i < before.size or not has_story(before, home))
    } else {
      i < before.size and story == before[i]
    }
  }
}

pub spec fn bound_for(id: Str, file: [Story], homes: [Text]) -> [Entry] {
  require file.size <= homes.size
  claim if not homes[..file.size].has(id) { result.is_empty() }
  claim every entry in result {
    any story in file { story.entries.has(entry) }
  }

  claim every i, story in file {
    if homes[i] == id {
      every entry in story.entries { result.has(entry) }
    }
  }

  last = file.last() else return []
  earlier = bound_for(id, file[..file.size - 1], homes)
  if homes[file.size - 1] == id { earlier + last.entries } else { earlier }
}

pub spec fn agree(ours: [Entry], theirs: [Entry]) -> Bool {
  every a in ours {
    every b in theirs {
      if a.id == b.id { is_same_up_to_notes(a, b) }
    }
  }
}

pub proof fn one_more_story(
  before: [Story],
  midway: [Story],
  after: [Story],
  file: [Story],
  homes: [Text],
) {
  require 1 <= file.size <= homes.size

  spec last = file.size - 1

  require keeps_all_up_to_renames(before, midway) and keeps_all_up_to_renames(midway, after)
  require every id in homes[..last] { has_story(midway, id) }

  claim if merges_all(before, file[..last], homes, midway)
      and merges_one(midway, file[last], homes[last], after) {
    merges_all(before, file, homes, after)
  }

  if merges_all(before, file[..last], homes, midway)
      and merges_one(midway, file[last], homes[last], after) {
    prove every i, story in after {
      is_merge(entries_at(before, i), bound_for(story.id, file, homes), story.entries)
    } by {
      earlier = bound_for(story.id, file[..last], homes)
      if story.id == homes[last] and i < midway.size {
        merges_add_up(
          entries_at(before, i),
          earlier,
          midway[i].entries,
          file[last].entries,
          story.entries,
        )
      }
    }
  }
}

pub proof fn merges_add_up(
  before: [Entry],
  first: [Entry],
  midway: [Entry],
  second: [Entry],
  after: [Entry],
) {
  require is_merge(before, first, midway) and is_merge(midway, second, after)
  claim is_merge(before, first + second, after)
}
