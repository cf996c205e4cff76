// All the stories that the volunteers keep.
import json { Json }
import ./intake { Source, new_batches }
import ./intake_spec { is_intake }
import ./junit { Report }
import ./matching { homes_of, ids_agree }
import ./merge_spec { agree, is_merge, merges_add_up, merges_all, merges_one, one_more_story }
import ./odds { Confidence }
import ./platform_name { spelling }
import ./sameness_spec { is_same_platform, is_same_up_to_spelling }
import ./story {
  Batch, Entry, Name, Story, keeps, keeps_up_to_corrections, keeps_up_to_renames, renames_only,
  strikes_only,
}

pub type Diary { pub readonly stories: List<Story>, pub confidence: Confidence = :usual }
  // These cover any method that's added later, too.
  claim every method except [remove] { keeps_all_up_to_renames(old @stories, @stories) }
  claim every pub method except [remove, set_struck, rename_platform, merge] {
    keeps_all(old @stories, @stories)
  }

  // Only our own rename moves a batch.
  claim every method except [remove, rename_platform] {
    keeps_all_up_to_corrections(old @stories, @stories)
  }

  // begin_story is left out because it relies on its caller for an id that's new.
  claim every method except [begin_story] {
    if are_distinct(old @stories) { are_distinct(@stories) }
  }

pub Diary is Json

spec fn keeps_all(before: [Story], after: [Story]) -> Bool {
  before.size <= after.size and every i, was in before { keeps(was.entries, after[i].entries) }
}

spec fn keeps_all_up_to_corrections(before: [Story], after: [Story]) -> Bool {
  before.size <= after.size
    and every i, was in before { keeps_up_to_corrections(was.entries, after[i].entries) }
}

pub spec fn keeps_all_up_to_renames(before: [Story], after: [Story]) -> Bool {
  before.size <= after.size and every i, was in before {
    after[i].id == was.id and keeps_up_to_renames(was.entries, after[i].entries)
  }
}

spec fn keeps_names(before: [Story], after: [Story]) -> Bool {
  before.size <= after.size and every i, was in before { after[i].name == was.name }
}

pub spec fn are_distinct(stories: [Story]) -> Bool {
  stories.all_distinct(story => story.id) and stories.all_distinct(story => story.name)
}

pub spec fn has_story(stories: [Story], id: Str) -> Bool {
  any story in stories { story.id == id }
}

// A story that hasn't been begun yet has no entries.
pub spec fn entries_at(stories: [Story], at: Int) -> [Entry] {
  if 0 <= at < stories.size { stories[at].entries } else { [] }
}

pub table Refusal  | message: Str {
  name_taken       | "The diary already has a test by that name."
  no_such_story    | "That test is no longer in the diary."
  no_such_platform | "That platform is no longer in the diary."
}

pub fn Diary.new(take stories: List<Story> = []) -> Diary { Diary { stories } }

pub fn Diary.find(self, id: Str) -> read Story? {
  claim if has_story(@stories, id) { result == @stories[@position(id)] } else { result is none }

  @stories.first_where(story => story.id == id)
}

fn Diary.position(self, id: Str) -> Size {
  claim succeeds == has_story(@stories, id)
  claim if succeeds { result < @stories.size and @stories[result].id == id }

  @stories.find_where(story => story.id == id) else fail Refusal.no_such_story
}

// Names are compared exactly, since test_A and test_a are two tests.
pub fn Diary.begin_story(edit self, id: Str, name: Name) {
  claim fails == any story in old @stories { story.name == name }
  claim if fails { @stories == old @stories } else { @stories == old @stories + [Story(id, name)] }
  claim if are_distinct(old @stories) and not has_story(old @stories, id) { are_distinct(@stories) }

  if @stories.any(story => story.name == name) { fail Refusal.name_taken }
  @stories.push(Story(id, name))
}

pub fn Diary.rename(edit self, id: Str, name: Name) {
  spec is_taken = any story in old @stories { story.name == name and story.id != id }
  claim succeeds == (has_story(old @stories, id) and not is_taken)
  claim @stories.size == (old @stories).size
  claim every i, was in old @stories {
    if succeeds and i == old @position(id) {
      @stories[i].name == name and @stories[i].entries == was.entries
    } else {
      @stories[i] == was
    }
  }

  if @stories.any(story => story.name == name and story.id != id) { fail Refusal.name_taken }
  @stories[@position(id)].name = name
}

pub fn Diary.remove(edit self, ids: [Text]) {
  claim @stories == (old @stories).filter(story => not ids.has(story.id))

  @stories.retain(story => not ids.has(story.id))
}

pub fn Diary.log(edit self, id: Str, entry: Entry) {
  // Whatever is logged, every earlier run and every earlier attempt stays on record.
  claim @stories.size == (old @stories).size
  claim every i, was in old @stories {
    if succeeds and i == old @position(id) {
      @stories[i].entries == was.entries + [entry] and @stories[i].name == was.name
    } else {
      @stories[i] == was
    }
  }

  claim succeeds == has_story(old @stories, id)
  claim if succeeds {
    any story in @stories { story.id == id and story.entries.last() == entry }
  }

  @stories[@position(id)].add(entry)
}

pub fn Diary.log_reports(edit self, reports: [Report], source: Source) {
  claim @stories.size == (old @stories).size and @confidence == old @confidence
  claim every i, was in old @stories {
    @stories[i].name == was.name
      and is_intake(was.entries, was.name, reports, source, @stories[i].entries)
  }

  for edit story in @stories { add_batches(edit story, reports, source) }
}

fn add_batches(edit story: Story, reports: [Report], source: Source) {
  claim is_intake(old story.entries, story.name, reports, source, story.entries)
  claim story.id == old story.id and story.name == old story.name

  batches = new_batches(story, reports, source)
  for done, batch in batches {
    invariant story.entries == old story.entries + batches[..done]

    story.add(batch)
  }
}

pub fn Diary.set_struck(edit self, id: Str, entry_id: Str, is_struck: Bool) {
  claim succeeds == has_story(old @stories, id)
  claim @stories.size == (old @stories).size
  claim every i, was in old @stories {
    if succeeds and i == old @position(id) {
      strikes_only(was.entries, @stories[i].entries, entry_id, is_struck)
        and @stories[i].name == was.name
    } else {
      @stories[i] == was
    }
  }

  @stories[@position(id)].set_struck(entry_id, is_struck)
}

// Every platform that the diary names, in the order that it first does. A batch that's struck out
// counts here, since it may be restored.
pub fn Diary.platforms(self) -> List<Name> {
  claim every story in @stories {
    every entry in story.entries {
      if entry.event is :batch(batch) { result.has(batch.platform) }
    }
  }

  var names = List<Name>()
  for story in @stories {
    for entry in story.entries {
      if entry.event is :batch(batch) and not names.has(batch.platform) {
        names.push(batch.platform)
      }
    }
  }

  names
}

// The other platform that `from` would become one with, if it were renamed to `wanted`.
pub fn Diary.namesake(self, from: Str, wanted: Name) -> Name? {
  claim match result {
    some(other) => @platforms().has(other) and other != from and is_same_platform(other, wanted)
    none => every other in @platforms() { other == from or not is_same_platform(other, wanted) }
  }

  key = platform_name.key(wanted)
  @platforms().first_where(name => name != from and platform_name.key(name) == key)
}

pub fn Diary.rename_platform(edit self, from: Str, wanted: Name) {
  spec name = (old self).namesake(from, wanted) else wanted
  claim succeeds == (old self).platforms().any(it => it == from)
  claim if fails { @stories == old @stories }
  claim @stories.size == (old @stories).size and @confidence == old @confidence
  claim if succeeds {
    every i, was in old @stories {
      @stories[i].name == was.name and renames_only(was.entries, @stories[i].entries, from, name)
    }
  }

  // A test with no batch on that platform is left just as it was.
  claim every i, was in old @stories {
    @stories[i] == was
      or any entry in was.entries { entry.event is :batch(batch) and batch.platform == from }
  }

  if not @platforms().any(it => it == from) { fail Refusal.no_such_platform }
  to = @namesake(from, wanted) else wanted
  for edit story in @stories { story.rename_platform(from, to) }
}

pub fn Diary.entries(self) -> List<Entry> {
  claim every story in @stories {
    every entry in story.entries { result.has(entry) }
  }

  claim every entry in result {
    any story in @stories { story.entries.has(entry) }
  }

  @stories.flat_map(story => story.entries)
}

// Two different entries have the same id.
pub type Conflict {}

// Takes in another volunteer's diary.
pub fn Diary.merge(edit self, theirs: Diary) {
  spec places = homes_of(theirs.stories, old @stories)
  claim succeeds
    == (agree(old @entries(), theirs.entries()) and agree(theirs.entries(), theirs.entries()))
  claim if fails { @stories == old @stories }
  claim @confidence == old @confidence and keeps_names(old @stories, @stories)
  claim if succeeds {
    every id in places { has_story(@stories, id) }
  }

  claim every i in (old @stories).size..@stories.size { places.has(@stories[i].id) }
  claim if succeeds and are_distinct(old @stories) {
    merges_all(old @stories, theirs.stories, places, @stories)
  }

  if not ids_agree(@entries(), theirs.entries()) { fail Conflict {} }
  homes = homes_of(theirs.stories, @stories)
  known = @platforms() + theirs.platforms()
  for done, story in theirs.stories {
    invariant if are_distinct(old @stories) {
      are_distinct(@stories) and merges_all(old @stories, theirs.stories[..done], homes, @stories)
    }

    invariant keeps_all_up_to_renames(old @stories, @stories)
    invariant every id in homes[..done] { has_story(@stories, id) }

    spec midway = @stories
    @merge_story(story, homes[done], known)
    proof one_more_story(old @stories, midway, @stories, theirs.stories[..done + 1], homes)
  }
}

fn Diary.merge_story(edit self, theirs: Story, home: Str, known: [Name]) {
  claim @confidence == old @confidence and keeps_names(old @stories, @stories)
  claim has_story(@stories, home)
  claim every i in (old @stories).size..@stories.size { @stories[i].id == home }
  claim if are_distinct(old @stories) { merges_one(old @stories, theirs, home, @stories) }

  at = @stories.find_where(story => story.id == home) else @stories.size
  if at == @stories.size { @stories.push(Story(home, @free_name(theirs.name))) }
  merge_entries(edit @stories[at], theirs.entries, known)
}

fn Diary.free_name(self, wanted: Name) -> Name {
  var name = wanted, number = 1
  while @stories.any(story => story.name == name) {
    number += 1
    name = "{wanted} ({number})"
  }

  name
}

fn merge_entries(edit ours: Story, entries: [Entry], known: [Name]) {
  claim is_merge(old ours.entries, entries, ours.entries)
  claim ours.id == old ours.id and ours.name == old ours.name

  for done, entry in entries {
    // Merging the entries one at a time adds up to merging them all.
    invariant is_merge(old ours.entries, entries[..done], ours.entries)

    merge_entry(edit ours, entry, known)
  }
}

fn merge_entry(edit ours: Story, entry: Entry, known: [Name]) {
  claim is_merge(old ours.entries, [entry], ours.entries)
  claim ours.id == old ours.id and ours.name == old ours.name

  ours.merge(respelled(entry, known))
}

fn respelled(entry: Entry, known: [Name]) -> Entry {
  claim is_same_up_to_spelling(result, entry) and result.corrections == entry.corrections

  :batch(batch) = entry.event else return entry
  Entry { ..entry, event: :batch(Batch { ..batch, platform: spelling(batch.platform, known) }) }
}
