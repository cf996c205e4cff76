// The record of one flaky test. Entries are added and struck out, and their platforms are renamed.
// They're never otherwise changed, or removed.
import json { Json }
import ./platform_name
import ./sameness_spec { is_same_platform, is_same_up_to_corrections, is_same_up_to_renames }

// The limit catches a slip of the finger, and keeps every sum far from overflowing.
pub const max_runs = 1_000_000

pub type Name = Text where not it.is_blank(), "can't be blank"
pub type Runs = Int where 1 <= it <= max_runs, "must be from 1 to 1,000,000"

pub data Batch {
  platform: Name,
  runs: Runs,
  failures: Int,
  // The platforms that it's been renamed from, oldest first. Only the first is read. The rest
  // are kept because they're in diaries that are saved already, which have to be written back as
  // they were. A none takes no room when it's saved.
  former: List<Name>? = none,
} where 0 <= failures <= runs

Batch is Json

// No rename changes this, so it's what two copies of a batch have to agree on.
pub fn Batch.first_platform(self) -> Name { @former?.first() else @platform }

// A new spelling is the same platform, so it doesn't count as a rename.
fn Batch.moved_to(self, platform: Name) -> Batch {
  if platform_name.are_same(platform, @platform) { return Batch { ..self, platform } }
  Batch { ..self, platform, former: (@former else []) + [@platform] }
}

pub type Event = batch(Batch) | fix
pub Event is Json { tag = :member("type") }

pub data Entry {
  key id: Text,
  at: Moment,  // When the runs began or the fix landed, which may be long before it was logged.
  event: Event,
  note: Text = "",
  author: Text = "",
  // How often it's been struck out or restored. A count tells which of two copies is the newer.
  corrections: u32 = 0,
}

Entry is Json

pub fn Entry.is_struck(self) -> Bool { @corrections % 2 == 1 }

pub fn Entry.is_fix(self) -> Bool { @event is :fix and not @is_struck() }

pub fn Entry.is_failure(self) -> Bool {
  @event is :batch(batch) and batch.failures > 0 and not @is_struck()
}

// It's none for a fix, and for a batch that's struck out.
pub fn Entry.platform(self) -> Str? {
  if @event is :batch(batch) and not @is_struck() { batch.platform } else { none }
}

pub fn Entry.failures_on(self, platform: Str) -> Int {
  if @event is :batch(batch) and @platform() == platform { batch.failures } else { 0 }
}

pub fn Entry.passes_on(self, platform: Str) -> Int {
  if @event is :batch(batch) and @platform() == platform { batch.runs - batch.failures } else { 0 }
}

fn Entry.renamed(self, from: Str, to: Name) -> Entry {
  claim is_renamed(self, result, from, to)

  :batch(batch) = @event else return self
  if batch.platform == from { Entry { ..self, event: :batch(batch.moved_to(to)) } } else { self }
}

// The code and its claims both read entries through the methods above, so these three pin those
// down.
pub proof fn a_batch_counts_as_it_was_logged(entry: Entry, batch: Batch, other: Text) {
  require entry.event == :batch(batch) and entry.corrections % 2 == 0 and other != batch.platform
  claim entry.is_failure() == (batch.failures >= 1) and not entry.is_fix()
  claim entry.failures_on(batch.platform) == batch.failures
  claim entry.failures_on(batch.platform) + entry.passes_on(batch.platform) == batch.runs
  claim entry.failures_on(other) == 0 and entry.passes_on(other) == 0
}

pub proof fn a_fix_counts_only_as_a_fix(entry: Entry, platform: Text) {
  require entry.event == :fix and entry.corrections % 2 == 0
  claim entry.is_fix() and not entry.is_failure() and not entry.is_struck()
  claim entry.failures_on(platform) == 0 and entry.passes_on(platform) == 0
}

pub proof fn a_struck_entry_counts_for_nothing(entry: Entry, platform: Text) {
  require entry.corrections % 2 == 1
  claim entry.is_struck() and not entry.is_fix() and not entry.is_failure()
  claim entry.failures_on(platform) == 0 and entry.passes_on(platform) == 0
}

// Other files can't write `entries`, so the methods here are the only ways to change the record.
pub type Story { pub readonly id: Text, pub name: Name, pub readonly entries: List<Entry> }
  // These cover any method that's added later, too.
  claim every method {
    @id == old @id and keeps_up_to_renames(old @entries, @entries)
  }
  claim every method except [rename_platform] { keeps_up_to_corrections(old @entries, @entries) }
  claim every method except [set_struck, rename_platform, merge] { keeps(old @entries, @entries) }

pub Story is Json

pub fn Story.new(id: Str, name: Name) -> Story {
  claim result.id == id and result.name == name and result.entries.is_empty()

  Story { id, name, entries: [] }
}

pub fn Story.add(edit self, entry: Entry) {
  claim @entries == old @entries + [entry]
  claim @id == old @id and @name == old @name

  @entries.push(entry)
}

// An entry that's struck out stays on the record, but counts for nothing.
pub fn Story.set_struck(edit self, id: Str, is_struck: Bool) {
  claim strikes_only(old @entries, @entries, id, is_struck) and @name == old @name

  for edit entry in @entries {
    if entry.id == id and entry.is_struck() != is_struck { entry.corrections +%= 1 }
  }
}

// A batch that's struck out is renamed too, since it may be restored.
pub fn Story.rename_platform(edit self, from: Str, to: Name) {
  claim renames_only(old @entries, @entries, from, to) and @name == old @name

  @entries = @entries.map(entry => entry.renamed(from, to))
}

// Takes in an entry from another volunteer's copy of this story. A batch that's here already stays
// on its platform, since there's no knowing whose name for that is right.
pub fn Story.merge(edit self, theirs: Entry) {
  claim @name == old @name
  claim any entry in @entries {
    entry.id == theirs.id and entry.corrections >= theirs.corrections
  }

  // Only a newer copy of an entry can strike it out or restore it.
  claim every i, was in old @entries {
    @entries[i].corrections == was.corrections
      or (was.id == theirs.id
        and was.corrections < theirs.corrections
        and @entries[i].corrections == theirs.corrections)
  }

  // An entry that's here already isn't added again, or its runs would count twice.
  claim if (old @entries).any(entry => entry.id == theirs.id) {
    @entries.size == (old @entries).size
  } else {
    @entries == old @entries + [theirs]
  }

  if @entries.find_where(entry => entry.id == theirs.id) is some(at) {
    @entries[at].corrections = max(@entries[at].corrections, theirs.corrections)
  } else {
    @entries.push(theirs)
  }
}

// Every entry is just as it was, so whatever counted still does.
pub spec fn keeps(before: [Entry], after: [Entry]) -> Bool {
  before.size <= after.size and every i, entry in before { after[i] == entry }
}

// An entry may have been struck out or restored, but every batch is on the platform that it was.
pub spec fn keeps_up_to_corrections(before: [Entry], after: [Entry]) -> Bool {
  before.size <= after.size
    and every i, entry in before { is_same_up_to_corrections(entry, after[i]) }
}

// Every entry still says what it did, though it may have been struck out, restored or renamed.
pub spec fn keeps_up_to_renames(before: [Entry], after: [Entry]) -> Bool {
  before.size <= after.size and every i, entry in before { is_same_up_to_renames(entry, after[i]) }
}

// Asking for the state that an entry is in isn't a correction, or it would outrank a real one.
pub spec fn strikes_only(before: [Entry], after: [Entry], id: Str, is_struck: Bool) -> Bool {
  before.size == after.size and every i, was in before {
    if was.id == id and was.is_struck() != is_struck {
      is_same_up_to_corrections(was, after[i])
        and after[i].is_struck() == is_struck
        and after[i].corrections == was.corrections +% 1
    } else {
      after[i] == was
    }
  }
}

pub spec fn renames_only(before: [Entry], after: [Entry], from: Str, to: Str) -> Bool {
  before.size == after.size and every i, was in before { is_renamed(was, after[i], from, to) }
}

pub spec fn is_renamed(was: Entry, now: Entry, from: Str, to: Str) -> Bool {
  if was.event is :batch(batch) and batch.platform == from {
    is_same_up_to_renames(was, now)
      and now.corrections == was.corrections
      and now.event is :batch(moved)
      and moved.platform == to
      and if is_same_platform(from, to) {
        moved.former == batch.former
      } else {
        (moved.former else []) == (batch.former else []) + [batch.platform]
      }
  } else {
    now == was
  }
}

// The entries from the oldest to the newest. A tie goes against the fix, so clean runs come before
// it and failures after it.
pub fn Story.in_order(self) -> List<Entry> {
  claim is_permutation(result, @entries)
  claim every i in 1..result.size { result[i - 1].at <= result[i].at }

  @entries.sorted_by(entry => (entry.at, place_in_tie(entry.event)))
}

pub fn Story.latest_fix(self) -> Entry? {
  claim (result is none) == not @entries.any(entry => entry.is_fix())
  claim if result is some(fix) {
    fix.is_fix() and @entries.has(fix) and every entry in @entries {
      if entry.is_fix() { entry.at <= fix.at }
    }
  }

  @in_order().last_where(entry => entry.is_fix())
}

fn place_in_tie(event: Event) -> Int {
  match event {
    :batch(batch) if batch.failures == 0 => 0
    :fix => 1
    :batch(_) => 2
  }
}
