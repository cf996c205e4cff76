// What a merge must never do to a volunteer, whatever its rules are: hide a failure, or lose one.
import ./diary { Diary, are_distinct, entries_at, has_story }
import ./evidence_spec { clean_runs, has_relapsed }
import ./examples
import ./matching { homes_of }
import ./merge_spec { agree, bound_for, is_merge }
import ./sameness_spec { is_same_up_to_notes }
import ./story { Entry }

// A failure of ours still counts after a merge, unless the file has struck it out.
pub proof fn our_failures_still_count(
  ours: Diary,
  theirs: Diary,
  after: Diary,
  at: Size,
  failure: Entry,
) {
  require is_outcome(ours, theirs, after)
  require at < ours.stories.size and ours.stories[at].entries.has(failure)
  require failure.is_failure() and is_upheld(failure, theirs.entries())
  claim has_failure(after.stories[at].entries, failure)
}

// A failure in the file counts in the story that it belongs in, unless someone has struck it out.
pub proof fn their_failures_arrive(
  ours: Diary,
  theirs: Diary,
  after: Diary,
  at: Size,
  failure: Entry,
) {
  require is_outcome(ours, theirs, after)
  require at < theirs.stories.size and theirs.stories[at].entries.has(failure)
  require failure.is_failure()
  require is_upheld(failure, ours.entries()) and is_upheld(failure, theirs.entries())

  spec homes = homes_of(theirs.stories, ours.stories)
  claim has_story(after.stories, homes[at])
  claim every story in after.stories {
    if story.id == homes[at] { has_failure(story.entries, failure) }
  }

  prove every i, story in after.stories {
    if story.id == homes[at] { has_failure(story.entries, failure) }
  } by {
    arrives_in_story(
      entries_at(ours.stories, i),
      bound_for(story.id, theirs.stories, homes),
      story.entries,
      failure,
    )
  }
}

// However it got there, and wherever it is in the list, a failure ends every fix that it follows.
pub proof fn an_arrived_failure_is_a_relapse(entries: [Entry], failure: Entry, platform: Text) {
  require has_failure(entries, failure) and not examples.entry_ids.has(failure.id)
  require every fix in entries {
    if fix.is_fix() { fix.at <= failure.at }
  }

  claim has_relapsed(entries) == any fix in entries { fix.is_fix() }
  claim if every entry in entries { entry.at <= failure.at } { clean_runs(entries, platform) == 0 }
}

spec fn has_failure(entries: [Entry], failure: Entry) -> Bool {
  any entry in entries { entry.is_failure() and is_same_up_to_notes(entry, failure) }
}

// A copy that was struck out before this one was restored doesn't count against it.
spec fn is_upheld(entry: Entry, others: [Entry]) -> Bool {
  every other in others {
    if other.id == entry.id and other.is_struck() { other.corrections < entry.corrections }
  }
}

spec fn is_outcome(ours: Diary, theirs: Diary, after: Diary) -> Bool {
  are_distinct(ours.stories) and merged(ours, theirs) == after
}

fn merged(take ours: Diary, theirs: Diary) -> Diary? {
  ours.merge(theirs) catch _ { return none }
  ours
}

proof fn arrives_in_story(before: [Entry], sent: [Entry], after: [Entry], failure: Entry) {
  require is_merge(before, sent, after) and agree(before, sent) and agree(sent, sent)
  require sent.has(failure) and failure.is_failure()
  require is_upheld(failure, before) and is_upheld(failure, sent)
  claim has_failure(after, failure)
}
