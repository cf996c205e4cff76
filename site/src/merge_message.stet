// Says what a merge did, and what it leaves for a volunteer to look into.
import ./diary { Diary }
import ./matching { disputed_platforms, homes_of, passed_over }
import ./merge_spec { may_have_missed }
import ./story { Story }
import ./words { count }

// Returns the end of a sentence about the file, and any more sentences. Here and below, `ours` is
// the diary from before the merge.
pub fn of(ours: Diary, theirs: Diary, merged: Diary) -> Text {
  about_additions(ours, merged)
    + about_corrections(ours, merged)
    + about_platform_names(ours, theirs)
    + about_tests_passed_over(ours, theirs, merged)
    + about_bars_for_luck(ours, theirs)
}

fn about_additions(ours: Diary, merged: Diary) -> Text {
  tests = count(merged.stories.size - ours.stories.size, "new test")
  entries = (merged.entries().size - ours.entries().size).with_noun("new entry", "new entries")
  "was merged, and had {tests} and {entries}."
}

fn about_corrections(ours: Diary, merged: Diary) -> Text {
  var said = ""

  // A merge leaves each of our stories and entries in its place.
  for i, story in ours.stories {
    for j, was in story.entries {
      if merged.stories[i].entries[j].is_struck() == was.is_struck() { continue }
      verb = if was.is_struck() { "restored" } else { "struck out" }
      said.add(" It {verb} “{words.title(was)}” in {story.name}.")
    }
  }

  said
}

fn about_platform_names(ours: Diary, theirs: Diary) -> Text {
  pairs = disputed_platforms(ours.entries(), theirs.entries())
  if pairs.is_empty() { return "" }
  listed = words.list(pairs.map(pair => "your “{pair.0}” is its “{pair.1}”"))
  " The file has batches of yours on another platform: {listed}. Verdicts may be wrong until the names agree. You can change yours with “Rename a platform”, on the first screen."
}

fn about_tests_passed_over(ours: Diary, theirs: Diary, merged: Diary) -> Text {
  warnings_by_test(ours, theirs, merged).map(warnings => warnings.join("")).join("")
}

// The warnings about each of the file's tests.
fn warnings_by_test(ours: Diary, theirs: Diary, merged: Diary) -> List<List<Text>> {
  // Wherever the entries went, each test of ours that may have missed them gets a warning.
  spec places = homes_of(theirs.stories, ours.stories)
  claim every i, sent in theirs.stories {
    every story in ours.stories {
      if may_have_missed(story, sent, places[i]) {
        merged.find(places[i]) is some(home) and result[i].has(warning(home, sent, story))
      }
    }
  }

  homes = homes_of(theirs.stories, ours.stories)
  missed = passed_over(theirs.stories, homes, ours.stories)
  List.filled_by(homes.size, i => {
    home = merged.find(homes[i]) else panic("a merge gives each of the file's tests a home")
    missed[i].map(at => warning(home, theirs.stories[i], ours.stories[at]))
  })
}

fn warning(home: Story, sent: Story, missed: Story) -> Text {
  " Your {home.name} got the entries of the file's {sent.name}, but your {missed.name} may be the same test, and may have missed them."
}

fn about_bars_for_luck(ours: Diary, theirs: Diary) -> Text {
  if theirs.confidence == ours.confidence { return "" }
  " The file's bar for luck is {words.chance(theirs.confidence.doubt)}, and yours is still {words.chance(ours.confidence.doubt)}. You can change yours in “How it decides”."
}
