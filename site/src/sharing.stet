// With no server, volunteers pool their runs by passing a file around.
import browser
import icons { Icon }
import json
import uploads
import widgets/dialog
import ./diary { Conflict, Diary }
import ./matching { disputed_platforms, homes_of, passed_over }
import ./merge_spec { may_have_missed }
import ./saved
import ./story { Story }
import ./words { count }

// Clocks differ a little. An entry from far ahead would make every real run look older than it.
const clock_tolerance = 1h

table BadFile | message: Str {
  not_a_diary | "isn't a diary that this page can read, so nothing was taken from it."
  from_future | "has entries dated in the future, so nothing was taken from it. Check this computer's clock, or ask the sender to strike them out."
  conflicting | "uses one id for two different entries, so nothing was taken from it. Was it edited by hand?"
  twin_tests  | "uses one id for two tests, so nothing was taken from it. Was it edited by hand?"
}

fn read_diary(text: Str?, now: Moment) -> Diary {
  spec decoded = json.try_decode<Diary>(text else "")
  claim if succeeds { decoded == result }
  claim succeeds == (decoded is some(file) and is_sound(file, now))

  found = json.try_decode<Diary>(text else "") else fail BadFile.not_a_diary
  is_ahead = found.entries().any(it => not it.is_struck() and it.at > now + clock_tolerance)
  if is_ahead { fail BadFile.from_future }
  ids = Set.of(found.stories.map(story => story.id))
  if ids.size < found.stories.size { fail BadFile.twin_tests }
  found
}

spec fn is_sound(file: Diary, now: Moment) -> Bool {
  file.stories.all_distinct(story => story.id)
    and every entry in file.entries() { entry.is_struck() or entry.at <= now + 1h }
}

// Returns the end of a sentence about the file.
fn merge_text(text: Str?) -> Text {
  theirs = read_diary(text, Clock.now()) catch bad { return bad.message }
  before = saved.merge(theirs) catch Conflict(_) { return BadFile.conflicting.message }
  what_changed(before, saved.diary)
    + what_is_disputed(before, theirs)
    + what_is_in_doubt(before, theirs, saved.diary)
}

fn what_changed(before: Diary, after: Diary) -> Text {
  tests = count(after.stories.size - before.stories.size, "new test")
  entries = (after.entries().size - before.entries().size).with_noun("new entry", "new entries")
  var said = "was merged, and had {tests} and {entries}."

  // A merge leaves each of our stories and entries in its place.
  for i, story in before.stories {
    for j, was in story.entries {
      if after.stories[i].entries[j].is_struck() == was.is_struck() { continue }
      verb = if was.is_struck() { "restored" } else { "struck out" }
      said.add(" It {verb} “{words.title(was)}” in {story.name}.")
    }
  }

  said
}

fn what_is_disputed(ours: Diary, theirs: Diary) -> Text {
  pairs = disputed_platforms(ours.entries(), theirs.entries())
  if pairs.is_empty() { return "" }
  listed = words.list(pairs.map(pair => "your “{pair.0}” is its “{pair.1}”"))
  " The file has batches of yours on another platform: {listed}. Verdicts may be wrong until the names agree. You can change yours with “Rename a platform”, on the first screen."
}

// `ours` is the diary from before the merge.
fn what_is_in_doubt(ours: Diary, theirs: Diary, merged: Diary) -> Text {
  var said = tests_in_doubt(ours, theirs, merged).map(warnings => warnings.join("")).join("")
  if theirs.confidence != ours.confidence {
    said.add(
      " The file's bar for luck is {words.chance(theirs.confidence.doubt)}, and yours is still {words.chance(ours.confidence.doubt)}. You can change yours in “How it decides”."
    )
  }

  said
}

// The warnings about each of the file's tests.
fn tests_in_doubt(ours: Diary, theirs: Diary, merged: Diary) -> List<List<Text>> {
  // Wherever the entries went, each test of ours that may have missed them gets a warning.
  spec places = homes_of(theirs.stories, ours.stories)
  claim every i, sent in theirs.stories {
    every story in ours.stories {
      if may_have_missed(story, sent, places[i]) {
        merged.find(places[i]) is some(home) and result[i].has(warning(home, sent, story))
      }
    }
  }

  homes = homes_of(theirs.stories, ours.stories)
  missed = passed_over(theirs.stories, homes, ours.stories)
  List.filled_by(homes.size, i => {
    home = merged.find(homes[i]) else panic("a merge gives each of the file's tests a home")
    missed[i].map(at => warning(home, theirs.stories[i], ours.stories[at]))
  })
}

fn warning(home: Story, sent: Story, missed: Story) -> Text {
  " Your {home.name} got the entries of the file's {sent.name}, but your {missed.name} may be the same test, and may have missed them."
}

fn download() {
  Files.download(File([json.pretty(json.encode(saved.diary))], "flaky-test-diary.json"))
}

pub fn download_unreadable() {
  text = saved.stored_text() else return
  Files.download(File([text], "flaky-test-diary-unreadable.json"))
}

pub view ShareDialog(on.close) {
  var reports = List<Text>()

  action merge_file(file: File) {
    queue if running

    outcome = merge_text(await Files.read_text(file))
    @reports.push("{Files.name(file)} {outcome}")
  }

  <dialog.Dialog aria-label="Share the diary" on.close={on.close()}>
    <div class="stack">
      <h2>"Share the diary"</h2>
      <p>
        "It lives only in this browser. Download it as a backup, or to send to another volunteer."
      </p>
      <button class="primary" on.click={download()}>
        <Icon name={icons.download}/>"Download the diary"
      </button>
      <uploads.DropZone class="empty" on.files={for file in value { merge_file(file) }}>
        <p>
          "Drop someone's diary here to merge it into yours. Entries that you both have count once."
        </p>
        <uploads.FileButton accept=".json" on.files={for file in value { merge_file(file) }}>
          "Choose a file"
        </uploads.FileButton>
      </uploads.DropZone>
      <div class="stack reports" role="status">
        for i, report in @reports key i { <p class="alert">{report}</p> }
      </div>
      <div class="row"><button class="end" on.click={on.close()}>"Done"</button></div>
    </div>
  </dialog.Dialog>
}
