// The diary as this browser keeps it, and every way that the page can change it.
import page
import storage
import ./diary { Diary }
import ./examples
import ./intake { Source }
import ./junit { Report }
import ./odds { Confidence }
import ./story { Entry, Name }

const diary_key = "diary"

var opened_at = Clock.now()

// This area outlasts a crash of the browser.
live slot = storage.slot(diary_key, examples.diary(@opened_at), area: :unsent)
live last_author = storage.slot<Text>("author", "")

pub live author = @last_author.value
pub live diary = @slot.value
pub live is_unreadable = @slot.is_unreadable
pub live is_unsaved = @slot.has_failed

// The diary's text exactly as it's stored, whether or not it can be read.
pub fn stored_text() -> Text? { Storage.get(:unsent, diary_key) }

pub fn set_confidence(confidence: Confidence) { @slot.change(it => it.confidence = confidence) }

pub fn set_struck(story_id: Str, entry_id: Str, is_struck: Bool) {
  @slot.change(it => it.set_struck(story_id, entry_id, is_struck))
}

// Returns the new story's id.
pub fn begin_story(name: Name) -> Text {
  id = page.uuid()
  @slot.change(it => it.begin_story(id, name))
  id
}

pub fn rename(id: Str, name: Name) { @slot.change(it => it.rename(id, name)) }

pub fn rename_platform(from: Str, wanted: Name) {
  @slot.change(it => it.rename_platform(from, wanted))
}

pub fn remove(ids: [Text]) { @slot.change(it => it.remove(ids)) }

pub fn log(story_id: Str, entry: Entry) {
  @slot.change(it => it.log(story_id, entry))
  @last_author.set(entry.author)
}

// It's one change, so either all of the batches are saved or none is.
pub fn take_in(reports: [Report], source: Source, wanted: Map<Name, Text>) {
  @slot.change(it => intake.take_in(edit it, reports, source, wanted))
  @last_author.set(source.author)
}

// Returns the diary as it was just before, with any change that this tab hadn't yet heard of.
pub fn merge(theirs: Diary) -> Diary {
  @slot.change(it => {
    before = copy it
    it.merge(theirs)
    before
  })
}
