// The diary as this browser keeps it, and every way that the page can change it.
import storage
import ./examples
import ./odds { Confidence }

var opened_at = Clock.now()

// This area outlasts a crash of the browser.
live slot = storage.slot("diary", examples.diary(@opened_at), area: :unsent)

pub live diary = @slot.value

pub fn set_confidence(confidence: Confidence) { @slot.change(it => it.confidence = confidence) }

pub fn set_struck(story_id: Str, entry_id: Str, is_struck: Bool) {
  @slot.change(it => it.set_struck(story_id, entry_id, is_struck))
}
