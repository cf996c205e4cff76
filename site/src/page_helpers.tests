// Opens the page on a diary of a test's own making.
import json
import test_tabs { BrowserTab, open_tab }
import ./diary { Diary }
import ./helpers { fixed, ran, story_of }
import ./story { Story }

pub fn open_diary(stories: List<Story>, address: Str = "/") -> BrowserTab {
  tab = open_tab(address)
  tab.store(:unsent, "diary", json.encode(Diary(stories)))
  tab.reload()
  tab
}

// Linux failed 5 of 100 runs, so it needs 64 clean ones, and has 70. Windows failed 1 of 20, so it
// needs 72, and has 20. It never failed on macOS.
pub fn story_on_trial() -> Story {
  story_of([
    ran(1, "Linux", 60, 5), ran(2, "Windows", 20, 1), ran(3, "Linux", 40), fixed(4),
    ran(5, "macOS", 500), ran(6, "Linux", 70), ran(7, "Windows", 20),
  ])
}

pub fn open_story(story: Story) -> BrowserTab { open_diary([story], "/?test={story.id}") }
