import test_tabs { css, open_tab, wait }
import ./helpers { fixed, ran, story_of, strict_backup }
import ./page_helpers {
  download_diary, fill_fix, fill_runs, merge_file, open_diary, open_story, put_diary, stored,
  story_on_trial,
}

with test_tabs

test "whatever is done to one test, those on either side of it are saved as they were" {
  first = story_of([ran(11, "Linux", 9, 1), fixed(12)], id: "qr", name: "test_qr")
  last = story_of([ran(13, "Linux", 9, 2)], id: "svd", name: "test_svd")
  tab = open_diary([first, story_on_trial(), last], "/?test=solve")
  fill_fix(tab, "Try a lock")
  tab.click("Save")
  tab.click("Strike out: Fix at 4")
  tab.click("More")
  tab.click("Rename…")
  tab.type("Test name", "test_lstsq")
  tab.click("Save")

  [before, changed, after] = stored(tab).stories else panic("there are three tests")
  expect before == first and after == last and changed.name == "test_lstsq"
  expect changed.entries.filter(it => it.is_fix()).map(it => it.note) == ["Try a lock"]

  tab.click("More")
  tab.click("Delete…")
  tab.click("Delete")
  expect stored(tab).stories == [first, last]
}

test "a form that's open while another tab logs a failure can't bring the old verdict back" {
  fixing = open_diary([story_on_trial()], "/?test=solve")
  failing = open_tab("/?test=solve")
  fill_runs(fixing, "Windows", "900", "0")
  fill_runs(failing, "Windows", "900", "1")
  expect fixing.has_text(css(".preview"), "enough to believe the fix")
  failing.click("Save")
  wait(1s)
  expect fixing.has_text(css(".preview"), "there's no fix on trial")
  fixing.click("Save")
  for tab in [fixing, failing] { expect tab.texts(css(".verdict .stamp")) == ["Relapsed"] }
}

test "a save that fails is reported" {
  tab = open_story(story_on_trial())
  tab.set_storage_full(true)
  fill_fix(tab, "Try a lock")
  tab.click("Save")
  expect tab.has_text(css("#notices"), "couldn't be saved")
}

test "an entry that wasn't saved can't be taken for saved, or be lost without a question" {
  tab = open_story(story_on_trial())
  tab.set_storage_full(true)
  fill_fix(tab, "Try a lock")
  tab.click("Save")
  tab.click("Dismiss")
  expect tab.has_text(css("main"), "aren't saved")

  expect download_diary(tab).contains("Try a lock")

  tab.reload()
  expect tab.browser_messages() == ["Leave site?"]
}

test "every screen tells of trouble with storage, and only while there is some" {
  tab = open_tab(each("/", "/?test=example-fft", "/?test=gone"))
  (is_damaged, is_full) = each((false, false), (true, false), (false, true))
  if is_damaged { put_diary(tab, "damaged") } else { tab.reload() }
  expect tab.has_text(css("main"), "couldn't be read") == is_damaged

  tab.set_storage_full(is_full)
  tab.click("How it decides")
  tab.type("Believe a fix when that chance is", "strict")
  tab.click("Done")
  is_warned = tab.has_text(css("main"), "aren't saved")
  tab.reload()
  expect (is_warned, tab.browser_messages().has("Leave site?")) == (is_full, is_full)
}

test "a diary that can't be read is reported, and isn't lost at the next save" {
  tab = open_tab("/")
  put_diary(tab, "damaged")
  expect tab.has_text(css(".alert.danger"), "couldn't be read")
  tab.click("How it decides")
  tab.type("Believe a fix when that chance is", "strict")
  expect tab.stored(:unsent, "diary.unread") == "damaged"
}

test "a link to a test says that the diary can't be read" {
  tab = open_tab("/?test=solve")
  put_diary(tab, "damaged")
  expect tab.has_text(css("main"), "couldn't be read")
}

test "a diary that can't be read can be downloaded from its warning" {
  text = `{"stories":[{"name":"naïve`
  tab = open_tab(each("/", "/?test=solve"))
  put_diary(tab, text)
  tab.click("Download the unreadable diary")
  expect tab.downloads().map(file => file.body.utf8()) == [text]
  expect tab.stored(:unsent, "diary") == text
}

test "wherever the warning shows, it gives just the text that's stored, and changes nothing" {
  tab = open_tab(each("/", "/?test=example-fft", "/?test=gone"))
  damaged: List<Text> = [
    "",
    " \r\n\t\n",
    "\u{feff}\{}",
    "a\u{0}😀",
    `{"stories": [{"id": "a", "name": " ", "entries": []}]}`,
  ]
  for text in damaged {
    tab.store(:unsent, "diary", text)
    screen = tab.screen()
    tab.click("Download the unreadable diary")
    expect tab.downloads().last()?.body == text.bytes
    expect tab.stored(:unsent, "diary") == text and tab.stored(:unsent, "diary.unread") is none
    expect tab.screen() == screen
  }

  expect tab.downloads().size == damaged.size
}

test "a save that fails leaves an unreadable diary within reach" {
  tab = open_tab("/")
  put_diary(tab, "damaged")
  tab.set_storage_full(true)
  tab.click("How it decides")
  tab.type("Believe a fix when that chance is", "strict")
  tab.click("Done")
  tab.click("Download the unreadable diary")
  expect tab.downloads().map(file => file.body.utf8()) == ["damaged"]
}

test "an unreadable diary can be downloaded, mended and merged back" {
  tab = open_tab("/?test=qr")
  put_diary(tab, strict_backup.replace(`"strict"}`, `"str`))
  tab.click("Download the unreadable diary")
  _ = merge_file(tab, "mended.json", tab.downloads()[0].text() + `ict"}`)
  expect tab.count(css(".ledger li")) == 3 and not tab.has_text(css("main"), "couldn't be read")
}
