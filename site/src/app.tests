import test_tabs { css, open_tab }
import ./helpers { fixed, ran, story_of }
import ./page_helpers { download_diary, open_story, put_diary, story_on_trial }

with test_tabs

test "long names and large numbers fit a phone" {
  platform = "manylinux2014_x86_64_with_openblas_and_free_threading"
  entries = [ran(1, platform, 1_000_000, 1), fixed(2), ran(3, platform, 1_000_000)]
  tab = open_story(
    story_of(entries, name: "scipy/sparse/linalg/tests/arpack.py::TestEigsh::converges[float32]")
  )
  tab.resize(360, 800)
  expect tab.texts(css(".verdict h2")) == ["2,472,138 more clean runs to go"]
  expect not tab.overflows_horizontally(css("html"))

  tab.click("All tests")
  expect not tab.overflows_horizontally(css("html"))

  tab.click("How it decides")
  expect not tab.overflows_horizontally(css(".method"))
}

test "a story that's opened from far down the first screen starts at its top" {
  tab = open_tab("/")
  tab.resize(390, 700)
  tab.click(css(".heat-map a", text: "stats.test_kde_resample"))
  expect 0.0 < tab.bounding_box(css("h1")).y < 300.0
}

test "a save that fails is reported" {
  tab = open_story(story_on_trial())
  tab.set_storage_full(true)
  tab.click("Record a fix")
  tab.type("What was changed", "Try a lock")
  tab.click("Save")
  expect tab.has_text(css("#notices"), "couldn't be saved")
}

test "an entry that wasn't saved can't be taken for saved, or be lost without a question" {
  tab = open_story(story_on_trial())
  tab.set_storage_full(true)
  tab.click("Record a fix")
  tab.type("What was changed", "Try a lock")
  tab.click("Save")
  tab.click("Dismiss")
  expect tab.has_text(css("main"), "aren't saved")

  expect download_diary(tab).contains("Try a lock")

  tab.reload()
  expect tab.browser_messages() == ["Leave site?"]
}

test "a link to a test says that the diary can't be read" {
  tab = open_tab("/?test=solve")
  put_diary(tab, "damaged")
  expect tab.has_text(css("main"), "couldn't be read")
}

test "every screen tells of trouble with storage, and only while there is some" {
  tab = open_tab(each("/", "/?test=example-fft", "/?test=gone"))
  (is_damaged, is_full) = each((false, false), (true, false), (false, true))
  if is_damaged { put_diary(tab, "damaged") } else { tab.reload() }
  expect tab.has_text(css("main"), "couldn't be read") == is_damaged

  tab.set_storage_full(is_full)
  tab.click("How it decides")
  tab.type("Believe a fix when that chance is", "strict")
  tab.click("Done")
  is_warned = tab.has_text(css("main"), "aren't saved")
  tab.reload()
  expect (is_warned, tab.browser_messages().has("Leave site?")) == (is_full, is_full)
}

test "random use doesn't break either screen" {
  set_time_limit(3m)
  open_tab(each("/", "/?test=example-eigsh")).run_random_steps(80)
}

test "the table of platforms fits a tablet" {
  tab = open_tab("/?test=example-eigsh")
  for width in [820, 1024] {
    tab.resize(width, 800)
    expect not tab.overflows_horizontally(css(".platforms"))
  }
}

test "a diary that can't be read can be downloaded from its warning" {
  text = `{"stories":[{"name":"naïve`
  tab = open_tab(each("/", "/?test=solve"))
  put_diary(tab, text)
  tab.click("Download the unreadable diary")
  expect tab.downloads().map(file => file.body.utf8()) == [text]
  expect tab.stored(:unsent, "diary") == text
}

test "wherever the warning shows, it gives just the text that's stored, and changes nothing" {
  tab = open_tab(each("/", "/?test=example-fft", "/?test=gone"))
  damaged: List<Text> = [
    "",
    " \r\n\t\n",
    "\u{feff}\{}",
    "a\u{0}😀",
    `{"stories": [{"id": "a", "name": " ", "entries": []}]}`,
  ]
  for text in damaged {
    tab.store(:unsent, "diary", text)
    screen = tab.screen()
    tab.click("Download the unreadable diary")
    expect tab.downloads().last()?.body == text.bytes
    expect tab.stored(:unsent, "diary") == text and tab.stored(:unsent, "diary.unread") is none
    expect tab.screen() == screen
  }

  expect tab.downloads().size == damaged.size
}

test "a save that fails leaves an unreadable diary within reach" {
  tab = open_tab("/")
  put_diary(tab, "damaged")
  tab.set_storage_full(true)
  tab.click("How it decides")
  tab.type("Believe a fix when that chance is", "strict")
  tab.click("Done")
  tab.click("Download the unreadable diary")
  expect tab.downloads().map(file => file.body.utf8()) == ["damaged"]
}
