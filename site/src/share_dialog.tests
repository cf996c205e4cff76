import test_tabs { BrowserTab, css, open_tab }
import ./diary { Diary }
import ./helpers {
  december, fixed, ran, split_story, story_of, strict_backup, struck, svd_story, svd_with,
}
import ./odds { Confidence }
import ./page_helpers {
  download_diary, drop_on_share, fill_fix, headline, merge_file, open_diary, open_story, put_diary,
  stored, story_on_trial,
}
import ./report_helpers { junit_xml, linalg, read_as }
import ./story { Name, Story }

with test_tabs

test "another volunteer's runs count once, however often their file is merged" {
  tab = open_story(story_on_trial())
  theirs = json.encode(Diary([story_of([ran(7, "Windows", 20), ran(8, "Windows", 30)])]))
  _ = drop_on_share(tab, "ines.json", theirs)
  expect drop_on_share(tab, "again.json", theirs) == [
    "ines.json was merged, and had 0 new tests and 1 new entry.",
    "again.json was merged, and had 0 new tests and 0 new entries.",
  ]

  tab.click("Done")
  expect tab.texts(css(".verdict h2")) == ["22 more clean runs to go"]
}

test "a failure in another volunteer's file reopens the story in every tab, and stays" {
  tab = open_story(story_on_trial())
  other_tab = open_tab("/?test=solve")
  hers = Diary([story_of([ran(8, "LINUX", 9, 1)], id: "hers")])
  _ = drop_on_share(tab, "ines.json", json.encode(hers))
  other_tab.click("Strike out: 500 clean runs on macOS")
  _ = drop_on_share(tab, "old-backup.json", json.encode(Diary([story_on_trial()])))
  tab.reload()
  for open in [tab, other_tab] {
    expect open.texts(css(".verdict .stamp")) == ["Relapsed"]
    expect open.texts(css(".verdict .figure"))[1] == "0"
    expect open.texts(css(".ledger .role-failure strong"))[0] == "1 of 9 runs failed on Linux"
    expect open.texts(css(".role-struck strong")) == ["500 clean runs on macOS"]
  }
}

test "a file that strikes out a failure of ours is said to" {
  tab = open_story(story_on_trial())
  hers = Diary([story_of([struck(ran(2, "Windows", 20, 1))])])
  said = merge_file(tab, "ines.json", json.encode(hers))
  expect tab.texts(css(".verdict .stamp")) == ["Probably fixed"]
  expect said
    == "ines.json was merged, and had 0 new tests and 0 new entries. It struck out “1 of 20 runs failed on Windows” in test_solve."
}

// Opens our first test, and merges their download. Returns the tab, and what it said.
fn open_merged(ours: Diary, theirs: Diary) -> (BrowserTab, Text) {
  tab = open_diary(ours.stories, "/?test={ours.stories[0].id}")
  (tab, merge_file(tab, "bob.json", json.encode(theirs)))
}

const nothing_new = "bob.json was merged, and had 0 new tests and 0 new entries."

fn names_differ(pairs: Str) -> Text {
  " The file has batches of yours on another platform: {pairs}. Verdicts may be wrong until the names agree. You can change yours with “Rename a platform”, on the first screen."
}

test "another volunteer's rename splits no platform of ours, and is warned of until we agree" {
  var theirs = svd_with([december(6, "Windows", 70)])
  var ours = svd_with([december(6, "Windows", 70), december(3, "Windows", 500)])
  theirs.rename_platform("Windows", "Windows 11")
  (tab, said) = open_merged(ours, theirs)
  expect headline(tab) == "318 more clean runs to go" and stored(tab) == ours
  expect tab.texts(css(".verdict .figure"))[2] == "51.4%"
  expect said == nothing_new + names_differ("your “Windows” is its “Windows 11”")

  ours.rename_platform("Windows", "Windows 11")
  (agreed, said_then) = open_merged(ours, theirs)
  expect headline(agreed) == "318 more clean runs to go" and said_then == nothing_new
}

test "a new batch arrives on the file's platform, though we've renamed that" {
  theirs = svd_with([december(6, "Windows", 70), december(3, "Windows", 500)])
  var ours = svd_with([december(6, "Windows", 70)])
  ours.rename_platform("Windows", "Windows 11")
  (tab, said) = open_merged(ours, theirs)
  var merged = stored(tab)
  expect merged.entries() == ours.entries() + [december(3, "Windows", 500)]
  expect said
    == "bob.json was merged, and had 0 new tests and 1 new entry."
      + names_differ("your “Windows 11” is its “Windows”")

  merged.rename_platform("Windows", "Windows 11")
  expect headline(open_story(merged.stories[0])) == "318 more clean runs to go"
}

test "two volunteers who made two platforms one each keep their own name for it" {
  (our_name, their_name): (Name, Name) = each(("Windows", "win64"), ("win64", "Windows"))
  var ours = Diary([split_story()]), theirs = Diary([split_story()])
  ours.rename_platform(their_name, our_name)
  theirs.rename_platform(our_name, their_name)
  (tab, said) = open_merged(ours, theirs)
  expect stored(tab).platforms() == [our_name]
  expect tab.texts(css(".verdict :is(.stamp, .figure)"))[..3] == ["Probably fixed", "5%", "70"]
  expect said == nothing_new + names_differ("your “{our_name}” is its “{their_name}”")
}

test "another volunteer's rename joins no two platforms of ours" {
  ours = svd_with([december(6, "Linux", 70)])
  var theirs = copy ours
  theirs.rename_platform("Linux", "Windows")
  (tab, said) = open_merged(ours, theirs)
  expect headline(tab) == "64 more clean runs to go" and stored(tab) == ours
  expect said == nothing_new + names_differ("your “Linux” is its “Windows”")
}

test "one warning names each pair of platforms once, and a change of capitals is none" {
  ours = svd_with([
    december(6, "Linux", 9),
    december(7, "Linux", 9),
    struck(december(8, "BSD", 9)),
    december(9, "macos", 9),
  ])
  var theirs = copy ours
  renames: List<(Text, Name)> = [
    ("Linux", "x"), ("Windows", "Linux"), ("x", "Windows"), ("BSD", "FreeBSD"), ("macos", "macOS"),
  ]
  for (from, to) in renames { theirs.rename_platform(from, to) }
  expect open_merged(ours, theirs).1
    == nothing_new + names_differ("your “Windows” is its “Linux” and your “BSD” is its “FreeBSD”")
}

test "a download opens in another browser with the same verdict" {
  ours = open_story(story_on_trial())
  theirs = open_tab("/?test=solve", browser: "laptop")
  theirs.click("Share")
  theirs.add_file("diary.json", "application/json", download_diary(ours).bytes)
  theirs.type(css("input[type=file]"), "diary.json")
  theirs.click("Done")
  expect theirs.texts(css(".verdict h2")) == ["52 more clean runs to go"]
}

test "a diary takes back its own download, with an entry that was just logged" {
  tab = open_tab("/?test=example-fft")
  fill_fix(tab, "Try a lock")
  tab.click("Save")
  expect merge_file(tab, "backup.json", download_diary(tab))
    == "backup.json was merged, and had 0 new tests and 0 new entries."
}

test "a file that's damaged or dated in the future changes nothing" {
  tab = open_story(story_on_trial())
  ahead = Diary([story_of([ran(900_000, "Windows", 99)])])
  expect merge_file(tab, "package.json", `{"name": "left-pad"}`).contains("isn't a diary")
  expect merge_file(tab, "ahead.json", json.encode(ahead)).contains("dated in the future")
  expect tab.count(css(".ledger li")) == 7
}

test "a file whose failure has the id of a clean batch is refused, and not said to be merged" {
  tab = open_story(story_on_trial())
  edited = story_of([ran(8, "Windows", 900), ran(7, "Windows", 20, 1)])
  said = merge_file(tab, "edited.json", json.encode(Diary([edited])))
  expect said.contains("edited.json uses one id for two different entries")
  expect tab.texts(css(".verdict h2")) == ["52 more clean runs to go"]
}

test "a file that gives two tests one id is refused, so neither's runs prove the other's fix" {
  tab = open_story(story_on_trial())
  other = story_of([ran(8, "Windows", 900)], name: "test_other")
  said = merge_file(tab, "edited.json", json.encode(Diary([story_on_trial(), other])))
  expect tab.texts(css(".verdict h2")) == ["52 more clean runs to go"]
  expect said.contains("edited.json uses one id for two tests")
}

test "a backup with a stricter bar is judged by ours, and the message says so" {
  home = open_tab("/?test=qr")
  put_diary(home, strict_backup)
  expect home.texts(css(".verdict h2")) == ["50 more clean runs to go"]

  fresh = open_tab("/?test=qr", browser: "laptop")
  said = merge_file(fresh, "backup.json", strict_backup)
  expect fresh.texts(css(".verdict .stamp")) == ["Probably fixed"]
  expect said
    == "backup.json was merged, and had 1 new test and 3 new entries. The file's bar for luck is 1%, and yours is still 5%. You can change yours in “How it decides”."
}

test "a merge keeps our bar, and its message gives both bars exactly when they differ" {
  bars: List<(Confidence, Text)> = [(:relaxed, "10%"), (:usual, "5%"), (:strict, "1%")]
  (our_bar, our_percent) = bars[each(0..3)]
  tab = open_tab("/")
  tab.click("How it decides")
  tab.type("Believe a fix when that chance is", our_bar.name)
  tab.click("Done")
  for i, (their_bar, their_percent) in bars {
    var theirs = Diary()
    theirs.confidence = their_bar
    said = drop_on_share(tab, "{i}.json", json.encode(theirs))[i]
    if their_bar == our_bar {
      expect not said.contains("bar")
    } else {
      expect said.contains(
        "file's bar for luck is {their_percent}, and yours is still {our_percent}."
      )
      expect said.contains("How it decides")
    }
  }
}

fn believed(id: Str, name: Name, from: Int) -> Story {
  entries = [ran(from, "Linux", 100, 5), fixed(from + 1), ran(from + 2, "Linux", 64)]
  story_of(entries, id: id, name: name)
}

const qr = believed("qr", "test_qr", 1)
const linalg_qr = believed("linalg", "linalg.test_qr", 4)

test "a file's test that may be either of two of ours goes into one, with a warning" {
  entries = qr.entries + [ran(9, "Linux", 9, 1)]
  (theirs, added) = each(
    (story_of(entries, id: "qr", name: "linalg.test_qr"), "1 new entry"),
    (story_of(entries + linalg_qr.entries, id: "qr", name: "test_qr"), "4 new entries"),
  )
  tab = open_diary([qr, linalg_qr])
  said = merge_file(tab, "ines.json", json.encode(Diary([theirs])))
  expect tab.texts(css(".board .stage-relapsed h3")) == ["test_qr"]
  expect tab.texts(css(".board .stage-probably_fixed h3")) == ["linalg.test_qr"]
  expect stored(tab).stories[1] == linalg_qr
  expect said
    == "ines.json was merged, and had 0 new tests and {added}. Your test_qr got the entries of the file's {theirs.name}, but your linalg.test_qr may be the same test, and may have missed them."
}

test "a failure that arrives under “name (2)” brings a warning the first time" {
  var ours = svd_with([december(6, "Windows", 70)]), theirs = Diary()
  ours.rename("svd", "test_svd")
  theirs.merge(ours)
  failing = junit_xml("2026-12-08T02:00:00Z", linalg("test_svd", "<failure/>"))
  ticked: List<Name> = ["linalg.test_svd"]
  read_as(edit theirs, "Windows", [failing], wanted: Map.of(ticked, name => (name, "ticked")))
  ours.rename("svd", "linalg.test_svd")
  (tab, said) = open_merged(ours, theirs)
  expect stored(tab).stories.map(it => (it.name, it.entries.count(entry => entry.is_failure())))
    == [("linalg.test_svd", 1), ("linalg.test_svd (2)", 1)]
  expect said
    == "bob.json was merged, and had 1 new test and 1 new entry. Your linalg.test_svd (2) got the entries of the file's linalg.test_svd, but your linalg.test_svd may be the same test, and may have missed them."
}

test "a merge tells of additions, corrections, platforms, tests and the bar, in that order" {
  var ours = Diary([svd_story()]), theirs = Diary([svd_story()])
  theirs.set_struck("svd", "svd-1", true)
  theirs.rename_platform("Windows", "win64")
  theirs.rename("svd", "test_svd")
  theirs.confidence = :strict
  ours.begin_story("empty", "test_svd")
  expect open_merged(ours, theirs).1
    == nothing_new
      + " It struck out “5 of 100 runs failed on Windows” in linalg.test_svd."
      + names_differ("your “Windows” is its “win64”")
      + " Your linalg.test_svd got the entries of the file's test_svd, but your test_svd may be the same test, and may have missed them."
      + " The file's bar for luck is 1%, and yours is still 5%. You can change yours in “How it decides”."
}

test "our own download brings no warning, though two tests' names are alike" {
  tab = open_diary([qr, linalg_qr])
  expect merge_file(tab, "backup.json", download_diary(tab))
    == "backup.json was merged, and had 0 new tests and 0 new entries."
}

test "a message that names a long test fits a phone" {
  name: Name = "scipy_sparse_linalg_tests_arpack_TestEigsh_converges_float32"
  tab = open_diary([qr, story_of([], name: name)])
  tab.resize(360, 800)
  _ = drop_on_share(tab, "ines.json", json.encode(Diary([story_of([], id: "qr", name: name)])))
  expect tab.has_text(css(".messages p"), name)
    and not tab.overflows_horizontally(css(".messages p"))
}
