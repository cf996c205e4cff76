import ./examples
import ./helpers { fixed, hour, ran, split_story, story_of, struck }

test "no two tests get the same name" {
  var diary = Diary()
  diary.begin_story("a", "test_svd")
  diary.begin_story("b", "test_SVD")
  expect diary.begin_story("c", "test_svd") fails Refusal.name_taken
  expect diary.rename("b", "test_svd") fails Refusal.name_taken

  diary.rename("a", "test_svd")
  diary.rename("b", "test_qr")
  expect diary.stories.map(story => story.name) == ["test_svd", "test_qr"]
}

test "an entry for a test that's been removed is refused" {
  var diary = Diary([story_of([])])
  diary.remove(["solve"])
  expect diary.log("solve", fixed(1)) fails Refusal.no_such_story
}

test "a platform is renamed in every test, even where it's struck out, and nothing else is" {
  elsewhere = story_of([ran(1, "Linux", 9, 1), fixed(2)], id: "qr", name: "test_qr")
  var diary = Diary([split_story(), elsewhere, story_of([struck(ran(3, "win64", 9))])])
  diary.rename_platform("win64", "WINDOWS")
  expect diary.platforms() == ["Windows", "Linux"] and diary.stories[1] == elsewhere
  expect diary.stories[0].entries.map(it => it.passes_on("Windows")) == [95, 0, 40, 30]
  expect diary.stories[2].entries[0].is_struck()
  expect diary.rename_platform("win64", "Linux") fails Refusal.no_such_platform
}

test "a change of capitals respells a platform" {
  var diary = Diary([story_of([ran(1, "macos", 9)])])
  diary.rename_platform("macos", "macOS")
  expect diary.platforms() == ["macOS"]
}

test "a copy from before a rename is merged, and doesn't undo it" {
  var diary = Diary([split_story()]), copies = List<Diary>()
  renames: List<(Text, Name)> = [
    ("win64", "Win"), ("Win", "WIN"), ("WIN", "win64"), ("win64", "Windows"), ("Windows", "W"),
  ]
  for (from, to) in renames {
    copies.push(diary)
    diary.rename_platform(from, to)
    renamed = copy diary
    for file in copies { diary.merge(file) }
    expect diary == renamed and json.try_decode<Diary>(json.encode(diary)) == diary
  }
}

test "two volunteers who rename a platform differently each keep their own name" {
  var ours = Diary([split_story()]), theirs = Diary([split_story()])
  ours.rename_platform("win64", "Windows")
  theirs.rename_platform("win64", "Wni")
  theirs.rename_platform("Wni", "Win")
  ours.merge(theirs)
  theirs.merge(ours)
  expect ours.platforms() == ["Windows"] and theirs.platforms() == ["Windows", "Win"]
}

test "a strike is passed on from a copy on another platform, and a rename isn't" {
  var ours = Diary([split_story()]), theirs = Diary([split_story()])
  ours.rename_platform("win64", "Windows")
  theirs.set_struck("svd", "win64-6", true)
  ours.merge(theirs)
  theirs.merge(ours)
  expect ours.platforms() == ["Windows"] and theirs.platforms() == ["Windows", "win64"]
  expect ours.entries()[2].is_struck()

  theirs.rename_platform("win64", "Windows")
  expect ours == theirs
}

test "a batch that was never renamed takes no more room than it used to" {
  expect json.encode(Batch { platform: "Linux", runs: 2, failures: 1 })
    == `{"platform":"Linux","runs":2,"failures":1}`
}

test "a diary reads back from its JSON" {
  var diary = Diary([story_of([ran(1, "Linux", 20, 3), fixed(2)])])
  diary.set_struck("solve", "fix-2", true)
  diary.confidence = :strict
  expect json.try_decode<Diary>(json.encode(diary)) == diary
}

test "stories that two volunteers began for one test become one, even after a rename" {
  var ours = Diary([story_of([ran(1, "Linux", 20, 3)], id: "ours")])
  theirs = Diary([story_of([ran(2, "LINUX", 7)], id: "theirs")])
  ours.merge(theirs)
  ours.rename("ours", "test_lstsq")
  ours.merge(theirs)
  expect ours.stories.map(story => (story.name, story.entries.size)) == [("test_lstsq", 2)]
  expect ours.platforms() == ["Linux"]
}

test "a new test that takes a renamed test's old name keeps its runs to itself" {
  var ours = Diary([story_of([ran(1, "Linux", 20, 3), fixed(2)])])
  var stories: List<Story> = [
    story_of([ran(1, "Linux", 20, 3), fixed(2)], name: "test_lstsq"),
    story_of([ran(3, "Linux", 900)], id: "new"),
  ]
  if each(false, true) { stories.reverse() }

  ours.merge(Diary(stories))
  ours.merge(Diary(stories))
  expect ours.stories.map(story => (story.name, story.entries.size))
    == [("test_solve", 2), ("test_solve (2)", 1)]
}

test "a failure reaches its own story, though an earlier one shares an entry with it" {
  var ours = Diary([story_of([fixed(1)], id: "twin", name: "test_twin"), story_of([fixed(2)])])
  ours.merge(Diary([story_of([fixed(1), fixed(2), ran(3, "Linux", 9, 1)])]))
  expect ours.stories.map(story => story.entries.count(it => it.is_failure())) == [0, 1]

  var restored = Diary()
  restored.merge(ours)
  expect restored == ours
}

test "a platform that's new to the diary gets one spelling, though the file has two" {
  var ours = Diary()
  ours.merge(Diary([story_of([ran(1, "Linux", 20, 3), ran(2, "LINUX", 20, 3)])]))
  expect ours.platforms() == ["Linux"]
}

test "a file that gives an entry's id to something else is refused whole" {
  clean = ran(1, "Linux", 20)
  other = each(
    ran(1, "Linux", 20, 3),
    ran(1, "Linux", 21),
    ran(1, "macOS", 20),
    ran(2, "Linux", 20),
    fixed(1),
  )
  impostor = Entry { ..other, id: clean.id }
  var ours = Diary([story_of([clean])]), blank = Diary()
  expect ours.merge(Diary([story_of([fixed(5), impostor])])) fails Conflict {}
  expect blank.merge(Diary([story_of([clean, impostor])])) fails Conflict {}
  expect ours.entries() == [clean] and blank.stories.is_empty()
}

test "two browsers' examples merge, though each dated them from its own first visit" {
  var ours = examples.diary(hour(9000))
  ours.merge(examples.diary(hour(9500)))
  expect ours == examples.diary(hour(9000))
}

test "a real test and an example that have one name stay apart" {
  real = story_of([ran(1, "Linux", 9, 3)], name: "fft.test_plan_cache_threads")
  var ours = Diary([real]), theirs = examples.diary(hour(9000))
  ours.merge(theirs)
  expect ours.stories[0].entries.size == 1

  theirs.merge(Diary([real]))
  expect theirs.stories.filter(it => not examples.is_example(it)).map(it => it.entries)
    == [real.entries]
}

test "the later correction wins, whichever diary has it" {
  original = Diary([story_of([fixed(1)])])
  var struck = copy original
  struck.set_struck("solve", "fix-1", true)

  var ours = copy original
  ours.merge(struck)
  ours.merge(original)
  expect ours.stories[0].entries[0].is_struck()

  ours.set_struck("solve", "fix-1", false)
  ours.merge(struck)
  expect not ours.stories[0].entries[0].is_struck()
}

type OfThree = Int where 0 <= it <= 2

// Some batches are in one diary, some in the other, and some in both.
test "however two diaries overlap, a merge has each run once" (batches: [(OfThree, OfThree)]) {
  blank = Diary(List.filled_by(3, i => story_of([], id: "{i}", name: "test_{i}")))
  var ours = copy blank, theirs = copy blank, expected = [0; 3]
  for at, (story, holder) in batches {
    entry = ran(at, "Linux", at + 1)
    if holder != 0 { ours.log("{story}", entry) }
    if holder != 1 { theirs.log("{story}", entry) }
    expected[story] += at + 1
  }

  ours.merge(theirs)
  ours.merge(theirs)
  expect ours.stories.map(story => story.entries.sum(it => it.passes_on("Linux"))) == expected
}

type Act = begin | rename | rename_platform | remove | log | strike | share
type Acts = List<(OfThree, Act, OfThree)> where it.size <= 40

// The claims say when a merge is refused, but not that honest use never comes to that.
test "three volunteers can always merge each other's files, whatever they've done" (acts: Acts) {
  var diaries = List.filled_by(3, who => {
    Diary([story_of([ran(who, "Linux", 9, 1)], id: "first-{who}", name: "test_{who % 2}")])
  })

  for step, (who, act, choice) in acts {
    file = json.encode(diaries[choice])
    edit diary = diaries[who]
    story: Story? = if diary.stories.is_empty() {
      none
    } else {
      diary.stories[choice % diary.stories.size]
    }

    platform: Name = if who == 0 { "macOS" } else { "MACOS" }
    match (act, story) {
      (:share, _) => diary.merge(json.decode<Diary>(file))
      (:begin, _) => diary.begin_story("story-{step}", "test_{choice}") catch :name_taken {}
      (:rename_platform, _) => {
        names: List<Name> = ["Darwin", "MacOS", "LINUX"]
        from = copy diary.platforms().get(step % 2) else continue
        diary.rename_platform(from, names[choice])
      }
      (_, none) => {}
      (:rename, some(it)) => diary.rename(it.id, "test_{choice}") catch :name_taken {}
      (:remove, some(it)) => diary.remove([it.id])
      (:log, some(it)) => diary.log(it.id, ran(step, platform, 9, choice))
      (:strike, some(it)) => if it.entries.last() is some(entry) {
        diary.set_struck(it.id, entry.id, not entry.is_struck())
      }
    }
  }

  var pooled = Diary()
  for diary in diaries { pooled.merge(diary) }
  ids = Set.of(pooled.entries().map(entry => entry.id))
  expect diaries.all(diary => diary.entries().all(entry => ids.has(entry.id)))
  expect pooled.platforms().all(name => name.lower_ascii() is "linux" | "macos" | "darwin")
  expect Set.of(pooled.platforms().map(name => name.lower_ascii())).size == pooled.platforms().size
}
