import ./helpers { fixed, ran, story_of }

test "no two tests get the same name" {
  var diary = Diary()
  diary.begin_story("a", "test_svd")
  diary.begin_story("b", "test_SVD")
  expect diary.begin_story("c", "test_svd") fails Refusal.name_taken
  expect diary.rename("b", "test_svd") fails Refusal.name_taken

  diary.rename("a", "test_svd")
  diary.rename("b", "test_qr")
  expect diary.stories.map(story => story.name) == ["test_svd", "test_qr"]
}

test "an entry for a test that's been removed is refused" {
  var diary = Diary([story_of([])])
  diary.remove(["solve"])
  expect diary.log("solve", fixed(1)) fails Refusal.no_such_story
}

test "a platform keeps its first spelling" {
  diary = Diary([story_of([ran(1, "macOS ARM", 5)])])
  expect diary.spelling("MACOS arm") == "macOS ARM"
  expect diary.spelling("macos") == "macos"
}

test "a diary reads back from its JSON" {
  var diary = Diary([story_of([ran(1, "Linux", 20, 3), fixed(2)])])
  diary.set_struck("solve", "fix-2", true)
  diary.confidence = :strict
  expect json.try_decode<Diary>(json.encode(diary)) == diary
}
