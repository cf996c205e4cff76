import ./diary { Diary }
import ./helpers { ran, story_of }

test "a platform keeps its first spelling" {
  diary = Diary([story_of([ran(1, "macOS ARM", 5)])])
  expect spelling("MACOS arm", diary.platforms()) == "macOS ARM"
  expect spelling("macos", diary.platforms()) == "macos"
}
