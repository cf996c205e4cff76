import ./helpers { fixed, ran, story_of }

test "entries go by their time, and a tie goes against the fix" {
  story = story_of([ran(5, "Failed", 9, 1), fixed(5), ran(5, "Clean", 9), ran(1, "Early", 9, 1)])
  expect story.in_order().map(entry => entry.id) == ["Early-1", "Clean-5", "fix-5", "Failed-5"]
}

test "striking an entry out twice leaves it struck out, and it can be restored" {
  var story = story_of([ran(1, "Linux", 10, 2)])
  story.set_struck("Linux-1", true)
  story.set_struck("Linux-1", true)
  expect not story.entries[0].is_failure() and story.entries[0].passes_on("Linux") == 0

  story.set_struck("Linux-1", false)
  expect story.entries[0].is_failure() and story.entries[0].passes_on("Linux") == 8
}

test "a batch with more failures than runs can't be read" {
  expect json.try_decode<Batch>(`{"platform":"Linux","runs":2,"failures":2}`) is not none
  expect json.try_decode<Batch>(`{"platform":"Linux","runs":2,"failures":3}`) is none
}
