import ./helpers { hour, ran, story_of, struck }

test "a file may be an hour ahead of this clock, and no more" {
  file = json.encode(Diary([story_of([], id: "empty"), story_of([ran(13, "Linux", 9, 1)])]))
  expect read_diary(file, hour(12)).entries() == [ran(13, "Linux", 9, 1)]
  expect read_diary(file, hour(12) - 1ms) fails BadFile.from_future
}

test "a backup can be restored once its entry from the future has been struck out" {
  backup = Diary([story_of([ran(1, "Linux", 9, 1), struck(ran(9000, "Linux", 9))])])
  expect read_diary(json.encode(backup), hour(12)) == backup
}

type Choice = Int where 0 <= it <= 4

test "a file that's accepted keeps each test's runs to itself" (tests: [(Choice, Choice)]) {
  file = Diary(List.filled_by(tests.size, i => {
    story_of([ran(i, "Linux", 9)], id: "{tests[i].0}", name: "test_{tests[i].1}")
  }))

  theirs = read_diary(json.encode(file), hour(tests.size)) catch _ {
    expect Set.of(tests.map(it => it.0)).size < tests.size
    return
  }

  var ours = Diary()
  ours.merge(theirs)
  expect ours.stories.map(story => story.entries) == file.stories.map(story => story.entries)
}
