import ./helpers { fixed, ran, story_of }
import ./summary { summary_of }
import ./story { Entry }

type Few = Int where 0 <= it <= 3
data Drawn { story: Few, hour: Few, platform: Few, runs: Few, has_failed: Bool, is_struck: Bool }

// Platform 3 stands for a fix.
fn diary_of(drawn: [Drawn], platforms: [Name]) -> Diary {
  var diary = Diary(List.filled_by(2, i => story_of([], id: "{i}", name: "test_{i}")))
  for i, it in drawn {
    entry = if it.platform == 3 {
      fixed(it.hour)
    } else {
      ran(it.hour, platforms[it.platform], 1 + 30 * it.runs, if it.has_failed { 1 } else { 0 })
    }

    diary.log("{it.story % 2}", Entry {
      ..entry,
      id: "{i}",
      corrections: if it.is_struck { 1 } else { 0 },
    })
  }

  diary
}

test "a rename is as if the runs had been logged under the new name, and is previewed so" (
  drawn: [Drawn],
) {
  names: List<(Name, Name)> = [("Win", "Win"), ("WIN64", "WIN64"), ("windows", "Windows")]
  (typed, spelled) = names[each(0..3)]
  always = [0, 1].map(platform => Drawn {
    story: 0,
    hour: 0,
    platform,
    runs: 1,
    has_failed: platform == 1,
    is_struck: false,
  })

  before = diary_of(always + drawn, ["win64", "Windows", "Linux"])
  as_if = diary_of(always + drawn, [spelled, "Windows", "Linux"])
  var after = copy before, expected = List<Change>()
  after.rename_platform("win64", typed)
  expect after.platforms() == as_if.platforms()
  for i, story in as_if.stories {
    (was, now) = (verdict_on(before.stories[i], :usual), verdict_on(story, :usual))
    expect verdict_on(after.stories[i], :usual) == now
    expect summary_of(after.stories[i], now) == summary_of(story, now)
    if was.stage != now.stage
        or was.needed() != now.needed()
        or was.remaining() != now.remaining() {
      expected.push(Change { id: story.id, name: story.name, before: was, after: now })
    }
  }

  expect changes(before, "win64", typed) == expected
  expect spelled == "Windows" or expected.is_empty()
}
