// Steps for drawn tests in which three volunteers read reports and merge each other's diaries.
import json
import ./diary { Diary }
import ./report_helpers { read_as }
import ./story { Name }

pub type Few = Int where 0 <= it <= 2

pub type Step =
  | open(report: Few, platform: Few)
  | correct(entry: Few)
  | rename(from: Few, to: Few)
  | merge_from(volunteer: Few)

// Each has a diary, and they all choose from the same reports and names for platforms.
pub data Volunteers { diaries: List<Diary>, reports: List<Text>, platforms: List<Name> }

// A step does nothing if the entry or the platform that it picks isn't there.
pub fn Volunteers.take_step(edit self, who: Few, step: Step) {
  match step {
    :open(report, platform) =>
      read_as(edit @diaries[who], @platforms[platform], [@reports[report % @reports.size]])
    :correct(at) => {
      story = copy @diaries[who].stories[0]
      entry = story.entries.get(at) else return
      @diaries[who].set_struck(story.id, entry.id, not entry.is_struck())
    }
    :rename(from, to) => {
      name = copy @diaries[who].platforms().get(from % 2) else return
      @diaries[who].rename_platform(name, @platforms[to])
    }
    :merge_from(other) => {
      file = json.decode<Diary>(json.encode(@diaries[other]))
      @diaries[who].merge(file)
    }
  }
}
