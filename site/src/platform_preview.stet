// Says what renaming a platform would do to each test.
import ./diary { Diary }
import ./story { Name }
import ./verdict { Stage, Verdict, verdict_on }

pub data Change { id: Text, name: Text, before: Verdict, after: Verdict }

// This renames the platform in a copy of the diary, so it can't differ from a save.
pub fn changes(diary: Diary, from: Str, wanted: Name) -> List<Change> {
  var tried = copy diary, found = List<Change>()
  tried.rename_platform(from, wanted) catch _ { return [] }
  for i, was in diary.stories {
    before = verdict_on(was, diary.confidence)
    after = verdict_on(tried.stories[i], diary.confidence)
    if stage_and_runs(before) != stage_and_runs(after) {
      found.push(Change { id: was.id, name: was.name, before, after })
    }
  }

  found.sorted_by(change => change.name[..])
}

fn stage_and_runs(verdict: Verdict) -> (Stage, Int, Int) {
  (verdict.stage, verdict.needed(), verdict.remaining())
}
