// Checks a diary that comes as a file, before anything is taken from it.
import json
import ./diary { Diary }

// Clocks differ a little. An entry from far ahead would make every real run look older than it.
const clock_tolerance = 1h

// Each message is the end of a sentence about the file.
pub table BadFile | message: Str {
  not_a_diary     | "isn't a diary that this page can read, so nothing was taken from it."
  from_future     | "has entries dated in the future, so nothing was taken from it. Check this computer's clock, or ask the sender to strike them out."
  conflicting     | "uses one id for two different entries, so nothing was taken from it. Was it edited by hand?"
  twin_tests      | "uses one id for two tests, so nothing was taken from it. Was it edited by hand?"
}

pub fn read_diary(text: Str?, now: Moment) -> Diary {
  spec decoded = json.try_decode<Diary>(text else "")
  claim if succeeds { decoded == result }
  claim succeeds == (decoded is some(file) and is_sound(file, now))

  found = json.try_decode<Diary>(text else "") else fail BadFile.not_a_diary
  is_ahead = found.entries().any(it => not it.is_struck() and it.at > now + clock_tolerance)
  if is_ahead { fail BadFile.from_future }
  ids = Set.of(found.stories.map(story => story.id))
  if ids.size < found.stories.size { fail BadFile.twin_tests }
  found
}

spec fn is_sound(file: Diary, now: Moment) -> Bool {
  file.stories.all_distinct(story => story.id)
    and every entry in file.entries() { entry.is_struck() or entry.at <= now + 1h }
}
