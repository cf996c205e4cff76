// Platforms are typed by hand, so names that differ only in capitals are one platform.
import unicode
import ./sameness_spec { is_same_platform }
import ./story { Name }

// What all the spellings of a platform have in common. Saved batches' ids are made of this.
pub fn key(platform: Str) -> Text { unicode.name_key(platform) }

pub fn are_same(first: Str, second: Str) -> Bool {
  claim result == is_same_platform(first, second)

  key(first) == key(second)
}

// Spells a platform as it's already known, so that "linux" and "Linux" share their evidence.
pub fn spelling(platform: Name, known: [Name]) -> Name {
  claim is_same_platform(result, platform)
  claim if any name in known { is_same_platform(name, platform) } {
    known.has(result)
  } else {
    result == platform
  }

  wanted = key(platform)
  known.first_where(name => key(name) == wanted) else platform
}
