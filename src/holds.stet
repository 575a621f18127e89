// The `--hold` options of `map` and `find`.
import unicode
import ./blend { Share, read_share }
import ./study { Mistake, read_percentage }

// The ingredients that the user holds, by position.
pub type Holds = Map<Size, Share>

pub fn position_of(names: [Text], name: Str) -> Size? {
  claim if result is some(at) { unicode.name_key(names[at]) == unicode.name_key(name) }

  names.find_where(each => unicode.name_key(each) == unicode.name_key(name))
}

pub fn read_holds(names: [Text], typed: [(Text, Text)]) -> Holds {
  claim if succeeds {
    every (name, percentage) in typed {
      position_of(names, name) is some(at)
        and read_share(percentage) is some(share)
        and result.get(at) == share
    }
  }

  var holds: Holds = Map()
  for (name, percentage) in typed {
    at = position_of(names, name)
      else fail Mistake { message: "{name} isn't one of {names.join(", ")}" }
    if holds.has(at) { fail Mistake { message: "{names[at]} is held twice" } }
    holds[at] = read_percentage(names[at], percentage)
  }

  holds
}
