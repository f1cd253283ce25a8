// The station's set line, which ends a script.
import unicode

// The text as it was given.
pub type SignOff = Text
  where not unicode.trim(it).is_empty(), "can't be blank",
    not it.chars.any(char => char.is_unsafe_to_print()), "can't hold a control character"

spec fn without_spaces(chars: [Char]) -> [Char] { chars.filter(char => not char.is_space()) }

// Spaces at the ends go, and each run of them inside becomes one plain space.
spec fn single_spaced(chars: [Char]) -> [Char] {
  last = chars.last() else return []
  before = single_spaced(chars[..chars.size - 1])
  if last.is_space() { return before }
  if before.size > 0 and chars[chars.size - 2].is_space() {
    before + [' ', last]
  } else {
    before + [last]
  }
}

// Unlike a story, it keeps its first letter as it is.
pub fn line_of(given: SignOff) -> Text {
  claim result.char_list() == single_spaced(given.char_list()) + ['\n']
  claim without_spaces(result.char_list()) == without_spaces(given.char_list())
  claim result.size > 0 and result[result.size - 1] == '\n'

  chars = given.char_list()
  var line = ""
  for at, char in chars {
    invariant line.char_list() == single_spaced(chars[..at])
    invariant without_spaces(line.char_list()) == without_spaces(chars[..at])

    if char.is_space() { continue }
    if not line.is_empty() and chars[at - 1].is_space() { line.push(' ') }
    line.push_char(char)
  }

  line.push('\n')
  line
}
