// The station's set line, which ends a script.
import unicode

// The text as it was given.
pub type SignOff = Text
  where not unicode.trim(it).is_empty(), "can't be blank",
    not it.chars.any(char => char.is_unsafe_to_print()), "can't hold a control character"

// Unlike a story, it keeps its first letter as it is.
pub fn line_of(given: SignOff) -> Text { unicode.words(given).join(" ") + "\n" }
