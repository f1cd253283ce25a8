// Checks the name of a road or a place.
import unicode

pub data BadName { problem: Text }

const printable = ascii_set_where(byte => byte is ' '..='~')

pub fn read_name(cell: [u8], column: Str) -> Str {
  plain = cell.span(printable)
  if plain.size == cell.size and cell.first() is some('!'..='~') { return plain.as_str() }

  name = cell.utf8() else fail BadName { problem: "{column} isn't UTF-8" }
  if unicode.trim(name).is_empty() { fail BadName { problem: "{column} is blank" } }
  for char in name.chars {
    if char.is_unsafe_to_print() { fail BadName { problem: "{column} has a control character" } }
  }

  name
}
