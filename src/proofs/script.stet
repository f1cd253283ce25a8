// Why counting spaces is enough to keep to a limit on words.
part of script

proof fn a_space_follows_each_word(text: [u8]) {
  require text.size == 0 or text[text.size - 1] == '\n'
  decreases text.size
  claim word_count(text) <= space_count(text)

  start = text.word_start(0)
  if start < text.size {
    end = text.word_end(start + 1)
    prove end < text.size and text[end].is_space()
    words_after_space(text[end..])
    a_space_follows_each_word(text[end + 1..])
    prove space_count(text) == space_count(text[..end]) + 1 + space_count(text[end + 1..])
  }
}

proof fn words_after_space(text: [u8]) {
  require text.size > 0, text[0].is_space()
  claim word_count(text) == word_count(text[1..])

  rest = text[1..]
  start = rest.word_start(0)
  prove text.word_start(0) == start + 1
  if start < rest.size {
    end = rest.word_end(start + 1)
    prove text.word_end(start + 2) == end + 1
    prove text[end + 1..] == rest[end..]
  }
}
