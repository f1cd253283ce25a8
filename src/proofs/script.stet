// Why counting spaces is enough to keep to a limit on words.
part of script

proof fn a_space_follows_each_word(text: [u8]) {
  require text.size == 0 or text[text.size - 1] == '\n'
  decreases text.size
  claim word_count(text) <= space_count(text)

  start = text.word_start(0)
  if start < text.size {
    end = text.word_end(start + 1)
    a_space_follows_each_word(text[end + 1..])
  }
}
