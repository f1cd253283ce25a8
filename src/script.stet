// Words the stories, and chooses those that fit the slot.
import unicode
import ./roads { Roads }
import ./stories { Story }

// The text has a line for each story that's aired, and one space or line end after each word.
pub type Script {
  pub readonly text: Text = "",
  pub readonly aired: List<Story> = [],
  words_left: Size,
}

// Every word is followed by a space or a line end.
spec fn word_count(text: [u8]) -> Int { text.count(byte => byte.is_space()) }

// A story that's too long for the words that are left is skipped, and shorter ones are still tried.
pub fn write(roads: Roads, stories: [Story], word_limit: Size) -> Script {
  claim word_count(result.text) <= word_limit

  // Nothing is aired ahead of a closure, or in place of one.
  claim every i in 1..result.aired.size {
    if result.aired[i].kind.is_closure { result.aired[i - 1].kind.is_closure }
  }

  claim if result.aired.any(story => not story.kind.is_closure) {
    every story in stories {
      if story.kind.is_closure { result.aired.has(story) }
    }
  }

  var script = Script { words_left: word_limit }, has_every_closure = true
  ranked = stories.sorted_by(story => (story.kind.rank, -story.seconds))
  for at, story in ranked {
    invariant word_count(script.text) + script.words_left == word_limit
    invariant if has_every_closure {
      every done in ranked[..at] {
        if done.kind.is_closure { script.aired.has(done) }
      }
    }

    if story.kind.is_closure and not script.add(roads, story) { has_every_closure = false }
  }

  if not has_every_closure { return script }
  for story in ranked {
    invariant word_count(script.text) + script.words_left == word_limit

    if not story.kind.is_closure { _ = script.add(roads, story) }
  }

  script
}

// The script for when there are no stories. With few readings, quiet roads are only a guess.
pub fn write_quiet(known: Int, segments: Size, word_limit: Size) -> Script {
  claim word_count(result.text) <= word_limit

  var script = Script { words_left: word_limit }
  _ = script.add_line(
    if 2 * known > segments {
      "No unusual delays have been reported.\n"
    } else {
      "Traffic information is limited just now.\n"
    }
  )

  script
}

fn Script.add(edit self, roads: Roads, story: Story) -> Bool {
  if @words_left < shortest_story or not @add_line(as_line(sentence(roads, story))) { return false }
  @aired.push(story)
  true
}

fn Script.add_line(edit self, line: Str) -> Bool {
  words = line.bytes.count(byte => byte.is_space())
  if words > @words_left { return false }
  @words_left -= words
  @text.add(line)
  true
}

// No sentence has fewer words, so once the slot is full, the rest needn't be worded.
const shortest_story = 7

fn sentence(roads: Roads, story: Story) -> Text {
  start = roads.place(story.span.first)
  road = start.road
  place = "between {start.from} and {unicode.trim(roads.place(story.span.last).to)}"
  minutes = (story.seconds + 30) / 60
  match story.kind {
    :closed => "{road} is closed {place}."
    :was_closed => "{road} was closed {place} at last report."
    :reopened => "{road} has reopened {place}."
    :new => "New delays of {minutes} minutes on {road} {place}."
    :worse => "Delays have grown to {minutes} minutes on {road} {place}."
    :cleared => "{road} is back to normal {place}."
    :continuing => "Delays continue on {road} {place}."
    :unconfirmed => "Earlier delays may remain on {road} {place}."
  }
}

// Starts with a capital, and turns each run of any kind of space into one plain space.
fn as_line(sentence: Str) -> Text {
  var line = "", is_after_space = false
  for char in unicode.trim(sentence).chars {
    if not char.is_space() {
      if is_after_space { line.push(' ') }
      line.push_char(if line.is_empty() { unicode.upper_char(char) } else { char })
    }

    is_after_space = char.is_space()
  }

  line.push('\n')
  line
}
