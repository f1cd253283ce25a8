// Words the stories, and chooses those that fit the slot.
part proofs/script

import unicode
import ./roads { Roads }
import ./sign_off { SignOff }
import ./stories { Story, has_fallen, in_minutes }

// The text has one space or line end after each word.
pub type Script {
  pub readonly text: Text = "",
  pub readonly aired: List<Story> = [],
  pub readonly lines: ProofOnly<List<Text>> = proof_only([]),
  pub readonly ending: Text = "",  // the sign-off's line, if it's read
  words_left: Size,
}
  claim @text.bytes == @lines.flat_map(line => line.bytes) + @ending.bytes
  claim @text.is_empty() or @text[@text.size - 1] == '\n'

pub spec fn word_count(text: [u8]) -> Int { text.word_list().size }

spec fn space_count(text: [u8]) -> Int { text.count(byte => byte.is_space()) }

// Whether the text is each aired story's line, in order, and nothing else before the ending.
pub spec fn Script.reads_out(self, roads: Roads) -> Bool {
  @lines.size == @aired.size and every at, story in @aired { @lines[at] == line_of(roads, story) }
}

// Nothing is aired ahead of a closure, or in place of one.
pub spec fn puts_closures_first(aired: [Story], stories: [Story]) -> Bool {
  (every at in 1..aired.size {
    not aired[at].kind.says_closed or aired[at - 1].kind.says_closed
  }) and (aired.all(story => story.kind.says_closed) or has_closures(aired, stories))
}

spec fn has_closures(aired: [Story], stories: [Story]) -> Bool {
  every story in stories { not story.kind.says_closed or aired.has(story) }
}

spec fn closure_count(stories: [Story]) -> Int { stories.count(story => story.kind.says_closed) }

// Whether the story is aired, or is too long for the words that are left.
spec fn Script.has_tried(self, roads: Roads, story: Story) -> Bool {
  @aired.has(story) or @words_left < 7 or @words_left < space_count(line_of(roads, story))
}

// A story is only left out for lack of room, or because a closure is.
pub spec fn Script.fills_the_slot(self, roads: Roads, stories: [Story], word_limit: Int) -> Bool {
  @words_left == word_limit - space_count(@text) and every story in stories {
    if story.kind.says_closed or closure_count(@aired) == closure_count(stories) {
      @has_tried(roads, story)
    }
  }
}

// No closure is read while one that has waited longer is left out, and would fit in its place.
pub spec fn Script.takes_turns(self, roads: Roads, stories: [Story]) -> Bool {
  every left in stories {
    if left.kind.says_closed and not @aired.has(left) {
      every read in @aired {
        if has_waited_longer(left, read) {
          space_count(line_of(roads, left)) > @words_left + space_count(line_of(roads, read))
        }
      }
    }
  }
}

// Closures aside, no lesser story is read while a major one is left out, and would fit in its
// place.
pub spec fn Script.puts_major_first(self, roads: Roads, stories: [Story]) -> Bool {
  every left in stories {
    if left.is_major and not @aired.has(left) {
      every read in @aired {
        if not read.is_major and not read.kind.says_closed {
          space_count(line_of(roads, left)) > @words_left + space_count(line_of(roads, read))
        }
      }
    }
  }
}

spec fn has_waited_longer(story: Story, other: Story) -> Bool {
  other.last_read is some(later) and if story.last_read is some(earlier) { earlier < later }
}

// The text ends with the whole sign-off, unless a closure is left out or it doesn't fit after them.
pub spec fn Script.signs_off(self, stories: [Story], word_limit: Int, given: SignOff?) -> Bool {
  some(wording) = given else return @ending.is_empty()
  line = sign_off.line_of(wording)
  if @ending.is_empty() {
    closure_count(@aired) < closure_count(stories)
      or @closure_words() + space_count(line) > word_limit
  } else {
    @ending == line and @text.bytes.ends_with(line) and has_closures(@aired, stories)
  }
}

spec fn Script.closure_words(self) -> Int {
  space_count(@lines.first_items(closure_count(@aired)).flat_map(line => line.bytes))
}

// A story that's too long for the words that are left is skipped, and shorter ones are still tried.
pub fn write(roads: Roads, stories: [Story], word_limit: Size, given: SignOff? = none) -> Script {
  claim word_count(result.text) <= word_limit
  claim result.reads_out(roads) and every story in result.aired { stories.has(story) }
  claim puts_closures_first(result.aired, stories)
  claim result.fills_the_slot(roads, stories, word_limit)
  claim result.takes_turns(roads, stories)
  claim result.puts_major_first(roads, stories)
  claim result.signs_off(stories, word_limit, given)

  var script = Script { words_left: word_limit }, has_every_closure = true
  ranked = stories.sorted_by(story => {
    (waiting_since(story), not story.is_major, story.kind.rank, -weight(story))
  })

  for at, story in ranked {
    invariant space_count(script.text) + script.words_left == word_limit and script.reads_out(roads)
    invariant script.ending.is_empty()
    invariant every it in script.aired { it.kind.says_closed and stories.has(it) }
    invariant closure_count(script.aired) + Int(not has_every_closure)
      <= closure_count(ranked[..at])
    invariant if has_every_closure { has_closures(script.aired, ranked[..at]) }
    invariant script.takes_turns(roads, ranked[..at])
    invariant every it in script.aired { ranked[..at].has(it) }
    invariant every done in ranked[..at] {
      not done.kind.says_closed or script.has_tried(roads, done)
    }

    if story.kind.says_closed and not script.add(roads, story) { has_every_closure = false }
  }

  proof a_space_follows_each_word(script.text)
  if not has_every_closure { return script }

  // The sign-off gives way to closures, but every other story gives way to it.
  spec closure_lines = script.lines
  prove closure_count(script.aired) == closure_lines.size
  prove space_count(closure_lines.flat_map(line => line.bytes)) + script.words_left == word_limit
  ending = script.keep_room_for(given)
  for at, story in ranked {
    invariant space_count(script.text) + script.words_left + space_count(ending) == word_limit
    invariant script.reads_out(roads) and script.ending.is_empty()
    invariant closure_count(script.aired) == closure_lines.size <= script.lines.size
    invariant script.lines[..closure_lines.size] == closure_lines
    invariant every it in script.aired { stories.has(it) }
    invariant has_closures(script.aired, stories) and puts_closures_first(script.aired, stories)
    invariant every done in ranked[..at] { script.has_tried(roads, done) }
    invariant script.puts_major_first(roads, ranked[..at])
    invariant every it in script.aired { it.kind.says_closed or ranked[..at].has(it) }

    if not story.kind.says_closed { _ = script.add(roads, story) }
  }

  prove script.closure_words() == space_count(closure_lines.flat_map(line => line.bytes))
  script.end_with(ending)
  script
}

// Closures take turns, and those that have never been read out go first.
fn waiting_since(story: Story) -> Int {
  if story.kind.says_closed and story.last_read is some(it) { it.micros() } else { Int.min_value() }
}

// Within a rank, the greater weight comes first. Good news goes by how bad things were.
fn weight(story: Story) -> Int {
  if story.kind is :new | :worse | :continuing { story.seconds } else { story.last_figure }
}

pub const all_quiet = "No unusual delays have been reported.\n"

// The script for when there are no stories. With few readings, quiet roads are only a guess.
pub fn write_quiet(known: Int, segments: Size, word_limit: Size, given: SignOff? = none) -> Script {
  claim word_count(result.text) <= word_limit and result.aired.is_empty()
  claim if result.text.bytes == all_quiet.bytes + result.ending.bytes { 2 * known > segments }
  claim result.signs_off([], word_limit, given)

  var script = Script { words_left: word_limit }
  ending = script.keep_room_for(given)
  _ = script.add_line(
    if 2 * known > segments { all_quiet } else { "Traffic information is limited just now.\n" }
  )

  script.end_with(ending)
  script
}

fn Script.add(edit self, roads: Roads, story: Story) -> Bool {
  proved require @ending.is_empty()
  claim @words_left == old @words_left - if result { space_count(line_of(roads, story)) } else { 0 }
  claim @aired == if result { old @aired + [story] } else { old @aired }

  if @words_left < shortest_story or not @add_line(line_of(roads, story)) { return false }
  @aired.push(story)
  true
}

fn Script.add_line(edit self, line: Str) -> Bool {
  proved require @ending.is_empty() and line.size > 0 and line[line.size - 1] == '\n'

  if not @take_room(line) { return false }
  @text.add(line)
  @lines = proof_only(@lines + [line])
  true
}

fn Script.take_room(edit self, line: Str) -> Bool {
  words = line.bytes.count(byte => byte.is_space())
  if words > @words_left { return false }
  @words_left -= words
  true
}

// Returns the line to end with, which is empty if there's no sign-off or it doesn't fit.
fn Script.keep_room_for(edit self, given: SignOff?) -> Text {
  line = sign_off.line_of(given else return "")
  if @take_room(line) { line } else { "" }
}

fn Script.end_with(edit self, ending: Str) {
  proved require @ending.is_empty() and (ending.is_empty() or ending[ending.size - 1] == '\n')
  claim word_count(@text) <= space_count(old @text) + space_count(ending)

  @text.add(ending)
  @ending = ending
  proof a_space_follows_each_word(@text)
}

// No sentence has fewer words, so once the slot is full, the rest needn't be worded.
const shortest_story = 7

pub fn line_of(roads: Roads, story: Story) -> Text {
  claim result.size > 0 and result[result.size - 1] == '\n'

  as_line(sentence(roads, story))
}

fn sentence(roads: Roads, story: Story) -> Text {
  start = roads.place(story.span.first)
  road = start.road
  place = "between {start.from} and {unicode.trim(roads.place(story.span.last).to)}"
  minutes = in_minutes(story.seconds)
  match story.kind {
    :closed => "{road} is closed {place}."
    :was_closed => "{road} was closed {place} at last report."
    :reopened => "{road} has reopened {place}."
    :new => "New delays of {minutes} minutes on {road} {place}."
    :worse => "Delays have grown to {minutes} minutes on {road} {place}."
    :cleared => "{road} is back to normal {place}."
    :eased => "Delays have eased to {minutes} minutes on {road} {place}."
    :eased_away => "Delays have eased on {road} {place}."
    // A much lower figure would sound like easing, which the readings haven't shown.
    :continuing if story.is_major and not has_fallen(story.last_figure, story.seconds) =>
      "Delays of {minutes} minutes continue on {road} {place}."
    :continuing => "Delays continue on {road} {place}."
    :unconfirmed => "Earlier delays may remain on {road} {place}."
  }
}

// Starts with a capital, and turns each run of any kind of space into one plain space.
fn as_line(sentence: Str) -> Text {
  var line = "", is_after_space = false
  for char in unicode.trim(sentence).chars {
    if not char.is_space() {
      if is_after_space { line.push(' ') }
      line.push_char(if line.is_empty() { unicode.upper_char(char) } else { char })
    }

    is_after_space = char.is_space()
  }

  line.push('\n')
  line
}
