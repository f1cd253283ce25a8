// Helpers for the tests that follow stories from one bulletin to the next, without running main.
import ./bulletins { Bulletin, Survey }
import ./closures
import ./fixtures { eight_o_clock, sketch }
import ./news
import ./plain { Segment }
import ./queues
import ./roads { Roads }
import ./saved
import ./stories { Memory, Story, Told }

// Its kind and its stretches.
pub fn headline(story: Story) -> Text { "{story.kind} {story.span.first}-{story.span.last}" }

pub fn headlines(found: [Story]) -> Text { found.map(headline).join(", ") }

pub fn jam_stories(segments: [Segment], told: [Told]) -> List<Story> {
  (roads, feed) = fixtures.parse_both(segments)
  jams = queues.find_jams(roads, feed.readings)
  closed = closures.closed_stretches(closures.find_stories(roads, feed, Memory {}, eight_o_clock()))
  news.find_stories(roads, feed.readings, jams, told, closed, none, eight_o_clock())
}

// Takes a picture for each bulletin, and returns each one's headlines. Nothing is aired after a
// picture that starts with a minus.
fn follow(pictures: Str, stories_on: fn([Segment], Memory) -> List<Story>) -> Text {
  var memory = Memory {}, said = List<Text>()
  for picture in pictures.split('|') {
    found = stories_on(sketch(picture.trim_prefix("-")), memory)
    memory = stories.remember(found, if picture.starts_with("-") { [] } else { found })
    said.push(headlines(found))
  }

  said.join("|")
}

pub fn jam_news(pictures: Str) -> Text {
  follow(pictures, (segments, memory) => jam_stories(segments, memory.jams))
}

pub fn closure_news(pictures: Str) -> Text {
  follow(pictures, (segments, memory) => {
    (roads, feed) = fixtures.parse_both(segments)
    closures.find_stories(roads, feed, memory, eight_o_clock())
  })
}

pub fn survey_of(segments: [Segment]) -> Survey {
  (roads, current) = fixtures.parse_both(segments)
  Survey.of(roads, current, eight_o_clock())
}

// What the next run reads from the memory file. A segment's id is its position.
pub fn memory_after(said: Bulletin, roads: Roads) -> Memory {
  memory = stories.remember(said.found, said.script.aired)
  text = saved.encode(roads, memory, segments => segments.map(it => Int(it)))
  saved.decode(roads, text, ids => ids.map(id => Size.of(id)))
}
