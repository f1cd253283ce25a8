// Finds the stories about closed roads.
import ./feed { Feed }
import ./queues { Span }
import ./roads { Roads }
import ./stories { Story }

// A stretch is closed if any of its segments is. Neighboring stretches make one story.
pub fn find_stories(roads: Roads, feed: Feed) -> List<Story> {
  var stretches = feed.closed.map(segment => roads.stretch_of(segment))
  stretches.sort()
  stretches.dedup()

  var found = List<Story>()
  for stretch in stretches {
    if edit found.last() is some(story) and continues(roads, story.span, stretch) {
      story.span.last = stretch
    } else {
      found.push(Story { kind: :closed, span: Span.of(stretch) })
    }
  }

  found
}

fn continues(roads: Roads, span: Span, stretch: Size) -> Bool {
  stretch == span.last + 1 and roads.stretches[stretch].follows_on
}
