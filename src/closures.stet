// Finds the stories about closed roads. Unlike a jam, a closure is read out in every bulletin.
import ./feed { Feed }
import ./queues { Span }
import ./roads { Roads }
import ./speeds { Readings }
import ./stories { Kind, Story, Told }

data Status { stretch: Size, kind: Kind, last_seen: Moment, was_told: Bool }

// A stretch is closed if any of its segments is. Neighbors in the same state make one story.
pub fn find_stories(roads: Roads, feed: Feed, told: [Told], now: Moment) -> List<Story> {
  claim every story in result { is_backed(story, roads, feed) }

  statuses = find_statuses(roads, feed, told, now)
  var found = List<Story>(), start = 0
  for end in 1..=statuses.size {
    invariant every story in found { is_backed(story, roads, feed) }
    invariant every at in start..min(end, statuses.size) {
      statuses[at].kind == statuses[start].kind
        and statuses[at].stretch == statuses[start].stretch + at - start
    }

    if end < statuses.size and is_one_story(roads, statuses[end - 1], statuses[end]) { continue }
    prove every stretch in statuses[start].stretch..=statuses[end - 1].stretch {
      statuses[start + stretch - statuses[start].stretch].stretch == stretch
    }

    found.push(story_of(statuses[start..end]))
    start = end
  }

  found
}

// Returns each stretch that's closed, or that listeners were told is closed, in order.
fn find_statuses(roads: Roads, feed: Feed, told: [Told], now: Moment) -> List<Status> {
  claim every status in result { status.is_backed(roads, feed) }

  var statuses = Map<Size, Status>()
  for before in told {
    for stretch in before.span.first..=before.span.last {
      kind: Kind = if is_moving(roads, feed.readings, stretch) { :reopened } else { :was_closed }
      statuses[stretch] = Status { stretch, kind, last_seen: before.last_seen, was_told: true }
    }
  }

  for segment in feed.closed {
    invariant every _, status in statuses { status.is_backed(roads, feed) }

    stretch = roads.stretch_of(segment)
    was_told = statuses.get(stretch)?.was_told else false
    statuses[stretch] = Status { stretch, kind: :closed, last_seen: now, was_told }
  }

  statuses.values().sorted_by(status => status.stretch)
}

fn is_one_story(roads: Roads, before: Status, after: Status) -> Bool {
  after.stretch == before.stretch + 1
    and roads.follows_on(after.stretch)
    and after.kind == before.kind
    and after.last_seen == before.last_seen
}

fn story_of(run: [Status]) -> Story {
  span = Span { first: run[0].stretch, last: run[run.size - 1].stretch }
  told = Told { span, last_seen: run[0].last_seen }
  Story {
    kind: run[0].kind,
    span,
    if_aired: if run[0].kind is :reopened { none } else { told },
    if_left_out: if run.any(status => status.was_told) { told } else { none },
  }
}

// Stretches are only said to have reopened if traffic is seen moving on all of them.
spec fn is_backed(story: Story, roads: Roads, feed: Feed) -> Bool {
  if story.kind is :reopened {
    every stretch in story.span.first..=story.span.last {
      is_seen_moving(roads, feed.readings, stretch)
    }
  }
}

spec fn Status.is_backed(self, roads: Roads, feed: Feed) -> Bool {
  if @kind is :reopened { is_seen_moving(roads, feed.readings, @stretch) }
}

// Every segment of the stretch has a reading of moving traffic.
spec fn is_seen_moving(roads: Roads, readings: Readings, stretch: Size) -> Bool {
  stretch < roads.stretch_count()
    and every segment in roads.start_of(stretch)..roads.end_of(stretch) {
      segment < readings.size() and readings.get(segment).is_moving()
    }
}

fn is_moving(roads: Roads, readings: Readings, stretch: Size) -> Bool {
  claim result == is_seen_moving(roads, readings, stretch)

  for segment in roads.start_of(stretch)..roads.end_of(stretch) {
    if not readings.get(segment).is_moving() { return false }
  }

  true
}
