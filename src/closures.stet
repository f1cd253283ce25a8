// Finds the stories about closed roads. Unlike a jam, a closure is read out in every bulletin.
import ./feed { Feed }
import ./queues { Span }
import ./roads { Roads }
import ./speeds { Readings }
import ./stories { Kind, Story, Told }

data Status { stretch: Size, kind: Kind, last_seen: Moment, was_told: Bool }

// A stretch is closed if any of its segments is. Neighbors in the same state make one story.
pub fn find_stories(roads: Roads, feed: Feed, told: [Told], now: Moment) -> List<Story> {
  statuses = find_statuses(roads, feed, told, now)
  var found = List<Story>(), start = 0
  for end in 1..=statuses.size {
    if end < statuses.size and is_one_story(roads, statuses[end - 1], statuses[end]) { continue }
    found.push(story_of(statuses[start..end]))
    start = end
  }

  found
}

// Returns each stretch that's closed, or that listeners were told is closed, in order.
fn find_statuses(roads: Roads, feed: Feed, told: [Told], now: Moment) -> List<Status> {
  var statuses = Map<Size, Status>()
  for before in told {
    for stretch in before.span.first..=before.span.last {
      kind: Kind = if is_moving(roads, feed.readings, stretch) { :reopened } else { :was_closed }
      statuses[stretch] = Status { stretch, kind, last_seen: before.last_seen, was_told: true }
    }
  }

  for segment in feed.closed {
    stretch = roads.stretch_of(segment)
    was_told = statuses.get(stretch)?.was_told else false
    statuses[stretch] = Status { stretch, kind: :closed, last_seen: now, was_told }
  }

  statuses.values().sorted_by(status => status.stretch)
}

fn is_one_story(roads: Roads, before: Status, after: Status) -> Bool {
  after.stretch == before.stretch + 1
    and roads.stretches[after.stretch].follows_on
    and after.kind == before.kind
    and after.last_seen == before.last_seen
}

fn story_of(run: [Status]) -> Story {
  span = Span { first: run[0].stretch, last: run[run.size - 1].stretch }
  told = Told { span, last_seen: run[0].last_seen }
  Story {
    kind: run[0].kind,
    span,
    if_aired: if run[0].kind is :reopened { none } else { told },
    if_left_out: if run.any(status => status.was_told) { told } else { none },
  }
}

fn is_moving(roads: Roads, readings: Readings, stretch: Size) -> Bool {
  for segment in roads.stretches[stretch].first_segment..roads.end_of(stretch) {
    if not readings.get(segment).is_moving() { return false }
  }

  true
}
