// Compares the jams with those that listeners have been told about.
import ./queues { Queue, Span }
import ./roads { Roads }
import ./speeds { Readings }
import ./stories { Story, Told }

// A jam is worse once it has grown by this many seconds, and by a quarter.
const worse_seconds = 120

// Old and current jams that share stretches. Queues creep, split and merge, and a gap can cut one
// in two, so they're compared as a whole. Each side has the span and total delay of its jams.
data Incident { span: Span, told: Told? = none, current: Told? = none }

pub fn find_stories(
  roads: Roads,
  readings: Readings,
  jams: [Queue],
  told: [Told],
  now: Moment,
) -> List<Story> {
  claim every story in result {
    if story.kind is :cleared { is_seen_flowing(roads, readings, story.span) }
  }

  find_incidents(jams, told, now).map(incident => match (incident.told, incident.current) {
    (none, some(current)) => new_story(current)
    (some(before), some(current)) => {
      follow_up(before, current, still_affected(roads, readings, incident.span, current.span))
    }
    (some(before), none) => last_story(roads, readings, before)
    (none, none) => panic("an incident has a jam")
  })
}

fn find_incidents(jams: [Queue], told: [Told], now: Moment) -> List<Incident> {
  var parts = told.map(before => Incident { span: before.span, told: before })
  for jam in jams {
    current = Told { span: jam.span, seconds: jam.seconds, last_seen: now }
    parts.push(Incident { span: jam.span, current })
  }

  parts.sort_by_int(part => part.span.first)
  var incidents = List<Incident>()
  for part in parts {
    if edit incidents.last() is some(incident) and part.span.first <= incident.span.last {
      incident.span = incident.span.with_span(part.span)
      incident.told = combine(incident.told, part.told)
      incident.current = combine(incident.current, part.current)
    } else {
      incidents.push(part)
    }
  }

  incidents
}

fn combine(first: Told?, second: Told?) -> Told? {
  a = first else return second
  b = second else return first
  Told {
    span: a.span.with_span(b.span),
    seconds: a.seconds + b.seconds,
    last_seen: max(a.last_seen, b.last_seen),
  }
}

fn new_story(current: Told) -> Story {
  Story { kind: :new, span: current.span, seconds: current.seconds, if_aired: current }
}

// The remembered delay changes only when a new one is read out. So slow growth adds up, and a delay
// that dips while readings are missing isn't "worse" when they return.
fn follow_up(before: Told, current: Told, affected: Span) -> Story {
  unchanged = Told { ..current, span: affected, seconds: before.seconds }
  growth = current.seconds - before.seconds
  is_worse = growth >= worse_seconds and 4 * growth >= before.seconds
  Story {
    kind: if is_worse { :worse } else { :continuing },
    span: current.span,
    seconds: current.seconds,
    if_aired: if is_worse { Told { ..current, span: affected } } else { unchanged },
    if_left_out: unchanged,
  }
}

// The story of a jam that's no longer found.
fn last_story(roads: Roads, readings: Readings, before: Told) -> Story {
  is_cleared = is_flowing(roads, readings, before.span)
  Story {
    kind: if is_cleared { :cleared } else { :unconfirmed },
    span: before.span,
    seconds: before.seconds,
    if_aired: if is_cleared { none } else { before },
    if_left_out: before,
  }
}

// Drops the stretches at each end that a jam has been seen to leave.
fn still_affected(roads: Roads, readings: Readings, whole: Span, jammed: Span) -> Span {
  var span = whole
  while span.first < jammed.first and is_flowing(roads, readings, Span.of(span.first)) {
    span.first += 1
  }

  while span.last > jammed.last and is_flowing(roads, readings, Span.of(span.last)) {
    span.last -= 1
  }

  span
}

// Every segment between the two places that a script would name has a reading of normal traffic.
spec fn is_seen_flowing(roads: Roads, readings: Readings, span: Span) -> Bool {
  span.first < roads.stretch_count()
    and every segment in roads.start_of(span.first)..roads.end_of(span.last) {
      segment < min(readings.size(), roads.size())
        and readings.get(segment).is_flowing(roads.usual_of(segment))
    }
}

fn is_flowing(roads: Roads, readings: Readings, span: Span) -> Bool {
  claim result == is_seen_flowing(roads, readings, span)

  for segment in roads.start_of(span.first)..roads.end_of(span.last) {
    if not readings.get(segment).is_flowing(roads.usual_of(segment)) { return false }
  }

  true
}
