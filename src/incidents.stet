// Groups the jams that are found with those that listeners have been told about.
import ./queues { Queue }
import ./spans { Ring, Span }
import ./stories { Told }

// Old and current jams that share stretches. Queues creep, split and merge, and a gap can cut one
// in two, so they're compared as a whole. `current` has the span and total delay of the current
// ones.
pub data Incident { span: Span, told: List<Told> = [], current: Told? = none }

// Returns its ring, if its jams join up all the way round that.
pub fn Incident.ring_around(self) -> Ring? {
  if @span.ring is some(it) and @span.first == it.first { it } else { none }
}

pub spec fn Incident.is_covered(self) -> Bool {
  (every before in @told { @span.covers(before.span) })
    and if @current is some(current) { @span.covers(current.span) }
}

pub spec fn Incident.is_made_of(self, jams: [Queue], told: [Told]) -> Bool {
  (every before in @told { told.has(before) })
    and if @current is some(current) { is_span_of(current.span, jams) }
}

pub spec fn is_span_of(span: Span, jams: [Queue]) -> Bool {
  (any jam in jams { jam.span.first == span.first })
    and any jam in jams { jam.span.last == span.last }
}

pub spec fn Incident.has(self, span: Span) -> Bool { @current is some(it) and it.span.covers(span) }

pub spec fn delay_in(incidents: [Incident]) -> Int {
  incidents.sum(it => it.current?.seconds else 0)
}

// They're in the order of the rows where their stories start.
pub fn find(jams: [Queue], told: [Told], now: Moment) -> List<Incident> {
  claim every incident in result { incident.is_made_of(jams, told) and incident.is_covered() }
  claim delay_in(result) == jams.sum(jam => jam.seconds)
  claim every jam in jams {
    any incident in result { incident.has(jam.span) }
  }

  claim every before in told {
    any incident in result { incident.told.has(before) }
  }

  var parts = told.map(before => Incident { span: before.span, told: [before] })
  for at, jam in jams {
    invariant delay_in(parts) == jams[..at].sum(done => done.seconds)
    invariant every part in parts { part.is_made_of(jams, told) }
    invariant every done in jams[..at] {
      any part in parts { part.current?.span == done.span }
    }

    current = Told { span: jam.span, seconds: jam.seconds, last_seen: now }
    parts.push(Incident { span: jam.span, current })
  }

  // What's past a ring's first row gathers the jams there, which are then joined to the rest.
  tails = parts.filter_map(part => part.span.parts().1)
  parts.extend(tails.map(span => Incident { span }))
  parts.sort_by_int(part => part.span.first)
  var incidents = List<Incident>()
  for at, part in parts {
    invariant every done in parts[..at] {
      if done.current is some(current) {
        any incident in incidents { incident.has(current.span) }
      }
    }

    invariant every done in parts[..at] {
      every before in done.told {
        any incident in incidents { incident.told.has(before) }
      }
    }

    if edit incidents.last() is some(incident) and incident.span.contains(part.span.first) {
      incident.add(part, none)
    } else {
      incidents.push(part)
    }
  }

  if tails.is_empty() { incidents } else { join_across_rings(incidents) }
}

fn join_across_rings(take incidents: List<Incident>) -> List<Incident> {
  var joined = List<Incident>()
  for next in take incidents {
    var incident = next
    if incident.span.ring is some(ring) and incident.ring_around() is none {
      at = joined.find_last_where(it => it.span.first == ring.first)
        else panic("its tail is in an incident")
      incident.add(joined.remove(at), ring)
    }

    joined.push(incident)
  }

  joined.sort_by_int(it => (it.current?.span else it.span).first)
  joined
}

// `across` is the ring, if the other starts past its first row.
fn Incident.add(edit self, other: Incident, across: Ring?) {
  @span = join(@span, other.span, across)
  @told.extend(other.told)
  later = other.current else return
  @current = match @current {
    some(it) => Told {
      ..it,
      span: join(it.span, later.span, across),
      seconds: it.seconds + later.seconds,
    }
    none => later
  }
}

fn join(span: Span, later: Span, across: Ring?) -> Span {
  if across is some(ring) { span.with_next_lap(later, ring) } else { span.with_span(later) }
}
