// Groups the jams that are found with those that listeners have been told about.
import ./queues { Queue }
import ./spans { Ring, Span }
import ./stories { Told }

// Old and current jams that share stretches. Queues creep, split and merge, and a gap can cut one
// in two, so they're compared as a whole. `current` has the span and total delay of the current
// ones. If they go all the way round a ring, `span` starts at its first row and runs on past that.
pub data Incident { span: Span, told: List<Told> = [], current: Told? = none }

// Returns its ring, if its jams join up all the way round that.
pub fn Incident.ring_around(self) -> Ring? {
  if @span.ring is some(it) and @span.first == it.first { it } else { none }
}

pub spec fn Incident.is_covered(self) -> Bool {
  (every before in @told { @span.covers(before.span) })
    and if @current is some(current) { @span.covers(current.span) }
}

pub spec fn Incident.is_made_of(self, jams: [Queue], told: [Told]) -> Bool {
  (every before in @told { told.has(before) })
    and if @current is some(current) { is_span_of(current.span, jams) }
}

pub spec fn is_span_of(span: Span, jams: [Queue]) -> Bool {
  (any jam in jams { jam.span.first == span.first })
    and any jam in jams { jam.span.last == span.last }
}

pub spec fn Incident.has(self, span: Span) -> Bool { @current is some(it) and it.span.covers(span) }

pub spec fn delay_in(incidents: [Incident]) -> Int {
  incidents.sum(it => it.current?.seconds else 0)
}

// The incidents have just these jams, old and current.
pub spec fn are_of(incidents: [Incident], jams: [Queue], told: [Told]) -> Bool {
  (every incident in incidents { incident.is_made_of(jams, told) and incident.is_covered() })
    and delay_in(incidents) == jams.sum(jam => jam.seconds)
    and (every jam in jams {
      any incident in incidents { incident.has(jam.span) }
    })
    and every before in told {
      any incident in incidents { incident.told.has(before) }
    }
}

// They're in the order of the rows where their stories start.
pub fn find(jams: [Queue], told: [Told], now: Moment) -> List<Incident> {
  claim are_of(result, jams, told)

  var parts = told.map(before => Incident { span: before.span, told: [before] })
  for at, jam in jams {
    invariant delay_in(parts) == jams[..at].sum(done => done.seconds)
    invariant every part in parts {
      part.is_made_of(jams, told) and part.is_covered() and part.starts_first()
    }

    invariant every done in jams[..at] {
      any part in parts { part.current?.span == done.span }
    }

    current = Told { span: jam.span, seconds: jam.seconds, last_seen: now }
    parts.push(Incident { span: jam.span, current })
  }

  // A span's tail gathers the jams at the start of its ring, for `join_across` to find.
  tails = parts.filter_map(part => part.span.parts().1)
  for span in tails { parts.push(Incident { span }) }
  prove are_of(parts, jams, told)
  parts.sort_by_int(part => part.span.first)
  incidents = join_along(parts, jams, told)
  if tails.is_empty() { incidents } else { join_across(incidents, jams, told) }
}

spec fn Incident.starts_first(self) -> Bool {
  if @current is some(it) { @span.first <= it.span.first }
}

// The incidents have everything that the parts do.
spec fn take_in(incidents: [Incident], parts: [Incident]) -> Bool {
  delay_in(incidents) == delay_in(parts) and every part in parts {
    any incident in incidents { incident.takes_in(part) }
  }
}

spec fn Incident.takes_in(self, other: Incident) -> Bool {
  (every before in other.told { @told.has(before) })
    and if other.current is some(it) { @has(it.span) }
}

// Takes parts in the order of the rows where they start.
fn join_along(parts: [Incident], jams: [Queue], told: [Told]) -> List<Incident> {
  proved require are_of(parts, jams, told), every it in parts { it.starts_first() }
  claim are_of(result, jams, told) and every it in result { it.starts_first() }

  var incidents = List<Incident>()
  for at, part in parts {
    invariant every it in incidents {
      it.is_made_of(jams, told) and it.is_covered() and it.starts_first()
    }

    invariant take_in(incidents, parts[..at])

    if edit incidents.last() is some(incident) and incident.span.contains(part.span.first) {
      incident.add(part, none)
    } else {
      incidents.push(part)
    }
  }

  incidents
}

// Adds the incident at the start of a ring's rows to the one that runs into it from their end.
fn join_across(parts: [Incident], jams: [Queue], told: [Told]) -> List<Incident> {
  proved require are_of(parts, jams, told), every it in parts { it.starts_first() }
  claim are_of(result, jams, told)

  var incidents = List<Incident>()
  for at, part in parts {
    invariant every it in incidents { it.is_made_of(jams, told) and it.is_covered() }
    invariant take_in(incidents, parts[..at])

    var incident = part
    if part.span.ring is some(ring) and part.ring_around() is none {
      opening = incidents.find_last_where(it => it.span.first == ring.first)
        else panic("its tail is in an incident")
      incident.add(incidents.remove(opening), ring)
    }

    incidents.push(incident)
  }

  prove are_of(incidents, jams, told)
  incidents.sort_by_int(it => (it.current?.span else it.span).first)
  incidents
}

// `across` is the ring, if the other starts past its first row.
fn Incident.add(edit self, other: Incident, across: Ring?) {
  claim @told == old @told + other.told
  claim (@current?.seconds else 0)
    == ((old self).current?.seconds else 0) + (other.current?.seconds else 0)
  claim @takes_in(old self) and @takes_in(other)
  claim if (old self).is_covered() and other.is_covered() and (old self).starts_first() {
    if across is not none or other.starts_first() { @is_covered() }
  }

  claim if across is none and (old self).starts_first() and other.starts_first() { @starts_first() }
  claim if @current is some(it) {
    (it.span.first == (old self).current?.span.first or it.span.first == other.current?.span.first)
      and (it.span.last == (old self).current?.span.last
        or it.span.last == other.current?.span.last)
  }

  @span = join(@span, other.span, across)
  @told.extend(other.told)
  later = other.current else return
  @current = match @current {
    some(it) => Told {
      ..it,
      span: join(it.span, later.span, across),
      seconds: it.seconds + later.seconds,
    }
    none => later
  }
}

fn join(span: Span, later: Span, across: Ring?) -> Span {
  if across is some(ring) { span.with_next_lap(later, ring) } else { span.with_span(later) }
}
