// Groups the jams that are found with those that listeners have been told about.
import ./queues { Queue }
import ./spans { Ring, Span }
import ./stories { Told }

// The places and total delay of some jams that are found now.
pub data Found { span: Span, seconds: Int }

// Old and current jams that share stretches. Queues creep, split and merge, and a gap can cut one
// in two, so they're compared as a whole. If they join up all the way `round` a ring, `span` is the
// whole of that.
pub data Incident { span: Span, round: Ring? = none, told: List<Told> = [], current: Found? = none }

// What an incident is measured against: its outermost places, heard or found now, its old jams'
// figures added up, and when any of those was last seen.
pub data Baseline { span: Span, last_figure: Int, last_seen: Moment }

// Returns none if listeners haven't heard of it.
pub fn Incident.baseline(self) -> Baseline? {
  claim (result is none) == @told.is_empty()
  claim if result is some(all) {
    all.span == @span
      and all.last_figure == @told.sum(it => it.seconds)
      and (every it in @told { it.last_seen <= all.last_seen })
      and any it in @told { it.last_seen == all.last_seen }
  }

  Baseline {
    span: @span,
    last_figure: @told.sum(it => it.seconds),
    last_seen: (try @told.max_by(it => it.last_seen)).last_seen,
  }
}

// Returns its ring, if it runs on past the first row.
fn Incident.ring(self) -> Ring? { @round else @span.ring }

pub spec fn Incident.is_covered(self) -> Bool {
  (every before in @told { @span.covers(before.span) })
    and (if @current is some(current) { @span.covers(current.span) })
    and if @round is some(ring) {
      (@span.first, @span.last, @span.ring) == (ring.first, ring.last, none)
    }
}

spec fn Incident.is_made_of(self, jams: [Queue], told: [Told]) -> Bool {
  (every before in @told { told.has(before) })
    and if @current is some(current) { is_span_of(current.span, jams) }
}

pub spec fn is_span_of(span: Span, jams: [Queue]) -> Bool {
  (any jam in jams { jam.span.first == span.first })
    and any jam in jams { jam.span.last == span.last }
}

spec fn Incident.has(self, span: Span) -> Bool { @current is some(it) and it.span.covers(span) }

spec fn delay_in(incidents: [Incident]) -> Int { incidents.sum(it => it.current?.seconds else 0) }

// The incidents have just these jams, old and current.
spec fn are_of(incidents: [Incident], jams: [Queue], told: [Told]) -> Bool {
  (every incident in incidents { incident.is_made_of(jams, told) and incident.is_covered() })
    and delay_in(incidents) == jams.sum(jam => jam.seconds)
    and (every jam in jams {
      any incident in incidents { incident.has(jam.span) }
    })
    and every before in told {
      any incident in incidents { incident.told.has(before) }
    }
}

// They're in the order of the rows where their stories start.
pub fn find(jams: [Queue], told: [Told]) -> List<Incident> {
  claim are_of(result, jams, told)

  var parts = told.map(before => Incident { span: before.span, told: [before] })
  for at, jam in jams {
    invariant delay_in(parts) == jams[..at].sum(done => done.seconds)

    current = Found { span: jam.span, seconds: jam.seconds }
    parts.push(Incident { span: jam.span, current })
  }

  parts.sort_by_int(part => part.span.first)
  incidents = join_along(parts, jams, told)
  if incidents.all(it => it.ring() is none) {
    incidents
  } else {
    join_across(incidents, jams, told)
  }
}

spec fn Incident.starts_first(self) -> Bool {
  if @current is some(it) { @span.first <= it.span.first }
}

// The incidents have everything that the parts do.
spec fn take_in(incidents: [Incident], parts: [Incident]) -> Bool {
  delay_in(incidents) == delay_in(parts) and every part in parts {
    any incident in incidents { incident.takes_in(part) }
  }
}

spec fn Incident.takes_in(self, other: Incident) -> Bool {
  (every before in other.told { @told.has(before) })
    and if other.current is some(it) { @has(it.span) }
}

// Takes parts in the order of the rows where they start.
fn join_along(parts: [Incident], jams: [Queue], told: [Told]) -> List<Incident> {
  proved require are_of(parts, jams, told), every it in parts { it.starts_first() }
  claim are_of(result, jams, told) and every it in result { it.starts_first() }

  var incidents = List<Incident>()
  for at, part in parts {
    invariant every it in incidents {
      it.is_made_of(jams, told) and it.is_covered() and it.starts_first()
    }

    invariant take_in(incidents, parts[..at])

    if edit incidents.last() is some(incident) and incident.span.contains(part.span.first) {
      incident.add(part, none)
    } else {
      incidents.push(part)
    }
  }

  incidents
}

// An incident that runs on past a ring's first row is the last on that ring, so any that it reaches
// come before it.
fn join_across(parts: [Incident], jams: [Queue], told: [Told]) -> List<Incident> {
  proved require are_of(parts, jams, told), every it in parts { it.starts_first() }
  claim are_of(result, jams, told)

  var incidents = List<Incident>(), start = 0
  for at, part in parts {
    invariant 0 <= start <= at
    invariant every it in incidents { it.is_made_of(jams, told) and it.is_covered() }
    invariant take_in(incidents, parts[..start])

    if part.ring() is none { continue }
    incidents.append(join_to_last(parts[start..at], part, jams, told))
    start = at + 1
  }

  incidents.extend(parts[start..])
  prove are_of(incidents, jams, told)
  incidents.sort_by_int(it => (it.current?.span else it.span).first)
  incidents
}

// Joins `last` to those of the earlier incidents that it reaches, and leaves the others alone.
fn join_to_last(
  earlier: [Incident],
  last: Incident,
  jams: [Queue],
  told: [Told],
) -> List<Incident> {
  proved require every it in earlier + [last] {
    it.is_made_of(jams, told) and it.is_covered() and it.starts_first()
  }

  claim every it in result { it.is_made_of(jams, told) and it.is_covered() }
  claim take_in(result, earlier + [last])

  var incidents = List<Incident>(), reached: Incident? = none
  for at, part in earlier {
    invariant every it in incidents + listed(reached) {
      it.is_made_of(jams, told) and it.is_covered() and it.starts_first()
    }

    invariant take_in(incidents + listed(reached), earlier[..at])

    if not last.span.contains(part.span.first) {
      incidents.push(part)
    } else if edit reached is some(so_far) {
      so_far.add(part, none)
    } else {
      reached = part
    }
  }

  // Its jams are added in driving order. All the way round, that's from the first row.
  var whole = last
  if take reached is some(opening) {
    if last.round is none {
      whole.add(opening, last.span.ring)
    } else {
      whole = opening
      whole.add(last, none)
    }
  }

  incidents.push(whole)
  incidents
}

spec fn listed(incident: Incident?) -> List<Incident> {
  if incident is some(it) { [it] } else { [] }
}

// `across` is the ring, if the other starts past its first row.
fn Incident.add(edit self, other: Incident, across: Ring?) {
  claim @told == old @told + other.told
  claim (@current?.seconds else 0)
    == ((old self).current?.seconds else 0) + (other.current?.seconds else 0)
  claim @takes_in(old self) and @takes_in(other)
  claim if (old self).is_covered() and other.is_covered() and (old self).starts_first() {
    if (across is none and other.starts_first()) or (across is not none and (old @round) is none) {
      @is_covered()
    }
  }

  claim if across is none and (old self).starts_first() and other.starts_first() { @starts_first() }
  claim if @current is some(it) {
    (it.span.first == (old self).current?.span.first or it.span.first == other.current?.span.first)
      and (it.span.last == (old self).current?.span.last
        or it.span.last == other.current?.span.last)
  }

  if across is none {
    @round = @round else other.round else @span.ring_closed_by(other.span)
  }

  @span = if @round is some(ring) {
    ring.around(@span, other.span)
  } else {
    join(@span, other.span, across)
  }

  @told.extend(other.told)
  later = other.current else return
  @current = match @current {
    some(it) => Found {
      span: join(it.span, later.span, across),
      seconds: it.seconds + later.seconds,
    }
    none => later
  }
}

fn join(span: Span, later: Span, across: Ring?) -> Span {
  if across is some(ring) { span.with_next_lap(later, ring) } else { span.with_span(later) }
}
