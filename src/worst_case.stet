// The most delay that a piece of road could have, going by its readings from `seen` on.
part of queues

// The plain version, for the segments between the span's places.
pub spec fn worst_case_on(roads: Roads, readings: Readings, seen: Moment, span: Span) -> Int {
  opaque

  (head, tail) = span.parts()
  worst_case_along(roads, readings, seen, head)
    + if tail is some(it) { worst_case_along(roads, readings, seen, it) } else { 0 }
}

spec fn worst_case_along(roads: Roads, readings: Readings, seen: Moment, part: Span) -> Int {
  worst_case_between(
    roads,
    readings,
    seen,
    roads.start_at(part.first),
    roads.start_at(part.last + 1),
  )
}

spec fn worst_case_between(
  roads: Roads,
  readings: Readings,
  seen: Moment,
  start: Int,
  end: Int,
) -> Int {
  range_list(start, end).sum(segment => worst_seconds_at(roads, readings, seen, segment))
}

spec fn worst_seconds_at(roads: Roads, readings: Readings, seen: Moment, segment: Int) -> Int {
  readings.worst_at(segment, seen).plain_seconds(roads.metres_at(segment), roads.usual_at(segment))
}

pub fn worst_case(roads: Roads, readings: Readings, seen: Moment, span: Span) -> Int {
  claim result == worst_case_on(roads, readings, seen, span)

  pieces = roads.pieces_of(span)
  var seconds = 0
  for at, (start, end) in pieces {
    invariant seconds
      == pieces[..at].sum(it => worst_case_between(roads, readings, seen, it.0, it.1))

    if start == end { continue }
    entries = readings.worst_in(start, end, seen)
    seconds += total(
      speeds.measure(roads.metres_in(start, end), roads.usual_in(start, end), entries)
    )
  }

  seconds
}

// The delay of all the segments between the span's places.
pub spec fn delay_on(roads: Roads, readings: Readings, span: Span) -> Int {
  (head, tail) = span.parts()
  delay_along(roads, readings, head)
    + if tail is some(it) { delay_along(roads, readings, it) } else { 0 }
}

spec fn delay_along(roads: Roads, readings: Readings, part: Span) -> Int {
  delay_of(roads, readings, roads.start_at(part.first), roads.start_at(part.last + 1) - 1)
}

// Whatever the readings that are missing, thin or stale would have shown, the road has no more
// delay than the worst case.
pub proof fn nothing_is_worse(
  roads: Roads,
  full: Readings,
  less: Readings,
  seen: Moment,
  span: Span,
) {
  require is_part_of(roads, less, full)
  claim delay_on(roads, full, span) <= worst_case_on(roads, less, seen, span)

  prove every it in 0..roads.segments() {
    seconds_at(roads, full, it) <= worst_seconds_at(roads, less, seen, it)
  } by {
    speeds.trusting_it_adds_delay(
      full.at(it),
      less.worst_at(it, seen),
      roads.metres_at(it),
      roads.usual_at(it),
    )
  }
}
