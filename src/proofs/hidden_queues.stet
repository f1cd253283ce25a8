// Why the nearest segments that are in doubt settle whether a span may be bridged.
part of queues

// No segment from `start` up to `end` may be slow.
spec fn is_sure(roads: Roads, readings: Readings, seen: Moment, start: Int, end: Int) -> Bool {
  every it in start..end { not may_be_slow_at(roads, readings, seen, it) }
}

spec fn is_sure_before(roads: Roads, readings: Readings, seen: Moment, start: Int) -> Bool {
  every it in 0..start {
    not may_be_slow_at(roads, readings, seen, it) or metres_between(roads, it, start) > 500
  }
}

spec fn is_sure_from(roads: Roads, readings: Readings, seen: Moment, end: Int) -> Bool {
  every it in end..roads.segments() {
    not may_be_slow_at(roads, readings, seen, it) or metres_between(roads, end - 1, it) > 500
  }
}

// The span's segments are those from `start` up to `end`.
spec fn lies_at(roads: Roads, span: Span, start: Int, end: Int) -> Bool {
  span.ring is none and 0 <= start < end <= roads.segments() and every it in 0..roads.segments() {
    (it < start) == (roads.stretch_at(it) < span.first)
      and (it < end) == (roads.stretch_at(it) <= span.last)
  }
}

proof fn only_near_doubts_count(
  roads: Roads,
  readings: Readings,
  seen: Moment,
  span: Span,
  start: Int,
  end: Int,
) {
  require lies_at(roads, span, start, end)
  claim if is_sure_before(roads, readings, seen, start)
      or is_sure_from(roads, readings, seen, end) {
    not may_be_bridged_along(roads, readings, seen, span)
  }
}

proof fn nearest_doubts_decide(
  roads: Roads,
  readings: Readings,
  seen: Moment,
  span: Span,
  start: Int,
  end: Int,
  before: Int,
  later: Int,
) {
  require lies_at(roads, span, start, end), 0 <= before < start, end <= later < roads.segments()
  require may_be_slow_at(roads, readings, seen, before),
    is_sure(roads, readings, seen, before + 1, start)
  require may_be_slow_at(roads, readings, seen, later), is_sure(roads, readings, seen, end, later)
  claim may_be_bridged_along(roads, readings, seen, span) == are_near(roads, before, later)

  prove every a in 0..before + 1 {
    every b in later..roads.segments() {
      if are_near(roads, a, b) { are_near(roads, before, later) }
    }
  } by {
    less_road_is_nearer(roads, a, b, before, later)
  }
}

proof fn nearest_doubts_decide_across(
  roads: Roads,
  readings: Readings,
  seen: Moment,
  ring: Ring,
  start: Int,
  end: Int,
  before: Int,
  later: Int,
) {
  require roads.ring_start(ring) <= start <= later, before < end <= roads.ring_end(ring)
  require may_be_slow_at(roads, readings, seen, before),
    is_sure(roads, readings, seen, before + 1, end)
  require may_be_slow_at(roads, readings, seen, later), is_sure(roads, readings, seen, start, later)
  claim has_doubts_across(roads, readings, seen, ring, start, end)
    == are_near_across(roads, ring, before, later)

  prove every a in start..before + 1 {
    every b in later..end {
      if are_near_across(roads, ring, a, b) { are_near_across(roads, ring, before, later) }
    }
  }
}

// No segment of the span is in doubt, and no queue could bridge it.
spec fn is_ruled_out(roads: Roads, readings: Readings, seen: Moment, span: Span) -> Bool {
  keeps_to_rings(roads, span)
    and not may_be_bridged(roads, readings, seen, span)
    and every it in 0..roads.segments() {
      not (span.has(roads.stretch_at(it)) and may_be_slow_at(roads, readings, seen, it))
    }
}

proof fn queue_misses_span(
  roads: Roads,
  full: Readings,
  less: Readings,
  seen: Moment,
  span: Span,
  first: Int,
  last: Int,
) {
  require is_queue(roads, full, first, last), is_ruled_out(roads, less, seen, span)
  require every it in 0..roads.segments() {
    not is_slow_at(roads, full, it) or may_be_slow_at(roads, less, seen, it)
  }

  claim every it in roads.stretch_at(first)..=roads.stretch_at(last) { not span.has(it) }

  if span.ring is some(ring) {
    queue_keeps_to_ring(roads, full, ring, first, last)
  } else if roads.stretch_at(first) < span.first and span.last < roads.stretch_at(last) {
    cut = roads.start_at(span.last + 1)
    prove first < cut <= last and is_bridged(roads, full, cut)
  }
}

proof fn join_misses_span(
  roads: Roads,
  readings: Readings,
  seen: Moment,
  span: Span,
  ring: Ring,
  before: Int,
  later: Int,
) {
  require roads.rings.has(ring), are_near_across(roads, ring, before, later)
  require may_be_slow_at(roads, readings, seen, before),
    may_be_slow_at(roads, readings, seen, later)
  require is_ruled_out(roads, readings, seen, span)
  claim every it in roads.stretch_at(before)..=ring.last { not span.has(it) }
  claim every it in ring.first..=roads.stretch_at(later) { not span.has(it) }

  prove not span.has(roads.stretch_at(before)) and not span.has(roads.stretch_at(later))

  if ring.has(span.first) {
    prove not may_be_bridged_across(roads, readings, seen, span, ring)
  }
}
