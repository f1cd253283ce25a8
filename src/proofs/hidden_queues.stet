// Why the nearest segments that are in doubt settle whether a span may be bridged.
part of queues

// No segment from `start` up to `end` may be slow.
spec fn is_sure(roads: Roads, readings: Readings, seen: Moment, start: Int, end: Int) -> Bool {
  every it in start..end { not may_be_slow_at(roads, readings, seen, it) }
}

spec fn is_sure_before(roads: Roads, readings: Readings, seen: Moment, start: Int) -> Bool {
  every it in 0..start {
    not may_be_slow_at(roads, readings, seen, it) or metres_between(roads, it, start) > 500
  }
}

spec fn is_sure_from(roads: Roads, readings: Readings, seen: Moment, end: Int) -> Bool {
  every it in end..roads.segments() {
    not may_be_slow_at(roads, readings, seen, it) or metres_between(roads, end - 1, it) > 500
  }
}

// The span's segments are those from `start` up to `end`.
spec fn lies_at(roads: Roads, span: Span, start: Int, end: Int) -> Bool {
  span.ring is none and 0 <= start < end <= roads.segments() and every it in 0..roads.segments() {
    (it < start) == (roads.stretch_at(it) < span.first)
      and (it < end) == (roads.stretch_at(it) <= span.last)
  }
}

proof fn only_near_doubts_count(
  roads: Roads,
  readings: Readings,
  seen: Moment,
  span: Span,
  start: Int,
  end: Int,
) {
  require lies_at(roads, span, start, end)
  claim if is_sure_before(roads, readings, seen, start)
      or is_sure_from(roads, readings, seen, end) {
    not may_be_bridged_along(roads, readings, seen, span)
  }
}

proof fn nearest_doubts_decide(
  roads: Roads,
  readings: Readings,
  seen: Moment,
  span: Span,
  start: Int,
  end: Int,
  before: Int,
  later: Int,
) {
  require lies_at(roads, span, start, end), 0 <= before < start, end <= later < roads.segments()
  require may_be_slow_at(roads, readings, seen, before),
    is_sure(roads, readings, seen, before + 1, start)
  require may_be_slow_at(roads, readings, seen, later), is_sure(roads, readings, seen, end, later)
  claim may_be_bridged_along(roads, readings, seen, span) == are_near(roads, before, later)

  prove every a in 0..before + 1 {
    every b in later..roads.segments() {
      if are_near(roads, a, b) { are_near(roads, before, later) }
    }
  } by {
    less_road_is_nearer(roads, a, b, before, later)
  }
}

// Where the road between two segments leaves the stretches up to this one.
spec fn first_beyond(roads: Roads, stretch: Int, from: Int, to: Int) -> Int {
  require from <= to, roads.stretch_at(from) <= stretch < roads.stretch_at(to)
  decreases to - from
  claim from < result <= to and roads.stretch_at(result - 1) <= stretch < roads.stretch_at(result)

  if roads.stretch_at(from + 1) > stretch {
    from + 1
  } else {
    first_beyond(roads, stretch, from + 1, to)
  }
}
