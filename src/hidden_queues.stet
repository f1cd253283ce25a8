// A queue can bridge a short stretch whose own traffic is normal. If the readings at its ends are
// then lost, the stretch mustn't be called clear. Nor must it if they're from before `seen`, when
// its jam was last seen.
part of queues

// Whether segments on each side of the span would join across it, if those in doubt were slow.
pub spec fn may_be_bridged(roads: Roads, readings: Readings, seen: Moment, span: Span) -> Bool {
  opaque

  may_be_bridged_along(roads, readings, seen, span)
    or (roads.ring_at(span.first) is some(ring)
      and may_be_bridged_across(roads, readings, seen, span, ring))
}

// They'd join by rows that are next to each other in the file.
spec fn may_be_bridged_along(roads: Roads, readings: Readings, seen: Moment, span: Span) -> Bool {
  opaque

  span.ring is none and any before in 0..roads.segments() {
    any later in 0..roads.segments() {
      roads.stretch_at(before) < span.first
        and span.last < roads.stretch_at(later)
        and may_be_slow_at(roads, readings, seen, before)
        and may_be_slow_at(roads, readings, seen, later)
        and are_near(roads, before, later)
    }
  }
}

// They'd join past the ring's first row, which is before the span, after it or inside it. If it's
// inside, the rest of the ring lies from the span's end up to its start.
spec fn may_be_bridged_across(
  roads: Roads,
  readings: Readings,
  seen: Moment,
  span: Span,
  ring: Ring,
) -> Bool {
  (start, end) = (roads.start_at(span.first), roads.start_at(span.last + 1))
  if span.ring is not none {
    return has_doubts_across(roads, readings, seen, ring, end, start)
  }

  has_doubts_across(roads, readings, seen, ring, end, roads.ring_end(ring))
    or has_doubts_across(roads, readings, seen, ring, roads.ring_start(ring), start)
}

// Two of the segments from `start` up to `end` may be slow, and would join past the first row.
spec fn has_doubts_across(
  roads: Roads,
  readings: Readings,
  seen: Moment,
  ring: Ring,
  start: Int,
  end: Int,
) -> Bool {
  opaque

  any before in start..end {
    any later in start..end {
      may_be_slow_at(roads, readings, seen, before)
        and may_be_slow_at(roads, readings, seen, later)
        and are_near_across(roads, ring, before, later)
    }
  }
}

spec fn may_be_slow_at(roads: Roads, readings: Readings, seen: Moment, segment: Int) -> Bool {
  readings.may_be_slow_at(segment, seen, roads.usual_at(segment))
}

// It doesn't lead on to a ring or off one, and any ring that it has is really there.
pub spec fn keeps_to_rings(roads: Roads, span: Span) -> Bool {
  roads.ring_at(span.first) == roads.ring_at(span.last)
    and (span.ring is none or span.ring == roads.ring_at(span.first))
}

pub fn could_hide_queue(roads: Roads, readings: Readings, seen: Moment, span: Span) -> Bool {
  require roads.ring_of(span.first) == roads.ring_of(span.last)
  require span.ring is none or span.ring == roads.ring_of(span.first)
  claim result == may_be_bridged(roads, readings, seen, span)

  if could_hide_along(roads, readings, seen, span) { return true }
  ring = roads.ring_of(span.first) else return false
  (start, end) = roads.bounds_of(span)

  // A span that has the first row has both ends of the ring's rows, so in the file, the rest of the
  // ring lies from its end up to its start.
  if span.ring is not none {
    return could_hide_across(roads, readings, seen, ring, from: end, to: start)
  }

  // Any other has some of the ring on each side, and both segments have to be on the same one.
  (ring_start, ring_end) = roads.bounds_of(ring.whole())
  could_hide_across(roads, readings, seen, ring, from: end, to: ring_end)
    or could_hide_across(roads, readings, seen, ring, from: ring_start, to: start)
}

// Only the nearest segment that's in doubt on each side has to be tried.
fn could_hide_along(roads: Roads, readings: Readings, seen: Moment, span: Span) -> Bool {
  claim result == may_be_bridged_along(roads, readings, seen, span)

  if span.ring is not none { return false }
  (start, end) = roads.bounds_of(span)
  proof only_near_doubts_count(roads, readings, seen, span, start, end)
  before = doubt_before(roads, readings, seen, start) else return false
  later = doubt_from(roads, readings, seen, end) else return false
  proof nearest_doubts_decide(roads, readings, seen, span, start, end, before, later)
  joined_stretch(roads, before, roads.stretch_of(before), later) is not none
}

// Looks among the segments from `from` up to `to` for two that would join past the first row.
fn could_hide_across(
  roads: Roads,
  readings: Readings,
  seen: Moment,
  ring: Ring,
  from: Size,
  to: Size,
) -> Bool {
  proved require roads.ring_start(ring) <= from, to <= roads.ring_end(ring)
  claim result == has_doubts_across(roads, readings, seen, ring, from, to)

  before = doubt_before(roads, readings, seen, to) else return false
  later = doubt_from(roads, readings, seen, from) else return false
  proof nearest_doubts_decide_across(roads, readings, seen, ring, from, to, before, later)
  joins_across(roads, ring, before, later)
}

// Returns the last segment before `start` that may be slow, unless it's too far away to bridge.
fn doubt_before(roads: Roads, readings: Readings, seen: Moment, start: Size) -> Size? {
  claim if result is some(found) {
    found < start
      and may_be_slow_at(roads, readings, seen, found)
      and is_sure(roads, readings, seen, found + 1, start)
  } else {
    is_sure_before(roads, readings, seen, start)
  }

  var metres = 0
  for segment in reverse 0..start {
    invariant metres == metres_between(roads, segment - 1, start)

    if readings.may_be_slow(segment, seen, roads.usual_of(segment)) { return segment }
    metres += roads.metres_of(segment)

    if metres > max_bridge_metres { return none }
  }

  none
}

// The same, for the first segment from `end` on.
fn doubt_from(roads: Roads, readings: Readings, seen: Moment, end: Size) -> Size? {
  claim if result is some(found) {
    end <= found < roads.segments()
      and may_be_slow_at(roads, readings, seen, found)
      and is_sure(roads, readings, seen, end, found)
  } else {
    is_sure_from(roads, readings, seen, end)
  }

  var metres = 0
  for segment in end..roads.size() {
    invariant metres == metres_between(roads, end - 1, segment)

    if readings.may_be_slow(segment, seen, roads.usual_of(segment)) { return segment }
    metres += roads.metres_of(segment)

    if metres > max_bridge_metres { return none }
  }

  none
}

// A later time puts more segments in doubt.
pub proof fn later_is_no_surer(
  roads: Roads,
  readings: Readings,
  seen: Moment,
  later: Moment,
  span: Span,
) {
  require seen <= later
  claim if may_be_bridged(roads, readings, seen, span) {
    may_be_bridged(roads, readings, later, span)
  }

  prove every it in 0..roads.segments() {
    not may_be_slow_at(roads, readings, seen, it) or may_be_slow_at(roads, readings, later, it)
  }
}

// Losing data never makes a row say `closed`.
pub spec fn adds_no_closure(less: Readings, full: Readings) -> Bool {
  every it in 0..less.entries.size { not less.is_closed_at(it) or full.is_closed_at(it) }
}

// Whatever data is missing, no jam reaches a span that has no slow segment and can't be bridged.
pub proof fn no_jam_is_hidden(
  roads: Roads,
  full: Readings,
  less: Readings,
  seen: Moment,
  span: Span,
  jam: Queue,
) {
  require is_part_of(roads, less, full), adds_no_closure(less, full), jam.is_right(roads, full)
  require keeps_to_rings(roads, span), not may_be_bridged(roads, less, seen, span)
  require every it in 0..roads.segments() {
    not (span.has(roads.stretch_at(it)) and may_be_slow_at(roads, less, seen, it))
  }

  claim every stretch: Size { not (jam.span.has(stretch) and span.has(stretch)) }

  if jam.first <= jam.last {
    queue_misses_span(roads, full, less, seen, span, jam.first, jam.last)
  } else if joined_ring(roads, full, jam.first) is some(ring) {
    (opening, closing) = (first_slow(roads, full, ring), last_slow(roads, full, ring))
    queue_misses_span(roads, full, less, seen, span, jam.first, closing)
    queue_misses_span(roads, full, less, seen, span, opening, jam.last)
    join_misses_span(roads, less, seen, span, ring, closing, opening)
  }
}
