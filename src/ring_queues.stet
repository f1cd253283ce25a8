// Joins the queue at the end of a ring's rows to the one at their start.
part of queues

// The plain version. Where a ring's last slow segment joins its first, so do their queues. If
// that's one queue, it goes all the way round, and is left cut at the first row.
pub spec fn is_whole_queue(roads: Roads, readings: Readings, first: Int, last: Int) -> Bool {
  ring = joined_ring(roads, readings, first) else return is_queue(roads, readings, first, last)
  (opening, closing) = (first_slow(roads, readings, ring), last_slow(roads, readings, ring))
  if first <= last {
    is_queue(roads, readings, first, last) and (first == opening) == (last == closing)
  } else {
    is_queue(roads, readings, first, closing) and is_queue(roads, readings, opening, last)
  }
}

// A queue that goes all the way round counts the whole ring, if it's no jam without that.
pub spec fn whole_delay(roads: Roads, readings: Readings, first: Int, last: Int) -> Int {
  along = delay_of(roads, readings, first, last)
  ring = joined_ring(roads, readings, first) else return along
  (start, end) = (roads.ring_start(ring), roads.ring_end(ring))
  if last < first {
    delay_of(roads, readings, first, end - 1) + delay_of(roads, readings, start, last)
  } else if along < 120 and goes_round(roads, readings, ring, first, last) {
    ring_delay(roads, readings, ring)
  } else {
    along
  }
}

spec fn ring_delay(roads: Roads, readings: Readings, ring: Ring) -> Int {
  delay_of(roads, readings, roads.ring_start(ring), roads.ring_end(ring) - 1)
}

spec fn goes_round(roads: Roads, readings: Readings, ring: Ring, first: Int, last: Int) -> Bool {
  first == first_slow(roads, readings, ring)
    and last == last_slow(roads, readings, ring)
    and roads.stretch_at(first) < roads.stretch_at(last)
}

// The segment's ring, if its last slow segment joins its first.
spec fn joined_ring(roads: Roads, readings: Readings, segment: Int) -> Ring? {
  ring = try roads.ring_at(roads.stretch_at(segment))
  (opening, closing) = (first_slow(roads, readings, ring), last_slow(roads, readings, ring))
  if are_near_across(roads, ring, closing, opening) { ring } else { none }
}

// It's the ring's end if there's none.
spec fn first_slow(roads: Roads, readings: Readings, ring: Ring) -> Int {
  first_slow_in(roads, readings, roads.ring_start(ring), roads.ring_end(ring))
}

// It's just before the ring's start if there's none.
spec fn last_slow(roads: Roads, readings: Readings, ring: Ring) -> Int {
  last_slow_in(roads, readings, roads.ring_start(ring), roads.ring_end(ring))
}

spec fn first_slow_in(roads: Roads, readings: Readings, start: Int, end: Int) -> Int {
  opaque

  decreases end - start
  claim result == end or (start <= result < end and is_slow_at(roads, readings, result))
  claim has_nothing_slow(roads, readings, start, result)

  if start >= end { return end }
  if is_slow_at(roads, readings, start) { return start }
  first_slow_in(roads, readings, start + 1, end)
}

spec fn last_slow_in(roads: Roads, readings: Readings, start: Int, end: Int) -> Int {
  opaque

  decreases end - start
  claim result == start - 1 or (start <= result < end and is_slow_at(roads, readings, result))
  claim has_nothing_slow(roads, readings, result + 1, end)

  if start >= end { return start - 1 }
  if is_slow_at(roads, readings, end - 1) { return end - 1 }
  last_slow_in(roads, readings, start, end - 1)
}

// From one segment of the ring, it's at most 500 m past the first row to the other.
spec fn are_near_across(roads: Roads, ring: Ring, before: Int, later: Int) -> Bool {
  (start, end) = (roads.ring_start(ring), roads.ring_end(ring))
  start <= later < before < end
    and metres_between(roads, before, end) + metres_between(roads, start - 1, later) <= 500
}

fn joins_across(roads: Roads, ring: Ring, before: Size, later: Size) -> Bool {
  claim result == are_near_across(roads, ring, before, later)

  (start, end) = roads.bounds_of(ring.whole())
  if not (start <= later < before < end) { return false }
  to_end = bridge_metres(roads, before + 1, end) else return false
  from_start = bridge_metres(roads, start, later) else return false
  to_end + from_start <= max_bridge_metres
}

// Returns the first and last queues on the ring, which has the one at `at`.
fn outermost(
  roads: Roads,
  readings: Readings,
  queues: [Queue],
  ring: Ring,
  at: Size,
) -> (Queue, Queue) {
  proved require are_queues_in(queues, roads, readings, 0, roads.segments()), at < queues.size
  proved require roads.rings.has(ring), ring.has(queues[at].span.first)
  claim result.0.is_found(roads, readings) and result.0.first == first_slow(roads, readings, ring)
  claim result.1.is_found(roads, readings) and result.1.last == last_slow(roads, readings, ring)

  (start, end) = roads.bounds_of(ring.whole())
  prove are_in_order(queues) and every it in queues { it.first <= it.last }
  opening = queues.partition_point(it => it.first < start)
  closing = queues.partition_point(it => it.first < end) - 1
  proof outermost_queues_have_slow_ends(roads, readings, queues, ring, opening, closing)
  (queues[opening], queues[closing])
}

// Returns the whole of the queue at `at`, or none if that began at the end of its ring's rows.
fn whole_queue(roads: Roads, readings: Readings, queues: [Queue], at: Size) -> Queue? {
  proved require are_queues_in(queues, roads, readings, 0, roads.segments()), at < queues.size
  claim is_whole_of(result, queues[at], roads, readings)

  queue = queues[at]
  ring = roads.ring_of(queue.span.first) else return queue
  (start, end) = roads.bounds_of(ring.whole())
  (opening, closing) = outermost(roads, readings, queues, ring, at)
  if queue != opening and queue != closing { return queue }
  if not joins_across(roads, ring, closing.last, opening.first) { return queue }
  if opening == closing {
    if queue.seconds >= jam_seconds or queue.span.first == queue.span.last { return queue }

    // The cut leaves out the road at the first row. A gap elsewhere would bring that in, so if it's
    // enough to make a jam, it has to count now, or missing data alone would make one.
    return Queue { ..queue, seconds: total(seconds_in(roads, readings, start, end)) }
  }

  if queue == opening { return none }
  seconds = total(seconds_in(roads, readings, closing.first, end))
    + total(seconds_in(roads, readings, start, opening.last + 1))
  span = Span { first: closing.span.first, last: opening.span.last, ring }
  Queue { first: closing.first, last: opening.last, span, seconds }
}
