// Why a jam that's found with some data lost lies inside one that's found with all of it.
part of queues

// The first segment of the piece of road that's bridged to this one.
spec fn queue_start(roads: Roads, readings: Readings, segment: Int) -> Int {
  require 0 <= segment < roads.segments(),
    is_slow_at(roads, readings, segment) or is_bridged(roads, readings, segment + 1)
  decreases segment
  claim 0 <= result <= segment
  claim is_slow_at(roads, readings, result) and not is_bridged(roads, readings, result)
  claim every cut in result + 1..segment + 1 { is_bridged(roads, readings, cut) }

  bridges_end_when_slow(roads, readings, segment)
  if is_bridged(roads, readings, segment) {
    queue_start(roads, readings, segment - 1)
  } else {
    segment
  }
}

spec fn queue_end(roads: Roads, readings: Readings, segment: Int) -> Int {
  require 0 <= segment < roads.segments(),
    is_slow_at(roads, readings, segment) or is_bridged(roads, readings, segment)
  decreases roads.segments() - segment
  claim segment <= result < roads.segments()
  claim is_slow_at(roads, readings, result) and not is_bridged(roads, readings, result + 1)
  claim every cut in segment + 1..result + 1 { is_bridged(roads, readings, cut) }

  bridges_end_when_slow(roads, readings, segment)
  if is_bridged(roads, readings, segment + 1) {
    queue_end(roads, readings, segment + 1)
  } else {
    segment
  }
}

proof fn bridges_end_when_slow(roads: Roads, readings: Readings, segment: Int) {
  require 0 <= segment < roads.segments()
  claim is_slow_at(roads, readings, segment)
    or is_bridged(roads, readings, segment) == is_bridged(roads, readings, segment + 1)
  claim not is_bridged(roads, readings, 0) and not is_bridged(roads, readings, roads.segments())
}

proof fn no_segment_gets_worse(roads: Roads, full: Readings, less: Readings) {
  require is_part_of(roads, less, full)
  claim every it in 0..roads.segments() {
    seconds_at(roads, less, it) <= seconds_at(roads, full, it)
      and (is_slow_at(roads, full, it) or not is_slow_at(roads, less, it))
  } by {
    speeds.less_data_adds_no_delay(
      full.at(it),
      less.at(it),
      roads.metres_at(it),
      roads.usual_at(it),
    )
  }
}

proof fn less_road_has_less_delay(
  roads: Roads,
  readings: Readings,
  first: Int,
  last: Int,
  start: Int,
  end: Int,
) {
  require 0 <= start <= first <= last <= end
  claim delay_of(roads, readings, first, last) <= delay_of(roads, readings, start, end)
}

// With some data lost, the same road or any part of it has no more delay.
proof fn less_data_has_less_delay(
  roads: Roads,
  full: Readings,
  less: Readings,
  first: Int,
  last: Int,
  start: Int,
  end: Int,
) {
  require is_part_of(roads, less, full), 0 <= start <= first <= last <= end < roads.segments()
  claim delay_of(roads, less, first, last) <= delay_of(roads, full, start, end)

  no_segment_gets_worse(roads, full, less)
  less_road_has_less_delay(roads, full, first, last, start, end)
}

proof fn delays_add_up(roads: Roads, readings: Readings, start: Int, a: Int, b: Int, end: Int) {
  require 0 <= start <= a < b <= end
  claim delay_of(roads, readings, start, a) >= 0 and delay_of(roads, readings, b, end) >= 0
  claim delay_of(roads, readings, start, a) + delay_of(roads, readings, b, end)
    <= delay_of(roads, readings, start, end)

  prove delay_of(roads, readings, b, end) <= delay_of(roads, readings, a + 1, end)
}

proof fn queue_is_real(roads: Roads, full: Readings, less: Readings, first: Int, last: Int) {
  require is_part_of(roads, less, full), is_queue(roads, less, first, last)
  claim is_slow_at(roads, full, first) and is_slow_at(roads, full, last)
  claim every cut in first + 1..last + 1 { is_bridged(roads, full, cut) }

  no_segment_gets_worse(roads, full, less)
}

// With all of the data, the ring's slow ends are no further apart, and join those that are found.
proof fn ring_is_still_joined(roads: Roads, full: Readings, less: Readings, ring: Ring) {
  require is_part_of(roads, less, full), roads.rings.has(ring)

  spec opening = first_slow(roads, less, ring)
  spec closing = last_slow(roads, less, ring)
  spec real_opening = first_slow(roads, full, ring)
  spec real_closing = last_slow(roads, full, ring)

  require are_near_across(roads, ring, closing, opening)

  claim real_opening <= opening and closing <= real_closing
  claim are_near_across(roads, ring, real_closing, real_opening)
  claim every cut in real_opening + 1..opening + 1 { is_bridged(roads, full, cut) }
  claim every cut in closing + 1..real_closing + 1 { is_bridged(roads, full, cut) }

  (a, z) = (first_slow(roads, less, ring), last_slow(roads, less, ring))
  (real_a, real_z) = (first_slow(roads, full, ring), last_slow(roads, full, ring))
  no_segment_gets_worse(roads, full, less)
  prove is_slow_at(roads, full, a) and is_slow_at(roads, full, z)
  nearer_across(roads, ring, z, a, real_z, real_a)
  if real_a < a { near_on_ring(roads, full, ring, real_a, a) }
  if z < real_z { near_on_ring(roads, full, ring, z, real_z) }
}

proof fn near_on_ring(roads: Roads, readings: Readings, ring: Ring, before: Int, later: Int) {
  require roads.rings.has(ring), roads.ring_start(ring) <= before < later < roads.ring_end(ring)
  require is_slow_at(roads, readings, before), is_slow_at(roads, readings, later)
  require metres_between(roads, before, later) <= 500
  claim every cut in before + 1..later + 1 { is_bridged(roads, readings, cut) }
}

proof fn jam_is_real(roads: Roads, full: Readings, less: Readings, jam: Queue, all: [Queue]) {
  require is_part_of(roads, less, full), jam.is_right(roads, less), has_all(all, roads, full)
  claim any real in all { jam.lies_in(roads, full, real.first, real.last) }

  (first, last) = real_jam_of(roads, full, less, jam)
  prove has_jam_from(all, roads, full, first)
}

// The ends of the jam that this one is part of.
spec fn real_jam_of(roads: Roads, full: Readings, less: Readings, jam: Queue) -> (Int, Int) {
  opaque

  require is_part_of(roads, less, full), jam.is_right(roads, less)
  claim 0 <= result.0 < roads.segments() and 0 <= result.1 < roads.segments()
  claim is_jam(roads, full, result.0, result.1) and jam.lies_in(roads, full, result.0, result.1)

  (first, last) = (Int(jam.first), Int(jam.last))
  unfold is_jam(roads, less, first, last)
  ends_are_slow(roads, less, jam)
  no_segment_gets_worse(roads, full, less)
  prove is_slow_at(roads, full, first) and is_slow_at(roads, full, last)
  (start, end) = (queue_start(roads, full, first), queue_end(roads, full, last))
  if joined_ring(roads, less, first) is some(ring)
      and (last < first or goes_round(roads, less, ring, first, last)) {
    return real_ring_jam_of(roads, full, less, jam, ring)
  }

  queue_is_real(roads, full, less, first, last)
  less_data_has_less_delay(roads, full, less, first, last, start, end)
  prove is_queue(roads, full, start, end) and jam.seconds <= delay_of(roads, full, start, end)
  whole_around(roads, full, jam, start, end)
}

// The ends of the whole queue that this one is in.
spec fn whole_around(
  roads: Roads,
  readings: Readings,
  jam: Queue,
  start: Int,
  end: Int,
) -> (Int, Int) {
  opaque

  require is_queue(roads, readings, start, end), start <= jam.first <= jam.last <= end
  require 120 <= jam.seconds <= delay_of(roads, readings, start, end)
  require jam.span.first == roads.stretch_at(jam.first)
  claim 0 <= result.0 < roads.segments() and 0 <= result.1 < roads.segments()
  claim is_jam(roads, readings, result.0, result.1)
  claim jam.lies_in(roads, readings, result.0, result.1)

  ring = joined_ring(roads, readings, start) else return (start, end)
  (opening, closing) = (first_slow(roads, readings, ring), last_slow(roads, readings, ring))
  (from, to) = (roads.ring_start(ring), roads.ring_end(ring) - 1)
  queue_keeps_to_ring(roads, readings, ring, start, end)
  less_road_has_less_delay(roads, readings, start, end, from, to)
  if (start == opening) == (end == closing) { return (start, end) }

  (first, last) = (queue_start(roads, readings, closing), queue_end(roads, readings, opening))
  ring_ends_are_queue_ends(roads, readings, ring)
  prove last < first and ((start, end) == (opening, last) or (start, end) == (first, closing))
  prove joined_ring(roads, readings, first) == ring
  less_road_has_less_delay(roads, readings, opening, last, from, last)
  less_road_has_less_delay(roads, readings, first, closing, first, to)
  delays_add_up(roads, readings, from, last, first, to)
  (first, last)
}

// The same as `real_jam_of`, for a jam that runs past its ring's first row or goes all round.
spec fn real_ring_jam_of(
  roads: Roads,
  full: Readings,
  less: Readings,
  jam: Queue,
  ring: Ring,
) -> (Int, Int) {
  opaque

  require is_part_of(roads, less, full), jam.is_right(roads, less)
  require joined_ring(roads, less, jam.first) == ring
  require jam.last < jam.first or goes_round(roads, less, ring, jam.first, jam.last)
  claim 0 <= result.0 < roads.segments() and 0 <= result.1 < roads.segments()
  claim is_jam(roads, full, result.0, result.1) and jam.lies_in(roads, full, result.0, result.1)

  (from, to) = (roads.ring_start(ring), roads.ring_end(ring) - 1)
  (opening, closing) = (first_slow(roads, less, ring), last_slow(roads, less, ring))
  unfold is_jam(roads, less, jam.first, jam.last)
  prove is_queue(roads, less, jam.first, closing) and is_queue(roads, less, opening, jam.last)
  ring_is_still_joined(roads, full, less, ring)
  ring_ends_are_queue_ends(roads, full, ring)
  queue_is_real(roads, full, less, jam.first, closing)
  queue_is_real(roads, full, less, opening, jam.last)
  queue_keeps_to_ring(roads, less, ring, opening, jam.last)
  (real_opening, real_closing) = (first_slow(roads, full, ring), last_slow(roads, full, ring))
  (first, last) = (queue_start(roads, full, real_closing), queue_end(roads, full, real_opening))
  prove first <= jam.first and jam.last <= last
  prove joined_ring(roads, full, first) == ring
  if last < first {
    less_data_has_less_delay(roads, full, less, jam.first, to, first, to)
    less_data_has_less_delay(roads, full, less, from, jam.last, from, last)
    return (first, last)
  }

  prove (first, last) == (real_opening, real_closing)
  if jam.last < jam.first {
    delays_add_up(roads, less, from, jam.last, jam.first, to)
    queues_share_no_stretch(roads, less, jam.last, jam.first)
    stretches_are_in_order(roads, first, jam.last)
    stretches_are_in_order(roads, jam.first, last)
  } else {
    less_data_has_less_delay(roads, full, less, jam.first, jam.last, from, to)
    stretches_are_in_order(roads, first, jam.first)
    stretches_are_in_order(roads, jam.last, last)
  }

  less_data_has_less_delay(roads, full, less, from, to, from, to)
  prove goes_round(roads, full, ring, first, last) and jam.seconds <= ring_delay(roads, full, ring)
  (first, last)
}
