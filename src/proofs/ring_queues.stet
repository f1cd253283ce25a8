// Why joining a ring's last queue to its first gives the plain version's whole queues.
part of queues

// It's the plain version's whole queue that starts where this one does, if there is one.
spec fn is_whole_of(whole: Queue?, queue: Queue, roads: Roads, readings: Readings) -> Bool {
  (every last in 0..roads.segments() {
    not is_whole_queue(roads, readings, queue.first, last) or whole?.last == last
  })
    and if whole is some(it) {
      it.first == queue.first
        and it.last <= queue.last
        and is_whole_queue(roads, readings, it.first, it.last)
        and it.is_measured(roads, readings)
    }
}

proof fn slow_segment_has_queue(roads: Roads, readings: Readings, queues: [Queue], segment: Int) {
  require are_queues_in(queues, roads, readings, 0, roads.segments())
  require 0 <= segment < roads.segments(), is_slow_at(roads, readings, segment)
  claim any it in queues { it.first <= segment <= it.last }

  prove is_queue(
    roads,
    readings,
    queue_start(roads, readings, segment),
    queue_end(roads, readings, segment),
  )
}

proof fn queue_keeps_to_ring(roads: Roads, readings: Readings, ring: Ring, first: Int, last: Int) {
  require roads.rings.has(ring), is_queue(roads, readings, first, last)
  claim (first < roads.ring_start(ring)) == (last < roads.ring_start(ring))
  claim (first < roads.ring_end(ring)) == (last < roads.ring_end(ring))

  ring_lies_between_breaks(roads, ring)
  break_is_not_bridged(roads, readings, roads.ring_start(ring))
  break_is_not_bridged(roads, readings, roads.ring_end(ring))
}

proof fn outermost_queues_have_slow_ends(
  roads: Roads,
  readings: Readings,
  queues: [Queue],
  ring: Ring,
  opening: Int,
  closing: Int,
) {
  require are_queues_in(queues, roads, readings, 0, roads.segments()), roads.rings.has(ring)
  require 0 <= opening <= closing < queues.size
  require every at, it in queues {
    (at < opening) == (it.first < roads.ring_start(ring))
      and (at <= closing) == (it.first < roads.ring_end(ring))
  }

  claim queues[opening].is_found(roads, readings) and queues[closing].is_found(roads, readings)
  claim queues[opening].first == first_slow(roads, readings, ring)
  claim queues[closing].last == last_slow(roads, readings, ring)

  prove are_in_order(queues)
  prove every it in queues {
    (it.first < roads.ring_start(ring)) == (it.last < roads.ring_start(ring))
      and (it.first < roads.ring_end(ring)) == (it.last < roads.ring_end(ring))
  } by {
    queue_keeps_to_ring(roads, readings, ring, it.first, it.last)
  }

  prove first_slow(roads, readings, ring) <= queues[opening].first

  slow_segment_has_queue(roads, readings, queues, first_slow(roads, readings, ring))
  slow_segment_has_queue(roads, readings, queues, last_slow(roads, readings, ring))
}

proof fn each_jam_starts_a_queue(roads: Roads, readings: Readings, queues: [Queue]) {
  require are_queues_in(queues, roads, readings, 0, roads.segments())
  claim every first in 0..roads.segments() {
    every last in 0..roads.segments() {
      if is_jam(roads, readings, first, last) {
        any it in queues { it.first == first }
      }
    }
  }
}

proof fn nearer_across(roads: Roads, ring: Ring, before: Int, later: Int, from: Int, to: Int) {
  require are_near_across(roads, ring, before, later)
  require before <= from < roads.ring_end(ring), roads.ring_start(ring) <= to <= later
  claim are_near_across(roads, ring, from, to)

  less_road_is_shorter(roads, roads.ring_start(ring) - 1, later, roads.ring_start(ring) - 1, to)
}

proof fn ring_ends_are_queue_ends(roads: Roads, readings: Readings, ring: Ring) {
  spec opening = first_slow(roads, readings, ring)
  spec closing = last_slow(roads, readings, ring)

  require roads.rings.has(ring), are_near_across(roads, ring, closing, opening)

  claim is_queue(roads, readings, opening, queue_end(roads, readings, opening))
  claim is_queue(roads, readings, queue_start(roads, readings, closing), closing)
  claim opening <= queue_start(roads, readings, closing)
  claim queue_end(roads, readings, opening) <= closing

  (a, z) = (first_slow(roads, readings, ring), last_slow(roads, readings, ring))
  queue_keeps_to_ring(
    roads,
    readings,
    ring,
    queue_start(roads, readings, a),
    queue_end(roads, readings, a),
  )
  queue_keeps_to_ring(
    roads,
    readings,
    ring,
    queue_start(roads, readings, z),
    queue_end(roads, readings, z),
  )
}

proof fn queues_share_no_stretch(roads: Roads, readings: Readings, last: Int, first: Int) {
  require 0 <= last < first < roads.segments(), not is_bridged(roads, readings, first)
  require is_slow_at(roads, readings, last), is_slow_at(roads, readings, first)
  claim roads.stretch_at(last) < roads.stretch_at(first)
}
