// Why a search that only looks at each slow segment and the next one finds the plain version's
// queues.
part of queues

// No segment from `start` up to `end` is slow.
spec fn has_nothing_slow(roads: Roads, readings: Readings, start: Int, end: Int) -> Bool {
  every segment in start..end { not is_slow_at(roads, readings, segment) }
}

proof fn less_road_is_shorter(roads: Roads, before: Int, later: Int, from: Int, to: Int) {
  require before <= from < to <= later
  claim metres_between(roads, from, to) <= metres_between(roads, before, later)
}

proof fn less_road_is_nearer(roads: Roads, before: Int, later: Int, from: Int, to: Int) {
  require 0 <= before <= from < to <= later < roads.segments()
  claim if are_near(roads, before, later) { are_near(roads, from, to) }

  stretches_are_in_order(roads, before, from)
  stretches_are_in_order(roads, from, to)
  stretches_are_in_order(roads, to, later)
}

proof fn break_is_not_bridged(roads: Roads, readings: Readings, cut: Int) {
  require roads.is_break(cut)
  claim not is_bridged(roads, readings, cut)

  prove every before in 0..cut {
    every later in cut..roads.segments() { not are_near(roads, before, later) }
  } by {
    less_road_is_nearer(roads, before, later, cut - 1, cut)
  }
}

// If two neighboring slow segments don't join, no others join across them.
proof fn neighbors_decide(roads: Roads, readings: Readings, last: Int, next: Int) {
  require 0 <= last < next < roads.segments(), has_nothing_slow(roads, readings, last + 1, next)
  require is_slow_at(roads, readings, last), is_slow_at(roads, readings, next)
  claim every cut in last + 1..next + 1 {
    is_bridged(roads, readings, cut) == are_near(roads, last, next)
  }

  claim roads.stretch_at(last) <= roads.stretch_at(next)
  claim if roads.stretch_at(last) == roads.stretch_at(next) { are_near(roads, last, next) }

  prove every before in 0..last + 1 {
    every later in next..roads.segments() {
      if are_near(roads, before, later) { are_near(roads, last, next) }
    }
  } by {
    less_road_is_nearer(roads, before, later, last, next)
  }
}

proof fn queue_comes_next(
  roads: Roads,
  readings: Readings,
  queues: [Queue],
  start: Int,
  done: Int,
  queue: Queue,
) {
  require start <= done <= queue.first, has_nothing_slow(roads, readings, done, queue.first)
  require are_queues_in(queues, roads, readings, start, done)
  require queue.is_found(roads, readings)
  claim are_queues_in(queues + [queue], roads, readings, start, queue.last + 1)
}

proof fn queues_join(
  roads: Roads,
  readings: Readings,
  a: [Queue],
  b: [Queue],
  start: Int,
  middle: Int,
  end: Int,
) {
  require start <= middle <= end
  require are_queues_in(a, roads, readings, start, middle),
    are_queues_in(b, roads, readings, middle, end)
  claim are_queues_in(a + b, roads, readings, start, end)
}

proof fn parts_add_up(
  roads: Roads,
  readings: Readings,
  breaks: [Size],
  parts: [List<Queue>],
  count: Int,
) {
  require 0 <= count <= parts.size, breaks.size == parts.size + 1, breaks[0] == 0
  require every at in 0..parts.size {
    breaks[at] <= breaks[at + 1]
      and are_queues_in(parts[at], roads, readings, breaks[at], breaks[at + 1])
  }

  decreases count
  claim are_queues_in(parts[..count].flat_map(it => it), roads, readings, 0, breaks[count])

  if count > 0 {
    parts_add_up(roads, readings, breaks, parts, count - 1)
    queues_join(
      roads,
      readings,
      parts[..count - 1].flat_map(it => it),
      parts[count - 1],
      0,
      breaks[count - 1],
      breaks[count],
    )
  }
}

proof fn ends_are_slow(roads: Roads, readings: Readings, jam: Queue) {
  require jam.is_right(roads, readings)
  claim jam.first < roads.segments() and jam.last < roads.segments()
  claim readings.at(jam.first).plain_is_slow(roads.usual_at(jam.first))
  claim readings.at(jam.last).plain_is_slow(roads.usual_at(jam.last))
}
