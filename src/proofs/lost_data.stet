// Why a jam that's found with some data lost lies inside one that's found with all of it.
part of queues

// The first segment of the piece of road that's bridged to this one.
spec fn queue_start(roads: Roads, readings: Readings, segment: Int) -> Int {
  require 0 <= segment < roads.segments(),
    is_slow_at(roads, readings, segment) or is_bridged(roads, readings, segment + 1)
  decreases segment
  claim 0 <= result <= segment
  claim is_slow_at(roads, readings, result) and not is_bridged(roads, readings, result)
  claim every cut in result + 1..segment + 1 { is_bridged(roads, readings, cut) }

  bridges_end_when_slow(roads, readings, segment)
  if is_bridged(roads, readings, segment) {
    queue_start(roads, readings, segment - 1)
  } else {
    segment
  }
}

spec fn queue_end(roads: Roads, readings: Readings, segment: Int) -> Int {
  require 0 <= segment < roads.segments(),
    is_slow_at(roads, readings, segment) or is_bridged(roads, readings, segment)
  decreases roads.segments() - segment
  claim segment <= result < roads.segments()
  claim is_slow_at(roads, readings, result) and not is_bridged(roads, readings, result + 1)
  claim every cut in segment + 1..result + 1 { is_bridged(roads, readings, cut) }

  bridges_end_when_slow(roads, readings, segment)
  if is_bridged(roads, readings, segment + 1) {
    queue_end(roads, readings, segment + 1)
  } else {
    segment
  }
}

proof fn bridges_end_when_slow(roads: Roads, readings: Readings, segment: Int) {
  require 0 <= segment < roads.segments()
  claim is_slow_at(roads, readings, segment)
    or is_bridged(roads, readings, segment) == is_bridged(roads, readings, segment + 1)
  claim not is_bridged(roads, readings, 0) and not is_bridged(roads, readings, roads.segments())
}

proof fn no_segment_gets_worse(roads: Roads, full: Readings, less: Readings) {
  require is_part_of(roads, less, full)
  claim every it in 0..roads.segments() {
    seconds_at(roads, less, it) <= seconds_at(roads, full, it)
      and (is_slow_at(roads, full, it) or not is_slow_at(roads, less, it))
  } by {
    speeds.less_data_adds_no_delay(
      full.at(it),
      less.at(it),
      roads.metres_at(it),
      roads.usual_at(it),
    )
  }
}

proof fn jam_is_real(roads: Roads, full: Readings, less: Readings, jam: Queue, all: [Queue]) {
  require is_part_of(roads, less, full), jam.is_right(roads, less)
  require has_all(all, roads, full), every it in all { it.is_right(roads, full) }
  claim any real in all {
    real.first <= jam.first and jam.last <= real.last and jam.seconds <= real.seconds
  }

  (first, last) = (Int(jam.first), Int(jam.last))
  unfold is_jam(roads, less, first, last)
  no_segment_gets_worse(roads, full, less)
  start = queue_start(roads, full, first)
  end = queue_end(roads, full, last)
  prove every cut in first + 1..last + 1 { is_bridged(roads, full, cut) } by {
    prove is_bridged(roads, less, cut)
    unfold is_bridged(roads, less, cut)
    unfold is_bridged(roads, full, cut)
  }

  prove delay_of(roads, less, first, last) <= delay_of(roads, full, first, last)
  prove delay_of(roads, full, first, last) <= delay_of(roads, full, start, end)
  prove is_jam(roads, full, start, end)
  prove any real in all { real.first == start and real.last == end }
}
