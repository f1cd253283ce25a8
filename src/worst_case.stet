// The most delay that a piece of road could have, going by its readings from `seen` on.
part of queues

// The plain version, for the segments from `start` up to `end`.
pub spec fn worst_case_of(
  roads: Roads,
  readings: Readings,
  seen: Moment,
  start: Int,
  end: Int,
) -> Int {
  opaque

  range_list(start, end).sum(segment => worst_seconds_at(roads, readings, seen, segment))
}

spec fn worst_seconds_at(roads: Roads, readings: Readings, seen: Moment, segment: Int) -> Int {
  readings.worst_at(segment, seen).plain_seconds(roads.metres_at(segment), roads.usual_at(segment))
}

pub fn worst_case(roads: Roads, readings: Readings, seen: Moment, start: Size, end: Size) -> Int {
  claim result == worst_case_of(roads, readings, seen, start, end)

  entries = readings.worst_in(start, end, seen)
  total(speeds.measure(roads.metres_in(start, end), roads.usual_in(start, end), entries))
}

// Whatever the readings that are missing, thin or stale would have shown, no part of the road has
// more delay than the worst case.
pub proof fn nothing_is_worse(
  roads: Roads,
  full: Readings,
  less: Readings,
  seen: Moment,
  first: Int,
  last: Int,
) {
  require is_part_of(roads, less, full), 0 <= first <= last < roads.segments()
  claim every start in 0..=first {
    every end in last + 1..=roads.segments() {
      delay_of(roads, full, first, last) <= worst_case_of(roads, less, seen, start, end)
    }
  } by {
    prove worst_case_of(roads, less, seen, first, last + 1)
      <= worst_case_of(roads, less, seen, start, end)
  }

  prove every it in 0..roads.segments() {
    seconds_at(roads, full, it) <= worst_seconds_at(roads, less, seen, it)
  } by {
    speeds.trusting_it_adds_delay(
      full.at(it),
      less.worst_at(it, seen),
      roads.metres_at(it),
      roads.usual_at(it),
    )
  }

  prove delay_of(roads, full, first, last) <= worst_case_of(roads, less, seen, first, last + 1)
}
