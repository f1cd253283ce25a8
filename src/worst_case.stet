// The most delay that a piece of road could have, going by its readings from `seen` on.
part of queues

// The plain version, for the segments from `start` up to `end`.
pub spec fn worst_case_of(
  roads: Roads,
  readings: Readings,
  seen: Moment,
  start: Int,
  end: Int,
) -> Int {
  opaque

  range_list(start, end).sum(segment => worst_seconds_at(roads, readings, seen, segment))
}

spec fn worst_seconds_at(roads: Roads, readings: Readings, seen: Moment, segment: Int) -> Int {
  readings.worst_at(segment, seen).plain_seconds(roads.metres_at(segment), roads.usual_at(segment))
}

pub fn worst_case(roads: Roads, readings: Readings, seen: Moment, start: Size, end: Size) -> Int {
  claim result == worst_case_of(roads, readings, seen, start, end)

  entries = readings.worst_in(start, end, seen)
  total(speeds.measure(roads.metres_in(start, end), roads.usual_in(start, end), entries))
}
