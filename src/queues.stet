// Joins slow segments into queues.
//
// Whether two slow segments join depends only on the road between them, and never on its readings.
// If gaps were bridged more readily than free-flowing road, losing a reading could make a jam.
import csv
import parallel
import ./roads { Roads }
import ./speeds { Readings }

// Slow segments join across this much road, and across any length inside one stretch, where a
// script couldn't tell them apart. So no two queues share a stretch.
const max_bridge_metres = 500

// A queue that costs this many seconds is a jam.
const jam_seconds = 120

// The stretches from `first` to `last`, inclusive.
pub data Span { first: Size, last: Size }

pub fn Span.of(stretch: Size) -> Span { Span { first: stretch, last: stretch } }

// The smallest span that covers both.
pub fn Span.with_span(self, other: Span) -> Span {
  Span { first: min(@first, other.first), last: max(@last, other.last) }
}

// It begins and ends with a slow segment, and its delay includes any segments between them.
pub data Queue { first: Size, last: Size, span: Span, seconds: Int }

// Returns the jams in the order of the roads file. No queue crosses a break in the road, so the
// parts between breaks are searched on all cores.
pub fn find_jams(roads: Roads, readings: Readings) -> List<Queue> {
  require readings.size() == roads.size()
  claim every jam in result { is_summed(jam, roads, readings) }
  tested claim every jam in result {
    readings.get(jam.first).is_slow(roads.usual_of(jam.first))
      and readings.get(jam.last).is_slow(roads.usual_of(jam.last))
  }

  breaks = roads.breaks()
  parallel
    .filled_by(breaks.size - 1, at => jams_in(roads, readings, breaks[at], breaks[at + 1]))
    .flatten()
}

spec fn is_summed(jam: Queue, roads: Roads, readings: Readings) -> Bool {
  jam.first <= jam.last < readings.size()
    and jam.seconds == seconds_in(roads, readings, jam.first, jam.last + 1).sum()
    and jam.seconds >= 120
}

fn jams_in(roads: Roads, readings: Readings, start: Size, end: Size) -> List<Queue> {
  require start <= end <= readings.size()
  claim every jam in result { is_summed(jam, roads, readings) }
  claim every jam in result {
    start <= jam.first <= jam.last < end
      and find_slow_in(roads, readings, start, end)[jam.first - start]
      and find_slow_in(roads, readings, start, end)[jam.last - start]
  }

  roads.prefetch(start, end)
  is_slow = find_slow_in(roads, readings, start, end)
  var jams = List<Queue>(), next = next_slow(is_slow, 0)
  while next is some(offset) {
    first = start + offset
    first_stretch = roads.stretch_of(first)
    var last = first, last_stretch = first_stretch, stretch_end = roads.end_of(first_stretch)
    loop {
      next = next_slow(is_slow, last - start + 1)
      segment = start + (next else break)
      if segment >= stretch_end {
        last_stretch = joined_stretch(roads, last, last_stretch, segment) else break
        stretch_end = roads.end_of(last_stretch)
      }

      last = segment
    }

    seconds = total(seconds_in(roads, readings, first, last + 1))
    span = Span { first: first_stretch, last: last_stretch }
    if seconds >= jam_seconds { jams.push(Queue { first, last, span, seconds }) }
  }

  jams
}

fn find_slow_in(roads: Roads, readings: Readings, start: Size, end: Size) -> List<Bool> {
  claim result.size == end - start

  speeds.find_slow(roads.usual_in(start, end), readings.entries_in(start, end))
}

// Few segments are in a queue, so only theirs are worked out.
fn seconds_in(roads: Roads, readings: Readings, start: Size, end: Size) -> List<u32> {
  speeds.measure(
    roads.metres_in(start, end),
    roads.usual_in(start, end),
    readings.entries_in(start, end),
  )
}

simd fn next_slow(is_slow: [Bool], from: Size) -> Size? {
  claim if result is some(at) { from <= at < is_slow.size and is_slow[at] }

  for at in from..is_slow.size {
    if is_slow[at] { return at }
  }

  none
}

simd fn total(seconds: [u32]) -> Int {
  claim result == seconds.sum()

  var sum = 0
  for each_segment in seconds { sum += each_segment }
  sum
}

// Returns the stretch of the slow segment `next`, if that joins a queue that ends at `last`, in an
// earlier stretch.
fn joined_stretch(roads: Roads, last: Size, last_stretch: Size, next: Size) -> Size? {
  var metres = 0
  for segment in last + 1..next {
    metres += roads.metres_of(segment)
    if metres > max_bridge_metres { return none }
  }

  next_stretch = roads.stretch_of(next)
  for stretch in last_stretch + 1..=next_stretch {
    if not roads.follows_on(stretch) { return none }
  }

  next_stretch
}

// `ids_of` returns the id of each segment.
pub fn to_csv<E>(roads: Roads, jams: [Queue], ids_of: fn([Size]) -> List<Int> fails E) -> Text {
  ids = ids_of(jams.flat_map(jam => [jam.first, jam.last]))
  var writer = csv.Writer.for_people(',', line_ending: :lf)
  writer.write_row(["road", "from", "to", "first_segment", "last_segment", "seconds"])
  for at, jam in jams {
    start = roads.place(jam.span.first)
    writer.write_row([
      start.road,
      start.from,
      roads.place(jam.span.last).to,
      "{ids[2 * at]}",
      "{ids[2 * at + 1]}",
      "{jam.seconds}",
    ])
  }

  writer.take_text()
}
