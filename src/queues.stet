// Joins slow segments into queues.
//
// Whether two slow segments join depends only on the road between them, and never on its readings.
// If gaps were bridged more readily than free-flowing road, losing a reading could make a jam.
part ring_queues
part hidden_queues
part worst_case
part proofs/queues
part proofs/ring_queues
part proofs/lost_data
part proofs/hidden_queues

import csv
import parallel
import ./roads { Roads, ring_lies_between_breaks, stretches_are_in_order }
import ./spans { Ring, Span }
import ./speeds { Readings }

// Slow segments join across this much road, and across any length inside one stretch, where a
// script couldn't tell them apart. So no two queues share a stretch.
const max_bridge_metres = 500

// A queue that costs this many seconds is a jam.
const jam_seconds = 120

// It begins and ends with a slow segment, and its delay includes any segments between them. If it
// runs on past a ring's first row, `last` is before `first`.
pub data Queue { first: Size, last: Size, span: Span, seconds: Int }

// The plain version, in README.md's words. A queue begins and ends with a slow segment, is bridged
// all the way along, and isn't bridged to anything before or after it. This takes the rows in the
// file's order, and `is_whole_queue` allows for rings.
spec fn is_queue(roads: Roads, readings: Readings, first: Int, last: Int) -> Bool {
  0 <= first <= last < roads.segments()
    and is_slow_at(roads, readings, first)
    and is_slow_at(roads, readings, last)
    and (every cut in first + 1..last + 1 { is_bridged(roads, readings, cut) })
    and not is_bridged(roads, readings, first)
    and not is_bridged(roads, readings, last + 1)
}

pub spec fn is_slow_at(roads: Roads, readings: Readings, segment: Int) -> Bool {
  opaque

  readings.at(segment).plain_is_slow(roads.usual_at(segment))
}

// Whether some slow segment before `cut` joins one at or after it.
spec fn is_bridged(roads: Roads, readings: Readings, cut: Int) -> Bool {
  opaque

  any before in 0..cut {
    any later in cut..roads.segments() {
      is_slow_at(roads, readings, before)
        and is_slow_at(roads, readings, later)
        and are_near(roads, before, later)
    }
  }
}

// They're in one stretch, or at most 500 m apart on an unbroken road.
spec fn are_near(roads: Roads, before: Int, later: Int) -> Bool {
  opaque

  roads.stretch_at(before) == roads.stretch_at(later)
    or (metres_between(roads, before, later) <= 500
      and every stretch in roads.stretch_at(before) + 1..roads.stretch_at(later) + 1 {
        roads.follows_at(stretch)
      })
}

spec fn metres_between(roads: Roads, before: Int, later: Int) -> Int {
  range_list(before + 1, later).sum(segment => Int(roads.metres_at(segment)))
}

pub spec fn delay_of(roads: Roads, readings: Readings, first: Int, last: Int) -> Int {
  opaque

  range_list(first, last + 1).sum(segment => seconds_at(roads, readings, segment))
}

spec fn seconds_at(roads: Roads, readings: Readings, segment: Int) -> Int {
  readings.at(segment).plain_seconds(roads.metres_at(segment), roads.usual_at(segment))
}

pub spec fn is_jam(roads: Roads, readings: Readings, first: Int, last: Int) -> Bool {
  opaque

  is_whole_queue(roads, readings, first, last) and whole_delay(roads, readings, first, last) >= 120
}

pub spec fn Queue.is_right(self, roads: Roads, readings: Readings) -> Bool {
  is_jam(roads, readings, @first, @last) and @is_measured(roads, readings)
}

spec fn Queue.is_measured(self, roads: Roads, readings: Readings) -> Bool {
  @seconds == whole_delay(roads, readings, @first, @last)
    and @span.first == roads.stretch_at(@first)
    and @span.last == roads.stretch_at(@last)
    and @span.ring == if @first <= @last { none } else { roads.ring_at(@span.first) }
}

pub spec fn has_all(jams: [Queue], roads: Roads, readings: Readings) -> Bool {
  every first in 0..roads.segments() { has_jam_from(jams, roads, readings, first) }
}

spec fn has_jam_from(jams: [Queue], roads: Roads, readings: Readings, first: Int) -> Bool {
  every last in 0..roads.segments() {
    if is_jam(roads, readings, first, last) {
      any jam in jams { jam.first == first and jam.last == last }
    }
  }
}

spec fn are_in_order(queues: [Queue]) -> Bool {
  every later in 0..queues.size {
    every at in 0..later { max(queues[at].first, queues[at].last) < queues[later].first }
  }
}

// No queue crosses a break in the road, so the parts between breaks are searched on all cores.
pub fn find_jams(roads: Roads, readings: Readings) -> List<Queue> {
  require readings.size() == roads.size()

  // These are exactly the plain version's jams, each once and in the order of the roads file.
  claim every jam in result { jam.is_right(roads, readings) }
  claim has_all(result, roads, readings)
  claim are_in_order(result)

  claim every jam in result {
    jam.first < readings.size()
      and jam.last < readings.size()
      and readings.get(jam.first).is_slow(roads.usual_of(jam.first))
      and readings.get(jam.last).is_slow(roads.usual_of(jam.last))
  } by {
    ends_are_slow(roads, readings, jam)
  }

  breaks = roads.breaks()
  parts = parallel.filled_by(breaks.size - 1, at => {
    queues_in(roads, readings, breaks[at], breaks[at + 1])
  })

  proof parts_add_up(roads, readings, breaks, parts, parts.size)
  found = parts.flatten()
  pick_jams(roads, readings, found)
}

fn pick_jams(roads: Roads, readings: Readings, queues: [Queue]) -> List<Queue> {
  proved require are_queues_in(queues, roads, readings, 0, roads.segments())
  claim every jam in result { jam.is_right(roads, readings) }
  claim has_all(result, roads, readings)
  claim are_in_order(result)

  whole = parallel.filled_by(queues.size, at => whole_queue(roads, readings, queues, at))
  prove are_in_order(queues) and every it in queues { it.first <= it.last }
  var jams = List<Queue>()
  for at, queue in whole {
    invariant every jam in jams { jam.is_right(roads, readings) }
    invariant are_in_order(jams)
    invariant at == queues.size or every jam in jams { max(jam.first, jam.last) < queues[at].first }
    invariant every done in 0..at { has_jam_from(jams, roads, readings, queues[done].first) }

    prove is_whole_of(queue, queues[at], roads, readings)
    if queue is some(it) and it.seconds >= jam_seconds { jams.push(it) }
  }

  proof each_jam_starts_a_queue(roads, readings, queues)
  jams
}

// However slow it is, a road has no jam if each segment has a gap or its usual speed.
pub proof fn usual_roads_have_no_jams(roads: Roads, readings: Readings) {
  require readings.size() == roads.size()
  require every segment in 0..roads.segments() {
    readings.at(segment).plain_trust() == 0 or readings.at(segment).kmh >= roads.usual_at(segment)
  }

  claim find_jams(roads, readings).is_empty()

  if find_jams(roads, readings).first() is some(jam) { ends_are_slow(roads, readings, jam) }
}

// If readings go missing, or get thinner or older, each jam that's found is part of one that would
// have been found anyway, and has no more delay.
pub proof fn losing_data_makes_no_jam(roads: Roads, full: Readings, less: Readings) {
  require full.size() == roads.size(), less.size() == roads.size()
  require is_part_of(roads, less, full)
  claim if find_jams(roads, less) returns found and find_jams(roads, full) returns all {
    every jam in found {
      any real in all { jam.lies_in(roads, full, real.first, real.last) }
    }
  }

  if find_jams(roads, less) returns found and find_jams(roads, full) returns all {
    prove every jam in found {
      any real in all { jam.lies_in(roads, full, real.first, real.last) }
    } by {
      jam_is_real(roads, full, less, jam, all)
    }
  }
}

// The queue between these segments has each of this one's, and at least its delay. One that goes
// all the way round has the whole ring, though it's cut at the first row.
spec fn Queue.lies_in(self, roads: Roads, readings: Readings, first: Int, last: Int) -> Bool {
  opaque

  if joined_ring(roads, readings, first) is some(ring)
      and goes_round(roads, readings, ring, first, last) {
    return ring.has(@span.first) and @seconds <= ring_delay(roads, readings, ring)
  }

  @seconds <= whole_delay(roads, readings, first, last) and every it in 0..roads.segments() {
    not is_on_way(roads, @first, @last, it) or is_on_way(roads, first, last, it)
  }
}

// Whether drivers pass the segment on their way from `first` to `last`, inclusive.
spec fn is_on_way(roads: Roads, first: Int, last: Int, segment: Int) -> Bool {
  if first <= last { return first <= segment <= last }
  roads.ring_at(roads.stretch_at(first)) is some(ring)
    and (first <= segment < roads.ring_end(ring) or roads.ring_start(ring) <= segment <= last)
}

pub spec fn is_part_of(roads: Roads, less: Readings, full: Readings) -> Bool {
  every segment in 0..roads.segments() { less.at(segment).is_part_of(full.at(segment)) }
}

// They're exactly the queues that begin from `start` up to `end`, with no ring joined up.
spec fn are_queues_in(
  queues: [Queue],
  roads: Roads,
  readings: Readings,
  start: Int,
  end: Int,
) -> Bool {
  opaque

  (every it in queues {
    it.is_found(roads, readings) and start <= it.first and it.last < end
  })
    and are_in_order(queues)
    and every first in start..end {
      every last in first..roads.segments() {
        if is_queue(roads, readings, first, last) {
          any it in queues { it.first == first and it.last == last }
        }
      }
    }
}

spec fn Queue.is_found(self, roads: Roads, readings: Readings) -> Bool {
  is_queue(roads, readings, @first, @last)
    and @seconds == delay_of(roads, readings, @first, @last)
    and @span.first == roads.stretch_at(@first)
    and @span.last == roads.stretch_at(@last)
    and @span.ring is none
}

fn queues_in(roads: Roads, readings: Readings, start: Size, end: Size) -> List<Queue> {
  require start <= end <= readings.size(), readings.size() == roads.size()
  proved require roads.is_break(start), roads.is_break(end)
  claim are_queues_in(result, roads, readings, start, end)

  roads.prefetch(start, end)
  is_slow = find_slow_in(roads, readings, start, end)
  var queues = List<Queue>(), next = next_slow(is_slow, 0)
  spec var done = Int(start)
  proof break_is_not_bridged(roads, readings, end)
  while next is some(offset) {
    // Every queue before `done` has been found, and nothing is slow from there to the next queue.
    invariant start <= done <= start + (next else is_slow.size) <= end
    invariant if next is some(it) {
      it < is_slow.size and is_slow_at(roads, readings, start + it)
    }

    invariant has_nothing_slow(roads, readings, done, start + (next else is_slow.size))
    invariant are_queues_in(queues, roads, readings, start, done)
      and not is_bridged(roads, readings, done)

    first = start + offset
    first_stretch = roads.stretch_of(first)
    var last = first, last_stretch = first_stretch, stretch_end = roads.end_of(first_stretch)
    loop {
      // So far it's a queue, except that it may go further.
      invariant every cut in first + 1..last + 1 { is_bridged(roads, readings, cut) }
      invariant first <= last < end and is_slow_at(roads, readings, last)
      invariant last_stretch == roads.stretch_at(last)
      invariant every it in 0..roads.segments() {
        (it < stretch_end) == (roads.stretch_at(it) <= last_stretch)
      }

      next = next_slow(is_slow, last - start + 1)
      segment = start + (next else break)
      proof neighbors_decide(roads, readings, last, segment)
      if segment >= stretch_end {
        last_stretch = joined_stretch(roads, last, last_stretch, segment) else break
        stretch_end = roads.end_of(last_stretch)
      }

      last = segment
    }

    seconds = total(seconds_in(roads, readings, first, last + 1))
    span = Span { first: first_stretch, last: last_stretch }
    queue = Queue { first, last, span, seconds }
    proof queue_comes_next(roads, readings, queues, start, done, queue)
    spec done = last + 1
    queues.push(queue)
  }

  queues
}

fn find_slow_in(roads: Roads, readings: Readings, start: Size, end: Size) -> List<Bool> {
  claim result.size == end - start
  claim every segment in start..end {
    result[segment - start] == is_slow_at(roads, readings, segment)
  }

  speeds.find_slow(roads.usual_in(start, end), readings.entries_in(start, end))
}

// Few segments are in a queue, so only theirs are worked out.
fn seconds_in(roads: Roads, readings: Readings, start: Size, end: Size) -> List<u32> {
  claim result.size == end - start
  claim every at, it in result { it == seconds_at(roads, readings, start + at) }
  claim result.sum() == delay_of(roads, readings, start, end - 1)

  speeds.measure(
    roads.metres_in(start, end),
    roads.usual_in(start, end),
    readings.entries_in(start, end),
  )
}

simd fn next_slow(is_slow: [Bool], from: Size) -> Size? {
  claim if result is some(at) { from <= at < is_slow.size and is_slow[at] }
  claim every at in from..(result else is_slow.size) { not is_slow[at] }

  for at in from..is_slow.size {
    if is_slow[at] { return at }
  }

  none
}

simd fn total(seconds: [u32]) -> Int {
  claim result == seconds.sum()

  var sum = 0
  for each_segment in seconds { sum += each_segment }
  sum
}

// Returns the stretch of the slow segment `next`, if that joins a queue that ends at `last`, in an
// earlier stretch.
fn joined_stretch(roads: Roads, last: Size, last_stretch: Size, next: Size) -> Size? {
  proved require last < next < roads.segments()
  proved require last_stretch == roads.stretch_at(last), last_stretch < roads.stretch_at(next)
  claim (result is not none) == are_near(roads, last, next)
  claim if result is some(stretch) { stretch == roads.stretch_at(next) }

  if bridge_metres(roads, last + 1, next) is none { return none }
  next_stretch = roads.stretch_of(next)
  for stretch in last_stretch + 1..=next_stretch {
    if not roads.follows_on(stretch) { return none }
  }

  next_stretch
}

// Returns the length of the segments from `start` up to `end`, unless it's too long to bridge.
fn bridge_metres(roads: Roads, start: Size, end: Size) -> Int? {
  proved require start <= end
  claim (result is none) == (metres_between(roads, start - 1, end) > 500)
  claim if result is some(it) { it == metres_between(roads, start - 1, end) }

  var metres = 0
  for segment in start..end {
    invariant metres == metres_between(roads, start - 1, segment) and metres <= 500

    metres += roads.metres_of(segment)
    if metres > max_bridge_metres { return none }
  }

  metres
}

// `ids_of` returns the id of each segment.
pub fn to_csv<E>(roads: Roads, jams: [Queue], ids_of: fn([Size]) -> List<Int> fails E) -> Text {
  ids = ids_of(jams.flat_map(jam => [jam.first, jam.last]))
  var writer = csv.Writer.for_people(',', line_ending: :lf)
  writer.write_row(["road", "from", "to", "first_segment", "last_segment", "seconds"])
  for at, jam in jams {
    start = roads.place(jam.span.first)
    writer.write_row([
      start.road,
      start.from,
      roads.place(jam.span.last).to,
      "{ids[2 * at]}",
      "{ids[2 * at + 1]}",
      "{jam.seconds}",
    ])
  }

  writer.take_text()
}
