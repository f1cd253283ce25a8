// The plain version that the tests compare the program with. It follows README.md's words, one
// segment at a time and in exact fractions, and calls none of the program's code.

pub data Segment {
  metres: Int,
  usual: Int,
  kmh: Int = 0,
  vehicles: Int = 0,
  age: Int = 0,
  is_closed: Bool = false,
  road: Text = "",
  from: Text = "",
  to: Text = "",
}

// In 3,000ths.
fn Segment.trust(self) -> Int {
  if @is_closed { return 0 }
  by_count = if @vehicles >= 5 { 5 } else { @vehicles }
  by_age = if @age <= 300 { 600 } else if @age >= 900 { 0 } else { 900 - @age }
  by_count * by_age
}

// In 3,000ths of a km/h.
fn Segment.believed_speed(self) -> Int {
  seen = min(max(@kmh, 3), @usual)
  if @trust() >= 1500 { return 3000 * seen }
  @trust() * seen + (3000 - @trust()) * @usual
}

pub fn Segment.is_slow(self) -> Bool { @believed_speed() <= 2000 * @usual }

pub fn Segment.extra_seconds(self) -> Int {
  // A metre takes 36 / (10 * km/h) seconds. Both times are put over one denominator.
  denominator = 10 * @believed_speed() * @usual
  now = 36 * @metres * 3000 * @usual
  usually = 36 * @metres * @believed_speed()
  extra = now - usually
  extra / denominator + Int(2 * (extra % denominator) >= denominator)
}

fn is_same_stretch(a: Segment, b: Segment) -> Bool {
  (a.road, a.from, a.to) == (b.road, b.from, b.to)
}

fn leads_into(a: Segment, b: Segment) -> Bool {
  is_same_stretch(a, b) or (a.road == b.road and a.to == b.from)
}

// The first and last segments of the unbroken road that has this one.
pub fn road_around(segments: [Segment], at: Int) -> (Int, Int) {
  var first = at, last = at
  while first > 0 and leads_into(segments[first - 1], segments[first]) { first -= 1 }
  while last + 1 < segments.size and leads_into(segments[last], segments[last + 1]) { last += 1 }
  (first, last)
}

// Whether the slow segments at the two ends of this piece of road are in one queue.
fn are_joined(piece: [Segment]) -> Bool {
  if piece.all(segment => is_same_stretch(segment, piece[0])) { return true }
  for at in 1..piece.size {
    if not leads_into(piece[at - 1], piece[at]) { return false }
  }

  piece[1..piece.size - 1].sum(segment => segment.metres) <= 500
}

// On a ring, `last` may be before `first`.
pub data Jam { first: Int, last: Int, seconds: Int }

// The positions from one segment to another, in driving order.
pub fn path(segments: [Segment], first: Int, last: Int) -> List<Int> {
  (start, end) = road_around(segments, first)
  var found: List<Int> = [first], at = first
  while at != last {
    at = if at == end { start } else { at + 1 }
    found.push(at)
  }

  found
}

// Whether the slow segments are on a ring, and in one queue by way of its first row.
fn are_joined_across(segments: [Segment], before: Int, later: Int) -> Bool {
  (start, end) = road_around(segments, before)
  start <= later < before
    and segments[start].from == segments[end].to
    and (segments[before + 1..end + 1] + segments[start..later]).sum(it => it.metres) <= 500
}

// Whether its ends are in different stretches of a ring, and join up behind it.
pub fn goes_round(segments: [Segment], queue: Jam) -> Bool {
  not is_same_stretch(segments[queue.first], segments[queue.last])
    and are_joined_across(segments, queue.last, queue.first)
}

pub fn whole_road(segments: [Segment], queue: Jam) -> Jam {
  (first, last) = road_around(segments, queue.first)
  Jam { first, last, seconds: segments[first..last + 1].sum(it => it.extra_seconds()) }
}

pub fn jams(segments: [Segment]) -> List<Jam> {
  var queues = List<Jam>()
  for at, segment in segments {
    if not segment.is_slow() { continue }
    if edit queues.last() is some(queue) and are_joined(segments[queue.last..at + 1]) {
      queue.last = at
    } else {
      queues.push(Jam { first: at, last: at, seconds: 0 })
    }
  }

  var whole = List<Jam>()
  for queue in queues {
    if whole.find_where(it => are_joined_across(segments, queue.last, it.first)) is some(at) {
      opening = whole.remove(at)
      whole.push(Jam { ..queue, last: opening.last })
    } else {
      whole.push(queue)
    }
  }

  for edit queue in whole {
    queue.seconds = path(segments, queue.first, queue.last).sum(at => segments[at].extra_seconds())
    if queue.seconds < 120 and goes_round(segments, queue) {
      queue.seconds = whole_road(segments, queue).seconds
    }
  }

  whole.filter(queue => queue.seconds >= 120)
}
