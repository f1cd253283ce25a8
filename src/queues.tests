import sim
import ./fixtures { any_roads, sketch, with_any_readings, with_data_lost }
import ./plain { Jam, Segment }

fn jams_on(segments: [Segment]) -> List<Jam> {
  (roads, feed) = fixtures.parse_both(segments)
  jams = find_jams(roads, feed.readings)
  for jam in jams {
    (first, last) = (roads.stretch_of(jam.first), roads.stretch_of(jam.last))
    ring = if jam.last < jam.first { roads.ring_of(first) } else { none }
    expect jam.span == Span { first, last, ring }
  }

  jams.map(jam => Jam { first: jam.first, last: jam.last, seconds: jam.seconds })
}

fn sketched_jams(picture: Str) -> Text {
  jams_on(sketch(picture)).map(jam => "{jam.first}-{jam.last}: {jam.seconds}").join(", ")
}

test sketched_jams {
  "... ???" => ""
  ".s."     => ""
  ".ss."    => "1-2: 120"
  "s....s"  => "0-5: 120"
  "s. S"    => "0-2: 400"
  "s ? S"   => "0-2: 400"
  "s. .s"   => ""
  "s? ?s"   => ""
  "S/S"     => "0-0: 340, 1-1: 340"
}

test "a queue runs on past a ring's first row, unless it goes all the way round" {
  expect sketched_jams("s .. s@") == "3-0: 120"
  expect sketched_jams("?s .. s@") == "4-1: 120"
  expect sketched_jams(".s .. s.@") == ""
  expect sketched_jams("S .. S .. S@/S") == "3-3: 340, 6-0: 680, 7-7: 340"
  expect sketched_jams("S .. S") == "0-0: 340, 3-3: 340"
  expect sketched_jams(". S S@") == "1-2: 680"
  expect sketched_jams("S..S@") == "0-3: 680"
}

type Count = Int where 1 <= it <= 80

test "the jams and their seconds are the plain version's" (size: Count) {
  segments = with_any_readings(any_roads(size))
  expect jams_on(segments) == plain.jams(segments)
}

fn expect_no_jam_from_lost_data(segments: [Segment]) {
  real = jams_on(segments)
  for jam in jams_on(with_data_lost(segments)) {
    members = Set.of(plain.path(segments, jam.first, jam.last))
    expect real.any(it => {
      // One that goes all the way round has the whole ring, though it's cut at the first row.
      most = if plain.goes_round(segments, it) { plain.whole_road(segments, it) } else { it }
      Set.of(plain.path(segments, most.first, most.last)).has_all(members)
        and jam.seconds <= most.seconds
    })
  }
}

test "losing data never makes a jam, or makes one longer or slower" (size: Count) {
  expect_no_jam_from_lost_data(with_any_readings(any_roads(size)))
}

// Each segment is a stretch of 300 m, which usually takes 36 seconds.
fn small_ring(speeds: [Int]) -> List<Segment> {
  List.filled_by(speeds.size, at => {
    (from, to) = ("P{at}", "P{(at + 1) % speeds.size}")
    Segment { road: "Ring", from, to, metres: 300, usual: 30, kmh: speeds[at], vehicles: 9 }
  })
}

test "nor does it on a ring whose queue is only just a jam" (_run: u8) {
  segments = small_ring(List.filled_by(3 + Sim.below(5), _ => 19 + Sim.below(4)))
  expect jams_on(segments) == plain.jams(segments)
  expect_no_jam_from_lost_data(segments)
}

test "a queue all round a ring counts the road at the first row, if that makes it a jam" {
  expect jams_on(small_ring([21, 19, 21, 19, 19, 21, 20]))
    == [Jam { first: 1, last: 6, seconds: 126 }]
  expect jams_on(small_ring([21, 19, 21, 19, 19, 19, 19]))
    == [Jam { first: 1, last: 6, seconds: 120 }]
}

test "a road that's as slow as usual has no jam" (size: Count) {
  segments = with_any_readings(any_roads(size))
  expect jams_on(segments.map(it => Segment { ..it, usual: max(it.kmh, 1) })).is_empty()
}

fn worst_case_for(segments: [Segment], since: Duration) -> Int {
  (roads, feed) = fixtures.parse_both(segments)
  all = Span { first: 0, last: roads.stretch_count() - 1 }
  worst_case(roads, feed.readings, fixtures.eight_o_clock() - since, all)
}

// A kilometre that usually takes 36 seconds.
fn worst_kilometre(kmh: Int, vehicles: Int, age: Int, since: Duration) -> Int {
  worst_case_for(
    [Segment { ..sketch(".")[0], metres: 1000, usual: 100, kmh, vehicles, age }],
    since,
  )
}

test worst_kilometre {
  130, 5, 0, 1h        => 0
  20, 5, 0, 1h         => 144
  20, 3, 0, 1h         => 144
  20, 5, 600, 1h       => 144  // This has just half of full trust.
  20, 5, 601, 1h       => 1164
  100, 2, 0, 1h        => 1164
  100, 0, 0, 1h        => 1164
  100, 5, 60, 1m       => 0
  100, 5, 60, 1m - 1ms => 1164
}

test "losing data never lowers the worst case, which is never below the real delay" (size: Count) {
  real = with_any_readings(any_roads(size))
  since = each(0s, 500s, 1h)
  expect real.sum(it => it.extra_seconds()) <= worst_case_for(real, since)
  expect worst_case_for(real, since) <= worst_case_for(with_data_lost(real), since)
}
