import ./fixtures { any_roads, sketch, with_any_readings, with_data_lost }
import ./plain { Jam, Segment }

fn jams_on(segments: [Segment]) -> List<Jam> {
  (roads, feed) = fixtures.parse_both(segments)
  jams = find_jams(roads, feed.readings)
  for jam in jams {
    expect jam.span == Span { first: roads.stretch_of(jam.first), last: roads.stretch_of(jam.last) }
  }

  jams.map(jam => Jam { first: jam.first, last: jam.last, seconds: jam.seconds })
}

fn sketched_jams(picture: Str) -> Text {
  jams_on(sketch(picture)).map(jam => "{jam.first}-{jam.last}: {jam.seconds}").join(", ")
}

test sketched_jams {
  "... ???" => ""
  ".s."     => ""
  ".ss."    => "1-2: 120"
  "s....s"  => "0-5: 120"
  "s. S"    => "0-2: 400"
  "s ? S"   => "0-2: 400"
  "s. .s"   => ""
  "s? ?s"   => ""
  "S/S"     => "0-0: 340, 1-1: 340"
}

type Count = Int where 1 <= it <= 80

test "the jams and their seconds are the plain version's" (size: Count) {
  segments = with_any_readings(any_roads(size))
  expect jams_on(segments) == plain.jams(segments)
}

test "losing data never makes a jam, or makes one longer or slower" (size: Count) {
  segments = with_any_readings(any_roads(size))
  real = jams_on(segments)
  for jam in jams_on(with_data_lost(segments)) {
    expect real.any(
      it => it.first <= jam.first and jam.last <= it.last and jam.seconds <= it.seconds
    )
  }
}

test "a road that's as slow as usual has no jam" (size: Count) {
  segments = with_any_readings(any_roads(size))
  expect jams_on(segments.map(it => Segment { ..it, usual: max(it.kmh, 1) })).is_empty()
}
