import ./fixtures { parse_roads }
import ./plain
import ./rows

const header = "segment,road,from,to,metres,usual\n"

test "segments are gathered into stretches, which follow on only where the road does" {
  listed = fixtures.parse_listing(
    """
      segment,road,from,to,metres,usual
      70,A1,Ash,Birch,400,90
      12,A1,Ash,Birch,65535,255
      13,A1,Birch,Cedar,1,1
      14,A1,Elm,Fir,300,50
      0,B2,Fir,Gorse,300,50
      """,
    section_size: each(1..=5),
  )
  roads = Roads.of(listed.sections)
  expect roads.metres_in(0, 5) == [400, 65_535, 1, 300, 300]
  expect roads.usual_in(0, 5) == [90, 255, 1, 50, 50]
  expect List.filled_by(4, stretch => roads.follows_on(stretch)) == [false, true, false, false]
  expect List.filled_by(5, segment => Int(roads.stretch_of(segment))) == [0, 0, 1, 2, 3]
  expect List.filled_by(4, stretch => Int(roads.end_of(stretch))) == [2, 3, 4, 5]
  index = listed.index
  expect index.find(70) == 0 and index.find(0) == 4 and index.find(15) is none
  for id in 0..=70 {
    for guess in 0..=5 { expect index.find_near(id, guess) == index.ids.find(id) }
  }
}

type Count = Int where 1 <= it <= 40

test "the roads are what the rows say, wherever the sections end" (size: Count, part: Count) {
  segments = fixtures.any_roads(size)
  roads = Roads.of(fixtures.parse_listing(fixtures.roads_text(segments), none, part).sections)
  var stretch = -1
  for at, it in segments {
    before = segments.get(at - 1) else plain.Segment { metres: 0, usual: 0 }
    follows_on = it.road == before.road and it.from == before.to
    if (it.road, it.from, it.to) != (before.road, before.from, before.to) {
      stretch += 1
      expect roads.start_of(stretch) == at and roads.follows_on(stretch) == follows_on
      expect roads.place(stretch) == Place { road: it.road, from: it.from, to: it.to }
    }

    expect roads.stretch_of(at) == stretch
    expect roads.metres_of(at) == it.metres and roads.usual_of(at) == it.usual
    expect roads.metres_in(at / 2, at) == segments[at / 2..at].map(part_of => u16(part_of.metres))
    if roads.breaks().has(at) { expect roads.start_of(stretch) == at and not follows_on }
  }

  expect roads.stretch_count() == stretch + 1 and roads.size() == size
}

test "a ring is an unbroken road that ends where it starts, wherever the sections end" (
  size: Count,
  part: Count,
) {
  segments = fixtures.any_roads(size)
  roads = Roads.of(fixtures.parse_listing(fixtures.roads_text(segments), none, part).sections)
  for at in 0..segments.size {
    (start, end) = plain.road_around(segments, at)
    (first, last) = (roads.stretch_of(start), roads.stretch_of(end))
    is_ring = first < last and segments[start].from == segments[end].to
    expect roads.ring_of(roads.stretch_of(at)) == if is_ring { Ring { first, last } } else { none }
  }
}

test "a road that only passes its first place again is no ring" {
  rows_text = "1,A1,Ash,Birch,400,90\n2,A1,Birch,Ash,400,90\n"
  expect parse_roads(header + rows_text).ring_of(0) == Ring { first: 0, last: 1 }
  expect parse_roads(header + rows_text + "3,A1,Ash,Elm,400,90").rings.is_empty()
}

test "the usual speed can be chosen from several" {
  text = "segment,road,from,to,metres,eight,noon\n1,A1,Ash,Birch,400,20,80"
  expect parse_roads(text, "eight").usual_in(0, 1) == [20]
  expect parse_roads(text, "noon").usual_in(0, 1) == [80]
  expect parse_roads(text, each(none, some("metres"))) fails rows.BadLine {
    problem: "--usual has to be one of: eight, noon",
    ..,
  }
}

fn refusal(text: [u8]) -> Text {
  _ = parse_roads(text) catch e { return "{e.line}: {e.problem}" }
  "accepted"
}

fn row_refusal(row: [u8]) -> Text { refusal(concat([header, "1,A1,Ash,Birch,400,90\n", row])) }

test refusal {
  ""                                => "1: the file has no segments"
  header                            => "1: the file has no segments"
  "segment,road,from,to,metres"     => "1: the header has to be segment,road,from,to,metres and then the usual speeds"
  "segment,road,from,to,metres,a,a" => "1: two columns have the same name"
}

test "a stretch that comes back is refused, unless an earlier line has a mistake" {
  (other, back) = ("A1,Birch,Elm,400,90", "A1,Ash,Birch,400,90")
  expect row_refusal("2,{other}\n3,{back}\n3,{back}\n4")
    == "4: the rows for A1 between Ash and Birch have to be next to each other"
  expect row_refusal("1,{other}\n3,{back}") == "3: segment 1 is listed twice"
  expect row_refusal("2,{other}\n1,{back}") == "4: segment 1 is listed twice"
}

test row_refusal {
  "1,A1,Ash,Birch,400,90"                     => "3: segment 1 is listed twice"
  "2,A1,Ash,Birch,400"                        => "3: expected 6 cells, but found 5"
  "-2,A1,Ash,Birch,400,90"                    => "3: segment has to be a whole number from 0 to 9223372036854775807"
  "2,A1,Ash,Birch,0,90"                       => "3: metres has to be a whole number from 1 to 65535"
  "2,A1,Ash,Birch,65536,90"                   => "3: metres has to be a whole number from 1 to 65535"
  "2,A1,Ash,Birch,400,0"                      => "3: the usual speed has to be a whole number from 1 to 255"
  "2,A1,Ash,Birch,400,"                       => "3: the usual speed has to be a whole number from 1 to 255"
  "2,A1,\u{a0},Birch,400,90"                  => "3: from is blank"
  "2,A1,Ash,\u{1b}[2J,400,90"                 => "3: to has a control character"
  concat(["2,", [0xff], ",Ash,Birch,400,90"]) => "3: road isn't UTF-8"
}
