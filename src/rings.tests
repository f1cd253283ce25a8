// Trouble on a road that ends where it starts. How rings are found is tested in roads.tests, and
// their queues in queues.tests.
import sim
import server/scenarios
import ./bulletins { compose }
import ./fixtures { eight_o_clock, sketch }
import ./mornings { closure_news, headlines, jam_news, jam_stories, memory_after, survey_of }
import ./plain { Segment }
import ./queues
import ./scenes { bulletin, speed_rows, today, with_roads }
import ./spans { Span }
import ./stories { Memory, Told }

test "a queue across a ring's first row is listed whole, where it starts" with scenarios {
  roads_csv = """
    segment,road,from,to,metres,usual
    1,North Road,Ashby,Elm,1000,90
    2,South Road,Ashby,Elm,1000,90
    3,East Road,Ashby,Elm,1000,90
    4,West Road,Ashby,Elm,1000,90
    5,the Ring Road clockwise,Mill Lane,the hospital,400,50
    6,the Ring Road clockwise,the hospital,Station Road,1200,50
    7,the Ring Road clockwise,Station Road,Mill Lane,400,50
    """

  with_roads(roads_csv, () => {
    readings = "1,6,5,2027-01-08T07:50:00Z\n2,6,5,2027-01-08T07:49:59Z\n"
      + "3,6,3,2027-01-08T07:59:00Z\n4,6,2,2027-01-08T07:59:00Z\n"
      + speed_rows("10 50 10", "07:59", first: 5)
    expect bulletin(today("08:00"), readings, "--queues").stdout.lines() == [
      "road,from,to,first_segment,last_segment,seconds",
      "North Road,Ashby,Elm,1,1,560",
      "East Road,Ashby,Elm,3,3,560",
      "the Ring Road clockwise,Station Road,the hospital,7,5,230",
    ]
  })
}

test "a queue all round a ring is listed once, but a road that carries on is no ring"
    with scenarios {
  roads_csv = """
    segment,road,from,to,metres,usual
    1,the Ring Road clockwise,Mill Lane,the hospital,400,30
    2,the Ring Road clockwise,the hospital,Station Road,900,30
    3,the Ring Road clockwise,Station Road,Mill Lane,900,30
    4,Loop Road,Ashby,Elm,400,50
    5,Loop Road,Elm,Oak,1200,50
    6,Loop Road,Oak,Ashby,400,50
    7,Loop Road,Ashby,Fir,100,50
    """

  with_roads(roads_csv, () => {
    readings = speed_rows("21 20 20 3 50 3 50", "07:59")
    expect bulletin(today("08:00"), readings, "--queues", state: none).stdout.lines() == [
      "road,from,to,first_segment,last_segment,seconds",
      "the Ring Road clockwise,the hospital,Mill Lane,2,3,129",
      "Loop Road,Ashby,Elm,4,4,451",
      "Loop Road,Oak,Ashby,6,6,451",
    ]
  })
}

const ring_road = """
  segment,road,from,to,metres,usual
  1,the Ring Road clockwise,Mill Lane,the hospital,400,50
  2,the Ring Road clockwise,the hospital,Station Road,1200,50
  3,the Ring Road clockwise,Station Road,Mill Lane,400,50
  4,the Ring Road anticlockwise,Mill Lane,Station Road,400,50
  5,the Ring Road anticlockwise,Station Road,the hospital,1200,50
  6,the Ring Road anticlockwise,the hospital,Mill Lane,400,50
  """

test "trouble across a ring's first row is one story, and so is its end" with scenarios {
  with_roads(ring_road, () => {
    expect bulletin(today("08:00"), speed_rows("3 50 3 closed 50 closed", "07:59")).stdout.lines()
      == [
        "The Ring Road anticlockwise is closed between the hospital and Station Road.",
        "New delays of 15 minutes on the Ring Road clockwise between Station Road and the hospital.",
      ]

    expect bulletin(today("08:20"), speed_rows("50 50 50 50 50 50", "08:19")).stdout.lines() == [
      "The Ring Road anticlockwise has reopened between the hospital and Station Road.",
      "The Ring Road clockwise is back to normal between Station Road and the hospital.",
    ]
  })
}

test "trouble all the way round starts and ends at the first place, until some of it is over"
    with scenarios {
  with_roads(ring_road, () => {
    all_round = speed_rows("5 5 5 closed closed closed", "07:59")
    expect bulletin(today("08:00"), all_round).stdout.lines() == [
      "The Ring Road anticlockwise is closed between Mill Lane and Mill Lane.",
      "New delays of 22 minutes on the Ring Road clockwise between Mill Lane and Mill Lane.",
    ]

    partly_over = speed_rows("5 50 5 closed 50 closed", "08:19")
    expect bulletin(today("08:20"), partly_over).stdout.lines() == [
      "The Ring Road anticlockwise is closed between the hospital and Station Road.",
      "The Ring Road anticlockwise has reopened between Station Road and the hospital.",
      "Delays have eased to 9 minutes on the Ring Road clockwise between Station Road and the hospital.",
    ]
  })
}

test "a closure runs on past a ring's first row, and comes where it starts" {
  expect closure_news("X X . X . X@/X") == "closed 3-3, closed 5-1, closed 6-6"
  expect closure_news("X . X@|? . ?@|. . .@") == "closed 2-0|was_closed 2-0|reopened 2-0"
  expect closure_news("X . X@|X . .@") == "closed 2-0|closed 0-0, reopened 2-2"
  expect closure_news("-X . X@|? . ?@") == "closed 2-0|was_closed 2-0"
  expect closure_news("X . X@/X . X@") == "closed 2-0, closed 5-3"
}

test "only one that goes all the way round is cut there" {
  expect closure_news("X X X@|X . X@") == "closed 0-2|reopened 1-1, closed 2-0"
  expect closure_news("X@") == "closed 0-0"
}

test "a jam that creeps or merges past a ring's first row is the same jam" {
  expect jam_news(". .. S S@|S .. . S@|S S. . .@|. .. . .@")
    == "new 2-3|continuing 3-0|continuing 0-1|cleared 0-1"
  expect jam_news("S. .. .S@|Ss .. sS@|.. .. ..@") == "new 2-0|continuing 2-0|cleared 2-0"
  expect jam_news(".S .. S.@|sS .. Ss@") == "new 0-0, new 2-2|continuing 2-0"
  expect jam_news("SS .. SS@|S? .. ?S@|S? .. ??@") == "new 2-0|continuing 2-0|continuing 0-0"
  expect jam_news("SS .. SS@|?S .. S?@|.. .. ..@") == "new 2-0|continuing 2-0|cleared 2-0"
}

test "one that went all the way round is cut at the first row, until it has left some of the ring" {
  expect jam_news("S SS SS S@|. .. .. .@") == "new 0-3|cleared 0-3"
  expect jam_news("S SS SS S@|S .. .. S@|. .. .. .@") == "new 0-3|eased 3-0|cleared 3-0"
  expect jam_news("S SS SS S@|S .. ?? S@|. .. .. .@") == "new 0-3|continuing 3-0|cleared 2-0"
  expect jam_news("S SS SS S@|S ?? ?? S@|. .. .. .@") == "new 0-3|continuing 3-0|cleared 0-3"
}

// The stories on a ring of five stretches, if listeners heard of a jam on its last and its first.
fn after_jam_across(picture: Str) -> Text {
  span = Span { first: 4, last: 0, ring: spans.Ring { first: 0, last: 4 } }
  headlines(jam_stories(sketch(picture), [Told { span, seconds: 680, last_seen: eight_o_clock() }]))
}

test after_jam_across {
  ". .. .. .. .@"   => "cleared 4-0"
  "? .. .. .. .@"   => "unconfirmed 4-0"
  ". .. .. .. X@"   => "unconfirmed 4-0"
  "s .. .. .. .@"   => "eased_away 4-0"
  "S .. .. .. .@"   => "eased 0-0"
  "S .. .. .. ?@"   => "continuing 0-0"
  "S .. S. .. .@"   => "eased 0-0, new 2-2"
  ". .. S. .. S@"   => "new 2-2, eased 4-4"
  "..S .. .. .. S@" => "continuing 4-0"
}

// Returns a ring's segments. The first and the last are too long for a queue to join across them.
fn any_ring(size: Int) -> List<Segment> {
  var place = 0
  segments = List.filled_by(size + 2, at => {
    if at > 0 and (at == size + 1 or Sim.below(3) < 2) { place += 1 }
    metres = if at == 0 or at == size + 1 { 251 } else { sim.one_of([250, 100, 251, 500, 501]) }
    Segment { road: "Ring", from: "P{place}", to: "P{place + 1}", metres, usual: 90 }
  })

  segments.map(it => if it.from == "P{place}" { Segment { ..it, to: "P0" } } else { it })
}

// Any readings, except that the first and last segments are neither slow nor closed.
fn any_ring_readings(ring: [Segment]) -> List<Segment> {
  speeds = sim.one_of([[90, 90, 90, 90], [90, 90, 70, 8], [90, 40, 8, 0]])
  List.filled_by(ring.size, at => {
    is_inner = 0 < at < ring.size - 1
    Segment {
      ..ring[at],
      kmh: if is_inner { sim.one_of(speeds) } else { 90 },
      vehicles: sim.one_of([9, 9, 9, 9, 9, 9, 2, 0]),
      is_closed: is_inner and Sim.below(12) == 11,
    }
  })
}

type RingSize = Int where 1 <= it <= 12

test "unless trouble goes all the way round, where a ring's rows start changes no story" (
  size: RingSize,
) {
  set_time_limit(120s)
  ring = any_ring(size)
  morning = List.filled_by(6, _ => (any_ring_readings(ring), sim.one_of([1000, 1000, 1000, 0])))
  (before, after) = (sketch(sim.one_of(["", "S", "? X"])), sketch("//////S ?"))
  var outcomes = List<List<Text>>()
  for start in 0..ring.size {
    if start > 0 and ring[start].from == ring[start - 1].from { continue }
    var told = Memory {}, said = List<Text>()
    for number, (segments, words) in morning {
      survey = survey_of(before + segments[start..] + segments[..start] + after)
      composed = compose(survey, told, words, 5)
      told = memory_after(composed, survey.roads)
      listed = queues.to_csv(survey.roads, survey.jams, ends => ends.map(_ => 0))
      for line in (composed.script.text + listed).lines() { said.push("{number}: {line}") }
    }

    outcomes.push(said.sorted())
  }

  for it in outcomes { expect it == outcomes[0] }
}
