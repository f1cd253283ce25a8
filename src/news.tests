import sim
import ./fixtures { any_roads, eight_o_clock, sketch, with_any_readings, with_data_lost }
import ./mornings { headlines, jam_news, jam_stories }
import ./plain { Segment }

test "a jam is new, gets worse and clears, once each" {
  expect jam_news("ss..|ssss|ssss|....|....") == "new 0-0|worse 0-0|continuing 0-0|cleared 0-0|"
}

test "it has to grow by two minutes and a quarter, but may take its time" {
  expect jam_news("ss..|sss.|ssss") == "new 0-0|continuing 0-0|worse 0-0"
  expect jam_news("SS...|SSss.|SSsss") == "new 0-0|continuing 0-0|worse 0-0"
}

test "an outage neither clears a jam nor makes it news again" {
  expect jam_news("SS|??|SS") == "new 0-0|unconfirmed 0-0|continuing 0-0"
  expect jam_news("SS|S?|SS") == "new 0-0|continuing 0-0|continuing 0-0"
  expect jam_news("SS|.?|..") == "new 0-0|unconfirmed 0-0|cleared 0-0"
  expect jam_news("S SS S|S ?? S|S SS S") == "new 0-2|continuing 0-2|continuing 0-2"
  expect jam_news("S S|S ?|. ?") == "new 0-1|continuing 0-0|unconfirmed 0-1"
}

test "a jam hasn't cleared while it's only smaller, or the road is closed" {
  expect jam_news("ss|s.") == "new 0-0|unconfirmed 0-0"
  expect jam_news("ss|X.") == "new 0-0|unconfirmed 0-0"
}

test "a short stretch isn't clear while a queue across it could be hidden" {
  expect jam_news(". S .|s . s") == "new 1-1|continuing 0-2"
  expect jam_news(". S .|? . ?|? . ?|? . .") == "new 1-1|eased_away 1-1|unconfirmed 1-1|cleared 1-1"
  expect jam_news(". S .|s . ?|s . ?") == "new 1-1|eased_away 1-1|unconfirmed 1-1"

  // No queue could bridge a kilometre, or a break in the road.
  expect jam_news(". S. .|? .. ?") == "new 1-1|cleared 1-1"
  expect jam_news(". S/.|? ./?") == "new 1-1|cleared 1-1"
}

test "nor is it on a ring, wherever the first row is" {
  expect jam_news("S . .. .@|. ? .. ?@|. . .. ?@") == "new 0-0|eased_away 0-0|cleared 0-0"
  expect jam_news(". .. . S@|? .. ? .@|? .. . .@") == "new 3-3|eased_away 3-3|cleared 3-3"

  // It takes two segments to make a queue across it.
  expect jam_news("S .@|. ?@") == "new 0-0|cleared 0-0"
}

test "a jam that creeps or merges past a ring's first row is the same jam" {
  expect jam_news(". .. S S@|S .. . S@|S S. . .@|. .. . .@")
    == "new 2-3|continuing 3-0|continuing 0-1|cleared 0-1"
  expect jam_news("S. .. .S@|Ss .. sS@|.. .. ..@") == "new 2-0|continuing 2-0|cleared 2-0"
  expect jam_news(".S .. S.@|sS .. Ss@") == "new 0-0, new 2-2|continuing 2-0"
  expect jam_news("SS .. SS@|S? .. ?S@|S? .. ??@") == "new 2-0|continuing 2-0|continuing 0-0"
  expect jam_news("SS .. SS@|?S .. S?@|.. .. ..@") == "new 2-0|continuing 2-0|cleared 2-0"
}

test "one that went all the way round is cut at the first row, until it has left some of the ring" {
  expect jam_news("S SS SS S@|. .. .. .@") == "new 0-3|cleared 0-3"
  expect jam_news("S SS SS S@|S .. .. S@|. .. .. .@") == "new 0-3|eased 3-0|cleared 3-0"
  expect jam_news("S SS SS S@|S .. ?? S@|. .. .. .@") == "new 0-3|continuing 3-0|cleared 2-0"
  expect jam_news("S SS SS S@|S ?? ?? S@|. .. .. .@") == "new 0-3|continuing 3-0|cleared 0-3"
}

test "jams that creep or merge are the same jams" {
  expect jam_news("S S .|. S S|. . .") == "new 0-1|continuing 1-2|cleared 1-2"
  expect jam_news("S .. S|S s. S") == "new 0-0, new 2-2|continuing 0-2"
}

test "news that's left out is still news, and a jam that nobody heard of doesn't clear" {
  expect jam_news("-S.|S.|-SS|SS|-..|..")
    == "new 0-0|new 0-0|worse 0-0|worse 0-0|cleared 0-0|cleared 0-0"
  expect jam_news("-S|.") == "new 0-0|"
}

test has_fallen {
  420, 120  => true
  420, 121  => false
  1200, 900 => true
  1201, 901 => false
  300, 0    => true
  0, 0      => false
}

test "a jam eases once, and growth is then measured from the new figure" {
  expect jam_news("SSS|SS.|SS.|SSS") == "new 0-0|eased 0-0|continuing 0-0|worse 0-0"
  expect jam_news("S S S|. . S|? . .") == "new 0-2|eased 2-2|cleared 2-2"
}

test "one that's no longer found eases once, and still gets its all-clear" {
  expect jam_news("SS|s.|s.|..") == "new 0-0|eased_away 0-0|unconfirmed 0-0|cleared 0-0"
  expect jam_news("SS|s.|ss") == "new 0-0|eased_away 0-0|worse 0-0"
}

// In a sketch, a gap could hide 580 seconds.
test "a gap counts as a standstill, anywhere between the places that were heard or are found" {
  expect jam_news("SSS|S.?") == "new 0-0|continuing 0-0"
  expect jam_news("SSSS|S..?") == "new 0-0|eased 0-0"
  expect jam_news("SSS|..?") == "new 0-0|eased_away 0-0"
  expect jam_news("S SS|? S.") == "new 0-1|continuing 1-1"
  expect jam_news("SSS ..|..s s?") == "new 0-0|eased 0-1"
  expect jam_news("SS ..|.s s?") == "new 0-0|continuing 0-1"
  expect jam_news("? SS ?|? S. ?") == "new 1-1|eased 1-1"
}

test "jams that merge ease from their figures added up" {
  expect jam_news("S .. S|s ss s") == "new 0-0, new 2-2|eased 0-2"
}

test "a jam can't ease while a stretch between its places is closed" {
  expect jam_news("SSSS S|S... X|.... X") == "new 0-1|continuing 0-0|unconfirmed 0-1"
  expect jam_news("SSSS ..|...s sX") == "new 0-0|continuing 0-1"
  expect jam_news(". SS .|X S. X") == "new 1-1|eased 1-1"
}

test "easing that's left out leaves the last figure alone" {
  expect jam_news("SS|-S.|SS|-s.|S.") == "new 0-0|eased 0-0|continuing 0-0|eased_away 0-0|eased 0-0"
}

// The stories on a ring of five stretches, if listeners heard of a jam on its last and its first.
fn after_jam_across(picture: Str) -> Text {
  span = Span { first: 4, last: 0, ring: spans.Ring { first: 0, last: 4 } }
  headlines(jam_stories(sketch(picture), [Told { span, seconds: 680, last_seen: eight_o_clock() }]))
}

test after_jam_across {
  ". .. .. .. .@"   => "cleared 4-0"
  "? .. .. .. .@"   => "unconfirmed 4-0"
  ". .. .. .. X@"   => "unconfirmed 4-0"
  "s .. .. .. .@"   => "eased_away 4-0"
  "S .. .. .. .@"   => "eased 0-0"
  "S .. .. .. ?@"   => "continuing 0-0"
  "S .. S. .. .@"   => "eased 0-0, new 2-2"
  ". .. S. .. S@"   => "new 2-2, eased 4-4"
  "..S .. .. .. S@" => "continuing 4-0"
}

type Count = Int where 1 <= it <= 40

test "whatever is called clear with data missing is clear with all of it" (size: Count) {
  road = any_roads(size)
  first = jam_stories(with_any_readings(road), [])
  told = stories.remember(first, first).jams

  // Most of the road has to recover, or hardly any jam would clear.
  real = with_any_readings(road)
    .map(it => Segment { ..it, kmh: if Sim.below(4) < 3 { 90 } else { it.kmh } })
  with_all = jam_stories(real, told)
  for story in jam_stories(with_data_lost(real), told) {
    if story.kind is :cleared { expect with_all.has(story) }
  }

  expect jam_stories(road, told).map(it => it.kind) == List.filled(told.size, Kind.unconfirmed)
}

fn is_cleared(segments: [Segment], jam: Told) -> Bool {
  jam_stories(segments, [jam]).any(it => it.kind is :cleared)
}

test "beside a jam, a closed row is as good as normal traffic, unless it's stale or older" (
  size: Count,
) {
  road = any_roads(size).map(it => Segment { ..it, kmh: 90, vehicles: 9 })
  (roads, _) = fixtures.parse_both(road)
  since = sim.one_of([0, 400, 2000])
  real = road.map(it => match Sim.below(4) {
    1 => Segment { ..it, vehicles: 0 }
    2 => Segment { ..it, is_closed: true, age: sim.one_of([0, since, since + 1, 899, 900]) }
    else => it
  })

  for stretch in 0..roads.stretch_count() {
    plain = List.filled_by(size, at => {
      if not real[at].is_closed { return real[at] }
      counts = roads.stretch_of(at) != stretch and real[at].age <= min(since, 899)
      Segment { ..road[at], vehicles: if counts { 9 } else { 0 } }
    })

    jam = Told { span: Span.of(stretch), seconds: 600, last_seen: eight_o_clock() - 1s * since }
    expect is_cleared(real, jam) == is_cleared(plain, jam)
  }
}

test "whatever has eased with data missing has really fallen that far" (size: Count) {
  road = any_roads(size)
  first =
    jam_stories(road.map(it => Segment { ..it, kmh: sim.one_of([0, 8, 90]), vehicles: 9 }), [])
  told = stories.remember(first, first).jams
  real = with_any_readings(road)
  (roads, _) = fixtures.parse_both(real)
  for story in jam_stories(with_data_lost(real), told) {
    if story.kind is not :eased | :eased_away { continue }
    places =
      Set.of((story.if_left_out.map(it => it.span) + [story.span]).flat_map(it => it.stretches()))
    delay = places.keys().sum(it => {
      real[roads.start_of(it)..roads.end_of(it)].sum(segment => segment.extra_seconds())
    })

    expect delay <= story.last_figure - 300 and 4 * delay <= 3 * story.last_figure
  }
}
