import sim
import server/scenarios
import ./fixtures { any_roads, eight_o_clock, with_any_readings, with_data_lost }
import ./mornings { jam_news, jam_stories }
import ./plain { Segment }
import ./scenes {
  bulletin, castle_was_closed, script_for, speed_rows, today, town, with_roads, with_sketch,
}
import ./stories { Kind }

test "a jam hasn't cleared while it's only smaller, or the road is closed" {
  expect jam_news("ss|s.") == "new 0-0|unconfirmed 0-0"
  expect jam_news("ss|X.") == "new 0-0|unconfirmed 0-0"
}

test "a jam isn't back to normal while its road was closed at last report" with scenarios {
  with_roads(town, () => {
    _ = bulletin(today("07:40"), speed_rows("3 30 90 90", "07:39"))
    _ = bulletin(today("08:00"), speed_rows("closed 30 90 90", "07:59"), "--words {each(0, 90)}")
    castle = "Castle Street between the market and the river.\n"
    expect bulletin(today("08:02"), speed_rows("30 30 90 90", "07:55")).stdout
      == "{castle_was_closed}Earlier delays may remain on {castle}"
    expect bulletin(today("08:20"), speed_rows("30 30 90 90", "08:19")).stdout.lines() == [
      "Castle Street has reopened between the market and the river.",
      "Castle Street is back to normal between the market and the river.",
    ]
  })
}

test "a short stretch isn't clear while a queue across it could be hidden" {
  expect jam_news(". S .|s . s") == "new 1-1|continuing 0-2"
  expect jam_news(". S .|? . ?|? . ?|? . .") == "new 1-1|eased_away 1-1|unconfirmed 1-1|cleared 1-1"
  expect jam_news(". S .|s . ?|s . ?") == "new 1-1|eased_away 1-1|unconfirmed 1-1"

  // No queue could bridge a kilometre, or a break in the road.
  expect jam_news(". S. .|? .. ?") == "new 1-1|cleared 1-1"
  expect jam_news(". S/.|? ./?") == "new 1-1|cleared 1-1"
}

test "nor is it on a ring, wherever the first row is" {
  expect jam_news("S . .. .@|. ? .. ?@|. . .. ?@") == "new 0-0|eased_away 0-0|cleared 0-0"
  expect jam_news(". .. . S@|? .. ? .@|? .. . .@") == "new 3-3|eased_away 3-3|cleared 3-3"

  // It takes two segments to make a queue across it.
  expect jam_news("S .@|. ?@") == "new 0-0|cleared 0-0"
}

test "a short jam gets its all-clear between two closures" with scenarios {
  with_sketch(". . .", () => {
    _ = script_for(". S .")
    expect script_for("X . X", now: today("08:20"), taken: today("08:19")).lines() == [
      "The M1 is closed between A and B.",
      "The M1 is closed between C and D.",
      "The M1 is back to normal between B and C.",
    ]
  })
}

type Count = Int where 1 <= it <= 40

test "whatever is called clear with data missing is clear with all of it" (size: Count) {
  road = any_roads(size)
  first = jam_stories(with_any_readings(road), [])
  told = stories.remember(first, first).jams

  // Most of the road has to recover, or hardly any jam would clear.
  real = with_any_readings(road)
    .map(it => Segment { ..it, kmh: if Sim.below(4) < 3 { 90 } else { it.kmh } })
  with_all = jam_stories(real, told)
  for story in jam_stories(with_data_lost(real), told) {
    if story.kind is :cleared { expect with_all.has(story) }
  }

  expect jam_stories(road, told).map(it => it.kind) == List.filled(told.size, Kind.unconfirmed)
}

fn is_cleared(segments: [Segment], jam: Told) -> Bool {
  jam_stories(segments, [jam]).any(it => it.kind is :cleared)
}

test "beside a jam, a closed row is as good as normal traffic, unless it's stale or older" (
  size: Count,
) {
  road = any_roads(size).map(it => Segment { ..it, kmh: 90, vehicles: 9 })
  (roads, _) = fixtures.parse_both(road)
  since = sim.one_of([0, 400, 2000])
  real = road.map(it => match Sim.below(4) {
    1 => Segment { ..it, vehicles: 0 }
    2 => Segment { ..it, is_closed: true, age: sim.one_of([0, since, since + 1, 899, 900]) }
    else => it
  })

  for stretch in 0..roads.stretch_count() {
    plain = List.filled_by(size, at => {
      if not real[at].is_closed { return real[at] }
      counts = roads.stretch_of(at) != stretch and real[at].age <= min(since, 899)
      Segment { ..road[at], vehicles: if counts { 9 } else { 0 } }
    })

    jam = Told { span: Span.of(stretch), seconds: 600, last_seen: eight_o_clock() - 1s * since }
    expect is_cleared(real, jam) == is_cleared(plain, jam)
  }
}
