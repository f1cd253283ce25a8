import sim
import server/scenarios
import ./fixtures { any_roads, with_any_readings, with_data_lost }
import ./mornings { jam_news, jam_stories }
import ./plain { Segment }
import ./scenes { script_for, with_sketch }

test has_fallen {
  420, 120  => true
  420, 121  => false
  1200, 900 => true
  1201, 901 => false
  300, 0    => true
  0, 0      => false
}

test "a jam eases once, and growth is then measured from the new figure" {
  expect jam_news("SSS|SS.|SS.|SSS") == "new 0-0|eased 0-0|continuing 0-0|worse 0-0"
  expect jam_news("S S S|. . S|? . .") == "new 0-2|eased 2-2|cleared 2-2"
}

test "one that's no longer found eases once, and still gets its all-clear" {
  expect jam_news("SS|s.|s.|..") == "new 0-0|eased_away 0-0|unconfirmed 0-0|cleared 0-0"
  expect jam_news("SS|s.|ss") == "new 0-0|eased_away 0-0|worse 0-0"
}

// In a sketch, a gap could hide 580 seconds.
test "a gap counts as a standstill, anywhere between the places that were heard or are found" {
  expect jam_news("SSS|S.?") == "new 0-0|continuing 0-0"
  expect jam_news("SSSS|S..?") == "new 0-0|eased 0-0"
  expect jam_news("SSS|..?") == "new 0-0|eased_away 0-0"
  expect jam_news("S SS|? S.") == "new 0-1|continuing 1-1"
  expect jam_news("SSS ..|..s s?") == "new 0-0|eased 0-1"
  expect jam_news("SS ..|.s s?") == "new 0-0|continuing 0-1"
  expect jam_news("? SS ?|? S. ?") == "new 1-1|eased 1-1"
}

test "jams that merge ease from their figures added up" {
  expect jam_news("S .. S|s ss s") == "new 0-0, new 2-2|eased 0-2"
}

test "a jam can't ease while a stretch between its places is closed" {
  expect jam_news("SSSS S|S... X|.... X") == "new 0-1|continuing 0-0|unconfirmed 0-1"
  expect jam_news("SSSS ..|...s sX") == "new 0-0|continuing 0-1"
  expect jam_news(". SS .|X S. X") == "new 1-1|eased 1-1"
}

test "a closure that's unheard and unconfirmed stops a jam easing, until it reopens"
    with scenarios {
  with_sketch(".", () => {
    _ = script_for("SSSS S")
    expect script_for("SSSS X", "--words 0") == ""
    expect script_for("S... ?").lines() == [
      "The M1 was closed between B and C at last report.",
      "Delays continue on the M1 between A and B.",
    ]

    expect script_for("S... .").lines() == [
      "The M1 has reopened between B and C.",
      "Delays have eased to 6 minutes on the M1 between A and B.",
    ]
  })
}

test "eased and cleared jams go by their last figures, and then the roads file" with scenarios {
  with_sketch(".", () => {
    _ = script_for("SS/SS/SS/SSS/S")
    expect script_for("s./../S./ss./S").lines() == [
      "Delays have eased to 2 minutes on the M1 between G and H.",
      "Delays have eased on the M1 between A and B.",
      "The M1 is back to normal between C and D.",
      "Delays have eased to 6 minutes on the M1 between E and F.",
      "Delays continue on the M1 between I and J.",
    ]
  })
}

type Count = Int where 1 <= it <= 40

test "whatever has eased with data missing has really fallen that far" (size: Count) {
  road = any_roads(size)
  first =
    jam_stories(road.map(it => Segment { ..it, kmh: sim.one_of([0, 8, 90]), vehicles: 9 }), [])
  told = stories.remember(first, first).jams
  real = with_any_readings(road)
  (roads, _) = fixtures.parse_both(real)
  for story in jam_stories(with_data_lost(real), told) {
    if story.kind is not :eased | :eased_away { continue }
    places =
      Set.of((story.if_left_out.map(it => it.span) + [story.span]).flat_map(it => it.stretches()))
    delay = places.keys().sum(it => {
      real[roads.start_of(it)..roads.end_of(it)].sum(segment => segment.extra_seconds())
    })

    expect delay <= story.last_figure - 300 and 4 * delay <= 3 * story.last_figure
  }
}
