// News that didn't fit isn't lost, and isn't taken to have been heard.
import sim
import server/scenarios
import ./bulletins { Survey, compose }
import ./fixtures { any_roads, with_any_readings, with_data_lost }
import ./mornings { closure_news, headline, jam_news, memory_after, survey_of }
import ./news { MajorMinutes }
import ./plain { Segment }
import ./scenes { script_for, with_sketch }
import ./spans { Span }
import ./stories { Memory, Story }

test "a story stays new until it's really been aired" with scenarios {
  with_sketch("..", () => {
    expect script_for("S", "--words 5") == ""
    expect script_for("S", "--dry-run").starts_with("New delays")
    expect script_for("S").starts_with("New delays")
    expect script_for("S", "--dry-run").starts_with("Delays continue")
  })
}

test "each kind of news waits for a bulletin that has room" with scenarios {
  with_sketch("..", () => {
    for (picture, words) in [
      ("S..", "New delays"),
      ("SSS", "grown"),
      ("SS.", "eased to 11 minutes"),
      ("s..", "eased on"),
      ("...", "back to normal"),
      ("X..", "is closed"),
      ("...", "has reopened"),
    ] {
      for _ in 0..2 { expect script_for(picture, "--words 7") == "" }
      expect script_for(picture).contains(words)
    }
  })
}

test "news that's left out is still news, and a jam that nobody heard of doesn't clear" {
  expect jam_news("-S.|S.|-SS|SS|-..|..")
    == "new 0-0|new 0-0|worse 0-0|worse 0-0|cleared 0-0|cleared 0-0"
  expect jam_news("-S|.") == "new 0-0|"
}

test "easing that's left out leaves the last figure alone" {
  expect jam_news("SS|-S.|SS|-s.|S.") == "new 0-0|eased 0-0|continuing 0-0|eased_away 0-0|eased 0-0"
}

test "a jam that spreads unheard is still news where it has spread to" with scenarios {
  with_sketch(". . .", () => {
    expect script_for("S . .") == "New delays of 6 minutes on the M1 between A and B."
    expect script_for("S S S", "--words 7") == ""
    expect script_for(". . S").lines() == [
      "New delays of 6 minutes on the M1 between C and D.",
      "The M1 is back to normal between A and B.",
    ]
  })
}

test "a jam that shrinks unheard clears where listeners heard that it was" with scenarios {
  with_sketch(". . .", () => {
    expect script_for("S S S") == "New delays of 17 minutes on the M1 between A and D."
    expect script_for("S . .", "--words 7") == ""
    expect script_for(". . .") == "The M1 is back to normal between A and D."
  })
}

test "a closure that didn't fit is still read if its row goes missing" with scenarios {
  with_sketch("...", () => {
    expect script_for("X..", "--words 7") == ""
    expect script_for("?..") == "The M1 was closed between A and B at last report."
    expect script_for("...") == "The M1 has reopened between A and B."
  })
}

test "a closure that had no room is kept through an outage, but doesn't reopen unheard" {
  expect closure_news("-X|-?|?|.") == "closed 0-0|was_closed 0-0|was_closed 0-0|reopened 0-0"
  expect closure_news("-X|-?|.") == "closed 0-0|was_closed 0-0|"
  expect closure_news("-X X|. ?|. .") == "closed 0-1|was_closed 1-1|reopened 1-1"
}

test "only a closure that listeners heard of reopens" {
  expect closure_news("-X|.") == "closed 0-0|"
  expect closure_news("X|-X|-.|.") == "closed 0-0|closed 0-0|reopened 0-0|reopened 0-0"
}

test "only the part of a closure that was read out reopens" with scenarios {
  with_sketch(". . .", () => {
    expect script_for("X . .") == "The M1 is closed between A and B."
    expect script_for("X X X", "--words 7") == ""
    expect script_for(". . .") == "The M1 has reopened between A and B."
  })
}

fn any_survey(road: [Segment]) -> Survey {
  recovered = road.map(it => Segment { ..it, kmh: 90, vehicles: 9 })
  real = with_any_readings(road)
  survey_of(sim.one_of([real, with_data_lost(real), recovered]))
}

fn any_major() -> MajorMinutes? { MajorMinutes.of(sim.one_of([0, 1, 5, 15])) }

fn is_news(story: Story) -> Bool {
  story.kind is :new | :worse | :eased | :eased_away | :cleared | :reopened
}

// Each story's headline and figures, in an order of their own.
fn summaries(found: [Story]) -> List<Text> {
  found.map(it => "{headline(it)} {it.seconds} {it.last_figure}").sorted()
}

type Count = Int where 1 <= it <= 30

test "after any morning, the news that's left is just what didn't fit" (size: Count) {
  road = any_roads(size)
  var told = Memory {}
  for _ in 0..6 {
    survey = any_survey(road)
    said = compose(survey, told, sim.one_of([0, 10, 25, 40, 1000]), any_major())
    told = memory_after(said, survey.roads)

    waiting = said.found.filter(it => is_news(it) and not said.script.aired.has(it))
    again = compose(survey, told, 1000, any_major()).script.aired
    expect summaries(again.filter(is_news)) == summaries(waiting)
    expect summaries(again.filter(it => it.kind.says_closed))
      == summaries(said.found.filter(it => it.kind.says_closed))
  }
}

fn stretches_in(spans: [Span]) -> Set<Int> {
  Set.of(spans.flat_map(span => span.stretches().map(it => Int(it))))
}

test "a bulletin only follows up what listeners have really heard" (size: Count) {
  road = any_roads(size)
  var told = Memory {}, heard_closed = Set<Int>(), heard_slow = Set<Int>()
  for _ in 0..8 {
    survey = any_survey(road)
    said = compose(survey, told, sim.one_of([0, 10, 25, 40, 1000]), any_major())
    for story in said.script.aired {
      places = stretches_in([story.span])
      match story.kind {
        :closed | :was_closed | :new => {}
        :reopened => expect heard_closed.has_all(places)
        :worse | :eased | :continuing => expect heard_slow.has_any(places)
        :cleared | :eased_away | :unconfirmed => expect heard_slow.has_all(places)
      }

      match story.kind {
        :closed | :was_closed => heard_closed.add_all(places)
        :reopened => heard_closed = heard_closed.difference(places)
        :cleared => heard_slow = heard_slow.difference(places)
        else => heard_slow.add_all(places)
      }
    }

    next = memory_after(said, survey.roads)
    expect stretches_in(next.closures.map(it => it.span)) == heard_closed

    // A jam's old places are only dropped by a story that says where it is now, or that it's over.
    for before in told.jams {
      places = stretches_in([before.span])
      if not said.script.aired.any(story => stretches_in([story.span]).has_any(places)) {
        expect stretches_in(next.jams.map(it => it.span)).has_all(places)
      }
    }

    told = next
  }
}
