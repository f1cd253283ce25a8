// These tests run the real main on a simulated machine.
import shlex
import sim
import tasks
import server/scenarios { CommandResult, read_file, run_command, start_command, write_file }
import ./fixtures { any_roads, eight_o_clock, sketch, with_any_readings, with_data_lost }
import ./mornings { headline }
import ./plain
import ./scenes {
  any_picture, bulletin, castle_is_closed, castle_was_closed, command, dated_rows, told_json,
  places_in, script_for, show, speed_rows, today, town, trouble, with_roads, with_sketch,
  write_memory,
}
import ./spans { Span }

test "jams are listed with their exact seconds" with scenarios {
  with_sketch(".s S? ..", () => {
    expect bulletin(options: "--queues", state: none) == CommandResult {
      stdout: "road,from,to,first_segment,last_segment,seconds\nthe M1,A,C,1,2,400\n",
      stderr: "jamnews: little or no data for 1 of 6 segments\n",
    }
  })
}

test "the script has closures and then jams, as far as they fit" with scenarios {
  with_sketch("ss . .X X./X", () => {
    closed = "The M1 is closed between C and E.\nThe M1 is closed between F and G.\n"
    jam = "New delays of 2 minutes on the M1 between A and B.\n"
    expect bulletin(options: "--words 28", state: none) == CommandResult { stdout: closed + jam }
    expect bulletin(options: "--words 27", state: none)
      == CommandResult { stdout: closed, stderr: "jamnews: no room for 1 story\n" }
    expect bulletin(options: "--words 0", state: none)
      == CommandResult { stderr: "jamnews: no room for 3 stories, including 2 closures\n" }
  })
}

test "a quiet day and a dead feed sound different" with scenarios {
  with_sketch("..", () => {
    expect bulletin(state: none).stdout == "No unusual delays have been reported.\n"
    show("??")
    expect bulletin(state: none).stdout == "Traffic information is limited just now.\n"
  })
}

test "readings too old or thin to show a jam aren't taken for quiet roads" with scenarios {
  with_sketch("SS", () => {
    write_file("now.csv", fixtures.feed_text(sketch("SS").map(it => {
      each(plain.Segment { ..it, age: 780 }, plain.Segment { ..it, vehicles: 1 })
    })))

    expect bulletin(state: none) == CommandResult {
      stdout: "Traffic information is limited just now.\n",
      stderr: "jamnews: little or no data for 2 of 2 segments\n",
    }
  })
}

test "readings can come from standard input" with scenarios {
  with_sketch(".", () => {
    result = bulletin(rows: speed_rows("5 90", "08:00", first: 0), state: none)
    expect result.stdout.contains("6 minutes")
    expect result.stderr == "jamnews: ignored 1 row for unknown segments\n"
  })
}

test "readings that take two minutes to arrive aren't from the future" with scenarios {
  with_sketch(".", () => {
    process = start_command("roads.csv -")
    _ = tasks.sleep(2m)
    process.type_text("segment,kmh,vehicles,time\n0,closed,,{Clock.now()}\n")
    process.close_input()
    expect process.wait_for_exit(1m) == 0
    expect process.stdout() == "The M1 is closed between A and B.\n"
  })
}

// Four rows, each with the minutes that pass before it arrives, and whether it says `closed`.
type Minutes = Int where 0 <= it <= 8
type Arrivals = [(Minutes, Bool); 4]

test "however slowly its rows arrive, a bulletin is for the time that they end" (
  arrivals: Arrivals,
  last_pause: Minutes,
) with scenarios {
  with_sketch("./././.", () => {
    process = start_command("roads.csv -")
    var text = "segment,kmh,vehicles,time\n"
    process.type_text(text)
    for id, (pause, is_closed) in arrivals {
      _ = tasks.sleep(1m * pause)

      // The rows are half a minute old, so that no age is near a limit.
      row = "{id},{if is_closed { "closed" } else { "0" }},9,{Clock.now() - 30s}\n"
      process.type_text(row)
      text.add(row)
    }

    _ = tasks.sleep(1m * last_pause)
    ended = Clock.now()
    process.close_input()
    expect process.wait_for_exit(1m) == 0

    write_file("now.csv", text)
    from_file = run_command("roads.csv now.csv --now {ended}")
    expect (process.stdout(), process.stderr()) == (from_file.stdout, from_file.stderr)
    expect run_command("roads.csv now.csv") == from_file
  })
}

test "a file that's wrong or missing stops the command" with scenarios {
  with_sketch(".", () => {
    write_file("now.csv", "segment,kmh,vehicles,time\n0,50")
    expect run_command(command(state: none)) == CommandResult {
      exit_code: 1,
      stderr: "jamnews: now.csv: line 2: expected 4 cells, but found 2\n",
    }

    expect run_command(command(options: "--usual noon", state: none)) == CommandResult {
      exit_code: 1,
      stderr: "jamnews: roads.csv: line 1: --usual has to be one of: usual\n",
    }

    expect run_command("x now.csv")
      == CommandResult { exit_code: 2, stderr: "jamnews: \"x\": no such file or folder\n" }
    expect run_command("--help").stdout.contains("usage")
  })
}

test "a large roads file whose numbers turn blank is refused with its line" with scenarios {
  with_sketch(".", () => {
    rows_text = "1,a,b,c,1,1\n".repeat(54_614) + "1,a,b,c,,\n1,a,b,d,,\n".repeat(7000)
    write_file("roads.csv", "segment,road,from,to,metres,usual\n{rows_text}")
    expect run_command(command(state: none)) == CommandResult {
      exit_code: 1,
      stderr: "jamnews: roads.csv: line 54616: metres has to be a whole number from 1 to 65535\n",
    }
  })
}

test "lost output is reported, and its news isn't remembered" with scenarios {
  with_sketch("S", () => {
    process = start_command(command())
    process.close_output()
    expect process.wait_for_exit(1m) == 3
    expect script_for("S").starts_with("New delays")
  })
}

test "a morning's bulletins" with scenarios {
  with_sketch("..", () => {
    place = "between A and B"
    expect script_for("S.") == "New delays of 6 minutes on the M1 {place}."
    expect script_for("S.") == "Delays continue on the M1 {place}."
    expect script_for("SS") == "Delays have grown to 11 minutes on the M1 {place}."
    expect script_for("??") == "Earlier delays may remain on the M1 {place}."
    expect script_for("..") == "The M1 is back to normal {place}."
    expect script_for("X.") == "The M1 is closed {place}."
    expect script_for("?.") == "The M1 was closed {place} at last report."
    expect script_for("..") == "The M1 has reopened {place}."
    expect script_for("..") == "No unusual delays have been reported."
  })
}

test "a story stays new until it's really been aired" with scenarios {
  with_sketch("..", () => {
    expect script_for("S", "--words 5") == ""
    expect script_for("S", "--dry-run").starts_with("New delays")
    expect script_for("S").starts_with("New delays")
    expect script_for("S", "--dry-run").starts_with("Delays continue")
  })
}

test "each kind of news waits for a bulletin that has room" with scenarios {
  with_sketch("..", () => {
    for (picture, words) in [
      ("S..", "New delays"),
      ("SSS", "grown"),
      ("SS.", "eased to 11 minutes"),
      ("s..", "eased on"),
      ("...", "back to normal"),
      ("X..", "is closed"),
      ("...", "has reopened"),
    ] {
      for _ in 0..2 { expect script_for(picture, "--words 7") == "" }
      expect script_for(picture).contains(words)
    }
  })
}

test "a closure that didn't fit is still read if its row goes missing" with scenarios {
  with_sketch("...", () => {
    expect script_for("X..", "--words 7") == ""
    expect script_for("?..") == "The M1 was closed between A and B at last report."
    expect script_for("...") == "The M1 has reopened between A and B."
  })
}

test "only the part of a closure that was read out reopens" with scenarios {
  with_sketch(". . .", () => {
    expect script_for("X . .") == "The M1 is closed between A and B."
    expect script_for("X X X", "--words 7") == ""
    expect script_for(". . .") == "The M1 has reopened between A and B."
  })
}

test "a jam that spreads unheard is still news where it has spread to" with scenarios {
  with_sketch(". . .", () => {
    expect script_for("S . .") == "New delays of 6 minutes on the M1 between A and B."
    expect script_for("S S S", "--words 7") == ""
    expect script_for(". . S").lines() == [
      "New delays of 6 minutes on the M1 between C and D.",
      "The M1 is back to normal between A and B.",
    ]
  })
}

test "a jam that shrinks unheard clears where listeners heard that it was" with scenarios {
  with_sketch(". . .", () => {
    expect script_for("S S S") == "New delays of 17 minutes on the M1 between A and D."
    expect script_for("S . .", "--words 7") == ""
    expect script_for(". . .") == "The M1 is back to normal between A and D."
  })
}

fn survey_of(segments: [plain.Segment]) -> Survey {
  (roads, current) = fixtures.parse_both(segments)
  Survey.of(roads, current, eight_o_clock())
}

fn any_survey(road: [plain.Segment]) -> Survey {
  recovered = road.map(it => plain.Segment { ..it, kmh: 90, vehicles: 9 })
  real = with_any_readings(road)
  survey_of(sim.one_of([real, with_data_lost(real), recovered]))
}

fn any_major() -> MajorMinutes? { MajorMinutes.of(sim.one_of([0, 1, 5, 15])) }

// What the next run reads from the memory file. A segment's id is its position.
fn memory_after(said: bulletins.Bulletin, roads: Roads) -> Memory {
  memory = stories.remember(said.found, said.script.aired)
  text = saved.encode(roads, memory, segments => segments.map(it => Int(it)))
  saved.decode(roads, text, ids => ids.map(id => Size.of(id)))
}

fn is_news(story: Story) -> Bool {
  story.kind is :new | :worse | :eased | :eased_away | :cleared | :reopened
}

// Each story's headline and figures, in an order of their own.
fn summaries(found: [Story]) -> List<Text> {
  found.map(it => "{headline(it)} {it.seconds} {it.last_figure}").sorted()
}

type Count = Int where 1 <= it <= 30

test "after any morning, the news that's left is just what didn't fit" (size: Count) {
  road = any_roads(size)
  var told = Memory {}
  for _ in 0..6 {
    survey = any_survey(road)
    said = compose(survey, told, sim.one_of([0, 10, 25, 40, 1000]), any_major())
    told = memory_after(said, survey.roads)

    waiting = said.found.filter(it => is_news(it) and not said.script.aired.has(it))
    again = compose(survey, told, 1000, any_major()).script.aired
    expect summaries(again.filter(is_news)) == summaries(waiting)
    expect summaries(again.filter(it => it.kind.is_closure))
      == summaries(said.found.filter(it => it.kind.is_closure))
  }
}

fn stretches_in(spans: [Span]) -> Set<Int> {
  Set.of(spans.flat_map(span => span.stretches().map(it => Int(it))))
}

test "a bulletin only follows up what listeners have really heard" (size: Count) {
  road = any_roads(size)
  var told = Memory {}, heard_closed = Set<Int>(), heard_slow = Set<Int>()
  for _ in 0..8 {
    survey = any_survey(road)
    said = compose(survey, told, sim.one_of([0, 10, 25, 40, 1000]), any_major())
    for story in said.script.aired {
      places = stretches_in([story.span])
      match story.kind {
        :closed | :was_closed | :new => {}
        :reopened => expect heard_closed.has_all(places)
        :worse | :eased | :continuing => expect heard_slow.has_any(places)
        :cleared | :eased_away | :unconfirmed => expect heard_slow.has_all(places)
      }

      match story.kind {
        :closed | :was_closed => heard_closed.add_all(places)
        :reopened => heard_closed = heard_closed.difference(places)
        :cleared => heard_slow = heard_slow.difference(places)
        else => heard_slow.add_all(places)
      }
    }

    next = memory_after(said, survey.roads)
    expect stretches_in(next.closures.map(it => it.span)) == heard_closed

    // A jam's old places are only dropped by a story that says where it is now, or that it's over.
    for before in told.jams {
      places = stretches_in([before.span])
      if not said.script.aired.any(story => stretches_in([story.span]).has_any(places)) {
        expect stretches_in(next.jams.map(it => it.span)).has_all(places)
      }
    }

    told = next
  }
}

test "a damaged memory is reported, and left alone" with scenarios {
  with_sketch("S", () => {
    write_file(told_json, "[")
    result = run_command(command())
    expect result.exit_code == 1 and result.stdout == ""
    expect result.stderr.starts_with("jamnews: state/told.json: ")
    expect read_file(told_json) == "["
  })
}

test "so is one whose delays are too long to add up" with scenarios {
  with_sketch("S", () => {
    write_memory(jams: [trouble(0, 0, 1 << 56), trouble(0, 0, 1 << 56)])
    expect run_command(command()) == CommandResult {
      exit_code: 1,
      stderr: "jamnews: state/told.json: its delays are too long to be real\n",
    }
  })
}

// Returns a list for the memory file, and the sum of its delays.
fn any_troubles() -> (List<Text>, Int) {
  var troubles = List<Text>(), total = 0
  for _ in 0..Sim.below(4) {
    ids = List.filled_by(2, _ => sim.one_of([0, 0, 1, 2, 3, 4, -1, Int.max_value()]))
    seconds = sim.one_of([300, 0, 1 << 55, 1 << 56])
    seen = sim.one_of(["2027-01-08T08", "2027-01-08T09", "0000-01-01T00", "9999-12-31T23"])
    troubles.push(trouble(ids[0], ids[1], seconds, "{seen}:00:00Z"))
    total += seconds
  }

  (troubles, total)
}

test "any numbers in a memory file give a bulletin, unless they can't be added up" (_run: u8)
    with scenarios {
  with_sketch(sim.one_of(["S S ./X", "? S S/.", ". . ./."]), () => {
    ((jams, total), (closures, _), (unread, _)) = (any_troubles(), any_troubles(), any_troubles())
    write_memory(jams, closures, unread)
    text = read_file(told_json)
    result = run_command(command(options: sim.one_of(["", "--words 0", "--major 999"])))
    if total <= 1 << 56 {
      expect result.exit_code == 0
    } else {
      expect result.exit_code == 1 and result.stdout == "" and read_file(told_json) == text
    }
  })
}

test "two bulletins at once act as if one came after the other" with scenarios {
  with_sketch("S X", () => scenarios.check_concurrent(command(), command()))
}

test "whatever fails, the memory is the old one or the new one" with scenarios {
  with_sketch("S X", () => {
    scenarios.check_all_or_nothing(command(), reads: [command(options: "--dry-run")])
  })
}

test "an older file neither reopens a road nor clears a jam" with scenarios {
  with_roads(town, () => {
    m7 = "on the M7 eastbound between Ashby and Cedar Park.\n"
    expect bulletin(today("08:00"), speed_rows("closed 30 10 10", "07:59")).stdout
      == "{castle_is_closed}New delays of 11 minutes {m7}"
    expect bulletin(today("08:02"), speed_rows("30 30 90 90", "07:55")).stdout
      == "{castle_was_closed}Earlier delays may remain {m7}"

    readings = speed_rows("30 30 90", "08:00") + speed_rows("90", "07:59:59", first: 4)
    expect bulletin(today("08:04"), readings).stdout
      == "Castle Street has reopened between the market and the river.\n"
        + "Earlier delays may remain {m7}"
  })
}

test "nor does it end a closure that nobody has heard yet" with scenarios {
  with_roads(town, () => {
    write_memory(unread: [trouble(1, 1)])
    expect bulletin(today("08:02"), speed_rows("30 30 90 90", "07:55")).stdout == castle_was_closed
  })
}

test "jams that merge each go by when they were last seen" with scenarios {
  with_sketch(". . . . .", () => {
    _ = script_for("S S ... S S")
    _ = script_for("? ? ... S S", now: today("08:04"))
    _ = script_for(". S SSS S .", now: today("08:05"), taken: today("08:02"))
    expect script_for(". . ... . .", now: today("08:06"))
      == "The M1 is back to normal between B and F."
  })
}

test "in ending trouble, readings from before it was seen are gaps, and the rest count as usual" (
  _run: u8,
) with scenarios {
  set_time_limit(120s)
  layout = ". . . .. . ./. ."
  with_sketch(layout, () => {
    seen = eight_o_clock() + sim.one_of([0s, 1ms, 500ms, 999ms])
    now = seen + sim.one_of([2m, 2m + 1us, 2m + 499ms, 2m - 1ms, 0s, -20s])
    first_rows = dated_rows(any_picture(layout, "..SSX"), seen, List.filled(9, none))
    words = sim.one_of([1000, 1000, 8])
    for folder in ["real", "plain"] { _ = bulletin(seen, first_rows, "--words {words}", folder) }

    offsets = [0s, 0s, 0s, 1us, 1ms, 30s, -1us, -1ms, -1s, -2m]
    dates = List.filled_by(9, _ => some(seen + sim.one_of(offsets)))
    plain_dates = dates.map(it => if (it else seen) < seen { none } else { some(seen + 10s) })
    later = any_picture(layout, "......SX")
    outcomes = [("real", dates), ("plain", plain_dates)].map(((folder, taken)) => {
      said = bulletin(now, dated_rows(later, now, taken), "--words 1000", folder)

      // Which of the quiet scripts is read goes by all of the readings.
      (
        said.stdout.lines().filter(it => it.contains("between")).join("\n"),
        read_file("{folder}/told.json"),
      )
    })

    expect outcomes[0] == outcomes[1]
  })
}

test "a new closure is read before those that fill the slot, and then they take turns"
    with scenarios {
  with_roads(town, () => {
    write_memory(closures: [trouble(1, 1), trouble(2, 2)])
    all_closed = "closed closed closed closed"
    expect bulletin(today("08:20"), speed_rows(all_closed, "08:19"), "--words 20").stdout
      == "The M7 eastbound is closed between Ashby and Cedar Park.\n{castle_is_closed}"
    expect bulletin(today("08:40"), speed_rows(all_closed, "08:39"), "--words 20").stdout
      == "Quay Road is closed between the docks and the bridge.\n{castle_is_closed}"
    expect bulletin(today("09:00"), speed_rows("closed closed", "08:59"), "--words 20").stdout
      == "The M7 eastbound was closed between Ashby and Cedar Park at last report.\n"
  })
}

test "closures are read in the order that they've waited, as far as they fit" (_run: u8)
    with scenarios {
  set_time_limit(120s)
  layout = ". . ./././. ."
  with_sketch(layout, () => {
    var minute = 0, last_read = Map<Int, Int>(), last_seen = Map<Int, Int>()
    for _ in 0..8 {
      minute += sim.one_of([10, 10, 10, 0, 70])
      last_read.retain((place, _) => minute - (last_seen.get(place) else minute) <= 120)
      now = eight_o_clock() + 1m * minute
      input = dated_rows(any_picture(layout, "XXX??."), now, List.filled(7, some(now)))
      preview = bulletin(now, input, "--dry-run --words 1000").stdout

      waiting = preview.lines().filter(it => it.contains("closed")).sorted_by(line => {
        turn = places_in(line).map(it => last_read.get(it) else -1).min() else -1
        (turn, line.contains("was closed"), places_in(line)[0])
      })

      expect preview.lines()[..waiting.size] == waiting

      limit = sim.one_of([8, 11, 16, 20, 27, 0, 1000])
      var expected = List<Text>(), room = limit
      for line in waiting {
        if line.contains("is closed") {
          for place in places_in(line) { last_seen[place] = minute }
        }

        if line.words().count() > room { continue }
        room -= line.words().count()
        expected.push(line)
        for place in places_in(line) { last_read[place] = minute }
      }

      said = bulletin(now, input, "--words {limit}").stdout
      expect said.lines().filter(it => it.contains("closed")).join("\n") == expected.join("\n")
      for line in said.lines().filter(it => it.contains("reopened")) {
        for place in places_in(line) { _ = last_read.swap_remove(place) }
      }
    }
  })
}

test "the reporter is told when an unconfirmed closure expires" with scenarios {
  with_roads(town, () => {
    write_memory(closures: [trouble(1, 1), trouble(2, 2)])
    expect bulletin(today("10:01"), speed_rows("30 90 90", "10:00", first: 2)) == CommandResult {
      stdout: "No unusual delays have been reported.\n",
      stderr: "jamnews: little or no data for 1 of 4 segments\n"
        + "jamnews: dropped an unconfirmed closure: Castle Street between the market and the river\n",
    }
  })
}

test "a dropped closure is named as in the roads file" with scenarios {
  with_roads("segment,road,from,to,metres,usual\n1,the  A1,Ash ,Elm\u{a0}Row ,400,30\n", () => {
    _ = bulletin(today("08:00"), speed_rows("closed", "08:00"))
    expect dropped_in(bulletin(today("10:01"), ""))
      == ["jamnews: dropped an unconfirmed closure: the  A1 between Ash  and Elm\u{a0}Row "]
  })
}

test "stretches that an edit has joined go by the one that was seen last" with scenarios {
  with_roads(town, () => {
    _ = bulletin(today("08:00"), speed_rows("closed", "08:00"))
    _ = bulletin(today("08:04"), speed_rows("closed", "08:04", first: 2))
    castle = "Castle Street,the market,the river,400,30"
    write_file("roads.csv", "segment,road,from,to,metres,usual\n1,{castle}\n2,{castle}\n")
    expect bulletin(today("08:05"), speed_rows("30 30", "08:02"), "--dry-run").stdout
      == castle_was_closed

    later = bulletin(today("10:01"), "")
    expect later.stdout == castle_was_closed and dropped_in(later).is_empty()
  })
}

fn dropped_in(result: CommandResult) -> List<Text> {
  result.stderr.lines().filter(it => it.contains("dropped")).map(it => "{it}")
}

test "each closure that would have been read, had it not expired, is noted once" (_run: u8)
    with scenarios {
  set_time_limit(120s)
  layout = ". . .. ./. ./."
  with_sketch(layout, () => {
    for now in [eight_o_clock(), eight_o_clock() + 30m] {
      input = dated_rows(any_picture(layout, "XX??.S"), now, List.filled(8, some(now)))
      words = sim.one_of([1000, 16, 0])
      _ = bulletin(now, input, "--words {words}")
    }

    // Nothing has expired by nine. A clock that's set far back makes trouble expire too.
    nine = eight_o_clock() + 1h
    now = eight_o_clock() + sim.one_of([150m + 1s, 2h + 1s, 2h, -100m, -3h])
    later = any_picture(layout, "???.X")
    preview = "--words 1000 --dry-run"
    unexpired =
      bulletin(nine, dated_rows(later, nine, List.filled(8, some(min(now, nine)))), preview)

    input = dated_rows(later, now, List.filled(8, some(now)))
    dry_run = bulletin(now, input, preview)
    expected = unexpired.stdout.lines()
      .filter(it => it.contains("was closed") and not dry_run.stdout.contains(it))
      .sorted_by(it => places_in(it)[0])
      .map(it => {
        named = it.replace("The M1 was closed", "the M1").replace(" at last report.", "")
        "jamnews: dropped an unconfirmed closure: {named}"
      })

    expect dropped_in(dry_run) == expected
    real = "--words {sim.one_of([1000, 0])}"
    expect dropped_in(bulletin(now, input, real)) == expected
    expect dropped_in(bulletin(now, input, real)).is_empty()
  })
}

test "a jam that has eased and is no longer found expires when it would have" with scenarios {
  with_sketch("..", () => {
    _ = script_for("SS")
    expect script_for("s.", now: today("09:00")) == "Delays have eased on the M1 between A and B."
    expect script_for("s.", now: today("10:00")).starts_with("Earlier delays may remain")
    expect script_for("s.", now: today("10:01")) == "No unusual delays have been reported."
  })
}

test "easing needs readings from the last bulletin that saw any of the jam" with scenarios {
  with_sketch(".", () => {
    _ = script_for("SSSS .. SSSS")
    _ = script_for("???? .. SSSS", now: today("08:04"))
    expect script_for("...s ss s...", now: today("08:05"), taken: today("08:03"))
      .starts_with("Delays continue")
    expect script_for("...s ss s...", now: today("08:06"), taken: today("08:05"))
      == "Delays have eased to 4 minutes on the M1 between A and D."
  })
}

test "a closure that's unheard and unconfirmed stops a jam easing, until it reopens"
    with scenarios {
  with_sketch(".", () => {
    _ = script_for("SSSS S")
    expect script_for("SSSS X", "--words 0") == ""
    expect script_for("S... ?").lines() == [
      "The M1 was closed between B and C at last report.",
      "Delays continue on the M1 between A and B.",
    ]

    expect script_for("S... .").lines() == [
      "The M1 has reopened between B and C.",
      "Delays have eased to 6 minutes on the M1 between A and B.",
    ]
  })
}

test "eased and cleared jams go by their last figures, and then the roads file" with scenarios {
  with_sketch(".", () => {
    _ = script_for("SS/SS/SS/SSS/S")
    expect script_for("s./../S./ss./S").lines() == [
      "Delays have eased to 2 minutes on the M1 between G and H.",
      "Delays have eased on the M1 between A and B.",
      "The M1 is back to normal between C and D.",
      "Delays have eased to 6 minutes on the M1 between E and F.",
      "Delays continue on the M1 between I and J.",
    ]
  })
}

test "listeners are kept up to date on a big jam" with scenarios {
  roads_csv = """
    segment,road,from,to,metres,usual
    1,Castle Street,the market,the river,400,30
    2,Quay Road,the docks,the bridge,1000,30
    3,the M7 eastbound,Ashby,Cedar Park,1000,90
    4,the M7 eastbound,Ashby,Cedar Park,1000,90
    5,the M7 eastbound,Cedar Park,the airport,1000,90
    6,the M7 eastbound,Cedar Park,the airport,200,90
    """

  with_roads(roads_csv, () => {
    write_memory(jams: [trouble(2, 2, 180), trouble(3, 6, 1792)])
    castle = "on Castle Street between the market and the river."
    quay = "on Quay Road between the docks and the bridge."
    quay_is_clear = "Quay Road is back to normal between the docks and the bridge."
    m7 = "on the M7 eastbound between Ashby and the airport."
    m7_end = "on the M7 eastbound between Cedar Park and the airport."

    expect bulletin(
      today("08:20"),
      speed_rows("7 30 6 6 6 12", "08:19"),
      "--major 10 --words 28",
    ).stdout == "Delays of 29 minutes continue {m7}\nNew delays of 3 minutes {castle}\n"

    thin = speed_rows("7 30", "08:39")
      + speed_rows("6 6", "08:39", first: 3, vehicles: 3)
      + speed_rows("6 6", "08:39", first: 5)
    expect bulletin(today("08:40"), thin, "--major 10").stdout
      == "Delays of 30 minutes continue {m7}\n{quay_is_clear}\nDelays continue {castle}\n"
    expect bulletin(today("09:00"), speed_rows("30 12 90 90 10", "08:59")).stdout
      == "New delays of 3 minutes {quay}\nDelays have eased to 5 minutes {m7_end}\n"
        + "Castle Street is back to normal between the market and the river.\n"
    expect bulletin(today("09:20"), speed_rows("30 12 90 90 6 36", "09:19"), "--major 10").stdout
      == "Delays have grown to 10 minutes {m7_end}\nDelays continue {quay}\n"
    expect bulletin(today("09:40"), speed_rows("7 12 90 90 90", "09:39"), "--major 10").stdout
      == "Delays have eased {m7_end}\nNew delays of 3 minutes {castle}\nDelays continue {quay}\n"
    expect bulletin(today("10:00"), speed_rows("7 30 90 90 90", "09:59"), "--major 10").stdout
      == "{quay_is_clear}\nDelays continue {castle}\nEarlier delays may remain {m7_end}\n"
  })
}

test "major stories follow closures, in the usual order" with scenarios {
  roads_csv = """
    segment,road,from,to,metres,usual
    1,South Road,Ashby,Elm,1500,30
    2,North Road,Ashby,Elm,1500,30
    3,East Road,Ashby,Elm,1500,30
    4,West Road,Ashby,Elm,1500,30
    5,West Road,Ashby,Elm,100,30
    6,Mill Lane,Ashby,Elm,1500,30
    7,Dock Road,Ashby,Elm,1500,30
    """

  with_roads(roads_csv, () => {
    write_memory(jams: [
      trouble(1, 1, 1199),
      trouble(2, 2, 1200),
      trouble(3, 3, 1200),
      trouble(4, 5, 1200),
      trouble(7, 7, 1201),
    ])
    readings = speed_rows("5 5", "08:03")
      + speed_rows("10", "07:59:59", first: 3)
      + speed_rows("30 closed 10 30", "08:03", first: 4)
    expect bulletin(today("08:04"), readings, "--major 20").stdout.lines() == [
      "West Road is closed between Ashby and Elm.",
      "Dock Road is back to normal between Ashby and Elm.",
      "Delays have eased to 15 minutes on North Road between Ashby and Elm.",
      "Delays of 15 minutes continue on South Road between Ashby and Elm.",
      "Delays continue on East Road between Ashby and Elm.",
      "New delays of 6 minutes on Mill Lane between Ashby and Elm.",
      "Earlier delays may remain on West Road between Ashby and Elm.",
    ]
  })
}

test "a last figure is major to the nearest minute, and then comes before a reopening"
    with scenarios {
  with_sketch(".", () => {
    (seconds, first_words) = each((570, "The M1 is back to normal"), (569, "The M1 has reopened"))
    _ = script_for("X/S")
    memory = read_file(told_json) else panic("the bulletin was remembered")
    write_file(told_json, memory.replace("340", "{seconds}"))
    expect script_for("./.", "--major 10").starts_with(first_words)
  })
}

test "--major takes a whole number from 1 to 999, and leaves --queues alone" with scenarios {
  with_sketch("S", () => {
    for minutes in ["0", "1000", "-1", "1.5", "1e1", "10m", "ten", ""] {
      result = run_command(command(options: "--major {minutes}", state: none))
      expect result.exit_code == 2 and result.stdout == "" and result.stderr.contains("major")
    }

    expect bulletin(options: "--queues --major {each(1, 999)}", state: none)
      == bulletin(options: "--queues", state: none)
  })
}

const more_news = "More travel news in twenty minutes.\n"
const signing_off = `--sign-off "More travel news in twenty minutes."`

test "the sign-off ends the script, and isn't remembered" with scenarios {
  roads_csv = """
    segment,road,from,to,metres,usual
    1,Castle Street,the market,the river,400,30
    2,Quay Road,the docks,the bridge,1000,30
    3,the M7 eastbound,Ashby,Cedar Park,1000,90
    4,the M7 eastbound,Cedar Park,the airport,1000,90
    """

  with_roads(roads_csv, () => {
    m7 = "on the M7 eastbound between Ashby and Cedar Park.\n"
    expect bulletin(today("08:00"), speed_rows("30 30 6 90", "07:59"), signing_off)
      == CommandResult { stdout: "New delays of 9 minutes {m7}{more_news}" }

    credit = "Travel news with Ashby Tyres, open until six."
    preview = "--major 5 --dry-run --sign-off '{credit}'"
    expect bulletin(today("08:20"), speed_rows("closed 12 6 90", "08:19"), preview).stdout
      == "{castle_is_closed}Delays of 9 minutes continue {m7}"
        + "New delays of 3 minutes on Quay Road between the docks and the bridge.\n{credit}\n"
    expect bulletin(today("08:20"), speed_rows("30 30 6 90", "08:19")).stdout
      == "Delays continue {m7}"
  })
}

test "the sign-off follows a script with no stories, and leaves --queues alone" with scenarios {
  with_sketch("..", () => {
    expect bulletin(options: "--sign-off '  iTravel,   on 96.4\u{a0}FM '", state: none).stdout
      == "No unusual delays have been reported.\niTravel, on 96.4 FM\n"
    show("??")
    expect bulletin(options: signing_off, state: none).stdout
      == "Traffic information is limited just now.\n{more_news}"
    show("S.")
    expect bulletin(options: "--queues {signing_off}", state: none)
      == bulletin(options: "--queues", state: none)
  })
}

test "a sign-off that's blank or holds a control character is refused" with scenarios {
  with_sketch("S", () => {
    for text in [
      "",
      "   ",
      "\u{a0}\u{2003}",
      "More travel news\nin twenty minutes.",
      "a\tb",
      "a\n",
      "\ra",
      "\u{1b}[2J",
      "a\u{7f}",
      "a\u{85}b",
      "a\u{2028}b",
      "\u{202e}a",
    ] {
      result = run_command(command(options: shlex.join(["--sign-off", text])))
      expect result.exit_code == 2 and result.stdout == "" and result.stderr.contains("--sign-off")
    }

    expect read_file(told_json) is none
  })
}

test "a jam gives way to the sign-off, and is still news next time" with scenarios {
  with_sketch("S", () => {
    jam = "New delays of 6 minutes on the M1 between A and B.\n"
    expect bulletin(options: "{signing_off} --words 17")
      == CommandResult { stdout: more_news, stderr: "jamnews: no room for 1 story\n" }
    expect bulletin(options: "{signing_off} --words 18")
      == CommandResult { stdout: jam + more_news }
  })
}

test "the reporter is told when the sign-off is left out" with scenarios {
  with_sketch("X/X", () => {
    (first, second) = ("The M1 is closed between A and B.\n", "The M1 is closed between C and D.\n")
    no_room = "jamnews: no room for the sign-off\n"
    expect bulletin(options: "{signing_off} --words 22", state: none)
      == CommandResult { stdout: first + second + more_news }
    expect bulletin(options: "{signing_off} --words 21", state: none)
      == CommandResult { stdout: first + second, stderr: no_room }

    // Here it would fit, but a closure doesn't.
    expect bulletin(options: "{signing_off} --words 15", state: none) == CommandResult {
      stdout: first,
      stderr: "jamnews: no room for 1 story, including 1 closure\n{no_room}",
    }

    show(".")
    expect bulletin(options: "{signing_off} --words 5", state: none)
      == CommandResult { stderr: no_room }
  })
}

test "a sign-off changes a morning only by the words that it takes" (_run: u8) with scenarios {
  with_sketch(".", () => {
    for _ in 0..4 {
      show(any_picture(". ././.", "..sSS?X"))
      limit = Sim.below(50)
      words = 1 + Sim.below(14)
      text = List.filled(words, "la").join(" ")

      unsigned = bulletin(options: "--words 1000 --dry-run", state: "plain").stdout
      closure_words =
        unsigned.lines().filter(it => it.contains(" closed ")).join(" ").words().count()
      fits = closure_words + words <= limit
      shorter = bulletin(options: "--words {limit - if fits { words } else { 0 }}", state: "plain")
      expect bulletin(options: "--words {limit} --sign-off '{text}'")
        == if fits {
          CommandResult { ..shorter, stdout: "{shorter.stdout}{text}\n" }
        } else {
          CommandResult { ..shorter, stderr: "{shorter.stderr}jamnews: no room for the sign-off\n" }
        }

      expect read_file(told_json) == read_file("plain/told.json")
    }
  })
}

test "a standstill is a jam, on readings that are trusted enough to end one" with scenarios {
  with_roads(town, () => {
    (taken, vehicles) = each(("07:54", 20), ("07:51", 20), ("07:59", 3))
    standstill = speed_rows("30 30 0 0", taken, vehicles: vehicles)
    m7 = "on the M7 eastbound between Ashby and Cedar Park.\n"
    expect bulletin(today("08:00"), standstill)
      == CommandResult { stdout: "New delays of 39 minutes {m7}" }
    expect bulletin(today("08:20"), speed_rows("30 30 7 7", "08:12")).stdout
      == "Delays have eased to 16 minutes {m7}"
  })
}

test "a jam isn't back to normal while its road was closed at last report" with scenarios {
  with_roads(town, () => {
    _ = bulletin(today("07:40"), speed_rows("3 30 90 90", "07:39"))
    _ = bulletin(today("08:00"), speed_rows("closed 30 90 90", "07:59"), "--words {each(0, 90)}")
    castle = "Castle Street between the market and the river.\n"
    expect bulletin(today("08:02"), speed_rows("30 30 90 90", "07:55")).stdout
      == "{castle_was_closed}Earlier delays may remain on {castle}"
    expect bulletin(today("08:20"), speed_rows("30 30 90 90", "08:19")).stdout.lines() == [
      "Castle Street has reopened between the market and the river.",
      "Castle Street is back to normal between the market and the river.",
    ]
  })
}

test "a roads file in which a stretch comes back is refused with its line" with scenarios {
  with_roads(town, () => {
    _ = bulletin(today("07:40"), speed_rows("closed 30 90 90", "07:39"))
    memory = read_file(told_json)
    write_file(
      "roads.csv",
      """
        segment,road,from,to,metres,usual
        1,the M7 eastbound,Ashby,Birch Cross,500,95
        2,the M7 westbound,Birch Cross,Ashby,500,95
        3,the M7 eastbound,Ashby,Birch Cross,500,95
        4,the M7 westbound,Birch Cross,Ashby,500,95
        """,
    )
    result = run_command(
      command(options: each("", "--queues"), readings: "-"),
      input: "segment,kmh,vehicles,time\n" + speed_rows("closed 95 95 95", "07:59"),
    )
    expect result == CommandResult {
      exit_code: 1,
      stderr: "jamnews: roads.csv: line 4: the rows for the M7 eastbound between Ashby and Birch "
        + "Cross have to be next to each other\n",
    }

    expect read_file(told_json) == memory
  })
}

test "a short jam gets its all-clear between two closures" with scenarios {
  with_sketch(". . .", () => {
    _ = script_for(". S .")
    expect script_for("X . X", now: today("08:20"), taken: today("08:19")).lines() == [
      "The M1 is closed between A and B.",
      "The M1 is closed between C and D.",
      "The M1 is back to normal between B and C.",
    ]
  })
}

test "a morning with a standstill, and jams that give way to closures" with scenarios {
  roads_csv = """
    segment,road,from,to,metres,usual
    1,the M7 eastbound,Ashby,Birch Cross,500,95
    2,the M7 eastbound,Ashby,Birch Cross,500,95
    3,the M7 eastbound,Ashby,Birch Cross,500,95
    4,Castle Street,the market,the river,200,25
    5,Castle Street,the market,the river,200,25
    6,High Street,the station,the bank,400,30
    7,High Street,the bank,the church,400,30
    8,High Street,the church,the park,400,30
    """

  with_roads(roads_csv, () => {
    m7 = "on the M7 eastbound between Ashby and Birch Cross.\n"
    castle = "between the market and the river.\n"
    high = "between the bank and the church.\n"
    high_is_closed = "High Street is closed between the station and the bank.\n"
      + "High Street is closed between the church and the park.\n"
    may_remain = "Earlier delays may remain on Castle Street {castle}"

    standstill = speed_rows("0 0 0", "07:39", vehicles: 3)
    expect bulletin(
      today("07:40"),
      standstill + speed_rows("3 3 30 4 30", "07:39", first: 4),
    ).stdout
      == "New delays of 29 minutes {m7}New delays of 7 minutes on Castle Street {castle}"
        + "New delays of 5 minutes on High Street {high}"

    closing = speed_rows("closed 25 closed 30 closed", "07:59", first: 4)
    expect bulletin(today("08:00"), speed_rows("7 7 7", "07:52") + closing).stdout
      == "{castle_is_closed}{high_is_closed}Delays have eased to 12 minutes {m7}"
        + "High Street is back to normal {high}{may_remain}"

    speeds = "7 7 7 25 25 closed 30 closed"
    expect bulletin(today("08:02"), speed_rows(speeds, "07:55")).stdout
      == "{high_is_closed}{castle_was_closed}Delays continue {m7}{may_remain}"
    expect bulletin(today("08:20"), speed_rows(speeds, "08:19")).stdout
      == "{high_is_closed}Castle Street has reopened {castle}"
        + "Castle Street is back to normal {castle}Delays continue {m7}"
  })
}

const ring_road = """
  segment,road,from,to,metres,usual
  1,the Ring Road clockwise,Mill Lane,the hospital,400,50
  2,the Ring Road clockwise,the hospital,Station Road,1200,50
  3,the Ring Road clockwise,Station Road,Mill Lane,400,50
  4,the Ring Road anticlockwise,Mill Lane,Station Road,400,50
  5,the Ring Road anticlockwise,Station Road,the hospital,1200,50
  6,the Ring Road anticlockwise,the hospital,Mill Lane,400,50
  """

test "a queue across a ring's first row is listed whole, where it starts" with scenarios {
  roads_csv = """
    segment,road,from,to,metres,usual
    1,North Road,Ashby,Elm,1000,90
    2,South Road,Ashby,Elm,1000,90
    3,East Road,Ashby,Elm,1000,90
    4,West Road,Ashby,Elm,1000,90
    5,the Ring Road clockwise,Mill Lane,the hospital,400,50
    6,the Ring Road clockwise,the hospital,Station Road,1200,50
    7,the Ring Road clockwise,Station Road,Mill Lane,400,50
    """

  with_roads(roads_csv, () => {
    readings = "1,6,5,2027-01-08T07:50:00Z\n2,6,5,2027-01-08T07:49:59Z\n"
      + "3,6,3,2027-01-08T07:59:00Z\n4,6,2,2027-01-08T07:59:00Z\n"
      + speed_rows("10 50 10", "07:59", first: 5)
    expect bulletin(today("08:00"), readings, "--queues").stdout.lines() == [
      "road,from,to,first_segment,last_segment,seconds",
      "North Road,Ashby,Elm,1,1,560",
      "East Road,Ashby,Elm,3,3,560",
      "the Ring Road clockwise,Station Road,the hospital,7,5,230",
    ]
  })
}

test "trouble across a ring's first row is one story, and so is its end" with scenarios {
  with_roads(ring_road, () => {
    expect bulletin(today("08:00"), speed_rows("3 50 3 closed 50 closed", "07:59")).stdout.lines()
      == [
        "The Ring Road anticlockwise is closed between the hospital and Station Road.",
        "New delays of 15 minutes on the Ring Road clockwise between Station Road and the hospital.",
      ]

    expect bulletin(today("08:20"), speed_rows("50 50 50 50 50 50", "08:19")).stdout.lines() == [
      "The Ring Road anticlockwise has reopened between the hospital and Station Road.",
      "The Ring Road clockwise is back to normal between Station Road and the hospital.",
    ]
  })
}

// Returns a ring's segments. The first and the last are too long for a queue to join across them.
fn any_ring(size: Int) -> List<plain.Segment> {
  var place = 0
  segments = List.filled_by(size + 2, at => {
    if at > 0 and (at == size + 1 or Sim.below(3) < 2) { place += 1 }
    metres = if at == 0 or at == size + 1 { 251 } else { sim.one_of([250, 100, 251, 500, 501]) }
    plain.Segment { road: "Ring", from: "P{place}", to: "P{place + 1}", metres, usual: 90 }
  })

  segments.map(it => if it.from == "P{place}" { plain.Segment { ..it, to: "P0" } } else { it })
}

// Any readings, except that the first and last segments are neither slow nor closed.
fn any_ring_readings(ring: [plain.Segment]) -> List<plain.Segment> {
  speeds = sim.one_of([[90, 90, 90, 90], [90, 90, 70, 8], [90, 40, 8, 0]])
  List.filled_by(ring.size, at => {
    is_inner = 0 < at < ring.size - 1
    plain.Segment {
      ..ring[at],
      kmh: if is_inner { sim.one_of(speeds) } else { 90 },
      vehicles: sim.one_of([9, 9, 9, 9, 9, 9, 2, 0]),
      is_closed: is_inner and Sim.below(12) == 11,
    }
  })
}

type RingSize = Int where 1 <= it <= 12

test "unless trouble goes all the way round, where a ring's rows start changes no story" (
  size: RingSize,
) {
  set_time_limit(120s)
  ring = any_ring(size)
  morning = List.filled_by(6, _ => (any_ring_readings(ring), sim.one_of([1000, 1000, 1000, 0])))
  (before, after) = (sketch(sim.one_of(["", "S", "? X"])), sketch("//////S ?"))
  var outcomes = List<List<Text>>()
  for start in 0..ring.size {
    if start > 0 and ring[start].from == ring[start - 1].from { continue }
    var told = Memory {}, said = List<Text>()
    for number, (segments, words) in morning {
      survey = survey_of(before + segments[start..] + segments[..start] + after)
      composed = compose(survey, told, words, 5)
      told = memory_after(composed, survey.roads)
      listed = queues.to_csv(survey.roads, survey.jams, ends => ends.map(_ => 0))
      for line in (composed.script.text + listed).lines() { said.push("{number}: {line}") }
    }

    outcomes.push(said.sorted())
  }

  for it in outcomes { expect it == outcomes[0] }
}
