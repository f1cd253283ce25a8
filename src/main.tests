// These tests run the real main on a simulated machine.
import shlex
import sim
import tasks
import server/scenarios { CommandResult, read_file, run_command, start_command, write_file }
import ./fixtures { any_roads, eight_o_clock, sketch, with_any_readings, with_data_lost }
import ./plain
import ./spans { Span }

const command = "roads.csv now.csv --now 2027-01-08T08:00:00Z"
const remembering = "{command} --state state"

// Runs the scene on a machine whose two files hold this picture (see `sketch`).
fn with_road(picture: Str, scene: fn()) {
  scenarios.run(main, autostart: false, () => {
    show(picture)
    scene()
  })
}

fn show(picture: Str) {
  write_file("roads.csv", fixtures.roads_text(sketch(picture)))
  write_file("now.csv", fixtures.feed_text(sketch(picture)))
}

fn bulletin(picture: Str, options: Str = "") -> Text {
  show(picture)
  result = run_command("{remembering} {options}")
  expect result.exit_code == 0
  result.stdout.trim()
}

test "jams are listed with their exact seconds" with scenarios {
  with_road(".s S? ..", () => {
    expect run_command("{command} --queues") == CommandResult {
      stdout: "road,from,to,first_segment,last_segment,seconds\nthe M1,A,C,1,2,400\n",
      stderr: "jamnews: little or no data for 1 of 6 segments\n",
    }
  })
}

test "the script has closures and then jams, as far as they fit" with scenarios {
  with_road("ss . .X X./X", () => {
    closed = "The M1 is closed between C and E.\nThe M1 is closed between F and G.\n"
    jam = "New delays of 2 minutes on the M1 between A and B.\n"
    expect run_command("{command} --words 28") == CommandResult { stdout: closed + jam }
    expect run_command("{command} --words 27")
      == CommandResult { stdout: closed, stderr: "jamnews: no room for 1 story\n" }
    expect run_command("{command} --words 0")
      == CommandResult { stderr: "jamnews: no room for 3 stories, including 2 closures\n" }
  })
}

test "a quiet day and a dead feed sound different" with scenarios {
  with_road("..", () => {
    expect run_command(command).stdout == "No unusual delays have been reported.\n"
    show("??")
    expect run_command(command).stdout == "Traffic information is limited just now.\n"
  })
}

test "readings too old or thin to show a jam aren't taken for quiet roads" with scenarios {
  with_road("SS", () => {
    write_file("now.csv", fixtures.feed_text(sketch("SS").map(it => {
      each(plain.Segment { ..it, age: 780 }, plain.Segment { ..it, vehicles: 1 })
    })))

    expect run_command(command) == CommandResult {
      stdout: "Traffic information is limited just now.\n",
      stderr: "jamnews: little or no data for 2 of 2 segments\n",
    }
  })
}

test "readings can come from standard input" with scenarios {
  with_road(".", () => {
    input = fixtures.feed_text(sketch("S."))
    result = run_command("roads.csv - --now 2027-01-08T08:00:00Z", input: input)
    expect result.stdout.contains("6 minutes")
    expect result.stderr == "jamnews: ignored 1 row for unknown segments\n"
  })
}

test "readings that take two minutes to arrive aren't from the future" with scenarios {
  with_road(".", () => {
    process = start_command("roads.csv -")
    _ = tasks.sleep(2m)
    process.type_text("segment,kmh,vehicles,time\n0,closed,,{Clock.now()}\n")
    process.close_input()
    expect process.wait_for_exit(1m) == 0
    expect process.stdout() == "The M1 is closed between A and B.\n"
  })
}

// Four rows, each with the minutes that pass before it arrives, and whether it says `closed`.
type Minutes = Int where 0 <= it <= 8
type Arrivals = [(Minutes, Bool); 4]

test "however slowly its rows arrive, a bulletin is for the time that they end" (
  arrivals: Arrivals,
  last_pause: Minutes,
) with scenarios {
  with_road("./././.", () => {
    process = start_command("roads.csv -")
    var text = "segment,kmh,vehicles,time\n"
    process.type_text(text)
    for id, (pause, is_closed) in arrivals {
      _ = tasks.sleep(1m * pause)

      // The rows are half a minute old, so that no age is near a limit.
      row = "{id},{if is_closed { "closed" } else { "0" }},9,{Clock.now() - 30s}\n"
      process.type_text(row)
      text.add(row)
    }

    _ = tasks.sleep(1m * last_pause)
    ended = Clock.now()
    process.close_input()
    expect process.wait_for_exit(1m) == 0

    write_file("now.csv", text)
    from_file = run_command("roads.csv now.csv --now {ended}")
    expect (process.stdout(), process.stderr()) == (from_file.stdout, from_file.stderr)
    expect run_command("roads.csv now.csv") == from_file
  })
}

test "a file that's wrong or missing stops the command" with scenarios {
  with_road(".", () => {
    write_file("now.csv", "segment,kmh,vehicles,time\n0,50")
    expect run_command(command) == CommandResult {
      exit_code: 1,
      stderr: "jamnews: now.csv: line 2: expected 4 cells, but found 2\n",
    }

    expect run_command("{command} --usual noon") == CommandResult {
      exit_code: 1,
      stderr: "jamnews: roads.csv: line 1: --usual has to be one of: usual\n",
    }

    expect run_command("x now.csv")
      == CommandResult { exit_code: 2, stderr: "jamnews: \"x\": no such file or folder\n" }
    expect run_command("--help").stdout.contains("usage")
  })
}

test "a large roads file whose numbers turn blank is refused with its line" with scenarios {
  with_road(".", () => {
    rows_text = "1,a,b,c,1,1\n".repeat(54_614) + "1,a,b,c,,\n1,a,b,d,,\n".repeat(7000)
    write_file("roads.csv", "segment,road,from,to,metres,usual\n{rows_text}")
    expect run_command(command) == CommandResult {
      exit_code: 1,
      stderr: "jamnews: roads.csv: line 54616: metres has to be a whole number from 1 to 65535\n",
    }
  })
}

test "lost output is reported, and its news isn't remembered" with scenarios {
  with_road("S", () => {
    process = start_command(remembering)
    process.close_output()
    expect process.wait_for_exit(1m) == 3
    expect bulletin("S").starts_with("New delays")
  })
}

test "a morning's bulletins" with scenarios {
  with_road("..", () => {
    place = "between A and B"
    expect bulletin("S.") == "New delays of 6 minutes on the M1 {place}."
    expect bulletin("S.") == "Delays continue on the M1 {place}."
    expect bulletin("SS") == "Delays have grown to 11 minutes on the M1 {place}."
    expect bulletin("??") == "Earlier delays may remain on the M1 {place}."
    expect bulletin("..") == "The M1 is back to normal {place}."
    expect bulletin("X.") == "The M1 is closed {place}."
    expect bulletin("?.") == "The M1 was closed {place} at last report."
    expect bulletin("..") == "The M1 has reopened {place}."
    expect bulletin("..") == "No unusual delays have been reported."
  })
}

test "a story stays new until it's really been aired" with scenarios {
  with_road("..", () => {
    expect bulletin("S", "--words 5") == ""
    expect bulletin("S", "--dry-run").starts_with("New delays")
    expect bulletin("S").starts_with("New delays")
    expect bulletin("S", "--dry-run").starts_with("Delays continue")
  })
}

test "each kind of news waits for a bulletin that has room" with scenarios {
  with_road("..", () => {
    for (picture, words) in [
      ("S..", "New delays"),
      ("SSS", "grown"),
      ("SS.", "eased to 11 minutes"),
      ("s..", "eased on"),
      ("...", "back to normal"),
      ("X..", "is closed"),
      ("...", "has reopened"),
    ] {
      for _ in 0..2 { expect bulletin(picture, "--words 7") == "" }
      expect bulletin(picture).contains(words)
    }
  })
}

test "a closure that didn't fit is still read if its row goes missing" with scenarios {
  with_road("...", () => {
    expect bulletin("X..", "--words 7") == ""
    expect bulletin("?..") == "The M1 was closed between A and B at last report."
    expect bulletin("...") == "The M1 has reopened between A and B."
  })
}

test "only the part of a closure that was read out reopens" with scenarios {
  with_road(". . .", () => {
    expect bulletin("X . .") == "The M1 is closed between A and B."
    expect bulletin("X X X", "--words 7") == ""
    expect bulletin(". . .") == "The M1 has reopened between A and B."
  })
}

test "a jam that spreads unheard is still news where it has spread to" with scenarios {
  with_road(". . .", () => {
    expect bulletin("S . .") == "New delays of 6 minutes on the M1 between A and B."
    expect bulletin("S S S", "--words 7") == ""
    expect bulletin(". . S").lines() == [
      "New delays of 6 minutes on the M1 between C and D.",
      "The M1 is back to normal between A and B.",
    ]
  })
}

test "a jam that shrinks unheard clears where listeners heard that it was" with scenarios {
  with_road(". . .", () => {
    expect bulletin("S S S") == "New delays of 17 minutes on the M1 between A and D."
    expect bulletin("S . .", "--words 7") == ""
    expect bulletin(". . .") == "The M1 is back to normal between A and D."
  })
}

fn survey_of(segments: [plain.Segment]) -> Survey {
  (roads, current) = fixtures.parse_both(segments)
  jams = queues.find_jams(roads, current.readings)
  Survey { now: eight_o_clock(), roads, feed: current, jams }
}

fn any_survey(road: [plain.Segment]) -> Survey {
  recovered = road.map(it => plain.Segment { ..it, kmh: 90, vehicles: 9 })
  real = with_any_readings(road)
  survey_of(sim.one_of([real, with_data_lost(real), recovered]))
}

fn any_major() -> MajorMinutes? { MajorMinutes.of(sim.one_of([0, 1, 5, 15])) }

// What the next run reads from the memory file. A segment's id is its position.
fn memory_after(said: Bulletin, roads: Roads) -> Memory {
  memory = stories.remember(said.found, said.script.aired)
  text = saved.encode(roads, memory, segments => segments.map(it => Int(it)))
  saved.decode(roads, text, ids => ids.map(id => Size.of(id)))
}

fn is_news(story: Story) -> Bool {
  story.kind is :new | :worse | :eased | :eased_away | :cleared | :reopened
}

fn headlines(found: [Story]) -> List<Text> {
  found.map(it => "{it.kind} {it.span.first}-{it.span.last} {it.seconds} {it.last_figure}")
}

type Count = Int where 1 <= it <= 30

test "after any morning, the news that's left is just what didn't fit" (size: Count) {
  road = any_roads(size)
  var told = Memory {}
  for _ in 0..6 {
    survey = any_survey(road)
    said = compose(survey, told, sim.one_of([0, 10, 25, 40, 1000]), any_major())
    told = memory_after(said, survey.roads)

    waiting = said.found.filter(it => is_news(it) and not said.script.aired.has(it))
    again = compose(survey, told, 1000, any_major()).script.aired
    expect headlines(again.filter(is_news)).sorted() == headlines(waiting).sorted()
    expect headlines(again.filter(it => it.kind.is_closure)).sorted()
      == headlines(said.found.filter(it => it.kind.is_closure)).sorted()
  }
}

fn stretches_in(spans: [Span]) -> Set<Int> {
  Set.of(spans.flat_map(span => span.stretches().map(it => Int(it))))
}

test "a bulletin only follows up what listeners have really heard" (size: Count) {
  road = any_roads(size)
  var told = Memory {}, heard_closed = Set<Int>(), heard_slow = Set<Int>()
  for _ in 0..8 {
    survey = any_survey(road)
    said = compose(survey, told, sim.one_of([0, 10, 25, 40, 1000]), any_major())
    for story in said.script.aired {
      places = stretches_in([story.span])
      match story.kind {
        :closed | :was_closed | :new => {}
        :reopened => expect heard_closed.has_all(places)
        :worse | :eased | :continuing => expect heard_slow.has_any(places)
        :cleared | :eased_away | :unconfirmed => expect heard_slow.has_all(places)
      }

      match story.kind {
        :closed | :was_closed => heard_closed.add_all(places)
        :reopened => heard_closed = heard_closed.difference(places)
        :cleared => heard_slow = heard_slow.difference(places)
        else => heard_slow.add_all(places)
      }
    }

    next = memory_after(said, survey.roads)
    expect stretches_in(next.closures.map(it => it.span)) == heard_closed

    // A jam's old places are only dropped by a story that says where it is now, or that it's over.
    for before in told.jams {
      places = stretches_in([before.span])
      if not said.script.aired.any(story => stretches_in([story.span]).has_any(places)) {
        expect stretches_in(next.jams.map(it => it.span)).has_all(places)
      }
    }

    told = next
  }
}

test "a damaged memory is reported, and left alone" with scenarios {
  with_road("S", () => {
    write_file("state/told.json", "[")
    result = run_command(remembering)
    expect result.exit_code == 1 and result.stdout == ""
    expect result.stderr.starts_with("jamnews: state/told.json: ")
    expect read_file("state/told.json") == "["
  })
}

test "so is one whose delays are too long to add up" with scenarios {
  with_road("S", () => {
    entry = `{"first_segment":0,"last_segment":0,"seconds":72057594037927936,`
      + `"last_seen":"2027-01-08T08:00:00Z"}`
    write_file("state/told.json", `{"closures":[],"jams":[` + "{entry},{entry}]}")
    expect run_command(remembering) == CommandResult {
      exit_code: 1,
      stderr: "jamnews: state/told.json: its delays are too long to be real\n",
    }
  })
}

// Returns a list for the memory file, and the sum of its delays.
fn any_entries() -> (Text, Int) {
  var entries = List<Text>(), total = 0
  for _ in 0..Sim.below(4) {
    ids = List.filled_by(2, _ => sim.one_of([0, 0, 1, 2, 3, 4, -1, Int.max_value()]))
    seconds = sim.one_of([300, 0, 1 << 55, 1 << 56])
    seen = sim.one_of(["2027-01-08T08", "2027-01-08T09", "0000-01-01T00", "9999-12-31T23"])
    ends = "\"first_segment\":{ids[0]},\"last_segment\":{ids[1]}"
    entries.push("\{{ends},\"seconds\":{seconds},\"last_seen\":\"{seen}:00:00Z\"}")
    total += seconds
  }

  ("[{entries.join(",")}]", total)
}

test "any numbers in a memory file give a bulletin, unless they can't be added up" (_run: u8)
    with scenarios {
  with_road(sim.one_of(["S S ./X", "? S S/.", ". . ./."]), () => {
    ((jams, total), (closures, _), (unread, _)) = (any_entries(), any_entries(), any_entries())
    text = "\{\"jams\":{jams},\"closures\":{closures},\"unread_closures\":{unread}}"
    write_file("state/told.json", text)
    result = run_command("{remembering} {sim.one_of(["", "--words 0", "--major 999"])}")
    if total <= 1 << 56 {
      expect result.exit_code == 0
    } else {
      expect result.exit_code == 1 and result.stdout == "" and read_file("state/told.json") == text
    }
  })
}

test "two bulletins at once act as if one came after the other" with scenarios {
  with_road("S X", () => scenarios.check_concurrent(remembering, remembering))
}

test "whatever fails, the memory is the old one or the new one" with scenarios {
  with_road("S X", () => {
    scenarios.check_all_or_nothing(remembering, reads: ["{remembering} --dry-run"])
  })
}

fn with_town(scene: fn()) {
  scenarios.run(main, autostart: false, () => {
    write_file(
      "roads.csv",
      """
        segment,road,from,to,metres,usual
        1,Castle Street,the market,the river,400,30
        2,Quay Road,the docks,the bridge,400,30
        3,the M7 eastbound,Ashby,Cedar Park,1000,90
        4,the M7 eastbound,Ashby,Cedar Park,1000,90
        """,
    )
    scene()
  })
}

// A row for each speed, from the segment `first` on.
fn town_rows(speeds: Str, taken: Str, first: Int = 1) -> Text {
  var text = ""
  for at, kmh in speeds.words().list() { text.add("{first + at},{kmh},20,2027-01-08T{taken}Z\n") }
  text
}

fn in_town(now: Str, readings: Str, options: Str = "") -> CommandResult {
  result = run_command(
    "roads.csv - --state state --now 2027-01-08T{now}Z {options}",
    input: "segment,kmh,vehicles,time\n{readings}",
  )
  expect result.exit_code == 0
  result
}

// An entry of the memory file, for a closure of one segment that was last seen at 8:00.
fn seen_at_eight(id: Int) -> Text {
  "\{\"first_segment\":{id},\"last_segment\":{id},"
    + `"seconds":0,"last_seen":"2027-01-08T08:00:00Z"}`
}

const castle_is_closed = "Castle Street is closed between the market and the river.\n"

const castle_was_closed =
  "Castle Street was closed between the market and the river at last report.\n"

test "an older file neither reopens a road nor clears a jam" with scenarios {
  with_town(() => {
    m7 = "on the M7 eastbound between Ashby and Cedar Park.\n"
    expect in_town("08:00:00", town_rows("closed 30 10 10", "07:59:00")).stdout
      == "{castle_is_closed}New delays of 11 minutes {m7}"
    expect in_town("08:02:00", town_rows("30 30 90 90", "07:55:00")).stdout
      == "{castle_was_closed}Earlier delays may remain {m7}"

    readings = town_rows("30 30 90", "08:00:00") + town_rows("90", "07:59:59", first: 4)
    expect in_town("08:04:00", readings).stdout
      == "Castle Street has reopened between the market and the river.\n"
        + "Earlier delays may remain {m7}"
  })
}

test "nor does it end a closure that nobody has heard yet" with scenarios {
  with_town(() => {
    write_file(
      "state/told.json",
      `{"jams":[],"closures":[],"unread_closures":[` + "{seen_at_eight(1)}]}",
    )
    expect in_town("08:02:00", town_rows("30 30 90 90", "07:55:00")).stdout == castle_was_closed
  })
}

test "jams that merge each go by when they were last seen" with scenarios {
  with_road(". . . . .", () => {
    said = [
      ("08:00:00", "S S ... S S", "08:00:00"),
      ("08:04:00", "? ? ... S S", "08:04:00"),
      ("08:05:00", ". S SSS S .", "08:02:00"),
      ("08:06:00", ". . ... . .", "08:06:00"),
    ].map(((now, picture, taken)) => {
      show(picture)
      input = fixtures.feed_text(sketch(picture)).replace("08:00:00", taken)
      run_command("roads.csv - --state state --now 2027-01-08T{now}Z", input: input).stdout
    })

    expect said[3] == "The M1 is back to normal between B and F.\n"
  })
}

// A picture for `sketch`, with the layout's junctions and one of the letters for each segment.
fn any_picture(layout: Str, letters: Str) -> Text {
  var picture = ""
  for it in layout.bytes {
    picture.push_char(Char(if it == '.' { letters[Sim.below(letters.size)] } else { it }))
  }

  picture
}

// Each row of normal traffic has the date that's given for its segment, and is left out if that's
// none. The other rows are dated `now`.
fn dated_readings(picture: Str, now: Moment, dates: [Moment?]) -> Text {
  var text = "segment,kmh,vehicles,time\n"
  for id, it in sketch(picture) {
    taken = (if it.is_closed or it.kmh < it.usual { some(now) } else { dates[id] }) else continue
    text.add("{id},{if it.is_closed { "closed" } else { "{it.kmh}" }},{it.vehicles},{taken}\n")
  }

  text
}

test "in ending trouble, readings from before it was seen are gaps, and the rest count as usual" (
  _run: u8,
) with scenarios {
  set_time_limit(120s)
  layout = ". . . .. . ./. ."
  with_road(layout, () => {
    seen = eight_o_clock() + sim.one_of([0s, 1ms, 500ms, 999ms])
    now = seen + sim.one_of([2m, 2m + 1us, 2m + 499ms, 2m - 1ms, 0s, -20s])
    trouble = dated_readings(any_picture(layout, "..SSX"), seen, List.filled(9, none))
    words = sim.one_of([1000, 1000, 8])
    for folder in ["real", "plain"] {
      _ = run_command("roads.csv - --state {folder} --now {seen} --words {words}", input: trouble)
    }

    offsets = [0s, 0s, 0s, 1us, 1ms, 30s, -1us, -1ms, -1s, -2m]
    dates = List.filled_by(9, _ => some(seen + sim.one_of(offsets)))
    plain_dates = dates.map(it => if (it else seen) < seen { none } else { some(seen + 10s) })
    later = any_picture(layout, "......SX")
    outcomes = [("real", dates), ("plain", plain_dates)].map(((folder, taken)) => {
      input = dated_readings(later, now, taken)
      said = run_command("roads.csv - --state {folder} --now {now} --words 1000", input: input)
      expect said.exit_code == 0

      // Which of the quiet scripts is read goes by all of the readings.
      (
        said.stdout.lines().filter(it => it.contains("between")).join("\n"),
        read_file("{folder}/told.json"),
      )
    })

    expect outcomes[0] == outcomes[1]
  })
}

test "a new closure is read before those that fill the slot, and then they take turns"
    with scenarios {
  with_town(() => {
    write_file(
      "state/told.json",
      `{"jams":[],"closures":[` + "{seen_at_eight(1)},{seen_at_eight(2)}]}",
    )
    all_closed = "closed closed closed closed"
    expect in_town("08:20:00", town_rows(all_closed, "08:19:00"), "--words 20").stdout
      == "The M7 eastbound is closed between Ashby and Cedar Park.\n{castle_is_closed}"
    expect in_town("08:40:00", town_rows(all_closed, "08:39:00"), "--words 20").stdout
      == "Quay Road is closed between the docks and the bridge.\n{castle_is_closed}"
    expect in_town("09:00:00", town_rows("closed closed", "08:59:00"), "--words 20").stdout
      == "The M7 eastbound was closed between Ashby and Cedar Park at last report.\n"
  })
}

// The stretches of a sketch that a line names, each by the letter that it starts at.
fn places_in(line: Str) -> List<Int> {
  words = line.words().list()
  at = words.find("between") else return []
  (from, to) = (Int(words[at + 1][0]), Int(words[at + 3][0]))
  List.filled_by(to - from, offset => from + offset)
}

test "closures are read in the order that they've waited, as far as they fit" (_run: u8)
    with scenarios {
  set_time_limit(120s)
  layout = ". . ./././. ."
  with_road(layout, () => {
    var minute = 0, last_read = Map<Int, Int>(), last_seen = Map<Int, Int>()
    for _ in 0..8 {
      minute += sim.one_of([10, 10, 10, 0, 70])
      last_read.retain((place, _) => minute - (last_seen.get(place) else minute) <= 120)
      now = eight_o_clock() + 1m * minute
      input = dated_readings(any_picture(layout, "XXX??."), now, List.filled(7, some(now)))
      at_now = "roads.csv - --state state --now {now}"
      preview = run_command("{at_now} --dry-run --words 1000", input: input).stdout

      waiting = preview.lines().filter(it => it.contains("closed")).sorted_by(line => {
        turn = places_in(line).map(it => last_read.get(it) else -1).min() else -1
        (turn, line.contains("was closed"), places_in(line)[0])
      })

      expect preview.lines()[..waiting.size] == waiting

      limit = sim.one_of([8, 11, 16, 20, 27, 0, 1000])
      var expected = List<Text>(), room = limit
      for line in waiting {
        if line.contains("is closed") {
          for place in places_in(line) { last_seen[place] = minute }
        }

        if line.words().count() > room { continue }
        room -= line.words().count()
        expected.push(line)
        for place in places_in(line) { last_read[place] = minute }
      }

      said = run_command("{at_now} --words {limit}", input: input).stdout
      expect said.lines().filter(it => it.contains("closed")).join("\n") == expected.join("\n")
      for line in said.lines().filter(it => it.contains("reopened")) {
        for place in places_in(line) { _ = last_read.swap_remove(place) }
      }
    }
  })
}

test "the reporter is told when an unconfirmed closure expires" with scenarios {
  with_town(() => {
    write_file(
      "state/told.json",
      `{"jams":[],"closures":[` + "{seen_at_eight(1)},{seen_at_eight(2)}]}",
    )
    expect in_town("10:01:00", town_rows("30 90 90", "10:00:00", first: 2)) == CommandResult {
      stdout: "No unusual delays have been reported.\n",
      stderr: "jamnews: little or no data for 1 of 4 segments\n"
        + "jamnews: dropped an unconfirmed closure: Castle Street between the market and the river\n",
    }
  })
}

test "a dropped closure is named as in the roads file" with scenarios {
  with_town(() => {
    write_file(
      "roads.csv",
      "segment,road,from,to,metres,usual\n1,the  A1,Ash ,Elm\u{a0}Row ,400,30\n",
    )
    _ = in_town("08:00:00", town_rows("closed", "08:00:00"))
    expect dropped_in(in_town("10:01:00", ""))
      == ["jamnews: dropped an unconfirmed closure: the  A1 between Ash  and Elm\u{a0}Row "]
  })
}

test "stretches that an edit has joined go by the one that was seen last" with scenarios {
  with_town(() => {
    _ = in_town("08:00:00", town_rows("closed", "08:00:00"))
    _ = in_town("08:04:00", town_rows("closed", "08:04:00", first: 2))
    castle = "Castle Street,the market,the river,400,30"
    write_file("roads.csv", "segment,road,from,to,metres,usual\n1,{castle}\n2,{castle}\n")
    expect in_town("08:05:00", town_rows("30 30", "08:02:00"), "--dry-run").stdout
      == castle_was_closed

    later = in_town("10:01:00", "")
    expect later.stdout == castle_was_closed and dropped_in(later).is_empty()
  })
}

fn dropped_in(result: CommandResult) -> List<Text> {
  expect result.exit_code == 0
  result.stderr.lines().filter(it => it.contains("dropped")).map(it => "{it}")
}

test "each closure that would have been read, had it not expired, is noted once" (_run: u8)
    with scenarios {
  set_time_limit(120s)
  layout = ". . .. ./. ./."
  with_road(layout, () => {
    for now in [eight_o_clock(), eight_o_clock() + 30m] {
      input = dated_readings(any_picture(layout, "XX??.S"), now, List.filled(8, some(now)))
      words = sim.one_of([1000, 16, 0])
      _ = run_command("roads.csv - --state state --now {now} --words {words}", input: input)
    }

    // Nothing has expired by nine. A clock that's set far back makes trouble expire too.
    nine = eight_o_clock() + 1h
    now = eight_o_clock() + sim.one_of([150m + 1s, 2h + 1s, 2h, -100m, -3h])
    later = any_picture(layout, "???.X")
    preview = "roads.csv - --state state --words 1000 --dry-run"
    unexpired = run_command(
      "{preview} --now {nine}",
      input: dated_readings(later, nine, List.filled(8, some(min(now, nine)))),
    )

    input = dated_readings(later, now, List.filled(8, some(now)))
    dry_run = run_command("{preview} --now {now}", input: input)
    expected = unexpired.stdout.lines()
      .filter(it => it.contains("was closed") and not dry_run.stdout.contains(it))
      .sorted_by(it => places_in(it)[0])
      .map(it => {
        named = it.replace("The M1 was closed", "the M1").replace(" at last report.", "")
        "jamnews: dropped an unconfirmed closure: {named}"
      })

    expect dropped_in(dry_run) == expected
    real = "roads.csv - --state state --now {now} --words {sim.one_of([1000, 0])}"
    expect dropped_in(run_command(real, input: input)) == expected
    expect dropped_in(run_command(real, input: input)).is_empty()
  })
}

// The script for a picture whose readings are all dated `taken`.
fn bulletin_at(now: Str, picture: Str, taken: Str, options: Str = "") -> Text {
  show(picture)
  input = fixtures.feed_text(sketch(picture)).replace("08:00:00", "{taken}:00")
  result =
    run_command("roads.csv - --state state --now 2027-01-08T{now}:00Z {options}", input: input)
  expect result.exit_code == 0
  result.stdout.trim()
}

test "a jam that has eased and is no longer found expires when it would have" with scenarios {
  with_road("..", () => {
    _ = bulletin("SS")
    expect bulletin_at("09:00", "s.", "09:00") == "Delays have eased on the M1 between A and B."
    expect bulletin_at("10:00", "s.", "10:00").starts_with("Earlier delays may remain")
    expect bulletin_at("10:01", "s.", "10:01") == "No unusual delays have been reported."
  })
}

test "easing needs readings from the last bulletin that saw any of the jam" with scenarios {
  with_road(".", () => {
    _ = bulletin("SSSS .. SSSS")
    _ = bulletin_at("08:04", "???? .. SSSS", "08:04")
    expect bulletin_at("08:05", "...s ss s...", "08:03").starts_with("Delays continue")
    expect bulletin_at("08:06", "...s ss s...", "08:05")
      == "Delays have eased to 4 minutes on the M1 between A and D."
  })
}

test "a closure that's unheard and unconfirmed stops a jam easing, until it reopens"
    with scenarios {
  with_road(".", () => {
    _ = bulletin("SSSS S")
    expect bulletin("SSSS X", "--words 0") == ""
    expect bulletin("S... ?").lines() == [
      "The M1 was closed between B and C at last report.",
      "Delays continue on the M1 between A and B.",
    ]

    expect bulletin("S... .").lines() == [
      "The M1 has reopened between B and C.",
      "Delays have eased to 6 minutes on the M1 between A and B.",
    ]
  })
}

test "eased and cleared jams go by their last figures, and then the roads file" with scenarios {
  with_road(".", () => {
    _ = bulletin("SS/SS/SS/SSS/S")
    expect bulletin("s./../S./ss./S").lines() == [
      "Delays have eased to 2 minutes on the M1 between G and H.",
      "Delays have eased on the M1 between A and B.",
      "The M1 is back to normal between C and D.",
      "Delays have eased to 6 minutes on the M1 between E and F.",
      "Delays continue on the M1 between I and J.",
    ]
  })
}

// A memory file of jams that were last seen at 8:00, each with its end segments and its seconds.
fn write_jams(jams: [(Int, Int, Int)]) {
  entries = jams.map(((first, last, seconds)) => {
    "\{\"first_segment\":{first},\"last_segment\":{last},\"seconds\":{seconds},"
      + `"last_seen":"2027-01-08T08:00:00Z"}`
  })

  write_file("state/told.json", `{"closures":[],"jams":[` + "{entries.join(",")}]}")
}

test "listeners are kept up to date on a big jam" with scenarios {
  with_town(() => {
    write_file(
      "roads.csv",
      """
        segment,road,from,to,metres,usual
        1,Castle Street,the market,the river,400,30
        2,Quay Road,the docks,the bridge,1000,30
        3,the M7 eastbound,Ashby,Cedar Park,1000,90
        4,the M7 eastbound,Ashby,Cedar Park,1000,90
        5,the M7 eastbound,Cedar Park,the airport,1000,90
        6,the M7 eastbound,Cedar Park,the airport,200,90
        """,
    )
    write_jams([(2, 2, 180), (3, 6, 1792)])
    castle = "on Castle Street between the market and the river."
    quay = "on Quay Road between the docks and the bridge."
    quay_is_clear = "Quay Road is back to normal between the docks and the bridge."
    m7 = "on the M7 eastbound between Ashby and the airport."
    m7_end = "on the M7 eastbound between Cedar Park and the airport."

    expect in_town(
      "08:20:00",
      town_rows("7 30 6 6 6 12", "08:19:00"),
      "--major 10 --words 28",
    ).stdout == "Delays of 29 minutes continue {m7}\nNew delays of 3 minutes {castle}\n"

    thin =
      town_rows("7 30 6 6 6 6", "08:39:00").replace("3,6,20", "3,6,3").replace("4,6,20", "4,6,3")
    expect in_town("08:40:00", thin, "--major 10").stdout
      == "Delays of 30 minutes continue {m7}\n{quay_is_clear}\nDelays continue {castle}\n"
    expect in_town("09:00:00", town_rows("30 12 90 90 10", "08:59:00")).stdout
      == "New delays of 3 minutes {quay}\nDelays have eased to 5 minutes {m7_end}\n"
        + "Castle Street is back to normal between the market and the river.\n"
    expect in_town("09:20:00", town_rows("30 12 90 90 6 36", "09:19:00"), "--major 10").stdout
      == "Delays have grown to 10 minutes {m7_end}\nDelays continue {quay}\n"
    expect in_town("09:40:00", town_rows("7 12 90 90 90", "09:39:00"), "--major 10").stdout
      == "Delays have eased {m7_end}\nNew delays of 3 minutes {castle}\nDelays continue {quay}\n"
    expect in_town("10:00:00", town_rows("7 30 90 90 90", "09:59:00"), "--major 10").stdout
      == "{quay_is_clear}\nDelays continue {castle}\nEarlier delays may remain {m7_end}\n"
  })
}

test "major stories follow closures, in the usual order" with scenarios {
  with_town(() => {
    write_file(
      "roads.csv",
      """
        segment,road,from,to,metres,usual
        1,South Road,Ashby,Elm,1500,30
        2,North Road,Ashby,Elm,1500,30
        3,East Road,Ashby,Elm,1500,30
        4,West Road,Ashby,Elm,1500,30
        5,West Road,Ashby,Elm,100,30
        6,Mill Lane,Ashby,Elm,1500,30
        7,Dock Road,Ashby,Elm,1500,30
        """,
    )
    write_jams([(1, 1, 1199), (2, 2, 1200), (3, 3, 1200), (4, 5, 1200), (7, 7, 1201)])
    readings = town_rows("5 5", "08:03:00")
      + town_rows("10", "07:59:59", first: 3)
      + town_rows("30 closed 10 30", "08:03:00", first: 4)
    expect in_town("08:04:00", readings, "--major 20").stdout.lines() == [
      "West Road is closed between Ashby and Elm.",
      "Dock Road is back to normal between Ashby and Elm.",
      "Delays have eased to 15 minutes on North Road between Ashby and Elm.",
      "Delays of 15 minutes continue on South Road between Ashby and Elm.",
      "Delays continue on East Road between Ashby and Elm.",
      "New delays of 6 minutes on Mill Lane between Ashby and Elm.",
      "Earlier delays may remain on West Road between Ashby and Elm.",
    ]
  })
}

test "a last figure is major to the nearest minute, and then comes before a reopening"
    with scenarios {
  with_road(".", () => {
    (seconds, first_words) = each((570, "The M1 is back to normal"), (569, "The M1 has reopened"))
    _ = bulletin("X/S")
    memory = read_file("state/told.json") else panic("the bulletin was remembered")
    write_file("state/told.json", memory.replace("340", "{seconds}"))
    expect bulletin("./.", "--major 10").starts_with(first_words)
  })
}

test "--major takes a whole number from 1 to 999, and leaves --queues alone" with scenarios {
  with_road("S", () => {
    for minutes in ["0", "1000", "-1", "1.5", "1e1", "10m", "ten", ""] {
      result = run_command("{command} --major {minutes}")
      expect result.exit_code == 2 and result.stdout == "" and result.stderr.contains("major")
    }

    expect run_command("{command} --queues --major {each(1, 999)}")
      == run_command("{command} --queues")
  })
}

const more_news = "More travel news in twenty minutes.\n"
const signing_off = `--sign-off "More travel news in twenty minutes."`

test "the sign-off ends the script, and isn't remembered" with scenarios {
  with_town(() => {
    write_file(
      "roads.csv",
      """
        segment,road,from,to,metres,usual
        1,Castle Street,the market,the river,400,30
        2,Quay Road,the docks,the bridge,1000,30
        3,the M7 eastbound,Ashby,Cedar Park,1000,90
        4,the M7 eastbound,Cedar Park,the airport,1000,90
        """,
    )
    m7 = "on the M7 eastbound between Ashby and Cedar Park.\n"
    expect in_town("08:00:00", town_rows("30 30 6 90", "07:59:00"), signing_off)
      == CommandResult { stdout: "New delays of 9 minutes {m7}{more_news}" }

    credit = "Travel news with Ashby Tyres, open until six."
    preview = "--major 5 --dry-run --sign-off '{credit}'"
    expect in_town("08:20:00", town_rows("closed 12 6 90", "08:19:00"), preview).stdout
      == "{castle_is_closed}Delays of 9 minutes continue {m7}"
        + "New delays of 3 minutes on Quay Road between the docks and the bridge.\n{credit}\n"
    expect in_town("08:20:00", town_rows("30 30 6 90", "08:19:00")).stdout == "Delays continue {m7}"
  })
}

test "the sign-off follows a script with no stories, and leaves --queues alone" with scenarios {
  with_road("..", () => {
    expect run_command("{command} --sign-off '  iTravel,   on 96.4\u{a0}FM '").stdout
      == "No unusual delays have been reported.\niTravel, on 96.4 FM\n"
    show("??")
    expect run_command("{command} {signing_off}").stdout
      == "Traffic information is limited just now.\n{more_news}"
    show("S.")
    expect run_command("{command} --queues {signing_off}") == run_command("{command} --queues")
  })
}

test "a sign-off that's blank or holds a control character is refused" with scenarios {
  with_road("S", () => {
    for text in [
      "",
      "   ",
      "\u{a0}\u{2003}",
      "More travel news\nin twenty minutes.",
      "a\tb",
      "a\n",
      "\ra",
      "\u{1b}[2J",
      "a\u{7f}",
      "a\u{85}b",
      "a\u{2028}b",
      "\u{202e}a",
    ] {
      result = run_command("{remembering} {shlex.join(["--sign-off", text])}")
      expect result.exit_code == 2 and result.stdout == "" and result.stderr.contains("--sign-off")
    }

    expect read_file("state/told.json") is none
  })
}

test "a jam gives way to the sign-off, and is still news next time" with scenarios {
  with_road("S", () => {
    jam = "New delays of 6 minutes on the M1 between A and B.\n"
    expect run_command("{remembering} {signing_off} --words 17")
      == CommandResult { stdout: more_news, stderr: "jamnews: no room for 1 story\n" }
    expect run_command("{remembering} {signing_off} --words 18")
      == CommandResult { stdout: jam + more_news }
  })
}

test "the reporter is told when the sign-off is left out" with scenarios {
  with_road("X/X", () => {
    (first, second) = ("The M1 is closed between A and B.\n", "The M1 is closed between C and D.\n")
    no_room = "jamnews: no room for the sign-off\n"
    expect run_command("{command} {signing_off} --words 22")
      == CommandResult { stdout: first + second + more_news }
    expect run_command("{command} {signing_off} --words 21")
      == CommandResult { stdout: first + second, stderr: no_room }

    // Here it would fit, but a closure doesn't.
    expect run_command("{command} {signing_off} --words 15") == CommandResult {
      stdout: first,
      stderr: "jamnews: no room for 1 story, including 1 closure\n{no_room}",
    }

    show(".")
    expect run_command("{command} {signing_off} --words 5") == CommandResult { stderr: no_room }
  })
}

test "a sign-off changes a morning only by the words that it takes" (_run: u8) with scenarios {
  with_road(".", () => {
    for _ in 0..4 {
      show(any_picture(". ././.", "..sSS?X"))
      limit = Sim.below(50)
      words = 1 + Sim.below(14)
      text = List.filled(words, "la").join(" ")

      unsigned = run_command("{command} --state plain --words 1000 --dry-run").stdout
      closure_words =
        unsigned.lines().filter(it => it.contains(" closed ")).join(" ").words().count()
      fits = closure_words + words <= limit
      shorter =
        run_command("{command} --state plain --words {limit - if fits { words } else { 0 }}")
      expect run_command("{remembering} --words {limit} --sign-off '{text}'")
        == if fits {
          CommandResult { ..shorter, stdout: "{shorter.stdout}{text}\n" }
        } else {
          CommandResult { ..shorter, stderr: "{shorter.stderr}jamnews: no room for the sign-off\n" }
        }

      expect read_file("state/told.json") == read_file("plain/told.json")
    }
  })
}

test "a standstill is a jam, on readings that are trusted enough to end one" with scenarios {
  with_town(() => {
    (taken, vehicles) = each(("07:54:00", 20), ("07:51:00", 20), ("07:59:00", 3))
    standstill = town_rows("30 30 0 0", taken).replace(",20,", ",{vehicles},")
    m7 = "on the M7 eastbound between Ashby and Cedar Park.\n"
    expect in_town("08:00:00", standstill)
      == CommandResult { stdout: "New delays of 39 minutes {m7}" }
    expect in_town("08:20:00", town_rows("30 30 7 7", "08:12:00")).stdout
      == "Delays have eased to 16 minutes {m7}"
  })
}

test "a jam isn't back to normal while its road was closed at last report" with scenarios {
  with_town(() => {
    _ = in_town("07:40:00", town_rows("3 30 90 90", "07:39:00"))
    _ = in_town("08:00:00", town_rows("closed 30 90 90", "07:59:00"), "--words {each(0, 90)}")
    castle = "Castle Street between the market and the river.\n"
    expect in_town("08:02:00", town_rows("30 30 90 90", "07:55:00")).stdout
      == "{castle_was_closed}Earlier delays may remain on {castle}"
    expect in_town("08:20:00", town_rows("30 30 90 90", "08:19:00")).stdout.lines() == [
      "Castle Street has reopened between the market and the river.",
      "Castle Street is back to normal between the market and the river.",
    ]
  })
}

test "a roads file in which a stretch comes back is refused with its line" with scenarios {
  with_town(() => {
    _ = in_town("07:40:00", town_rows("closed 30 90 90", "07:39:00"))
    memory = read_file("state/told.json")
    write_file(
      "roads.csv",
      """
        segment,road,from,to,metres,usual
        1,the M7 eastbound,Ashby,Birch Cross,500,95
        2,the M7 westbound,Birch Cross,Ashby,500,95
        3,the M7 eastbound,Ashby,Birch Cross,500,95
        4,the M7 westbound,Birch Cross,Ashby,500,95
        """,
    )
    result = run_command(
      "roads.csv - --now 2027-01-08T08:00:00Z --state state {each("", "--queues")}",
      input: "segment,kmh,vehicles,time\n" + town_rows("closed 95 95 95", "07:59:00"),
    )
    expect result == CommandResult {
      exit_code: 1,
      stderr: "jamnews: roads.csv: line 4: the rows for the M7 eastbound between Ashby and Birch "
        + "Cross have to be next to each other\n",
    }

    expect read_file("state/told.json") == memory
  })
}

test "a short jam gets its all-clear between two closures" with scenarios {
  with_road(". . .", () => {
    _ = bulletin(". S .")
    expect bulletin_at("08:20", "X . X", "08:19").lines() == [
      "The M1 is closed between A and B.",
      "The M1 is closed between C and D.",
      "The M1 is back to normal between B and C.",
    ]
  })
}

test "a morning with a standstill, and jams that give way to closures" with scenarios {
  with_town(() => {
    write_file(
      "roads.csv",
      """
        segment,road,from,to,metres,usual
        1,the M7 eastbound,Ashby,Birch Cross,500,95
        2,the M7 eastbound,Ashby,Birch Cross,500,95
        3,the M7 eastbound,Ashby,Birch Cross,500,95
        4,Castle Street,the market,the river,200,25
        5,Castle Street,the market,the river,200,25
        6,High Street,the station,the bank,400,30
        7,High Street,the bank,the church,400,30
        8,High Street,the church,the park,400,30
        """,
    )
    m7 = "on the M7 eastbound between Ashby and Birch Cross.\n"
    castle = "between the market and the river.\n"
    high = "between the bank and the church.\n"
    high_is_closed = "High Street is closed between the station and the bank.\n"
      + "High Street is closed between the church and the park.\n"
    may_remain = "Earlier delays may remain on Castle Street {castle}"

    standstill = town_rows("0 0 0", "07:39:00").replace(",20,", ",3,")
    expect in_town("07:40:00", standstill + town_rows("3 3 30 4 30", "07:39:00", first: 4)).stdout
      == "New delays of 29 minutes {m7}New delays of 7 minutes on Castle Street {castle}"
        + "New delays of 5 minutes on High Street {high}"

    closing = town_rows("closed 25 closed 30 closed", "07:59:00", first: 4)
    expect in_town("08:00:00", town_rows("7 7 7", "07:52:00") + closing).stdout
      == "{castle_is_closed}{high_is_closed}Delays have eased to 12 minutes {m7}"
        + "High Street is back to normal {high}{may_remain}"

    speeds = "7 7 7 25 25 closed 30 closed"
    expect in_town("08:02:00", town_rows(speeds, "07:55:00")).stdout
      == "{high_is_closed}{castle_was_closed}Delays continue {m7}{may_remain}"
    expect in_town("08:20:00", town_rows(speeds, "08:19:00")).stdout
      == "{high_is_closed}Castle Street has reopened {castle}"
        + "Castle Street is back to normal {castle}Delays continue {m7}"
  })
}

fn write_ring_road() {
  write_file(
    "roads.csv",
    """
      segment,road,from,to,metres,usual
      1,the Ring Road clockwise,Mill Lane,the hospital,400,50
      2,the Ring Road clockwise,the hospital,Station Road,1200,50
      3,the Ring Road clockwise,Station Road,Mill Lane,400,50
      4,the Ring Road anticlockwise,Mill Lane,Station Road,400,50
      5,the Ring Road anticlockwise,Station Road,the hospital,1200,50
      6,the Ring Road anticlockwise,the hospital,Mill Lane,400,50
      """,
  )
}

test "a queue across a ring's first row is listed whole, where it starts" with scenarios {
  with_town(() => {
    write_file(
      "roads.csv",
      """
        segment,road,from,to,metres,usual
        1,North Road,Ashby,Elm,1000,90
        2,South Road,Ashby,Elm,1000,90
        3,East Road,Ashby,Elm,1000,90
        4,West Road,Ashby,Elm,1000,90
        5,the Ring Road clockwise,Mill Lane,the hospital,400,50
        6,the Ring Road clockwise,the hospital,Station Road,1200,50
        7,the Ring Road clockwise,Station Road,Mill Lane,400,50
        """,
    )
    readings = "1,6,5,2027-01-08T07:50:00Z\n2,6,5,2027-01-08T07:49:59Z\n"
      + "3,6,3,2027-01-08T07:59:00Z\n4,6,2,2027-01-08T07:59:00Z\n"
      + town_rows("10 50 10", "07:59:00", first: 5)
    expect in_town("08:00:00", readings, "--queues").stdout.lines() == [
      "road,from,to,first_segment,last_segment,seconds",
      "North Road,Ashby,Elm,1,1,560",
      "East Road,Ashby,Elm,3,3,560",
      "the Ring Road clockwise,Station Road,the hospital,7,5,230",
    ]
  })
}

test "trouble across a ring's first row is one story, and so is its end" with scenarios {
  with_town(() => {
    write_ring_road()
    expect in_town("08:00:00", town_rows("3 50 3 closed 50 closed", "07:59:00")).stdout.lines() == [
      "The Ring Road anticlockwise is closed between the hospital and Station Road.",
      "New delays of 15 minutes on the Ring Road clockwise between Station Road and the hospital.",
    ]

    expect in_town("08:20:00", town_rows("50 50 50 50 50 50", "08:19:00")).stdout.lines() == [
      "The Ring Road anticlockwise has reopened between the hospital and Station Road.",
      "The Ring Road clockwise is back to normal between Station Road and the hospital.",
    ]
  })
}

// Returns a ring's segments. The first and the last are too long for a queue to join across them.
fn any_ring(size: Int) -> List<plain.Segment> {
  var place = 0
  segments = List.filled_by(size + 2, at => {
    if at > 0 and (at == size + 1 or Sim.below(3) < 2) { place += 1 }
    metres = if at == 0 or at == size + 1 { 251 } else { sim.one_of([250, 100, 251, 500, 501]) }
    plain.Segment { road: "Ring", from: "P{place}", to: "P{place + 1}", metres, usual: 90 }
  })

  segments.map(it => if it.from == "P{place}" { plain.Segment { ..it, to: "P0" } } else { it })
}

// Any readings, except that the first and last segments are neither slow nor closed.
fn any_ring_readings(ring: [plain.Segment]) -> List<plain.Segment> {
  speeds = sim.one_of([[90, 90, 90, 90], [90, 90, 70, 8], [90, 40, 8, 0]])
  List.filled_by(ring.size, at => {
    is_inner = 0 < at < ring.size - 1
    plain.Segment {
      ..ring[at],
      kmh: if is_inner { sim.one_of(speeds) } else { 90 },
      vehicles: sim.one_of([9, 9, 9, 9, 9, 9, 2, 0]),
      is_closed: is_inner and Sim.below(12) == 11,
    }
  })
}

type RingSize = Int where 1 <= it <= 12

test "unless trouble goes all the way round, where a ring's rows start changes no story" (
  size: RingSize,
) {
  set_time_limit(120s)
  ring = any_ring(size)
  morning = List.filled_by(6, _ => (any_ring_readings(ring), sim.one_of([1000, 1000, 1000, 0])))
  (before, after) = (sketch(sim.one_of(["", "S", "? X"])), sketch("//////S ?"))
  var outcomes = List<List<Text>>()
  for start in 0..ring.size {
    if start > 0 and ring[start].from == ring[start - 1].from { continue }
    var told = Memory {}, said = List<Text>()
    for number, (segments, words) in morning {
      survey = survey_of(before + segments[start..] + segments[..start] + after)
      composed = compose(survey, told, words, 5)
      told = memory_after(composed, survey.roads)
      listed = queues.to_csv(survey.roads, survey.jams, ends => ends.map(_ => 0))
      for line in (composed.script.text + listed).lines() { said.push("{number}: {line}") }
    }

    outcomes.push(said.sorted())
  }

  for it in outcomes { expect it == outcomes[0] }
}
