// Helpers for the tests that run the real main on a simulated machine.
import sim
import time
import server/scenarios { CommandResult, run_command, write_file }
import ./fixtures { eight_o_clock, sketch }
import ./main

// Runs the scene on a machine whose roads.csv has this text.
pub fn with_roads(text: Str, scene: fn()) {
  scenarios.run(main.main, autostart: false, () => {
    write_file("roads.csv", text)
    scene()
  })
}

// The same, for a machine that starts by showing this picture.
pub fn with_sketch(picture: Str, scene: fn()) {
  with_roads("", () => {
    show(picture)
    scene()
  })
}

// Writes a picture (see `sketch`) to roads.csv and now.csv.
pub fn show(picture: Str, taken: Moment = eight_o_clock()) {
  write_file("roads.csv", fixtures.roads_text(sketch(picture)))
  write_file("now.csv", fixtures.feed_text(sketch(picture), taken))
}

pub const town = """
  segment,road,from,to,metres,usual
  1,Castle Street,the market,the river,400,30
  2,Quay Road,the docks,the bridge,400,30
  3,the M7 eastbound,Ashby,Cedar Park,1000,90
  4,the M7 eastbound,Ashby,Cedar Park,1000,90
  """

pub const castle_is_closed = "Castle Street is closed between the market and the river.\n"

pub const castle_was_closed =
  "Castle Street was closed between the market and the river at last report.\n"

// Takes a time such as 08:00 or 07:59:59.
pub fn today(clock: Str) -> Moment {
  seconds = if clock.count(":") == 1 { ":00" } else { "" }
  time.parse("2027-01-08T{clock}{seconds}Z") else panic("that's a time of day")
}

pub fn command(
  now: Moment = eight_o_clock(),
  options: Str = "",
  state: Str? = "state",
  readings: Str = "now.csv",
) -> Text {
  remembering = state.map(folder => "--state {folder}") else ""
  "roads.csv {readings} --now {now} {remembering} {options}"
}

// Runs a bulletin, which has to succeed. Any `rows` are piped to it, in place of now.csv.
pub fn bulletin(
  now: Moment = eight_o_clock(),
  rows: Str? = none,
  options: Str = "",
  state: Str? = "state",
) -> CommandResult {
  result = run_command(
    command(now, options, state, if rows is none { "now.csv" } else { "-" }),
    input: rows.map(it => "segment,kmh,vehicles,time\n{it}") else "",
  )
  expect result.exit_code == 0
  result
}

// Shows the picture, and returns its bulletin's script. The readings are from `taken`, or `now`.
pub fn script_for(
  picture: Str,
  options: Str = "",
  now: Moment = eight_o_clock(),
  taken: Moment? = none,
) -> Text {
  show(picture, taken else now)
  bulletin(now, options: options).stdout.trim()
}

// A row for each speed, from the segment `first` on.
pub fn speed_rows(speeds: Str, taken: Str, first: Int = 1, vehicles: Int = 20) -> Text {
  var text = ""
  for at, kmh in speeds.words().list() {
    text.add("{first + at},{kmh},{vehicles},{today(taken)}\n")
  }

  text
}

// Each row of normal traffic has the date that's given for its segment, and is left out if that's
// none. The picture's other rows are dated `now`.
pub fn dated_rows(picture: Str, now: Moment, dates: [Moment?]) -> Text {
  var text = ""
  for id, it in sketch(picture) {
    taken = (if it.is_closed or it.kmh < it.usual { some(now) } else { dates[id] }) else continue
    text.add("{id},{if it.is_closed { "closed" } else { "{it.kmh}" }},{it.vehicles},{taken}\n")
  }

  text
}

// A picture with the layout's junctions, and one of the letters for each segment.
pub fn any_picture(layout: Str, letters: Str) -> Text {
  var picture = ""
  for it in layout.bytes {
    picture.push_char(Char(if it == '.' { letters[Sim.below(letters.size)] } else { it }))
  }

  picture
}

// The stretches of a sketch that a line names, each by the letter that it starts at.
pub fn places_in(line: Str) -> List<Int> {
  words = line.words().list()
  at = words.find("between") else return []
  (from, to) = (Int(words[at + 1][0]), Int(words[at + 3][0]))
  List.filled_by(to - from, offset => from + offset)
}

pub const told_json = "state/told.json"

// A jam or a closure in the memory file, between the segments with these ids.
pub fn trouble(
  first: Int,
  last: Int,
  seconds: Int = 0,
  seen: Str = "2027-01-08T08:00:00Z",
) -> Text {
  ends = "\"first_segment\":{first},\"last_segment\":{last}"
  "\{{ends},\"seconds\":{seconds},\"last_seen\":\"{seen}\"}"
}

pub fn write_memory(jams: [Text] = [], closures: [Text] = [], unread: List<Text>? = none) {
  rest = unread.map(it => ",\"unread_closures\":[{it.join(",")}]") else ""
  write_file(told_json, "\{\"jams\":[{jams.join(",")}],\"closures\":[{closures.join(",")}]{rest}}")
}
