import sim
import server/scenarios { CommandResult, read_file, run_command, write_file }
import ./fixtures { eight_o_clock, parse_roads, roads_text, sketch }
import ./scenes { command, told_json, trouble, with_sketch, write_memory }

fn road(picture: Str) -> Roads { parse_roads(roads_text(sketch(picture))) }

fn memory_of(first: Size, last: Size) -> Memory {
  told = Told { span: Span { first, last }, seconds: 300, last_seen: eight_o_clock() }
  Memory {
    jams: [told],
    closures: [Told { ..told, seconds: 0, last_read: eight_o_clock() - 1h }],
    unread_closures: [told.sighting()],
  }
}

fn recalled(picture: Str, later: Duration) -> Memory {
  // In a sketch, a segment's id is its position.
  text = encode(road(". .. .."), memory_of(1, 2), segments => segments.map(it => Int(it)))
  roads = road(picture)
  memory = decode(roads, text, ids => {
    ids.map(id => if id < roads.size() { Size.of(id) } else { none })
  })

  memory.unexpired(eight_o_clock() + later)
}

test "memory lasts for two hours" {
  expect recalled(". .. ..", each(0s, 2h)) == memory_of(1, 2)
  expect recalled(". .. ..", each(2h + 1s, -3h)) == Memory {}
}

test "it follows its segments when the roads file changes, or else is dropped" {
  expect recalled("... . . .", 0s) == memory_of(0, 2)
  expect recalled(each(". .. .", ". ../.."), 0s) == Memory {}
}

test "trouble past a ring's first row reads back, for as long as that's a ring" {
  span = Span { first: 3, last: 1, ring: spans.Ring { first: 1, last: 3 } }
  memory = Memory { jams: [Told { span, last_seen: eight_o_clock() }] }
  text = encode(road("./. .. .@"), memory, segments => segments.map(it => Int(it)))
  expect decode(road("./. .. .@"), text, ids => ids.map(id => Size.of(id))) == memory
  expect decode(road(each("./. .. .", "././.. .@")), text, ids => ids.map(id => Size.of(id)))
    == Memory {}
}

test "a file with no unread closures is just as earlier builds wrote it" {
  entry = `"first_segment":1,"last_segment":4,"seconds":300,"last_seen":"2027-01-08T08:00:00.000Z"`
  text = "\{\"jams\":[\{{entry}}],\"closures\":[]}\n"
  (roads, memory) = (road(". .. .."), Memory { jams: memory_of(1, 2).jams })
  expect decode(roads, text, ids => ids.map(id => Size.of(id))) == memory
  expect encode(roads, memory, segments => segments.map(it => Int(it))) == text
}

test "a closure that was read when it was last seen has only that time in the file" {
  told = Told { span: Span.of(0), last_seen: eight_o_clock(), last_read: eight_o_clock() }
  (roads, memory) = (road("."), Memory { closures: [told] })
  text = encode(roads, memory, segments => segments.map(it => Int(it)))
  expect not text.contains("last_read")
  expect decode(roads, text, ids => ids.map(id => Size.of(id))) == memory
}

test "a damaged memory is reported, and left alone" with scenarios {
  (picture, damaged) = each(("S", "["), ("X .", `{"jams":[`))
  with_sketch(picture, () => {
    write_file(told_json, damaged)
    result = run_command(command())
    expect result.exit_code == 1 and result.stdout == ""
    expect result.stderr.starts_with("jamnews: state/told.json: ")
    expect read_file(told_json) == damaged
  })
}

test "so is one whose delays are too long to add up" with scenarios {
  with_sketch("S", () => {
    write_memory(jams: [trouble(0, 0, 1 << 56), trouble(0, 0, 1 << 56)])
    expect run_command(command()) == CommandResult {
      exit_code: 1,
      stderr: "jamnews: state/told.json: its delays are too long to be real\n",
    }
  })
}

// Returns a list for the memory file, and the sum of its delays.
fn any_troubles() -> (List<Text>, Int) {
  var troubles = List<Text>(), total = 0
  for _ in 0..Sim.below(4) {
    ids = List.filled_by(2, _ => sim.one_of([0, 0, 1, 2, 3, 4, -1, Int.max_value()]))
    seconds = sim.one_of([300, 0, 1 << 55, 1 << 56])
    seen = sim.one_of(["2027-01-08T08", "2027-01-08T09", "0000-01-01T00", "9999-12-31T23"])
    troubles.push(trouble(ids[0], ids[1], seconds, "{seen}:00:00Z"))
    total += seconds
  }

  (troubles, total)
}

test "any numbers in a memory file give a bulletin, unless they can't be added up" (_run: u8)
    with scenarios {
  with_sketch(sim.one_of(["S S ./X", "? S S/.", ". . ./."]), () => {
    ((jams, total), (closures, _), (unread, _)) = (any_troubles(), any_troubles(), any_troubles())
    write_memory(jams, closures, unread)
    text = read_file(told_json)
    result = run_command(command(options: sim.one_of(["", "--words 0", "--major 999"])))
    if total <= 1 << 56 {
      expect result.exit_code == 0
    } else {
      expect result.exit_code == 1 and result.stdout == "" and read_file(told_json) == text
    }
  })
}

test "two bulletins at once act as if one came after the other" with scenarios {
  with_sketch("S X", () => scenarios.check_concurrent(command(), command()))
}

test "whatever fails, the memory is the old one or the new one" with scenarios {
  with_sketch("S X", () => {
    scenarios.check_all_or_nothing(command(), reads: [command(options: "--dry-run")])
  })
}
