// The command's inputs, outputs and mistakes, and whole mornings. Each other rule has its tests in
// a file that's named for it.
import tasks
import server/scenarios { CommandResult, read_file, run_command, start_command, write_file }
import ./fixtures { sketch }
import ./plain { Segment }
import ./scenes {
  bulletin, castle_is_closed, castle_was_closed, command, script_for, show, speed_rows, today,
  told_json, town, with_roads, with_sketch,
}

test "jams are listed with their exact seconds" with scenarios {
  with_sketch(".s S? ..", () => {
    expect bulletin(options: "--queues", state: none) == CommandResult {
      stdout: "road,from,to,first_segment,last_segment,seconds\nthe M1,A,C,1,2,400\n",
      stderr: "jamnews: little or no data for 1 of 6 segments\n",
    }
  })
}

test "the script has closures and then jams, as far as they fit" with scenarios {
  with_sketch("ss . .X X./X", () => {
    closed = "The M1 is closed between C and E.\nThe M1 is closed between F and G.\n"
    jam = "New delays of 2 minutes on the M1 between A and B.\n"
    expect bulletin(options: "--words 28", state: none) == CommandResult { stdout: closed + jam }
    expect bulletin(options: "--words 27", state: none)
      == CommandResult { stdout: closed, stderr: "jamnews: no room for 1 story\n" }
    expect bulletin(options: "--words 0", state: none)
      == CommandResult { stderr: "jamnews: no room for 3 stories, including 2 closures\n" }
  })
}

test "a quiet day and a dead feed sound different" with scenarios {
  with_sketch("..", () => {
    expect bulletin(state: none).stdout == "No unusual delays have been reported.\n"
    show("??")
    expect bulletin(state: none).stdout == "Traffic information is limited just now.\n"
  })
}

test "readings too old or thin to show a jam aren't taken for quiet roads" with scenarios {
  with_sketch("SS", () => {
    write_file("now.csv", fixtures.feed_text(sketch("SS").map(it => {
      each(Segment { ..it, age: 780 }, Segment { ..it, vehicles: 1 })
    })))

    expect bulletin(state: none) == CommandResult {
      stdout: "Traffic information is limited just now.\n",
      stderr: "jamnews: little or no data for 2 of 2 segments\n",
    }
  })
}

test "a standstill is a jam, on readings that are trusted enough to end one" with scenarios {
  with_roads(town, () => {
    (taken, vehicles) = each(("07:54", 20), ("07:51", 20), ("07:59", 3))
    standstill = speed_rows("30 30 0 0", taken, vehicles: vehicles)
    m7 = "on the M7 eastbound between Ashby and Cedar Park.\n"
    expect bulletin(today("08:00"), standstill)
      == CommandResult { stdout: "New delays of 39 minutes {m7}" }
    expect bulletin(today("08:20"), speed_rows("30 30 7 7", "08:12")).stdout
      == "Delays have eased to 16 minutes {m7}"
  })
}

test "files can have a byte-order mark, quotes, CR LF and a time zone" with scenarios {
  roads_csv = "\u{feff}segment,road,from,to,metres,rush_hour,midday\r\n"
    + "1,\"the Harbour Bridge, northbound\",the docks,the tolls,1000,15,60\r\n"
  with_roads(roads_csv, () => {
    taken = "2027-01-08T12:59:00+01:00"
    write_file("now.csv", "segment,kmh,vehicles,time\r\n99,0,20,{taken}\r\n1,15,20,{taken}\r\n")
    expect bulletin(today("12:00"), options: "--usual midday", state: none) == CommandResult {
      stdout: "New delays of 3 minutes on the Harbour Bridge, northbound between the docks and the "
        + "tolls.\n",
      stderr: "jamnews: ignored 1 row for unknown segments\n",
    }
  })
}

test "readings can come from standard input" with scenarios {
  with_sketch(".", () => {
    result = bulletin(rows: speed_rows("5 90", "08:00", first: 0), state: none)
    expect result.stdout.contains("6 minutes")
    expect result.stderr == "jamnews: ignored 1 row for unknown segments\n"
  })
}

test "readings that take two minutes to arrive aren't from the future" with scenarios {
  with_sketch(".", () => {
    process = start_command("roads.csv -")
    _ = tasks.sleep(2m)
    process.type_text("segment,kmh,vehicles,time\n0,closed,,{Clock.now()}\n")
    process.close_input()
    expect process.wait_for_exit(1m) == 0
    expect process.stdout() == "The M1 is closed between A and B.\n"
  })
}

// Four rows, each with the minutes that pass before it arrives, and whether it says `closed`.
type Minutes = Int where 0 <= it <= 8
type Arrivals = [(Minutes, Bool); 4]

test "however slowly its rows arrive, a bulletin is for the time that they end" (
  arrivals: Arrivals,
  last_pause: Minutes,
) with scenarios {
  with_sketch("./././.", () => {
    process = start_command("roads.csv -")
    var text = "segment,kmh,vehicles,time\n"
    process.type_text(text)
    for id, (pause, is_closed) in arrivals {
      _ = tasks.sleep(1m * pause)

      // The rows are half a minute old, so that no age is near a limit.
      row = "{id},{if is_closed { "closed" } else { "0" }},9,{Clock.now() - 30s}\n"
      process.type_text(row)
      text.add(row)
    }

    _ = tasks.sleep(1m * last_pause)
    ended = Clock.now()
    process.close_input()
    expect process.wait_for_exit(1m) == 0

    write_file("now.csv", text)
    from_file = run_command("roads.csv now.csv --now {ended}")
    expect (process.stdout(), process.stderr()) == (from_file.stdout, from_file.stderr)
    expect run_command("roads.csv now.csv") == from_file
  })
}

test "a file that's wrong or missing stops the command" with scenarios {
  with_sketch(".", () => {
    write_file("now.csv", "segment,kmh,vehicles,time\n0,50")
    expect run_command(command(state: none)) == CommandResult {
      exit_code: 1,
      stderr: "jamnews: now.csv: line 2: expected 4 cells, but found 2\n",
    }

    expect run_command(command(options: "--usual noon", state: none)) == CommandResult {
      exit_code: 1,
      stderr: "jamnews: roads.csv: line 1: --usual has to be one of: usual\n",
    }

    expect run_command("x now.csv")
      == CommandResult { exit_code: 2, stderr: "jamnews: \"x\": no such file or folder\n" }
    expect run_command("--help").stdout.contains("usage")
  })
}

test "one bad row costs the whole bulletin, closures included" with scenarios {
  with_roads(town, () => {
    input = "segment,kmh,vehicles,time\n1,closed,,2027-01-08T07:59:00Z\n2,,,\n"
    expect run_command(command(state: none, readings: "-"), input: input) == CommandResult {
      exit_code: 1,
      stderr: "jamnews: -: line 3: time has to be like 2027-01-08T08:00:00Z\n",
    }
  })
}

test "a large roads file whose numbers turn blank is refused with its line" with scenarios {
  with_sketch(".", () => {
    rows_text = "1,a,b,c,1,1\n".repeat(54_614) + "1,a,b,c,,\n1,a,b,d,,\n".repeat(7000)
    write_file("roads.csv", "segment,road,from,to,metres,usual\n{rows_text}")
    expect run_command(command(state: none)) == CommandResult {
      exit_code: 1,
      stderr: "jamnews: roads.csv: line 54616: metres has to be a whole number from 1 to 65535\n",
    }
  })
}

test "a roads file in which a stretch comes back is refused with its line" with scenarios {
  with_roads(town, () => {
    _ = bulletin(today("07:40"), speed_rows("closed 30 90 90", "07:39"))
    memory = read_file(told_json)
    write_file(
      "roads.csv",
      """
        segment,road,from,to,metres,usual
        1,the M7 eastbound,Ashby,Birch Cross,500,95
        2,the M7 westbound,Birch Cross,Ashby,500,95
        3,the M7 eastbound,Ashby,Birch Cross,500,95
        4,the M7 westbound,Birch Cross,Ashby,500,95
        """,
    )
    result = run_command(
      command(options: each("", "--queues"), readings: "-"),
      input: "segment,kmh,vehicles,time\n" + speed_rows("closed 95 95 95", "07:59"),
    )
    expect result == CommandResult {
      exit_code: 1,
      stderr: "jamnews: roads.csv: line 4: the rows for the M7 eastbound between Ashby and Birch "
        + "Cross have to be next to each other\n",
    }

    expect read_file(told_json) == memory
  })
}

test "lost output is reported, and its news isn't remembered" with scenarios {
  with_sketch("S", () => {
    process = start_command(command())
    process.close_output()
    expect process.wait_for_exit(1m) == 3
    expect script_for("S").starts_with("New delays")
  })
}

test "a morning's bulletins" with scenarios {
  with_sketch("..", () => {
    place = "between A and B"
    expect script_for("S.") == "New delays of 6 minutes on the M1 {place}."
    expect script_for("S.") == "Delays continue on the M1 {place}."
    expect script_for("SS") == "Delays have grown to 11 minutes on the M1 {place}."
    expect script_for("??") == "Earlier delays may remain on the M1 {place}."
    expect script_for("..") == "The M1 is back to normal {place}."
    expect script_for("X.") == "The M1 is closed {place}."
    expect script_for("?.") == "The M1 was closed {place} at last report."
    expect script_for("..") == "The M1 has reopened {place}."
    expect script_for("..") == "No unusual delays have been reported."
  })
}

test "a morning with a standstill, and jams that give way to closures" with scenarios {
  roads_csv = """
    segment,road,from,to,metres,usual
    1,the M7 eastbound,Ashby,Birch Cross,500,95
    2,the M7 eastbound,Ashby,Birch Cross,500,95
    3,the M7 eastbound,Ashby,Birch Cross,500,95
    4,Castle Street,the market,the river,200,25
    5,Castle Street,the market,the river,200,25
    6,High Street,the station,the bank,400,30
    7,High Street,the bank,the church,400,30
    8,High Street,the church,the park,400,30
    """

  with_roads(roads_csv, () => {
    m7 = "on the M7 eastbound between Ashby and Birch Cross.\n"
    castle = "between the market and the river.\n"
    high = "between the bank and the church.\n"
    high_is_closed = "High Street is closed between the station and the bank.\n"
      + "High Street is closed between the church and the park.\n"
    may_remain = "Earlier delays may remain on Castle Street {castle}"

    standstill = speed_rows("0 0 0", "07:39", vehicles: 3)
    expect bulletin(
      today("07:40"),
      standstill + speed_rows("3 3 30 4 30", "07:39", first: 4),
    ).stdout
      == "New delays of 29 minutes {m7}New delays of 7 minutes on Castle Street {castle}"
        + "New delays of 5 minutes on High Street {high}"

    closing = speed_rows("closed 25 closed 30 closed", "07:59", first: 4)
    expect bulletin(today("08:00"), speed_rows("7 7 7", "07:52") + closing).stdout
      == "{castle_is_closed}{high_is_closed}Delays have eased to 12 minutes {m7}"
        + "High Street is back to normal {high}{may_remain}"

    speeds = "7 7 7 25 25 closed 30 closed"
    expect bulletin(today("08:02"), speed_rows(speeds, "07:55")).stdout
      == "{high_is_closed}{castle_was_closed}Delays continue {m7}{may_remain}"
    expect bulletin(today("08:20"), speed_rows(speeds, "08:19")).stdout
      == "{high_is_closed}Castle Street has reopened {castle}"
        + "Castle Street is back to normal {castle}Delays continue {m7}"
  })
}
