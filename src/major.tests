// With --major, big jams are read straight after closures.
import server/scenarios { read_file, run_command, write_file }
import ./scenes {
  bulletin, command, script_for, speed_rows, today, told_json, trouble, with_roads, with_sketch,
  write_memory,
}

test "listeners are kept up to date on a big jam" with scenarios {
  roads_csv = """
    segment,road,from,to,metres,usual
    1,Castle Street,the market,the river,400,30
    2,Quay Road,the docks,the bridge,1000,30
    3,the M7 eastbound,Ashby,Cedar Park,1000,90
    4,the M7 eastbound,Ashby,Cedar Park,1000,90
    5,the M7 eastbound,Cedar Park,the airport,1000,90
    6,the M7 eastbound,Cedar Park,the airport,200,90
    """

  with_roads(roads_csv, () => {
    write_memory(jams: [trouble(2, 2, 180), trouble(3, 6, 1792)])
    castle = "on Castle Street between the market and the river."
    quay = "on Quay Road between the docks and the bridge."
    quay_is_clear = "Quay Road is back to normal between the docks and the bridge."
    m7 = "on the M7 eastbound between Ashby and the airport."
    m7_end = "on the M7 eastbound between Cedar Park and the airport."

    expect bulletin(
      today("08:20"),
      speed_rows("7 30 6 6 6 12", "08:19"),
      "--major 10 --words 28",
    ).stdout == "Delays of 29 minutes continue {m7}\nNew delays of 3 minutes {castle}\n"

    thin = speed_rows("7 30", "08:39")
      + speed_rows("6 6", "08:39", first: 3, vehicles: 3)
      + speed_rows("6 6", "08:39", first: 5)
    expect bulletin(today("08:40"), thin, "--major 10").stdout
      == "Delays of 30 minutes continue {m7}\n{quay_is_clear}\nDelays continue {castle}\n"
    expect bulletin(today("09:00"), speed_rows("30 12 90 90 10", "08:59")).stdout
      == "New delays of 3 minutes {quay}\nDelays have eased to 5 minutes {m7_end}\n"
        + "Castle Street is back to normal between the market and the river.\n"
    expect bulletin(today("09:20"), speed_rows("30 12 90 90 6 36", "09:19"), "--major 10").stdout
      == "Delays have grown to 10 minutes {m7_end}\nDelays continue {quay}\n"
    expect bulletin(today("09:40"), speed_rows("7 12 90 90 90", "09:39"), "--major 10").stdout
      == "Delays have eased {m7_end}\nNew delays of 3 minutes {castle}\nDelays continue {quay}\n"
    expect bulletin(today("10:00"), speed_rows("7 30 90 90 90", "09:59"), "--major 10").stdout
      == "{quay_is_clear}\nDelays continue {castle}\nEarlier delays may remain {m7_end}\n"
  })
}

test "major stories follow closures, in the usual order" with scenarios {
  roads_csv = """
    segment,road,from,to,metres,usual
    1,South Road,Ashby,Elm,1500,30
    2,North Road,Ashby,Elm,1500,30
    3,East Road,Ashby,Elm,1500,30
    4,West Road,Ashby,Elm,1500,30
    5,West Road,Ashby,Elm,100,30
    6,Mill Lane,Ashby,Elm,1500,30
    7,Dock Road,Ashby,Elm,1500,30
    """

  with_roads(roads_csv, () => {
    write_memory(jams: [
      trouble(1, 1, 1199),
      trouble(2, 2, 1200),
      trouble(3, 3, 1200),
      trouble(4, 5, 1200),
      trouble(7, 7, 1201),
    ])
    readings = speed_rows("5 5", "08:03")
      + speed_rows("10", "07:59:59", first: 3)
      + speed_rows("30 closed 10 30", "08:03", first: 4)
    expect bulletin(today("08:04"), readings, "--major 20").stdout.lines() == [
      "West Road is closed between Ashby and Elm.",
      "Dock Road is back to normal between Ashby and Elm.",
      "Delays have eased to 15 minutes on North Road between Ashby and Elm.",
      "Delays of 15 minutes continue on South Road between Ashby and Elm.",
      "Delays continue on East Road between Ashby and Elm.",
      "New delays of 6 minutes on Mill Lane between Ashby and Elm.",
      "Earlier delays may remain on West Road between Ashby and Elm.",
    ]
  })
}

test "a last figure is major to the nearest minute, and then comes before a reopening"
    with scenarios {
  with_sketch(".", () => {
    (seconds, first_words) = each((570, "The M1 is back to normal"), (569, "The M1 has reopened"))
    _ = script_for("X/S")
    memory = read_file(told_json) else panic("the bulletin was remembered")
    write_file(told_json, memory.replace("340", "{seconds}"))
    expect script_for("./.", "--major 10").starts_with(first_words)
  })
}

test "--major takes a whole number from 1 to 999, and leaves --queues alone" with scenarios {
  with_sketch("S", () => {
    for minutes in ["0", "1000", "-1", "1.5", "1e1", "10m", "ten", ""] {
      result = run_command(command(options: "--major {minutes}", state: none))
      expect result.exit_code == 2 and result.stdout == "" and result.stderr.contains("major")
    }

    expect bulletin(options: "--queues --major {each(1, 999)}", state: none)
      == bulletin(options: "--queues", state: none)
  })
}
