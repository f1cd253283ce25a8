// Trouble that hasn't been seen for two hours is forgotten, and the reporter is told of closures.
import sim
import server/scenarios { CommandResult, write_file }
import ./fixtures { eight_o_clock }
import ./scenes {
  any_picture, bulletin, castle_was_closed, dated_rows, places_in, script_for, speed_rows, today,
  town, trouble, with_roads, with_sketch, write_memory,
}

test "a jam that has eased and is no longer found expires when it would have" with scenarios {
  with_sketch("..", () => {
    _ = script_for("SS")
    expect script_for("s.", now: today("09:00")) == "Delays have eased on the M1 between A and B."
    expect script_for("s.", now: today("10:00")).starts_with("Earlier delays may remain")
    expect script_for("s.", now: today("10:01")) == "No unusual delays have been reported."
  })
}

test "the reporter is told when an unconfirmed closure expires" with scenarios {
  with_roads(town, () => {
    write_memory(closures: [trouble(1, 1), trouble(2, 2)])
    expect bulletin(today("10:01"), speed_rows("30 90 90", "10:00", first: 2)) == CommandResult {
      stdout: "No unusual delays have been reported.\n",
      stderr: "jamnews: little or no data for 1 of 4 segments\n"
        + "jamnews: dropped an unconfirmed closure: Castle Street between the market and the river\n",
    }
  })
}

fn dropped_in(result: CommandResult) -> List<Text> {
  result.stderr.lines().filter(it => it.contains("dropped")).map(it => "{it}")
}

test "a dropped closure is named as in the roads file" with scenarios {
  with_roads("segment,road,from,to,metres,usual\n1,the  A1,Ash ,Elm\u{a0}Row ,400,30\n", () => {
    _ = bulletin(today("08:00"), speed_rows("closed", "08:00"))
    expect dropped_in(bulletin(today("10:01"), ""))
      == ["jamnews: dropped an unconfirmed closure: the  A1 between Ash  and Elm\u{a0}Row "]
  })
}

test "stretches that an edit has joined go by the one that was seen last" with scenarios {
  with_roads(town, () => {
    _ = bulletin(today("08:00"), speed_rows("closed", "08:00"))
    _ = bulletin(today("08:04"), speed_rows("closed", "08:04", first: 2))
    castle = "Castle Street,the market,the river,400,30"
    write_file("roads.csv", "segment,road,from,to,metres,usual\n1,{castle}\n2,{castle}\n")
    expect bulletin(today("08:05"), speed_rows("30 30", "08:02"), "--dry-run").stdout
      == castle_was_closed

    later = bulletin(today("10:01"), "")
    expect later.stdout == castle_was_closed and dropped_in(later).is_empty()
  })
}

test "each closure that would have been read, had it not expired, is noted once" (_run: u8)
    with scenarios {
  set_time_limit(120s)
  layout = ". . .. ./. ./."
  with_sketch(layout, () => {
    for now in [eight_o_clock(), eight_o_clock() + 30m] {
      input = dated_rows(any_picture(layout, "XX??.S"), now, List.filled(8, some(now)))
      words = sim.one_of([1000, 16, 0])
      _ = bulletin(now, input, "--words {words}")
    }

    // Nothing has expired by nine. A clock that's set far back makes trouble expire too.
    nine = eight_o_clock() + 1h
    now = eight_o_clock() + sim.one_of([150m + 1s, 2h + 1s, 2h, -100m, -3h])
    later = any_picture(layout, "???.X")
    preview = "--words 1000 --dry-run"
    unexpired =
      bulletin(nine, dated_rows(later, nine, List.filled(8, some(min(now, nine)))), preview)

    input = dated_rows(later, now, List.filled(8, some(now)))
    dry_run = bulletin(now, input, preview)
    expected = unexpired.stdout.lines()
      .filter(it => it.contains("was closed") and not dry_run.stdout.contains(it))
      .sorted_by(it => places_in(it)[0])
      .map(it => {
        named = it.replace("The M1 was closed", "the M1").replace(" at last report.", "")
        "jamnews: dropped an unconfirmed closure: {named}"
      })

    expect dropped_in(dry_run) == expected
    real = "--words {sim.one_of([1000, 0])}"
    expect dropped_in(bulletin(now, input, real)) == expected
    expect dropped_in(bulletin(now, input, real)).is_empty()
  })
}
