// A reading from before the last bulletin that saw some trouble never ends that trouble.
import sim
import server/scenarios { read_file }
import ./fixtures { eight_o_clock }
import ./scenes {
  any_picture, bulletin, castle_is_closed, castle_was_closed, dated_rows, script_for, speed_rows,
  today, town, trouble, with_roads, with_sketch, write_memory,
}

test "an older file neither reopens a road nor clears a jam" with scenarios {
  with_roads(town, () => {
    m7 = "on the M7 eastbound between Ashby and Cedar Park.\n"
    expect bulletin(today("08:00"), speed_rows("closed 30 10 10", "07:59")).stdout
      == "{castle_is_closed}New delays of 11 minutes {m7}"
    expect bulletin(today("08:02"), speed_rows("30 30 90 90", "07:55")).stdout
      == "{castle_was_closed}Earlier delays may remain {m7}"

    readings = speed_rows("30 30 90", "08:00") + speed_rows("90", "07:59:59", first: 4)
    expect bulletin(today("08:04"), readings).stdout
      == "Castle Street has reopened between the market and the river.\n"
        + "Earlier delays may remain {m7}"
  })
}

test "nor does it end a closure that nobody has heard yet" with scenarios {
  with_roads(town, () => {
    write_memory(unread: [trouble(1, 1)])
    expect bulletin(today("08:02"), speed_rows("30 30 90 90", "07:55")).stdout == castle_was_closed
  })
}

test "jams that merge each go by when they were last seen" with scenarios {
  with_sketch(". . . . .", () => {
    _ = script_for("S S ... S S")
    _ = script_for("? ? ... S S", now: today("08:04"))
    _ = script_for(". S SSS S .", now: today("08:05"), taken: today("08:02"))
    expect script_for(". . ... . .", now: today("08:06"))
      == "The M1 is back to normal between B and F."
  })
}

test "easing needs readings from the last bulletin that saw any of the jam" with scenarios {
  with_sketch(".", () => {
    _ = script_for("SSSS .. SSSS")
    _ = script_for("???? .. SSSS", now: today("08:04"))
    expect script_for("...s ss s...", now: today("08:05"), taken: today("08:03"))
      .starts_with("Delays continue")
    expect script_for("...s ss s...", now: today("08:06"), taken: today("08:05"))
      == "Delays have eased to 4 minutes on the M1 between A and D."
  })
}

test "in ending trouble, readings from before it was seen are gaps, and the rest count as usual" (
  _run: u8,
) with scenarios {
  set_time_limit(120s)
  layout = ". . . .. . ./. ."
  with_sketch(layout, () => {
    seen = eight_o_clock() + sim.one_of([0s, 1ms, 500ms, 999ms])
    now = seen + sim.one_of([2m, 2m + 1us, 2m + 499ms, 2m - 1ms, 0s, -20s])
    first_rows = dated_rows(any_picture(layout, "..SSX"), seen, List.filled(9, none))
    words = sim.one_of([1000, 1000, 8])
    for folder in ["real", "plain"] { _ = bulletin(seen, first_rows, "--words {words}", folder) }

    offsets = [0s, 0s, 0s, 1us, 1ms, 30s, -1us, -1ms, -1s, -2m]
    dates = List.filled_by(9, _ => some(seen + sim.one_of(offsets)))
    plain_dates = dates.map(it => if (it else seen) < seen { none } else { some(seen + 10s) })
    later = any_picture(layout, "......SX")
    outcomes = [("real", dates), ("plain", plain_dates)].map(((folder, taken)) => {
      said = bulletin(now, dated_rows(later, now, taken), "--words 1000", folder)

      // Which of the quiet scripts is read goes by all of the readings.
      (
        said.stdout.lines().filter(it => it.contains("between")).join("\n"),
        read_file("{folder}/told.json"),
      )
    })

    expect outcomes[0] == outcomes[1]
  })
}
