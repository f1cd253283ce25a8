// Closures take turns.
import sim
import server/scenarios
import ./fixtures { eight_o_clock }
import ./scenes {
  any_picture, bulletin, castle_is_closed, dated_rows, places_in, speed_rows, today, town, trouble,
  with_roads, with_sketch, write_memory,
}

test "a new closure is read before those that fill the slot, and then they take turns"
    with scenarios {
  with_roads(town, () => {
    write_memory(closures: [trouble(1, 1), trouble(2, 2)])
    all_closed = "closed closed closed closed"
    expect bulletin(today("08:20"), speed_rows(all_closed, "08:19"), "--words 20").stdout
      == "The M7 eastbound is closed between Ashby and Cedar Park.\n{castle_is_closed}"
    expect bulletin(today("08:40"), speed_rows(all_closed, "08:39"), "--words 20").stdout
      == "Quay Road is closed between the docks and the bridge.\n{castle_is_closed}"
    expect bulletin(today("09:00"), speed_rows("closed closed", "08:59"), "--words 20").stdout
      == "The M7 eastbound was closed between Ashby and Cedar Park at last report.\n"
  })
}

test "closures are read in the order that they've waited, as far as they fit" (_run: u8)
    with scenarios {
  set_time_limit(120s)
  layout = ". . ./././. ."
  with_sketch(layout, () => {
    var minute = 0, last_read = Map<Int, Int>(), last_seen = Map<Int, Int>()
    for _ in 0..8 {
      minute += sim.one_of([10, 10, 10, 0, 70])
      last_read.retain((place, _) => minute - (last_seen.get(place) else minute) <= 120)
      now = eight_o_clock() + 1m * minute
      input = dated_rows(any_picture(layout, "XXX??."), now, List.filled(7, some(now)))
      preview = bulletin(now, input, "--dry-run --words 1000").stdout

      waiting = preview.lines().filter(it => it.contains("closed")).sorted_by(line => {
        turn = places_in(line).map(it => last_read.get(it) else -1).min() else -1
        (turn, line.contains("was closed"), places_in(line)[0])
      })

      expect preview.lines()[..waiting.size] == waiting

      limit = sim.one_of([8, 11, 16, 20, 27, 0, 1000])
      var expected = List<Text>(), room = limit
      for line in waiting {
        if line.contains("is closed") {
          for place in places_in(line) { last_seen[place] = minute }
        }

        if line.words().count() > room { continue }
        room -= line.words().count()
        expected.push(line)
        for place in places_in(line) { last_read[place] = minute }
      }

      said = bulletin(now, input, "--words {limit}").stdout
      expect said.lines().filter(it => it.contains("closed")).join("\n") == expected.join("\n")
      for line in said.lines().filter(it => it.contains("reopened")) {
        for place in places_in(line) { _ = last_read.swap_remove(place) }
      }
    }
  })
}
