import shlex
import sim
import server/scenarios { CommandResult, read_file, run_command }
import ./scenes {
  any_picture, bulletin, castle_is_closed, command, show, speed_rows, today, told_json, town,
  with_roads, with_sketch,
}

expect line_of("More travel news in twenty minutes.") == "More travel news in twenty minutes.\n"
expect line_of("  iTravel,   on 96.4\u{a0}FM ") == "iTravel, on 96.4 FM\n"
expect line_of("\u{3000}école\u{2003} \u{202f}\{1}\u{a0}") == "école \{1}\n"

const more_news = "More travel news in twenty minutes.\n"
const signing_off = `--sign-off "More travel news in twenty minutes."`

test "the sign-off ends the script, and isn't remembered" with scenarios {
  roads_csv = """
    segment,road,from,to,metres,usual
    1,Castle Street,the market,the river,400,30
    2,Quay Road,the docks,the bridge,1000,30
    3,the M7 eastbound,Ashby,Cedar Park,1000,90
    4,the M7 eastbound,Cedar Park,the airport,1000,90
    """

  with_roads(roads_csv, () => {
    m7 = "on the M7 eastbound between Ashby and Cedar Park.\n"
    expect bulletin(today("08:00"), speed_rows("30 30 6 90", "07:59"), signing_off)
      == CommandResult { stdout: "New delays of 9 minutes {m7}{more_news}" }

    credit = "Travel news with Ashby Tyres, open until six."
    preview = "--major 5 --dry-run --sign-off '{credit}'"
    expect bulletin(today("08:20"), speed_rows("closed 12 6 90", "08:19"), preview).stdout
      == "{castle_is_closed}Delays of 9 minutes continue {m7}"
        + "New delays of 3 minutes on Quay Road between the docks and the bridge.\n{credit}\n"
    expect bulletin(today("08:20"), speed_rows("30 30 6 90", "08:19")).stdout
      == "Delays continue {m7}"
  })
}

test "the sign-off follows a script with no stories, and leaves --queues alone" with scenarios {
  with_sketch("..", () => {
    expect bulletin(options: "--sign-off '  iTravel,   on 96.4\u{a0}FM '", state: none).stdout
      == "No unusual delays have been reported.\niTravel, on 96.4 FM\n"
    show("??")
    expect bulletin(options: signing_off, state: none).stdout
      == "Traffic information is limited just now.\n{more_news}"
    show("S.")
    expect bulletin(options: "--queues {signing_off}", state: none)
      == bulletin(options: "--queues", state: none)
  })
}

test "a sign-off that's blank or holds a control character is refused" with scenarios {
  with_sketch("S", () => {
    for text in [
      "",
      "   ",
      "\u{a0}\u{2003}",
      "More travel news\nin twenty minutes.",
      "a\tb",
      "a\n",
      "\ra",
      "\u{1b}[2J",
      "a\u{7f}",
      "a\u{85}b",
      "a\u{2028}b",
      "\u{202e}a",
    ] {
      result = run_command(command(options: shlex.join(["--sign-off", text])))
      expect result.exit_code == 2 and result.stdout == "" and result.stderr.contains("--sign-off")
    }

    expect read_file(told_json) is none
  })
}

test "a jam gives way to the sign-off, and is still news next time" with scenarios {
  with_sketch("S", () => {
    jam = "New delays of 6 minutes on the M1 between A and B.\n"
    expect bulletin(options: "{signing_off} --words 17")
      == CommandResult { stdout: more_news, stderr: "jamnews: no room for 1 story\n" }
    expect bulletin(options: "{signing_off} --words 18")
      == CommandResult { stdout: jam + more_news }
  })
}

test "the reporter is told when the sign-off is left out" with scenarios {
  with_sketch("X/X", () => {
    (first, second) = ("The M1 is closed between A and B.\n", "The M1 is closed between C and D.\n")
    no_room = "jamnews: no room for the sign-off\n"
    expect bulletin(options: "{signing_off} --words 22", state: none)
      == CommandResult { stdout: first + second + more_news }
    expect bulletin(options: "{signing_off} --words 21", state: none)
      == CommandResult { stdout: first + second, stderr: no_room }

    // Here it would fit, but a closure doesn't.
    expect bulletin(options: "{signing_off} --words 15", state: none) == CommandResult {
      stdout: first,
      stderr: "jamnews: no room for 1 story, including 1 closure\n{no_room}",
    }

    show(".")
    expect bulletin(options: "{signing_off} --words 5", state: none)
      == CommandResult { stderr: no_room }
  })
}

test "it's left out if it's one word too long to follow a closure" with scenarios {
  with_roads(town, () => {
    readings = speed_rows("closed 30 90 90", "07:59")
    expect bulletin(today("08:00"), readings, "--words 15 {signing_off}", state: none)
      == CommandResult { stdout: castle_is_closed, stderr: "jamnews: no room for the sign-off\n" }
  })
}

test "a sign-off changes a morning only by the words that it takes" (_run: u8) with scenarios {
  with_sketch(".", () => {
    for _ in 0..4 {
      show(any_picture(". ././.", "..sSS?X"))
      limit = Sim.below(50)
      words = 1 + Sim.below(14)
      text = List.filled(words, "la").join(" ")

      unsigned = bulletin(options: "--words 1000 --dry-run", state: "plain").stdout
      closure_words =
        unsigned.lines().filter(it => it.contains(" closed ")).join(" ").words().count()
      fits = closure_words + words <= limit
      shorter = bulletin(options: "--words {limit - if fits { words } else { 0 }}", state: "plain")
      expect bulletin(options: "--words {limit} --sign-off '{text}'")
        == if fits {
          CommandResult { ..shorter, stdout: "{shorter.stdout}{text}\n" }
        } else {
          CommandResult { ..shorter, stderr: "{shorter.stderr}jamnews: no room for the sign-off\n" }
        }

      expect read_file(told_json) == read_file("plain/told.json")
    }
  })
}
