// These tests run the real main on a simulated machine.
import server/scenarios { CommandResult, run_command, start_command, write_file }
import ./fixtures { sketch }

const command = "roads.csv now.csv --now 2027-01-08T08:00:00Z"

// Runs the scene on a machine whose two files hold this picture (see `sketch`).
fn with_road(picture: Str, scene: fn()) {
  scenarios.run(main, autostart: false, () => {
    show(picture)
    scene()
  })
}

fn show(picture: Str) {
  write_file("roads.csv", fixtures.roads_text(sketch(picture)))
  write_file("now.csv", fixtures.feed_text(sketch(picture)))
}

test "jams are listed with their exact seconds" with scenarios {
  with_road(".s S? ..", () => {
    expect run_command("{command} --queues") == CommandResult {
      stdout: "road,from,to,first_segment,last_segment,seconds\nthe M1,A,C,1,2,400\n",
      stderr: "jamnews: no usable reading for 1 of 6 segments\n",
    }
  })
}

test "the script has closures and then jams, as far as they fit" with scenarios {
  with_road("ss . .X X./X", () => {
    closed = "The M1 is closed between C and E.\nThe M1 is closed between F and G.\n"
    jam = "New delays of 2 minutes on the M1 between A and B.\n"
    expect run_command("{command} --words 28") == CommandResult { stdout: closed + jam }
    expect run_command("{command} --words 27")
      == CommandResult { stdout: closed, stderr: "jamnews: no room for 1 story\n" }
    expect run_command("{command} --words 0")
      == CommandResult { stderr: "jamnews: no room for 3 stories, including 2 closures\n" }
  })
}

test "a quiet day and a dead feed sound different" with scenarios {
  with_road("..", () => {
    expect run_command(command).stdout == "No unusual delays have been reported.\n"
    show("??")
    expect run_command(command).stdout == "Traffic information is limited just now.\n"
  })
}

test "readings can come from standard input" with scenarios {
  with_road(".", () => {
    input = fixtures.feed_text(sketch("S."))
    result = run_command("roads.csv - --now 2027-01-08T08:00:00Z", input: input)
    expect result.stdout.contains("6 minutes")
    expect result.stderr == "jamnews: ignored 1 row for unknown segments\n"
  })
}

test "a file that's wrong or missing stops the command" with scenarios {
  with_road(".", () => {
    write_file("now.csv", "segment,kmh,vehicles,time\n0,50")
    expect run_command(command) == CommandResult {
      exit_code: 1,
      stderr: "jamnews: now.csv: line 2: expected 4 cells, but found 2\n",
    }

    expect run_command("{command} --usual noon") == CommandResult {
      exit_code: 1,
      stderr: "jamnews: roads.csv: line 1: --usual has to be one of: usual\n",
    }

    expect run_command("x now.csv")
      == CommandResult { exit_code: 2, stderr: "jamnews: \"x\": no such file or folder\n" }
    expect run_command("--help").stdout.contains("usage")
  })
}

test "lost output is reported" with scenarios {
  with_road("S", () => {
    process = start_command(command)
    process.close_output()
    expect process.wait_for_exit(1m) == 3
  })
}
