// The command: it reads the options and the files, and prints the result.
import cli
import io
import system
import ./closures
import ./feed { Feed }
import ./news
import ./queues
import ./roads { Roads }
import ./rows { BadLine, Row }
import ./script { Script }
import ./speeds
import ./stories { Story }

// Thirty seconds, at a newsreader's three words a second.
const default_words = 90

// Writes a short traffic bulletin about the delays that are unusual.
data Options {
  roads: cli.File,
  readings: cli.FileOrDash,
  words: Size = default_words,  // the most words that fit the slot, at about three a second
  usual: Text?,  // the column of usual speeds, if the roads file has several
  now: Moment?,  // the bulletin's time, such as 2027-01-08T08:00:00Z, in place of the clock's
  queues: Bool,  // list every jam as CSV, in place of a script
}

Options is cli.Cli {
  roads as "ROADS", readings as "READINGS", usual as "--usual COLUMN", now as "--now TIME"
}

data Failure { exit_code: u8, message: Text }

fn bad_file(name: Str, bad: BadLine) -> Failure {
  Failure { exit_code: 1, message: "{name}: line {bad.line}: {bad.problem}" }
}

fn each_row(take input: io.Reader, handle: fn(Row) fails BadLine) {
  var splitter = rows.Splitter.new()
  while input.fill(1) > 0 {
    splitter.add(input.buffered(), handle)
    input.skip(input.buffered().size)
  }

  splitter.finish(handle)
}

fn read_roads(options: Options) -> Roads {
  var parser = roads.Parser.new(options.usual)
  {
    each_row(io.reader(options.roads.path()), row => parser.add(row))
    parser.finish()
  } catch BadLine(bad) {
    fail bad_file(options.roads.text(), bad)
  }
}

fn read_feed(file: cli.FileOrDash, network: Roads, now: Moment) -> Feed {
  var parser = feed.Parser.new(network, now)
  each_row(io.reader_or_stdin(file.path()), row => parser.add(network, row)) catch BadLine(bad) {
    fail bad_file(file.text(), bad)
  }

  parser.finish()
}

// Tells the reporter something that isn't to be read out.
fn note(message: Str) { io.print_error("jamnews: {message}") }

fn note_coverage(network: Roads, current: Feed) {
  if current.usable < network.size() {
    note("no usable reading for {network.size() - current.usable} of {network.size()} segments")
  }

  if current.unknown > 0 {
    note("ignored {current.unknown.with_noun("row", "rows")} for unknown segments")
  }
}

fn note_left_out(found: [Story], bulletin: Script) {
  left = found.size - bulletin.aired.size
  closed = found.count(it => it.kind.is_closure) - bulletin.aired.count(it => it.kind.is_closure)
  including = if closed > 0 { ", including {closed.with_noun("closure", "closures")}" } else { "" }
  if left > 0 {
    note("no room for {left.with_noun("story", "stories")}{including}")
  }
}

fn print(text: Str) {
  io.write_stdout(text) catch e {
    fail Failure { exit_code: 3, message: "output was lost: {e}" }
  }
}

fn run(options: Options) {
  now = options.now else Clock.now()
  network = read_roads(options)
  current = read_feed(options.readings, network, now)
  note_coverage(network, current)

  delays = speeds.measure(network.metres, network.usual, current.readings)
  jams = queues.find_jams(network, delays)
  if options.queues { return print(queues.to_csv(network, jams)) }

  found = closures.find_stories(network, current, [], now)
    + news.find_stories(network, current.readings, jams, [], now)
  bulletin = if found.is_empty() {
    script.write_quiet(current.usable, network.size(), options.words)
  } else {
    script.write(network, found, options.words)
  }

  print(bulletin.text)
  note_left_out(found, bulletin)
}

fn main() -> u8 {
  options = cli.read<Options>("jamnews") catch e { return cli.report(e) }
  run(options) catch e {
    return match e {
      Failure(it) => io.report(it.exit_code, "jamnews: {system.unquoted_line(it.message)}")
      io.Error(it) => io.report(2, "jamnews: {it}")
    }
  }

  0
}
