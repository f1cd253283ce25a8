// The command: it reads the options and the files, and prints the result.
import cli
import io
import system
import ./catalog { Catalog }
import ./closures
import ./feed { Feed }
import ./feed_file
import ./lines { GaveUp, Source }
import ./id_index { IdIndex }
import ./listing
import ./news
import ./queues { Queue }
import ./roads { Roads }
import ./roads_file
import ./rows { BadLine, Row }
import ./saved
import ./script { Script }
import ./store { Store }
import ./stories { Memory, Story }

// Thirty seconds, at a newsreader's three words a second.
const default_words = 90

// Writes a short traffic bulletin about the delays that are unusual.
data Options {
  roads: cli.File,
  readings: cli.FileOrDash,
  words: Size = default_words,  // the most words that fit the slot, at about three a second
  state: cli.File?,  // a folder that remembers earlier bulletins. Without it, every jam is new
  dry_run: Bool,  // don't remember this bulletin
  usual: Text?,  // the column of usual speeds, if the roads file has several
  now: Moment?,  // the bulletin's time, such as 2027-01-08T08:00:00Z, in place of the clock's
  queues: Bool,  // list every jam as CSV, in place of a script
}

Options is cli.Cli {
  roads as "ROADS", readings as "READINGS", usual as "--usual COLUMN", now as "--now TIME"
}

data Failure { exit_code: u8, message: Text }

fn bad_file(name: Str, bad: BadLine) -> Failure {
  Failure { exit_code: 1, message: "{name}: line {bad.line}: {bad.problem}" }
}

fn each_row(take input: io.Reader, handle: fn(Row) fails BadLine) {
  var splitter = rows.Splitter.new()
  while input.fill(1) > 0 {
    splitter.add(input.buffered(), handle)
    input.skip(input.buffered().size)
  }

  splitter.finish(handle)
}

fn read_roads(options: Options) -> Catalog {
  {
    return roads_file.read(Source.open(options.roads.path()), options.usual, Store.in_memory())
  } catch _ {}

  var parser = listing.Parser.new(options.usual)
  {
    each_row(io.reader(options.roads.path()), row => parser.add(row))
    parser.finish().into_catalog()
  } catch BadLine(bad) {
    fail bad_file(options.roads.text(), bad)
  }
}

fn read_feed(file: cli.FileOrDash, known: Catalog, now: Moment) -> Feed {
  if file.path() is some(path) {
    { return feed_file.read(Source.open(path), known, now) } catch _ {}
  }

  index = IdIndex.of(known.all_ids()) catch id_index.Repeated(_) {
    panic("a catalog has each id once")
  }

  var parser = feed.Parser.new(index, now)
  each_row(io.reader_or_stdin(file.path()), row => parser.add(index, row)) catch BadLine(bad) {
    fail bad_file(file.text(), bad)
  }

  parser.finish()
}

// Tells the reporter something that isn't to be read out.
fn note(message: Str) { io.print_error("jamnews: {message}") }

fn note_coverage(network: Roads, current: Feed) {
  if current.known < network.size() {
    note("little or no data for {network.size() - current.known} of {network.size()} segments")
  }

  if current.ignored > 0 {
    note("ignored {current.ignored.with_noun("row", "rows")} for unknown segments")
  }
}

fn note_left_out(found: [Story], bulletin: Script) {
  left = found.size - bulletin.aired.size
  closed = found.count(it => it.kind.is_closure) - bulletin.aired.count(it => it.kind.is_closure)
  including = if closed > 0 { ", including {closed.with_noun("closure", "closures")}" } else { "" }
  if left > 0 {
    note("no room for {left.with_noun("story", "stories")}{including}")
  }
}

fn print(text: Str) {
  io.write_stdout(text) catch e {
    fail Failure { exit_code: 3, message: "output was lost: {e}" }
  }
}

// The state of the roads at the bulletin's time.
data Survey { now: Moment, roads: Roads, catalog: Catalog, feed: Feed, jams: List<Queue> }

fn take_survey(options: Options) -> Survey {
  now = options.now else Clock.now()
  known = read_roads(options)
  current = read_feed(options.readings, known, now)
  network = known.roads()
  note_coverage(network, current)

  jams = queues.find_jams(network, current.readings)
  Survey { now, roads: network, catalog: known, feed: current, jams }
}

// Prints the script, and returns what listeners will know once it's been read.
fn announce(survey: Survey, told: Memory, word_limit: Size) -> Memory {
  found = closures.find_stories(survey.roads, survey.feed, told.closures, survey.now)
    + news.find_stories(survey.roads, survey.feed.readings, survey.jams, told.jams, survey.now)
  bulletin = if found.is_empty() {
    script.write_quiet(survey.feed.known, survey.roads.size(), word_limit)
  } else {
    script.write(survey.roads, found, word_limit)
  }

  print(bulletin.text)
  note_left_out(found, bulletin)
  stories.remember(found, bulletin.aired)
}

fn memory_file(folder: Path) -> Path { "{folder}/told.json" }

fn read_memory(folder: Path, survey: Survey) -> Memory {
  bytes = io.read(memory_file(folder)) catch io.Error { reason: :missing, .. } { return Memory {} }
  saved.decode(survey.roads, bytes, survey.now, ids => survey.catalog.find_all(ids)) catch e {
    fail Failure { exit_code: 1, message: "{memory_file(folder)}: {e}" }
  }
}

fn run(options: Options) {
  survey = take_survey(options)
  if options.queues {
    return print(queues.to_csv(survey.roads, survey.jams, it => survey.catalog.ids_of(it)))
  }

  folder = options.state?.path() else {
    _ = announce(survey, Memory {}, options.words)
    return
  }

  if options.dry_run {
    _ = announce(survey, read_memory(folder, survey), options.words)
    return
  }

  io.make_folders(folder)
  _lock = io.lock("{folder}/")
  told = read_memory(folder, survey)

  // The script is printed first. If the save then fails, news is repeated, which beats losing it.
  memory = announce(survey, told, options.words)
  io.save(memory_file(folder), saved.encode(survey.roads, memory, it => survey.catalog.ids_of(it)))
}

fn main() -> u8 {
  options = cli.read<Options>("jamnews") catch e { return cli.report(e) }
  run(options) catch e {
    return match e {
      Failure(it) => io.report(it.exit_code, "jamnews: {system.unquoted_line(it.message)}")
      io.Error(it) => io.report(2, "jamnews: {it}")
    }
  }

  0
}
