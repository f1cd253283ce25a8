// The command: it reads the options and the files, and prints the result.
import cli
import cores
import io
import json
import system
import ./bulletins { Survey, compose }
import ./closures
import ./feed { Feed }
import ./feed_file
import ./id_index { IdIndex }
import ./network { Cache, Network }
import ./news { MajorMinutes }
import ./queues
import ./roads { Roads }
import ./rows { BadLine }
import ./saved
import ./script { Script }
import ./sign_off { SignOff }
import ./stories { Memory, Story }

// Thirty seconds, at a newsreader's three words a second.
const default_words = 90

// Writes a short traffic bulletin about the delays that are unusual.
data Options {
  roads: cli.File,
  readings: cli.FileOrDash,
  words: Size = default_words,  // the most words that fit the slot, at about three a second
  major: MajorMinutes?,  // read jams of at least this many minutes straight after closures
  sign_off: SignOff?,  // the script's last line, which counts towards --words
  state: cli.File?,  // a folder that remembers earlier bulletins. Without it, every jam is new
  dry_run: Bool,  // don't remember this bulletin
  usual: Text?,  // the column of usual speeds, if the roads file has several
  now: Moment?,  // the bulletin's time, such as 2027-01-08T08:00:00Z, in place of the clock's
  queues: Bool,  // list every jam as CSV, in place of a script
}

Options is cli.Cli {
  roads as "ROADS",
  readings as "READINGS",
  usual as "--usual COLUMN",
  now as "--now TIME",
  major as "--major MINUTES",
  sign_off as "--sign-off TEXT"
}

data Failure { exit_code: u8, message: Text }

fn bad_file(name: Str, bad: BadLine) -> Failure {
  Failure { exit_code: 1, message: "{name}: line {bad.line}: {bad.problem}" }
}

fn open_roads(options: Options) -> Network {
  may_write = not (options.dry_run or options.queues)
  cache: Cache? = if options.state?.path() is some(folder) {
    Cache { folder, may_write }
  } else {
    none
  }

  network.open(options.roads.path(), options.usual, cache) catch BadLine(bad) {
    fail bad_file(options.roads.text(), bad)
  }
}

// Also returns the bulletin's time. Unless that's given, it's when the readings had all arrived.
fn read_feed(file: cli.FileOrDash, edit known: Network, given: Moment?) -> (Feed, Moment) {
  if file.path() is some(path) {
    now = given else Clock.now()
    if known.ask(it => feed_file.try_read(path, it, now)) is some(found) { return (found, now) }
  }

  index = IdIndex.of(known.ask(it => it.all_ids())) catch id_index.Repeated(_) {
    panic("a catalog has each id once")
  }

  var parser = feed.Parser.new(index)
  rows.each_row(io.reader_or_stdin(file.path()), row => parser.add(index, row)) catch BadLine(bad) {
    fail bad_file(file.text(), bad)
  }

  now = given else Clock.now()
  (parser.finish(now), now)
}

// Tells the reporter something that isn't to be read out.
fn note(message: Str) { io.print_error("jamnews: {message}") }

fn note_coverage(current: Feed) {
  size = current.readings.size()
  if current.known < size {
    note("little or no data for {size - current.known} of {size} segments")
  }

  if current.ignored > 0 {
    note("ignored {current.ignored.with_noun("row", "rows")} for unknown segments")
  }
}

fn note_left_out(found: [Story], bulletin: Script) {
  left = found.size - bulletin.aired.size
  closed = found.count(it => it.kind.says_closed) - bulletin.aired.count(it => it.kind.says_closed)
  including = if closed > 0 { ", including {closed.with_noun("closure", "closures")}" } else { "" }
  if left > 0 {
    note("no room for {left.with_noun("story", "stories")}{including}")
  }
}

// Returns false if the notes couldn't be written.
fn note_dropped(roads: Roads, dropped: [Story]) -> Bool {
  dropped.all(story => {
    (start, end) = (roads.place(story.span.first), roads.place(story.span.last))
    place = "{start.road} between {start.from} and {end.to}"
    Stderr.write("jamnews: dropped an unconfirmed closure: {place}\n") is :done
  })
}

fn print(text: Str) {
  io.write_stdout(text) catch e {
    fail Failure { exit_code: 3, message: "output was lost: {e}" }
  }
}

fn take_survey(readings: cli.FileOrDash, edit known: Network, given: Moment?) -> Survey {
  (current, now) = read_feed(readings, edit known, given)
  note_coverage(current)

  Survey.of(known.ask(it => it.roads()), current, now)
}

// Prints the script, and returns what listeners will know once it's been read.
fn announce(survey: Survey, recalled: Memory, options: Options) -> Memory {
  // A story only counts as told if it was in the script.
  claim if succeeds {
    last compose returned bulletin
      and last stories.remember returned kept
      and stories.is_kept_of(kept, bulletin.found, bulletin.script.aired)
      and last closures.find_dropped returned dropped
      and last note_dropped(dropped: dropped) returned is_noted
      and result == if is_noted { kept } else { kept.with_unnoted(dropped) }
  }

  // However little room there is, no closure is forgotten until it has been seen to end or expires.
  claim if succeeds {
    closures.are_remembered(
      result,
      [],
      recalled.unexpired(survey.now),
      survey.roads,
      survey.feed.readings,
    )
  }

  // And one that expires is among those that are noted for the reporter.
  claim if succeeds {
    last closures.find_dropped returned dropped
      and closures.are_remembered(result, dropped, recalled, survey.roads, survey.feed.readings)
  }

  unexpired = recalled.unexpired(survey.now)
  bulletin = compose(survey, unexpired, options.words, options.major, options.sign_off)
  print(bulletin.script.text)
  note_left_out(bulletin.found, bulletin.script)
  if options.sign_off is not none and bulletin.script.ending.is_empty() {
    note("no room for the sign-off")
  }

  memory = stories.remember(bulletin.found, bulletin.script.aired)
  expired = closures.find_dropped(survey.roads, survey.feed, recalled, survey.now)
  if note_dropped(survey.roads, expired) { memory } else { memory.with_unnoted(expired) }
}

fn memory_file(folder: Path) -> Path { "{folder}/told.json" }

fn read_memory(folder: Path, survey: Survey, edit known: Network) -> Memory {
  bytes = io.read(memory_file(folder)) catch io.Error { reason: :missing, .. } { return Memory {} }
  saved.decode(survey.roads, bytes, ids => known.ask(it => it.find_all(ids))) catch e {
    problem = match e {
      json.Error(it) => "{it}"
      saved.TooMuchDelay(_) => "its delays are too long to be real"
      io.Error(it) => fail it
    }

    fail Failure { exit_code: 1, message: "{memory_file(folder)}: {problem}" }
  }
}

fn run(options: Options) {
  // All that's printed for a bulletin is one script, which is composed for --major, --sign-off
  // and --words, and is within that.
  claim never uses Stdout except [io.write_stdout]
  claim io.write_stdout.calls.size <= 1
  claim if succeeds { io.write_stdout returned _ }
  claim before io.write_stdout(text) {
    options.queues
      or (script.word_count(text) <= options.words
        and last compose(
          word_limit: options.words,
          major: options.major,
          given_sign_off: options.sign_off,
        ) returned bulletin
        and text == bulletin.script.text.bytes)
  }

  // Nothing is remembered as told unless it has been printed.
  claim before io.save(_, _) { io.write_stdout returned _ and not options.dry_run }

  var known = open_roads(options)
  survey = take_survey(options.readings, edit known, options.now)
  if options.queues {
    return print(queues.to_csv(survey.roads, survey.jams, ends => known.ask(it => it.ids_of(ends))))
  }

  folder = options.state?.path() else {
    _ = announce(survey, Memory {}, options)
    return
  }

  if options.dry_run {
    _ = announce(survey, read_memory(folder, survey, edit known), options)
    return
  }

  io.make_folders(folder)
  _lock = io.lock("{folder}/")
  recalled = read_memory(folder, survey, edit known)

  // The script is printed first. If the save then fails, news is repeated, which beats losing it.
  memory = announce(survey, recalled, options)
  text = saved.encode(survey.roads, memory, ends => known.ask(it => it.ids_of(ends)))
  io.save(memory_file(folder), text)
}

pub fn main() -> u8 {
  cores.use_huge_pages()
  options = cli.read<Options>("jamnews") catch e { return cli.report(e) }
  run(options) catch e {
    return match e {
      Failure(it) => io.report(it.exit_code, "jamnews: {system.unquoted_line(it.message)}")
      io.Error(it) => io.report(2, "jamnews: {it}")
    }
  }

  0
}
