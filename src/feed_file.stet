// Reads a readings file on all cores, and gives the same feed as `feed.Parser` or gives up.
//
// Rows that are in the roads file's order are placed as they come. The others are sorted by the
// table that has their id, looked up a table at a time, and then merged a section at a time. So
// nothing that's larger than a core's cache is accessed at random.
import cores
import cpu/simd512
import ./batch { Batch }
import ./catalog { Catalog }
import ./feed { Block, Feed }
import ./feed_rows { Rows }
import ./id_table { Ranked, Table }
import ./in_order { Follower, Run }
import ./lines { GaveUp, Share, Source, Window }
import ./speeds { Entry }
import ./store { Damaged }

const default_window = 1 << 17

// Rows are sorted this many windows at a time, so that each table gets a good run of them.
const windows_per_batch = 4

// Returns none if the file has to be read a row at a time.
pub fn try_read(path: Path, roads: Catalog, now: Moment) -> Feed? {
  read(Source.open(path), roads, now) catch e {
    if e is Damaged(damage) { fail damage }
    none
  }
}

fn read(source: Source, roads: Catalog, now: Moment, window_size: Size = default_window) -> Feed {
  source.read_header(feed.check_header)
  shares = cores.map(source.shares(windows_per_batch * window_size, cores.count()), share => {
    read_share(source, share, roads, now, window_size)
  })

  var runs = List.filled(roads.section_count(), List<Run>()), batches = List<Batch>(), row_count = 0
  for share in take shares {
    for run in take share.runs { runs[run.section].push(run) }
    batches.append(take share.batches)
    row_count += share.row_count
  }

  tables = look_up(batches, roads)
  blocks = merge(runs, tables, roads)
  ignored = tables.sum(it => it.ignored)

  // Two rows for one segment leave only one entry.
  if blocks.sum(it => it.listed) + ignored != row_count { fail GaveUp {} }
  Feed.of(blocks, ignored, now)
}

data Parsed { runs: List<Run>, batches: List<Batch>, row_count: Int }

fn read_share(
  source: Source,
  share: Share,
  roads: Catalog,
  now: Moment,
  window_size: Size,
) -> Parsed {
  var window = Window.new(), parsed = Rows.new(), follower = Follower.new()
  var batches = List<Batch>(), row_count = 0
  for batch_start in share.start..share.end by windows_per_batch * window_size {
    batch_end = min(batch_start + windows_per_batch * window_size, share.end)
    parsed.clear()
    for start in batch_start..batch_end by window_size {
      window.load(source, start, min(start + window_size, batch_end))
      parsed.add(window, now)
    }

    (ids, entries) = (parsed.all_ids(), parsed.all_entries())
    placed = follower.add(roads, ids, entries)
    if placed < ids.size {
      batches.push(Batch.of(ids[placed..], entries[placed..], roads.shape))
    }

    row_count += ids.size
  }

  Parsed { runs: follower.finish(), batches, row_count }
}

// The entries for one table's segments, and how many of its rows had an unknown id.
data Matches { ranked: Ranked, ignored: Int }

fn look_up(take batches: List<Batch>, roads: Catalog) -> List<Matches> {
  needed = catalog.numbers_below(roads.shape.table_count())
    .filter(number => batches.any(it => it.count(number) > 0))
  cores.map(needed, number => {
    look_up_in(Table.of(roads.table_bytes(number), roads.shape), batches, number)
  })
}

// Each batch goes through two short loops, which wait for the cache less than one long one does.
simd fn look_up_in(ids: Table, batches: [Batch], number: Size) -> Matches {
  simd512.enable()
  var ranked = Ranked.of(ids), guesses = List<u32>(), ignored = 0
  batch.each_in(batches, number, (_, keys, entries) => {
    guesses.grow_to(keys.size, 0)
    guess_slots(ids, keys, edit guesses[..keys.size])
    ignored += set_entries(ids, keys, guesses[..keys.size], entries, edit ranked)
  })

  Matches { ranked, ignored }
}

simd fn guess_slots(ids: Table, keys: [u64], edit guesses: [u32]) {
  require guesses.size == keys.size

  simd512.enable()
  for at, key in keys { guesses[at] = ids.guess_slot(key) }
}

// Returns how many keys weren't found.
simd fn set_entries(
  ids: Table,
  keys: [u64],
  guesses: [u32],
  entries: [Entry],
  edit ranked: Ranked,
) -> Int {
  require guesses.size == keys.size, entries.size == keys.size

  simd512.enable()
  var ignored = 0
  for at, key in keys {
    if ids.find_rank(key, guesses[at]) is some(rank) {
      ranked.set(rank, entries[at])
    } else {
      ignored += 1
    }
  }

  ignored
}

data Merging { runs: List<Run>, block: Block }

// Returns a block for each section, given each one's runs.
fn merge(take runs: List<List<Run>>, tables: [Matches], roads: Catalog) -> List<Block> {
  var parts = List<Merging>()
  for it in take runs { parts.push(Merging { runs: it, block: Block.of([]) }) }
  starts = List.filled_by(parts.size + 1, section => roads.start_of(section))
  parts.parallel_each((section, edit part) => {
    var entries = merge_runs(part.runs.take(), starts[section + 1] - starts[section])
    for at, it in tables {
      if tables.get(at + 2) is some(later) { later.ranked.prefetch(section) }
      it.ranked.copy_to(edit entries, section, starts[section])
    }

    part.block = Block.of(entries)
  })

  var blocks = List<Block>()
  for part in take parts { blocks.push(take part.block) }
  blocks
}

simd fn merge_runs(take runs: List<Run>, size: Size) -> List<Entry> {
  last = runs.pop() else return List.filled(size, speeds.no_row)
  var entries = take last.entries
  for run in runs {
    for at in 0..size { entries[at] |= run.entries[at] }
  }

  entries
}
