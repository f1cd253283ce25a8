// Reads a readings file on all cores, and gives the same feed as `feed.Parser` or gives up.
//
// Nothing that's larger than a core's cache is accessed at random. Rows are sorted by the table
// that has their id, looked up a table at a time, and sorted again by the block of segments they're
// in.
import cores
import parallel
import ./batch { Batch, Item }
import ./catalog { Catalog }
import ./feed { Feed }
import ./feed_rows { Rows }
import ./id_table { Table }
import ./lines { GaveUp, Share, Source, Window }
import ./speeds { Entry, Readings }
import ./store { Damaged }

// Tests make these smaller.
pub data Sizes { window: Size = 1 << 19, block_bits: id_table.Bits = 15 }

// Returns none if the file has to be read a row at a time.
pub fn try_read(path: Path, roads: Catalog, now: Moment) -> Feed? {
  read(Source.open(path), roads, now) catch e {
    if e is Damaged(damage) { fail damage }
    none
  }
}

fn read(source: Source, roads: Catalog, now: Moment, sizes: Sizes = Sizes {}) -> Feed {
  source.read_header(feed.check_header)
  by_table = cores
    .map(source.shares(sizes.window, cores.count()), share => {
      read_share(source, share, roads, now, sizes.window)
    })
    .flat_map(it => it)

  (by_block, ignored) = look_up(by_table, roads, sizes.block_bits)
  assemble(by_block, roads.size(), ignored, sizes.block_bits)
}

simd fn read_share(
  source: Source,
  share: Share,
  roads: Catalog,
  now: Moment,
  window_size: Size,
) -> List<Batch> {
  var window = Window.new(), parsed = Rows.new(), batches = List<Batch>()
  for start in share.start..share.end by window_size {
    window.load(source, start, min(start + window_size, share.end))
    parsed.parse(window, now)
    entries = parsed.all_entries()
    batches.push(catalog.deal(parsed.all_ids(), roads.table_bits(), at => entries[at]))
  }

  batches
}

// Returns a batch for each table, and how many ids weren't found.
fn look_up(
  take by_table: List<Batch>,
  roads: Catalog,
  block_bits: id_table.Bits,
) -> (List<Batch>, Int) {
  blocks = roads.size().ceil_div(1 << block_bits)
  by_block = cores.map(catalog.numbers_below(1 << roads.table_bits()), number => {
    look_up_in(Table.of(roads.table_bytes(number)), by_table, number, blocks, block_bits)
  })

  ignored = by_table.sum(it => it.size()) - by_block.sum(it => it.size())
  (by_block, ignored)
}

simd fn look_up_in(
  ids: Table,
  by_table: [Batch],
  number: Size,
  blocks: Size,
  block_bits: id_table.Bits,
) -> Batch {
  var found = List.filled(by_table.sum(it => it.count(number)), (u32(0), speeds.no_row)), count = 0
  batch.each_in(by_table, number, (_, key, entry) => {
    if ids.find(key) is some(segment) {
      found[count] = (u32(segment), entry)
      count += 1
    }
  })

  Batch.of(count, blocks, at => {
    (segment, entry) = found[at]
    Item {
      group: Size(segment) >> block_bits,
      key: u64(segment) & ((1 << block_bits) - 1),
      payload: entry,
    }
  })
}

data Tally { closed: List<Size>, evidence: Int }

fn assemble(by_block: [Batch], size: Size, ignored: Int, block_bits: id_table.Bits) -> Feed {
  var entries = List.filled(size, speeds.no_row)
  bounds = List.filled_by(size.ceil_div(1 << block_bits) + 1, at => min(at << block_bits, size))
  tallies = parallel.map_parts(edit entries, bounds, (number, edit block) => {
    fill_block(edit block, by_block, number)
    Tally { closed: feed.find_closed(block, bounds[number]), evidence: feed.count_evidence(block) }
  })

  closed = tallies.flat_map(it => it.closed)
  known = tallies.sum(it => it.evidence) + closed.size
  Feed { readings: Readings { entries }, closed, known, ignored }
}

simd fn fill_block(edit block: [Entry], by_block: [Batch], number: Size) {
  var overwritten = speeds.no_row
  batch.each_in(by_block, number, (_, offset, entry) => {
    overwritten |= replace(edit block[Size(offset)], entry)
  })

  if overwritten != speeds.no_row { fail GaveUp {} }  // A segment is listed twice.
}
