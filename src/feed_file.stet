// Reads a readings file on all cores, and gives the same feed as `feed.Parser` or gives up.
//
// Nothing that's larger than a core's cache is accessed at random. Rows are sorted by the table
// that has their id, looked up a table at a time, and then merged a block of segments at a time.
import cores
import parallel
import cpu/simd512
import ./batch { Batch }
import ./catalog { Catalog }
import ./feed { Feed }
import ./feed_rows { Rows }
import ./id_table { Ranked, Shape, Table }
import ./lines { GaveUp, Share, Source, Window }
import ./speeds { Entry, Readings }
import ./store { Damaged }

const default_window = 1 << 19

// Returns none if the file has to be read a row at a time.
pub fn try_read(path: Path, roads: Catalog, now: Moment) -> Feed? {
  read(Source.open(path), roads, now) catch e {
    if e is Damaged(damage) { fail damage }
    none
  }
}

fn read(source: Source, roads: Catalog, now: Moment, window_size: Size = default_window) -> Feed {
  source.read_header(feed.check_header)
  shares = cores.map(source.shares(window_size, cores.count()), share => {
    read_share(source, share, roads, now, window_size)
  })

  var batches = List<Batch>()
  for share in take shares { batches.append(share) }
  row_count = batches.sum(it => it.size())
  tables = look_up(batches, roads)
  ignored = tables.sum(it => it.ignored)
  (found, listed) = merge(tables, roads.shape, ignored)
  if listed + ignored != row_count { fail GaveUp {} }  // A segment is listed twice.
  found
}

fn read_share(
  source: Source,
  share: Share,
  roads: Catalog,
  now: Moment,
  window_size: Size,
) -> List<Batch> {
  var window = Window.new(), parsed = Rows.new(), batches = List<Batch>()
  for start in share.start..share.end by window_size {
    window.load(source, start, min(start + window_size, share.end))
    parsed.parse(window, now)
    batches.push(Batch.of(parsed.all_ids(), parsed.all_entries(), roads.shape))
  }

  batches
}

// The entries for one table's segments, and how many of its rows had an unknown id.
data Matches { ranked: Ranked, ignored: Int }

fn look_up(take batches: List<Batch>, roads: Catalog) -> List<Matches> {
  needed = catalog.numbers_below(roads.shape.table_count())
    .filter(number => batches.any(it => it.count(number) > 0))
  cores.map(needed, number => {
    look_up_in(Table.of(roads.table_bytes(number), roads.shape), batches, number)
  })
}

simd fn look_up_in(ids: Table, batches: [Batch], number: Size) -> Matches {
  simd512.enable()
  var ranked = Ranked.of(ids), ignored = 0
  batch.each_in(batches, number, (_, key, entry) => {
    if ids.find_rank(key) is some(rank) { ranked.set(rank, entry) } else { ignored += 1 }
  })

  Matches { ranked, ignored }
}

// Also returns how many segments have a row.
fn merge(take tables: List<Matches>, shape: Shape, ignored: Int) -> (Feed, Int) {
  var entries = List.filled(shape.size, speeds.no_row)
  bounds = List.filled_by(shape.block_count() + 1, at => min(at * shape.block_size, shape.size))
  tallies = parallel.map_parts(edit entries, bounds, (number, edit block) => {
    block.fill(speeds.no_row)
    for at, it in tables {
      if tables.get(at + 2) is some(later) { later.ranked.prefetch(number) }
      it.ranked.copy_to(edit block, number, bounds[number])
    }

    feed.Tally.of(block, bounds[number])
  })

  (Feed.of(entries, tallies, ignored), tallies.sum(it => it.listed))
}
