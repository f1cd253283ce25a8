// Follows rows that are in the order of the roads file, which is quicker than looking each one up.
import masks
import cpu/simd512
import ./catalog { Catalog }
import ./speeds { Entry }

const lanes = 16

// An entry for each segment of a section, though some may be left for other rows to fill.
pub data Run { section: Size, entries: List<Entry> }

// A follower is at the segment `at` of its last run, which has `ids`. It entered that at `entered`,
// and has placed `placed` rows there.
pub type Follower {
  runs: List<Run> = [],
  ids: List<u64> = [],
  at: Size = 0,
  entered: Size = 0,
  placed: Size = 0,
  is_lost: Bool = false,
}

pub fn Follower.new() -> Follower { Follower {} }

// Takes the rows that come next, and returns how many of them it has placed. Once it has met a row
// that it can't place, it places no more.
pub fn Follower.add(edit self, roads: Catalog, ids: [u64], entries: [Entry]) -> Size {
  var done: Size = 0
  while done < ids.size and not @is_lost {
    if @at < @ids.size {
      edit run = @runs[@runs.size - 1]
      count = place(@ids, edit run.entries, edit @at, ids[done..], entries[done..])
      @placed += count
      done += count
    } else if @next_segment(roads, ids[done]) is some(segment) {
      @enter(roads, segment)
    } else {
      @is_lost = true
    }
  }

  done
}

pub fn Follower.finish(take self) -> List<Run> { take @runs }

// It only goes on from a section where most segments had a row, so runs are never mostly empty.
fn Follower.next_segment(self, roads: Catalog, id: u64) -> Size? {
  last = @runs.last() else return roads.find(id)
  next = roads.start_of(last.section + 1)
  if next < roads.size() and 2 * @placed >= @at - @entered { next } else { none }
}

fn Follower.enter(edit self, roads: Catalog, segment: Size) {
  section = roads.section_of(segment)
  @ids = roads.ids_in(section)
  @runs.push(Run { section, entries: List.filled(@ids.size, speeds.no_row) })
  @at = segment - roads.start_of(section)
  @entered = @at
  @placed = 0
}

// Walks along the segments from `at` and along the rows, until either ends, and skips each segment
// that isn't the next row's. Returns how many rows it passed.
simd fn place(
  ids: [u64],
  edit entries: [Entry],
  edit at: Size,
  row_ids: [u64],
  rows: [Entry],
) -> Size {
  require entries.size == ids.size, rows.size == row_ids.size

  simd512.enable()
  var segment = at, row: Size = 0
  while segment + lanes < ids.size and row + lanes <= rows.size {
    // Each step waits for the one before, so it can't afford to wait for the cache too.
    for ahead in [64, 72] {
      ids.prefetch(segment + ahead)
      row_ids.prefetch(row + ahead)
    }

    differences = masks.bitmask_x16(lane => ids[segment + lane] != row_ids[row + lane])
    matched = differences.trailing_zeros()

    // Entries past the first difference are written too, and then written over.
    var copied = [speeds.no_row; lanes]
    for lane in 0..lanes { copied[lane] = rows[row + lane] }
    for lane in 0..lanes { entries[segment + lane] = copied[lane] }
    entries[segment + matched] = speeds.no_row
    segment += matched + Int(differences != 0)
    row += matched
  }

  entries[segment..].first_items(lanes).fill(speeds.no_row)
  while segment < ids.size and row < rows.size {
    if ids[segment] == row_ids[row] {
      entries[segment] = rows[row]
      row += 1
    }

    segment += 1
  }

  at = segment
  row
}
