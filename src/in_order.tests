import sim
import ./fixtures { any_roads, parse_listing, roads_text }

// Each segment's id is its position.
fn catalog_of(size: Size, section_size: Size) -> Catalog {
  parse_listing(roads_text(any_roads(size)), none, section_size).into_catalog()
}

// Gives each row its id plus 100 as an entry, and returns the ids that were placed.
fn follow(roads: Catalog, ids: [Int], piece_size: Size) -> List<Int> {
  var follower = Follower.new(), count = 0, placed = List<Int>()
  for piece in ids.chunks(piece_size) {
    count += follower.add(roads, piece.map(id => u64(id)), piece.map(id => u32(id + 100)))
  }

  for run in follower.finish() {
    for at, entry in run.entries {
      if entry == speeds.no_row { continue }
      expect entry == roads.start_of(run.section) + at + 100
      placed.push(entry - 100)
    }
  }

  expect placed == ids[..count]
  placed
}

type Count = Int where 1 <= it <= 200

test "rows in order are all placed, if few are missing" (size: Count, piece_size: Count) {
  ids = List.filled_by(size, id => id).filter(id => id % 2 == 0 or Sim.below(6) < 5)
  expect follow(catalog_of(size, sim.one_of([200, 50, 2])), ids, piece_size) == ids
}

test "it stops at a row that's out of order, repeated or unknown" {
  ids = List.filled_by(50, id => id + 10)
  expect follow(catalog_of(100, 40), ids + [each(3, 59, 500), 61], each(7, 100)) == ids
  expect follow(catalog_of(100, 40), [500, 1, 2], 100).is_empty()
}

test "it doesn't follow sparse rows from section to section" {
  expect follow(catalog_of(100, 40), [0, 20, 41, 42], 100) == [0, 20]
}
