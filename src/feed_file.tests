import sim
import system { FakeDisk }
import ./fixtures { any_reading_line, any_roads, eight_o_clock }

with Fs, Disk, FileInfo, FileControl = FakeDisk.new()

fn describe(it: Feed) -> (List<Entry>, List<Size>, Int, Int) {
  (it.readings.entries_in(0, it.readings.size()), it.closed, it.known, it.ignored)
}

// Expects the same feed as the plain reader's, and gives up only if that refuses the file.
fn expect_plain_feed(ids: [Int], listed: [Int]) {
  roads_text = fixtures.roads_text(any_roads(ids.size), ids)
  listing = fixtures.parse_listing(roads_text, none, sim.one_of([100, 40, 7, 1]))
  style = fixtures.any_time_style()
  text = "segment,kmh,vehicles,time\n"
    + listed.map(id => any_reading_line(id, eight_o_clock(), style)).join("")
  expected: Feed? = fixtures.parse_feed(text, listing.index) catch _ { none }
  roads = listing.into_catalog()
  window_size = sim.one_of([default_window, 1000, 400, 30])
  found: Feed? = read(
    fixtures.source_of(text),
    roads,
    eight_o_clock(),
    window_size,
  ) catch GaveUp(_) {
    none
  }

  expect found.map(describe) == expected.map(describe)
}

// Some of the ids, and a few that are unknown, in order or not.
fn any_listed(ids: [Int], unknown: [Int]) -> List<Int> {
  missing = sim.one_of([0, 1, 7])
  var listed = ids.filter(_ => Sim.below(10) >= missing)
  for id in unknown { listed.insert(Sim.below(listed.size + 1), id) }
  for _ in 0..sim.one_of([0, 1, 100]) {
    if listed.size > 0 { listed.swap(Sim.below(listed.size), Sim.below(listed.size)) }
  }

  listed
}

type Count = Int where 1 <= it <= 100

test "the feed is the plain reader's" (size: Count) {
  ids = fixtures.any_ids(size + sim.one_of([0, 0, 3]))
  expect_plain_feed(ids[..size], any_listed(ids[..size], ids[size..]))
}

test "a segment that's listed twice is never missed" (size: Count) {
  ids = fixtures.any_ids(size)
  var listed = any_listed(ids, [])
  twice = ids[Sim.below(size)]
  while listed.count(id => id == twice) < 2 { listed.insert(Sim.below(listed.size + 1), twice) }
  expect_plain_feed(ids, listed)
}

test "an unknown segment may be listed twice" { expect_plain_feed([1, 2], [1, 9, 9, 2]) }
