import sim
import system { FakeDisk }
import tasks
import ./fixtures { roads_text, sketch }
import ./section

with Fs, Disk, FileInfo, FileControl = FakeDisk.new()

const cache_file = "state/roads.cache"

fn write_roads(ids: [Int]) { io.save("roads.csv", roads_text(sketch(". .."), ids)) }

fn settle() { _ = tasks.sleep(settling_time) }

fn open_roads(may_write: Bool = true, usual: Text? = none) -> Network {
  open("roads.csv", usual, Cache { folder: "state", may_write, min_size: 0 })
}

// Checks every part of the catalog, and returns whether they all came from a cache.
fn expect_roads(ids: [Int], may_write: Bool = true) -> Bool {
  var opened = open_roads(may_write)
  expect opened.ask(it => it.all_ids()) == ids
  expect opened.ask(it => it.find_all(ids)) == [0, 1, 2]
  expect opened.ask(it => it.roads()).place(1).to == "C"
  opened.label is not none
}

fn make_cache() -> List<u8> {
  write_roads([7, 8, 9])
  settle()
  expect expect_roads([7, 8, 9])
  io.read(cache_file)
}

test "a cache is made once the file has settled, and not by a run that leaves no trace" {
  write_roads([7, 8, 9])
  expect not expect_roads([7, 8, 9])
  settle()
  expect not expect_roads([7, 8, 9], may_write: false)
  expect not io.exists("state")
  expect expect_roads([7, 8, 9])
  expect expect_roads([7, 8, 9], may_write: false)
  expect io.list_names("state") == ["roads.cache"]
}

test "an edit is seen, even if it keeps the file's size and puts its time back" {
  _ = make_cache()
  before = file_details.metadata("roads.csv", follow: true) else panic("it's there")
  io.open_to_write("roads.csv").write_at(0, roads_text(sketch(". .."), [9, 8, 7]))
  file_details.set_times("roads.csv", before.modified, before.accessed)
  expect not expect_roads([9, 8, 7])
  settle()
  expect expect_roads([9, 8, 7])
}

test "a cache is for one column of usual speeds" {
  io.save("roads.csv", "segment,road,from,to,metres,eight,noon\n1,A1,Ash,Birch,400,20,80\n")
  settle()
  for (usual, kmh) in [("eight", 20), ("noon", 80), ("noon", 80)] {
    var opened = open_roads(usual: usual)
    expect opened.ask(it => it.roads()).usual_of(0) == kmh
  }

  expect open_roads() fails rows.BadLine { line: 1, .. }
}

test "a file that goes bad is refused, and leaves nothing behind" {
  _ = make_cache()
  write_roads([7, 8, 7])
  settle()
  expect open_roads() fails rows.BadLine { line: 4, problem: "segment 7 is listed twice" }
  expect io.list_names("state") == ["roads.cache"]
}

test "so is one whose stretch comes back, though an earlier version has cached it" {
  io.save("roads.csv", roads_text(sketch(". .") + sketch(".")))
  settle()
  var builder = section.Builder.new()
  for (id, from, to) in [(0, "A", "B"), (1, "B", "C"), (2, "A", "B")] {
    _ = builder.enter("the M1", from, to)
    builder.add_segments([id], [500], [90])
  }

  io.make_folders("state")
  var draft = catalog.Draft.new(Store.in_file(io.create_new(cache_file, replacing: none)))
  draft.add(catalog.Packed.of(builder.section(), builder.ids))
  label = label_of(Source.open("roads.csv"), none)
  draft.finish().seal("4" + label.trim_prefix("{cache_version}"))
  expect open_roads(each(true, false)) fails rows.BadLine { line: 4, .. }
}

test "damage anywhere in a cache changes no answer, and is mended" {
  set_time_limit(120s)
  whole = make_cache()
  for at in 0..whole.size {
    var flipped = copy whole
    flipped[at] ^= 1
    for damaged in [flipped, copy whole[..at], List.filled(at, u8(0))] {
      io.save(cache_file, damaged, durable: false)
      _ = expect_roads([7, 8, 9])
      expect expect_roads([7, 8, 9])
    }
  }
}

test "damage that's found after the file has changed is a failure, and not a mix of the two" {
  _ = make_cache()
  io.open_to_write(cache_file).write_at(0, "damage")
  var opened = open_roads()
  write_roads([9, 8, 7])
  expect opened.ask(it => it.roads()) fails io.Error { reason: :changed, .. }
}

test "a full disk only loses the cache" {
  size = make_cache().size
  io.remove(cache_file)
  Fs.free_bytes = each(0, size / 2, size - 1)
  expect not expect_roads([7, 8, 9])
  expect not Fs.files.has("{cache_file}.new")
}

test "whatever fails as a cache is made, the next run has the right roads" {
  write_roads([7, 8, 9])
  settle()
  simulate(() => sim.with_crashes(() => {
    _ = open_roads() catch _ { return }
  }))

  Disk.restart(Sim.below(9))

  // If the clock was put back, nothing is cached until it has caught up with the file.
  while not is_settled(Source.open("roads.csv")) { _ = tasks.sleep(1h) }
  _ = expect_roads([7, 8, 9])
  expect expect_roads([7, 8, 9])
}
