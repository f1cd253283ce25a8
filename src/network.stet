// Opens the roads file. A large one is parsed once, and its catalog is then kept in the state
// folder for as long as the file is unchanged. If that cache fails, the file is parsed instead.
import file_details
import io
import ./catalog { Catalog }
import ./lines { Source }
import ./listing
import ./roads_file
import ./rows
import ./store { Damaged, Store }

// Raise this with any change to what a catalog's parts hold, or to which roads files are accepted.
const cache_version = 5

// A disk's clock may tick only every two seconds, so a file that has just changed could change
// again and keep its times. Such a file isn't cached.
const settling_time = 3s

// A smaller file is parsed about as fast as its cache would be read.
const default_min_size = 1 << 20

// `may_write` is false for a run that's meant to leave no trace.
pub data Cache { folder: Path, may_write: Bool, min_size: Size = default_min_size }

fn Cache.file(self) -> Path { "{@folder}/roads.cache" }

// `label` is that of the cache that the catalog is in, if it's in one.
pub type Network { path: Path, usual: Text?, cache: Cache?, label: Text?, catalog: Catalog }

pub fn open(path: Path, usual: Text?, cache: Cache?) -> Network {
  (found, label) = read_on_all_cores(path, usual, cache) catch _ {
    (read_by_rows(path, usual), none)
  }

  Network { path, usual, cache, label, catalog: found }
}

fn read_by_rows(path: Path, usual: Text?) -> Catalog {
  var parser = listing.Parser.new(usual)
  rows.each_row(io.reader(path), row => parser.add(row))
  parser.finish().into_catalog()
}

fn read_on_all_cores(path: Path, usual: Text?, cache: Cache?) -> (Catalog, Text?) {
  source = Source.open(path)
  if cache is some(it) and source.end >= it.min_size {
    label = label_of(source, usual)
    if (load(it, label) catch _ { none }) is some(found) { return (found, label) }
    if it.may_write and is_settled(source) {
      { return (make(it, label, source, usual), label) } catch io.Error(_) {}
    }
  }

  (roads_file.read(source, usual, Store.in_memory()), none)
}

// The time of the last change is the system's own, so an edit can't put it back as it can
// `modified`.
fn label_of(source: Source, usual: Text?) -> Text {
  it = file_details.metadata_of(source.file)
  identity = "{it.device} {it.inode} {source.end} {it.size} {it.modified} {it.changed}"
  column = usual.map(name => "={name}") else ""
  "{cache_version} {identity} {column}"
}

fn is_settled(source: Source) -> Bool {
  file_details.metadata_of(source.file).changed.moment() + settling_time <= Clock.now()
}

fn load(cache: Cache, label: Str) -> Catalog? {
  Catalog.reopen(file_details.open_regular_file(cache.file()), label)
}

// Each part goes to the disk as soon as it's made, so the whole catalog is never in memory.
fn make(cache: Cache, label: Str, source: Source, usual: Text?) -> Catalog {
  io.make_folders(cache.folder)
  _lock = io.lock("{cache.folder}/")
  draft: Path = "{cache.folder}/roads.cache.new"
  io.remove(draft, durable: false)
  {
    made = roads_file.read(source, usual, Store.in_file(io.create_new(draft, replacing: none)))
    made.seal(label)
    io.rename(draft, cache.file(), durable: false)
    made
  } catch e {
    io.remove(draft, durable: false)
    fail e
  }
}

// Calls `question`, and if it meets damage in the cache, calls it again without that.
pub fn Network.ask<T: Owned, E>(edit self, question: fn(Catalog) -> T fails E | Damaged) -> T {
  question(@catalog) catch Damaged(_) {
    @drop_cache()
    question(@catalog) catch Damaged(_) { panic("a catalog in memory can't be damaged") }
  }
}

fn Network.drop_cache(edit self) {
  if @cache is some(it) and it.may_write {
    io.remove(it.file(), durable: false) catch _ {}
  }

  // Segments that have been found already are only the same ones if the file is.
  @catalog = {
    source = Source.open(@path)
    if label_of(source, @usual) != @label { fail lines.GaveUp {} }
    roads_file.read(source, @usual, Store.in_memory())
  } catch _ {
    fail io.error(@path, :changed)
  }

  @label = none
}
