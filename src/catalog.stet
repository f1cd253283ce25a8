// The roads file in the form that a bulletin needs, as parts that are each read alone: the
// sections, each section's ids, and the tables that find an id's segment.
import cores
import io
import ./batch { Batch, Item }
import ./columns
import ./id_table { Bits, Table }
import ./roads { Roads }
import ./section { Section }
import ./store { Store }

// The ids are dealt among tables of up to about this size, which fit a core's cache. But there's a
// limit to the tables, since a batch has a group for each.
const table_size = 1 << 14
const max_table_bits = 8

// A section as it's stored.
pub data Packed { size: Size, section: List<u8>, ids: List<u8> }

pub fn Packed.of(it: Section, ids: [Int]) -> Packed {
  var bytes = List<u8>()
  columns.put(edit bytes, ids.size, columns.width_of(u64(ids.max() else 0)), at => u64(ids[at]))
  Packed { size: ids.size, section: it.encode(), ids: bytes }
}

// The store has two parts for each section, and then the tables. `starts` has each section's first
// segment, and then the number of segments.
pub type Catalog { store: Store, starts: List<Size> }

pub data RepeatedId {}

// A catalog that has only sections so far.
pub type Draft { store: Store, starts: List<Size> = [0] }

pub fn Draft.new(take store: Store) -> Draft { Draft { store } }

pub fn Draft.add(edit self, take packed: Packed) {
  if packed.size == 0 { return }
  @starts.push(@starts[@starts.size - 1] + packed.size)
  @store.add(take packed.section)
  @store.add(take packed.ids)
}

pub fn Draft.is_empty(self) -> Bool { @starts.size == 1 }

pub fn Draft.finish(take self) -> Catalog {
  var catalog = Catalog { store: take @store, starts: take @starts }
  bits = catalog.table_bits()
  batches = cores.map(numbers_below(catalog.section_count()), at => {
    ids = catalog.ids_in(at)
    deal(ids, bits, offset => u32(offset))
  })

  Catalog { store, starts } = take catalog
  filled = cores.fold(
    numbers_below(1 << bits),
    :in_order,
    store,
    number => build_table(batches, number, starts) else fail RepeatedId {},
    (edit parts, take bytes) => parts.add(bytes),
  )

  Catalog { store: filled, starts }
}

// Sorts ids by the table that would have them, which is then searched for the item's key.
pub inline fn deal(ids: [u64], table_bits: Bits, payload: fn(Size) -> u32) -> Batch {
  Batch.of(ids.size, 1 << table_bits, at => {
    (group, key) = id_table.split(ids[at], table_bits)
    Item { group, key, payload: payload(at) }
  })
}

fn build_table(batches: [Batch], number: Size, starts: [Size]) -> List<u8>? {
  var keys = List<u64>(), segments = List<u64>()
  batch.each_in(batches, number, (at, key, offset) => {
    keys.push(key)
    segments.push(u64(starts[at] + offset))
  })

  id_table.build(keys, segments)
}

// Finishes the store's file, if it has one.
pub fn Catalog.seal(self, label: Str) { @store.seal(label, @starts.map(start => u64(start))) }

// Returns none if the file was sealed with another label.
pub fn Catalog.reopen(take file: io.File, label: Str) -> Catalog? {
  (parts, starts) = try store.reopen(file, label)
  Catalog { store: parts, starts: starts.map(start => Size(start)) }
}

pub fn numbers_below(count: Size) -> List<Size> { List.filled_by(count, at => Size(at)) }

pub fn Catalog.size(self) -> Size { @starts[@starts.size - 1] }

pub fn Catalog.section_count(self) -> Size { @starts.size - 1 }

pub fn Catalog.start_of(self, section_number: Size) -> Size { @starts[section_number] }

pub fn Catalog.section_of(self, segment: Size) -> Size {
  @starts.partition_point(start => start <= segment) - 1
}

pub fn Catalog.table_bits(self) -> Bits {
  min(u64(@size() / table_size).bit_width(), max_table_bits)
}

pub fn Catalog.table_bytes(self, number: Size) -> List<u8> {
  @store.read(2 * @section_count() + number)
}

pub fn Catalog.ids_in(self, section_number: Size) -> List<u64> {
  var at: Size = 0
  columns.next(@store.read(2 * section_number + 1), edit at).numbers()
}

pub fn Catalog.roads(self) -> Roads {
  Roads.of(cores.map(numbers_below(@section_count()), at => Section.decode(@store.read(2 * at))))
}

pub fn Catalog.all_ids(self) -> List<Int> {
  var ids = List<Int>()
  ids.reserve_exact(@size())
  for at in 0..@section_count() {
    for id in @ids_in(at) { ids.push(Int(id)) }
  }

  ids
}

// Returns the id of each segment.
pub fn Catalog.ids_of(self, segments: [Size]) -> List<Int> {
  answer_by_part(segments.map(it => @section_of(it)), 0, (number, asked) => {
    ids = @ids_in(number)
    asked.map(at => Int(ids[segments[at] - @starts[number]]))
  })
}

// Returns the segment that has each id.
pub fn Catalog.find_all(self, ids: [Int]) -> List<Size?> {
  // A negative id becomes one that's too large for any segment.
  splits = ids.map(id => id_table.split(u64.wrap(id), @table_bits()))
  answer_by_part<Size?>(splits.map(it => it.0), none, (number, asked) => {
    bytes = @table_bytes(number)
    found = Table.of(bytes)
    asked.map(at => found.find(splits[at].1))
  })
}

// Each question needs one part. `answer` gets each part's number once, with its questions.
inline fn answer_by_part<T: Copy + Owned, E: Copy>(
  parts: [Size],
  blank: T,
  answer: concurrent fn(Size, [Size]) -> List<T> fails E,
) -> List<T> {
  var questions = numbers_below(parts.size)
  questions.sort_by_int(at => parts[at])
  groups = questions.chunks_by(at => parts[at])
  var answers = List.filled(parts.size, blank)
  for at, answer_to in cores.map(groups, asked => answer(parts[asked[0]], asked)).flatten() {
    answers[questions[at]] = answer_to
  }

  answers
}
