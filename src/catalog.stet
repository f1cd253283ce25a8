// The roads file in the form that a bulletin needs, as parts that are each read alone: the
// sections, each section's ids, and the tables that find an id's segment.
import cores
import io
import ./batch { Batch }
import ./columns
import ./id_table { Shape, Table }
import ./roads { Roads }
import ./section { Section }
import ./store { Store }

// A section as it's stored.
pub data Packed { size: Size, section: Section, ids: List<u8> }

pub simd fn Packed.of(take it: Section, ids: [Int]) -> Packed {
  var bytes = List<u8>()
  columns.put(edit bytes, ids.size, columns.width_of(u64(ids.max() else 0)), at => u64(ids[at]))
  Packed { size: ids.size, section: it, ids: bytes }
}

// The store has two parts for each section, and then the tables. `starts` has each section's first
// segment, and then the number of segments.
pub type Catalog { store: Store, starts: List<Size>, pub readonly shape: Shape }

pub data RepeatedId {}

// A catalog that has only sections so far.
pub type Draft { store: Store, starts: List<Size> = [0] }

pub fn Draft.new(take store: Store) -> Draft { Draft { store } }

pub fn Draft.add(edit self, take packed: Packed) {
  if packed.size == 0 { return }
  @starts.push(@starts[@starts.size - 1] + packed.size)
  @store.add(packed.section.bytes)
  @store.add(take packed.ids)
}

pub fn Draft.is_empty(self) -> Bool { @starts.size == 1 }

pub fn Draft.finish(take self) -> Catalog {
  Draft { store, starts } = take self
  shape = Shape.of(starts[starts.size - 1])
  batches = cores.map(numbers_below(starts.size - 1), number => {
    ids = read_ids(store, number)
    Batch.of(ids, List.filled_by(ids.size, offset => u32(offset)), shape)
  })

  filled = cores.fold(
    numbers_below(shape.table_count()),
    :in_order,
    store,
    number => build_table(batches, number, starts, shape) else fail RepeatedId {},
    (edit parts, take bytes) => parts.add(bytes),
  )

  Catalog { store: filled, starts, shape }
}

fn build_table(batches: [Batch], number: Size, starts: [Size], shape: Shape) -> List<u8>? {
  size = batches.sum(it => it.count(number))
  var keys = List<u64>(), segments = List<u32>()
  keys.reserve_exact(size)
  segments.reserve_exact(size)
  batch.each_in(batches, number, (at, more_keys, offsets) => {
    keys.extend(more_keys)
    for offset in offsets { segments.push(u32(starts[at] + offset)) }
  })

  id_table.build(keys, segments, starts, shape)
}

fn read_ids(parts: Store, section_number: Size) -> List<u64> {
  columns.first(parts.read(2 * section_number + 1)).numbers()
}

// Finishes the store's file, if it has one.
pub fn Catalog.seal(self, label: Str) { @store.seal(label, @starts.map(start => u64(start))) }

// Returns none if the file was sealed with another label.
pub fn Catalog.reopen(take file: io.File, label: Str) -> Catalog? {
  (parts, starts) = try store.reopen(file, label)
  shape = Shape.of(Size(starts[starts.size - 1]))
  Catalog { store: parts, starts: starts.map(start => Size(start)), shape }
}

pub fn numbers_below(count: Size) -> List<Size> { List.filled_by(count, at => Size(at)) }

pub fn Catalog.size(self) -> Size { @starts[@starts.size - 1] }

pub fn Catalog.section_count(self) -> Size { @starts.size - 1 }

pub fn Catalog.start_of(self, section_number: Size) -> Size { @starts[section_number] }

pub fn Catalog.section_of(self, segment: Size) -> Size {
  @starts.partition_point(start => start <= segment) - 1
}

pub fn Catalog.table_bytes(self, number: Size) -> List<u8> {
  @store.read(2 * @section_count() + number)
}

pub fn Catalog.ids_in(self, section_number: Size) -> List<u64> { read_ids(@store, section_number) }

pub fn Catalog.roads(self) -> Roads {
  Roads.of(cores.map(numbers_below(@section_count()), at => Section.of(@store.read(2 * at))))
}

pub fn Catalog.all_ids(self) -> List<Int> {
  var ids = List<Int>()
  ids.reserve_exact(@size())
  for at in 0..@section_count() {
    for id in @ids_in(at) { ids.push(Int(id)) }
  }

  ids
}

// Returns the id of each segment.
pub fn Catalog.ids_of(self, segments: [Size]) -> List<Int> {
  answer_by_part(segments.map(it => @section_of(it)), 0, (number, asked) => {
    bytes = @store.read(2 * number + 1)
    ids = columns.first(bytes)
    asked.map(at => Int(ids.get(segments[at] - @starts[number])))
  })
}

pub fn Catalog.find(self, id: u64) -> Size? {
  Table.of(@table_bytes(@shape.table_of(id)), @shape).find(@shape.key_of(id))
}

// Returns the segment that has each id.
pub fn Catalog.find_all(self, ids: [Int]) -> List<Size?> {
  // A negative id becomes one that's too large for any segment.
  keys = ids.map(id => @shape.key_of(u64.wrap(id)))
  answer_by_part<Size?>(
    ids.map(id => Size(@shape.table_of(u64.wrap(id)))),
    none,
    (number, asked) => {
      bytes = @table_bytes(number)
      found = Table.of(bytes, @shape)
      asked.map(at => found.find(keys[at]))
    },
  )
}

// Each question needs one part. `answer` gets each part's number once, with its questions.
inline fn answer_by_part<T: Copy + Owned, E: Copy>(
  parts: [Size],
  blank: T,
  answer: concurrent fn(Size, [Size]) -> List<T> fails E,
) -> List<T> {
  var questions = numbers_below(parts.size)
  questions.sort_by_int(at => parts[at])
  groups = questions.chunks_by(at => parts[at])
  var answers = List.filled(parts.size, blank)
  for at, answer_to in cores.map(groups, asked => answer(parts[asked[0]], asked)).flatten() {
    answers[questions[at]] = answer_to
  }

  answers
}
