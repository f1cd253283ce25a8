// Keeps numbered parts, each of which is some bytes, in memory or in a file.
//
// A file isn't synced, since it can be made again. So each part has a checksum, which is tested
// whenever the part is read.
import crc
import io
import ./columns

// A part couldn't be read back as it was written.
pub data Damaged {}

// A file ends with its contents, and then their size and their checksum.
const trailer_size = 12

// `bounds` has where each part starts, and then where the last one ends.
data Filed { file: io.File, bounds: List<u64> = [0], checksums: List<u64> = [] }

type Parts = in_memory(List<List<u8>>) | filed(Filed)

pub type Store { parts: Parts }

pub fn Store.in_memory() -> Store { Store { parts: :in_memory([]) } }

// The file has to be empty.
pub fn Store.in_file(take file: io.File) -> Store { Store { parts: :filed(Filed { file }) } }

pub fn Store.add(edit self, take part: List<u8>) {
  match edit @parts {
    :in_memory(parts) => parts.push(part)
    :filed(it) => {
      start = it.bounds[it.bounds.size - 1]
      it.file.write_at(Int(start), part)
      it.bounds.push(start + u64(part.size))
      it.checksums.push(crc.crc32(0, part))
    }
  }
}

pub fn Store.read(self, number: Size) -> List<u8> {
  match @parts {
    :in_memory(parts) => copy parts[number]
    :filed(it) => {
      start = Int(it.bounds[number])
      read_checked(it.file, start, Int(it.bounds[number + 1]) - start, it.checksums[number])
    }
  }
}

fn read_checked(file: io.File, start: Int, size: Int, checksum: u64) -> List<u8> {
  bytes = (file.read_exact(start, size) catch _ { none }) else fail Damaged {}
  if crc.crc32(0, bytes) != checksum { fail Damaged {} }
  bytes
}

// Finishes a file, so that `reopen` can read it. `label` says what the parts were made from, and
// `numbers` are the caller's own.
pub fn Store.seal(self, label: Str, numbers: [u64]) {
  :filed(it) = @parts else return
  var contents = List<u8>()
  columns.put_bytes(edit contents, label)
  columns.put_numbers(edit contents, numbers)
  columns.put_numbers(edit contents, it.bounds)
  columns.put_numbers(edit contents, it.checksums)
  trailer = concat([u64(contents.size).le_bytes(), crc.crc32(0, contents).le_bytes()])
  it.file.write_at(Int(it.bounds[it.bounds.size - 1]), contents + trailer)
}

// Returns the store and its numbers, unless it has another label.
pub fn reopen(take file: io.File, label: Str) -> (Store, List<u64>)? {
  end = file.size() - trailer_size
  if end < 0 { fail Damaged {} }
  trailer = file.read_exact(end, trailer_size) else fail Damaged {}
  size = trailer.load_le64(0)
  if size == 0 or size > u64(end) { fail Damaged {} }
  contents = read_checked(file, end - Int(size), Int(size), trailer.load_le32(8))

  var at: Size = 0
  if columns.next(contents, edit at).bytes() != label.bytes { return none }
  numbers = columns.next(contents, edit at).numbers()
  bounds = columns.next(contents, edit at).numbers()
  checksums = columns.next(contents, edit at).numbers()
  (Store { parts: :filed(Filed { file, bounds, checksums }) }, numbers)
}
