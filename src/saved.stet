// The file that carries what listeners know from one bulletin to the next. It names segments by
// their ids, so that the roads file can be edited in between.
import json { Json }
import ./roads { Roads }
import ./spans { Span }
import ./stories { Memory, Told }

data Entry {
  first_segment: Int,
  last_segment: Int,
  seconds: Size,
  last_seen: Moment,
  last_read: Moment? = none,
}

Entry is Json { omits_defaults = true }

data Saved { jams: List<Entry>, closures: List<Entry>, unread_closures: List<Entry> = [] }

Saved is Json {
  is_saved = true
  omits_defaults = true
}

// `ids_of` returns the id of each segment.
pub fn encode<E>(roads: Roads, memory: Memory, ids_of: fn([Size]) -> List<Int> fails E) -> Text {
  all = memory.jams + memory.closures + memory.unread_closures
  ids = ids_of(all.flat_map(it => end_segments(roads, it.span)))
  var jams = List.filled_by(all.size, at => Entry {
    first_segment: ids[2 * at],
    last_segment: ids[2 * at + 1],
    seconds: all[at].seconds,
    last_seen: all[at].last_seen,
    last_read: all[at].last_read,
  })

  var closures = jams.split_off(memory.jams.size)
  unread_closures = closures.split_off(memory.closures.size)
  json.encode(Saved { jams, closures, unread_closures }) + "\n"
}

fn end_segments(roads: Roads, span: Span) -> List<Size> {
  (start, end) = roads.bounds_of(span)
  [start, end - 1]
}

// Jams that merge are saved with their delays added up, so the sum has to fit an entry too.
pub data TooMuchDelay {}

// `find_all` returns the segment that has each id.
pub fn decode<E>(roads: Roads, bytes: [u8], find_all: fn([Int]) -> List<Size?> fails E) -> Memory {
  saved = json.decode_saved<Saved>(bytes)
  if saved.jams.sum(it => i128(it.seconds)) > Size.largest() { fail TooMuchDelay {} }
  entries = saved.jams + saved.closures + saved.unread_closures
  segments = find_all(entries.flat_map(entry => [entry.first_segment, entry.last_segment]))
  var memory = Memory {}
  for at, entry in entries {
    span = span_between(roads, segments[2 * at], segments[2 * at + 1]) else continue
    told = Told {
      span,
      seconds: entry.seconds,
      last_seen: entry.last_seen,
      last_read: entry.last_read,
    }

    if at < saved.jams.size {
      memory.jams.push(told)
    } else if at < saved.jams.size + saved.closures.size {
      memory.closures.push(told)
    } else {
      memory.unread_closures.push(told)
    }
  }

  memory
}

// Returns none if the segments are gone, or are no longer on one piece of road.
fn span_between(roads: Roads, first_segment: Size?, last_segment: Size?) -> Span? {
  first = roads.stretch_of(try first_segment)
  last = roads.stretch_of(try last_segment)
  if first > last {
    ring = try roads.ring_of(first)
    return if ring.first <= last { Span { first, last, ring } } else { none }
  }

  for stretch in first + 1..=last {
    if not roads.follows_on(stretch) { return none }
  }

  Span { first, last }
}
