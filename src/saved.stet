// The file that carries what listeners know from one bulletin to the next. It names segments by
// their ids, so that the roads file can be edited in between.
import json { Json }
import ./roads { Roads }
import ./spans { Span }
import ./stories { Memory, Sighting, Told }

data Trouble {
  first_segment: Int,
  last_segment: Int,
  seconds: Size,
  last_seen: Moment,
  last_read: Moment? = none,  // a heard closure's, unless it's the same as `last_seen`
}

Trouble is Json { omits_defaults = true }

data Saved { jams: List<Trouble>, closures: List<Trouble>, unread_closures: List<Trouble> = [] }

Saved is Json {
  is_saved = true
  omits_defaults = true
}

// `ids_of` returns the id of each segment.
pub fn encode<E>(roads: Roads, memory: Memory, ids_of: fn([Size]) -> List<Int> fails E) -> Text {
  ends = memory.jams.flat_map(it => end_segments(roads, it.span))
    + memory.closures.flat_map(it => end_segments(roads, it.span))
    + memory.unread_closures.flat_map(it => end_segments(roads, it.span))
  ids = ids_of(ends)

  // Each list's ids follow those of the one before.
  closure_ids = ids[2 * memory.jams.size..]
  unread_ids = closure_ids[2 * memory.closures.size..]
  jams = List.filled_by(memory.jams.size, at => trouble_of(memory.jams[at], ids[2 * at..]))
  closures = List.filled_by(memory.closures.size, at => {
    trouble_of(memory.closures[at], closure_ids[2 * at..])
  })

  unread_closures = List.filled_by(memory.unread_closures.size, at => Trouble {
    first_segment: unread_ids[2 * at],
    last_segment: unread_ids[2 * at + 1],
    seconds: 0,
    last_seen: memory.unread_closures[at].last_seen,
  })

  json.encode(Saved { jams, closures, unread_closures }) + "\n"
}

// `ids` starts with those of its end segments.
fn trouble_of(told: Told, ids: [Int]) -> Trouble {
  Trouble {
    first_segment: ids[0],
    last_segment: ids[1],
    seconds: told.seconds,
    last_seen: told.last_seen,
    last_read: if told.last_read == told.last_seen { none } else { told.last_read },
  }
}

fn end_segments(roads: Roads, span: Span) -> List<Size> {
  (start, end) = roads.bounds_of(span)
  [start, end - 1]
}

// Jams that merge are saved with their delays added up, so the sum has to fit the file too.
pub data TooMuchDelay {}

// `find_all` returns the segment that has each id.
pub fn decode<E>(roads: Roads, bytes: [u8], find_all: fn([Int]) -> List<Size?> fails E) -> Memory {
  saved = json.decode_saved<Saved>(bytes)
  if saved.jams.sum(it => i128(it.seconds)) > Size.largest() { fail TooMuchDelay {} }
  all = saved.jams + saved.closures + saved.unread_closures
  segments = find_all(all.flat_map(trouble => [trouble.first_segment, trouble.last_segment]))
  var memory = Memory {}
  for at, trouble in all {
    span = span_between(roads, segments[2 * at], segments[2 * at + 1]) else continue
    Trouble { seconds, last_seen, last_read, .. } = trouble
    if at < saved.jams.size {
      memory.jams.push(Told { span, seconds, last_seen })
    } else if at < saved.jams.size + saved.closures.size {
      memory.closures.push(Told { span, last_seen, last_read: last_read else last_seen })
    } else {
      memory.unread_closures.push(Sighting { span, last_seen })
    }
  }

  memory
}

// Returns none if the segments are gone, or are no longer on one piece of road.
fn span_between(roads: Roads, first_segment: Size?, last_segment: Size?) -> Span? {
  first = roads.stretch_of(try first_segment)
  last = roads.stretch_of(try last_segment)
  if first > last {
    ring = try roads.ring_of(first)
    return if ring.first <= last { Span { first, last, ring } } else { none }
  }

  for stretch in first + 1..=last {
    if not roads.follows_on(stretch) { return none }
  }

  Span { first, last }
}
