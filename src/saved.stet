// The file that carries what listeners know from one bulletin to the next. It names segments by
// their ids, so that the roads file can be edited in between.
import json { Json }
import ./queues { Span }
import ./roads { Roads }
import ./stories { Memory, Told }

// Trouble that hasn't been seen for this long is dropped without a word. Otherwise one dead sensor
// would keep it in the script for ever.
const memory_span = 2h

data Entry { first_segment: Int, last_segment: Int, seconds: Size, last_seen: Moment }
data Saved { jams: List<Entry>, closures: List<Entry> }

Saved is Json { is_saved = true }

pub fn encode(roads: Roads, memory: Memory) -> Text {
  json.encode(Saved {
    jams: memory.jams.map(told => to_entry(roads, told)),
    closures: memory.closures.map(told => to_entry(roads, told)),
  }) + "\n"
}

pub fn decode(roads: Roads, bytes: [u8], now: Moment) -> Memory {
  saved = json.decode_saved<Saved>(bytes)
  Memory {
    jams: saved.jams.filter_map(entry => from_entry(roads, entry, now)),
    closures: saved.closures.filter_map(entry => from_entry(roads, entry, now)),
  }
}

fn to_entry(roads: Roads, told: Told) -> Entry {
  Entry {
    first_segment: roads.ids[roads.stretches[told.span.first].first_segment],
    last_segment: roads.ids[roads.end_of(told.span.last) - 1],
    seconds: told.seconds,
    last_seen: told.last_seen,
  }
}

// Returns none if the entry has expired, or is no longer one piece of road. One from the future
// expires too, or a single run with a wrong clock would leave it there for years.
fn from_entry(roads: Roads, entry: Entry, now: Moment) -> Told? {
  if not (now - memory_span <= entry.last_seen <= now + memory_span) { return none }
  first = roads.stretch_of(try roads.find(entry.first_segment))
  last = roads.stretch_of(try roads.find(entry.last_segment))
  if first > last or roads.stretches[first + 1..last + 1].any(it => not it.follows_on) {
    return none
  }

  Told { span: Span { first, last }, seconds: entry.seconds, last_seen: entry.last_seen }
}
