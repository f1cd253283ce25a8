// Decides whether a jam can be said to have eased.
import ./queues
import ./roads { Roads }
import ./speeds { Readings }
import ./stories { Story, Told, has_fallen }

// Returns each stretch that an "is closed" or "was closed" story covers.
pub fn closed_stretches(about_closures: [Story]) -> Set<Size> {
  var closed = Set<Size>()
  for story in about_closures {
    if not story.kind.is_closure { continue }
    for stretch in story.span.first..story.span.last + 1 { closed.add(stretch) }
  }

  closed
}

// `jam` has its outermost places, its last figure, and when any of it was last seen.
pub fn has_eased(roads: Roads, readings: Readings, closed: Set<Size>, jam: Told) -> Bool {
  for stretch in jam.span.first..jam.span.last + 1 {
    if closed.has(stretch) { return false }
  }

  (start, end) = (roads.start_of(jam.span.first), roads.end_of(jam.span.last))
  has_fallen(jam.seconds, queues.worst_case(roads, readings, jam.last_seen, start, end))
}
