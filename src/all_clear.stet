// Decides whether a jam can be said to have cleared, and which of its stretches it has left.
import ./incidents { Baseline, Incident }
import ./queues { Queue }
import ./roads { Roads }
import ./spans { Span }
import ./speeds { Readings }
import ./stories { Told, has_stretch }

// Every segment between the two places that a script would name has a reading of normal traffic,
// from `seen` or later.
pub spec fn is_seen_flowing(roads: Roads, readings: Readings, seen: Moment, span: Span) -> Bool {
  opaque

  span.first < roads.stretches()
    and span.last < roads.stretches()
    and every segment in 0..roads.segments() {
      if span.has(roads.stretch_at(segment)) {
        readings.at_since(segment, seen).is_flowing(roads.usual_at(segment))
      }
    }
}

// The road shows normal traffic, and no queue could be hidden across it.
pub spec fn is_seen_clear(roads: Roads, readings: Readings, seen: Moment, span: Span) -> Bool {
  is_seen_flowing(roads, readings, seen, span)
    and queues.keeps_to_rings(roads, span)
    and not queues.may_be_bridged(roads, readings, seen, span)
}

// No jam reaches a piece of road that's called clear, whatever the readings that are missing, thin
// or stale would have shown.
pub proof fn losing_data_clears_no_jam(
  roads: Roads,
  full: Readings,
  less: Readings,
  seen: Moment,
  span: Span,
  jam: Queue,
) {
  require queues.is_part_of(roads, less, full), queues.adds_no_closure(less, full)
  require jam.is_right(roads, full), is_seen_clear(roads, less, seen, span)
  claim every stretch: Size { not (jam.span.has(stretch) and span.has(stretch)) }

  queues.no_jam_is_hidden(roads, full, less, seen, span, jam)
}

// `closed` has the stretches that are said to be closed, or to have been at last report.
pub fn has_cleared(roads: Roads, readings: Readings, closed: Set<Size>, jam: Baseline) -> Bool {
  claim if result {
    is_seen_clear(roads, readings, jam.last_seen, jam.span)
      and every it in closed { not jam.span.has(it) }
  }

  is_flowing(roads, readings, jam.last_seen, jam.span)
    and not jam.span.has_any(closed)
    and not queues.could_hide_queue(roads, readings, jam.last_seen, jam.span)
}

fn is_flowing(roads: Roads, readings: Readings, seen: Moment, span: Span) -> Bool {
  claim result == is_seen_flowing(roads, readings, seen, span)

  for (start, end) in roads.pieces_of(span) {
    for segment in start..end {
      if not readings.get_since(segment, seen).is_flowing(roads.usual_of(segment)) { return false }
    }
  }

  true
}

// Drops the stretches at each end that the incident's jams have been seen to leave.
pub fn still_affected(roads: Roads, readings: Readings, incident: Incident, jammed: Span) -> Span {
  proved require incident.is_covered() and incident.span.covers(jammed)
  claim result.covers(jammed)

  // A stretch is only dropped if it shows normal traffic.
  claim every before in incident.told {
    every stretch: Size {
      not before.span.has(stretch)
        or result.has(stretch)
        or is_seen_flowing(roads, readings, before.last_seen, Span.of(stretch))
    }
  }

  unclear = find_unclear(roads, readings, incident.told, jammed)

  // If they join up all the way round, their ends are at a stretch that they've left.
  var span = incident.span
  if incident.round is some(ring) {
    left = span.stretches().first_where(it => has_left(jammed, unclear, it))
    span = ring.from(left else ring.first)
  }

  while has_left(jammed, unclear, span.first) {
    invariant span.covers(jammed) and every it in unclear { span.has(it) }

    span = span.without_first()
  }

  while has_left(jammed, unclear, span.last) {
    invariant span.covers(jammed) and every it in unclear { span.has(it) }

    span = span.without_last()
  }

  span
}

// Returns the stretches that listeners were told of, outside `jammed`, that don't show normal
// traffic.
fn find_unclear(roads: Roads, readings: Readings, told: [Told], jammed: Span) -> Set<Size> {
  claim every it in result { has_stretch(told, it) }
  claim every before in told {
    every it: Size {
      not before.span.has(it)
        or jammed.has(it)
        or result.has(it)
        or is_seen_flowing(roads, readings, before.last_seen, Span.of(it))
    }
  }

  Set.of(told.flat_map(before => before.span.stretches().filter(it => {
    not jammed.contains(it) and not is_flowing(roads, readings, before.last_seen, Span.of(it))
  })))
}

fn has_left(jammed: Span, unclear: Set<Size>, stretch: Size) -> Bool {
  not jammed.contains(stretch) and not unclear.has(stretch)
}
