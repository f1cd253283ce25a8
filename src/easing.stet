// Decides whether a jam can be said to have eased.
import ./incidents { Baseline }
import ./queues
import ./roads { Roads }
import ./speeds { Readings }
import ./stories { has_fallen }

spec fn is_far_below(seconds: Int, last_figure: Int) -> Bool {
  seconds <= last_figure - 5 * 60 and 4 * seconds <= 3 * last_figure
}

// The worst case of just the segments between the jam's places is far below its last figure.
pub spec fn is_seen_to_ease(roads: Roads, readings: Readings, jam: Baseline) -> Bool {
  opaque

  is_far_below(queues.worst_case_on(roads, readings, jam.last_seen, jam.span), jam.last_figure)
}

// Whatever the readings that are missing, thin or stale would have shown, the delay of all the
// segments between the places of a jam that has eased is far below its last figure.
pub proof fn losing_data_eases_no_jam(roads: Roads, full: Readings, less: Readings, jam: Baseline) {
  require queues.is_part_of(roads, less, full), is_seen_to_ease(roads, less, jam)
  claim is_far_below(queues.delay_on(roads, full, jam.span), jam.last_figure)

  queues.nothing_is_worse(roads, full, less, jam.last_seen, jam.span)
}

// `closed` has the stretches that are said to be closed, or to have been at last report.
pub fn has_eased(roads: Roads, readings: Readings, closed: Set<Size>, jam: Baseline) -> Bool {
  claim if result {
    is_seen_to_ease(roads, readings, jam) and every it in closed { not jam.span.has(it) }
  }

  if jam.span.has_any(closed) { return false }
  has_fallen(jam.last_figure, queues.worst_case(roads, readings, jam.last_seen, jam.span))
}
