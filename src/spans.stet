// Pieces of road, in whole stretches.

// An unbroken road of several stretches, whose last leads into its first.
pub data Ring { first: Size, last: Size }

pub spec fn Ring.has(self, stretch: Int) -> Bool { @first <= stretch <= @last }

pub spec fn are_in_order(rings: [Ring]) -> Bool {
  every later in 0..rings.size {
    every at in 0..later { rings[at].last < rings[later].first }
  }
}

// The stretches from `first` to `last`, inclusive.
pub data Span { first: Size, last: Size }

pub fn Span.of(stretch: Size) -> Span { Span { first: stretch, last: stretch } }

pub spec fn Span.has(self, stretch: Int) -> Bool { @first <= stretch <= @last }

pub spec fn Span.covers(self, other: Span) -> Bool { @first <= other.first and other.last <= @last }

pub fn Span.has_any(self, stretches: Set<Size>) -> Bool {
  claim result == any it in stretches { @has(it) }

  for stretch in @first..@last + 1 {
    invariant every it in stretches { not (@first <= it < stretch) }

    if stretches.has(stretch) { return true }
  }

  false
}

// The smallest span that covers both.
pub fn Span.with_span(self, other: Span) -> Span {
  Span { first: min(@first, other.first), last: max(@last, other.last) }
}
