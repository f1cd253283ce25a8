// Pieces of road, in whole stretches.

// An unbroken road of several stretches, whose last leads into its first.
pub data Ring { first: Size, last: Size }

pub spec fn Ring.has(self, stretch: Int) -> Bool { @first <= stretch <= @last }

pub spec fn are_in_order(rings: [Ring]) -> Bool {
  every later in 0..rings.size {
    every at in 0..later { rings[at].last < rings[later].first }
  }
}

// The stretches from `first` to `last` inclusive, in driving order. If that leads from a ring's
// last row into its first, it has the `ring`.
pub data Span { first: Size, last: Size, ring: Ring? = none }
  where if ring is some(it) {
    it.first <= first <= it.last and it.first <= last <= it.last
  } else {
    first <= last
  }

pub fn Span.of(stretch: Size) -> Span { Span { first: stretch, last: stretch } }

// Returns the part before a ring's first row, and any part from there on.
pub inline fn Span.parts(self) -> (Span, Span?) {
  ring = @ring else return (self, none)
  (Span { first: @first, last: ring.last }, Span { first: ring.first, last: @last })
}

spec fn Span.has_all(self, first: Int, last: Int) -> Bool {
  ring = @ring else return @first <= first and last <= @last
  (@first <= first and last <= ring.last) or (ring.first <= first and last <= @last)
}

pub spec fn Span.has(self, stretch: Int) -> Bool { @has_all(stretch, stretch) }

pub spec fn Span.covers(self, other: Span) -> Bool {
  ring = other.ring else return @has_all(other.first, other.last)
  @has_all(other.first, ring.last) and @has_all(ring.first, other.last)
}

pub fn Span.stretches(self) -> List<Size> {
  claim every it in result { @has(it) }
  claim every it: Size { not @has(it) or result.has(it) }

  (head, tail) = @parts()
  var stretches = List<Size>()
  head.add_to(edit stretches)
  if tail is some(it) { it.add_to(edit stretches) }
  stretches
}

fn Span.add_to(self, edit stretches: List<Size>) {
  claim every it: Size {
    stretches.has(it) == ((old stretches).has(it) or @first <= it <= @last)
  }

  for stretch in @first..@last + 1 {
    invariant every it: Size {
      stretches.has(it) == ((old stretches).has(it) or @first <= it < stretch)
    }

    stretches.push(stretch)
  }
}

pub fn Span.has_any(self, stretches: Set<Size>) -> Bool {
  claim result == any it in stretches { @has(it) }

  @stretches().any(it => stretches.has(it))
}

// Adds the stretch that drivers enter next. If that's earlier in the file, it's a ring's first.
pub fn Span.followed_by(self, next: Size) -> Span {
  require next == @last + 1 or (@ring is none and next < @first)
  claim every it: Size { result.has(it) == (@has(it) or it == next) }

  Span {
    ..self,
    last: next,
    ring: if next > @last { @ring } else { Ring { first: next, last: @last } },
  }
}

// The smallest span that covers both.
pub fn Span.with_span(self, other: Span) -> Span {
  Span { first: min(@first, other.first), last: max(@last, other.last) }
}
