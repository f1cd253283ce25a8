// Pieces of road, in whole stretches.

// An unbroken road of several stretches, whose last leads into its first.
pub data Ring { first: Size, last: Size }

// Returns the unbroken road from `first` to `last`, if it ends where it starts. `ends_of` gives the
// names of a stretch's two places.
pub inline fn Ring.of_road(first: Size, last: Size, ends_of: fn(Size) -> ([u8], [u8])) -> Ring? {
  if first < last and ends_of(first).0 == ends_of(last).1 { Ring { first, last } } else { none }
}

pub spec fn Ring.has(self, stretch: Int) -> Bool { @first <= stretch <= @last }

pub spec fn are_in_order(rings: [Ring]) -> Bool {
  every later in 0..rings.size {
    every at in 0..later { rings[at].last < rings[later].first }
  }
}

// The stretches from `first` to `last` inclusive, in driving order. If that leads from a ring's
// last row into its first, it has the `ring`. It never has a stretch twice, so one that goes all
// the way round is cut somewhere.
pub data Span { first: Size, last: Size, ring: Ring? = none }
  where if ring is some(it) { it.first <= last < first <= it.last } else { first <= last }

pub fn Span.of(stretch: Size) -> Span { Span { first: stretch, last: stretch } }

// Returns the part before a ring's first row, and any part from there on.
pub inline fn Span.parts(self) -> (Span, Span?) {
  ring = @ring else return (self, none)
  (Span { first: @first, last: ring.last }, Span { first: ring.first, last: @last })
}

spec fn Span.has_all(self, first: Int, last: Int) -> Bool {
  ring = @ring else return @first <= first and last <= @last
  (@first <= first and last <= ring.last) or (ring.first <= first and last <= @last)
}

pub spec fn Span.has(self, stretch: Int) -> Bool { @has_all(stretch, stretch) }

pub spec fn Span.covers(self, other: Span) -> Bool {
  ring = other.ring else return @has_all(other.first, other.last)
  @has_all(other.first, ring.last) and @has_all(ring.first, other.last)
}

pub fn Span.contains(self, stretch: Size) -> Bool {
  claim result == @has(stretch)

  (head, tail) = @parts()
  head.first <= stretch <= head.last or (tail is some(it) and it.first <= stretch <= it.last)
}

pub fn Span.stretches(self) -> List<Size> {
  claim every it in result { @has(it) }
  claim every it: Size { not @has(it) or result.has(it) }

  (head, tail) = @parts()
  var stretches = List<Size>()
  head.add_to(edit stretches)
  if tail is some(it) { it.add_to(edit stretches) }
  stretches
}

fn Span.add_to(self, edit stretches: List<Size>) {
  claim every it: Size {
    stretches.has(it) == ((old stretches).has(it) or @first <= it <= @last)
  }

  for stretch in @first..@last + 1 { stretches.push(stretch) }
}

pub fn Span.has_any(self, stretches: Set<Size>) -> Bool {
  claim result == any it in stretches { @has(it) }

  @stretches().any(it => stretches.has(it))
}

// Adds the stretch that drivers enter next. If that's earlier in the file, it's a ring's first.
pub fn Span.followed_by(self, next: Size) -> Span {
  require next == @last + 1 or (@ring is none and next < @first)
  claim every it: Size { result.has(it) == (@has(it) or it == next) }

  Span {
    ..self,
    last: next,
    ring: if next > @last { @ring } else { Ring { first: next, last: @last } },
  }
}

// Returns the ring, if the other runs on past its first row and as far as this one's start.
pub fn Span.ring_closed_by(self, other: Span) -> Ring? {
  if other.last >= @first { other.ring } else { none }
}

// The smallest span that covers both, if they start on the same side of any ring's first row.
pub fn Span.with_span(self, other: Span) -> Span {
  require @is_on(other.ring) and other.is_on(@ring)
  claim result.covers(self) and result.covers(other)

  Span {
    first: min(@first, other.first),
    last: if @ring == other.ring {
      max(@last, other.last)
    } else if @ring is none {
      other.last
    } else {
      @last
    },
    ring: @ring else other.ring,
  }
}

// The same, if drivers pass the ring's first row between this one's start and the other's.
pub fn Span.with_next_lap(self, other: Span, ring: Ring) -> Span {
  require @is_on(ring) and other.is_on(ring) and other.ring is none
  claim result.covers(self) and result.covers(other)

  Span {
    first: @first,
    last: if @ring is none { other.last } else { max(@last, other.last) },
    ring,
  }
}

// Whether it keeps to the ring, if one is given.
fn Span.is_on(self, given: Ring?) -> Bool {
  ring = given else return true
  ring.first <= @first and @last <= ring.last and (@ring else ring) == ring
}

// All of the ring, cut at its first row.
pub fn Ring.whole(self) -> Span { Span { first: @first, last: @last } }

// The same, for two spans that join up all the way round it.
pub fn Ring.around(self, span: Span, other: Span) -> Span {
  require span.is_on(self) and other.is_on(self)
  claim result.covers(span) and result.covers(other)

  @whole()
}

// All of the ring, cut just before this stretch.
pub fn Ring.from(self, stretch: Size) -> Span {
  require @first <= stretch <= @last

  if stretch == @first { return @whole() }
  Span { first: stretch, last: stretch - 1, ring: self }
}

pub fn Span.without_first(self) -> Span {
  if @ring is some(it) and @first == it.last { return Span { first: it.first, last: @last } }
  Span { ..self, first: @first + 1 }
}

pub fn Span.without_last(self) -> Span {
  if @ring is some(it) and @last == it.first { return Span { first: @first, last: it.last } }
  Span { ..self, last: @last - 1 }
}
