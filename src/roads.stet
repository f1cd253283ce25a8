// The roads: each segment in driving order, with its length and its usual speed. Outside this
// module, a segment or a stretch is known by its position in the whole roads file.
part proofs/roads

import ./section { Outline, Place, Section }
import ./spans { Ring, Span }
import ./speeds { Metres, UsualKmh }

// Where a section lies among the others. Its first stretch may be the last of the section before.
data Extent {
  first_segment: Size,
  end_segment: Size,
  first_stretch: Size,
  end_stretch: Size,
  follows_on: Bool,  // whether its first stretch follows the last of the section before
}

pub type Roads { sections: List<Section>, extents: List<Extent>, pub readonly rings: List<Ring> }
  claim @extents.size == @sections.size and are_laid_out(@sections, @extents)
  claim are_whole_roads(@rings, @sections, @extents)

// The sections lie end to end, and each begins in the last stretch of the one before, or the next.
spec fn are_laid_out(sections: [Section], extents: [Extent]) -> Bool {
  extents.size <= sections.size
    and (every at, it in extents {
      sections[at].size > 0
        and it.end_segment == it.first_segment + sections[at].size
        and it.end_stretch == it.first_stretch + sections[at].stretch_count
        and if at == 0 {
          it.first_segment == 0 and it.first_stretch == 0
        } else {
          it.first_segment == extents[at - 1].end_segment
            and extents[at - 1].end_stretch - 1 <= it.first_stretch <= extents[at - 1].end_stretch
        }
    })
    and every later in 0..extents.size {
      every at in 0..later {
        extents[at].end_segment <= extents[later].first_segment
          and extents[at].end_stretch - 1 <= extents[later].first_stretch
      }
    }
}

// Each is an unbroken road, which no other leads into or out of.
spec fn are_whole_roads(rings: [Ring], sections: [Section], extents: [Extent]) -> Bool {
  spans.are_in_order(rings) and every it in rings {
    it.first < it.last < (extents.last()?.end_stretch else 0)
      and is_road_start(sections, extents, it.first, it.last + 1)
      and not follows_in(sections, extents, it.last + 1)
  }
}

// A road starts with the stretch `first`, and is unbroken up to `end`.
spec fn is_road_start(sections: [Section], extents: [Extent], first: Int, end: Int) -> Bool {
  (first == 0 or not follows_in(sections, extents, first))
    and every it in first + 1..end { follows_in(sections, extents, it) }
}

spec fn follows_in(sections: [Section], extents: [Extent], stretch: Int) -> Bool {
  opaque

  at = extents.find_where(it => it.end_stretch > stretch) else return false
  offset = stretch - extents[at].first_stretch
  if offset == 0 { return extents[at].follows_on }
  sections.get(at) is some(it) and it.road_start_at(offset) != offset
}

// Claims describe the roads by the functions from here to `Roads.of`, which say what the sections
// hold without the searches that the code uses. Beyond the roads, their answers mean nothing.

pub spec fn Roads.segments(self) -> Int { @extents.last()?.end_segment else 0 }

pub spec fn Roads.stretches(self) -> Int { @extents.last()?.end_stretch else 0 }

spec fn Roads.section_at(self, segment: Int) -> Int {
  opaque

  require 0 <= segment < @segments()
  claim 0 <= result < @extents.size
  claim @extents[result].first_segment <= segment < @extents[result].end_segment

  @extents.find_where(it => it.end_segment > segment) else never
}

pub spec fn Roads.metres_at(self, segment: Int) -> Metres {
  opaque

  if not (0 <= segment < @segments()) { return 1 }
  at = @section_at(segment)
  @sections[at].metres_at(segment - @extents[at].first_segment)
}

pub spec fn Roads.usual_at(self, segment: Int) -> UsualKmh {
  opaque

  if not (0 <= segment < @segments()) { return 1 }
  at = @section_at(segment)
  @sections[at].usual_at(segment - @extents[at].first_segment)
}

pub spec fn Roads.stretch_at(self, segment: Int) -> Int {
  opaque

  claim if 0 <= segment < @segments() { 0 <= result < @stretches() }

  if not (0 <= segment < @segments()) { return -1 }
  at = @section_at(segment)
  @extents[at].first_stretch + @sections[at].stretch_at(segment - @extents[at].first_segment)
}

// The first segment that's in this stretch or a later one.
pub spec fn Roads.start_at(self, stretch: Int) -> Int {
  opaque

  claim 0 <= result <= @segments()
  claim every it in 0..@segments() { (it < result) == (@stretch_at(it) < stretch) }

  @first_from(stretch, @segments())
}

// The same, among the segments before `end`.
spec fn Roads.first_from(self, stretch: Int, end: Int) -> Int {
  require 0 <= end <= @segments()
  decreases end
  claim 0 <= result <= end
  claim every it in 0..end { (it < result) == (@stretch_at(it) < stretch) } by {
    stretches_are_in_order(self, it, end - 1)
  }

  if end > 0 and @stretch_at(end - 1) >= stretch { @first_from(stretch, end - 1) } else { end }
}

pub spec fn Roads.follows_at(self, stretch: Int) -> Bool {
  opaque

  follows_in(@sections, @extents, stretch)
}

pub spec fn Roads.ring_at(self, stretch: Int) -> Ring? {
  opaque

  claim if result is some(it) { @rings.has(it) and it.has(stretch) }
  claim every it in @rings { not it.has(stretch) or result == it }

  @rings.first_where(it => it.has(stretch))
}

// The ring's segments are those from its start up to its end.
pub spec fn Roads.ring_start(self, ring: Ring) -> Int { @start_at(ring.first) }

pub spec fn Roads.ring_end(self, ring: Ring) -> Int { @start_at(ring.last + 1) }

pub fn Roads.of(take sections: List<Section>) -> Roads {
  require every it in sections { it.size > 0 }
  claim result.sections == sections

  var extents = List<Extent>(), first_segment = 0, first_stretch = 0
  for at, it in sections {
    invariant extents.size == at and are_laid_out(sections, extents)
    invariant first_segment == (extents.last()?.end_segment else 0)
    invariant first_stretch == (extents.last()?.end_stretch else 0)

    var follows_on = false
    if at > 0 {
      before = sections[at - 1].place(sections[at - 1].stretch_count - 1)
      if it.place(0) == before { first_stretch -= 1 }
      follows_on = it.place(0).follows(before)
    }

    (end_segment, end_stretch) = (first_segment + it.size, first_stretch + it.stretch_count)
    extents.push(Extent { first_segment, end_segment, first_stretch, end_stretch, follows_on })
    (first_segment, first_stretch) = (end_segment, end_stretch)
  }

  Roads { rings: find_rings(sections, extents), sections, extents }
}

// A section has found the rings that are inside it, which leaves the roads that reach its ends.
fn find_rings(sections: [Section], extents: [Extent]) -> List<Ring> {
  proved require extents.size == sections.size and are_laid_out(sections, extents)
  claim are_whole_roads(result, sections, extents)

  // The road that has been reached starts at the stretch `first`.
  var rings = List<Ring>(), first: Size = 0
  for at, it in sections {
    invariant are_whole_roads(rings, sections, extents)
    invariant every ring in rings { ring.last < first }
    invariant at == sections.size
      or (first <= extents[at].first_stretch
        and is_road_start(sections, extents, first, extents[at].first_stretch + 1))

    Extent { first_stretch, end_stretch, .. } = extents[at]
    Outline { second_road, last_road, rings: inner } = it.outline
    if last_road > 0 {
      add_if_ring(edit rings, sections, extents, first, first_stretch + second_road - 1)
      for number, ring in inner {
        invariant are_whole_roads(rings, sections, extents)
        invariant every done in rings {
          done.last < first_stretch + (inner.get(number)?.first else last_road)
        }

        rings.push(Ring { first: first_stretch + ring.first, last: first_stretch + ring.last })
      }

      first = first_stretch + last_road
    }

    if extents.get(at + 1) is some(next) and (next.first_stretch < end_stretch or next.follows_on) {
      continue
    }

    prove not follows_in(sections, extents, end_stretch)
    add_if_ring(edit rings, sections, extents, first, end_stretch - 1)
    first = end_stretch
  }

  rings
}

// Takes an unbroken road by its first and last stretches, which may be in different sections.
fn add_if_ring(
  edit rings: List<Ring>,
  sections: [Section],
  extents: [Extent],
  first: Size,
  last: Size,
) {
  found = Ring.of_road(first, last, stretch => {
    at = extents.partition_point(it => it.end_stretch <= stretch)
    sections[at].ends_of(stretch - extents[at].first_stretch)
  })

  if found is some(ring) { rings.push(ring) }
}

pub fn Roads.size(self) -> Size {
  claim result == @segments()

  @extents.last()?.end_segment else 0
}

pub fn Roads.stretch_count(self) -> Size { @extents.last()?.end_stretch else 0 }

// Returns the segment's section, and its position there.
inline fn Roads.locate_segment(self, segment: Size) -> (Size, Size) {
  require segment < @size()
  claim result.0 == @section_at(segment) and result.1 == segment - @extents[result.0].first_segment

  at = @extents.partition_point(it => it.end_segment <= segment)
  (at, segment - @extents[at].first_segment)
}

// Returns the section where the stretch begins, and its position there.
inline fn Roads.locate_stretch(self, stretch: Size) -> (Size, Size) {
  require stretch < @stretch_count()
  claim result.0 == @extents.find_where(it => it.end_stretch > stretch)
  claim result.1 == stretch - @extents[result.0].first_stretch

  at = @extents.partition_point(it => it.end_stretch <= stretch)
  (at, stretch - @extents[at].first_stretch)
}

pub fn Roads.metres_of(self, segment: Size) -> Metres {
  claim segment < @segments() and result == @metres_at(segment)

  (at, offset) = @locate_segment(segment)
  @sections[at].metres_of(offset)
}

pub fn Roads.usual_of(self, segment: Size) -> UsualKmh {
  claim segment < @segments() and result == @usual_at(segment)

  (at, offset) = @locate_segment(segment)
  @sections[at].usual_of(offset)
}

pub fn Roads.metres_in(self, start: Size, end: Size) -> List<Metres> {
  require start <= end
  claim result.size == end - start
  claim every at, it in result { it == @metres_at(start + at) }

  var metres = List<Metres>()
  while start + metres.size < end {
    (at, from, to) = @first_part(start + metres.size, end)
    metres.append(@sections[at].metres_in(from, to))
  }

  metres
}

pub fn Roads.usual_in(self, start: Size, end: Size) -> List<UsualKmh> {
  require start <= end
  claim result.size == end - start
  claim every at, it in result { it == @usual_at(start + at) }

  var usual = List<UsualKmh>()
  while start + usual.size < end {
    (at, from, to) = @first_part(start + usual.size, end)
    usual.append(@sections[at].usual_in(from, to))
  }

  usual
}

// Says that the stretches of many of these segments are about to be asked for.
pub fn Roads.prefetch(self, start: Size, end: Size) {
  var segment = start
  while segment < end {
    (at, from, to) = @first_part(segment, end)
    @sections[at].prefetch_stretches()
    segment += to - from
  }
}

// Returns the section that has the first of these segments, and where they start and end in it.
inline fn Roads.first_part(self, start: Size, end: Size) -> (Size, Size, Size) {
  require start < end
  claim result.0 < @sections.size and result.1 < result.2 <= result.1 + end - start
  claim every it in result.1..result.2 {
    @metres_at(start + it - result.1) == @sections[result.0].metres_at(it)
      and @usual_at(start + it - result.1) == @sections[result.0].usual_at(it)
  }

  (at, offset) = @locate_segment(start)
  (at, offset, offset + min(end, @extents[at].end_segment) - start)
}

pub fn Roads.stretch_of(self, segment: Size) -> Size {
  claim segment < @segments() and result == @stretch_at(segment)

  (at, offset) = @locate_segment(segment)
  @extents[at].first_stretch + @sections[at].stretch_of(offset)
}

pub fn Roads.start_of(self, stretch: Size) -> Size {
  claim result < @segments() and @stretch_at(result) == stretch
  claim every it in 0..@segments() { (it < result) == (@stretch_at(it) < stretch) }
  claim result == @start_at(stretch)

  (at, offset) = @locate_stretch(stretch)
  proof stretch_starts_here(self, at, offset)
  @extents[at].first_segment + @sections[at].start_of(offset)
}

// The position after the stretch's last segment.
pub fn Roads.end_of(self, stretch: Size) -> Size {
  require stretch < @stretch_count()
  claim result <= @segments()
  claim every it in 0..@segments() { (it < result) == (@stretch_at(it) <= stretch) }
  claim result == @start_at(stretch + 1)

  if stretch + 1 < @stretch_count() { @start_of(stretch + 1) } else { @size() }
}

// Returns the span's first segment, and the position after its last. If it runs on past a ring's
// first row, that end isn't after the start.
pub inline fn Roads.bounds_of(self, span: Span) -> (Size, Size) {
  (@start_of(span.first), @end_of(span.last))
}

// Returns the bounds of the span's segments before a ring's first row, and of those from there on.
// The second piece is empty unless the span runs on past that row.
pub inline fn Roads.pieces_of(self, span: Span) -> [(Size, Size); 2] {
  (head, tail) = span.parts()
  [@bounds_of(head), if tail is some(it) { @bounds_of(it) } else { (0, 0) }]
}

// Whether drivers enter the stretch from the one before it in the file.
pub fn Roads.follows_on(self, stretch: Size) -> Bool {
  claim result == @follows_at(stretch)

  (at, offset) = @locate_stretch(stretch)
  if offset == 0 { return @extents[at].follows_on }
  @sections[at].road_start(offset) != offset
}

// Whether drivers go straight from one stretch into the other.
pub fn Roads.leads_into(self, stretch: Size, next: Size) -> Bool {
  if next == stretch + 1 { return @follows_on(next) }
  next < stretch and @ring_of(stretch) == Ring { first: next, last: stretch }
}

pub fn Roads.ring_of(self, stretch: Size) -> Ring? {
  claim result == @ring_at(stretch)

  ring = try @rings.get(@rings.partition_point(it => it.last < stretch))
  if ring.first <= stretch { ring } else { none }
}

pub fn Roads.place(self, stretch: Size) -> Place {
  (at, offset) = @locate_stretch(stretch)
  @sections[at].place(offset)
}

// Whether drivers can't reach this segment from the one before it.
pub spec fn Roads.is_break(self, segment: Int) -> Bool {
  segment == 0
    or segment == @segments()
    or (0 < segment < @segments()
      and @stretch_at(segment - 1) < @stretch_at(segment)
      and not @follows_at(@stretch_at(segment)))
}

// Returns 0, some of the segments where a road begins, and `size()`. There's at most one for each
// section, so a small file isn't divided.
pub fn Roads.breaks(self) -> List<Size> {
  claim result.size >= 2 and result[0] == 0 and result[result.size - 1] == @segments()
  claim every at in 1..result.size { result[at - 1] <= result[at] }
  claim every it in result { @is_break(it) }

  var breaks: List<Size> = [0]
  for at, it in @sections {
    invariant breaks[breaks.size - 1] <= if at == 0 { 0 } else { @extents[at - 1].end_segment }

    last_road = it.road_start(it.stretch_count - 1)
    if at > 0 and last_road > 0 {
      proof road_starts_at_break(self, at, last_road)
      breaks.push(@extents[at].first_segment + it.start_of(last_road))
    }
  }

  breaks.push(@size())
  breaks
}

pub proof fn stretches_are_in_order(roads: Roads, earlier: Int, later: Int) {
  require 0 <= earlier <= later < roads.segments()
  claim roads.stretch_at(earlier) <= roads.stretch_at(later)
}

pub proof fn ring_lies_between_breaks(roads: Roads, ring: Ring) {
  require roads.rings.has(ring)
  claim roads.is_break(roads.ring_start(ring)) and roads.is_break(roads.ring_end(ring))
  claim roads.ring_start(ring) <= roads.ring_end(ring)

  stretch_has_start(roads, ring.first)
  if ring.last + 1 < roads.stretches() { stretch_has_start(roads, ring.last + 1) }
}
