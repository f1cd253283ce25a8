// The roads: each segment in driving order, with its length and its usual speed. Outside this
// module, a segment or a stretch is known by its position in the whole roads file.
import ./section { Place, Section }
import ./speeds { Metres, UsualKmh }

// Where a section lies among the others. Its first stretch may be the last of the section before.
data Extent {
  first_segment: Size,
  end_segment: Size,
  first_stretch: Size,
  end_stretch: Size,
  follows_on: Bool,  // whether its first stretch follows the last of the section before
}

pub type Roads { sections: List<Section>, extents: List<Extent> }

// No section may be empty.
pub fn Roads.of(take sections: List<Section>) -> Roads {
  var extents = List<Extent>(), first_segment = 0, first_stretch = 0
  for at, it in sections {
    var follows_on = false
    if at > 0 {
      before = sections[at - 1].place(sections[at - 1].stretch_count - 1)
      if it.place(0) == before { first_stretch -= 1 }
      follows_on = it.place(0).follows(before)
    }

    (end_segment, end_stretch) = (first_segment + it.size, first_stretch + it.stretch_count)
    extents.push(Extent { first_segment, end_segment, first_stretch, end_stretch, follows_on })
    (first_segment, first_stretch) = (end_segment, end_stretch)
  }

  Roads { sections, extents }
}

pub fn Roads.size(self) -> Size { @extents.last()?.end_segment else 0 }

pub fn Roads.stretch_count(self) -> Size { @extents.last()?.end_stretch else 0 }

// Returns the segment's section, and its position there.
inline fn Roads.locate_segment(self, segment: Size) -> (Size, Size) {
  require segment < @size()

  at = @extents.partition_point(it => it.end_segment <= segment)
  (at, segment - @extents[at].first_segment)
}

// Returns the section where the stretch begins, and its position there.
inline fn Roads.locate_stretch(self, stretch: Size) -> (Size, Size) {
  require stretch < @stretch_count()

  at = @extents.partition_point(it => it.end_stretch <= stretch)
  (at, stretch - @extents[at].first_stretch)
}

pub fn Roads.metres_of(self, segment: Size) -> Metres {
  (at, offset) = @locate_segment(segment)
  @sections[at].metres_of(offset)
}

pub fn Roads.usual_of(self, segment: Size) -> UsualKmh {
  (at, offset) = @locate_segment(segment)
  @sections[at].usual_of(offset)
}

pub fn Roads.metres_in(self, start: Size, end: Size) -> List<Metres> {
  var metres = List<Metres>()
  @each_part(start, end, (it, from, to) => metres.append(it.metres_in(from, to)))
  metres
}

pub fn Roads.usual_in(self, start: Size, end: Size) -> List<UsualKmh> {
  var usual = List<UsualKmh>()
  @each_part(start, end, (it, from, to) => usual.append(it.usual_in(from, to)))
  usual
}

// Says that the stretches of many of these segments are about to be asked for.
pub fn Roads.prefetch(self, start: Size, end: Size) {
  @each_part(start, end, (it, _, _) => it.prefetch_stretches())
}

// Passes on each section that has some of these segments, and where they start and end in it.
inline fn Roads.each_part(self, start: Size, end: Size, handle: fn(Section, Size, Size)) {
  var segment = start
  while segment < end {
    (at, offset) = @locate_segment(segment)
    count = min(end, @extents[at].end_segment) - segment
    handle(@sections[at], offset, offset + count)
    segment += count
  }
}

pub fn Roads.stretch_of(self, segment: Size) -> Size {
  (at, offset) = @locate_segment(segment)
  @extents[at].first_stretch + @sections[at].stretch_of(offset)
}

pub fn Roads.start_of(self, stretch: Size) -> Size {
  (at, offset) = @locate_stretch(stretch)
  @extents[at].first_segment + @sections[at].start_of(offset)
}

// The position after the stretch's last segment.
pub fn Roads.end_of(self, stretch: Size) -> Size {
  if stretch + 1 < @stretch_count() { @start_of(stretch + 1) } else { @size() }
}

// Whether drivers enter the stretch from the one before it in the file.
pub fn Roads.follows_on(self, stretch: Size) -> Bool {
  (at, offset) = @locate_stretch(stretch)
  if offset == 0 { return @extents[at].follows_on }
  @sections[at].road_start(offset) != offset
}

pub fn Roads.place(self, stretch: Size) -> Place {
  (at, offset) = @locate_stretch(stretch)
  @sections[at].place(offset)
}

// Returns 0, some of the segments where a road begins, and `size()`. There's at most one for each
// section, so a small file isn't divided.
pub fn Roads.breaks(self) -> List<Size> {
  var breaks: List<Size> = [0]
  for at, it in @sections {
    last_road = it.road_start(it.stretch_count - 1)
    if at > 0 and last_road > 0 {
      breaks.push(@extents[at].first_segment + it.start_of(last_road))
    }
  }

  breaks.push(@size())
  breaks
}
