// Which roads a section has, as far as finding the rings needs to know.
part of section

// Where a section's second and last unbroken roads start, which are both zero if it has only one.
// Its first and last roads may run on outside it, so `rings` has only those among the others.
pub data Outline { second_road: Size = 0, last_road: Size = 0, rings: List<Ring> = [] }

// It's right for the stretches before `end`.
spec fn Outline.is_right(self, bytes: [u8], count: Int, end: Int) -> Bool {
  spans.are_in_order(@rings)
    and (every it in @rings {
      @second_road <= it.first < it.last < @last_road
        and is_one_road(bytes, count, it.first, it.last + 1)
        and starts_road(bytes, count, it.first)
        and starts_road(bytes, count, it.last + 1)
    })
    and is_one_road(bytes, count, @last_road, end)
    and (@last_road == 0
      or (0 < @second_road <= @last_road < end
        and is_one_road(bytes, count, 0, @second_road)
        and starts_road(bytes, count, @second_road)
        and starts_road(bytes, count, @last_road)))
}

spec fn is_one_road(bytes: [u8], count: Int, first: Int, end: Int) -> Bool {
  every it in first + 1..end { not starts_road(bytes, count, it) }
}

fn outline_of(bytes: [u8], size: Size, count: Size) -> Outline {
  proved require is_well_formed(bytes, size, count)
  claim result.is_right(bytes, count, count)

  offsets = Offsets.of(size, count)
  road_starts = bytes[offsets.road_starts..][..2 * count]
  var outline = Outline {}
  for next in 1..count {
    invariant outline.is_right(bytes, count, next)

    if road_starts.load_le16(2 * next) != next { continue }
    (first, last) = (outline.last_road, next - 1)
    if first == 0 {
      outline.second_road = next
    } else if Ring.of_road(first, last, it => ends_in(bytes, offsets, it)) is some(ring) {
      outline.rings.push(ring)
    }

    outline.last_road = next
  }

  outline
}
