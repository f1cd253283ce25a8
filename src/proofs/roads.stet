// Why a section's own numbers give the right positions in the whole file.
part of roads

// A stretch starts where the first section that has it says.
proof fn stretch_starts_here(roads: Roads, at: Int, offset: Int) {
  require 0 <= at < roads.extents.size, 0 <= offset < roads.sections[at].stretch_count

  spec stretch = roads.extents[at].first_stretch + offset
  spec start = roads.extents[at].first_segment + roads.sections[at].start_at(offset)

  require every before in 0..at { roads.extents[before].end_stretch <= stretch }

  claim 0 <= start < roads.segments() and roads.stretch_at(start) == stretch
  claim every it in 0..roads.segments() { (it < start) == (roads.stretch_at(it) < stretch) }
}

proof fn road_starts_at_break(roads: Roads, at: Int, offset: Int) {
  require 0 <= at < roads.extents.size, 0 < offset < roads.sections[at].stretch_count
  require roads.sections[at].road_start_at(offset) == offset
  claim roads.is_break(roads.extents[at].first_segment + roads.sections[at].start_at(offset))

  stretch_starts_here(roads, at, offset)
}

proof fn stretch_has_start(roads: Roads, stretch: Int) {
  require 0 <= stretch < roads.stretches()
  claim roads.start_at(stretch) < roads.segments()
  claim roads.stretch_at(roads.start_at(stretch)) == stretch

  at = roads.extents.find_where(it => it.end_stretch > stretch) else never
  stretch_starts_here(roads, at, stretch - roads.extents[at].first_stretch)
}
