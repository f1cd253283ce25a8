import ./section
import ./fixtures { any_roads, parse_listing }

type Count = Int where 1 <= it <= 60

test "it has the roads and the ids that were put in" (size: Count) {
  ids = fixtures.any_ids(size)
  listed = parse_listing(fixtures.roads_text(any_roads(size), ids))
  made = (copy listed).into_catalog()
  expect made.roads() == Roads.of(listed.sections)
  expect made.all_ids() == ids

  backward = numbers_below(size).reversed()
  expect made.ids_of(backward + backward) == ids.reversed() + ids.reversed()
  asked = ids + fixtures.any_ids(10) + [-1, Int.min_value()]
  expect made.find_all(asked) == asked.map(id => ids.find(id).map(at => Size(at)))
}

test "many ids are shared among several tables" {
  ids = List.filled_by(50_000, at => 1_000_000_000 + 7000 * at)
  var draft = Draft.new(Store.in_memory())
  for part in ids.chunks(10_000) { draft.add(Packed.of(section.Builder.new().section(), part)) }
  made = draft.finish()
  expect made.shape.table_count() == 4
  asked = List.filled_by(500, at => 100 * at + at % 100)
  expect made.find_all(asked.map(at => ids[at])) == asked.map(at => Size.of(at))
}

test "an id that's in two sections is noticed" {
  var draft = Draft.new(Store.in_memory())
  draft.add(Packed.of(section.Builder.new().section(), [1, 2]))
  draft.add(Packed.of(section.Builder.new().section(), [3, 2]))
  expect draft.finish() fails RepeatedId {}
}
