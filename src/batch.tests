type Payload = u32 where it < 1 << 31
type Shift = Int where 0 <= it < 64

test "each table gets its items, in order" (parts: List<(Shift, List<(u64, Payload)>)>) {
  shape = Shape.of(each(1, 50_000, 10_000_000))
  lists = parts.map(((shift, items)) => items.map(((id, payload)) => (id >> shift, u32(payload))))
  batches = lists.map(items => Batch.of(items.map(it => it.0), items.map(it => it.1), shape))
  for number in 0..shape.table_count() {
    var found = List.filled(lists.size, List<(u64, u32)>())
    each_in(batches, number, (at, keys, payloads) => {
      for item, key in keys { found[at].push((key, payloads[item])) }
    })

    expect found == lists.map(items => items.filter_map(((id, payload)) => {
      if shape.table_of(id) == number { (shape.key_of(id), payload) } else { none }
    }))

    expect batches.map(it => it.count(number)) == found.map(it => it.size)
  }
}
