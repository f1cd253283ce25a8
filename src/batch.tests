type Group = Int where 0 <= it < 3
type Payload = u32 where it < 1 << 21
type Shift = Int where 0 <= it < 64

test "each group has its items, in order" (parts: List<(Shift, List<(Group, u64, Payload)>)>) {
  lists = parts.map(((shift, items)) => {
    items.map(((group, key, payload)) => Item { group, key: key >> shift, payload })
  })

  batches = lists.map(items => Batch.of(items.size, 3, at => items[at]))
  for group in 0..3 {
    var found = List.filled(lists.size, List<Item>())
    each_in(batches, group, (at, key, payload) => found[at].push(Item { group, key, payload }))
    expect found == lists.map(items => items.filter(it => it.group == group))
    expect batches.map(it => it.count(group)) == found.map(it => it.size)
  }
}
