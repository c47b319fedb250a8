import ./inventory { Inventory }
import ./keys { all_keys }

fn item(status: Str) -> Item { Item { name: "pump", location: "ICU", status } }

fn inventory_of(entries: [Entry]) -> Inventory {
  var inventory = Inventory.new()
  inventory.apply(entries)
  inventory
}

test "a read stops just before the first row that doesn't fit, or at the range's end" {
  inventory = inventory_of([3, 10, 20].map(key => Entry.put(key, item("ready"))))
  chunk = inventory.read_chunk(all_keys, 2)
  expect chunk.range == KeyRange { first: 0, last: 19 } and chunk.rows.keys() == [3, 10]
  expect inventory.read_chunk(all_keys, 3).range == all_keys

  between = KeyRange { first: 4, last: 9 }
  expect inventory.read_chunk(between, 1) == Chunk { range: between, rows: Map() }
}

test "stale rows give way to updates, deletes and inserts, but only in the range" {
  range = KeyRange { first: 1, last: 5 }
  var chunk = Chunk { range, rows: Map.of([1, 2, 3], key => (AssetKey(key), item("stale"))) }
  window: List<Entry> = [
    :put(1, item("new")),
    :put(1, item("newer")),
    :delete(2),
    :low_marker,
    :put(4, item("new")),
    :put(6, item("new")),
  ]

  chunk.weave(window)
  expect chunk.rows == Map.of_pairs([(1, item("newer")), (3, item("stale")), (4, item("new"))])
  expect Set.of(collisions_in(range, window)).size == 3
}

// With so few keys, changes often collide.
type Few = Int where 0 <= it <= 4
type Change = put(Few, u8) | delete(Few)

fn entries_of(changes: [Change]) -> List<Entry> {
  changes.map(change => match change {
    :put(key, version) => Entry.put(key, item("{version}"))
    :delete(key) => Entry.delete(key)
  })
}

test "whenever it was read, a woven chunk has the rows that were there at its high marker" (
  before_low: List<Change>,
  before_read: List<Change>,
  after_read: List<Change>,
  first: Few,
  extra_rows: Few,
) {
  at_read = inventory_of(entries_of(before_low + before_read))
  var chunk = at_read.read_chunk(KeyRange { first, last: 4 }, extra_rows + 1)
  chunk.weave(entries_of(before_read + after_read))

  var expected = Map<AssetKey, Item>()
  for change in before_low + before_read + after_read {
    match change {
      :put(key, version) => expected[key] = item("{version}")
      :delete(key) => _ = expected.swap_remove(key)
    }
  }

  expected.retain((key, _) => chunk.range.first <= key <= chunk.range.last)
  expect chunk.rows == expected
}
