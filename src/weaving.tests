import ./entries { Cursor, Item }
import ./inventory { Inventory }
import ./keys { KeyRange, all_keys }

fn item(status: Str) -> Item { Item { name: "pump", location: "ICU", status } }

fn inventory_of(entries: [Entry]) -> Inventory {
  var inventory = Inventory.new()
  inventory.apply(entries)
  inventory
}

fn span_of(log: [Entry], from: Size, to: Size) -> Span {
  Span { from: Cursor { position: from }, to: Cursor { position: to }, entries: log[from..to] }
}

test "a chunk's read stops just before the first row that doesn't fit, or at the range's end" {
  inventory = inventory_of([3, 10, 20].map(key => Entry.put(key, item("ready"))))
  chunk = inventory.read_chunk(all_keys, 2)
  expect chunk.range == KeyRange { first: 0, last: 19 } and chunk.rows.keys() == [3, 10]
  expect inventory.read_chunk(all_keys, 3).range == all_keys

  between = KeyRange { first: 4, last: 9 }
  expect inventory.read_chunk(between, 1) == Chunk { range: between, rows: Map() }
}

test "a chunk's stale rows give way to updates, deletes and inserts, but only in its range" {
  range = KeyRange { first: 1, last: 5 }
  chunk = Chunk { range, rows: Map.of([1, 2, 3], key => (AssetKey(key), item("stale"))) }
  window: List<Entry> = [
    :put(1, item("new")),
    :put(1, item("newer")),
    :delete(2),
    :low_marker,
    :put(4, item("new")),
    :put(6, item("new")),
  ]

  var weave = Weave.new(chunk, 0)
  weave.add(span_of(window, 0, window.size))
  expect weave.chunk.rows
    == Map.of_pairs([(1, item("newer")), (3, item("stale")), (4, item("new"))])
  expect weave.collisions() == 3
}

// With so few keys, changes often collide.
type Few = Int where 0 <= it <= 4
type Change = put(Few, u8) | delete(Few)

fn entries_of(changes: [Change]) -> List<Entry> {
  changes.map(change => match change {
    :put(key, version) => Entry.put(key, item("{version}"))
    :delete(key) => Entry.delete(key)
  })
}

test "whenever it was read, and wherever the log is cut, a woven chunk has its high marker's rows" (
  before_low: List<Change>,
  before_read: List<Change>,
  after_read: List<Change>,
  first: Few,
  extra_rows: Few,
  cuts: List<u8>,
) {
  at_read = inventory_of(entries_of(before_low + before_read))
  chunk = at_read.read_chunk(KeyRange { first, last: 4 }, extra_rows + 1)

  log = entries_of(before_low + before_read + after_read)
  var weave = Weave.new(chunk, before_low.size), from: Size = 0
  for to in cuts.map(cut => Int(cut) % (log.size + 1)).sorted() + [log.size] {
    weave.add(span_of(log, from, to))
    from = to
  }

  var expected = Map<AssetKey, Item>()
  for change in before_low + before_read + after_read {
    match change {
      :put(key, version) => expected[key] = item("{version}")
      :delete(key) => _ = expected.swap_remove(key)
    }
  }

  expected.retain((key, _) => chunk.range.first <= key <= chunk.range.last)
  expect weave.chunk.rows == expected
}
