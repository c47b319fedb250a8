// With so few keys, most have several changes.
type Few = Int where 0 <= it <= 5
type Change = put(Few, u8) | delete(Few) | marker

fn entry_for(change: Change) -> Entry {
  match change {
    :put(key, version) => :put(key, Item { name: "pump", location: "ICU", status: "{version}" })
    :delete(key) => :delete(key)
    :marker => :low_marker
  }
}

test "entries leave the same rows, whether they're applied together or one at a time" (
  batches: List<List<Change>>,
) {
  var together = Inventory.new(), singly = Inventory.new()
  for batch in batches {
    entries = batch.map(change => entry_for(change))
    together.apply(entries)
    for entry in entries { singly.apply([entry]) }
    expect together.keys_that_differ(singly).is_empty()
  }
}
