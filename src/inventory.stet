// A table of rows in key order. The source and the copy each have one.
import sorted { SortedMap }
import ./entries { Entry, Item }
import ./keys { AssetKey }

pub type Inventory { pub readonly rows: SortedMap<AssetKey, Item> }

pub fn Inventory.new() -> Inventory { Inventory { rows: SortedMap.new() } }

pub fn Inventory.apply(edit self, entries: [Entry]) {
  for entry in entries {
    match entry {
      :put(key, item) => _ = @rows.put(key, item)
      :delete(key) => _ = @rows.remove(key)
    }
  }
}
