// A chunk is one read of a key range. Weaving turns it from a read that was made at some unknown
// time between two markers into the range's exact rows at the second marker.
import ./entries { Entry, Item, row_after, source_row }
import ./keys { AssetKey, KeyRange }

// A key in the range that has no row here had none in the source.
pub data Chunk { range: KeyRange, rows: Map<AssetKey, Item> }

// This is all that's asked of a read. Its keys needn't even be read at the same moment.
pub spec fn Chunk.was_read_between(self, log: [Entry], low: Int, high: Int) -> Bool {
  every key: AssetKey {
    if @range.has(key) {
      any moment in low..=high { @rows.get(key) == source_row(log, moment, key) }
    }
  }
}

pub spec fn Chunk.is_exact_at(self, log: [Entry], position: Int) -> Bool {
  every key: AssetKey {
    if @range.has(key) { @rows.get(key) == source_row(log, position, key) }
  }
}

// `window` is the part of the log between the chunk's markers. Each row that it changes gives way
// to its logged version.
pub fn Chunk.weave(edit self, window: [Entry]) {
  claim @range == old @range
  claim every key: AssetKey {
    if @range.has(key) {
      @rows.get(key) == row_after((old @rows).get(key), key, window)
    }
  }

  for entry in window {
    match entry {
      :put(key, item) => if @range.has(key) { @rows[key] = item }
      :delete(key) => _ = @rows.swap_remove(key)
      :low_marker | :high_marker => {}
    }
  }
}

// The range's keys that the window changes, with repeats.
pub fn collisions_in(range: KeyRange, window: [Entry]) -> List<AssetKey> {
  window.filter_map(entry => entry.key()).filter(key => range.has(key))
}
