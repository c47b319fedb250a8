// A chunk is one read of a key range. weaving.stet makes it exact.
import ./entries { Entry, Item, row_after, source_row }
import ./keys { AssetKey, KeyRange }

// A key in the range that has no row here had none in the source.
pub data Chunk { range: KeyRange, rows: Map<AssetKey, Item> }

// This is all that's asked of a read. Its keys needn't even be read at the same moment.
pub spec fn Chunk.was_read_between(self, log: [Entry], low: Int, high: Int) -> Bool {
  every key: AssetKey {
    if @range.has(key) {
      any moment in low..=high { @rows.get(key) == source_row(log, moment, key) }
    }
  }
}

pub spec fn Chunk.is_exact_at(self, log: [Entry], position: Int) -> Bool {
  every key: AssetKey {
    if @range.has(key) { @rows.get(key) == source_row(log, position, key) }
  }
}

// Each row that the entries change gives way to its logged version.
pub fn Chunk.apply(edit self, entries: [Entry]) {
  claim @range == old @range
  claim every key: AssetKey {
    if @range.has(key) {
      @rows.get(key) == row_after((old @rows).get(key), key, entries)
    }
  }

  for entry in entries {
    match entry {
      :put(key, item) => if @range.has(key) { @rows[key] = item }
      :delete(key) => _ = @rows.swap_remove(key)
      :low_marker | :high_marker => {}
    }
  }
}
