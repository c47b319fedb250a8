// What the source's change log records.
import bytes { Bytes }
import ./keys { AssetKey }

pub data Item { name: Text, location: Text, status: Text }

// A put holds the whole row, so the latest change to a key is all that's needed to know its row.
// Markers change nothing, and a run knows its own by their positions.
pub type Entry = put(key: AssetKey, item: Item) | delete(key: AssetKey) | low_marker | high_marker

pub fn Entry.key(self) -> AssetKey? {
  match self {
    :put(key, _) | :delete(key) => key
    :low_marker | :high_marker => none
  }
}

// What entries mean: a key's row is what the latest change to it left, or `before` if there's none.
pub spec fn row_after(before: Item?, key: AssetKey, entries: [Entry]) -> Item? {
  latest = entries.last() else return before
  match latest {
    :put(changed, item) if changed == key => item
    :delete(changed) if changed == key => none
    else => row_after(before, key, entries[..entries.size - 1])
  }
}

// Entries that are committed together, or not at all.
pub data Batch { entries: List<Entry> }
pub Batch is Bytes { is_saved = true }

// A place in the log, between two batches.
pub data Cursor {
  position: Size = 0,  // How many entries come before it.
  offset: Size = 0,    // How many bytes do.
  checksum: u64 = 0,   // Of all those batches, so that it fits no log with another history.
}

pub Cursor is Bytes { is_saved = true }
