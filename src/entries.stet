// What the source's change log records.
import bytes { Bytes }
import ./keys { AssetKey }

pub data Item { name: Text, location: Text, status: Text }

// A put holds the whole row, so the latest change to a key is all that's needed to know its row.
pub type Entry = put(key: AssetKey, item: Item) | delete(key: AssetKey)

// Entries that are committed together, or not at all.
pub data Batch { entries: List<Entry> }
pub Batch is Bytes { is_saved = true }

// A place in the log, between two batches.
pub data Cursor {
  position: Size = 0,  // How many entries come before it.
  offset: Size = 0,    // How many bytes do.
  checksum: u64 = 0,   // Of all those batches, so that it fits no log with another history.
}

pub Cursor is Bytes { is_saved = true }
