// What the source's change log records.
import bytes { Bytes }
import ./keys { AssetKey }

pub data Item { name: Text, location: Text, status: Text }

// A put holds the whole row, so the latest change to a key is all that's needed to know its row.
// Markers change nothing, and a run knows its own by their positions.
pub type Entry = put(key: AssetKey, item: Item) | delete(key: AssetKey) | low_marker | high_marker

pub fn Entry.key(self) -> AssetKey? {
  match self {
    :put(key, _) | :delete(key) => key
    :low_marker | :high_marker => none
  }
}

// The row that a change leaves its key with.
pub spec fn Entry.row(self) -> Item? {
  if self is :put(_, item) { item } else { none }
}

// What entries mean: a key's row is what the latest change to it left, or `before` if there's none.
pub spec fn row_after(before: Item?, key: AssetKey, entries: [Entry]) -> Item? {
  latest = entries.last() else return before
  match latest {
    :put(changed, item) if changed == key => item
    :delete(changed) if changed == key => none
    else => row_after(before, key, entries[..entries.size - 1])
  }
}

// The row that the source had for a key, when its log was `position` entries long.
pub spec fn source_row(log: [Entry], position: Int, key: AssetKey) -> Item? {
  if 0 <= position <= log.size { row_after(none, key, log[..position]) } else { none }
}

// This is why weaving works. A row from any moment between `low` and `high` is brought to `high` by
// replaying all the entries between them, even though it has already seen some of those.
pub proof fn replay_catches_up(log: [Entry], low: Int, moment: Int, high: Int, key: AssetKey) {
  require 0 <= low <= moment <= high <= log.size
  claim row_after(source_row(log, moment, key), key, log[low..high]) == source_row(log, high, key)
  decreases high

  if high > moment {
    replay_catches_up(log, low, moment, high - 1, key)
  } else {
    replay_changes_nothing(log, low, high, key)
  }
}

// And this is why it can be done in pieces. If the entries stop short of the row's moment, they
// leave it as it was then, or as it was where they stop.
pub proof fn replay_goes_part_way(log: [Entry], low: Int, stop: Int, moment: Int, key: AssetKey) {
  require 0 <= low <= stop <= moment <= log.size

  spec row = row_after(source_row(log, moment, key), key, log[low..stop])
  claim row == source_row(log, moment, key) or row == source_row(log, stop, key)

  decreases stop

  if stop > low { replay_goes_part_way(log, low, stop - 1, moment, key) }
}

proof fn replay_changes_nothing(log: [Entry], low: Int, high: Int, key: AssetKey) {
  require 0 <= low <= high <= log.size
  claim row_after(source_row(log, high, key), key, log[low..high]) == source_row(log, high, key)
  decreases high

  if high > low { replay_changes_nothing(log, low, high - 1, key) }
}

pub proof fn other_entries_change_nothing(log: [Entry], low: Int, high: Int, key: AssetKey) {
  require 0 <= low <= high <= log.size
  require every at in low..high { log[at].key() != key }
  claim source_row(log, high, key) == source_row(log, low, key)
  decreases high

  if high > low { other_entries_change_nothing(log, low, high - 1, key) }
}

// Entries that are committed together, or not at all.
pub data Batch { entries: List<Entry> }
pub Batch is Bytes { is_saved = true }

// A place in the log, between two batches.
pub data Cursor {
  position: Size = 0,  // How many entries come before it.
  offset: Size = 0,    // How many bytes do.
  checksum: u64 = 0,   // Of all those batches, so that it fits no log with another history.
}

pub Cursor is Bytes { is_saved = true }

// All the entries between two cursors.
pub data Span { from: Cursor, to: Cursor, entries: List<Entry> }

// The position may be outside the span.
pub fn Span.entries_after(self, position: Size) -> [Entry] {
  @entries[(position - @from.position).clamp(0, @entries.size)..]
}

pub spec fn Span.is_part_of(self, log: [Entry]) -> Bool {
  @from.position <= @to.position <= log.size and @entries == log[@from.position..@to.position]
}
