// The built-in source's live table, which is its change log replayed in memory.
import error
import ./change_log { ChangeLog }
import ./chunks { Chunk }
import ./entries { Cursor }
import ./inventory { Inventory }
import ./keys { KeyRange }

pub type LiveTable { inventory: Inventory = Inventory.new(), applied: Cursor = Cursor {} }

pub fn LiveTable.new() -> LiveTable { LiveTable {} }

pub fn LiveTable.refresh(edit self, log: ChangeLog) {
  var reader = log.reader(@applied, log.head())
  while reader.next() is some(batch) {
    @inventory.apply(batch)
    @applied = reader.at
  }
}

// Like a query of a real database, this sees all that was committed before the call, holds up no
// writer, and doesn't say what log position it saw.
pub fn LiveTable.read_chunk(edit self, log: ChangeLog, wanted: KeyRange, max_rows: Int) -> Chunk {
  @refresh(log)
  @inventory.read_chunk(wanted, max_rows)
}

// Refuses the latest read unless it saw the log as it was somewhere between the two markers. It
// may not have, if the source was restored from a backup meanwhile.
pub fn LiveTable.check_read_between(self, log: ChangeLog, low: Cursor, high: Cursor) {
  if not (low.position <= @applied.position <= high.position and log.has(@applied)) {
    fail error.other("the source's history changed while a chunk was being read")
  }
}
