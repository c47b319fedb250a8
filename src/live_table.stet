// The built-in source's live table, which is its change log replayed in memory.
import ./change_log { ChangeLog }
import ./chunks { Chunk }
import ./entries { Cursor, Entry }
import ./frames { reads_back_as }
import ./inventory { Inventory }
import ./keys { KeyRange }

pub type LiveTable { inventory: Inventory = Inventory.new(), applied: Cursor = Cursor {} }

pub spec fn LiveTable.position(self) -> Int { @applied.position }

pub spec fn LiveTable.agrees_with(self, log: [Entry]) -> Bool {
  @inventory.is_source_at(log, @applied.position)
}

pub fn LiveTable.new() -> LiveTable {
  claim every log: List<Entry> { result.agrees_with(log) }

  LiveTable {}
}

// Starts over if a restore has taken back some of what the table has applied.
pub fn LiveTable.forget_if_restored(edit self, source: ChangeLog) {
  claim every log: List<Entry> {
    if (old self).agrees_with(log) { @agrees_with(log) }
  }

  if not source.has(@applied) { self = LiveTable.new() }
}

pub fn LiveTable.refresh(edit self, source: ChangeLog) {
  claim every log: List<Entry> {
    if succeeds and reads_back_as(log) and (old self).agrees_with(log) { @agrees_with(log) }
  }

  claim if succeeds {
    last ChangeLog.head returned head and @position() == head.position
  }

  var reader = source.reader(@applied, source.head())
  while not reader.is_done() {
    invariant reader.at == @applied

    @inventory.apply(reader.next_piece().entries)
    @applied = reader.at
  }
}

// Like a query of a real database, this sees all that was committed before the call, holds up no
// writer, and doesn't say what log position it saw.
pub fn LiveTable.read_chunk(
  edit self,
  source: ChangeLog,
  wanted: KeyRange,
  max_rows: Int,
) -> Chunk {
  claim if succeeds { result.range.first == wanted.first }
  claim every log: List<Entry> {
    if succeeds and reads_back_as(log) and (old self).agrees_with(log) {
      @agrees_with(log) and result.is_exact_at(log, @position())
    }
  }

  @refresh(source)
  @inventory.read_chunk(wanted, max_rows)
}

// Whether the latest read saw the log as it now stands, somewhere between the two markers.
pub fn LiveTable.was_read_between(self, source: ChangeLog, low: Cursor, high: Cursor) -> Bool {
  claim if succeeds and result { low.position <= @position() <= high.position }
  claim if succeeds and result { ChangeLog.has(cursor: @applied) returned true }

  low.position <= @applied.position <= high.position and source.has(@applied)
}
