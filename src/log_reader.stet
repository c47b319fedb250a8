// Reads a stretch of the source's log. That takes no lock, since committed frames never change.
import io
import ./entries { Cursor, Entry, Span }
import ./frames { read_frame, reads_back_as }
import ./source_folder { damaged }

// Reads the batches between two cursors. `at` is the cursor after the latest one.
pub type BatchReader { path: Path, file: io.File, pub readonly at: Cursor, pub readonly to: Cursor }

pub fn BatchReader.new(path: Path, from: Cursor, to: Cursor) -> BatchReader {
  BatchReader { file: io.open(path), path, at: from, to }
}

pub fn BatchReader.next(edit self) -> List<Entry>? {
  claim @to == old @to
  claim if succeeds and result is some(batch) { @at.position == old @at.position + batch.size }
  claim if succeeds and result is none { @at == old @at and @at == @to }
  claim every log: List<Entry> {
    if succeeds and result is some(batch) and reads_back_as(log) {
      old @at.position <= @at.position <= log.size and batch == log[old @at.position..@at.position]
    }
  }

  if @at == @to { return none }
  (batch, end) = read_frame(@file, @at, @to.offset) else fail damaged(@path)
  @at = end
  batch.entries
}

// A long stretch of the log is read in pieces of about this size, so that it's never all in memory.
const piece_bytes = 4 << 20

// Reads the next piece, which is whole batches. It's only empty if there are none left.
pub fn BatchReader.next_piece(edit self) -> Span {
  claim @to == old @to
  claim if succeeds { result.from == old @at and result.to == @at }
  claim if succeeds {
    result.to.position == result.from.position + result.entries.size
  }

  claim every log: List<Entry> {
    if succeeds and reads_back_as(log) and (old @at != @to or old @at.position <= log.size) {
      result.is_part_of(log)
    }
  }

  from = @at
  var entries = List<Entry>()
  while @at.offset - from.offset < piece_bytes and take @next() is some(batch) {
    invariant every log: List<Entry> {
      if reads_back_as(log) and (@at != from or from.position <= log.size) {
        Span { from, to: @at, entries }.is_part_of(log)
      }
    }

    entries.append(batch)
  }

  Span { from, to: @at, entries }
}

pub fn BatchReader.is_done(self) -> Bool { @at == @to }
