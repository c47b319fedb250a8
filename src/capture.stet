// The engine, which weaves chunks of the source's table into its log, and seals the result.
import cli
import error
import io
import tasks
import ./change_log { ChangeLog }
import ./copy_turns { Turns }
import ./entries { Cursor, Entry, Span }
import ./frames { reads_back_as }
import ./keys { AssetKey, KeyRange }
import ./live_table { LiveTable }
import ./log_reader { BatchReader }
import ./pacing { Bounds, ChunkSize }
import ./segment_files { SegmentFiles }
import ./segments { Segment }
import ./weaving { Weave }

pub data Options {
  min_chunk: ChunkSize?,  // the smallest chunk, in rows, and the first (64 by default)
  max_chunk: ChunkSize = 16_384,  // the largest chunk
  chunks: Size?,  // stop after this many chunks
  follow: Duration?,  // keep running, and catch up again after each pause of this length
  compact_at: SegmentCount?,  // compact a ready copy once it has this many segments
  row_time: Duration = 0s,  // act as if the source took this long to read each row
} where (min_chunk else 1) <= max_chunk, "--min-chunk is above --max-chunk"

pub Options is cli.Cli

pub type SegmentCount = Int where 2 <= it, "must be 2 or more"

fn Options.bounds(self) -> Bounds {
  Bounds { least: @min_chunk else min(64, @max_chunk), most: @max_chunk }
}

pub type Engine { log: ChangeLog, table: LiveTable, pub files: SegmentFiles, options: Options }

// Its table is that history replayed up to some position.
pub spec fn Engine.reads_from(self, history: [Entry]) -> Bool { @table.agrees_with(history) }

// The segment is true of any log that fits what has been read, and that reaches the segment's
// start.
spec fn Engine.may_seal(self, segment: Segment) -> Bool {
  every log: List<Entry> {
    if reads_back_as(log) and @reads_from(log) and segment.span.from.position <= log.size {
      segment.is_true_to(log)
    }
  }
}

pub fn Engine.new(take log: ChangeLog, take files: SegmentFiles, options: Options) -> Engine {
  claim every history: List<Entry> { result.reads_from(history) }

  Engine { log, table: LiveTable.new(), files, options }
}

// Brings the copy up to date with the log, and then copies each range that isn't covered. A
// suspect range is sealed as such first, so that it's still owed if this run is killed. If the
// copy is then due to be compacted, the turn lasts until the result is dropped.
pub fn Engine.capture(edit self, suspect: KeyRange?) -> io.Lock? {
  claim before SegmentFiles.append(_, segment) { (old self).may_seal(segment) }

  claim every log: List<Entry> {
    if succeeds and reads_back_as(log) and (old self).reads_from(log) { @reads_from(log) }
  }

  // Nothing is sealed on the strength of what this run knew of the files before its turn.
  claim before SegmentFiles.append(_, _) {
    Turns.wait_for_lock returned _
      and after Turns.wait_for_lock returned _ { SegmentFiles.reread_if_changed returned _ }
  }

  // The files were last found as this run remembers them, and nothing has been sealed since.
  claim if succeeds { last SegmentFiles.reread_if_changed returned false }
  claim if succeeds {
    after SegmentFiles.append returned _ { SegmentFiles.reread_if_changed returned false }
  }

  spec before = self
  turn = @files.take_turn()
  @table.forget_if_restored(@log)

  // This goes round again whenever the files have had to be read again.
  var suspect_to_seal = suspect, count = 0
  loop {
    invariant every log: List<Entry> {
      if reads_back_as(log) and before.reads_from(log) { @reads_from(log) }
    }

    // Any reading of the files can turn up a dispute, and until that's settled, the source may not
    // continue the copy.
    @settle_dispute()
    if suspect_to_seal.take() is some(range) { @seal_suspect(range) }
    @log.check_continues(@files.ledger.replica.cursor)
    @follow_log()
    while @files.ledger.replica.pending.ranges.first() is some(wanted)
        and count != @options.chunks {
      invariant every log: List<Entry> {
        if reads_back_as(log) and before.reads_from(log) { @reads_from(log) }
      }

      @copy_chunk(wanted)
      count += 1
    }

    if @is_compaction_due() and @files.reread_if_decayed() { continue }

    // What this run goes on to report has to be true of the files, and not just of its memory.
    if not @files.reread_if_changed() { break }
  }

  if @is_compaction_due() { turn } else { none }
}

fn Engine.is_compaction_due(self) -> Bool {
  least = @options.compact_at else return false
  @files.ledger.replica.is_ready() and @files.numbers_on_disk().size >= least
}

// If the source sides with a disputed compacted segment, the copy's position is in history that's
// gone. So it starts again, by way of a segment at the very start of the log.
fn Engine.settle_dispute(edit self) {
  disputed_end = @files.ledger.disputed_end else return
  if @log.has(disputed_end) and not @log.has(@files.ledger.replica.cursor) {
    span = Span { from: Cursor {}, to: Cursor {}, entries: [] }
    @files.append(Segment { span, news: :nothing })
  }
}

fn Engine.seal_suspect(edit self, range: KeyRange) {
  claim before SegmentFiles.append(_, _) {
    ChangeLog.has returned true and LiveTable.refresh returned _
  }

  claim every key: AssetKey {
    if succeeds and range.has(key) { @files.ledger.replica.pending.has(key) }
  }

  cursor = @files.ledger.replica.cursor
  @log.check_continues(cursor)

  // If the source can't be read, the copy may have the only rows that are left, so it keeps them.
  @table.refresh(@log)
  span = Span { from: cursor, to: cursor, entries: [] }
  @files.append(Segment { span, news: :suspect(range) })
}

fn Engine.follow_log(edit self) {
  claim identical(@table, old @table)
  claim before SegmentFiles.append(_, segment) {
    every log: List<Entry> {
      if reads_back_as(log) { segment.is_true_to(log) }
    }
  }

  // None of the backlog is left out, and no key is uncovered by a skip.
  claim if succeeds and (old @files).ledger.replica.has_begun() {
    last ChangeLog.durable_head returned head and @files.ledger.replica.cursor == head
  }

  claim if succeeds {
    identical(@files.ledger.replica.pending, old @files.ledger.replica.pending)
  }

  if not @files.ledger.replica.has_begun() { return }

  var reader = @log.reader(@files.ledger.replica.cursor, @log.durable_head())
  while not reader.is_done() {
    invariant reader.at == @files.ledger.replica.cursor

    @files.append(Segment { span: reader.next_piece(), news: :nothing })
  }
}

fn Engine.copy_chunk(edit self, wanted: KeyRange) {
  // The read comes between two committed markers, and is woven with the log from one to the other.
  claim before LiveTable.read_chunk(_, _, _, _) {
    last ChangeLog.append(_, marker) returned _ and marker == [Entry.low_marker]
  }

  claim before ChangeLog.append(_, marker) {
    (marker == [Entry.high_marker]) == (LiveTable.read_chunk called)
  }

  claim before Weave.new(_, low) {
    any ChangeLog.append(_, marker) returned end {
      marker == [Entry.low_marker] and end.position == low
    }
  }

  claim before Weave.new(_, _) { last LiveTable.was_read_between returned true }

  claim before Weave.finish(_, last_piece) {
    any ChangeLog.append(_, marker) returned end {
      marker == [Entry.high_marker] and end == last_piece.to
    }
  }

  claim before SegmentFiles.append(_, segment) { (old self).may_seal(segment) }

  claim every log: List<Entry> {
    if succeeds and reads_back_as(log) and (old self).reads_from(log) { @reads_from(log) }
  }

  // What's woven is the chunk that was read, and the only chunk that's sealed is the woven one.
  claim before Weave.new(chunk, _) {
    last LiveTable.read_chunk returned found and identical(found, chunk)
  }

  claim before Weave.finish(weave, _) {
    last LiveTable.read_chunk returned found and weave.chunk.range == found.range
  }

  claim before SegmentFiles.append(_, segment) {
    segment.news is :nothing
      or (last Weave.finish returned woven
        and identical(segment, Segment { ..woven, next_chunk_size: segment.next_chunk_size }))
  }

  claim before Console.print(line) { not line.starts_with("ready") }

  // Each chunk makes progress.
  claim if succeeds { not @files.ledger.replica.pending.has(wanted.first) }

  (has_begun, cursor) = (@files.ledger.replica.has_begun(), @files.ledger.replica.cursor)
  is_behind = has_begun and pacing.is_far_behind(@log.head().position - cursor.position)
  size = @options.bounds().size_to_use(@files.ledger.chunk_size, is_behind)

  // This keeps a long replay out of the time between the markers. But if the copy is behind, as
  // much again would be waiting by the time that it had ended.
  if not is_behind { @table.refresh(@log) }

  low = @log.append([:low_marker])
  chunk = @table.read_chunk(@log, wanted, size)
  if @options.row_time > 0s { _ = tasks.sleep(@options.row_time * chunk.rows.size) }
  high = @log.append([:high_marker])

  // A copy that hasn't begun needs none of the log before the low marker.
  start = if has_begun { cursor } else { low }

  // A restore of the source may have taken back the read, or the place that the copy had reached.
  if not @table.was_read_between(@log, low, high) or start.position > low.position {
    fail error.other("the source's history changed while a chunk was being read")
  }

  @weave_and_seal(Weave.new(chunk, low.position), @log.reader(start, high), size)
}

// Weaves in and seals each piece of the log up to the high marker, where the reader ends. The chunk
// is sealed with the last of them. `size` is the most rows that it could have had.
fn Engine.weave_and_seal(edit self, take weave: Weave, take reader: BatchReader, size: ChunkSize) {
  proved require reader.at.position <= weave.position <= reader.to.position

  spec high = (old reader).to
  claim identical(@table, old @table)
  claim before SegmentFiles.append(_, segment) {
    every log: List<Entry> {
      if reads_back_as(log)
          and segment.span.from.position <= log.size
          and (high.position > log.size or (old weave).is_on_the_way_to(log, high.position)) {
        segment.is_true_to(log)
      }
    }
  }

  claim before Weave.finish(woven, last_piece) {
    last_piece.to == high and woven.chunk.range == (old weave).chunk.range
  }

  claim before Console.print(line) { not line.starts_with("ready") }
  claim if succeeds {
    not @files.ledger.replica.pending.has((old weave).chunk.range.first)
  }

  spec as_read = weave
  loop {
    invariant reader.to == high and weave.chunk.range == as_read.chunk.range
    invariant weave.position == max(as_read.position, reader.at.position)
    invariant every log: List<Entry> {
      if reads_back_as(log)
          and reader.at.position <= high.position <= log.size
          and as_read.is_on_the_way_to(log, high.position) {
        weave.is_on_the_way_to(log, high.position)
      }
    }

    piece = reader.next_piece()
    weave.add(piece)
    if reader.is_done() {
      line = chunk_line(weave)
      next_chunk_size = @options.bounds().next_size(size, weave.rows_read, weave.collisions())
      @files.append(Segment { ..weave.finish(piece), next_chunk_size })
      Console.print(line)
      return
    }

    @files.append(Segment { span: piece, news: :nothing })
  }
}

fn chunk_line(weave: Weave) -> Text {
  claim not result.starts_with("ready")

  "chunk {weave.chunk.range}: {weave.rows_read} read, {weave.collisions()} collided"
}
