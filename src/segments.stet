// A segment is one step of a copy: the next span of the source's log, and then some news of a
// range.
import bytes { Bytes }
import ./chunks { Chunk }
import ./entries {
  Cursor, Entry, Span, replay_catches_up, replay_goes_part_way, row_after, source_row,
}
import ./keys { AssetKey, KeyRange }
import ./pacing { ChunkSize }
import ./seal

pub type News =
  | nothing
  | copied(chunk: Chunk)  // These are the range's rows at the end of the span.
  | suspect(range: KeyRange)  // The range isn't covered until it's copied again.
  | compacted(chunk: Chunk, replaced: Replaced)  // Like `copied`, and no earlier segment counts.

// The segments that a compacted one stands for, which are all of those before it.
pub data Replaced {
  last_number: Size,
  // Where those that didn't belong ended, if the copy had no id to tell by.
  stray_ends: Set<Cursor>,
}

pub data Segment {
  span: Span,
  news: News,
  next_chunk_size: ChunkSize? = none,
  copy_id: Int? = none,  // A random number for each copy. Earlier versions didn't save one.
}

pub Segment is Bytes { is_saved = true }

// The bytes of a segment's file.
pub fn seal_up(segment: Segment) -> List<u8> {
  claim unseal(result) == segment

  seal.close(bytes.encode(segment))
}

pub fn unseal(sealed: [u8]) -> Segment? {
  claim if seal.open(sealed) is none { result is none }

  bytes.try_decode<Segment>(try seal.open(sealed))
}

pub spec fn Segment.is_true_to(self, log: [Entry]) -> Bool {
  @span.is_part_of(log)
    and if @news is :copied(chunk) | :compacted(chunk, _) {
      chunk.is_exact_at(log, @span.to.position)
    }
}

pub spec fn Segment.covers(self, key: AssetKey) -> Bool {
  @news is :copied(chunk) | :compacted(chunk, _) and chunk.range.has(key)
}

// Weaves in one piece of the log, for a chunk that was read after the marker at `low`. Each of its
// rows is then from no earlier than the piece's end.
pub fn weave_piece(edit chunk: Chunk, span: Span, low: Size) {
  spec start = max(low, span.from.position)
  claim chunk.range == old chunk.range
  claim every log: List<Entry> {
    every high in span.to.position..=log.size {
      if span.is_part_of(log) and (old chunk).was_read_between(log, start, high) {
        chunk.was_read_between(log, max(low, span.to.position), high)
      }
    }
  }

  if low >= span.to.position { return }

  spec stop = span.to.position
  prove every log: List<Entry> {
    every key: AssetKey {
      every moment in start..=log.size {
        if span.is_part_of(log) {
          row_after(source_row(log, moment, key), key, span.entries_after(low))
              == source_row(log, stop, key)
            or (moment > stop
              and row_after(source_row(log, moment, key), key, span.entries_after(low))
                == source_row(log, moment, key))
        }
      }
    }
  } by {
    if span.is_part_of(log) {
      if moment <= stop {
        replay_catches_up(log, start, moment, stop, key)
      } else {
        replay_goes_part_way(log, start, stop, moment, key)
      }
    }
  }

  chunk.weave(span.entries_after(low))
}

// The segment for a chunk that was read after the marker at `low`, and before the one that ends the
// span. Any earlier pieces have been woven in.
pub fn woven(take span: Span, low: Size, take chunk: Chunk) -> Segment {
  claim result.span == old span
  claim result.news is :copied(copied) and copied.range == old chunk.range
  claim every log: List<Entry> {
    if (old span).is_part_of(log)
        and (old chunk).was_read_between(
          log,
          max(low, old span.from.position),
          old span.to.position,
        ) {
      result.is_true_to(log)
    }
  }

  weave_piece(edit chunk, span, low)
  Segment { span, news: :copied(chunk) }
}
