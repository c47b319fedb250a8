// A segment is one step of a copy: the next span of the source's log, and then some news of a
// range.
import bytes { Bytes }
import ./chunks { Chunk }
import ./entries { Cursor, Entry, Span, replay_catches_up, row_after, source_row }
import ./keys { AssetKey, KeyRange }
import ./pacing { ChunkSize }

pub type News =
  | nothing
  | copied(chunk: Chunk)  // These are the range's rows at the end of the span.
  | suspect(range: KeyRange)  // The range isn't covered until it's copied again.
  | compacted(chunk: Chunk, replaced: Replaced)  // Like `copied`, and no earlier segment counts.

// The segments that a compacted one stands for, which are all of those before it.
pub data Replaced {
  last_number: Size,
  // Where those that didn't belong ended, if the copy had no id to tell by.
  stray_ends: Set<Cursor>,
}

pub data Segment {
  span: Span,
  news: News,
  next_chunk_size: ChunkSize? = none,
  copy_id: Int? = none,  // A random number for each copy. Earlier versions didn't save one.
}

pub Segment is Bytes { is_saved = true }

pub spec fn Segment.is_true_to(self, log: [Entry]) -> Bool {
  @span.is_part_of(log)
    and if @news is :copied(chunk) | :compacted(chunk, _) {
      chunk.is_exact_at(log, @span.to.position)
    }
}

pub spec fn Segment.covers(self, key: AssetKey) -> Bool {
  @news is :copied(chunk) | :compacted(chunk, _) and chunk.range.has(key)
}

// The segment for a chunk that was read after the marker at `low`, and before the one that ends the
// span.
pub fn woven(take span: Span, low: Size, take chunk: Chunk) -> Segment {
  claim result.span == old span
  claim result.news is :copied(copied) and copied.range == old chunk.range
  claim every log: List<Entry> {
    if (old span).is_part_of(log) and (old chunk).was_read_between(log, low, old span.to.position) {
      result.is_true_to(log)
    }
  }

  prove every log: List<Entry> {
    every key: AssetKey {
      every moment in low..=span.to.position {
        if span.is_part_of(log) {
          row_after(source_row(log, moment, key), key, span.entries[low - span.from.position..])
            == source_row(log, span.to.position, key)
        }
      }
    }
  } by {
    if span.is_part_of(log) { replay_catches_up(log, low, moment, span.to.position, key) }
  }

  chunk.weave(span.entries_after(low))
  Segment { span, news: :copied(chunk) }
}
