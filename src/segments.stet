// A segment is one step of a copy: the next span of the source's log, and then some news of a
// range.
import bytes { Bytes }
import ./chunks { Chunk }
import ./entries { Cursor, Entry, Span }
import ./keys { AssetKey, KeyRange }
import ./pacing { ChunkSize }
import ./seal

pub type News =
  | nothing
  | copied(chunk: Chunk)  // These are the range's rows at the end of the span.
  | suspect(range: KeyRange)  // The range isn't covered until it's copied again.
  | compacted(chunk: Chunk, replaced: Replaced)  // Like `copied`, and no earlier segment counts.

// The segments that a compacted one stands for, which are all of those before it.
pub data Replaced {
  last_number: Size,
  // Where those that didn't belong ended, if the copy had no id to tell by.
  stray_ends: Set<Cursor>,
}

pub data Segment {
  span: Span,
  news: News,
  next_chunk_size: ChunkSize? = none,
  copy_id: Int? = none,  // A random number for each copy. Earlier versions didn't save one.
}

pub Segment is Bytes { is_saved = true }

// The bytes of a segment's file.
pub fn seal_up(segment: Segment) -> List<u8> {
  claim unseal(result) == segment

  seal.close(bytes.encode(segment))
}

pub fn unseal(sealed: [u8]) -> Segment? {
  claim if seal.open(sealed) is none { result is none }

  bytes.try_decode<Segment>(try seal.open(sealed))
}

pub spec fn Segment.is_true_to(self, log: [Entry]) -> Bool {
  @span.is_part_of(log)
    and if @news is :copied(chunk) | :compacted(chunk, _) {
      chunk.is_exact_at(log, @span.to.position)
    }
}

pub spec fn Segment.covers(self, key: AssetKey) -> Bool {
  @news is :copied(chunk) | :compacted(chunk, _) and chunk.range.has(key)
}
