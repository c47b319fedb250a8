// Weaving turns a chunk that was read at some unknown time between two markers into the range's
// exact rows at the second marker. Each row that the log changes after the first marker gives way
// to its logged version. That stretch of the log may be long, so it's woven in a piece at a time.
import ./chunks { Chunk }
import ./entries { Entry, Span, replay_catches_up, replay_goes_part_way, row_after, source_row }
import ./keys { AssetKey }
import ./segments { Segment }

// A chunk that's being woven.
pub type Weave {
  pub readonly chunk: Chunk,
  // No row is older than this. It starts at the low marker, and moves to the end of each later
  // piece.
  pub readonly position: Size,
  pub readonly rows_read: Size,
  collided: Set<AssetKey> = Set(),
}

// The chunk was read after the marker at `low`.
pub fn Weave.new(take chunk: Chunk, low: Size) -> Weave {
  Weave { rows_read: chunk.rows.size, chunk, position: low }
}

// Each row is one that the source had at some time from the weave's position up to `high`.
pub spec fn Weave.is_on_the_way_to(self, log: [Entry], high: Int) -> Bool {
  @chunk.was_read_between(log, @position, high)
}

// Weaves in the next piece of the log. The pieces may begin before the low marker.
pub fn Weave.add(edit self, piece: Span) {
  proved require piece.from.position <= @position

  claim @chunk.range == old @chunk.range
  claim @position == max(old @position, piece.to.position)
  claim every log: List<Entry> {
    every high in piece.to.position..=log.size {
      if piece.is_part_of(log) and (old self).is_on_the_way_to(log, high) {
        @is_on_the_way_to(log, high)
      }
    }
  }

  if piece.to.position <= @position { return }

  changes = piece.entries_after(@position)
  spec start = @position
  spec stop = piece.to.position
  prove every log: List<Entry> {
    every key: AssetKey {
      every moment in start..=log.size {
        if piece.is_part_of(log) {
          row_after(source_row(log, moment, key), key, changes) == source_row(log, stop, key)
            or (moment > stop
              and row_after(source_row(log, moment, key), key, changes)
                == source_row(log, moment, key))
        }
      }
    }
  } by {
    if piece.is_part_of(log) {
      if moment <= stop {
        replay_catches_up(log, start, moment, stop, key)
      } else {
        replay_goes_part_way(log, start, stop, moment, key)
      }
    }
  }

  @collided.extend(changes.filter_map(entry => entry.key()).filter(key => @chunk.range.has(key)))
  @chunk.apply(changes)
  @position = piece.to.position
}

// How many of the range's keys have been changed since the low marker.
pub fn Weave.collisions(self) -> Size { @collided.size }

// The segment that seals the chunk. The last piece ends at the high marker, and has been added.
pub fn Weave.finish(take self, take last_piece: Span) -> Segment {
  proved require @position == last_piece.to.position

  claim result.span == old last_piece
  claim result.news is :copied(copied) and copied.range == old @chunk.range
  claim every log: List<Entry> {
    if (old last_piece).is_part_of(log) and (old self).is_on_the_way_to(log, old @position) {
      result.is_true_to(log)
    }
  }

  Segment { span: last_piece, news: :copied(@chunk) }
}
