// What a copy's segments add up to.
import ./entries {
  Cursor, Entry, Span, other_entries_change_nothing, replay_catches_up, row_after, source_row,
}
import ./inventory { Inventory }
import ./keys { AssetKey, KeySet, all_keys }
import ./segments { Segment }

pub type Replica {
  pub readonly cursor: Cursor,        // How much of the log has been applied.
  pub readonly inventory: Inventory,  // Only its rows outside `pending` mean anything.
  pub readonly pending: KeySet,       // The keys that no chunk covers.
}

// Each covered key has the row that the source had at the replica's position, or none if it had
// none.
pub spec fn Replica.agrees_with(self, log: [Entry]) -> Bool {
  every key: AssetKey {
    if not @pending.has(key) {
      @inventory.rows.get(key) == source_row(log, @cursor.position, key)
    }
  }
}

pub fn Replica.new() -> Replica {
  claim every key: AssetKey { result.pending.has(key) }
  claim every log: List<Entry> { result.agrees_with(log) }

  Replica { cursor: Cursor {}, inventory: Inventory.new(), pending: KeySet.full() }
}

// Whether the copy has a place in the log to go on from. At position 0 it has no rows, and so needs
// none of the log before its next marker. This doesn't say whether a chunk has been sealed: a piece
// of a long backlog can come before the first, and settling a dispute can take a copy back to 0.
pub fn Replica.has_begun(self) -> Bool { @cursor.position > 0 }

// A copy never goes back in the log, and only skips ahead while it has no rows to go stale.
pub fn Replica.can_follow(self, span: Span) -> Bool {
  claim if result { @cursor.position <= span.from.position <= span.to.position }
  claim if span.from == @cursor and span.from.position <= span.to.position { result }

  has_no_rows = not @has_begun() or @pending.ranges == [all_keys]
  starts_right = span.from == @cursor or (span.from.position > @cursor.position and has_no_rows)
  starts_right and span.from.position <= span.to.position
}

pub fn Replica.is_ready(self) -> Bool {
  claim result == every key: AssetKey { not @pending.has(key) }
  claim every log: List<Entry> {
    if result and @agrees_with(log) {
      every key: AssetKey {
        @inventory.rows.get(key) == source_row(log, @cursor.position, key)
      }
    }
  }

  @pending.is_empty()
}

pub fn Replica.forget_rows(edit self) {
  claim every key: AssetKey { @pending.has(key) }

  @inventory = Inventory.new()
  @pending = KeySet.full()
}

pub fn Replica.apply(edit self, segment: Segment) {
  claim @cursor == segment.span.to
  claim every log: List<Entry> {
    if (old self).agrees_with(log) and segment.is_true_to(log) { @agrees_with(log) }
  }

  // Only a chunk covers a key, and it stays covered while the segments follow on.
  claim every key: AssetKey {
    @pending.has(key) == match segment.news {
      :copied(chunk) | :compacted(chunk, _) if chunk.range.has(key) => false
      :suspect(range) if range.has(key) => true
      else => (old @pending).has(key) or segment.span.from != old @cursor
    }
  }

  // Following the log is the case of a read that was made at the very start of the span.
  spec span = segment.span
  prove every log: List<Entry> {
    every key: AssetKey {
      if span.is_part_of(log) {
        row_after(source_row(log, span.from.position, key), key, span.entries)
          == source_row(log, span.to.position, key)
      }
    }
  } by {
    // Weaving rests on this lemma too.
    if span.is_part_of(log) {
      replay_catches_up(log, span.from.position, span.from.position, span.to.position, key)
    }
  }

  // A part of the log that was skipped could have changed any row.
  if segment.span.from != @cursor { @forget_rows() }

  @inventory.apply(segment.span.entries)
  @cursor = segment.span.to
  match segment.news {
    :nothing => {}
    :suspect(range) => @pending.add(range)
    :copied(chunk) | :compacted(chunk, _) => {
      @inventory.replace(chunk)
      @pending.remove(chunk.range)
    }
  }
}

// The harm that must never happen, in terms of the log alone. Whatever the chunks read, a covered
// key shows its latest change, so an update isn't overridden and a deleted row isn't revived. And a
// key that the log never named has no row.
pub proof fn latest_change_stands(replica: Replica, log: [Entry], key: AssetKey, at: Int) {
  require replica.agrees_with(log), not replica.pending.has(key)
  require -1 <= at < replica.cursor.position <= log.size
  require every later in at + 1..replica.cursor.position { log[later].key() != key }
  claim if at >= 0 and log[at] is :put(changed, item) and changed == key {
    replica.inventory.rows.get(key) == item
  }

  claim if at == -1 or log[at] == :delete(key) { replica.inventory.rows.get(key) is none }

  other_entries_change_nothing(log, at + 1, replica.cursor.position, key)
}
