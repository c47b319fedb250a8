// A table of rows in key order. The source and the copy each have one.
import sorted { SortedMap }
import ./chunks { Chunk }
import ./entries { Entry, Item, replay_catches_up, row_after, source_row }
import ./keys { AssetKey, KeyRange }

pub type Inventory { pub readonly rows: SortedMap<AssetKey, Item> }
  claim @rows.is_valid()

// Some of a table's rows, which are borrowed from it.
pub type Rows = sorted.Iter<AssetKey, Item>

// It has exactly the rows that the source had when its log was `position` entries long.
pub spec fn Inventory.is_source_at(self, log: [Entry], position: Int) -> Bool {
  0 <= position <= log.size
    and every key: AssetKey { @rows.get(key) == source_row(log, position, key) }
}

pub fn Inventory.new() -> Inventory {
  claim every key: AssetKey { result.rows.get(key) is none }

  Inventory { rows: SortedMap.new() }
}

pub fn Inventory.apply(edit self, entries: [Entry]) {
  claim every key: AssetKey {
    @rows.get(key) == row_after((old @rows).get(key), key, entries)
  }

  claim every log: List<Entry> {
    every from in 0..=log.size - entries.size {
      if (old self).is_source_at(log, from) and entries == log[from..from + entries.size] {
        @is_source_at(log, from + entries.size)
      }
    }
  }

  prove every log: List<Entry> {
    every from in 0..=log.size - entries.size {
      every key: AssetKey {
        row_after(source_row(log, from, key), key, log[from..from + entries.size])
          == source_row(log, from + entries.size, key)
      }
    }
  } by {
    // This is the case of a read that was made at the very start of the entries.
    replay_catches_up(log, from, from, from + entries.size, key)
  }

  if entries.filter_map(entry => entry.key()).is_sorted() {
    @apply_each(entries)
  } else {
    @apply_latest(entries)
  }
}

fn Inventory.apply_each(edit self, entries: [Entry]) {
  claim every key: AssetKey {
    @rows.get(key) == row_after((old @rows).get(key), key, entries)
  }

  for entry in entries { @apply_one(entry) }
}

// Applies just each key's latest change, in key order. That's about twice as fast for a long run of
// scattered changes, and a capture has to apply those faster than they're made.
fn Inventory.apply_latest(edit self, entries: [Entry]) {
  claim every key: AssetKey {
    @rows.get(key) == row_after((old @rows).get(key), key, entries)
  }

  spec before = @rows
  var latest = Map<AssetKey, Size>()
  for at, entry in entries {
    invariant every key: AssetKey {
      if latest.get(key) is some(place) {
        place < at
          and entries[place].key() == key
          and row_after(before.get(key), key, entries[..at]) == entries[place].row()
      } else {
        row_after(before.get(key), key, entries[..at]) == before.get(key)
      }
    }

    if entry.key() is some(key) { latest[key] = at }
  }

  var changed = latest.keys()
  changed.sort_by_int(key => key)
  for done, next in changed {
    invariant @rows.is_valid()
    invariant every key: AssetKey {
      @rows.get(key)
        == if changed[..done].has(key) {
          row_after(before.get(key), key, entries)
        } else {
          before.get(key)
        }
    }

    @apply_one(entries[latest[next]])
  }
}

fn Inventory.apply_one(edit self, entry: Entry) {
  claim every key: AssetKey {
    @rows.get(key) == if entry.key() == key { entry.row() } else { (old @rows).get(key) }
  }

  match entry {
    :put(key, item) => _ = @rows.put(key, item)
    :delete(key) => _ = @rows.remove(key)
    :low_marker | :high_marker => {}
  }
}

// Afterward, the chunk's range has the chunk's rows and no others.
pub fn Inventory.replace(edit self, chunk: Chunk) {
  claim every key: AssetKey {
    @rows.get(key) == if chunk.range.has(key) { chunk.rows.get(key) } else { (old @rows).get(key) }
  }

  spec before = @rows
  @clear(chunk.range)
  for key, item in chunk.rows {
    invariant @rows.is_valid()
    invariant every other: AssetKey {
      @rows.get(other)
        == if not chunk.range.has(other) {
          before.get(other)
        } else if _rest.has(other) {
          none
        } else {
          chunk.rows.get(other)
        }
    }

    if chunk.range.has(key) { _ = @rows.put(key, item) }
  }
}

fn Inventory.clear(edit self, range: KeyRange) {
  claim every key: AssetKey {
    identical(@rows.get(key), if range.has(key) { none } else { (old @rows).get(key) })
  }

  spec before = @rows
  @rows.remove_range(range.first, range.last)  // This leaves the last key.
  prove every row in @rows.entries() {
    not (range.first <= row.key < range.last) and identical(before.get(row.key), some(row.value))
  }

  prove every row in before.entries() {
    range.first <= row.key < range.last or identical(@rows.get(row.key), some(row.value))
  }

  _ = @rows.remove(range.last)
}

// `rows` has each of its rows in the range, once and in key order, and no others.
pub spec fn Inventory.is_listed_by(self, rows: Rows, range: KeyRange) -> Bool {
  listed = rows.entries()
  not rows.is_reversed()
    and sorted.is_ascending(listed)
    and (every row in listed { range.has(row.key) and @rows.get(row.key) == row.value })
    and every key: AssetKey {
      if range.has(key) and @rows.has(key) {
        any row in listed { row.key == key }
      }
    }
}

pub fn Inventory.rows_in(self, range: KeyRange) -> Rows {
  claim result.is_valid() and @is_listed_by(result, range)

  @rows.iter().at_least(range.first).at_most(range.last)
}

// Reads as much of the range, from its start, as holds no more than `max_rows`.
pub fn Inventory.read_chunk(self, wanted: KeyRange, max_rows: Int) -> Chunk {
  require max_rows >= 1
  claim result.range.first == wanted.first
  claim every key: AssetKey {
    if result.range.has(key) { result.rows.get(key) == @rows.get(key) }
  }

  left_out = @rows_in(wanted).get(max_rows)
  last = if left_out is some(row) { row.key - 1 } else { wanted.last }
  @read_range(KeyRange { first: wanted.first, last })
}

pub fn Inventory.read_range(self, range: KeyRange) -> Chunk {
  claim result.range == range
  claim every key: AssetKey {
    if range.has(key) { identical(result.rows.get(key), @rows.get(key)) }
  }

  var rows = Map<AssetKey, Item>()
  for row in @rows_in(range) {
    invariant every left in _rest.entries() { identical(@rows.get(left.key), some(left.value)) }
    invariant every key: AssetKey {
      if range.has(key) {
        identical(rows.get(key), @rows.get(key)) or _rest.entries().any(left => left.key == key)
      }
    }

    rows[row.key] = row.value
  }

  Chunk { range, rows }
}

// The keys, in order, that have different rows in the two tables, or a row in just one.
pub fn Inventory.keys_that_differ(self, other: Inventory) -> List<AssetKey> {
  claim every key: AssetKey { result.has(key) == (@rows.get(key) != other.rows.get(key)) }

  changed =
    @rows.iter().filter_map((key, item) => if other.rows.get(key) != item { key } else { none })
  missing = other.rows.keys().filter(key => not @rows.has(key))
  prove every row in other.rows.entries() { identical(other.rows.get(row.key), some(row.value)) }
  prove every key in changed { @rows.get(key) != other.rows.get(key) }
  prove every row in @rows.entries() {
    other.rows.get(row.key) == row.value or changed.has(row.key)
  }

  (changed + missing).sorted()
}
