// Keys, which are the inventory's asset numbers, and ranges and sets of them.
import bytes { Bytes }

pub type AssetKey = Int where 0 <= it, "must be 0 or more"

pub const highest_key: AssetKey = Int.max_value()

// Both ends are included.
pub data KeyRange { first: AssetKey, last: AssetKey } where first <= last

pub const all_keys = KeyRange { first: 0, last: highest_key }

pub fn KeyRange.has(self, key: AssetKey) -> Bool { @first <= key <= @last }

pub KeyRange is Bytes

pub KeyRange is Shown, FromText {
  fn text(self) -> Text {
    if @last == highest_key { "{@first}..end" } else { "{@first}..{@last}" }
  }

  fn read(text: Str) -> KeyRange? {
    (start, end) = text.cut_text("..")
    first = try parse_key(start)
    last = if end is some(digits) { try parse_key(digits) } else { first }
    if first <= last { KeyRange { first, last } } else { none }
  }
}

fn parse_key(text: Str) -> AssetKey? {
  if text == "end" { highest_key } else { AssetKey.of(try text.parse_digits(10)) }
}

// The ranges are in order, and don't overlap.
pub type KeySet { pub readonly ranges: List<KeyRange> }

pub KeySet is Shown {
  fn text(self) -> Text { @ranges.map(range => "{range}").join(", ") }
}

pub fn KeySet.full() -> KeySet {
  claim every key: AssetKey { result.has(key) }

  KeySet { ranges: [all_keys] }
}

pub fn KeySet.has(self, key: AssetKey) -> Bool { @ranges.any(range => range.has(key)) }

pub fn KeySet.is_empty(self) -> Bool {
  claim result == every key: AssetKey { not @has(key) }

  @ranges.is_empty()
}

pub fn KeySet.inside(self, bounds: KeyRange) -> KeySet {
  claim every key: AssetKey { result.has(key) == (@has(key) and bounds.has(key)) }

  var kept = List<KeyRange>()
  for range in @ranges {
    (first, last) = (max(range.first, bounds.first), min(range.last, bounds.last))
    if first <= last { kept.push(KeyRange { first, last }) }
  }

  KeySet { ranges: kept }
}

pub fn KeySet.remove(edit self, gone: KeyRange) {
  claim every key: AssetKey { @has(key) == ((old self).has(key) and not gone.has(key)) }

  var kept = List<KeyRange>()
  for range in @ranges {
    if range.first < gone.first {
      kept.push(KeyRange { first: range.first, last: min(range.last, gone.first - 1) })
    }

    if gone.last < range.last {
      kept.push(KeyRange { first: max(range.first, gone.last + 1), last: range.last })
    }
  }

  @ranges = kept
}

pub fn KeySet.add(edit self, added: KeyRange) {
  claim every key: AssetKey { @has(key) == ((old self).has(key) or added.has(key)) }

  @remove(added)
  @ranges.push(added)
  @ranges.sort_by(range => range.first)
}
