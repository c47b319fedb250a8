// With so few keys to choose from, ranges often touch and overlap.
type Few = Int where 0 <= it <= 8
type Step = add(Few, Few) | remove(Few, Few)

// Spreads the nine choices over both ends of the key space.
fn key_of(choice: Few) -> AssetKey {
  if choice <= 5 { choice } else { highest_key - (8 - choice) }
}

fn range_of(a: Few, b: Few) -> KeyRange {
  KeyRange { first: key_of(min(a, b)), last: key_of(max(a, b)) }
}

test "a set of keys agrees with a flag for each key, and its ranges stay in order" (
  steps: List<Step>,
) {
  var set = KeySet.full(), flags = [true; 9]
  for step in steps {
    match step {
      :add(a, b) => set.add(range_of(a, b))
      :remove(a, b) => set.remove(range_of(a, b))
    }

    (:add(a, b) | :remove(a, b)) = step
    for choice in min(a, b)..=max(a, b) { flags[choice] = step is :add(_, _) }
    for choice in 0..9 { expect set.has(key_of(choice)) == flags[choice] }
    for i in 1..set.ranges.size { expect set.ranges[i - 1].last < set.ranges[i].first }
  }
}

test "a set isn't empty while it has even the highest key" {
  var set = KeySet.full()
  set.remove(KeyRange { first: 0, last: highest_key - 1 })
  expect not set.is_empty()
  set.remove(KeyRange { first: highest_key, last: highest_key })
  expect set.is_empty()
}

expect "{KeyRange { first: 2, last: 5 }} {all_keys}" == "2..5 0..end"
expect KeyRange.read("7") == KeyRange { first: 7, last: 7 }

expect KeyRange.read(each("", "5..2", "-1..2", "1..", "..1", "1..2..3", "9223372036854775808"))
  is none

test "a range reads back from its text" (range: KeyRange) {
  expect KeyRange.read("{range}") == range
}
