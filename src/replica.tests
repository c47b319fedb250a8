import ./entries { Item }
import ./keys { KeyRange }
import ./weaving { Weave }

// With so few keys, changes often collide with chunks.
type Few = Int where 0 <= it <= 5
type Change = put(Few) | delete(Few)

// A chunk's step has the changes that come before its low marker, its read and its high marker.
type Step =
  | chunk(extra_rows: Few, List<Change>, List<Change>, List<Change>)
  | follow(List<Change>)
  | suspect(Few, Few)
  | skip(Change)

// A source in memory. `slots` is the model: a row for each key, which shares no code with the copy.
type World {
  log: List<Entry> = [],
  live: Inventory = Inventory.new(),
  slots: List<Item?> = List.filled(6, none),
}

fn World.make(edit self, changes: [Change]) {
  for change in changes {
    item = Item { name: "pump", location: "ICU", status: "version {@log.size}" }
    (:put(key) | :delete(key)) = change
    entry: Entry = if change is :put(_) { :put(key, item) } else { :delete(key) }
    @slots[key] = if change is :put(_) { item } else { none }
    @live.apply([entry])
    @log.push(entry)
  }
}

fn World.span_since(self, position: Size) -> Span {
  Span { from: Cursor { position }, to: Cursor { position: @log.size }, entries: @log[position..] }
}

fn World.take_step(edit self, edit replica: Replica, step: Step) {
  start = replica.cursor.position
  match step {
    :chunk(extra_rows, before_low, before_read, after_read) => {
      wanted = replica.pending.ranges.first() else all_keys
      @make(before_low)
      @log.push(:low_marker)
      low = @log.size
      @make(before_read)
      chunk = @live.read_chunk(wanted, extra_rows + 1)
      @make(after_read)
      @log.push(:high_marker)
      var weave = Weave.new(chunk, low)
      weave.add(@span_since(start))
      replica.apply(weave.finish(@span_since(start)))
    }
    :follow(changes) => {
      @make(changes)
      replica.apply(Segment { span: @span_since(start), news: :nothing })
    }
    :suspect(a, b) => {
      range = KeyRange { first: min(a, b), last: max(a, b) }
      replica.apply(Segment { span: @span_since(start), news: :suspect(range) })
      expect not replica.is_ready()
    }
    :skip(change) => {
      @make([change])
      replica.apply(Segment { span: @span_since(@log.size), news: :nothing })
      expect replica.pending.ranges == [all_keys]
    }
  }
}

test "covered keys always match the source, and a copy always gets ready" (steps: List<Step>) {
  var world = World {}, replica = Replica.new()

  // At worst, each of the six keys needs a chunk, and the keys above them need one more.
  for step in steps + List.filled(7, Step.chunk(0, [], [], [])) {
    world.take_step(edit replica, step)
    for key, row in world.slots {
      expect replica.pending.has(key) or replica.inventory.rows.get(key) == row
    }
  }

  expect replica.is_ready()
  expect replica.inventory.rows.values() == world.slots.filter_map(row => row)
}

test "a copy isn't ready until a chunk reaches the highest key" {
  var world = World {}, replica = Replica.new()
  world.take_step(edit replica, :chunk(0, [:put(1), :put(4)], [], []))
  expect not replica.is_ready() and replica.pending.ranges == [KeyRange { ..all_keys, first: 4 }]
  world.take_step(edit replica, :chunk(0, [], [], [:delete(4)]))
  expect replica.is_ready() and replica.inventory.rows.keys() == [1]
}
