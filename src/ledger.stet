// The account of a copy's segments, taken in order of number: which are believed, which are lost,
// and what those that are believed add up to. It touches no files.
import io
import ./copy_ids { Identity }
import ./entries { Cursor, Entry, Span, source_row }
import ./keys { AssetKey, KeyRange, all_keys }
import ./pacing { ChunkSize }
import ./replica { Replica }
import ./segments { Replaced, Segment }

pub type Ledger {
  // What the next segment is judged by, along with the replica's cursor.
  pub readonly identity: Identity,
  pub readonly last_number: Size = 0,
  last_ending: Ending? = none,  // Of the latest file, if it's sound, even if it was set aside.
  // Where a compacted segment ended that's at odds with the one before it, until one is believed
  // again. Only the source can tell which of the two has its history.
  pub readonly disputed_end: Cursor? = none,

  // The latest segment that was lost, or replaced by a compacted one. Just those after it count.
  pub readonly last_discounted: Size = 0,
  pub readonly believed: ProofOnly<List<Segment>> = proof_only([]),
  pub readonly replica: Replica = Replica.new(),
  pub readonly chunk_size: ChunkSize? = none,  // What the latest chunk chose for the next.

  // What has gone wrong since the latest compacted segment.
  pub readonly losses: List<Loss> = [],
  pub readonly read_error: io.Error? = none,  // From the first file that couldn't be read.
}
  // If the copy has a saved id, no segment counts without it.
  claim if @identity.saved is not none {
    @identity.current == @identity.saved
      and every segment in @believed { segment.copy_id == @identity.saved }
  }
  // The segments that count are just those since the latest loss or compaction, with no number
  // passed over.
  claim @believed.size == @last_number - @last_discounted
  claim if @losses.last() is some(loss) { @last_discounted == loss.last }
  // So a loss uncovers all that came before it: only one of their chunks can cover a key.
  claim every key: AssetKey {
    @replica.pending.has(key) or any segment in @believed { segment.covers(key) }
  }
  claim every log: List<Entry> {
    if every segment in @believed { segment.is_true_to(log) } { @replica.agrees_with(log) }
  }
  claim if @believed.last() is some(segment) { @replica.cursor == segment.span.to }

pub fn Ledger.new(saved_id: Int?) -> Ledger { Ledger { identity: Identity.new(saved_id) } }

data Ending { copy_id: Int?, cursor: Cursor }

fn ending_of(segment: Segment) -> Ending {
  Ending { copy_id: segment.copy_id, cursor: segment.span.to }
}

// What "ready" has to mean. A chunk that counts covers every key in the range, and if the segments
// that count are true of a log, those rows are exactly that source's at the replica's position.
pub spec fn Ledger.is_exact_in(self, range: KeyRange) -> Bool {
  every key: AssetKey {
    if range.has(key) {
      not @replica.pending.has(key)
        and (any segment in @believed { segment.covers(key) })
        and every log: List<Entry> {
          if every segment in @believed { segment.is_true_to(log) } {
            @replica.inventory.rows.get(key) == source_row(log, @replica.cursor.position, key)
          }
        }
    }
  }
}

pub table Fault | words: Str {
  missing       | "missing"
  damaged       | "damaged"
  foreign       | "from another copy"
  out_of_order  | "out of order"
}

// A run of segments that can't be believed. Both ends are included.
pub data Loss { first: Size, last: Size, fault: Fault }

pub fn Loss.sentence(self) -> Text {
  which = if @first == @last { "segment {@first} is" } else { "segments {@first} to {@last} are" }
  "{which} {@fault.words}, so only later chunks count"
}

// What's made of a sound segment. One that's disputed is reported as out of order.
type Verdict = believed | foreign | out_of_order | disputed

// All that decides whether a sound segment is believed, if it has the next number.
fn Ledger.judge(self, segment: Segment) -> Verdict {
  claim (result is not :foreign)
    == (@identity.current is none
      or @identity.current == segment.copy_id
      or @identity.is_corrected_by(segment, @replica.cursor))
  claim if segment.news is :compacted(_, replaced) {
    if result is :believed { replaced.last_number == @last_number }
  } else {
    result is :foreign or (result is :believed) == @admits(segment.span)
  }

  // Cursors alone can't tell, since a loss leaves nothing for the next segment to follow on from.
  origin = @identity.origin_of(segment, @replica.cursor)
  if origin is :foreign { return :foreign }

  by_span: Verdict = if @admits(segment.span) { :believed } else { :out_of_order }
  :compacted(_, replaced) = segment.news else return by_span

  // A compacted segment goes by its number and the segment just before it, since what's left of the
  // others could be anything. But with no id to go by, only its span shows whose it is.
  if replaced.last_number != @last_number { return :out_of_order }
  if @ends_apart_from(segment) { return :disputed }
  if origin is :own { :believed } else { by_span }
}

// A compaction never moves the copy, so its segment should end just where the latest one does.
fn Ledger.ends_apart_from(self, compacted: Segment) -> Bool {
  @last_ending is some(before)
    and before.copy_id == compacted.copy_id
    and before.cursor != compacted.span.to
}

// Whether the next segment may have that span. Nothing may skip ahead during a dispute, or the
// segments that came with the compacted one would be believed. The copy then either goes on from
// where it is, or starts again.
pub fn Ledger.admits(self, span: Span) -> Bool {
  if span.from != @replica.cursor and @disputed_end is not none and @replica.has_begun() {
    return span.from == Cursor {} and span.to == Cursor {}
  }

  @replica.can_follow(span)
}

// Believes the next segment or sets it aside. It's none if its seal was broken.
pub fn Ledger.take_in(edit self, unsealed: Segment?) {
  claim @last_number == old @last_number + 1
  claim if unsealed is some(segment) and (old self).judge(segment) is :believed {
    @identity.current == segment.copy_id
      and if segment.news is :compacted(..) {
        identical(@believed, [segment]) and @losses.is_empty()
      } else {
        identical(@believed, old @believed + [segment])
      }
  } else {
    @believed.size == 0
      and @identity.current == old @identity.current
      and @losses.size == old @losses.size + 1
  }

  // Whatever came before a compacted segment that's believed, the copy is then just what that
  // holds.
  claim if unsealed is some(segment) and segment.news is :compacted(chunk, _) {
    if chunk.range == all_keys and @believed.size > 0 {
      @is_summed_up_by(segment) and @read_error is none
    }
  }

  // Two histories are never joined: it's set aside if the segment just before it is a sound one of
  // the same copy, and ends anywhere else.
  claim if unsealed is some(segment) and segment.news is :compacted(..) {
    if old @last_ending is some(before)
        and before.copy_id == segment.copy_id
        and before.cursor != segment.span.to {
      @believed.size == 0 and every key: AssetKey { @replica.pending.has(key) }
    }
  }

  claim @last_ending
    == if unsealed is some(segment) {
      some(Ending { copy_id: segment.copy_id, cursor: segment.span.to })
    } else {
      none
    }

  // With a saved id, nothing else that came before can keep it from being believed.
  claim if unsealed is some(segment) and segment.news is :compacted(_, replaced) {
    if @identity.saved is not none
        and segment.copy_id == @identity.saved
        and replaced.last_number == old @last_number
        and not (old self).ends_apart_from(segment) {
      identical(@believed, [segment])
    }
  }

  // Whatever the file holds, it doesn't take the copy back to an earlier position, unless it
  // replaces the segments that gave that position, or settles a dispute by starting again.
  claim @replica.cursor.position >= old @replica.cursor.position
    or (old @disputed_end is not none and @replica.cursor == Cursor {})
    or (unsealed?.news is some(:compacted(_, replaced))
      and replaced.last_number == old @last_number)

  segment = unsealed else return @lose_through(@last_number + 1, :damaged)
  match @judge(segment) {
    :believed => @believe(segment)
    :foreign => @set_aside(segment, :foreign)
    :out_of_order => @set_aside(segment, :out_of_order)
    :disputed => {
      @disputed_end = segment.span.to
      @set_aside(segment, :out_of_order)
    }
  }
}

// Counts the next segment. Only one that this run has just sealed may come here unjudged.
pub fn Ledger.believe(edit self, segment: Segment) {
  proved require @identity.origin_of(segment, @replica.cursor) is not :foreign

  if segment.news is :compacted(..) {
    @last_discounted = @last_number
    @believed = proof_only([])
    @replica = Replica.new()
    @chunk_size = none
    @losses = []
    @read_error = none
  }

  @identity.learn_from(segment)
  @last_number += 1
  @last_ending = ending_of(segment)
  @disputed_end = none
  @believed = proof_only(@believed + [segment])
  @replica.apply(segment)
  @chunk_size = segment.next_chunk_size else @chunk_size
}

fn Ledger.set_aside(edit self, stray: Segment, fault: Fault) {
  @identity.note_stray(stray)
  @lose_through(@last_number + 1, fault)
  @last_ending = ending_of(stray)
}

// It isn't a failure yet, since a later segment may have replaced this one.
pub fn Ledger.lose_unreadable(edit self, e: io.Error) {
  @lose_through(@last_number + 1, :damaged)
  if @read_error is none { @read_error = e }
}

// A lost segment could have changed any row, so only the chunks that come after it count.
pub fn Ledger.lose_through(edit self, number: Size, fault: Fault) {
  claim @last_number == number and @last_ending is none
  claim every key: AssetKey { @replica.pending.has(key) }

  @losses.push(Loss { first: @last_number + 1, last: number, fault })
  @last_number = number
  @last_ending = none
  @last_discounted = number
  @believed = proof_only([])
  @replica.forget_rows()
}

// The compacted segment that could replace all of those so far.
pub fn Ledger.as_one_segment(self) -> Segment {
  replaced = Replaced { last_number: @last_number, stray_ends: @identity.stray_ends }
  Segment {
    span: Span { from: @replica.cursor, to: @replica.cursor, entries: [] },
    news: :compacted(@replica.inventory.read_range(all_keys), replaced),
    next_chunk_size: @chunk_size,
  }
}

// Both are ready, with the same rows, at the same place in the log, and would copy on alike.
pub spec fn Ledger.holds_same_as(self, other: Ledger) -> Bool {
  @replica.cursor == other.replica.cursor
    and @chunk_size == other.chunk_size
    and every key: AssetKey {
      not @replica.pending.has(key)
        and not other.replica.pending.has(key)
        and @replica.inventory.rows.get(key) == other.replica.inventory.rows.get(key)
    }
}

// The copy is ready, and the segment is a compacted one that has its rows, cursor and chunk size.
pub spec fn Ledger.is_summed_up_by(self, segment: Segment) -> Bool {
  segment.news is :compacted(chunk, _)
    and chunk.range == all_keys
    and segment.span.to == @replica.cursor
    and segment.next_chunk_size == @chunk_size
    and every key: AssetKey {
      not @replica.pending.has(key) and chunk.rows.get(key) == @replica.inventory.rows.get(key)
    }
}
