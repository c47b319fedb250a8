// A copy on disk, which is its id and a numbered file for each segment. There's no other state, so
// sealing a segment is also what saves a run's progress.
import bytes
import error
import io
import ./copy_ids
import ./entries { Cursor, Entry, Span, source_row }
import ./keys { AssetKey, KeyRange, all_keys }
import ./pacing { ChunkSize }
import ./replica { Replica }
import ./seal
import ./segment_folder { SegmentFile, Walk, highest_listed_number, number_of, numbers_in }
import ./segments { Replaced, Segment }

pub type SegmentFiles {
  folder: Path,
  id_file: Path,
  saved_id: Int?,                    // What that file held.
  copy_id: Int?,                     // That, or else the first id of a segment that was believed.
  stray_ends: Set<Cursor> = Set(),   // Of the sound segments that were set aside with no saved id.
  locked_folder: io.Stat? = none,    // What `folder` named when the latest turn began.
  seen: Map<Size, io.Stat> = Map(),  // Each segment's file, as it was when it was read or sealed.
  unreadable: Set<Size> = Set(),     // The numbers of the files that couldn't be read.
  last_replaced: Size = 0,           // The number before the latest compacted segment's.
  read_error: io.Error? = none,      // From the first segment since then that couldn't be read.
  last_ending: Ending? = none,       // Of the latest file, if it's sound, even if it was set aside.
  pub readonly last_number: Size = 0,
  pub readonly replica: Replica = Replica.new(),
  pub readonly chunk_size: ChunkSize? = none,  // What the latest chunk chose for the next.
  pub readonly losses: List<Loss> = [],
  // Where a compacted segment ended that's at odds with the one before it, until one is believed
  // again. Only the source can tell which of the two has its history.
  pub readonly disputed_end: Cursor? = none,
  pub readonly believed: ProofOnly<List<Segment>> = proof_only([]),
}
  // If the copy has a saved id, no segment counts without it.
  claim if @saved_id is not none {
    @copy_id == @saved_id and every segment in @believed { segment.copy_id == @saved_id }
  }
  // The segments that count are just those since the latest loss or compaction, with no number
  // passed over.
  claim @believed.size == @last_number - (@losses.last()?.last else @last_replaced)
  // So a loss uncovers all that came before it: only one of their chunks can cover a key.
  claim every key: AssetKey {
    @replica.pending.has(key) or any segment in @believed { segment.covers(key) }
  }
  claim every log: List<Entry> {
    if every segment in @believed { segment.is_true_to(log) } { @replica.agrees_with(log) }
  }
  claim if @believed.last() is some(segment) { @replica.cursor == segment.span.to }

data Ending { copy_id: Int?, cursor: Cursor }

fn ending_of(segment: Segment) -> Ending {
  Ending { copy_id: segment.copy_id, cursor: segment.span.to }
}

// What "ready" has to mean. A chunk that counts covers every key in the range, and if the segments
// that count are true of a log, those rows are exactly that source's at the replica's position.
pub spec fn SegmentFiles.is_exact_in(self, range: KeyRange) -> Bool {
  every key: AssetKey {
    if range.has(key) {
      not @replica.pending.has(key)
        and (any segment in @believed { segment.covers(key) })
        and every log: List<Entry> {
          if every segment in @believed { segment.is_true_to(log) } {
            @replica.inventory.rows.get(key) == source_row(log, @replica.cursor.position, key)
          }
        }
    }
  }
}

pub table Fault | words: Str {
  missing       | "missing"
  damaged       | "damaged"
  foreign       | "from another copy"
  out_of_order  | "out of order"
}

// A run of segments that can't be believed. Both ends are included.
pub data Loss { first: Size, last: Size, fault: Fault }

pub fn Loss.sentence(self) -> Text {
  which = if @first == @last { "segment {@first} is" } else { "segments {@first} to {@last} are" }
  "{which} {@fault.words}, so only later chunks count"
}

// Does nothing to a copy that exists.
pub fn create(copy_folder: Path) {
  if not io.exists("{copy_folder}/segments") {
    io.make_folders(copy_folder)
    copy_ids.choose("{copy_folder}/copy.id")
  }

  io.make_folders("{copy_folder}/segments")
}

// This needs no lock, since a segment appears whole, and then never changes. If a compaction
// removes one before it has been read, this starts again.
pub fn open(copy_folder: Path) -> SegmentFiles {
  folder: Path = "{copy_folder}/segments"
  if not io.exists(folder) { fail error.other("{copy_folder} isn't a copy") }
  read_all(folder, "{copy_folder}/copy.id")
}

fn read_all(folder: Path, id_file: Path) -> SegmentFiles {
  saved_id = copy_ids.read(id_file)
  unread = SegmentFiles { folder, id_file, saved_id, copy_id: saved_id }
  var files = unread, walk = Walk.new(folder)
  while walk.next() is some(file) { files.take_file(file) }
  if walk.was_overtaken() {
    files = unread
    for file in segment_folder.fetch_all(folder) { files.take_file(file) }
  }

  if files.read_error is some(e) { fail e }
  files.sync_names()
  files
}

// Keeps other writers out until the result is dropped, and catches up with all that has happened to
// the files since this run's last turn.
pub fn SegmentFiles.take_turn(edit self) -> io.Lock {
  @locked_folder = io.stat(@folder)
  lock = wait_for_lock(@folder)
  while @read_error is none and segment_folder.fetch(@folder, @last_number + 1) is some(file) {
    @take_file(file)
  }

  @sync_names()
  _ = @reread_if_changed()
  lock
}

fn wait_for_lock(folder: Path) -> io.Lock {
  loop {
    return io.lock("{folder}/", wait: 10s) catch io.Error { reason: :busy, .. } {
      Log.line("waiting for another run that is writing this copy")
      continue
    }
  }
}

// A lock doesn't cover a new folder that has taken the old one's name.
fn SegmentFiles.check_still_locked(self) {
  folders = (@locked_folder, io.stat(@folder))
  if folders is (some(locked), some(now)) and now.is_same_file(locked) { return }
  fail error.other("{@folder} was removed or replaced while this run was writing it")
}

// Call this during a turn.
pub fn SegmentFiles.append(edit self, take segment: Segment) {
  require @can_follow(segment.span)

  claim before SegmentFiles.seal_next(_, next) { identical(next, segment) }
  claim if succeeds {
    @last_number == old @last_number + 1 and @replica.cursor == segment.span.to
  }

  claim if succeeds and segment.news is :nothing and segment.span.from == old @replica.cursor {
    identical(@replica.pending, old @replica.pending)
  }

  @seal_next(segment)
}

fn SegmentFiles.seal_next(edit self, take segment: Segment) {
  // The next file gets this very segment, and it only counts once that has been saved.
  claim before io.save_new(path, sealed, _) {
    path == (old self).path_of(old @last_number + 1) and any seal_up(stamped) returned closed {
      closed == sealed and identical(stamped, Segment { ..segment, copy_id: stamped.copy_id })
    }
  }

  claim before SegmentFiles.absorb(_, stamped) {
    io.save_new returned _ and any seal_up(closed) returned _ { identical(closed, stamped) }
  }

  @check_still_locked()
  segment.copy_id = @copy_id else Random.below(Int.max_value())
  io.save_new(@path_of(@last_number + 1), seal_up(segment))
  @absorb(segment)
  @seen[@last_number] = io.open(@path_of(@last_number)).stat()
}

// Replaces all of the segments with one, and returns how many it removed. Call it during a turn.
pub fn SegmentFiles.compact(edit self) -> Size {
  require @replica.is_ready()

  // Even if it fails, the copy is as it was, for this run and for a reader of the new segment.
  claim @holds_same_as(old self)
  claim before SegmentFiles.seal_next(_, segment) { (old self).is_summed_up_by(segment) }
  claim if succeeds { @losses.is_empty() and @last_number == old @last_number + 1 }

  // The new segment is as true of the source as those that it replaces.
  claim before SegmentFiles.seal_next(_, segment) {
    every log: List<Entry> {
      if every earlier in old @believed { earlier.is_true_to(log) } { segment.is_true_to(log) }
    }
  }

  // Only earlier segments are removed, and only once the new one has been saved and read back.
  claim before SegmentFiles.remove_replaced(_, number) {
    number <= old @last_number
      and io.save_new returned _
      and last SegmentFiles.is_sealed(_, checked) returned true
      and checked == old @last_number + 1
  }

  // Once those before it are gone, only a listing can lead to the new segment.
  if @last_number >= highest_listed_number {
    fail error.other("the copy's segment numbers are too high to compact, so start a new copy")
  }

  numbers = @numbers_on_disk().filter(number => number <= @last_number)
  @seal_next(@as_one_segment())
  if not @is_sealed(@last_number) { fail error.other("{@path_of(@last_number)} is damaged") }

  // Readers rely on the lowest numbers going first.
  for number in numbers { @remove_replaced(number) }
  io.sync(@folder)
  numbers.size
}

// Both are ready, with the same rows, at the same place in the log, and would copy on alike.
spec fn SegmentFiles.holds_same_as(self, other: SegmentFiles) -> Bool {
  @replica.cursor == other.replica.cursor
    and @chunk_size == other.chunk_size
    and every key: AssetKey {
      not @replica.pending.has(key)
        and not other.replica.pending.has(key)
        and @replica.inventory.rows.get(key) == other.replica.inventory.rows.get(key)
    }
}

// The copy is ready, and the segment is a compacted one that has its rows, cursor and chunk size.
spec fn SegmentFiles.is_summed_up_by(self, segment: Segment) -> Bool {
  segment.news is :compacted(chunk, _)
    and chunk.range == all_keys
    and segment.span.to == @replica.cursor
    and segment.next_chunk_size == @chunk_size
    and every key: AssetKey {
      not @replica.pending.has(key) and chunk.rows.get(key) == @replica.inventory.rows.get(key)
    }
}

fn SegmentFiles.as_one_segment(self) -> Segment {
  replaced = Replaced { last_number: @last_number, stray_ends: @stray_ends }
  Segment {
    span: Span { from: @replica.cursor, to: @replica.cursor, entries: [] },
    news: :compacted(@replica.inventory.read_range(all_keys), replaced),
    next_chunk_size: @chunk_size,
  }
}

fn SegmentFiles.remove_replaced(edit self, number: Size) {
  claim before io.remove(path, _) { path == (old self).path_of(number) }
  claim never uses files except [files.read, io.remove]

  // A restore takes no turn, and may have taken the compacted segment away.
  if @stat_of(@last_number) != @seen[@last_number] {
    fail error.other("{@path_of(@last_number)} changed while this run was compacting")
  }

  io.remove(@path_of(number), durable: false)
  _ = @seen.swap_remove(number)
}

// The number of every segment's file, in order, whether it's believed, lost or replaced.
pub fn SegmentFiles.numbers_on_disk(self) -> List<Size> {
  files = io.list(@folder).filter(entry => entry.stat.kind is not :folder)
  files.filter_map(file => number_of(file.name)).sorted()
}

fn SegmentFiles.is_sealed(self, number: Size) -> Bool {
  sealed = io.read(@path_of(number)) catch io.Error { reason: :missing, .. } { return false }
  seal.open(sealed) is not none
}

// Starts over, and returns true, if a file has been changed, removed or added behind this run's
// back. To stay cheap, it goes by each segment's size, time and identity. Call it during a turn.
pub fn SegmentFiles.reread_if_changed(edit self) -> Bool {
  is_same = @read_error is none
    and numbers_in(@folder).all(number => {
      @seen.has(number) or @unreadable.has(number) or @stat_of(number) is none
    })
    and @seen.all((number, stat) => @stat_of(number) == stat)
    and copy_ids.read(@id_file) == @saved_id
  if not is_same { @reread() }
  not is_same
}

// Like `reread_if_changed`, for damage that leaves a file's size and time alone. A compaction would
// clear that loss before anyone had been told of it.
pub fn SegmentFiles.reread_if_decayed(edit self) -> Bool {
  for number in (@losses.last()?.last else @last_replaced) + 1..=@last_number {
    if not @is_sealed(number) {
      @reread()
      return true
    }
  }

  false
}

fn SegmentFiles.reread(edit self) {
  self = SegmentFiles { ..read_all(@folder, @id_file), locked_folder: @locked_folder }
}

fn SegmentFiles.stat_of(self, number: Size) -> io.Stat? { io.stat(@path_of(number)) }

fn SegmentFiles.absorb(edit self, segment: Segment) {
  proved require not @is_foreign(segment)

  if segment.news is :compacted(_, replaced) {
    @stray_ends.add_all(replaced.stray_ends)
    @last_replaced = @last_number
    @read_error = none
    @replica = Replica.new()
    @chunk_size = none
    @losses = []
    @believed = proof_only([])
  }

  @last_number += 1
  @last_ending = ending_of(segment)
  @disputed_end = none
  @copy_id = segment.copy_id
  @replica.apply(segment)
  @believed = proof_only(@believed + [segment])
  @chunk_size = segment.next_chunk_size else @chunk_size
}

fn SegmentFiles.take_file(edit self, file: SegmentFile) {
  require file.number > @last_number

  // Nothing is believed but what came out of a sound seal.
  claim never uses SegmentFiles.absorb except [SegmentFiles.take_in]
  claim before SegmentFiles.take_in(_, unsealed) {
    last unseal returned segment and identical(segment, unsealed)
  }

  if file.number > @last_number + 1 { @lose_through(file.number - 1, :missing) }
  match file.contents {
    :readable(stat, sealed) => {
      @take_in(unseal(sealed))
      @seen[file.number] = stat
    }
    // It isn't a failure yet, since a later segment may have replaced this one.
    :unreadable(e) => {
      @lose_through(file.number, :damaged)
      if @read_error is none { @read_error = e }
      @unreadable.add(file.number)
    }
  }
}

// A run that failed may have left its last segment's name unsynced, and a power cut mustn't take
// back what this run goes on to report.
fn SegmentFiles.sync_names(self) { io.sync(@folder) }

// Believes the next segment or sets it aside. It's none if its seal was broken.
fn SegmentFiles.take_in(edit self, unsealed: Segment?) {
  claim @last_number == old @last_number + 1
  claim if unsealed is some(segment)
      and (old @copy_id is none
        or old @copy_id == segment.copy_id
        or (old self).is_corrected_by(segment))
      and (old self).comes_next(segment) {
    @copy_id == segment.copy_id
      and if segment.news is :compacted(..) {
        identical(@believed, [segment]) and @losses.is_empty()
      } else {
        identical(@believed, old @believed + [segment])
      }
  } else {
    @believed.size == 0 and @copy_id == old @copy_id and @losses.size == old @losses.size + 1
  }

  // Whatever came before a compacted segment that's believed, the copy is then just what that
  // holds.
  claim if unsealed is some(segment) and segment.news is :compacted(chunk, _) {
    if chunk.range == all_keys and @believed.size > 0 {
      @is_summed_up_by(segment) and @read_error is none
    }
  }

  // Two histories are never joined: it's set aside if the segment just before it is a sound one of
  // the same copy, and ends anywhere else.
  claim if unsealed is some(segment) and segment.news is :compacted(..) {
    if old @last_ending is some(before)
        and before.copy_id == segment.copy_id
        and before.cursor != segment.span.to {
      @believed.size == 0 and every key: AssetKey { @replica.pending.has(key) }
    }
  }

  claim @last_ending
    == if unsealed is some(segment) {
      some(Ending { copy_id: segment.copy_id, cursor: segment.span.to })
    } else {
      none
    }

  // With a saved id, nothing else that came before can keep it from being believed.
  claim if unsealed is some(segment) and segment.news is :compacted(_, replaced) {
    if @saved_id is not none
        and segment.copy_id == @saved_id
        and replaced.last_number == old @last_number
        and not (old self).contradicts(segment) {
      identical(@believed, [segment])
    }
  }

  // Whatever the file holds, it doesn't take the copy back to an earlier position, unless it
  // replaces the segments that gave that position, or settles a dispute by starting again.
  claim @replica.cursor.position >= old @replica.cursor.position
    or (old @disputed_end is not none and @replica.cursor == Cursor {})
    or (unsealed?.news is some(:compacted(_, replaced))
      and replaced.last_number == old @last_number)

  match unsealed {
    none => @lose_through(@last_number + 1, :damaged)
    some(segment) if @is_foreign(segment) => @set_aside(segment, :foreign)
    some(segment) if not @comes_next(segment) => @set_aside(segment, :out_of_order)
    some(segment) => @absorb(segment)
  }
}

// A compacted segment goes by its number and the segment just before it, since what's left of the
// others could be anything. But if they have no id, only its cursor shows whether it's from the
// same copy.
fn SegmentFiles.comes_next(self, segment: Segment) -> Bool {
  claim if segment.news is :compacted(_, replaced) {
    if result { replaced.last_number == @last_number }
  } else {
    result == @can_follow(segment.span)
  }

  follows = @can_follow(segment.span)
  :compacted(_, replaced) = segment.news else return follows
  replaced.last_number == @last_number
    and not @contradicts(segment)
    and (follows or @copy_id is not none or @is_corrected_by(segment))
}

// A compaction never moves the copy, so its segment ends just where the one before it does.
fn SegmentFiles.contradicts(self, segment: Segment) -> Bool {
  segment.news is :compacted(_, replaced)
    and replaced.last_number == @last_number
    and @last_ending is some(before)
    and before.copy_id == segment.copy_id
    and before.cursor != segment.span.to
}

// Nothing may skip ahead during a dispute, or the segments that came with the compacted one would
// be believed. The copy either goes on from where it is, or starts again.
fn SegmentFiles.can_follow(self, span: Span) -> Bool {
  if span.from != @replica.cursor and @disputed_end is not none and @replica.has_begun() {
    return span.from == Cursor {} and span.to == Cursor {}
  }

  @replica.can_follow(span)
}

// Cursors alone can't tell, since a loss leaves nothing for the next segment to follow on from.
fn SegmentFiles.is_foreign(self, segment: Segment) -> Bool {
  @copy_id is not none and segment.copy_id != @copy_id and not @is_corrected_by(segment)
}

// With no saved id, a stray is believed once the segments before it have been removed. The segment
// that replaced them all can tell that this has happened.
fn SegmentFiles.is_corrected_by(self, segment: Segment) -> Bool {
  claim if result { @saved_id is none and segment.news is :compacted(..) }

  @saved_id is none
    and segment.news is :compacted(_, replaced)
    and replaced.stray_ends.has(@replica.cursor)
}

fn SegmentFiles.set_aside(edit self, stray: Segment, fault: Fault) {
  if @saved_id is none { @stray_ends.add(stray.span.to) }
  if fault is :out_of_order and @contradicts(stray) { @disputed_end = stray.span.to }
  @lose_through(@last_number + 1, fault)
  @last_ending = ending_of(stray)
}

// A lost segment could have changed any row, so only the chunks that come after it count.
fn SegmentFiles.lose_through(edit self, number: Size, fault: Fault) {
  claim @last_number == number and @last_ending is none
  claim every key: AssetKey { @replica.pending.has(key) }

  @losses.push(Loss { first: @last_number + 1, last: number, fault })
  @last_number = number
  @last_ending = none
  @replica.forget_rows()
  @believed = proof_only([])
}

fn seal_up(segment: Segment) -> List<u8> {
  claim unseal(result) == segment

  seal.close(bytes.encode(segment))
}

fn unseal(sealed: [u8]) -> Segment? {
  claim if seal.open(sealed) is none { result is none }

  bytes.try_decode<Segment>(try seal.open(sealed))
}

fn SegmentFiles.path_of(self, number: Size) -> Path { segment_folder.path_of(@folder, number) }
