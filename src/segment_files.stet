// A copy on disk, which is its id and a numbered file for each segment. There's no other state, so
// sealing a segment is also what saves a run's progress.
import error
import io
import ./copy_ids
import ./copy_turns { Turns }
import ./ledger { Ledger }
import ./seal
import ./segment_folder { SegmentFile, Walk, number_of }
import ./segment_watch { Watch }
import ./segments { Segment, seal_up, unseal }

pub type SegmentFiles {
  folder: Path,
  id_file: Path,
  turns: Turns,
  watch: Watch,
  pub readonly ledger: Ledger,
}

// Does nothing to a copy that exists.
pub fn create(copy_folder: Path) {
  if not io.exists("{copy_folder}/segments") {
    io.make_folders(copy_folder)
    copy_ids.choose("{copy_folder}/copy.id")
  }

  io.make_folders("{copy_folder}/segments")
}

// This needs no lock, since a segment appears whole, and then never changes. If a compaction
// removes one before it has been read, this starts again.
pub fn open(copy_folder: Path) -> SegmentFiles {
  folder: Path = "{copy_folder}/segments"
  if not io.exists(folder) { fail error.other("{copy_folder} isn't a copy") }
  read_all(folder, "{copy_folder}/copy.id")
}

fn read_all(folder: Path, id_file: Path) -> SegmentFiles {
  unread = SegmentFiles {
    folder,
    id_file,
    turns: Turns.new(folder),
    watch: Watch.new(folder),
    ledger: Ledger.new(copy_ids.read(id_file)),
  }

  var files = unread, walk = Walk.new(folder)
  while walk.next() is some(file) { files.take_file(file) }
  if walk.was_overtaken() {
    files = unread
    for file in segment_folder.fetch_all(folder) { files.take_file(file) }
  }

  if files.ledger.read_error is some(e) { fail e }
  files.sync_names()
  files
}

// Keeps other writers out until the result is dropped, and catches up with all that has happened to
// the files since this run's last turn.
pub fn SegmentFiles.take_turn(edit self) -> io.Lock {
  lock = @turns.wait_for_lock()
  while @ledger.read_error is none
      and segment_folder.fetch(@folder, @ledger.last_number + 1) is some(file) {
    @take_file(file)
  }

  @sync_names()
  _ = @reread_if_changed()
  lock
}

// Call this during a turn.
pub fn SegmentFiles.append(edit self, take segment: Segment) {
  require @ledger.admits(segment.span)

  claim before SegmentFiles.seal_next(_, next) { identical(next, segment) }
  claim if succeeds {
    @ledger.last_number == old @ledger.last_number + 1 and @ledger.replica.cursor == segment.span.to
  }

  claim if succeeds
      and segment.news is :nothing
      and segment.span.from == old @ledger.replica.cursor {
    identical(@ledger.replica.pending, old @ledger.replica.pending)
  }

  @seal_next(segment)
}

// A compaction calls this directly. Every other segment comes by way of `append`.
pub fn SegmentFiles.seal_next(edit self, take segment: Segment) {
  // The next file gets this very segment, and it only counts once that has been saved.
  claim before io.save_new(path, sealed, _) {
    path == (old self).path_of(old @ledger.last_number + 1)
      and any seal_up(stamped) returned closed {
        closed == sealed and identical(stamped, Segment { ..segment, copy_id: stamped.copy_id })
      }
  }

  claim before Ledger.believe(_, stamped) {
    io.save_new returned _ and any seal_up(closed) returned _ { identical(closed, stamped) }
  }

  @turns.check_still_locked()
  segment.copy_id = @ledger.identity.id_to_seal()
  io.save_new(@path_of(@ledger.last_number + 1), seal_up(segment))
  @ledger.believe(segment)
  @watch.note_sealed(@ledger.last_number)
}

// Only a compaction may call this, once the latest segment has replaced that one.
pub fn SegmentFiles.remove_replaced(edit self, number: Size) {
  claim before io.remove(path, _) { path == (old self).path_of(number) }
  claim never uses files except [files.read, io.remove]

  // A restore takes no turn, and may have taken the compacted segment away.
  if not @watch.is_as_seen(@ledger.last_number) {
    fail error.other("{@path_of(@ledger.last_number)} changed while this run was compacting")
  }

  io.remove(@path_of(number), durable: false)
  @watch.note_removed(number)
}

// The number of every segment's file, in order, whether it's believed, lost or replaced.
pub fn SegmentFiles.numbers_on_disk(self) -> List<Size> {
  files = io.list(@folder).filter(entry => entry.stat.kind is not :folder)
  files.filter_map(file => number_of(file.name)).sorted()
}

pub fn SegmentFiles.is_sealed(self, number: Size) -> Bool {
  sealed = io.read(@path_of(number)) catch io.Error { reason: :missing, .. } { return false }
  seal.open(sealed) is not none
}

// Starts over, and returns true, if a file has been changed, removed or added behind this run's
// back. Call it during a turn.
pub fn SegmentFiles.reread_if_changed(edit self) -> Bool {
  is_same = @ledger.read_error is none
    and @watch.is_all_as_seen()
    and copy_ids.read(@id_file) == @ledger.identity.saved
  if not is_same { @reread() }
  not is_same
}

// Like `reread_if_changed`, for damage that leaves a file's size and time alone. A compaction would
// clear that loss before anyone had been told of it.
pub fn SegmentFiles.reread_if_decayed(edit self) -> Bool {
  for number in @ledger.last_discounted + 1..=@ledger.last_number {
    if not @is_sealed(number) {
      @reread()
      return true
    }
  }

  false
}

fn SegmentFiles.reread(edit self) {
  self = SegmentFiles { ..read_all(@folder, @id_file), turns: @turns }
}

fn SegmentFiles.take_file(edit self, file: SegmentFile) {
  require file.number > @ledger.last_number

  // Nothing is believed but what came out of a sound seal.
  claim never uses Ledger.believe except [Ledger.take_in]
  claim before Ledger.take_in(_, unsealed) {
    last unseal returned segment and identical(segment, unsealed)
  }

  if file.number > @ledger.last_number + 1 { @ledger.lose_through(file.number - 1, :missing) }
  match file.contents {
    :readable(_, sealed) => @ledger.take_in(unseal(sealed))
    :unreadable(e) => @ledger.lose_unreadable(e)
  }

  @watch.note_fetched(file)
}

// A run that failed may have left its last segment's name unsynced, and a power cut mustn't take
// back what this run goes on to report.
pub fn SegmentFiles.sync_names(self) { io.sync(@folder) }

pub fn SegmentFiles.path_of(self, number: Size) -> Path { segment_folder.path_of(@folder, number) }
