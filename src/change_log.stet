// The source's change log.
//
// Replacing the file `head` is what commits a frame in `log`. So readers need no lock, and a bad
// frame before the head is damage. Sound frames beyond it are left by a write that failed, or by
// putting back an old head. The files can't tell which, so the next write keeps them
// (recovery.stet).
import bytes
import error
import io
import ./entries { Cursor, Entry }
import ./frames { Frame, ends_a_frame, is_sound_up_to, read_frame, reads_back_as }
import ./inventory { Inventory }
import ./log_reader { BatchReader }
import ./log_turns { in_turn }
import ./recovery { Kept }
import ./seal
import ./source_folder { SourceFolder, damaged }

pub type ChangeLog { folder: SourceFolder }

// Does nothing to a source that has never had a commit, so an init that failed can be repeated.
pub fn create(path: Path) {
  folder = SourceFolder { path }
  log = ChangeLog { folder }

  // A head that outlives its log is the only sign that there were ever any rows.
  has_commits = io.exists(folder.head()) and log.head() != Cursor {}
  if has_commits and (io.stat(folder.log())?.size else 0) == 0 { fail damaged(folder.log()) }

  io.make_folders(path)
  in_turn(folder, appender => {
    if appender.size > 0 { fail error.other("{path} already has a change log") }
    log.save_head(Cursor {})
  })
}

pub fn open(path: Path) -> ChangeLog {
  folder = SourceFolder { path }
  if not io.exists(folder.head()) { fail error.other("{path} isn't a source") }
  ChangeLog { folder }
}

// A change can only be read back by way of every frame before it, so a writer checks them all
// first. That takes no lock, and so holds up nobody else.
pub fn open_to_write(path: Path) -> ChangeLog {
  log = open(path)
  head = log.head()
  if not is_sound_up_to(io.open(log.folder.log()), head) { fail damaged(log.folder.log()) }
  log
}

// Where the committed entries end.
pub fn ChangeLog.head(self) -> Cursor {
  sealed = io.read(@folder.head())
  contents = seal.open(sealed) else fail damaged(@folder.head())
  bytes.try_decode<Cursor>(contents) else fail damaged(@folder.head())
}

fn ChangeLog.save_head(self, head: Cursor) {
  io.save(@folder.head(), seal.close(bytes.encode(head)))
}

// A head can be seen just before it's durable, and a copy mustn't get ahead of what the source
// would have after a power cut.
pub fn ChangeLog.durable_head(self) -> Cursor {
  claim if succeeds { last ChangeLog.head returned head and result == head }
  claim if succeeds {
    after ChangeLog.head returned _ { io.sync(path: @folder.path) returned _ }
  }

  head = @head()
  io.sync(@folder.path)
  head
}

// Whether the cursor is a place in the log's committed history.
pub fn ChangeLog.has(self, cursor: Cursor) -> Bool {
  cursor.offset <= @head().offset and ends_a_frame(io.open(@folder.log()), cursor)
}

// Refuses a copy's cursor if it's from another source, or from history that this one has lost by
// being restored from a backup.
pub fn ChangeLog.check_continues(self, cursor: Cursor) {
  if not @has(cursor) {
    fail error.other("the source's log doesn't continue this copy, so start a new copy")
  }
}

// Commits the entries after any sound frames beyond the head, and returns the cursor after them.
pub fn ChangeLog.append(self, take entries: List<Entry>) -> Cursor {
  // The head only moves once the frame is durable, in the log or in a copy that has replaced it.
  claim before io.save(_, _, durable) {
    durable
      and (recovery.replace_with_copy returned some(_)
        or (io.Appender.add returned _
          and (after recovery.mend_end returned _ { io.Appender.add returned _ })
          and (after recovery.rewrite_in_place returned _ { io.Appender.add returned _ })
          and after io.Appender.add returned _ { io.Appender.sync returned _ }))
  }

  // Nor does it move past frames that were found beyond it, until they've been written afresh.
  claim before io.save(_, _, _) {
    last recovery.mend_end returned kept
      and (kept.count == 0
        or recovery.replace_with_copy returned some(_)
        or recovery.rewrite_in_place returned _)
  }

  // Nothing before the head is cut off. The cut is made where no sound frame follows on, unless the
  // frames have just been saved in the tail.
  claim before io.Appender.cut_to(appender, size) {
    last ChangeLog.head returned head
      and size >= head.offset
      and ((last read_frame(_, at, limit) returned none
          and (at.offset, limit) == (size, appender.size)
          and recovery.is_reached_from(head, at))
        or (last recovery.save_tail(_, _, saved) returned _
          and (saved.head.offset, saved.end.offset) == (size, appender.size)))
  }

  claim before ChangeLog.head(_) { log_turns.take_turn returned _ }
  claim if succeeds {
    io.save returned _
      and last recovery.mend_end returned kept
      and result.position == kept.end.position + entries.size
  }

  // The cursor that the writer gets is the head that was saved.
  claim if succeeds {
    last io.save(_, sealed, _) returned _ and sealed == seal.close(bytes.encode(result))
  }

  var frame = Frame.new(entries)
  (committed, recovered) = in_turn(@folder, (edit appender) => {
    head = @head()
    if not ends_a_frame(appender.file, head) { fail damaged(@folder.log()) }

    kept = recovery.mend_end(@folder, edit appender, head)
    end = frame.place_at(kept.end)
    if kept.count == 0 {
      @commit(edit appender, frame, end)
    } else {
      @recover_and_commit(edit appender, kept, frame, end)
    }

    (end, kept.count)
  })

  // Printing can block, so it waits until the turn is over.
  if recovered > 0 {
    commits = recovered.with_noun("commit", "commits")
    io.print_error("weave: recovered {commits} from beyond the source's head")
  }

  committed
}

// Adds the frame to the log, and moves the head to its end.
fn ChangeLog.commit(self, edit appender: io.Appender, frame: Frame, end: Cursor) {
  recovery.discard_tail(@folder)
  appender.add(frame.bytes)
  appender.sync()
  @save_head(end)
}

// Like `commit`, but first writes the kept frames afresh, in whichever way there's room for.
fn ChangeLog.recover_and_commit(
  self,
  edit appender: io.Appender,
  kept: Kept,
  frame: Frame,
  end: Cursor,
) {
  new_log_lock = recovery.replace_with_copy(@folder, appender.file, kept, frame.bytes)
  if new_log_lock is none {
    recovery.rewrite_in_place(@folder, edit appender, kept)
    @commit(edit appender, frame, end)
    return
  }

  // The appender has the old file's lock, so only the new one's keeps other writers out meanwhile.
  recovery.discard_tail(@folder)
  @save_head(end)
  _ = take new_log_lock
}

pub fn ChangeLog.reader(self, from: Cursor, to: Cursor) -> BatchReader {
  BatchReader.new(@folder.log(), from, to)
}

// The source's table as it was after that many entries.
pub fn ChangeLog.inventory_at(self, position: Size) -> Inventory {
  claim every log: List<Entry> {
    if succeeds and reads_back_as(log) { result.is_source_at(log, position) }
  }

  head = @head()
  if position > head.position { fail error.other("the log ends at position {head.position}") }

  var reader = @reader(Cursor {}, head), inventory = Inventory.new()
  while reader.next() is some(batch) {
    invariant every log: List<Entry> {
      if reads_back_as(log) {
        inventory.is_source_at(log, min(reader.at.position, position))
      }
    }

    start = reader.at.position - batch.size
    if start < position { inventory.apply(batch.first_items(position - start)) }
  }

  inventory
}
