// The source's change log.
//
// Replacing the file `head` is what commits a frame in `log`. So readers need no lock, and a bad
// frame before the head is damage. Sound frames beyond it are left by a write that failed, or by
// putting back an old head. The files can't tell which, so the next write keeps them.
import bytes
import crc
import error
import io
import ./entries { Cursor, Entry }
import ./frames { Frame, ends_a_frame, is_sound_up_to, read_frame, reads_back_as }
import ./inventory { Inventory }
import ./log_reader { BatchReader }
import ./log_turns { in_turn }
import ./seal
import ./source_folder { SourceFolder, damaged }

pub type ChangeLog { folder: SourceFolder }

// Does nothing to a source that has never had a commit, so an init that failed can be repeated.
pub fn create(path: Path) {
  folder = SourceFolder { path }
  log = ChangeLog { folder }

  // A head that outlives its log is the only sign that there were ever any rows.
  has_commits = io.exists(folder.head()) and log.head() != Cursor {}
  if has_commits and (io.stat(folder.log())?.size else 0) == 0 { fail damaged(folder.log()) }

  io.make_folders(path)
  in_turn(folder, appender => {
    if appender.size > 0 { fail error.other("{path} already has a change log") }
    log.save_head(Cursor {})
  })
}

pub fn open(path: Path) -> ChangeLog {
  folder = SourceFolder { path }
  if not io.exists(folder.head()) { fail error.other("{path} isn't a source") }
  ChangeLog { folder }
}

// A change can only be read back by way of every frame before it, so a writer checks them all
// first. That takes no lock, and so holds up nobody else.
pub fn open_to_write(path: Path) -> ChangeLog {
  log = open(path)
  head = log.head()
  if not is_sound_up_to(io.open(log.folder.log()), head) { fail damaged(log.folder.log()) }
  log
}

// Where the committed entries end.
pub fn ChangeLog.head(self) -> Cursor {
  sealed = io.read(@folder.head())
  contents = seal.open(sealed) else fail damaged(@folder.head())
  bytes.try_decode<Cursor>(contents) else fail damaged(@folder.head())
}

fn ChangeLog.save_head(self, head: Cursor) {
  io.save(@folder.head(), seal.close(bytes.encode(head)))
}

// A head can be seen just before it's durable, and a copy mustn't get ahead of what the source
// would have after a power cut.
pub fn ChangeLog.durable_head(self) -> Cursor {
  claim if succeeds { last ChangeLog.head returned head and result == head }
  claim if succeeds {
    after ChangeLog.head returned _ { io.sync(path: @folder.path) returned _ }
  }

  head = @head()
  io.sync(@folder.path)
  head
}

// Whether the cursor is a place in the log's committed history.
pub fn ChangeLog.has(self, cursor: Cursor) -> Bool {
  cursor.offset <= @head().offset and ends_a_frame(io.open(@folder.log()), cursor)
}

// Refuses a copy's cursor if it's from another source, or from history that this one has lost by
// being restored from a backup.
pub fn ChangeLog.check_continues(self, cursor: Cursor) {
  if not @has(cursor) {
    fail error.other("the source's log doesn't continue this copy, so start a new copy")
  }
}

// Commits the entries after any sound frames beyond the head, and returns the cursor after them.
pub fn ChangeLog.append(self, take entries: List<Entry>) -> Cursor {
  // The head only moves once the frame is durable, in the log or in a copy that has replaced it.
  claim before io.save(_, _, durable) {
    durable
      and (ChangeLog.replace_with_copy returned some(_)
        or (io.Appender.add returned _
          and (after ChangeLog.find_end returned _ { io.Appender.add returned _ })
          and (after ChangeLog.write_in_place returned _ { io.Appender.add returned _ })
          and after io.Appender.add returned _ { io.Appender.sync returned _ }))
  }

  // Nor does it move past frames that were found beyond it, until they've been written afresh.
  claim before io.save(_, _, _) {
    last ChangeLog.find_end returned (_, kept)
      and (kept == 0
        or ChangeLog.replace_with_copy returned some(_)
        or ChangeLog.write_in_place returned _)
  }

  // Nothing before the head is cut off. The cut is made where no sound frame follows on, unless the
  // frames have just been saved in the tail.
  claim before io.Appender.cut_to(appender, size) {
    last ChangeLog.head returned head
      and size >= head.offset
      and ((last read_frame(_, at, limit) returned none
          and (at.offset, limit) == (size, appender.size)
          and is_reached_from(head, at))
        or (last ChangeLog.save_tail(_, _, from, to) returned _
          and (from.offset, to.offset) == (size, appender.size)))
  }

  claim before ChangeLog.head(_) { log_turns.take_turn returned _ }
  claim if succeeds {
    io.save returned _
      and last ChangeLog.find_end returned (start, _)
      and result.position == start.position + entries.size
  }

  // The cursor that the writer gets is the head that was saved.
  claim if succeeds {
    last io.save(_, sealed, _) returned _ and sealed == seal.close(bytes.encode(result))
  }

  var frame = Frame.new(entries)
  (committed, recovered) = in_turn(@folder, (edit appender) => {
    head = @head()
    if not ends_a_frame(appender.file, head) { fail damaged(@folder.log()) }
    (start, kept) = @find_end(edit appender, head)
    end = frame.place_at(start)

    // A frame beyond the head may be one whose sync failed. It still reads back, but no later sync
    // saves it, even if it's written over. So it has to go into space that's new.
    new_log = if kept > 0 {
      @replace_with_copy(appender.file, head, start, frame.bytes)
    } else {
      none
    }

    if kept > 0 and new_log is none { @write_in_place(edit appender, head, start) }
    if io.exists(@folder.tail()) { io.remove(@folder.tail()) }
    if new_log is none {
      appender.add(frame.bytes)
      appender.sync()
    }

    @save_head(end)
    (end, kept)
  })

  // Printing can block, so it waits until the turn is over.
  if recovered > 0 {
    commits = recovered.with_noun("commit", "commits")
    io.print_error("weave: recovered {commits} from beyond the source's head")
  }

  committed
}

// Makes the log end with the last sound frame that follows on from the head, including any that an
// interrupted write has left only in the tail. Returns that end, and the number of those frames.
fn ChangeLog.find_end(self, edit appender: io.Appender, head: Cursor) -> (Cursor, Size) {
  claim if succeeds { last read_frame(_, at, _) returned none and result.0 == at }

  io.remove(@folder.unfinished(), durable: false)  // One that was left behind may fill the disk.
  found = cut_unsound_end(edit appender, head)
  tail = @open_tail() else return found
  tail.add_rest_to(edit appender)
  cut_unsound_end(edit appender, head)
}

fn cut_unsound_end(edit appender: io.Appender, head: Cursor) -> (Cursor, Size) {
  (end, count) = pass_sound_frames(appender.file, head, appender.size)
  appender.cut_to(end.offset)
  (end, count)
}

// Moves the log to a new file, with one more frame. Other writers wait until the result is dropped.
// Returns none if there's no room for that.
fn ChangeLog.replace_with_copy(
  self,
  log: io.File,
  head: Cursor,
  end: Cursor,
  frame: [u8],
) -> io.File? {
  claim if succeeds and result is not none {
    ChangeLog.save_as returned _ and last io.File.add(_, added) returned _ and added == frame
  }

  @save_as(@folder.log(), file => {
    log.read_with(piece => file.add(piece))
    check_still_sound(log, head, end)
    file.add(frame)
  }) catch io.Error { reason: :full, .. } {
    return none
  }
}

// Writes the frames beyond the head again, where they are. It only needs room for one copy of them.
fn ChangeLog.write_in_place(self, edit appender: io.Appender, head: Cursor, end: Cursor) {
  claim if succeeds {
    after Tail.add_rest_to returned _ { io.Appender.sync returned _ }
  }

  tail = @save_tail(appender.file, head, end)
  appender.cut_to(head.offset)
  tail.add_rest_to(edit appender)
  appender.sync()
}

// The file `log.tail`, whose frames belong at `offset` in the log.
type Tail { file: io.File, offset: Size }

fn ChangeLog.open_tail(self) -> Tail? {
  file = io.open(@folder.tail()) catch io.Error { reason: :missing, .. } { return none }
  header = try file.read_exact(0, 8)
  Tail { offset: try Size.of(try header.le64(0)), file }
}

// Adds what it has beyond the log's end.
fn Tail.add_rest_to(self, edit appender: io.Appender) {
  present = Size.of(appender.size - @offset) else return
  @file.read_with(at: 8 + present, piece => appender.add(piece))
}

fn ChangeLog.save_tail(self, log: io.File, head: Cursor, end: Cursor) -> Tail {
  // There may be no room for a second one, beside one that an interrupted write has left.
  if take @open_tail() is some(tail)
      and tail.offset == head.offset
      and checksum_from(tail.file, 8) == checksum_from(log, head.offset) {
    io.sync(@folder.path)
    return tail
  }

  _ = @save_as(@folder.tail(), file => {
    file.add(u64(head.offset).le_bytes())
    log.read_with(at: head.offset, piece => file.add(piece))
    check_still_sound(log, head, end)
  })

  Tail { file: io.open(@folder.tail()), offset: head.offset }
}

fn checksum_from(file: io.File, offset: Size) -> u64 {
  var checksum: u64 = 0
  file.read_with(at: offset, piece => { checksum = crc.crc64(checksum, piece) })
  checksum
}

// The system may forget an unsynced frame at any time, so a copy only counts if they outlasted it.
fn check_still_sound(log: io.File, head: Cursor, end: Cursor) {
  if pass_sound_frames(log, head, end.offset).0 != end { fail log.error(:changed) }
}

// Saves a whole file with the log's permissions, and returns it locked.
fn ChangeLog.save_as(self, path: Path, fill: fn(io.File) fails io.Error) -> io.File {
  claim before io.rename(_, _, durable) { durable and io.File.sync returned _ }
  claim if succeeds { io.rename returned _ }

  unfinished: Path = @folder.unfinished()
  file = {
    created = io.create_new(unfinished, @folder.log())
    created.lock()
    fill(created)
    created.sync()
    created
  } catch e {
    io.remove(unfinished)
    fail e
  }

  io.rename(unfinished, path)
  file
}

// Returns where the run of sound frames that follows on from the head ends, and how many it has.
fn pass_sound_frames(file: io.File, head: Cursor, limit: Size) -> (Cursor, Size) {
  var at = head, count: Size = 0
  while read_frame(file, at, limit) is some((_, end)) {
    invariant at.offset >= head.offset and is_reached_from(head, at)

    at = end
    count += 1
  }

  (at, count)
}

// The cursor is the head, or the end of a sound frame that has been read.
spec fn is_reached_from(head: Cursor, at: Cursor) -> Bool {
  at == head or any read_frame returned frame { frame is some((_, end)) and end == at }
}

pub fn ChangeLog.reader(self, from: Cursor, to: Cursor) -> BatchReader {
  BatchReader.new(@folder.log(), from, to)
}

// The source's table as it was after that many entries.
pub fn ChangeLog.inventory_at(self, position: Size) -> Inventory {
  claim every log: List<Entry> {
    if succeeds and reads_back_as(log) { result.is_source_at(log, position) }
  }

  head = @head()
  if position > head.position { fail error.other("the log ends at position {head.position}") }

  var reader = @reader(Cursor {}, head), inventory = Inventory.new()
  while reader.next() is some(batch) {
    invariant every log: List<Entry> {
      if reads_back_as(log) {
        inventory.is_source_at(log, min(reader.at.position, position))
      }
    }

    start = reader.at.position - batch.size
    if start < position { inventory.apply(batch.first_items(position - start)) }
  }

  inventory
}
