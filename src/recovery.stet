// Keeps the sound frames that lie beyond the source's head. All of this runs in a writer's turn.
//
// Such a frame may be one whose sync failed. It still reads back, but no later sync saves it, even
// if it's written over. So it has to go into space that's new. `replace_with_copy` is the usual
// way, and `rewrite_in_place` is for a nearly full disk.
import crc
import io
import ./entries { Cursor }
import ./frames { read_frame }
import ./source_folder { SourceFolder }

// The run of sound frames that follows on from the head. It's usually empty.
pub data Kept { head: Cursor, end: Cursor, count: Size }

// Clears up after an interrupted write, so that the log ends with the last sound frame that follows
// on from the head. That includes any which were left only in the tail.
pub fn mend_end(folder: SourceFolder, edit appender: io.Appender, head: Cursor) -> Kept {
  claim if succeeds { last read_frame(_, at, _) returned none and result.end == at }

  io.remove(folder.unfinished(), durable: false)  // One that was left behind may fill the disk.
  kept = cut_unsound_end(edit appender, head)
  tail = open_tail(folder) else return kept
  tail.add_rest_to(edit appender)
  cut_unsound_end(edit appender, head)
}

fn cut_unsound_end(edit appender: io.Appender, head: Cursor) -> Kept {
  kept = find_sound_frames(appender.file, head, appender.size)
  appender.cut_to(kept.end.offset)
  kept
}

fn find_sound_frames(log: io.File, head: Cursor, limit: Size) -> Kept {
  var at = head, count: Size = 0
  while read_frame(log, at, limit) is some((_, end)) {
    invariant at.offset >= head.offset and is_reached_from(head, at)

    at = end
    count += 1
  }

  Kept { head, end: at, count }
}

// The cursor is the head, or the end of a sound frame that has been read.
pub spec fn is_reached_from(head: Cursor, at: Cursor) -> Bool {
  at == head or any read_frame returned frame { frame is some((_, end)) and end == at }
}

// A file whose lock is held until this is dropped.
pub type LockedFile = io.File

// Moves the log to a new file, with one more frame. Returns none if there's no room for that.
pub fn replace_with_copy(
  folder: SourceFolder,
  log: io.File,
  kept: Kept,
  frame: [u8],
) -> LockedFile? {
  claim if succeeds and result is not none {
    save_as returned _ and last io.File.add(_, added) returned _ and added == frame
  }

  save_as(folder, folder.log(), file => {
    log.read_with(piece => file.add(piece))
    check_still_sound(log, kept)
    file.add(frame)
  }) catch io.Error { reason: :full, .. } {
    return none
  }
}

// Writes the kept frames again, where they are. It only needs room for one copy of them.
pub fn rewrite_in_place(folder: SourceFolder, edit appender: io.Appender, kept: Kept) {
  claim if succeeds {
    after Tail.add_rest_to returned _ { io.Appender.sync returned _ }
  }

  tail = save_tail(folder, appender.file, kept)
  appender.cut_to(kept.head.offset)
  tail.add_rest_to(edit appender)
  appender.sync()
}

// The file `log.tail`, which is an offset, and then a spare copy of the log's frames from there on.
type Tail { file: io.File, offset: Size }

const offset_size = 8  // It's a little-endian u64.

fn open_tail(folder: SourceFolder) -> Tail? {
  file = io.open(folder.tail()) catch io.Error { reason: :missing, .. } { return none }
  header = try file.read_exact(0, offset_size)
  Tail { offset: try Size.of(try header.le64(0)), file }
}

// Adds what it has beyond the log's end.
fn Tail.add_rest_to(self, edit appender: io.Appender) {
  present = Size.of(appender.size - @offset) else return
  @file.read_with(at: offset_size + present, piece => appender.add(piece))
}

fn save_tail(folder: SourceFolder, log: io.File, kept: Kept) -> Tail {
  offset = kept.head.offset

  // There may be no room for a second one, beside one that an interrupted write has left.
  if take open_tail(folder) is some(tail)
      and tail.offset == offset
      and checksum_from(tail.file, offset_size) == checksum_from(log, offset) {
    io.sync(folder.path)
    return tail
  }

  _ = save_as(folder, folder.tail(), file => {
    file.add(u64(offset).le_bytes())
    log.read_with(at: offset, piece => file.add(piece))
    check_still_sound(log, kept)
  })

  Tail { file: io.open(folder.tail()), offset }
}

// Call this once the kept frames are safe in the log.
pub fn discard_tail(folder: SourceFolder) {
  if io.exists(folder.tail()) { io.remove(folder.tail()) }
}

fn checksum_from(file: io.File, offset: Size) -> u64 {
  var checksum: u64 = 0
  file.read_with(at: offset, piece => { checksum = crc.crc64(checksum, piece) })
  checksum
}

// The system may forget an unsynced frame at any time, so a copy only counts if they outlasted it.
fn check_still_sound(log: io.File, kept: Kept) {
  if find_sound_frames(log, kept.head, kept.end.offset).end != kept.end { fail log.error(:changed) }
}

// Saves a whole file with the log's permissions. It's locked before it gets its name.
fn save_as(folder: SourceFolder, path: Path, fill: fn(io.File) fails io.Error) -> LockedFile {
  claim before io.rename(_, _, durable) { durable and io.File.sync returned _ }
  claim if succeeds { io.rename returned _ }

  unfinished = folder.unfinished()
  file = {
    created = io.create_new(unfinished, folder.log())
    created.lock()
    fill(created)
    created.sync()
    created
  } catch e {
    io.remove(unfinished)
    fail e
  }

  io.rename(unfinished, path)
  file
}
