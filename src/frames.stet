// The format of the source's log, which is a run of frames, one for each batch. A frame is the
// batch's length, the batch, and the CRC-64 of every length and batch so far.
import bytes
import crc
import io
import ./entries { Batch, Cursor, Entry }

// The length and the checksum are each a little-endian u64.
const length_size = 8
const checksum_size = 8
const overhead = length_size + checksum_size

// This is all that the proofs assume of the source's files: each frame that has passed its checksum
// so far held the entries that `log` has at that place.
pub spec fn reads_back_as(log: [Entry]) -> Bool {
  every read_frame(_, at, _) returned frame {
    if frame is some((batch, _)) {
      end = at.position + batch.entries.size
      end <= log.size and batch.entries == log[at.position..end]
    }
  }
}

// A frame that's to be written. It's encoded before its writer's turn, so that nobody waits for
// that, and has no checksum until it's been given its place.
pub type Frame { pub readonly bytes: List<u8>, pub readonly entry_count: Size }

pub fn Frame.new(take entries: List<Entry>) -> Frame {
  entry_count = entries.size
  batch = bytes.encode(Batch { entries })
  var frame = Frame { bytes: [], entry_count }
  frame.bytes.put_le64(u64(batch.size))
  frame.bytes.extend(batch)
  frame
}

// Finishes the frame for that place in the log, and returns the cursor after it.
pub fn Frame.place_at(edit self, start: Cursor) -> Cursor {
  checksum = crc.crc64(start.checksum, @bytes)
  @bytes.put_le64(checksum)
  Cursor { position: start.position + @entry_count, offset: start.offset + @bytes.size, checksum }
}

// Returns none unless there's a sound frame at the cursor that ends by `limit`.
pub fn read_frame(file: io.File, at: Cursor, limit: Size) -> (Batch, Cursor)? {
  header = try file.read_exact(at.offset, length_size)
  length = try Size.of(try header.le64(0))
  if length > limit - at.offset - overhead { return none }

  body = try file.read_exact(at.offset + length_size, length + checksum_size)
  checksum = crc.crc64(crc.crc64(at.checksum, header), body[..length])
  if body.le64(length) != checksum { return none }

  batch = try bytes.try_decode<Batch>(body[..length])
  position = at.position + batch.entries.size
  (batch, Cursor { position, offset: at.offset + length + overhead, checksum })
}

// Checks what `read_frame` does of each frame's length and checksum. It's many times faster, since
// it neither decodes a batch nor holds a whole one in memory.
pub fn is_sound_up_to(file: io.File, head: Cursor) -> Bool {
  var input = file.reader(max_bytes: head.offset), checksum: u64 = 0
  while input.position() < head.offset {
    _ = input.fill(length_size)
    length = input.buffered().le64(0) else return false
    if length > u64(head.offset) { return false }

    var left = length_size + Int(length)
    while left > 0 {
      piece = min(input.fill(1), left)
      if piece == 0 { return false }
      checksum = crc.crc64(checksum, input.buffered()[..piece])
      input.skip(piece)
      left -= piece
    }

    _ = input.fill(checksum_size)
    if input.buffered().le64(0) != checksum { return false }
    input.skip(checksum_size)
  }

  checksum == head.checksum
}

pub fn ends_a_frame(file: io.File, cursor: Cursor) -> Bool {
  if cursor.offset < checksum_size { return cursor == Cursor {} }
  trailer = file.read_exact(cursor.offset - checksum_size, checksum_size) else return false
  trailer.le64(0) == cursor.checksum
}
