// A copy on disk, which is a numbered file for each segment. There's no other state, so sealing a
// segment is also what saves a run's progress.
import bytes
import error
import io
import ./pacing { ChunkSize }
import ./replica { Replica }
import ./seal
import ./segments { Segment }

pub type SegmentFiles {
  folder: Path,
  pub readonly last_number: Size = 0,
  pub readonly replica: Replica = Replica.new(),
  pub readonly chunk_size: ChunkSize? = none,  // What the latest chunk chose for the next.
}

// Does nothing to a copy that exists.
pub fn create(copy_folder: Path) { io.make_folders("{copy_folder}/segments") }

// This needs no lock, since a segment appears whole, and then never changes.
pub fn open(copy_folder: Path) -> SegmentFiles {
  folder: Path = "{copy_folder}/segments"
  if not io.exists(folder) { fail error.other("{copy_folder} isn't a copy") }

  var files = SegmentFiles { folder }
  files.read_new_segments()
  files
}

// Keeps other writers out until the result is dropped, and reads what they have sealed.
pub fn SegmentFiles.take_turn(edit self) -> io.Lock {
  lock = wait_for_lock(@folder)
  @read_new_segments()
  lock
}

fn wait_for_lock(folder: Path) -> io.Lock {
  loop {
    return io.lock("{folder}/", wait: 10s) catch io.Error { reason: :busy, .. } {
      Log.line("waiting for another run that is writing this copy")
      continue
    }
  }
}

// Call this during a turn.
pub fn SegmentFiles.append(edit self, segment: Segment) {
  io.save_new(@path_of(@last_number + 1), seal.close(bytes.encode(segment)))
  @absorb(segment)
}

fn SegmentFiles.absorb(edit self, segment: Segment) {
  @last_number += 1
  @replica.apply(segment)
  @chunk_size = segment.next_chunk_size else @chunk_size
}

fn SegmentFiles.read_new_segments(edit self) {
  loop {
    path = @path_of(@last_number + 1)
    sealed = io.read(path) catch io.Error { reason: :missing, .. } { break }
    @absorb(unseal(sealed) else fail error.other("{path} is damaged"))
  }

  // A run that failed may have left its last segment's name unsynced, and a power cut mustn't take
  // back what this run goes on to report.
  io.sync(@folder)
}

fn unseal(sealed: [u8]) -> Segment? { bytes.try_decode<Segment>(try seal.open(sealed)) }

fn SegmentFiles.path_of(self, number: Size) -> Path { "{@folder}/{number.zero_pad(8)}.seg" }
