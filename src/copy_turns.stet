// One run at a time writes a copy. It takes its turn by locking the folder of segments.
import error
import io

pub type Turns {
  folder: Path,
  locked: io.Stat? = none,  // What `folder` named when the latest turn began.
}

pub fn Turns.new(folder: Path) -> Turns { Turns { folder } }

// Keeps other writers out until the result is dropped.
pub fn Turns.wait_for_lock(edit self) -> io.Lock {
  @locked = io.stat(@folder)
  loop {
    return io.lock("{@folder}/", wait: 10s) catch io.Error { reason: :busy, .. } {
      Log.line("waiting for another run that is writing this copy")
      continue
    }
  }
}

// A lock doesn't cover a new folder that has taken the old one's name.
pub fn Turns.check_still_locked(self) {
  folders = (@locked, io.stat(@folder))
  if folders is (some(locked), some(now)) and now.is_same_file(locked) { return }
  fail error.other("{@folder} was removed or replaced while this run was writing it")
}
