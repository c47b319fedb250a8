// A copy's id is a random number that each of its segments carries. It's saved apart from them, so
// that another copy's segment can't bring its own.
import io
import ./seal

// Does nothing if an id has been chosen already.
pub fn choose(file: Path) {
  claim before io.save_new(path, _, _) { path == file }

  id = u64(Random.below(Int.max_value()))
  io.save_new(file, seal.close(concat([id.le_bytes()]))) catch io.Error { reason: :exists, .. } {}
}

// Returns none if the file is damaged or missing. Earlier versions didn't save one.
pub fn read(file: Path) -> Int? {
  sealed = io.read(file) catch io.Error { reason: :missing, .. } { return none }
  contents = try seal.open(sealed)
  Int.of(try contents.le64(0))
}
