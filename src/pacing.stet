// How many rows to read at once. A larger chunk needs fewer markers and syncs, but it keeps its
// markers further apart, so that more of what it reads is stale.

pub type ChunkSize = Int where 1 <= it, "must be 1 or more"

pub data Bounds { least: ChunkSize, most: ChunkSize } where least <= most

// Whether a copy has fallen behind, if it has that many entries still to seal as a chunk begins.
pub fn is_far_behind(backlog: Int) -> Bool { backlog >= 10_000 }

// A copy starts small. A run that resumes one goes on from its saved size, within the run's bounds.
// But each chunk has to seal all that came in during the one before, so a copy that's behind takes
// as few as it can, whatever collides.
pub fn Bounds.size_to_use(self, saved: ChunkSize?, is_behind: Bool) -> ChunkSize {
  claim @least <= result <= @most
  claim if is_behind { result == @most }
  claim if not is_behind and saved is some(size) and @least <= size <= @most { result == size }

  if is_behind { @most } else { (saved else @least).clamp(@least, @most) }
}

// Halves the size if over 10% of a chunk collided, and doubles it if no more than 2% of a full one
// did.
pub fn Bounds.next_size(self, size: ChunkSize, rows_read: Size, collisions: Size) -> ChunkSize {
  require @least <= size <= @most
  claim @least <= result <= @most
  claim (result < size) == (collisions * 10 > rows_read and size > @least)
  claim (result > size) == (collisions * 50 <= rows_read and rows_read == size and size < @most)

  if collisions * 10 > rows_read {
    max(size / 2, @least)
  } else if collisions * 50 <= rows_read and rows_read == size {
    min(rows_read * 2, @most)
  } else {
    size
  }
}
