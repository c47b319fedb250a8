// How many rows to read at once. A larger chunk needs fewer markers and syncs, but it keeps its
// markers further apart, so that more of what it reads is stale.

pub type ChunkSize = Int where 1 <= it, "must be 1 or more"

pub data Bounds { least: ChunkSize, most: ChunkSize } where least <= most

// A copy starts small. A run that resumes one goes on from its saved size, within the run's bounds.
pub fn Bounds.size_to_use(self, saved: ChunkSize?) -> ChunkSize {
  claim @least <= result <= @most

  (saved else @least).clamp(@least, @most)
}

// Halves the size if over 10% of a chunk collided, and doubles it if no more than 2% of a full one
// did.
pub fn Bounds.next_size(self, size: ChunkSize, rows_read: Size, collisions: Size) -> ChunkSize {
  require @least <= size <= @most
  claim @least <= result <= @most
  claim (result < size) == (collisions * 10 > rows_read and size > @least)
  claim (result > size) == (collisions * 50 <= rows_read and rows_read == size and size < @most)

  if collisions * 10 > rows_read {
    max(size / 2, @least)
  } else if collisions * 50 <= rows_read and rows_read == size {
    min(rows_read * 2, @most)
  } else {
    size
  }
}
