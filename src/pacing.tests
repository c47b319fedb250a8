fn next_within_10_to_150(size: ChunkSize, rows_read: Size, collisions: Size) -> ChunkSize {
  Bounds { least: 10, most: 150 }.next_size(size, rows_read, collisions)
}

test next_within_10_to_150 {
  50, 50, 1   => 100
  50, 50, 2   => 50
  50, 50, 5   => 50
  50, 50, 6   => 25
  50, 49, 0   => 50
  50, 0, 0    => 50
  50, 0, 1    => 25
  100, 100, 0 => 150
  15, 15, 15  => 10
}
