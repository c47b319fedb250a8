import system { FakeDisk }

with Fs, Disk, FileInfo, FileControl = FakeDisk.new()

// The numbers that a walk finds if its listing was out of date, or none if it knows to start again.
fn found_with(listed: List<Size>, present: [Size]) -> List<Size>? {
  io.make_folders("segments")
  for number in present { io.save(path_of("segments", number), "x") }

  var walk = Walk { folder: "segments", folder_stat: none, listed }, found = List<Size>()
  while walk.next() is some(file) { found.push(file.number) }
  if walk.was_overtaken() { none } else { found }
}

test "a walk finds the files that its listing missed, on either side of one that it has" {
  expect found_with([2, 7], [5, 6, 7, 8]) is some([5, 6, 7, 8])
}

test "a walk starts again if its listing had none of the files that are left" {
  expect found_with([], [5]) is none
  expect found_with([2, 3], [5]) is none
}

test "a walk starts again if it only reached replaced files that had been put back" {
  expect found_with([1, 2, 3], [1, 5]) is none
}
