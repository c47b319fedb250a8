// Finds a copy's segment files, and reads their bytes. That takes no lock, so other runs may be
// adding and removing them meanwhile. They do each of those in order of number.
import io

pub data SegmentFile { number: Size, contents: Contents }
pub type Contents = readable(stat: io.Stat, sealed: List<u8>) | unreadable(io.Error)

// Returns none if there's no such file.
pub fn fetch(folder: Path, number: Size) -> SegmentFile? {
  contents = read_contents(path_of(folder, number)) catch e {
    if e.reason is :missing { return none }
    Contents.unreadable(e)
  }

  SegmentFile { number, contents }
}

fn read_contents(path: Path) -> Contents {
  file = io.open(path)
  stat = file.stat()  // This comes first, so that a change just after the read isn't missed.
  :readable(stat, file.read_all())
}

// One pass over the files, in order of number.
pub type Walk {
  folder: Path,
  folder_stat: io.Stat?,  // From just before the listing.
  listed: List<Size>,
  last_tried: Size = 0,
  last_read: (Size, io.Stat)? = none,
}

pub fn Walk.new(folder: Path) -> Walk {
  folder_stat = io.stat(folder)
  Walk { folder, folder_stat, listed: numbers_in(folder) }
}

pub fn Walk.next(edit self) -> SegmentFile? {
  loop {
    // An unreadable file counts as a gap, since the same error may be given for every number.
    is_at_gap = @last_tried > (@last_read?.0 else 0)
    @last_tried = if is_at_gap { try @far_side_of(@last_tried) } else { @last_tried + 1 }
    if take fetch(@folder, @last_tried) is some(file) {
      if file.contents is :readable(stat, _) { @last_read = (file.number, stat) }
      return file
    }
  }
}

// A listing can miss a file that's being added, so it's only used to get across a gap.
fn Walk.far_side_of(self, gap: Size) -> Size? {
  var number = try @listed.get(@listed.partition_point(listed => listed <= gap))
  while number - 1 > gap and io.exists(path_of(@folder, number - 1)) { number -= 1 }
  number
}

// Whether a compaction may have removed a file that this finished walk needed. If the last one that
// it read is still there, nothing later has been removed. So that was the newest, and the walk has
// had the latest compacted segment and all that came after it.
pub fn Walk.was_overtaken(self) -> Bool {
  fell_short = (@last_read?.0 else 0) < (@listed.last() else 0)
  if fell_short { return numbers_in(@folder) != @listed }

  // A listing that a compaction cuts across can miss both the old segments and the new one.
  (number, stat) = @last_read else return io.stat(@folder) != @folder_stat
  io.stat(path_of(@folder, number)) != stat
}

// Holds all of the files in memory. That's much quicker than a compaction, so they can't keep
// overtaking it, as they could a reader that stopped to decode each file.
pub fn fetch_all(folder: Path) -> List<SegmentFile> {
  loop {
    var walk = Walk.new(folder), files = List<SegmentFile>()
    while take walk.next() is some(file) { files.push(file) }
    if not walk.was_overtaken() { return files }
  }
}

pub fn path_of(folder: Path, number: Size) -> Path { "{folder}/{name_of(number)}" }

pub fn numbers_in(folder: Path) -> List<Size> {
  io.list_names(folder).filter_map(name => number_of(name)).sorted()
}

pub fn name_of(number: Size) -> Text { "{number.zero_pad(8)}.seg" }

// At a thousand segments a second, a copy would take 30,000 years to get this far.
pub const highest_listed_number = 1_000_000_000_000_000

pub fn number_of(name: Str) -> Size? {
  // Whatever a stray file is called, there are as many numbers again to carry on with.
  claim if result is some(found) { Size.of(2 * found) is not none }

  number = try Size.of(try name.cut('.').0.parse_digits(10))
  if 1 <= number <= highest_listed_number and name == name_of(number) { number } else { none }
}
