// Notices when a segment's file is changed, removed or added behind a run's back. To stay cheap, it
// goes by each file's size, time and identity.
import io
import ./segment_folder { SegmentFile, numbers_in, path_of }

pub type Watch {
  folder: Path,
  seen: Map<Size, io.Stat> = Map(),  // Each segment's file, as it was when it was read or sealed.
  unreadable: Set<Size> = Set(),     // The numbers of the files that couldn't be read.
}

pub fn Watch.new(folder: Path) -> Watch { Watch { folder } }

pub fn Watch.note_fetched(edit self, file: SegmentFile) {
  match file.contents {
    :readable(stat, _) => @seen[file.number] = stat
    :unreadable(_) => @unreadable.add(file.number)
  }
}

pub fn Watch.note_sealed(edit self, number: Size) {
  @seen[number] = io.open(path_of(@folder, number)).stat()
}

pub fn Watch.note_removed(edit self, number: Size) { _ = @seen.swap_remove(number) }

// The file has to be one that was read or sealed.
pub fn Watch.is_as_seen(self, number: Size) -> Bool { @stat_of(number) == @seen[number] }

pub fn Watch.is_all_as_seen(self) -> Bool {
  has_no_new_file = numbers_in(@folder).all(number => {
    @seen.has(number) or @unreadable.has(number) or @stat_of(number) is none
  })

  has_no_new_file and @seen.all((number, stat) => @stat_of(number) == stat)
}

fn Watch.stat_of(self, number: Size) -> io.Stat? { io.stat(path_of(@folder, number)) }
