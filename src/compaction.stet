// Compaction, which seals a ready copy's rows in one segment, and then removes all of the others.
import error
import io
import ./entries { Entry }
import ./segment_files { SegmentFiles }
import ./segment_folder { highest_listed_number }

// Returns how many segments it removed. Call it during a turn.
pub fn compact(edit files: SegmentFiles) -> Size {
  require files.ledger.replica.is_ready()

  // Even if it fails, the copy is as it was, for this run and for a reader of the new segment.
  claim files.ledger.holds_same_as(old files.ledger)
  claim before SegmentFiles.seal_next(_, segment) { (old files.ledger).is_summed_up_by(segment) }
  claim if succeeds {
    files.ledger.losses.is_empty() and files.ledger.last_number == old files.ledger.last_number + 1
  }

  // The new segment is as true of the source as those that it replaces.
  claim before SegmentFiles.seal_next(_, segment) {
    every log: List<Entry> {
      if every earlier in old files.ledger.believed { earlier.is_true_to(log) } {
        segment.is_true_to(log)
      }
    }
  }

  // Only earlier segments are removed, and only once the new one has been saved and read back.
  claim before SegmentFiles.remove_replaced(_, number) {
    number <= old files.ledger.last_number
      and io.save_new returned _
      and last SegmentFiles.is_sealed(_, checked) returned true
      and checked == old files.ledger.last_number + 1
  }

  // Once those before it are gone, only a listing can lead to the new segment.
  if files.ledger.last_number >= highest_listed_number {
    fail error.other("the copy's segment numbers are too high to compact, so start a new copy")
  }

  numbers = files.numbers_on_disk().filter(number => number <= files.ledger.last_number)
  files.seal_next(files.ledger.as_one_segment())
  if not files.is_sealed(files.ledger.last_number) {
    fail error.other("{files.path_of(files.ledger.last_number)} is damaged")
  }

  // Readers rely on the lowest numbers going first.
  for number in numbers { files.remove_replaced(number) }
  files.sync_names()
  numbers.size
}
