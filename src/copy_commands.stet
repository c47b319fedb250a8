// The commands that make or show a copy.
import error
import io
import ./capture { Engine }
import ./change_log
import ./replica { Replica }
import ./segment_files
import ./sheets

pub fn run_capture(source: Path, copy_folder: Path, options: capture.Options) {
  log = change_log.open(source)
  segment_files.create(copy_folder)
  var engine = Engine.new(log, segment_files.open(copy_folder), options)
  engine.capture()
  Console.print(summary(engine.files.replica))
}

pub fn print_status(copy_folder: Path) {
  Console.print(summary(segment_files.open(copy_folder).replica))
}

pub fn export_rows(copy_folder: Path) {
  files = segment_files.open(copy_folder)
  if not files.replica.is_ready() { fail error.other("the copy isn't ready") }
  sheets.print_rows(files.replica.inventory)
  io.print_error(summary(files.replica))
}

fn summary(replica: Replica) -> Text {
  position = replica.cursor.position
  if replica.is_ready() {
    "ready at position {position}, with {replica.inventory.rows.size.with_noun("row", "rows")}"
  } else {
    ranges = replica.pending.ranges.map(range => "{range}").join(", ")
    "not ready at position {position}, with keys {ranges} to copy"
  }
}
