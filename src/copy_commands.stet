// The commands that make or show a copy.
import error
import io
import system
import tasks
import ./capture { Engine }
import ./change_log { ChangeLog }
import ./compaction
import ./entries { Entry }
import ./frames { reads_back_as }
import ./keys { AssetKey, KeyRange, all_keys }
import ./ledger { Ledger }
import ./segment_files { SegmentFiles }
import ./sheets

pub fn run_capture(source: Path, copy_folder: Path, options: capture.Options) {
  log = open_source(source, copy_folder)
  segment_files.create(copy_folder)
  drive(Engine.new(log, segment_files.open(copy_folder), options), none, options.follow)
}

pub fn recopy(source: Path, copy_folder: Path, range: KeyRange, options: capture.Options) {
  log = open_source(source, copy_folder)
  drive(Engine.new(log, segment_files.open(copy_folder), options), range, options.follow)
}

// A run locks both of these folders. If they were one, it would wait for itself, and so would every
// writer.
fn open_source(source: Path, copy_folder: Path) -> ChangeLog {
  log = change_log.open(source)
  if io.is_same_file(source, "{copy_folder}/segments") {
    fail error.other("the copy's segments can't go in the source's folder")
  }

  log
}

// A run that follows the source gives up its turn during each pause, so a recopy can come between.
fn drive(take engine: Engine, suspect: KeyRange?, follow: Duration?) {
  proved require every log: List<Entry> { engine.reads_from(log) }

  first_turn = engine.capture(suspect)
  print_state(engine.files.ledger)
  end_round(edit engine.files, first_turn)

  pause = follow else return
  while tasks.sleep(pause) is :woke {
    invariant every log: List<Entry> {
      if reads_back_as(log) { engine.reads_from(log) }
    }

    (reported, losses) = (summary(engine.files.ledger), engine.files.ledger.losses)
    turn = engine.capture(none)
    if engine.files.ledger.losses != losses {
      print_state(engine.files.ledger)
    } else if summary(engine.files.ledger) != reported {
      Console.print(summary(engine.files.ledger))
    }

    end_round(edit engine.files, turn)
  }
}

// A round has only kept its turn if the copy is due to be compacted.
fn end_round(edit files: SegmentFiles, take turn: io.Lock?) {
  if turn is not none { run_compaction(edit files) }
}

pub fn compact(copy_folder: Path) {
  claim ChangeLog.append never called and change_log.create never called

  var files = segment_files.open(copy_folder)
  _turn = files.take_turn()
  _ = files.reread_if_decayed()
  if not files.ledger.replica.is_ready() { fail error.other("the copy isn't ready") }

  print_state(files.ledger)
  if files.numbers_on_disk().size == 1 and files.ledger.losses.is_empty() {
    Console.print("nothing to compact")
  } else {
    run_compaction(edit files)
  }
}

// Call this once the copy's state has been printed.
fn run_compaction(edit files: SegmentFiles) {
  // A loss mustn't be cleared while its report is still in a buffer, or if that has been lost.
  if Stdout.flush() is :failed(_) { fail error.other("the copy's state couldn't be printed") }

  removed = compaction.compact(edit files)
  Console.print("compacted {removed.with_noun("segment", "segments")}")
}

pub fn print_status(copy_folder: Path) { print_state(segment_files.open(copy_folder).ledger) }

pub fn export_rows(copy_folder: Path, wanted: KeyRange?) {
  spec asked = wanted else all_keys

  // The rows are an exact range's, and the position that's stated is the same copy's.
  claim before sheets.print_rows(rows) {
    last segment_files.open returned files
      and files.ledger.is_exact_in(asked)
      and files.ledger.replica.inventory.is_listed_by(rows, asked)
  }

  claim if succeeds { sheets.print_rows returned _ and io.print_error called }
  claim segment_files.open.calls.size <= 1 and sheets.print_rows.calls.size <= 1
  claim before io.print_error(line) { is_honest_notice(line) }
  claim before io.print_error(line) {
    last segment_files.open returned files
      and last sheets.print_rows(rows) returned _
      and line
        == if files.ledger.replica.is_ready() {
          ready_line(files.ledger.replica.cursor.position, rows.entries().size)
        } else {
          copied_line(asked, files.ledger.replica.cursor.position, rows.entries().size)
        }
  }

  // No key outside the range holds it up.
  claim after segment_files.open returned files {
    sheets.print_rows called
      or any key: AssetKey { asked.has(key) and files.ledger.replica.pending.has(key) }
  }

  claim never uses files except [files.read, io.sync]

  files = segment_files.open(copy_folder)
  replica = files.ledger.replica
  range = wanted else all_keys
  pending = replica.pending.inside(range)
  if not pending.is_empty() {
    if wanted is none { fail error.other("the copy isn't ready") }
    fail error.other("the copy isn't ready, with keys {system.unquoted_line("{pending}")} to copy")
  }

  rows = replica.inventory.rows_in(range)
  sheets.print_rows(rows)
  (position, count) = (replica.cursor.position, rows.count())
  io.print_error(
    if replica.is_ready() {
      ready_line(position, count)
    } else {
      copied_line(range, position, count)
    }
  )
}

// Compares every covered key with the source, as it was at the copy's position.
pub fn verify(source: Path, copy_folder: Path) {
  // It only passes a copy that's right, whatever the segments hold.
  claim every history: List<Entry> {
    if succeeds and reads_back_as(history) {
      last segment_files.open returned files and files.ledger.replica.agrees_with(history)
    }
  }

  log = change_log.open(source)
  files = segment_files.open(copy_folder)
  replica = files.ledger.replica
  log.check_continues(replica.cursor)
  wrong = replica.inventory.keys_that_differ(log.inventory_at(replica.cursor.position))
    .filter(key => not replica.pending.has(key))

  print_state(files.ledger)
  for key in wrong { Console.print("key {key} differs") }
  if (wrong.first(), wrong.last()) is (some(first), some(last)) {
    fail error.other("the copy differs from the source, so recopy {KeyRange { first, last }}")
  }

  Console.print("every covered key matches the source")
}

fn print_state(ledger: Ledger) {
  Console.print(summary(ledger))
  for loss in ledger.losses { Console.print(loss.sentence()) }
}

// If the line says "ready", it's the summary of an exact copy, and gives that copy's position.
pub spec fn is_honest(line: [u8]) -> Bool {
  if line.starts_with("ready") {
    any summary(ledger) returned _ {
      ledger.is_exact_in(all_keys) and says_ready_at(line, ledger.replica.cursor.position)
    }
  }
}

// The same for standard error, where the copy is the one that has just been read.
pub spec fn is_honest_notice(line: [u8]) -> Bool {
  if line.starts_with("ready") {
    last segment_files.open returned files
      and files.ledger.is_exact_in(all_keys)
      and says_ready_at(line, files.ledger.replica.cursor.position)
  }
}

spec fn says_ready_at(line: [u8], position: Size) -> Bool {
  line.starts_with("ready at position {position},")
}

fn summary(ledger: Ledger) -> Text {
  claim if ledger.replica.is_ready() {
    ledger.is_exact_in(all_keys) and says_ready_at(result, ledger.replica.cursor.position)
  } else {
    result.starts_with("not ready")
  }

  replica = ledger.replica
  position = replica.cursor.position
  if replica.is_ready() {
    ready_line(position, replica.inventory.rows.size)
  } else {
    "not ready at position {position}, with keys {replica.pending} to copy"
  }
}

fn ready_line(position: Size, row_count: Size) -> Text {
  "ready at position {position}, with {row_count.with_noun("row", "rows")}"
}

fn copied_line(range: KeyRange, position: Size, row_count: Size) -> Text {
  claim not result.starts_with("ready")

  "keys {range} copied at position {position}, with {row_count.with_noun("row", "rows")}"
}
