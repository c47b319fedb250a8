// Helpers for the tests that run the real main on a simulated machine.
import file_details
import io
import sim
import system
import server/scenarios { CommandResult, read_file_bytes, remove_file, run_command, write_file }
import ./background_stops { BackgroundStops }
import ./main

// The simulated machine has no terminal to stop a job, and calls of the real library are slow
// there.
data NoTerminal {}

NoTerminal is BackgroundStops {
  fn redirect(self) {}
  fn restore(self) -> Int? { none }
}

fn run_main() -> u8 {
  with BackgroundStops = NoTerminal {} { main.main() }
}

// The first line of a load, a dump or an export.
pub const header = "key,name,location,status\n"

// Runs a scene on a machine that has an empty source, in the folder `live`.
pub fn with_source(scene: fn()) {
  scenarios.run(run_main, autostart: false, () => {
    _ = output_of("init live")
    scene()
  })
}

// Runs a command that has to succeed.
pub fn output_of(command: Str) -> Text {
  outcome = run_command(command)
  expect (outcome.exit_code, outcome.stderr) == (0, "")
  outcome.stdout
}

// Runs a command that has to be refused.
pub fn refusal_of(command: Str) -> Text {
  outcome = run_command(command)
  expect outcome.exit_code == 1
  outcome.stderr
}

pub fn run_all(commands: [Text]) {
  for command in commands { _ = output_of(command) }
}

// Runs a command, and pauses it just before one of its file operations, to run `meanwhile`. The
// test is repeated for each operation up to `most`. The second result is none if the command ended
// first.
pub fn run_pausing<R>(
  command: Str,
  most: Int,
  patience: Duration,
  meanwhile: concurrent fn() -> R,
) -> (CommandResult, R?) {
  operation = each(1..=most)
  (outcome, other) =
    sim.pause_at_file_operation(operation, patience, () => run_command(command), _ => meanwhile())
  if operation == most { expect other is none }  // So no operation was left out.
  (outcome, other)
}

// Runs a scene whose source has six rows, with the keys 10, 20 and so on, at position 6.
pub fn with_six_rows(scene: fn()) {
  with_source(() => {
    rows = [10, 20, 30, 40, 50, 60].map(key => "{key},pump,ICU,ready\n").join("")
    expect run_command("load live -", input: "{header}{rows}").exit_code == 0
    scene()
  })
}

pub fn bytes_of(path: Str) -> List<u8> { read_file_bytes(path) else panic("there's such a file") }

pub fn path_of_segment(number: Int, folder: Str = "copy") -> Text {
  "{folder}/segments/{number.zero_pad(8)}.seg"
}

pub fn segment_bytes(number: Int, folder: Str = "copy") -> List<u8> {
  bytes_of(path_of_segment(number, folder))
}

// Segments 1, 3 and 4 are chunks. Segment 2 deletes a row that's in the first.
pub fn with_four_segments(scene: fn()) {
  with_six_rows(() => {
    _ = output_of("capture live copy --max-chunk 2 --chunks 1")
    _ = output_of("delete live 10")
    _ = output_of("capture live copy --max-chunk 2")
    scene()
  })
}

// The status of that copy.
pub const ready_at_13 = "ready at position 13, with 5 rows\n"

// The copy is ready, but segment 1 is damaged, 2 and 5 are missing, and 6 is out of order.
pub fn with_losses_made_good(scene: fn()) {
  with_four_segments(() => {
    write_file(path_of_segment(6), segment_bytes(1))
    damage(path_of_segment(1))
    remove_file(path_of_segment(2))
    _ = output_of("capture live copy")
    scene()
  })
}

// The numbers of the segments in a copy's folder.
pub fn segment_numbers(folder: Path = "copy") -> List<Int> {
  io.list_names("{folder}/segments").filter_map(name => (try name.strip_suffix(".seg")).to_int())
}

// Flips a bit of one byte in a file. In a log, the default is in the first frame's batch.
pub fn damage(path: Str, at: Size = 20) {
  var contents = bytes_of(path)
  contents[at] ^= 0x40
  write_file(path, contents)
}

// Damages segment 2, and leaves its size and time as they were.
pub fn decay() {
  path = system.any_path(path_of_segment(2))
  before = io.stat(path) else panic("the copy has that segment")
  io.open_to_write(path).write_at(20, "decay")
  file_details.set_times(path, before.modified, before.modified)
  expect io.stat(path) == before
}

// Makes one folder hold just what another does, as a backup or a restore would.
pub fn mirror(from: Path, to: Path) {
  io.remove_tree(to)
  io.make_folders(to)
  for entry in io.list(from) {
    if entry.stat.kind is :folder {
      mirror("{from}/{entry.name}", "{to}/{entry.name}")
    } else {
      io.copy_file("{from}/{entry.name}", "{to}/{entry.name}")
    }
  }
}

// Copies a segment from the folder `backup` into the copy.
pub fn put_back(number: Int) {
  write_file(path_of_segment(number), segment_bytes(number, "backup"))
}

// Makes `foreign`, a copy of another source, whose log is shorter than `live`'s or longer.
fn capture_foreign() {
  run_all(["init other", "churn other --commits 1 --batch {each(1, 50)}", "capture other foreign"])
}

// Three segments from such a copy. The first and the third each cover every key.
pub fn foreign_segments() -> List<List<u8>> {
  capture_foreign()
  _ = output_of("recopy other foreign 0..end")
  [1, 2, 3].map(number => segment_bytes(number, "foreign"))
}

// A compacted segment from such a copy, with that number.
pub fn foreign_compacted_segment(number: Int) -> List<u8> {
  capture_foreign()
  for key in 2..number {
    run_all(["put other {key} ghost ward new", "capture other foreign"])
  }

  _ = output_of("compact foreign")
  segment_bytes(number, "foreign")
}

// The commands that only read a copy.
pub const reports: List<Text> = [
  "status copy",
  "export copy",
  "export copy --keys 5..35",
  "verify live copy",
]

pub fn answers() -> List<CommandResult> { reports.map(report => run_command(report)) }

// Expects a copy to be ready, and to equal the source at the position that it states.
pub fn expect_exact_copy(folder: Str = "copy") {
  exported = run_command("export {folder}")
  expect exported.exit_code == 0 and exported.stderr.starts_with("ready at position ")
  position = position_in(exported.stderr)
  expect exported.stdout == output_of("dump live --at {position}")
  expect exported.stdout == replayed(output_of("log live"), position)
}

// Expects an export of a range to be refused for just the parts of it that `status` says are still
// to copy. If there are none, it has to equal that part of the source at the copy's position.
pub fn expect_exact_range_or_refusal(first: Int, last: Int) {
  state = Text(output_of("status copy").lines()[0])
  parts = state.words().filter_map(word => {
    (start, end) = word.trim_suffix(",").cut_text("..")
    low = max(first, try start.to_int())
    high = if end == "end" { last } else { min(last, try end?.to_int()) }
    if low <= high { Text("{low}..{high}") } else { none }
  })

  exported = run_command("export copy --keys {first}..{last}")
  if not parts.is_empty() {
    expect exported == refused_for(parts.join(", "))
    return
  }

  position = position_in(state)
  rows = replayed(output_of("log live"), position)
    .lines()
    .filter(line => line.cut(',').0.to_int() is some(key) and first <= key <= last)
    .map(line => "{line}\n")
  verdict = if state.starts_with("ready") { Text("ready") } else { "keys {first}..{last} copied" }
  expect exported == export_of(verdict, position, rows)
}

pub fn export_of(verdict: Str, position: Int, rows: [Text]) -> CommandResult {
  CommandResult {
    stdout: header + rows.join(""),
    stderr: "{verdict} at position {position}, with {rows.size.with_noun("row", "rows")}\n",
  }
}

pub fn refused_for(ranges: Str) -> CommandResult {
  CommandResult {
    exit_code: 1,
    stderr: "weave: the copy isn't ready, with keys {ranges} to copy\n",
  }
}

pub fn position_in(text: Str) -> Int {
  rest = text.cut_text("at position ").1 else panic("it states a position")
  rest.cut(',').0.trim().to_int() else panic("a position is a number")
}

// The rows after that many entries of a printed log. `export` and `dump` share their replay and
// their printing of rows, and this uses neither. No cell may have a line break.
fn replayed(log: Str, position: Int) -> Text {
  var lines = Map<Int, Text>()
  for line in log.lines()[1..=position] {
    [_, kind, key, ..] = line.split(',').list() else panic("an entry has six cells")
    number = key.to_int() else continue
    lines[number] = if kind == "put" { "{line.cut_text(",put,").1 else ""}\n" } else { "" }
  }

  header + lines.keys().sorted().map(number => lines[number]).join("")
}

// What a command should say if it has kept that many commits from beyond the head.
pub fn recovery_notice(count: Int) -> Text {
  if count == 0 { return "" }
  "weave: recovered {count} commit{if count == 1 { "" } else { "s" }} from beyond the source's head\n"
}
