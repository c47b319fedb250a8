// Compaction, through the whole program.
import file_details
import io
import system
import tasks
import server/scenarios {
  CommandResult, power_loss, read_file, read_file_bytes, remove_file, run_command, set_disk_fault,
  start_command, wait, write_file,
}
import ./helpers {
  damage, expect_exact_copy, expect_exact_range_or_refusal, foreign_compacted_segment, header,
  mirror, output_of, path_of_segment, refusal_of, run_all, run_pausing, segment_bytes,
  segment_numbers, with_four_segments, with_six_rows, with_source,
}

with scenarios

const reports: List<Text> = [
  "status copy",
  "export copy",
  "export copy --keys 5..35",
  "verify live copy",
]

fn answers() -> List<CommandResult> { reports.map(report => run_command(report)) }

// What `with_four_segments` makes.
const ready = "ready at position 13, with 5 rows\n"

test "exactly one segment remains, with the next number, and every report is as it was" {
  with_four_segments(() => {
    before = answers()
    expect output_of("compact copy") == "{ready}compacted 4 segments\n"
    power_loss()
    expect io.list_names("copy/segments") == ["00000005.seg"]
    expect answers() == before

    sealed = segment_bytes(5)
    expect output_of("compact copy") == "{ready}nothing to compact\n"
    expect segment_numbers() == [5] and segment_bytes(5) == sealed
  })
}

test "it needs no source, and leaves alone what isn't a segment" {
  with_four_segments(() => {
    io.remove_tree("live")
    others = ["notes", "7.seg", "00000000.seg", "00000002.seg.bak", "old/00000001.seg"]
    for name in others { write_file("copy/segments/{name}", "x") }
    id = read_file_bytes("copy/copy.id")

    expect output_of("compact copy") == "{ready}compacted 4 segments\n"
    expect others.all(name => read_file("copy/segments/{name}") == "x")
    expect read_file_bytes("copy/copy.id") == id
  })
}

test "no deleted or replaced row is left, and the copy is about as small as a fresh one" {
  with_source(() => {
    for change in ["put live 1 erased a b", "put live 2 stale a b", "delete live 1"] {
      _ = output_of(change)
      _ = output_of("capture live copy")
    }

    _ = output_of(each("put live 2 current a b", "delete live 2"))
    for folder in ["copy", "fresh"] { _ = output_of("capture live {folder}") }
    _ = output_of("compact copy")
    sealed = segment_bytes(5)
    expect not sealed.contains("erased") and not sealed.contains("stale")
    expect sealed.size <= segment_bytes(1, "fresh").size + 20
    expect_exact_copy()
  })
}

test "a copy that isn't ready is refused and left untouched" {
  with_four_segments(() => {
    if each(true, false) {
      damage(path_of_segment(2))
    } else {
      _ = output_of("recopy live copy 20 --chunks 0")
    }

    before = segment_numbers().map(number => (number, segment_bytes(number)))
    expect run_command("compact copy")
      == CommandResult { exit_code: 1, stderr: "weave: the copy isn't ready\n" }
    expect segment_numbers().map(number => (number, segment_bytes(number))) == before
    expect refusal_of("compact live") == "weave: \"live\" isn't a copy\n"
  })
}

// The copy is ready, but segment 1 is damaged, 2 and 5 are missing, and 6 is out of order.
fn with_losses_made_good(scene: fn()) {
  with_four_segments(() => {
    write_file(path_of_segment(6), segment_bytes(1))
    damage(path_of_segment(1))
    remove_file(path_of_segment(2))
    _ = output_of("capture live copy")
    scene()
  })
}

test "losses are reported one last time, and their segments are removed" {
  with_losses_made_good(() => {
    status = output_of("status copy")
    expect status.lines().size == 5 and segment_numbers() == [1, 3, 4, 6, 7]
    expect output_of("compact copy") == "{status}compacted 5 segments\n"
    expect segment_numbers() == [8]
    expect output_of("status copy") == "{status.lines()[0]}\n"
    expect_exact_copy()
  })
}

test "a single segment is only compacted if there's a loss" {
  with_six_rows(() => {
    _ = output_of("capture live copy")
    expect output_of("compact copy") == "ready at position 8, with 6 rows\nnothing to compact\n"

    damage(path_of_segment(1))
    _ = output_of("capture live copy")
    remove_file(path_of_segment(1))
    expect output_of("compact copy") == """
      ready at position 10, with 6 rows
      segment 1 is missing, so only later chunks count
      compacted 1 segment

      """
    expect segment_numbers() == [3]
  })
}

test "later runs go on as they would have, with the same chunk sizes" {
  with_source(() => {
    _ = output_of("churn live --commits 1 --batch 200 --keys 100")
    _ = output_of("capture live copy --min-chunk 2 --max-chunk 16")
    mirror("live", "twin")
    mirror("copy", "whole")
    _ = output_of("compact copy")

    _ = output_of("init other")
    _ = output_of("churn other --commits 1 --batch 300")
    expect refusal_of("capture other copy").contains("doesn't continue this copy")

    for source in ["live", "twin"] { _ = output_of("delete {source} 7") }
    expect output_of("capture live copy") == output_of("capture twin whole")
    recopied = output_of("recopy live copy 0..end --min-chunk 2")
    expect recopied == output_of("recopy twin whole 0..end --min-chunk 2")
    expect recopied.lines()[0].contains(": 16 read")
    expect_exact_copy()
  })
}

test "it waits its turn, and goes by the copy as it is then" {
  with_six_rows(() => {
    capture = start_command("capture live copy --max-chunk 2 --row-time 1m")
    wait(3m)
    compact = start_command("compact copy")
    expect capture.wait_for_exit(1h) == 0 and compact.wait_for_exit(1m) == 0
    expect compact.stdout() == "ready at position 12, with 6 rows\ncompacted 3 segments\n"
  })
}

test "a follower lets it in, and carries on without copying a range again" {
  with_four_segments(() => {
    follower = start_command("capture live copy --follow 1m")
    wait(10s)
    _ = output_of("compact copy")
    _ = output_of("delete live 20")
    if each(false, true) {
      _ = output_of("capture live copy")
      _ = output_of("compact copy")
    }

    wait(2m)
    follower.signal(:kill)
    expect follower.stdout() == "{ready}ready at position 14, with 4 rows\n"
    expect_exact_copy()
  })
}

test "whatever fails in a compaction, no answer changes, and the next one finishes it" {
  with_four_segments(() => {
    before = answers()
    outcome = simulate(() => run_command("compact copy"))
    if each(false, true) { power_loss() }
    if outcome.exit_code == 0 { expect segment_numbers() == [5] }
    expect answers() == before

    _ = output_of("compact copy")
    power_loss()
    expect segment_numbers().size == 1 and answers() == before
  })
}

test "on a full disk it fails, and removes nothing" {
  with_four_segments(() => {
    before = answers()
    set_disk_fault(:full)
    outcome = run_command("compact copy")
    set_disk_fault(:ok)
    expect (outcome.exit_code, outcome.stdout) == (1, ready)
    expect segment_numbers() == [1, 2, 3, 4] and answers() == before
  })
}

test "it removes nothing if its new segment doesn't read back sound" {
  with_four_segments(() => {
    set_disk_fault(:slow(1s))
    compact = start_command("compact copy")
    while not segment_numbers().has(5) { wait(100ms) }
    damage(path_of_segment(5))
    expect compact.wait_for_exit(1m) == 1
    expect segment_numbers() == [1, 2, 3, 4, 5]
  })
}

// No compaction or report here has that many file operations.
const most_operations = 120

test "it stops removing segments if its new one is taken away" {
  with_four_segments(() => {
    (outcome, _) = run_pausing("compact copy", most_operations, 1h, () => {
      if segment_numbers() == [2, 3, 4, 5] { remove_file(path_of_segment(5)) }
    })

    // It may have been just about to remove segment 2.
    expect (outcome.exit_code, segment_numbers()) is (0, [5]) | (1, [2, 3, 4]) | (1, [3, 4])
  })
}

test "it refuses to give its segment a number that no listing would find" {
  with_four_segments(() => {
    write_file(path_of_segment(999_999_999_999_999), "x")
    _ = output_of("capture live copy")
    before = answers()
    expect refusal_of("compact copy").contains("numbers are too high")
    expect answers() == before
    expect_exact_copy()
  })
}

test "a compacted segment can be lost like any other, and a capture makes up for it" {
  with_four_segments(() => {
    _ = output_of("compact copy")
    _ = output_of("delete live 20")
    is_last = each(true, false)
    if not is_last { _ = output_of("capture live copy") }

    fault = each("damaged", "missing", "from another copy")
    match fault {
      "damaged" => damage(path_of_segment(5))
      "missing" => remove_file(path_of_segment(5))
      else => write_file(path_of_segment(5), foreign_compacted_segment(5))
    }

    status = output_of("status copy")
    if is_last and fault == "missing" {
      expect status == "not ready at position 0, with keys 0..end to copy\n"
    } else {
      expect status.ends_with(" {fault}, so only later chunks count\n")
    }

    expect refusal_of("export copy") == "weave: the copy isn't ready\n"
    _ = output_of("capture live copy")
    expect_exact_copy()
  })
}

test "a compacted segment that's repeated doesn't cover a suspect range" {
  with_four_segments(() => {
    _ = output_of("compact copy")
    _ = output_of("recopy live copy 10..20 --chunks 0")
    write_file(path_of_segment(7), segment_bytes(5))
    expect output_of("status copy") == """
      not ready at position 13, with keys 0..end to copy
      segment 7 is out of order, so only later chunks count

      """
  })
}

test "reports neither wait nor change, wherever a compaction has got to" {
  with_four_segments(() => {
    before = answers()
    (outcome, _) = run_pausing("compact copy", most_operations, 1h, () => {
      start = Clock.now()
      expect answers() == before and Clock.now() - start < 1m
    })

    expect outcome.exit_code == 0
  })
}

test "wherever a report has got to, a compaction doesn't change it" {
  with_four_segments(() => {
    report = each(reports)
    before = run_command(report)
    (outcome, _) = run_pausing(report, most_operations, 1h, () => output_of("compact copy"))
    expect outcome == before
  })
}

test "nor do several, with captures between them" {
  with_four_segments(() => {
    if each(false, true) { _ = output_of("compact copy") }
    (outcome, _) = run_pausing("status copy", most_operations, 1h, () => {
      for key in [20, 30, 40] {
        _ = output_of("compact copy")
        _ = output_of("delete live {key}")
        _ = output_of("capture live copy")
      }
    })

    expect (outcome.exit_code, outcome.stderr) == (0, "")
    expect outcome.stdout == ready or outcome.stdout == "ready at position 16, with 2 rows\n"
  })
}

test "two compactions, a capture and every report can all run at once" {
  with_four_segments(() => {
    _ = output_of("delete live 20")
    before = answers()
    commands: List<Text> = reports + ["compact copy", "capture live copy", "compact copy"]
    outcomes = simulate(only: [], () => tasks.map(commands, command => run_command(command)))
    expect outcomes.all(outcome => outcome.exit_code == 0)
    for index, after in answers() {
      expect outcomes[index] == before[index] or outcomes[index] == after
    }

    expect output_of("status copy") == "ready at position 14, with 4 rows\n"
    expect_exact_copy()
  })
}

test "a replaced segment that can't be read fails nothing" {
  with_four_segments(() => {
    before = answers()
    _ = output_of("compact copy")
    write_file("{path_of_segment(2)}/stray", "x")
    expect answers() == before and output_of("capture live copy") == ready
    expect output_of("compact copy") == "{ready}nothing to compact\n"
  })
}

fn put_back(number: Int) {
  write_file(path_of_segment(number), segment_bytes(number, "backup"))
}

test "whichever replaced segments are put back, nothing changes, and a compaction removes them" {
  with_losses_made_good(() => {
    mirror("copy", "backup")
    _ = output_of("compact copy")
    before = answers()
    follower = start_command("capture live copy --follow 1m")
    wait(10s)

    put_back(each(1, 3))
    for number in [4, 6, 7] {
      if each(true, false) { put_back(number) }
    }

    wait(2m)
    follower.signal(:kill)
    expect answers() == before and follower.stdout() == before[0].stdout

    count = segment_numbers().size
    expect output_of("compact copy") == "{before[0].stdout}compacted {count} segments\n"
    expect segment_numbers() == [9] and answers() == before
  })
}

test "a replaced segment doesn't count even if it's further on in the log" {
  with_four_segments(() => {
    mirror("copy", "ahead")
    _ = output_of("recopy live ahead 0..end")
    _ = output_of("compact copy")
    write_file(path_of_segment(3), segment_bytes(6, "ahead"))
    expect output_of("status copy") == ready

    // Just before the compacted one, it's a sign that the two have different histories.
    write_file(path_of_segment(4), segment_bytes(3))
    expect output_of("status copy")
      .ends_with("segment 5 is out of order, so only later chunks count\n")
    _ = output_of("capture live copy")
    expect_exact_copy()
  })
}

// Takes the source and its copy back to a backup, and leaves the copy that's given up in `backup`.
fn restore_after(mistakes: [Text]) {
  mirror("live", "old_live")
  mirror("copy", "old_copy")
  run_all(mistakes)
  mirror("copy", "backup")
  mirror("old_live", "live")
  mirror("old_copy", "copy")
}

test "a compacted segment from history that a restore took back is out of order" {
  with_source(() => {
    run_all(["put live 1 Pump ICU ready", "capture live copy"])
    restore_after(["put live 1 Mistake ICU ready", "capture live copy --compact-at 2"])
    run_all(["delete live 1", "capture live copy"])
    put_back(3)

    expect output_of("status copy") == """
      not ready at position 4, with keys 0..end to copy
      segment 3 is out of order, so only later chunks count

      """
    for command in ["export copy", "compact copy"] {
      expect refusal_of(command) == "weave: the copy isn't ready\n"
    }

    expect segment_numbers() == [1, 2, 3]
    _ = output_of("capture live copy")
    expect run_command("export copy").stdout == header
    expect_exact_copy()
  })
}

// Two histories part after segment 1. Each seals a segment 2, and one of them compacts that into
// segment 3 and may carry on. Either may be the one that's taken back, and either may be longer.
test "whichever history the source has kept, a copy that mixes two is refused until it's made good" {
  with_six_rows(() => {
    _ = output_of("capture live copy")
    plain: List<Text> = ["churn live --commits 1 --batch {each(1, 2, 9)}", "capture live copy"]
    compacting: List<Text> = ["churn live --commits 2 --seed 2", "capture live copy --compact-at 2"]
    later: List<Text> = ["delete live 10", "capture live copy", "recopy live copy 0..end"]
    compacted = compacting + later[..each(0, 2, 3)]
    (lost, kept) = if each(true, false) { (compacted, plain) } else { (plain, compacted) }

    restore_after(lost)
    run_all(kept)
    for number in 2..=6 {
      if segment_numbers("backup").has(number) { put_back(number) }
    }

    if each(false, true) { remove_file("copy/copy.id") }
    numbers = segment_numbers()
    expect output_of("status copy").contains("segment 3 is out of order")
    for command in ["export copy", "export copy --keys 20", "compact copy"] {
      expect refusal_of(command).starts_with("weave: the copy isn't ready")
    }

    _ = output_of("init other")
    expect refusal_of("capture other copy").contains("doesn't continue this copy")
    expect segment_numbers() == numbers

    printed = output_of(each("capture live copy", "recopy live copy 20"))
    expect printed.ends_with("\n" + output_of("status copy"))
    for _ in 0..2 {
      expect_exact_copy()
      expect run_command("export copy").stdout == output_of("dump live")
      _ = output_of("compact copy")
    }
  })
}

test "a compacted segment goes by the one just before it, even if that isn't believed" {
  with_four_segments(() => {
    mirror("copy", "backup")
    mirror("copy", "ahead")
    run_all(["recopy live ahead 0..end", "compact copy"])
    write_file(path_of_segment(3), segment_bytes(6, "ahead"))

    // Both of these end before segment 3 does, but only one ends where segment 5 does.
    number = each(4, 2)
    write_file(path_of_segment(4), segment_bytes(number, "backup"))
    status = output_of("status copy")
    expect if number == 4 { status == ready } else { status.contains("segment 5 is out of order") }
    _ = output_of("capture live copy")
    expect_exact_copy()
  })
}

fn lose_id_file() {
  if each(true, false) { remove_file("copy/copy.id") } else { damage("copy/copy.id", 3) }
}

test "it writes no new id for a copy whose id file is missing or damaged" {
  with_four_segments(() => {
    lose_id_file()
    id_file = read_file_bytes("copy/copy.id")
    mirror("copy", "backup")
    _ = output_of(each("compact copy", "capture live copy --compact-at 2"))
    expect segment_numbers() == [5] and read_file_bytes("copy/copy.id") == id_file

    // If the compacted segment had a new id, this would make it look like another copy's.
    put_back(1)
    expect output_of("status copy") == ready
  })
}

test "with no id file, a replaced stray that's left first doesn't give the copy its id" {
  with_four_segments(() => {
    lose_id_file()
    write_file(path_of_segment(3), foreign_compacted_segment(3))
    _ = output_of("capture live copy")
    mirror("copy", "backup")
    for _ in 0..each(1, 2) {
      _ = output_of("recopy live copy 20")
      _ = output_of("compact copy")
    }

    before = answers()
    put_back(3)
    expect answers() == before
    expect_exact_copy()
  })
}

test "with no id file, another copy's compacted segment still doesn't replace this one's" {
  with_four_segments(() => {
    lose_id_file()
    number = each(5, 7)
    write_file(path_of_segment(number), foreign_compacted_segment(number))
    expect output_of("status copy").contains("segment {number} is from another copy")
    _ = output_of("capture live copy")
    expect_exact_copy()
  })
}

test "--compact-at waits for a ready copy with that many segments" {
  with_source(() => {
    rows = """
      key,name,location,status
      101,Infusion pump,ICU,ready
      205,Ventilator,"Ward 3, bay 2",in use
      310,Bed,Ward 3,cleaning

      """
    expect run_command("load live -", input: rows).stdout == "committed at position 3\n"
    expect output_of("capture live copy --max-chunk 1 --chunks 2 --compact-at 2") == """
      chunk 0..204: 1 read, 0 collided
      chunk 205..309: 1 read, 0 collided
      not ready at position 7, with keys 310..end to copy

      """
    expect run_command("compact copy")
      == CommandResult { exit_code: 1, stderr: "weave: the copy isn't ready\n" }
    expect output_of("capture live copy --compact-at 4")
      == "chunk 310..end: 1 read, 0 collided\nready at position 9, with 3 rows\n"
    expect output_of("compact copy") == "ready at position 9, with 3 rows\ncompacted 3 segments\n"
    expect segment_numbers() == [4]

    expect output_of("recopy live copy 200..299 --compact-at 3") == """
      chunk 200..299: 1 read, 0 collided
      ready at position 11, with 3 rows
      compacted 3 segments

      """
    expect segment_numbers() == [7]
    expect run_command("export copy")
      == CommandResult { stdout: rows, stderr: "ready at position 11, with 3 rows\n" }
  })
}

test "a follower reports a loss before it compacts it away, and lets others in afterward" {
  with_six_rows(() => {
    follower = start_command("capture live copy --follow 1m --compact-at 2")
    wait(10s)
    damage(path_of_segment(1))
    wait(3m)
    expect output_of("compact copy").ends_with("nothing to compact\n")
    _ = output_of("delete live 10")
    wait(3m)
    follower.signal(:kill)
    expect follower.stdout() == """
      chunk 0..end: 6 read, 0 collided
      ready at position 8, with 6 rows
      chunk 0..end: 6 read, 0 collided
      ready at position 10, with 6 rows
      segment 1 is damaged, so only later chunks count
      compacted 2 segments
      ready at position 11, with 5 rows
      compacted 2 segments

      """
    expect segment_numbers() == [5]
    expect_exact_copy()
  })
}

test "it lets others in after a first round that compacts, too" {
  with_four_segments(() => {
    follower = start_command("capture live copy --follow 1h --compact-at 4")
    wait(10s)
    expect output_of("compact copy") == "{ready}nothing to compact\n"
    follower.signal(:kill)
  })
}

test "a run fails if its compaction does" {
  with_four_segments(() => {
    set_disk_fault(:full)
    outcome = run_command("capture live copy --compact-at 4 {each("", "--follow 1m")}")
    set_disk_fault(:ok)
    expect (outcome.exit_code, outcome.stdout) == (1, ready)
    expect segment_numbers() == [1, 2, 3, 4]
  })
}

test "whatever fails, a loss is never cleared before it has been printed" {
  with_losses_made_good(() => {
    status = output_of("status copy")
    command = each("compact copy", "capture live copy --compact-at 2")
    outcome = simulate(() => run_command(command))
    after = output_of("status copy")
    expect after == status
      or (outcome.stdout.starts_with(status) and after == "{status.lines()[0]}\n")
  })
}

// Damages segment 2, and leaves its size and time as they were.
fn decay() {
  path = system.any_path(path_of_segment(2))
  before = io.stat(path) else panic("the copy has that segment")
  io.open_to_write(path).write_at(20, "decay")
  file_details.set_times(path, before.modified, before.modified)
  expect io.stat(path) == before
}

test "a follower finds decay before it compacts, and makes up for it" {
  with_four_segments(() => {
    follower = start_command("capture live copy --follow 1m --compact-at 5")
    wait(10s)
    decay()
    _ = output_of("delete live 60")
    wait(2m)
    follower.signal(:kill)
    expect follower.stdout() == ready + """
      chunk 0..29: 1 read, 0 collided
      ready at position 16, with 4 rows
      segment 2 is damaged, so only later chunks count
      compacted 6 segments

      """
  })
}

test "a copy that decays while a compaction waits its turn is refused" {
  with_four_segments(() => {
    other_run = io.lock("copy/segments/")
    compact = start_command("compact copy")
    wait(1s)
    decay()
    _ = take other_run
    expect (compact.wait_for_exit(1m), compact.stdout()) == (1, "")
    expect segment_numbers() == [1, 2, 3, 4]
  })
}

// A number picks one of the segments that are there.
type Step =
  | change(seed: u8)
  | capture
  | suspect
  | recopy_and_compact
  | compact
  | damage(u8)
  | remove(u8)
  | back_up
  | put_back(u8)

fn Step.happen(self) {
  numbers = segment_numbers()
  match self {
    :change(seed) => _ = output_of("churn live --commits 1 --batch 20 --keys 61 --seed {seed}")
    :capture => _ = output_of("capture live copy --max-chunk 8")
    :suspect => _ = output_of("recopy live copy 20..30 --chunks 0")
    :recopy_and_compact => {
      _ = output_of("recopy live copy 25..45 --compact-at 2")
      expect segment_numbers().size == 1
    }
    :compact => {
      exported = run_command("export copy")
      expect run_command("compact copy").exit_code == exported.exit_code
      expect run_command("export copy") == exported
      expect segment_numbers().size == if exported.exit_code == 0 { 1 } else { numbers.size }
    }
    :damage(_) | :remove(_) if numbers.is_empty() => {}
    :damage(pick) => damage(path_of_segment(numbers[pick % numbers.size]))
    :remove(pick) => remove_file(path_of_segment(numbers[pick % numbers.size]))
    :back_up => if not numbers.is_empty() { mirror("copy", "backup") }
    :put_back(pick) => {
      saved = segment_numbers("backup")
      put_back(saved[pick % saved.size])
    }
  }
}

// The steps' rows have keys up to 60.
type Bound = Int where 0 <= it <= 70

test "after any mix of steps a ready copy or range is exact, and a capture makes one" (
  steps: [Step; 10],
  a: Bound,
  b: Bound,
) {
  with_four_segments(() => {
    Step.back_up.happen()
    for step in steps {
      step.happen()
      if output_of("status copy").starts_with("ready") { expect_exact_copy() }
      expect_exact_range_or_refusal(min(a, b), max(a, b))
    }

    _ = output_of("capture live copy")
    Step.compact.happen()
    expect run_command("export copy").stdout == output_of("dump live")
    expect output_of("status copy").lines().size == 1
  })
}
