// What `compact` does by itself, whatever fails, and what becomes of the segments that it leaves.
import io
import server/scenarios {
  CommandResult, power_loss, read_file, read_file_bytes, remove_file, run_command, set_disk_fault,
  start_command, wait, write_file,
}
import ./helpers {
  answers, damage, expect_exact_copy, foreign_compacted_segment, mirror, output_of, path_of_segment,
  put_back, ready_at_13, refusal_of, segment_bytes, segment_numbers, with_four_segments,
  with_losses_made_good, with_six_rows, with_source,
}

with scenarios

test "a compaction leaves one segment, with the next number, and every report as it was" {
  with_four_segments(() => {
    before = answers()
    expect output_of("compact copy") == "{ready_at_13}compacted 4 segments\n"
    power_loss()
    expect io.list_names("copy/segments") == ["00000005.seg"]
    expect answers() == before

    sealed = segment_bytes(5)
    expect output_of("compact copy") == "{ready_at_13}nothing to compact\n"
    expect segment_numbers() == [5] and segment_bytes(5) == sealed
  })
}

test "a compaction needs no source, and leaves alone what isn't a segment" {
  with_four_segments(() => {
    io.remove_tree("live")
    others = ["notes", "7.seg", "00000000.seg", "00000002.seg.bak", "old/00000001.seg"]
    for name in others { write_file("copy/segments/{name}", "x") }
    id = read_file_bytes("copy/copy.id")

    expect output_of("compact copy") == "{ready_at_13}compacted 4 segments\n"
    expect others.all(name => read_file("copy/segments/{name}") == "x")
    expect read_file_bytes("copy/copy.id") == id
  })
}

test "a compacted copy has no deleted or replaced row, and is about as small as a fresh one" {
  with_source(() => {
    for change in ["put live 1 erased a b", "put live 2 stale a b", "delete live 1"] {
      _ = output_of(change)
      _ = output_of("capture live copy")
    }

    _ = output_of(each("put live 2 current a b", "delete live 2"))
    for folder in ["copy", "fresh"] { _ = output_of("capture live {folder}") }
    _ = output_of("compact copy")
    sealed = segment_bytes(5)
    expect not sealed.contains("erased") and not sealed.contains("stale")
    expect sealed.size <= segment_bytes(1, "fresh").size + 20
    expect_exact_copy()
  })
}

test "a compaction refuses a copy that isn't ready, and leaves it untouched" {
  with_four_segments(() => {
    if each(true, false) {
      damage(path_of_segment(2))
    } else {
      _ = output_of("recopy live copy 20 --chunks 0")
    }

    before = segment_numbers().map(number => (number, segment_bytes(number)))
    expect run_command("compact copy")
      == CommandResult { exit_code: 1, stderr: "weave: the copy isn't ready\n" }
    expect segment_numbers().map(number => (number, segment_bytes(number))) == before
    expect refusal_of("compact live") == "weave: \"live\" isn't a copy\n"
  })
}

test "a compaction reports losses one last time, and removes their segments" {
  with_losses_made_good(() => {
    status = output_of("status copy")
    expect status.lines().size == 5 and segment_numbers() == [1, 3, 4, 6, 7]
    expect output_of("compact copy") == "{status}compacted 5 segments\n"
    expect segment_numbers() == [8]
    expect output_of("status copy") == "{status.lines()[0]}\n"
    expect_exact_copy()
  })
}

test "a single segment is only compacted if there's a loss" {
  with_six_rows(() => {
    _ = output_of("capture live copy")
    expect output_of("compact copy") == "ready at position 8, with 6 rows\nnothing to compact\n"

    damage(path_of_segment(1))
    _ = output_of("capture live copy")
    remove_file(path_of_segment(1))
    expect output_of("compact copy") == """
      ready at position 10, with 6 rows
      segment 1 is missing, so only later chunks count
      compacted 1 segment

      """
    expect segment_numbers() == [3]
  })
}

test "after a compaction, runs go on as they would have, with the same chunk sizes" {
  with_source(() => {
    _ = output_of("churn live --commits 1 --batch 200 --keys 100")
    _ = output_of("capture live copy --min-chunk 2 --max-chunk 16")
    mirror("live", "twin")
    mirror("copy", "whole")
    _ = output_of("compact copy")

    _ = output_of("init other")
    _ = output_of("churn other --commits 1 --batch 300")
    expect refusal_of("capture other copy").contains("doesn't continue this copy")

    for source in ["live", "twin"] { _ = output_of("delete {source} 7") }
    expect output_of("capture live copy") == output_of("capture twin whole")
    recopied = output_of("recopy live copy 0..end --min-chunk 2")
    expect recopied == output_of("recopy twin whole 0..end --min-chunk 2")
    expect recopied.lines()[0].contains(": 16 read")
    expect_exact_copy()
  })
}

test "whatever fails in a compaction, no answer changes, and the next one finishes it" {
  with_four_segments(() => {
    before = answers()
    outcome = simulate(() => run_command("compact copy"))
    if each(false, true) { power_loss() }
    if outcome.exit_code == 0 { expect segment_numbers() == [5] }
    expect answers() == before

    _ = output_of("compact copy")
    power_loss()
    expect segment_numbers().size == 1 and answers() == before
  })
}

test "a compaction fails on a full disk, and removes nothing" {
  with_four_segments(() => {
    before = answers()
    set_disk_fault(:full)
    outcome = run_command("compact copy")
    set_disk_fault(:ok)
    expect (outcome.exit_code, outcome.stdout) == (1, ready_at_13)
    expect segment_numbers() == [1, 2, 3, 4] and answers() == before
  })
}

test "a compaction removes nothing if its new segment doesn't read back sound" {
  with_four_segments(() => {
    set_disk_fault(:slow(1s))
    compact = start_command("compact copy")
    while not segment_numbers().has(5) { wait(100ms) }
    damage(path_of_segment(5))
    expect compact.wait_for_exit(1m) == 1
    expect segment_numbers() == [1, 2, 3, 4, 5]
  })
}

test "a compaction refuses to give its segment a number that no listing would find" {
  with_four_segments(() => {
    write_file(path_of_segment(999_999_999_999_999), "x")
    _ = output_of("capture live copy")
    before = answers()
    expect refusal_of("compact copy").contains("numbers are too high")
    expect answers() == before
    expect_exact_copy()
  })
}

test "a compacted segment can be lost like any other, and a capture makes up for it" {
  with_four_segments(() => {
    _ = output_of("compact copy")
    _ = output_of("delete live 20")
    is_last = each(true, false)
    if not is_last { _ = output_of("capture live copy") }

    fault = each("damaged", "missing", "from another copy")
    match fault {
      "damaged" => damage(path_of_segment(5))
      "missing" => remove_file(path_of_segment(5))
      else => write_file(path_of_segment(5), foreign_compacted_segment(5))
    }

    status = output_of("status copy")
    if is_last and fault == "missing" {
      expect status == "not ready at position 0, with keys 0..end to copy\n"
    } else {
      expect status.ends_with(" {fault}, so only later chunks count\n")
    }

    expect refusal_of("export copy") == "weave: the copy isn't ready\n"
    _ = output_of("capture live copy")
    expect_exact_copy()
  })
}

test "a compacted segment that's repeated doesn't cover a suspect range" {
  with_four_segments(() => {
    _ = output_of("compact copy")
    _ = output_of("recopy live copy 10..20 --chunks 0")
    write_file(path_of_segment(7), segment_bytes(5))
    expect output_of("status copy") == """
      not ready at position 13, with keys 0..end to copy
      segment 7 is out of order, so only later chunks count

      """
  })
}

test "a replaced segment that can't be read fails nothing" {
  with_four_segments(() => {
    before = answers()
    _ = output_of("compact copy")
    write_file("{path_of_segment(2)}/stray", "x")
    expect answers() == before and output_of("capture live copy") == ready_at_13
    expect output_of("compact copy") == "{ready_at_13}nothing to compact\n"
  })
}

test "whichever replaced segments are put back, nothing changes, and a compaction removes them" {
  with_losses_made_good(() => {
    mirror("copy", "backup")
    _ = output_of("compact copy")
    before = answers()
    follower = start_command("capture live copy --follow 1m")
    wait(10s)

    put_back(each(1, 3))
    for number in [4, 6, 7] {
      if each(true, false) { put_back(number) }
    }

    wait(2m)
    follower.signal(:kill)
    expect answers() == before and follower.stdout() == before[0].stdout

    count = segment_numbers().size
    expect output_of("compact copy") == "{before[0].stdout}compacted {count} segments\n"
    expect segment_numbers() == [9] and answers() == before
  })
}

test "whatever fails, a loss is never cleared before it has been printed" {
  with_losses_made_good(() => {
    status = output_of("status copy")
    command = each("compact copy", "capture live copy --compact-at 2")
    outcome = simulate(() => run_command(command))
    after = output_of("status copy")
    expect after == status
      or (outcome.stdout.starts_with(status) and after == "{status.lines()[0]}\n")
  })
}
