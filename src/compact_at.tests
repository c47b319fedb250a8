// Captures and recopies that compact their copy, with `--compact-at`.
import server/scenarios { CommandResult, run_command, set_disk_fault, start_command, wait }
import ./helpers {
  damage, decay, expect_exact_copy, output_of, path_of_segment, ready_at_13, segment_numbers,
  with_four_segments, with_six_rows, with_source,
}

with scenarios

test "--compact-at waits for a ready copy with that many segments" {
  with_source(() => {
    rows = """
      key,name,location,status
      101,Infusion pump,ICU,ready
      205,Ventilator,"Ward 3, bay 2",in use
      310,Bed,Ward 3,cleaning

      """
    expect run_command("load live -", input: rows).stdout == "committed at position 3\n"
    expect output_of("capture live copy --max-chunk 1 --chunks 2 --compact-at 2") == """
      chunk 0..204: 1 read, 0 collided
      chunk 205..309: 1 read, 0 collided
      not ready at position 7, with keys 310..end to copy

      """
    expect run_command("compact copy")
      == CommandResult { exit_code: 1, stderr: "weave: the copy isn't ready\n" }
    expect output_of("capture live copy --compact-at 4")
      == "chunk 310..end: 1 read, 0 collided\nready at position 9, with 3 rows\n"
    expect output_of("compact copy") == "ready at position 9, with 3 rows\ncompacted 3 segments\n"
    expect segment_numbers() == [4]

    expect output_of("recopy live copy 200..299 --compact-at 3") == """
      chunk 200..299: 1 read, 0 collided
      ready at position 11, with 3 rows
      compacted 3 segments

      """
    expect segment_numbers() == [7]
    expect run_command("export copy")
      == CommandResult { stdout: rows, stderr: "ready at position 11, with 3 rows\n" }
  })
}

test "a follower reports a loss before it compacts it away, and lets others in afterward" {
  with_six_rows(() => {
    follower = start_command("capture live copy --follow 1m --compact-at 2")
    wait(10s)
    damage(path_of_segment(1))
    wait(3m)
    expect output_of("compact copy").ends_with("nothing to compact\n")
    _ = output_of("delete live 10")
    wait(3m)
    follower.signal(:kill)
    expect follower.stdout() == """
      chunk 0..end: 6 read, 0 collided
      ready at position 8, with 6 rows
      chunk 0..end: 6 read, 0 collided
      ready at position 10, with 6 rows
      segment 1 is damaged, so only later chunks count
      compacted 2 segments
      ready at position 11, with 5 rows
      compacted 2 segments

      """
    expect segment_numbers() == [5]
    expect_exact_copy()
  })
}

test "a follower lets other runs in after a first round that compacts" {
  with_four_segments(() => {
    follower = start_command("capture live copy --follow 1h --compact-at 4")
    wait(10s)
    expect output_of("compact copy") == "{ready_at_13}nothing to compact\n"
    follower.signal(:kill)
  })
}

test "a run fails if its compaction does" {
  with_four_segments(() => {
    set_disk_fault(:full)
    outcome = run_command("capture live copy --compact-at 4 {each("", "--follow 1m")}")
    set_disk_fault(:ok)
    expect (outcome.exit_code, outcome.stdout) == (1, ready_at_13)
    expect segment_numbers() == [1, 2, 3, 4]
  })
}

test "a follower finds decay before it compacts, and makes up for it" {
  with_four_segments(() => {
    follower = start_command("capture live copy --follow 1m --compact-at 5")
    wait(10s)
    decay()
    _ = output_of("delete live 60")
    wait(2m)
    follower.signal(:kill)
    expect follower.stdout() == ready_at_13 + """
      chunk 0..29: 1 read, 0 collided
      ready at position 16, with 4 rows
      segment 2 is damaged, so only later chunks count
      compacted 6 segments

      """
  })
}
