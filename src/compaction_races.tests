// Compaction beside other runs, and beside someone who moves the copy's files.
import io
import tasks
import server/scenarios { remove_file, run_command, start_command, wait }
import ./helpers {
  answers, decay, expect_exact_copy, output_of, path_of_segment, ready_at_13, reports, run_pausing,
  segment_numbers, with_four_segments, with_six_rows,
}

with scenarios

// No compaction or report here has that many file operations.
const most_operations = 120

test "a compaction waits its turn, and goes by the copy as it is then" {
  with_six_rows(() => {
    capture = start_command("capture live copy --max-chunk 2 --row-time 1m")
    wait(3m)
    compact = start_command("compact copy")
    expect capture.wait_for_exit(1h) == 0 and compact.wait_for_exit(1m) == 0
    expect compact.stdout() == "ready at position 12, with 6 rows\ncompacted 3 segments\n"
  })
}

test "a copy that decays while a compaction waits its turn is refused" {
  with_four_segments(() => {
    other_run = io.lock("copy/segments/")
    compact = start_command("compact copy")
    wait(1s)
    decay()
    _ = take other_run
    expect (compact.wait_for_exit(1m), compact.stdout()) == (1, "")
    expect segment_numbers() == [1, 2, 3, 4]
  })
}

test "a follower lets a compaction in, and carries on without copying a range again" {
  with_four_segments(() => {
    follower = start_command("capture live copy --follow 1m")
    wait(10s)
    _ = output_of("compact copy")
    _ = output_of("delete live 20")
    if each(false, true) {
      _ = output_of("capture live copy")
      _ = output_of("compact copy")
    }

    wait(2m)
    follower.signal(:kill)
    expect follower.stdout() == "{ready_at_13}ready at position 14, with 4 rows\n"
    expect_exact_copy()
  })
}

test "a compaction stops removing segments if its new one is taken away" {
  with_four_segments(() => {
    (outcome, _) = run_pausing("compact copy", most_operations, 1h, () => {
      if segment_numbers() == [2, 3, 4, 5] { remove_file(path_of_segment(5)) }
    })

    // It may have been just about to remove segment 2.
    expect (outcome.exit_code, segment_numbers()) is (0, [5]) | (1, [2, 3, 4]) | (1, [3, 4])
  })
}

test "reports neither wait nor change, wherever a compaction has got to" {
  with_four_segments(() => {
    before = answers()
    (outcome, _) = run_pausing("compact copy", most_operations, 1h, () => {
      start = Clock.now()
      expect answers() == before and Clock.now() - start < 1m
    })

    expect outcome.exit_code == 0
  })
}

test "wherever a report has got to, a compaction doesn't change it" {
  with_four_segments(() => {
    report = each(reports)
    before = run_command(report)
    (outcome, _) = run_pausing(report, most_operations, 1h, () => output_of("compact copy"))
    expect outcome == before
  })
}

test "status is right even if several compactions and captures overtake it" {
  with_four_segments(() => {
    if each(false, true) { _ = output_of("compact copy") }
    (outcome, _) = run_pausing("status copy", most_operations, 1h, () => {
      for key in [20, 30, 40] {
        _ = output_of("compact copy")
        _ = output_of("delete live {key}")
        _ = output_of("capture live copy")
      }
    })

    expect (outcome.exit_code, outcome.stderr) == (0, "")
    expect outcome.stdout == ready_at_13 or outcome.stdout == "ready at position 16, with 2 rows\n"
  })
}

test "two compactions, a capture and every report can all run at once" {
  with_four_segments(() => {
    _ = output_of("delete live 20")
    before = answers()
    commands: List<Text> = reports + ["compact copy", "capture live copy", "compact copy"]
    outcomes = simulate(only: [], () => tasks.map(commands, command => run_command(command)))
    expect outcomes.all(outcome => outcome.exit_code == 0)
    for index, after in answers() {
      expect outcomes[index] == before[index] or outcomes[index] == after
    }

    expect output_of("status copy") == "ready at position 14, with 4 rows\n"
    expect_exact_copy()
  })
}
