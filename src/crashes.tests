// The whole program against kills, power cuts, failing disks and other runs.
import tasks
import server/scenarios { power_loss, run_command, start_command, wait }
import ./helpers { expect_exact_copy, output_of, recovery_notice, segment_bytes, with_six_rows }

with scenarios

// What a user does after trouble. The change comes first so that, if the source had lost entries
// that the copy had seen, it would take their place.
fn expect_recovery(may_have_failed: Bool = true) {
  if output_of("status copy").starts_with("ready") { expect_exact_copy() }

  // A run that failed may have left one commit beyond the head.
  put = run_command("put live 15 bed ward new")
  expect put.exit_code == 0
  expect put.stderr == "" or (may_have_failed and put.stderr == recovery_notice(1))

  _ = output_of("capture live copy")
  power_loss()
  expect_exact_copy()
  expect run_command("export copy").stdout == output_of("dump live")
}

test "a killed capture resumes after its last sealed chunk" {
  with_six_rows(() => {
    capture = start_command("capture live copy --max-chunk 2 --row-time 1m")
    wait(3m)
    capture.signal(:kill)
    _ = capture.wait_for_exit(1s)
    sealed = segment_bytes(1)
    expect output_of("status copy") == "not ready at position 8, with keys 30..end to copy\n"

    // The killed run's low marker is in the log, with no high one.
    _ = output_of("delete live 30")
    expect output_of("capture live copy").starts_with("chunk 30..end: 3 read, 0 collided\n")
    expect segment_bytes(1) == sealed
    expect_exact_copy()
  })
}

test "whatever fails in a capture, the copy is never wrong, and the next run finishes it" {
  with_six_rows(() => {
    _ = output_of("capture live copy --max-chunk 2 --chunks {each(0, 1)}")
    _ = output_of("delete live 10")
    outcome = simulate(() => run_command("capture live copy --max-chunk 3"))
    power_loss()
    if outcome.exit_code == 0 { expect_exact_copy() }
    expect not output_of("dump live").contains("\n10,")
    expect_recovery()
  })
}

test "whatever fails in a recopy, the copy is never wrong, and the next run finishes it" {
  with_six_rows(() => {
    _ = output_of("capture live copy")
    _ = simulate(() => run_command("recopy live copy 20..35"))
    expect_recovery()
  })
}

test "a copy never gets ahead of a write that a power cut can undo" {
  with_six_rows(() => {
    _ = output_of("capture live copy")
    _ = simulate(() => run_command("delete live 10"))
    _ = output_of("capture live copy")
    power_loss()
    expect_recovery()
  })
}

test "two captures, a recopy, a writer and a reader can all run at once" (seed: u8) {
  with_six_rows(() => {
    _ = output_of("capture live copy --chunks 0")
    commands: List<Text> = [
      "capture live copy --max-chunk 2 --row-time 5ms",
      "capture live copy --max-chunk 3",
      "churn live --commits 3 --batch 20 --keys 61 --seed {seed}",
      "recopy live copy 15..45",
      "verify live copy",
    ]

    for outcome in simulate(only: [], () => tasks.map(commands, command => run_command(command))) {
      // A run says so if it has to wait ten seconds for its turn.
      expect outcome.exit_code == 0
      expect outcome.stderr.lines().all(line => line.starts_with("waiting for "))
    }

    expect_exact_copy()
    expect_recovery(may_have_failed: false)
  })
}
