import tasks
import server/scenarios { run_command }
import ./helpers { output_of, with_source }

with scenarios

test "a churn with the same seed makes the same puts and deletes" {
  with_source(() => {
    _ = output_of("init twin")
    for source in ["live", "twin"] {
      expect output_of("churn {source} --commits 5 --batch 8 --keys 3")
        == "committed at position 40\n"
    }

    log = output_of("log live")
    expect log == output_of("log twin")
    expect log.contains(",put,2,") and log.contains(",delete,") and not log.contains(",put,3,")
  })
}

test "three writers at once lose none of each other's changes" {
  with_source(() => {
    _ = simulate(only: [], () => {
      tasks.map_index(3, seed => output_of("churn live --commits 2 --batch 2 --seed {seed}"))
    })

    expect output_of("put live 1 a b c") == "committed at position 13\n"
    expect output_of("log live").lines().size == 14
  })
}

test "a churn's batch of over a million is a wrong command line, and commits nothing" {
  with_source(() => {
    outcome = run_command("churn live --commits 1 --batch {each(1_000_000_000_000, 1_000_001)}")
    expect (outcome.exit_code, outcome.stdout) == (2, "")
    expect outcome.stderr.lines()[0].contains("--batch")
    expect output_of("put live 1 Pump ICU ready") == "committed at position 1\n"
  })
}
