// Helpers for the tests that run the real main on a simulated machine.
import server/scenarios { run_command }
import ./main

// Runs a scene on a machine that has an empty source, in the folder `live`.
pub fn with_source(scene: fn()) {
  scenarios.run(main.main, autostart: false, () => {
    _ = output_of("init live")
    scene()
  })
}

// Runs a command that has to succeed.
pub fn output_of(command: Str) -> Text {
  outcome = run_command(command)
  expect (outcome.exit_code, outcome.stderr) == (0, "")
  outcome.stdout
}

// Runs a command that has to be refused.
pub fn refusal_of(command: Str) -> Text {
  outcome = run_command(command)
  expect outcome.exit_code == 1
  outcome.stderr
}
