import server/scenarios { run_command, start_command }
import ./helpers { with_source }

with scenarios

test "a wrong command line exits with 2" {
  with_source(() => {
    expect run_command("--help").stdout.contains("usage")
    expect run_command("put live 1 pump").exit_code == 2
    expect run_command("capture live copy --min-chunk 0").exit_code == 2
    expect run_command("capture live copy --min-chunk 3 --max-chunk 2").exit_code == 2
    expect run_command("capture live copy --compact-at 1").exit_code == 2
    expect run_command("recopy live copy 1 --compact-at 0").exit_code == 2
    expect run_command("recopy live copy 5..2").exit_code == 2
    expect run_command("delete live -1").exit_code == 2
    expect run_command("delete live 9223372036854775808").exit_code == 2
  })
}

test "a reader that goes away ends the tool with 141" {
  with_source(() => {
    process = start_command("log live")
    process.close_output()
    expect process.wait_for_exit(1m) == 141
  })
}
