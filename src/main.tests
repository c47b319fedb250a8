import server/scenarios { run_command, start_command, write_file }
import ./helpers { header, output_of, with_source }

with scenarios

test "a wrong command line exits with 2" {
  with_source(() => {
    expect run_command("--help").stdout.contains("usage")
    expect run_command("put live 1 pump").exit_code == 2
    expect run_command("capture live copy --min-chunk 0").exit_code == 2
    expect run_command("capture live copy --min-chunk 3 --max-chunk 2").exit_code == 2
    expect run_command("capture live copy --compact-at 1").exit_code == 2
    expect run_command("recopy live copy 1 --compact-at 0").exit_code == 2
    expect run_command("recopy live copy 5..2").exit_code == 2
    expect run_command("delete live -1").exit_code == 2
    expect run_command("delete live 9223372036854775808").exit_code == 2
  })
}

test "a reader that goes away ends the tool with 141" {
  with_source(() => {
    process = start_command("log live")
    process.close_output()
    expect process.wait_for_exit(1m) == 141
  })
}

test "a table is loaded from CSV, copied, changed, verified and printed" {
  with_source(() => {
    write_file(
      "rows.csv",
      """
        status,key,serial,name,location
        ready,205,V-17,Ventilator,Ward 3
        ready,101,P-4,Infusion pump,ICU
        in use,205,V-17,Ventilator,"Ward 3, bay 2"

        """,
    )
    expect output_of("load live rows.csv") == "committed at position 3\n"

    bad_rows = "{header}310,Bed,Ward 3,cleaning\nB-7,Bed,Ward 4,ready\n"
    refused = run_command("load live -", input: bad_rows)
    expect (refused.exit_code, refused.stdout) == (1, "") and refused.stderr.contains("line 3")

    expect output_of("capture live copy")
      == "chunk 0..end: 2 read, 0 collided\nready at position 5, with 2 rows\n"
    expect output_of("delete live 101") == "committed at position 6\n"
    expect output_of("verify live copy")
      == "ready at position 5, with 2 rows\nevery covered key matches the source\n"
    expect output_of("dump live --at 2")
      == "{header}101,Infusion pump,ICU,ready\n205,Ventilator,Ward 3,ready\n"
    expect output_of("log live") == """
      position,entry,key,name,location,status
      1,put,205,Ventilator,Ward 3,ready
      2,put,101,Infusion pump,ICU,ready
      3,put,205,Ventilator,"Ward 3, bay 2",in use
      4,low,,,,
      5,high,,,,
      6,delete,101,,,

      """
  })
}
