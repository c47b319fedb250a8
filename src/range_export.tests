// `export --keys`, through the whole program.
import io
import server/scenarios { CommandResult, remove_file, run_command, start_command, wait }
import ./helpers {
  damage, export_of, header, output_of, path_of_segment, refused_for, with_four_segments,
  with_six_rows, with_source,
}

with scenarios

fn export_keys(range: Str) -> CommandResult { run_command("export copy --keys {range}") }

// An export of those of `with_six_rows`'s rows.
fn pumps_at(position: Int, keys: [Int]) -> CommandResult {
  export_of("ready", position, pumps(keys))
}

fn pumps(keys: [Int]) -> List<Text> { keys.map(key => "{key},pump,ICU,ready\n") }

// The same, from a copy that has other keys still to copy.
fn expect_copied(range: Str, position: Int, keys: [Int]) {
  expect export_keys(range) == export_of("keys {range} copied", position, pumps(keys))
}

test "a range's export is refused until it has been copied, and then has just its rows" {
  with_source(() => {
    (bed, ventilator) = ("299,Bed,Ward 3,cleaning\n", "200,Ventilator,\"Ward 3, bay 2\",in use\n")
    input = "{header}{bed}101,Infusion pump,ICU,ready\n300,Monitor,Theatre 1,ready\n{ventilator}"
    expect run_command("load live -", input: input).stdout == "committed at position 4\n"
    expect output_of("capture live copy --max-chunk 2 --chunks 1")
      == "chunk 0..298: 2 read, 0 collided\nnot ready at position 6, with keys 299..end to copy\n"
    expect export_keys("200..350") == refused_for("299..350")

    expect output_of("capture live copy")
      == "chunk 299..end: 2 read, 0 collided\nready at position 8, with 4 rows\n"
    expect export_keys("200..299") == CommandResult {
      stdout: "{header}{ventilator}{bed}",
      stderr: "ready at position 8, with 2 rows\n",
    }

    expect export_keys("301..end") == pumps_at(8, [])
  })
}

test "a range of a copy that isn't ready is only said to be copied" {
  with_source(() => {
    (ventilator, bed) = ("205,Ventilator,Ward 3,in use\n", "310,Bed,Ward 3,cleaning\n")
    input = "{header}101,Infusion pump,ICU,ready\n{ventilator}{bed}"
    expect run_command("load live -", input: input).stdout == "committed at position 3\n"
    expect output_of("capture live copy --max-chunk 2 --chunks 1")
      == "chunk 0..309: 2 read, 0 collided\nnot ready at position 5, with keys 310..end to copy\n"
    expect export_keys("200..299") == CommandResult {
      stdout: "{header}{ventilator}",
      stderr: "keys 200..299 copied at position 5, with 1 row\n",
    }

    expect export_keys("0007").stderr == "keys 7..7 copied at position 5, with 0 rows\n"

    expect output_of("capture live copy --compact-at 2") == """
      chunk 310..end: 1 read, 0 collided
      ready at position 7, with 3 rows
      compacted 2 segments

      """
    expect export_keys("200..299") == CommandResult {
      stdout: "{header}{ventilator}",
      stderr: "ready at position 7, with 1 row\n",
    }

    expect output_of("recopy live copy 100..199 --chunks 0")
      == "not ready at position 7, with keys 100..199 to copy\n"
    expect export_keys("200..end") == CommandResult {
      stdout: "{header}{ventilator}{bed}",
      stderr: "keys 200..end copied at position 7, with 2 rows\n",
    }
  })
}

test "exporting a range that recopy wouldn't take is a wrong command line" {
  with_four_segments(() => {
    outcome = export_keys(each("299..200", "", "10..", "..20", "-1", "1,2", "9223372036854775808"))
    expect outcome.exit_code == 2 and outcome.stdout == "" and outcome.stderr.contains("--keys")
  })
}

test "a range's export has both ends, even the lowest and highest keys, and needs no source" {
  with_six_rows(() => {
    highest = Int.max_value()
    for key in [0, highest] { _ = output_of("put live {key} pump ICU ready") }
    _ = output_of("capture live copy")
    io.remove_tree("live")

    expect export_keys("20..40") == pumps_at(10, [20, 30, 40])
    expect export_keys("21..39") == pumps_at(10, [30])
    expect export_keys("21..29") == pumps_at(10, [])
    expect export_keys("0") == pumps_at(10, [0])
    expect export_keys("60..end") == pumps_at(10, [60, highest])
    expect export_keys("0..end") == run_command("export copy")
  })
}

test "only the suspect keys inside a range hold up its export, even if they have no rows" {
  with_six_rows(() => {
    _ = output_of("capture live copy")
    for range in ["55..end", "15..25", "26"] {
      _ = output_of("recopy live copy {range} --chunks 0")
    }

    expect_copied("0..14", 8, [10])
    expect_copied("27..54", 8, [30, 40, 50])
    expect export_keys("0..15") == refused_for("15..15")
    expect export_keys("17..22") == refused_for("17..22")
    expect export_keys("26..55") == refused_for("26..26, 55..55")
    expect export_keys("0..end") == refused_for("15..25, 26..26, 55..end")
  })
}

test "a refused export lists every range still to copy, even more than a log line usually holds" {
  with_four_segments(() => {
    parts = List.filled_by(30, step => "{(1 << 62) + 2 * step}..{(1 << 62) + 2 * step}")
    for part in parts { _ = output_of("recopy live copy {part} --chunks 0") }
    expect export_keys("0..end") == refused_for(parts.join(", "))
  })
}

test "after a loss, only later chunks are exported, so the row that it deleted isn't revived" {
  with_four_segments(() => {
    if each(true, false) { remove_file(path_of_segment(2)) } else { damage(path_of_segment(2)) }
    expect export_keys("10..40") == refused_for("10..29")
    expect_copied("30..end", 13, [30, 40, 50, 60])
  })
}

test "one block is exported while another is being recopied, and it follows the log meanwhile" {
  with_six_rows(() => {
    _ = output_of("capture live copy")
    recopy = start_command("recopy live copy 40..50 --max-chunk 1 --row-time 1m")
    wait(1s)
    for change in ["delete live 20", "put live 25 pump ICU ready"] { _ = output_of(change) }
    expect_copied("0..39", 8, [10, 20, 30])
    expect export_keys("0..49") == refused_for("40..49")

    wait(1m)
    expect_copied("0..49", 12, [10, 25, 30, 40])
    expect export_keys("0..end") == refused_for("50..50")
    expect recopy.exit_code() is none and recopy.wait_for_exit(2m) == 0
  })
}
