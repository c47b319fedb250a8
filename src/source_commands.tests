import system
import server/scenarios {
  check_all_or_nothing, check_concurrent, read_file_bytes, remove_file, run_command, write_file,
}
import ./helpers { bytes_of, damage, header, output_of, refusal_of, with_source }

with scenarios

test "the log lists each change in order" {
  with_source(() => {
    expect output_of("put live 7 'Pump, infusion' ICU ready") == "committed at position 1\n"
    expect output_of("delete live 7") == "committed at position 2\n"
    expect output_of("log live") == """
      position,entry,key,name,location,status
      1,put,7,"Pump, infusion",ICU,ready
      2,delete,7,,,

      """
  })
}

test "a dump shows the rows in key order, at any position" {
  with_source(() => {
    write_file("rows", header + "9,bed,ward,ready\n2,pump,ICU,ready\n9,bed,ward,broken\n")
    expect output_of("load live rows") == "committed at position 3\n"
    _ = output_of("delete live 2")
    expect output_of("dump live --at 0") == header
    expect output_of("dump live --at 2") == header + "2,pump,ICU,ready\n9,bed,ward,ready\n"
    expect output_of("dump live") == header + "9,bed,ward,broken\n"
    expect refusal_of("dump live --at 5") == "weave: the log ends at position 4\n"
  })
}

test "odd text and the extreme keys come out as they went in" {
  with_source(() => {
    rows = header + "0,\"a \"\"b\"\",\nc\", Röntgen ,\n9223372036854775807,,,=1\n"
    expect run_command("load live -", input: rows).exit_code == 0
    expect output_of("dump live") == rows
  })
}

test "a file with one bad row loads nothing" {
  with_source(() => {
    write_file("rows", header + "1,a,b,c\n" + each("-1,a,b,c", "x,a,b,c", "2,a", "2,\"a,b,c"))
    expect refusal_of("load live rows").contains("line 3")
    expect output_of("dump live") == header
  })
}

test "a source is never made by accident, or made again over its log" {
  with_source(() => {
    expect refusal_of("put typo 1 a b c") == "weave: \"typo\" isn't a source\n"
    _ = output_of("put live 1 a b c")
    expect refusal_of("init live") == "weave: \"live\" already has a change log\n"
    remove_file("live/head")
    expect refusal_of("init live") == "weave: \"live\" already has a change log\n"
  })
}

test "init reports a source whose log was emptied or removed, and leaves it as it is" {
  with_source(() => {
    _ = output_of("put live 1 a b c")
    if each(true, false) { write_file("live/log", "") } else { remove_file("live/log") }
    damaged = each("live/log", "live/head")
    if damaged == "live/head" { write_file("live/head", "") }

    files = (read_file_bytes("live/head"), read_file_bytes("live/log"))
    expect refusal_of("init live") == "weave: \"{damaged}\" is damaged\n"
    expect (read_file_bytes("live/head"), read_file_bytes("live/log")) == files
    expect refusal_of("dump live").contains(damaged)
  })
}

test "whatever fails in an init, another one finishes it" {
  with_source(() => {
    _ = simulate(() => run_command("init fresh"))
    _ = output_of("init fresh")
    expect output_of("put fresh 1 a b c") == "committed at position 1\n"
  })
}

test "whatever fails, a change is committed whole or not at all" {
  with_source(() => {
    _ = output_of("put live 1 a b c")
    write_file("rows", header + "2,d,e,f\n3,g,h,i\n")

    // The log may have a repeated change twice. recovery.tests checks what's in it.
    check_all_or_nothing(each("put live 2 d e f", "load live rows"), reads: ["dump live"])
  })
}

test "a write and another command at once act as if one ran after the other" {
  set_time_limit(120s)
  with_source(() => {
    check_concurrent("put live 1 a b c", each("delete live 1", "log live"), reads: ["log live"])
  })
}

test "damage to any byte of the source is reported" (in_head: Bool, at: u16, is_cut: Bool) {
  with_source(() => {
    _ = output_of("put live 1 a b c")
    _ = output_of("delete live 1")
    path = if in_head { "live/head" } else { "live/log" }
    var contents = bytes_of(path)
    index = Int(at) % contents.size
    if is_cut { contents.truncate(index) } else { contents[index] ^= 0x40 }
    write_file(path, contents)
    expect refusal_of("log live") == "weave: \"{path}\" is damaged\n"
  })
}

test "no write is acknowledged on top of damage to any byte of the log, or a cut at any" {
  with_source(() => {
    _ = output_of("put live 1 a b c")
    _ = output_of("delete live 1")
    write_file("rows", header + "2,d,e,f\n")
    command = each("put live 2 d e f", "delete live 1", "load live rows", "churn live --commits 1")
    is_cut = each(false, true)

    sound = bytes_of("live/log")
    for at in 0..sound.size {
      write_file("live/log", if is_cut { sound[..at] } else { sound[..] })
      if not is_cut { damage("live/log", at) }

      files = (read_file_bytes("live/head"), read_file_bytes("live/log"))
      expect refusal_of(command) == "weave: \"live/log\" is damaged\n"
      expect (read_file_bytes("live/head"), read_file_bytes("live/log")) == files
    }
  })
}

test "a writer checks all of a frame that takes several reads" {
  with_source(() => {
    _ = output_of("churn live --commits 1 --batch 5000")
    expect output_of("delete live 1") == "committed at position 5001\n"
    damage("live/log", 100_000)
    expect refusal_of("delete live 1") == "weave: \"live/log\" is damaged\n"
  })
}

test "a writer doesn't build on a log that has lost its end" {
  with_source(() => {
    _ = output_of("put live 1 a b c")
    write_file("live/log", "short")
    expect refusal_of("delete live 1") == "weave: \"live/log\" is damaged\n"
    expect read_file_bytes("live/log") == "short".bytes
  })
}

test "rows that aren't UTF-8 are refused" {
  with_source(() => {
    write_file("rows", concat([header, "1,a,b,", [0xff]]))
    expect refusal_of("load live rows") == "weave: the rows aren't UTF-8\n"
  })
}

// An argument, as the program gets it if these bytes are typed.
fn typed(bytes: [u8]) -> Text { system.decode_file_name(bytes) }

test "a put that isn't UTF-8 is refused, as a load is" {
  with_source(() => {
    var cells: List<Text> = ["pump", "ICU", "ready"]
    cells[each(0..3)] = typed(concat(["R", [0xf6], "ntgen"]))
    expect refusal_of("put live 1 {cells.join(" ")}") == "weave: the row isn't UTF-8\n"
    expect output_of("dump live") == header
  })
}

test "a put keeps any character, even one that's used to escape an argument's bytes" {
  with_source(() => {
    cell = each("Röntgen", "\u{10fef6}")
    word = typed(cell)
    _ = output_of("put live 1 {word} {word} {word}")
    expect output_of("dump live") == header + "1,{cell},{cell},{cell}\n"
  })
}

test "any cells come back from a load, a copy and an export as they went in" (cells: [Text; 3]) {
  with_source(() => {
    quoted = cells.map(cell => "\"" + cell.replace("\"", "\"\"") + "\"")
    expect run_command("load live -", input: "{header}1,{quoted.join(",")}\n").exit_code == 0
    _ = output_of("capture live copy")

    expected = List.filled_by(3, at => {
      is_plain = not cells[at].bytes.any(byte => byte is ',' | '"' | '\r' | '\n')
      if is_plain and not cells[at].starts_with("\u{feff}") { cells[at] } else { quoted[at] }
    })

    expect run_command("export copy").stdout == "{header}1,{expected.join(",")}\n"
  })
}
