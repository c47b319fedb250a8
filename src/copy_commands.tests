import server/scenarios { CommandResult, run_command, write_file }
import ./entries { Item }
import ./helpers {
  damage, expect_exact_copy, output_of, path_of_segment, refusal_of, segment_bytes, with_six_rows,
  with_source,
}
import ./segments { seal_up, unseal }

with scenarios

// Gives the first chunk a wrong row, a missing one and an extra one, under a good seal.
fn forge_first_segment() {
  var segment = unseal(segment_bytes(1)) else panic("it's sound")
  if edit segment.news is :copied(chunk) {
    for key in [20, 45] {
      chunk.rows[key] = Item { name: "ghost", location: "", status: "" }
    }

    _ = chunk.rows.swap_remove(30)
  }

  write_file(path_of_segment(1), seal_up(segment))
}

test "verify finds wrong, missing and extra rows, and a recopy of its range mends them" {
  with_six_rows(() => {
    _ = output_of("capture live copy")
    forge_first_segment()

    // This comes after the copy's position, so it isn't a difference.
    _ = output_of("delete live 60")
    expect run_command("verify live copy") == CommandResult {
      exit_code: 1,
      stdout: "ready at position 8, with 6 rows\nkey 20 differs\nkey 30 differs\nkey 45 differs\n",
      stderr: "weave: the copy differs from the source, so recopy 20..45\n",
    }

    expect output_of("recopy live copy 20..45")
      == "chunk 20..45: 3 read, 0 collided\nready at position 11, with 5 rows\n"
    expect output_of("verify live copy").ends_with("every covered key matches the source\n")
    expect_exact_copy()
  })
}

test "a suspect range keeps the copy from being ready until some run copies it" {
  with_six_rows(() => {
    _ = output_of("capture live copy")
    _ = output_of("recopy live copy 40..end --chunks 0")
    expect output_of("recopy live copy 10 --chunks 0")
      == "not ready at position 8, with keys 10..10, 40..end to copy\n"
    expect refusal_of("export copy") == "weave: the copy isn't ready\n"
    _ = output_of("capture live copy")
    expect_exact_copy()
  })
}

test "verify passes over the keys that aren't covered yet" {
  with_six_rows(() => {
    _ = output_of("capture live copy --max-chunk 2 --chunks 1")
    expect output_of("verify live copy").ends_with("every covered key matches the source\n")
  })
}

test "a recopy with the wrong source or copy changes nothing" {
  with_six_rows(() => {
    _ = output_of("capture live copy")
    _ = output_of("init other")
    expect refusal_of(each("recopy other copy 1..2", "verify other copy"))
      .contains("doesn't continue")
    expect refusal_of("recopy live typo 1..2") == "weave: \"typo\" isn't a copy\n"
    expect_exact_copy()
  })
}

test "a recopy from a damaged source leaves a good copy as it was" {
  with_six_rows(() => {
    _ = output_of("capture live copy")
    exported = run_command("export copy")
    damage("live/log")
    expect refusal_of(each("recopy live copy 10..20", "recopy live copy 10..20 --chunks 0"))
      == "weave: \"live/log\" is damaged\n"
    expect exported.exit_code == 0 and run_command("export copy") == exported
  })
}

test "a segment that can't be read at all fails the command, which names its file" {
  with_six_rows(() => {
    _ = output_of("capture live copy")
    write_file("{path_of_segment(2)}/stray", "")
    command = each(
      "status copy",
      "export copy",
      "export copy --keys 10",
      "verify live copy",
      "capture live copy",
      "recopy live copy 1",
      "compact copy",
    )
    expect refusal_of(command) == "weave: \"copy/segments/00000002.seg\": it's a folder\n"
  })
}

test "no command says \"ready\" anywhere in its output, unless every key is covered" {
  with_source(() => {
    for key in [10, 20, 30] { _ = output_of("put live {key} pump ICU fine") }
    _ = output_of("capture live copy --max-chunk 1 --chunks {each(0, 2, 3)}")
    match each(0..3) {
      0 => {}
      1 => _ = output_of("recopy live copy 30 --chunks 0")
      else => write_file(path_of_segment(1), "x")
    }

    outcome = run_command(
      each(
        "init live",
        "put live 1 a b c",
        "delete live 1",
        "load live -",
        "churn live --commits 1",
        "dump live",
        "log live",
        "capture live copy --chunks 0 --compact-at 2",
        "capture live copy --max-chunk 1 --chunks 1",
        "recopy live copy 10..20 --max-chunk 1 --chunks 1",
        "compact copy",
        "verify live copy",
        "status copy",
        "export copy",
        "export copy --keys 20",
        "export copy --keys 0..end",
      )
    )

    said = (outcome.stdout + outcome.stderr).replace("not ready", "").replace("isn't ready", "")
    if said.words().any(word => word.starts_with("ready")) {
      expect output_of("status copy").starts_with("ready")
    }
  })
}
