// Compacted segments that are at odds with the segment just before them.
import server/scenarios { remove_file, run_command, write_file }
import ./helpers {
  expect_exact_copy, header, mirror, output_of, path_of_segment, put_back, ready_at_13, refusal_of,
  run_all, segment_bytes, segment_numbers, with_four_segments, with_six_rows, with_source,
}

with scenarios

test "a replaced segment doesn't count even if it's further on in the log" {
  with_four_segments(() => {
    mirror("copy", "ahead")
    _ = output_of("recopy live ahead 0..end")
    _ = output_of("compact copy")
    write_file(path_of_segment(3), segment_bytes(6, "ahead"))
    expect output_of("status copy") == ready_at_13

    // Just before the compacted one, it's a sign that the two have different histories.
    write_file(path_of_segment(4), segment_bytes(3))
    expect output_of("status copy")
      .ends_with("segment 5 is out of order, so only later chunks count\n")
    _ = output_of("capture live copy")
    expect_exact_copy()
  })
}

// Takes the source and its copy back to a backup, and leaves the copy that's given up in `backup`.
fn restore_after(mistakes: [Text]) {
  mirror("live", "old_live")
  mirror("copy", "old_copy")
  run_all(mistakes)
  mirror("copy", "backup")
  mirror("old_live", "live")
  mirror("old_copy", "copy")
}

test "a compacted segment from history that a restore took back is out of order" {
  with_source(() => {
    run_all(["put live 1 Pump ICU ready", "capture live copy"])
    restore_after(["put live 1 Mistake ICU ready", "capture live copy --compact-at 2"])
    run_all(["delete live 1", "capture live copy"])
    put_back(3)

    expect output_of("status copy") == """
      not ready at position 4, with keys 0..end to copy
      segment 3 is out of order, so only later chunks count

      """
    for command in ["export copy", "compact copy"] {
      expect refusal_of(command) == "weave: the copy isn't ready\n"
    }

    expect segment_numbers() == [1, 2, 3]
    _ = output_of("capture live copy")
    expect run_command("export copy").stdout == header
    expect_exact_copy()
  })
}

// Two histories part after segment 1. Each seals a segment 2, and one of them compacts that into
// segment 3 and may carry on. Either may be the one that's taken back, and either may be longer.
test "whichever history the source has kept, a copy that mixes two is refused until it's made good" {
  with_six_rows(() => {
    _ = output_of("capture live copy")
    plain: List<Text> = ["churn live --commits 1 --batch {each(1, 2, 9)}", "capture live copy"]
    compacting: List<Text> = ["churn live --commits 2 --seed 2", "capture live copy --compact-at 2"]
    later: List<Text> = ["delete live 10", "capture live copy", "recopy live copy 0..end"]
    compacted = compacting + later[..each(0, 2, 3)]
    (lost, kept) = if each(true, false) { (compacted, plain) } else { (plain, compacted) }

    restore_after(lost)
    run_all(kept)
    for number in 2..=6 {
      if segment_numbers("backup").has(number) { put_back(number) }
    }

    if each(false, true) { remove_file("copy/copy.id") }
    numbers = segment_numbers()
    expect output_of("status copy").contains("segment 3 is out of order")
    for command in ["export copy", "export copy --keys 20", "compact copy"] {
      expect refusal_of(command).starts_with("weave: the copy isn't ready")
    }

    _ = output_of("init other")
    expect refusal_of("capture other copy").contains("doesn't continue this copy")
    expect segment_numbers() == numbers

    printed = output_of(each("capture live copy", "recopy live copy 20"))
    expect printed.ends_with("\n" + output_of("status copy"))
    for _ in 0..2 {
      expect_exact_copy()
      expect run_command("export copy").stdout == output_of("dump live")
      _ = output_of("compact copy")
    }
  })
}

test "a compacted segment goes by the one just before it, even if that isn't believed" {
  with_four_segments(() => {
    mirror("copy", "backup")
    mirror("copy", "ahead")
    run_all(["recopy live ahead 0..end", "compact copy"])
    write_file(path_of_segment(3), segment_bytes(6, "ahead"))

    // Both of these end before segment 3 does, but only one ends where segment 5 does.
    number = each(4, 2)
    write_file(path_of_segment(4), segment_bytes(number, "backup"))
    status = output_of("status copy")
    expect if number == 4 {
      status == ready_at_13
    } else {
      status.contains("segment 5 is out of order")
    }

    _ = output_of("capture live copy")
    expect_exact_copy()
  })
}
