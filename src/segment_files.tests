// Segments that are damaged, missing, misplaced or from another copy.
import server/scenarios { remove_file, run_command, write_file }
import ./helpers {
  expect_exact_copy, foreign_segments, output_of, path_of_segment, refusal_of, segment_bytes,
  with_four_segments, with_six_rows,
}
import ./ledger { Fault }

with scenarios

type SegmentNumber = Int where 1 <= it <= 4

test "a damaged segment is never believed or rewritten, and a capture makes up for it" (
  number: SegmentNumber,
  at: u16,
  is_cut: Bool,
) {
  with_four_segments(() => {
    var contents = segment_bytes(number)
    index = Int(at) % contents.size
    if is_cut { contents.truncate(index) } else { contents[index] ^= 0x40 }
    write_file(path_of_segment(number), contents)

    expect output_of("status copy")
      .ends_with("segment {number} is damaged, so only later chunks count\n")
    expect refusal_of("export copy") == "weave: the copy isn't ready\n"
    _ = output_of("capture live copy")
    expect_exact_copy()
    expect segment_bytes(number) == contents
  })
}

test "a missing segment can't revive the row that it deleted" {
  with_four_segments(() => {
    remove_file(path_of_segment(2))
    expect output_of("status copy") == """
      not ready at position 13, with keys 0..29 to copy
      segment 2 is missing, so only later chunks count

      """
    expect output_of("capture live copy").starts_with("chunk 0..29: 1 read, 0 collided\nready")
    expect_exact_copy()
  })
}

test "whichever segments go missing, a capture makes up for them" (gone: [Bool; 4]) {
  with_four_segments(() => {
    for index, is_gone in gone {
      if is_gone { remove_file(path_of_segment(index + 1)) }
    }

    expect (run_command("export copy").exit_code == 0) == not gone.has(true)
    _ = output_of("capture live copy")
    expect_exact_copy()
  })
}

test "a sound segment in the wrong place doesn't make a wrong copy" {
  with_four_segments(() => {
    write_file(path_of_segment(2), segment_bytes(1))
    expect output_of("status copy")
      .ends_with("segment 2 is out of order, so only later chunks count\n")
    expect refusal_of("export copy") == "weave: the copy isn't ready\n"
    _ = output_of("capture live copy")
    expect_exact_copy()
  })
}

test "an old segment that's repeated doesn't cover a suspect range, or take the copy back" {
  with_six_rows(() => {
    _ = output_of("capture live copy")
    _ = output_of("recopy live copy 10..20 --chunks 0")
    write_file(path_of_segment(3), segment_bytes(1))
    expect output_of("status copy") == """
      not ready at position 8, with keys 0..end to copy
      segment 3 is out of order, so only later chunks count

      """
  })
}

test "a sound segment from a copy of another source is reported, and never believed" {
  with_six_rows(() => {
    _ = output_of("capture live copy")
    write_file(path_of_segment(2), foreign_segments()[0])
    expect output_of("status copy") == """
      not ready at position 8, with keys 0..end to copy
      segment 2 is from another copy, so only later chunks count

      """
    expect refusal_of("export copy") == "weave: the copy isn't ready\n"
    _ = output_of("capture live copy")
    expect_exact_copy()
  })
}

test "another copy's segment isn't believed after a gap, damage or another like it" {
  with_six_rows(() => {
    _ = output_of("capture live copy")
    foreign = foreign_segments()
    fault = each(Fault.missing, :damaged, :foreign)
    if fault is :damaged { write_file(path_of_segment(2), "x") }
    if fault is :foreign { write_file(path_of_segment(2), foreign[1]) }
    write_file(path_of_segment(3), foreign[2])

    expect refusal_of("export copy") == "weave: the copy isn't ready\n"
    _ = output_of("capture live copy")
    expect_exact_copy()
  })
}

test "another copy's segment isn't believed in the place of a copy's only segment" {
  with_six_rows(() => {
    _ = output_of("capture live copy")
    write_file(path_of_segment(1), foreign_segments()[0])
    expect refusal_of("export copy") == "weave: the copy isn't ready\n"
    _ = output_of("capture live copy")
    expect_exact_copy()
  })
}

test "whichever segments another copy's overwrite, just those are blamed and made up for" (
  overwritten: [Bool; 4],
) {
  with_four_segments(() => {
    foreign = foreign_segments()
    var blamed = List<Text>()
    for index, is_overwritten in overwritten {
      if is_overwritten {
        write_file(path_of_segment(index + 1), foreign[min(index, 2)])
        blamed.push("segment {index + 1} is from another copy, so only later chunks count")
      }
    }

    expect output_of("status copy").lines()[1..].join("\n") == blamed.join("\n")
    expect (run_command("export copy").exit_code == 0) == blamed.is_empty()
    _ = output_of("capture live copy")
    expect_exact_copy()
  })
}

test "other files beside the segments are left out" {
  with_four_segments(() => {
    for name in ["notes", "7.seg", "00000000.seg", "00000007.seg.bak"] {
      write_file("copy/segments/{name}", "x")
    }

    expect output_of(each("status copy", "capture live copy"))
      == "ready at position 13, with 5 rows\n"
  })
}

test "a segment's file is left out if no copy could reach its number" {
  with_four_segments(() => {
    write_file(path_of_segment(72_057_594_037_927_936), "x")
    expect output_of("status copy") == "ready at position 13, with 5 rows\n"
  })
}
