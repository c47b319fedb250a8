import server/scenarios { read_file_bytes, remove_file, run_command, write_file }
import ./helpers { expect_exact_copy, output_of, refusal_of, with_six_rows }

with scenarios

fn path_of_segment(number: Int) -> Text { "copy/segments/0000000{number}.seg" }

fn segment_bytes(number: Int) -> List<u8> {
  read_file_bytes(path_of_segment(number)) else panic("the copy has that segment")
}

// Segments 1, 3 and 4 are chunks. Segment 2 deletes a row that's in the first.
fn with_four_segments(scene: fn()) {
  with_six_rows(() => {
    _ = output_of("capture live copy --max-chunk 2 --chunks 1")
    _ = output_of("delete live 10")
    _ = output_of("capture live copy --max-chunk 2")
    scene()
  })
}

type SegmentNumber = Int where 1 <= it <= 4

test "a damaged segment is never believed or rewritten, and a capture makes up for it" (
  number: SegmentNumber,
  at: u16,
  is_cut: Bool,
) {
  with_four_segments(() => {
    var contents = segment_bytes(number)
    index = Int(at) % contents.size
    if is_cut { contents.truncate(index) } else { contents[index] ^= 0x40 }
    write_file(path_of_segment(number), contents)

    expect output_of("status copy")
      .ends_with("segment {number} is damaged, so only later chunks count\n")
    expect refusal_of("export copy") == "weave: the copy isn't ready\n"
    _ = output_of("capture live copy")
    expect_exact_copy()
    expect segment_bytes(number) == contents
  })
}

test "a missing segment can't revive the row that it deleted" {
  with_four_segments(() => {
    remove_file(path_of_segment(2))
    expect output_of("status copy") == """
      not ready at position 13, with keys 0..29 to copy
      segment 2 is missing, so only later chunks count

      """
    expect output_of("capture live copy").starts_with("chunk 0..29: 1 read, 0 collided\nready")
    expect_exact_copy()
  })
}

test "whichever segments go missing, a capture makes up for them" (gone: [Bool; 4]) {
  with_four_segments(() => {
    for index, is_gone in gone {
      if is_gone { remove_file(path_of_segment(index + 1)) }
    }

    expect (run_command("export copy").exit_code == 0) == not gone.has(true)
    _ = output_of("capture live copy")
    expect_exact_copy()
  })
}

test "a sound segment in the wrong place doesn't make a wrong copy" {
  with_four_segments(() => {
    write_file(path_of_segment(2), segment_bytes(1))
    expect refusal_of("export copy") == "weave: the copy isn't ready\n"
    _ = output_of("capture live copy")
    expect_exact_copy()
  })
}

test "other files beside the segments are left out" {
  with_four_segments(() => {
    for name in ["notes", "7.seg", "00000007.seg.bak"] { write_file("copy/segments/{name}", "x") }
    expect output_of("status copy") == "ready at position 13, with 5 rows\n"
  })
}
