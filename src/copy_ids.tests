// How a copy gets its id, and does without one: because copy.id is lost, or because the copy is
// from a build before segments had ids.
import tasks
import server/scenarios { read_file_bytes, remove_file, run_command, write_file }
import ./helpers {
  answers, damage, expect_exact_copy, foreign_compacted_segment, foreign_segments, mirror,
  output_of, path_of_segment, put_back, ready_at_13, refusal_of, segment_bytes, segment_numbers,
  with_four_segments, with_six_rows,
}
import ./segments { Segment, seal_up, unseal }

with scenarios

test "two runs that start a copy at once agree on its id" {
  with_six_rows(() => {
    runs = simulate(only: [], () => tasks.map_index(2, _ => run_command("capture live copy")))
    expect runs.all(run => run.exit_code == 0)
    expect output_of("status copy") == "ready at position 8, with 6 rows\n"
  })
}

fn lose_id_file() {
  if each(true, false) { remove_file("copy/copy.id") } else { damage("copy/copy.id", 3) }
}

test "a copy whose id file is missing or damaged goes by its first segment's id" {
  with_six_rows(() => {
    _ = output_of("capture live copy")
    lose_id_file()
    expect output_of("capture live copy") == "ready at position 8, with 6 rows\n"

    write_file(path_of_segment(3), foreign_segments()[2])
    expect refusal_of("export copy") == "weave: the copy isn't ready\n"
    _ = output_of("capture live copy")
    expect_exact_copy()
  })
}

test "a compaction writes no new id for a copy whose id file is missing or damaged" {
  with_four_segments(() => {
    lose_id_file()
    id_file = read_file_bytes("copy/copy.id")
    mirror("copy", "backup")
    _ = output_of(each("compact copy", "capture live copy --compact-at 2"))
    expect segment_numbers() == [5] and read_file_bytes("copy/copy.id") == id_file

    // If the compacted segment had a new id, this would make it look like another copy's.
    put_back(1)
    expect output_of("status copy") == ready_at_13
  })
}

test "with no id file, a replaced stray that's left first doesn't give the copy its id" {
  with_four_segments(() => {
    lose_id_file()
    write_file(path_of_segment(3), foreign_compacted_segment(3))
    _ = output_of("capture live copy")
    mirror("copy", "backup")
    for _ in 0..each(1, 2) {
      _ = output_of("recopy live copy 20")
      _ = output_of("compact copy")
    }

    before = answers()
    put_back(3)
    expect answers() == before
    expect_exact_copy()
  })
}

test "with no id file, another copy's compacted segment still doesn't replace this one's" {
  with_four_segments(() => {
    lose_id_file()
    number = each(5, 7)
    write_file(path_of_segment(number), foreign_compacted_segment(number))
    expect output_of("status copy").contains("segment {number} is from another copy")
    _ = output_of("capture live copy")
    expect_exact_copy()
  })
}

fn without_id(sealed: [u8]) -> List<u8> {
  segment = unseal(sealed) else panic("it's sound")
  seal_up(Segment { ..segment, copy_id: none })
}

test "a copy from before segments had ids carries on, and still refuses a stray segment" {
  with_six_rows(() => {
    _ = output_of("capture live copy")
    remove_file("copy/copy.id")
    write_file(path_of_segment(1), without_id(segment_bytes(1)))
    expect output_of("status copy") == "ready at position 8, with 6 rows\n"

    if each(false, true) {
      write_file(path_of_segment(2), without_id(foreign_segments()[0]))
      expect refusal_of("export copy") == "weave: the copy isn't ready\n"
    } else {
      _ = output_of("delete live 10")
      expect output_of("capture live copy") == "ready at position 9, with 5 rows\n"
      expect_exact_copy()
    }
  })
}

// Makes a copy as a build from before segments had ids would have.
fn capture_without_ids(source: Str, folder: Str) {
  _ = output_of("capture {source} {folder}")
  remove_file("{folder}/copy.id")
  write_file(path_of_segment(1, folder), without_id(segment_bytes(1, folder)))
}

test "a copy from before segments had ids refuses another such copy's compacted segment" {
  with_six_rows(() => {
    capture_without_ids("live", "copy")
    _ = output_of("init other")
    _ = output_of("churn other --commits 1 --batch {each(1, 50)}")
    capture_without_ids("other", "foreign")
    for command in ["delete other 1", "capture other foreign", "compact foreign"] {
      _ = output_of(command)
    }

    _ = output_of("delete live 10")
    _ = output_of("capture live copy")
    write_file(path_of_segment(2), without_id(segment_bytes(2)))
    write_file(path_of_segment(3), segment_bytes(3, "foreign"))
    expect output_of("status copy")
      .ends_with("segment 3 is out of order, so only later chunks count\n")
  })
}

test "a copy from before segments had ids believes its compacted segment after a replaced stray" {
  with_six_rows(() => {
    capture_without_ids("live", "copy")
    stray = without_id(foreign_segments()[0])
    write_file(path_of_segment(2), stray)
    _ = output_of("capture live copy")
    _ = output_of("compact copy")
    write_file(path_of_segment(2), stray)
    expect output_of("status copy") == "ready at position 10, with 6 rows\n"
  })
}
