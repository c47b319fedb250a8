import file_details
import io
import tasks
import server/scenarios {
  read_file_bytes, remove_file, run_command, start_command, wait, write_file,
}
import ./helpers {
  damage, expect_exact_copy, foreign_segments, mirror, output_of, path_of_segment, refusal_of,
  segment_bytes, with_four_segments, with_six_rows,
}
import ./ledger { Fault }

with scenarios

type SegmentNumber = Int where 1 <= it <= 4

test "a damaged segment is never believed or rewritten, and a capture makes up for it" (
  number: SegmentNumber,
  at: u16,
  is_cut: Bool,
) {
  with_four_segments(() => {
    var contents = segment_bytes(number)
    index = Int(at) % contents.size
    if is_cut { contents.truncate(index) } else { contents[index] ^= 0x40 }
    write_file(path_of_segment(number), contents)

    expect output_of("status copy")
      .ends_with("segment {number} is damaged, so only later chunks count\n")
    expect refusal_of("export copy") == "weave: the copy isn't ready\n"
    _ = output_of("capture live copy")
    expect_exact_copy()
    expect segment_bytes(number) == contents
  })
}

test "a missing segment can't revive the row that it deleted" {
  with_four_segments(() => {
    remove_file(path_of_segment(2))
    expect output_of("status copy") == """
      not ready at position 13, with keys 0..29 to copy
      segment 2 is missing, so only later chunks count

      """
    expect output_of("capture live copy").starts_with("chunk 0..29: 1 read, 0 collided\nready")
    expect_exact_copy()
  })
}

test "whichever segments go missing, a capture makes up for them" (gone: [Bool; 4]) {
  with_four_segments(() => {
    for index, is_gone in gone {
      if is_gone { remove_file(path_of_segment(index + 1)) }
    }

    expect (run_command("export copy").exit_code == 0) == not gone.has(true)
    _ = output_of("capture live copy")
    expect_exact_copy()
  })
}

test "a sound segment in the wrong place doesn't make a wrong copy" {
  with_four_segments(() => {
    write_file(path_of_segment(2), segment_bytes(1))
    expect output_of("status copy")
      .ends_with("segment 2 is out of order, so only later chunks count\n")
    expect refusal_of("export copy") == "weave: the copy isn't ready\n"
    _ = output_of("capture live copy")
    expect_exact_copy()
  })
}

test "an old segment that's repeated doesn't cover a suspect range, or take the copy back" {
  with_six_rows(() => {
    _ = output_of("capture live copy")
    _ = output_of("recopy live copy 10..20 --chunks 0")
    write_file(path_of_segment(3), segment_bytes(1))
    expect output_of("status copy") == """
      not ready at position 8, with keys 0..end to copy
      segment 3 is out of order, so only later chunks count

      """
  })
}

test "a sound segment from a copy of another source is reported, and never believed" {
  with_six_rows(() => {
    _ = output_of("capture live copy")
    write_file(path_of_segment(2), foreign_segments()[0])
    expect output_of("status copy") == """
      not ready at position 8, with keys 0..end to copy
      segment 2 is from another copy, so only later chunks count

      """
    expect refusal_of("export copy") == "weave: the copy isn't ready\n"
    _ = output_of("capture live copy")
    expect_exact_copy()
  })
}

test "nor is one believed after a gap, damage or another like it" {
  with_six_rows(() => {
    _ = output_of("capture live copy")
    foreign = foreign_segments()
    fault = each(Fault.missing, :damaged, :foreign)
    if fault is :damaged { write_file(path_of_segment(2), "x") }
    if fault is :foreign { write_file(path_of_segment(2), foreign[1]) }
    write_file(path_of_segment(3), foreign[2])

    expect refusal_of("export copy") == "weave: the copy isn't ready\n"
    _ = output_of("capture live copy")
    expect_exact_copy()
  })
}

test "nor is one that takes the place of a copy's only segment" {
  with_six_rows(() => {
    _ = output_of("capture live copy")
    write_file(path_of_segment(1), foreign_segments()[0])
    expect refusal_of("export copy") == "weave: the copy isn't ready\n"
    _ = output_of("capture live copy")
    expect_exact_copy()
  })
}

test "whichever segments another copy's overwrite, just those are blamed and made up for" (
  overwritten: [Bool; 4],
) {
  with_four_segments(() => {
    foreign = foreign_segments()
    var blamed = List<Text>()
    for index, is_overwritten in overwritten {
      if is_overwritten {
        write_file(path_of_segment(index + 1), foreign[min(index, 2)])
        blamed.push("segment {index + 1} is from another copy, so only later chunks count")
      }
    }

    expect output_of("status copy").lines()[1..].join("\n") == blamed.join("\n")
    expect (run_command("export copy").exit_code == 0) == blamed.is_empty()
    _ = output_of("capture live copy")
    expect_exact_copy()
  })
}

test "a copy whose id file is missing or damaged goes by its first segment's id" {
  with_six_rows(() => {
    _ = output_of("capture live copy")
    if each(true, false) { remove_file("copy/copy.id") } else { damage("copy/copy.id", 3) }
    expect output_of("capture live copy") == "ready at position 8, with 6 rows\n"

    write_file(path_of_segment(3), foreign_segments()[2])
    expect refusal_of("export copy") == "weave: the copy isn't ready\n"
    _ = output_of("capture live copy")
    expect_exact_copy()
  })
}

test "two runs that start a copy at once agree on its id" {
  with_six_rows(() => {
    runs = simulate(only: [], () => tasks.map_index(2, _ => run_command("capture live copy")))
    expect runs.all(run => run.exit_code == 0)
    expect output_of("status copy") == "ready at position 8, with 6 rows\n"
  })
}

fn without_id(sealed: [u8]) -> List<u8> {
  segment = unseal(sealed) else panic("it's sound")
  seal_up(Segment { ..segment, copy_id: none })
}

test "a copy from before segments had ids carries on, and still refuses a stray segment" {
  with_six_rows(() => {
    _ = output_of("capture live copy")
    remove_file("copy/copy.id")
    write_file(path_of_segment(1), without_id(segment_bytes(1)))
    expect output_of("status copy") == "ready at position 8, with 6 rows\n"

    if each(false, true) {
      write_file(path_of_segment(2), without_id(foreign_segments()[0]))
      expect refusal_of("export copy") == "weave: the copy isn't ready\n"
    } else {
      _ = output_of("delete live 10")
      expect output_of("capture live copy") == "ready at position 9, with 5 rows\n"
      expect_exact_copy()
    }
  })
}

// Makes a copy as a build from before segments had ids would have.
fn capture_without_ids(source: Str, folder: Str) {
  _ = output_of("capture {source} {folder}")
  remove_file("{folder}/copy.id")
  write_file(path_of_segment(1, folder), without_id(segment_bytes(1, folder)))
}

test "such a copy refuses another's compacted segment too" {
  with_six_rows(() => {
    capture_without_ids("live", "copy")
    _ = output_of("init other")
    _ = output_of("churn other --commits 1 --batch {each(1, 50)}")
    capture_without_ids("other", "foreign")
    for command in ["delete other 1", "capture other foreign", "compact foreign"] {
      _ = output_of(command)
    }

    _ = output_of("delete live 10")
    _ = output_of("capture live copy")
    write_file(path_of_segment(2), without_id(segment_bytes(2)))
    write_file(path_of_segment(3), segment_bytes(3, "foreign"))
    expect output_of("status copy")
      .ends_with("segment 3 is out of order, so only later chunks count\n")
  })
}

test "but not its own, when a stray that it replaced is all that's left before it" {
  with_six_rows(() => {
    capture_without_ids("live", "copy")
    stray = without_id(foreign_segments()[0])
    write_file(path_of_segment(2), stray)
    _ = output_of("capture live copy")
    _ = output_of("compact copy")
    write_file(path_of_segment(2), stray)
    expect output_of("status copy") == "ready at position 10, with 6 rows\n"
  })
}

test "other files beside the segments are left out" {
  with_four_segments(() => {
    for name in ["notes", "7.seg", "00000000.seg", "00000007.seg.bak"] {
      write_file("copy/segments/{name}", "x")
    }

    expect output_of(each("status copy", "capture live copy"))
      == "ready at position 13, with 5 rows\n"
  })
}

test "so is one whose number no copy could reach" {
  with_four_segments(() => {
    write_file(path_of_segment(72_057_594_037_927_936), "x")
    expect output_of("status copy") == "ready at position 13, with 5 rows\n"
  })
}

test "a follower reports damage to an old segment, and isn't ready until it has made up for it" {
  with_six_rows(() => {
    follower = start_command("capture live copy --follow 1m")
    wait(10s)
    damage(path_of_segment(1))
    _ = output_of("put live 15 bed ward new")
    wait(5m)
    follower.signal(:kill)
    expect follower.stdout() == """
      chunk 0..end: 6 read, 0 collided
      ready at position 8, with 6 rows
      chunk 0..end: 7 read, 0 collided
      ready at position 11, with 7 rows
      segment 1 is damaged, so only later chunks count

      """
    expect_exact_copy()
  })
}

test "a follower doesn't spoil a copy that another run has made good" {
  with_four_segments(() => {
    follower = start_command("capture live copy --follow 1m")
    wait(10s)
    if each(true, false) { damage(path_of_segment(4)) } else { remove_file(path_of_segment(4)) }
    _ = output_of("put live 15 bed ward new")
    _ = output_of("capture live copy")
    mended = output_of("status copy")
    wait(5m)
    follower.signal(:kill)
    expect mended.starts_with("ready") and output_of("status copy") == mended
    expect follower.stdout() == "ready at position 13, with 5 rows\n{mended}"
  })
}

type Mishap = damage | removal | repeat | stray

test "whatever happens to a segment, what a follower says next is what status says" {
  with_four_segments(() => {
    may_copy = each(true, false)
    follower =
      start_command("capture live copy --follow 1m --chunks {if may_copy { 9 } else { 0 }}")
    wait(10s)

    number = each(1..=4)
    match each(Mishap.all) {
      :damage => damage(path_of_segment(number))
      :removal => remove_file(path_of_segment(number))
      :repeat => write_file(path_of_segment(number + 1), segment_bytes(number))
      :stray => write_file(path_of_segment(9), segment_bytes(number))
    }

    _ = output_of("put live 15 bed ward new")
    wait(1m)
    follower.signal(:kill)
    expect follower.stdout().ends_with("\n" + output_of("status copy"))
    if may_copy { expect_exact_copy() }
  })
}

test "a long capture makes up for a segment that's damaged while it runs" {
  with_six_rows(() => {
    capture = start_command("capture live copy --max-chunk 2 --row-time 1m")
    wait(3m)
    damage(path_of_segment(1))
    expect capture.wait_for_exit(1h) == 0
    expect_exact_copy()
  })
}

// Removes the copy, folder and all, and makes one of another source in its place.
fn replace_copy() {
  io.remove_tree("copy")
  _ = output_of("init other")
  _ = output_of("put other 1 bed ward new")
  _ = output_of("capture other copy")
}

test "a run that's still going doesn't spoil a new copy that has taken its copy's place" {
  with_six_rows(() => {
    earlier =
      start_command("capture live copy --max-chunk 2 {each("--follow 5m", "--row-time 1m")}")
    wait(3m)
    replace_copy()
    _ = output_of("put live 15 bed ward new")
    expect earlier.wait_for_exit(1h) == 1
    expect output_of("status copy") == "ready at position 3, with 1 row\n"
  })
}

type Event =
  | put
  | suspect
  | capture
  | damage(SegmentNumber)
  | remove(SegmentNumber)
  | repeat(SegmentNumber, SegmentNumber)
  | start_again
  | restore

fn Event.happen(self) {
  match self {
    :put => _ = output_of("put live 15 bed ward new")
    :suspect => _ = output_of("recopy live copy 20..30 --chunks 0")
    :capture => _ = output_of("capture live copy")
    :damage(number) => write_file(path_of_segment(number), "x")
    :remove(number) => remove_file(path_of_segment(number))
    :repeat(from, to) => if read_file_bytes(path_of_segment(from)) is some(sealed) {
      write_file(path_of_segment(to), sealed)
    }
    :start_again => {
      io.remove_tree("copy")
      _ = output_of("capture live copy --max-chunk 2 --chunks 1")
    }
    :restore => {
      mirror("old_live", "live")
      mirror("old_copy", "copy")
    }
  }
}

// The copy's status after the events, and then one round of a run that began before them or after.
fn status_after(events: [Event], is_follower: Bool) -> Text {
  var status = ""
  with_four_segments(() => {
    // The first round reads a chunk, and so gets ahead of the backup.
    Event.suspect.happen()
    mirror("live", "old_live")
    mirror("copy", "old_copy")
    if not is_follower { Event.capture.happen() }
    follower = if is_follower { start_command("capture live copy --follow 1m") } else { none }
    wait(10s)

    for event in events { event.happen() }
    if follower is some(run) {
      wait(1m)
      expect run.exit_code() is none
      run.signal(:kill)
    } else {
      Event.capture.happen()
    }

    expect_exact_copy()
    status = output_of("status copy")
  })

  status
}

test "whatever happens in a follower's pause, it does just what a new run would" (
  events: [Event; 5],
) {
  expect status_after(events, is_follower: true) == status_after(events, is_follower: false)
}

test "a folder that can be listed but not entered fails a report, and a follower too" {
  with_four_segments(() => {
    follower = start_command("capture live copy --follow 1m")
    wait(10s)
    file_details.chmod("copy/segments", 0o600)
    expect refusal_of("status copy").contains(path_of_segment(1))
    expect follower.wait_for_exit(5m) == 1
  })
}
