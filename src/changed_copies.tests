// Runs that are under way while something else changes their copy's files.
import file_details
import io
import server/scenarios { read_file_bytes, remove_file, start_command, wait, write_file }
import ./helpers {
  damage, expect_exact_copy, mirror, output_of, path_of_segment, refusal_of, segment_bytes,
  with_four_segments, with_six_rows,
}

with scenarios

test "a follower reports damage to an old segment, and isn't ready until it has made up for it" {
  with_six_rows(() => {
    follower = start_command("capture live copy --follow 1m")
    wait(10s)
    damage(path_of_segment(1))
    _ = output_of("put live 15 bed ward new")
    wait(5m)
    follower.signal(:kill)
    expect follower.stdout() == """
      chunk 0..end: 6 read, 0 collided
      ready at position 8, with 6 rows
      chunk 0..end: 7 read, 0 collided
      ready at position 11, with 7 rows
      segment 1 is damaged, so only later chunks count

      """
    expect_exact_copy()
  })
}

test "a follower doesn't spoil a copy that another run has made good" {
  with_four_segments(() => {
    follower = start_command("capture live copy --follow 1m")
    wait(10s)
    if each(true, false) { damage(path_of_segment(4)) } else { remove_file(path_of_segment(4)) }
    _ = output_of("put live 15 bed ward new")
    _ = output_of("capture live copy")
    mended = output_of("status copy")
    wait(5m)
    follower.signal(:kill)
    expect mended.starts_with("ready") and output_of("status copy") == mended
    expect follower.stdout() == "ready at position 13, with 5 rows\n{mended}"
  })
}

type Mishap = damage | removal | repeat | stray

test "whatever happens to a segment, what a follower says next is what status says" {
  with_four_segments(() => {
    may_copy = each(true, false)
    follower =
      start_command("capture live copy --follow 1m --chunks {if may_copy { 9 } else { 0 }}")
    wait(10s)

    number = each(1..=4)
    match each(Mishap.all) {
      :damage => damage(path_of_segment(number))
      :removal => remove_file(path_of_segment(number))
      :repeat => write_file(path_of_segment(number + 1), segment_bytes(number))
      :stray => write_file(path_of_segment(9), segment_bytes(number))
    }

    _ = output_of("put live 15 bed ward new")
    wait(1m)
    follower.signal(:kill)
    expect follower.stdout().ends_with("\n" + output_of("status copy"))
    if may_copy { expect_exact_copy() }
  })
}

test "a long capture makes up for a segment that's damaged while it runs" {
  with_six_rows(() => {
    capture = start_command("capture live copy --max-chunk 2 --row-time 1m")
    wait(3m)
    damage(path_of_segment(1))
    expect capture.wait_for_exit(1h) == 0
    expect_exact_copy()
  })
}

// Removes the copy, folder and all, and makes one of another source in its place.
fn replace_copy() {
  io.remove_tree("copy")
  _ = output_of("init other")
  _ = output_of("put other 1 bed ward new")
  _ = output_of("capture other copy")
}

test "a run that's still going doesn't spoil a new copy that has taken its copy's place" {
  with_six_rows(() => {
    earlier =
      start_command("capture live copy --max-chunk 2 {each("--follow 5m", "--row-time 1m")}")
    wait(3m)
    replace_copy()
    _ = output_of("put live 15 bed ward new")
    expect earlier.wait_for_exit(1h) == 1
    expect output_of("status copy") == "ready at position 3, with 1 row\n"
  })
}

type SegmentNumber = Int where 1 <= it <= 4

type Event =
  | put
  | suspect
  | capture
  | damage(SegmentNumber)
  | remove(SegmentNumber)
  | repeat(SegmentNumber, SegmentNumber)
  | start_again
  | restore

fn Event.happen(self) {
  match self {
    :put => _ = output_of("put live 15 bed ward new")
    :suspect => _ = output_of("recopy live copy 20..30 --chunks 0")
    :capture => _ = output_of("capture live copy")
    :damage(number) => write_file(path_of_segment(number), "x")
    :remove(number) => remove_file(path_of_segment(number))
    :repeat(from, to) => if read_file_bytes(path_of_segment(from)) is some(sealed) {
      write_file(path_of_segment(to), sealed)
    }
    :start_again => {
      io.remove_tree("copy")
      _ = output_of("capture live copy --max-chunk 2 --chunks 1")
    }
    :restore => {
      mirror("old_live", "live")
      mirror("old_copy", "copy")
    }
  }
}

// The copy's status after the events, and then one round of a run that began before them or after.
fn status_after(events: [Event], is_follower: Bool) -> Text {
  var status = ""
  with_four_segments(() => {
    // The first round reads a chunk, and so gets ahead of the backup.
    Event.suspect.happen()
    mirror("live", "old_live")
    mirror("copy", "old_copy")
    if not is_follower { Event.capture.happen() }
    follower = if is_follower { start_command("capture live copy --follow 1m") } else { none }
    wait(10s)

    for event in events { event.happen() }
    if follower is some(run) {
      wait(1m)
      expect run.exit_code() is none
      run.signal(:kill)
    } else {
      Event.capture.happen()
    }

    expect_exact_copy()
    status = output_of("status copy")
  })

  status
}

test "whatever happens in a follower's pause, it does just what a new run would" (
  events: [Event; 5],
) {
  expect status_after(events, is_follower: true) == status_after(events, is_follower: false)
}

test "a folder that can be listed but not entered fails a report, and a follower too" {
  with_four_segments(() => {
    follower = start_command("capture live copy --follow 1m")
    wait(10s)
    file_details.chmod("copy/segments", 0o600)
    expect refusal_of("status copy").contains(path_of_segment(1))
    expect follower.wait_for_exit(5m) == 1
  })
}
