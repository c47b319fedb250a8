import io
import system
import server/scenarios {
  read_file_bytes, run_command, set_disk_fault, start_command, wait, write_file,
}
import ./helpers {
  expect_exact_copy, header, mirror, output_of, refusal_of, with_six_rows, with_source,
}

with scenarios

test "an empty source makes an empty copy" {
  with_source(() => {
    expect output_of("capture live copy")
      == "chunk 0..end: 0 read, 0 collided\nready at position 2, with 0 rows\n"
    expect output_of("log live")
      == "position,entry,key,name,location,status\n1,low,,,,\n2,high,,,,\n"
    expect_exact_copy()
  })
}

test "a copy isn't ready until its last chunk, and follows the log in between" {
  with_six_rows(() => {
    _ = output_of("capture live copy --max-chunk 2 --chunks 2")
    expect output_of("status copy") == "not ready at position 10, with keys 50..end to copy\n"
    expect refusal_of("export copy") == "weave: the copy isn't ready\n"

    for change in ["delete live 10", "put live 5 bed ward new", "delete live 60"] {
      _ = output_of(change)
    }

    expect output_of("capture live copy")
      == "chunk 50..end: 1 read, 0 collided\nready at position 15, with 5 rows\n"
    expect_exact_copy()

    _ = output_of("delete live 20")
    expect output_of("capture live copy") == "ready at position 16, with 4 rows\n"
    expect_exact_copy()
  })
}

test "the source takes writes between the markers, and they win over the rows that were read" {
  with_six_rows(() => {
    capture = start_command("capture live copy --row-time 1m")
    wait(1s)
    for change in ["put live 10 pump ICU broken", "delete live 20", "put live 25 bed ward new"] {
      _ = output_of(change)
    }

    expect capture.wait_for_exit(10m) == 0
    expect capture.stdout()
      == "chunk 0..end: 6 read, 3 collided\nready at position 11, with 6 rows\n"
    expect run_command("export copy").stdout.lines()[1..4]
      == ["10,pump,ICU,broken", "25,bed,ward,new", "30,pump,ICU,ready"]
    expect_exact_copy()
  })
}

test "a follower keeps the copy up to date, and finishes a recopy that another run began" {
  with_six_rows(() => {
    follower = start_command("capture live copy --follow 1s")
    wait(10s)
    _ = output_of("delete live 10")
    wait(10s)
    _ = output_of("recopy live copy 0..30 --chunks 0")
    wait(10s)
    follower.signal(:kill)
    expect follower.stdout() == """
      chunk 0..end: 6 read, 0 collided
      ready at position 8, with 6 rows
      ready at position 9, with 5 rows
      chunk 0..30: 2 read, 0 collided
      ready at position 11, with 5 rows

      """
    expect_exact_copy()
  })
}

test "two copies can follow one source, and they leave a quiet one alone" {
  with_six_rows(() => {
    followers = ["east", "west"].map(name => start_command("capture live {name} --follow 1s"))
    wait(30s)
    for follower in followers { follower.signal(:kill) }
    for name in ["east", "west"] {
      expect output_of("status {name}") == "ready at position 10, with 6 rows\n"
      expect_exact_copy(name)
    }
  })
}

test "a writer that never rests doesn't keep the markers out, even on a slow disk" {
  with_six_rows(() => {
    set_disk_fault(:slow(50ms))
    churn = start_command("churn live --commits 200 --keys 10")
    wait(1s)
    _ = output_of("capture live copy --max-chunk 8")
    expect churn.exit_code() is none
    churn.signal(:kill)
    expect_exact_copy()

    // Each high marker had to wait for no more than two of the writer's commits.
    kinds = output_of("log live").lines().map(line => Text(line.split(',').get(1) else ""))
    for at, kind in kinds {
      if kind == "low" { expect kinds[at + 1..].first_items(3).has("high") }
    }
  })
}

test "a writer that comes later goes behind a marker that's waiting for the log" {
  with_six_rows(() => {
    earlier_writer = io.lock("live/log")
    capture = start_command("capture live copy")
    wait(1s)

    // The marker is stopped when the log comes free, so without a queue the writer would get it.
    capture.signal(:stop)
    _ = take earlier_writer
    later_writer = start_command("delete live 10")
    wait(1s)
    capture.signal(:cont)

    expect capture.wait_for_exit(1m) == 0 and later_writer.wait_for_exit(1m) == 0
    expect output_of("log live").lines()[7] == "7,low,,,,"
    expect_exact_copy()
  })
}

// How many rows each chunk read, from a capture's output.
fn chunk_sizes(output: Str) -> List<Int> {
  output.lines().filter(line => line.starts_with("chunk")).map(line => {
    (line.words().get(2) else "").to_int() else panic("a chunk's line says how many rows it read")
  })
}

test "chunks grow while the source is quiet, shrink while it's busy, and resume at their size" {
  with_source(() => {
    _ = output_of("churn live --commits 1 --batch 2000 --keys 400")
    capture = "capture live copy --min-chunk 2 --max-chunk 32 --row-time 1s"
    expect chunk_sizes(output_of("{capture} --chunks 3")) == [2, 4, 8]
    expect chunk_sizes(output_of("{capture} --chunks 3")) == [16, 32, 32]

    churn = start_command("churn live --commits 35 --batch 200 --keys 400 --pause 2s")
    expect chunk_sizes(output_of("{capture} --chunks 4")) == [32, 16, 8, 4]
    expect churn.wait_for_exit(10m) == 0

    _ = output_of("capture live copy")
    expect_exact_copy()
  })
}

// Changes a row in the chunk in each way, with 5 MB of other changes after each step.
fn write_long_backlog() {
  write_file("rows", "{header}99,{"x".repeat(2_500_000)},b,c\n")
  for change in ["put live 30 a b c", "delete live 40", "put live 30 d e f"] {
    for command in [change, "load live rows", "load live rows"] { _ = output_of(command) }
  }

  _ = output_of("delete live 99")
}

test "a long backlog is sealed in pieces, whenever it comes, and still wins over an open chunk" {
  run_as_written()
  with_six_rows(() => {
    if each(false, true) { _ = output_of("capture live copy --max-chunk 2 --chunks 1") }
    is_chunk_open = each(true, false)
    if not is_chunk_open { write_long_backlog() }
    capture = start_command("capture live copy --min-chunk 8 --row-time 1m")
    wait(1s)
    if is_chunk_open { write_long_backlog() }

    expect capture.wait_for_exit(1h) == 0
    expect capture.stdout().contains(" read, {if is_chunk_open { 3 } else { 0 }} collided\n")
    expect io.list("copy/segments").all(file => file.stat.size < 5_100_000)
    expect run_command("export copy").stdout == output_of("dump live")
  })
}

test "only a capture that has fallen behind takes the largest chunks that it may" {
  run_as_written()
  with_source(() => {
    _ = output_of("churn live --commits 1 --batch 2000 --keys 400")
    capture = "capture live copy --min-chunk 2 --max-chunk 32"
    expect chunk_sizes(output_of("{capture} --chunks 1")) == [2]

    // It catches up with this before its next chunk.
    _ = output_of("churn live --commits 1 --batch 12000 --keys 400")
    expect chunk_sizes(output_of("{capture} --chunks 1")) == [4]

    // These come while it's saving a segment.
    running = start_command("{capture} --chunks 3 --row-time 1s")
    wait(4s)
    set_disk_fault(:stalled("copy/segments"))
    wait(1m)
    (backlog, sizes) = each((9999, [8, 16, 32]), (10_000, [8, 32, 32]))
    _ = output_of("churn live --commits 1 --batch {backlog} --keys 400")
    set_disk_fault(:ok)
    expect running.wait_for_exit(1h) == 0 and chunk_sizes(running.stdout()) == sizes

    _ = output_of("capture live copy")
    expect run_command("export copy").stdout == output_of("dump live")
  })
}

test "a copy refuses a source with another history, whether shorter or longer" {
  with_six_rows(() => {
    _ = output_of("capture live copy")
    _ = output_of("init other")
    _ = output_of("churn other --commits 1 --batch {each(1, 50)}")
    expect refusal_of("capture other copy")
      == "weave: the source's log doesn't continue this copy, so start a new copy\n"
    expect refusal_of("capture copy live") == "weave: \"copy\" isn't a source\n"
    expect refusal_of("status live") == "weave: \"live\" isn't a copy\n"
    expect_exact_copy()
  })
}

test "a chunk isn't sealed if the source is restored to before a row that it read" {
  with_six_rows(() => {
    // A slow disk leaves time to stop the capture between its low marker and its read.
    set_disk_fault(:slow(1s))
    capture = start_command("capture live copy --row-time 1m")
    while not output_of("log live").contains(",low,") { wait(100ms) }
    capture.signal(:stop)
    set_disk_fault(:ok)

    // The stopped run still has the log's lock, so the row goes in by way of a twin.
    mirror("live", "backup")
    mirror("live", "twin")
    _ = output_of("put twin 15 ghost ward new")
    mirror("twin", "live")
    capture.signal(:cont)
    wait(1m)

    mirror("backup", "live")
    for _ in 0..each(0, 3) { _ = output_of("put live 10 pump ICU broken") }
    expect capture.wait_for_exit(1h) == 1
    expect capture.stderr() == "weave: the source's history changed while a chunk was being read\n"
    expect refusal_of("export copy") == "weave: the copy isn't ready\n"

    _ = output_of("capture live copy")
    expect_exact_copy()
  })
}

test "a run that's under way doesn't build on a log that has lost its end" {
  with_six_rows(() => {
    capture = start_command("capture live copy --row-time 1m")
    wait(1s)
    write_file("live/log", "short")
    expect capture.wait_for_exit(1h) == 1
    expect capture.stderr() == "weave: \"live/log\" is damaged\n"
    expect read_file_bytes("live/log") == "short".bytes
  })
}

test "a follower carries on after the source and its copy are both restored" {
  with_six_rows(() => {
    _ = output_of("capture live copy --max-chunk 2 --chunks 1")
    mirror("live", "old_live")
    mirror("copy", "old_copy")
    follower = start_command("capture live copy --follow 1m")
    wait(10s)

    mirror("old_live", "live")
    mirror("old_copy", "copy")
    _ = output_of("delete live 60")
    wait(1m)
    expect follower.stderr() == ""
    follower.signal(:kill)
    expect follower.stdout().ends_with("ready at position 11, with 5 rows\n")
    expect_exact_copy()
  })
}

test "a copy's segments can't go in the source's own folder" {
  with_source(() => {
    _ = output_of("init data/segments")
    capture = start_command("capture data/segments data")
    wait(1s)
    expect start_command("put data/segments 1 a b c").wait_for_exit(1m) == 0
    expect capture.wait_for_exit(1m) == 1
    expect capture.stderr() == "weave: the copy's segments can't go in the source's folder\n"
  })
}

test "wherever a source and a copy are, a run ends, and the source takes writes meanwhile" {
  with_source(() => {
    source = each("a", "a/segments", "./a/segments/", "a/segments/segments")
    folder = each(".", "a", "a/segments")
    _ = output_of("init {source}")
    _ = output_of("put {source} 1 a b c")
    for command in ["capture {source} {folder}", "recopy {source} {folder} 1"] {
      run = start_command("{command} --row-time 1m")
      wait(1s)
      expect start_command("put {source} 2 a b c").wait_for_exit(1s) == 0
      is_shared = io.is_same_file(system.any_path(source), system.any_path("{folder}/segments"))
      expect run.wait_for_exit(5m) == if is_shared { 1 } else { 0 }
    }
  })
}
