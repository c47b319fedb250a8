// Commits that lie beyond the source's head, because it was put back or their writer failed.
import tasks
import server/scenarios {
  CommandResult, DiskFault, check_concurrent, main_host, power_loss, read_file_bytes, run_command,
  set_disk_fault, start_command, wait, write_file,
}
import ./helpers {
  bytes_of, damage, expect_exact_copy, header, output_of, recovery_notice, refusal_of, run_pausing,
  with_source,
}

with scenarios

// Puts a row for each key, and then puts back the head from before them.
fn put_beyond_head(keys: [Int]) {
  old_head = bytes_of("live/head")
  for key in keys { _ = output_of("put live {key} a b c") }
  write_file("live/head", old_head)
}

fn rows_of(keys: [Int]) -> Text { header + keys.map(key => "{key},a,b,c\n").join("") }

test "a write after an old head is put back keeps the later commits" {
  with_source(() => {
    _ = output_of("put live 1 a b c")
    old_head = bytes_of("live/head")
    for key in [2, 3] { _ = output_of("put live {key} a b c") }
    write_file("live/head", old_head)
    expect output_of("dump live") == header + "1,a,b,c\n"

    expect run_command("put live 4 a b c") == CommandResult {
      stdout: "committed at position 4\n",
      stderr: "weave: recovered 2 commits from beyond the source's head\n",
    }

    expect output_of("dump live") == header + "1,a,b,c\n2,a,b,c\n3,a,b,c\n4,a,b,c\n"
  })
}

test "a copy that's ahead of an old head carries on with no recopy, after the next write" {
  with_source(() => {
    _ = output_of("put live 1 a b c")
    old_head = bytes_of("live/head")
    for key in [2, 3] { _ = output_of("put live {key} a b c") }
    _ = output_of("capture live copy")
    write_file("live/head", old_head)
    expect refusal_of("capture live copy").contains("doesn't continue this copy")

    expect run_command("put live 4 a b c").exit_code == 0
    expect output_of("capture live copy") == "ready at position 6, with 4 rows\n"
    expect_exact_copy()
  })
}

type UpToThree = Int where 0 <= it <= 3
type Mishap = nothing | cut(at: u16) | flipped(at: u16) | added(junk: List<u8>)

test "any writer keeps just the sound commits that follow on from the head, and goes after them" (
  sizes: [UpToThree; 3],
  restored: UpToThree,
  mishap: Mishap,
) {
  with_source(() => {
    // The head, the log's size and the printed log, after each number of commits.
    var history: List<(List<u8>, Size, Text)> = [(bytes_of("live/head"), 0, output_of("log live"))]
    for commit, size in sizes {
      write_file("rows", rows_of(List.filled_by(size, row => commit + row)))
      _ = output_of("load live rows")
      history.push((bytes_of("live/head"), bytes_of("live/log").size, output_of("log live")))
    }

    (old_head, start, _) = history[restored]
    write_file("live/head", old_head)
    log = bytes_of("live/log")
    var sound_size = log.size
    if mishap is :cut(at) | :flipped(at) and start < log.size {
      sound_size = start + Int(at) % (log.size - start)
      if mishap is :cut(_) {
        write_file("live/log", log[..sound_size])
      } else {
        damage("live/log", sound_size)
      }
    }

    if mishap is :added(junk) { write_file("live/log", log + junk) }

    write_file("rows", rows_of([9]))
    (command, entries) = each(
      ("put live 9 a b c", 1),
      ("delete live 1", 1),
      ("load live rows", 1),
      ("churn live --commits 2", 2),
      ("capture live copy", 2),
    )

    outcome = run_command(command)
    kept = history.count(((_, size, _)) => size <= sound_size) - 1
    expect (outcome.exit_code, outcome.stderr) == (0, recovery_notice(kept - restored))

    (earlier, printed) = (history[kept].2, output_of("log live"))
    expect printed.starts_with(earlier) and printed.lines().size == earlier.lines().size + entries
    expect outcome.stdout.contains("at position {printed.lines().size - 1}")
    if command.starts_with("capture") { expect_exact_copy() }
  })
}

// `try_load` loads the keys 3 and 4, on top of acknowledged ones that are beyond the head. The next
// commit has to keep all of those, and the load whole or not at all, even through a power cut.
fn expect_nothing_lost(acknowledged: [Int], try_load: fn(Str) -> CommandResult) {
  put_beyond_head(acknowledged)
  old_head = bytes_of("live/head")
  write_file("rows", rows_of([3, 4]))
  load = try_load("load live rows")
  has_head_moved = bytes_of("live/head") != old_head
  next = run_command("put live 5 a b c")
  power_loss()

  rows = output_of("dump live")
  is_loaded = load.exit_code == 0 or has_head_moved or rows.contains("\n3,")
  keys = if is_loaded { acknowledged + [3, 4, 5] } else { acknowledged + [5] }
  recovered = if has_head_moved { 0 } else { acknowledged.size + Int(is_loaded) }
  expect rows == rows_of(keys)
  expect next == CommandResult {
    stdout: "committed at position {keys.size}\n",
    stderr: recovery_notice(recovered),
  }
}

test "whatever fails in a write, it cuts off no commit, and turns up whole and once if at all" {
  with_source(() => {
    expect_nothing_lost([1, 2][..each(0, 2)], load => simulate(() => run_command(load)))
  })
}

test "nothing is lost if the disk goes on failing until a write has ended" {
  with_source(() => {
    expect_nothing_lost([1, 2], load => {
      fault = if each(true, false) {
        DiskFault.error_after(each(0..4))
      } else {
        each(DiskFault.full, :error)
      }

      set_disk_fault(fault, optional: true)
      outcome = run_command(load)
      set_disk_fault(:ok)
      outcome
    })
  })
}

test "of several writers at once, just one recovers the commits" {
  with_source(() => {
    put_beyond_head([1, 2])
    commands: List<Text> = ["put live 3 a b c", "put live 4 a b c", "capture live copy"]
    outcomes = simulate(only: [], () => tasks.map(commands, command => run_command(command)))
    expect outcomes.all(outcome => outcome.exit_code == 0)

    // A run says so if it has to wait ten seconds for its turn.
    errors = outcomes.map(outcome => outcome.stderr).join("")
    expect errors.lines().filter(line => not line.starts_with("waiting for "))
      == recovery_notice(2).lines()
    expect output_of("dump live") == rows_of([1, 2, 3, 4])
    expect_exact_copy()
  })
}

test "commits that are recovered while a chunk is open win over the rows that it read" {
  with_source(() => {
    var heads: List<List<u8>> = [bytes_of("live/head")]
    for key in [1, 2] {
      _ = output_of("put live {key} old old old")
      heads.push(bytes_of("live/head"))
    }

    capture = start_command("capture live copy --row-time 1m")
    wait(1s)
    for change in ["put live 1 a b c", "delete live 2", "put live 3 a b c"] {
      heads.push(bytes_of("live/head"))
      _ = output_of(change)
    }

    // Either a write recovers them, or the high marker does.
    position = each(0..6)
    write_file("live/head", heads[position])
    writer = if each(true, false) { run_command("delete live 9") } else { CommandResult {} }
    expect capture.wait_for_exit(10m) == 0
    expect writer.stderr + capture.stderr() == recovery_notice(6 - position)
    expect run_command("export copy").stdout == rows_of([1, 3])
    expect_exact_copy()
  })
}

test "an old head loses nothing, before whichever of a capture's file operations it's put back" {
  with_source(() => {
    old_head = bytes_of("live/head")
    for key in [1, 2] { _ = output_of("put live {key} a b c") }
    (outcome, _) =
      run_pausing("capture live copy", 200, 1s, () => write_file("live/head", old_head))
    expect run_command("delete live 1").exit_code == 0

    // A capture goes by the head as it reads, so it may have had to stop.
    if outcome.exit_code == 0 { expect_exact_copy() } else { _ = refusal_of("export copy") }
    _ = output_of("capture live copy")
    expect run_command("export copy").stdout == rows_of([2])
    expect_exact_copy()
  })
}

// If a sync fails and so does the cut after it, a frame reads back though it isn't on the disk.
test "nothing is lost if any two of a write's changes to the disk fail in a row" {
  with_source(() => {
    expect_nothing_lost([1, 2][..each(2, 0)], load => {
      earlier = each(0..=20)
      main_host().edit_disk((edit disk) => { disk.failing_changes = [earlier, 0] })
      outcome = run_command(load)
      main_host().edit_disk((edit disk) => { disk.failing_changes = [] })
      if earlier == 20 { expect outcome.exit_code == 0 }  // So no change was left out.
      outcome
    })
  })
}

test "commits are recovered even if there's no room for a second copy of the log" {
  with_source(() => {
    _ = output_of("churn live --commits 1 --batch 2000")
    put_beyond_head([1])
    set_free_bytes(20_000)
    expect bytes_of("live/log").size > 20_000
    expect run_command("delete live 1")
      == CommandResult { stdout: "committed at position 2002\n", stderr: recovery_notice(1) }
    expect read_file_bytes("live/log.new") is none
  })
}

test "a write that recovers commits and another command act as if one ran after the other" {
  set_time_limit(120s)
  with_source(() => {
    put_beyond_head([1, 2])
    check_concurrent("put live 3 a b c", each("delete live 1", "log live"), reads: ["log live"])
  })
}

fn set_free_bytes(count: Int) {
  main_host().edit_disk((edit disk) => { disk.free_bytes = count })
}

fn make_room() { set_free_bytes(1_000_000_000) }

// Leaves a commit of that many rows beyond the head, which reads back but isn't on the disk. Their
// keys start at 10,000.
fn load_unsynced(count: Int) {
  write_file("rows", rows_of(List.filled_by(count, row => 10_000 + row)))
  size = bytes_of("live/log").size
  main_host().edit_disk((edit disk) => { disk.failing_changes = [1, 0] })
  _ = refusal_of("load live rows")
  expect bytes_of("live/log").size > size
}

test "a write with no room to save an unsynced commit is refused until there is" {
  with_source(() => {
    _ = output_of("churn live --commits 1 --batch 2000")
    load_unsynced(2000)
    log = bytes_of("live/log")
    set_free_bytes(20_000)
    refusal = run_command("put live 1 a b c")
    has_log_changed = bytes_of("live/log") != log

    make_room()
    put = run_command("put live 2 a b c")
    power_loss()
    expect output_of("log live").ends_with("4000,put,11999,a,b,c\n4001,put,2,a,b,c\n")
    expect (refusal.exit_code, refusal.stdout, has_log_changed) == (1, "", false)
    expect put
      == CommandResult { stdout: "committed at position 4001\n", stderr: recovery_notice(1) }
  })
}

// The log has 40,000 bytes before its head. Beyond that are two acknowledged commits, and then an
// unsynced one of about 7,000 bytes, which is more than a block of the disk.
fn with_commits_to_recover(scene: fn()) {
  with_source(() => {
    _ = output_of("put live 0 {"x".repeat(40_000)} b c")
    _ = output_of("delete live 0")
    old_head = bytes_of("live/head")
    for key in [1, 2] { _ = output_of("put live {key} a b c") }
    load_unsynced(400)
    write_file("live/head", old_head)
    scene()
  })
}

// Makes one more write, and cuts the power. All that was acknowledged has to be there, and the
// other writes whole or not at all. `earlier` is from a put of key 3.
fn expect_all_acknowledged_kept(earlier: CommandResult) {
  expect run_command("put live 4 a b c").exit_code == 0
  power_loss()
  rows = output_of("dump live")
  keys: List<Int> = if earlier.exit_code == 0 or rows.contains("\n3,") {
    [1, 2, 3, 4]
  } else {
    [1, 2, 4]
  }

  loaded = if rows.contains("\n10000,") { 400 } else { 0 }
  expect rows == rows_of(keys + List.filled_by(loaded, row => 10_000 + row))
}

type Room = Int where 0 <= it <= 60_000

test "however little room there is, a write is safe or is refused, and ample room is enough" (
  room: Room,
) {
  with_commits_to_recover(() => {
    log = bytes_of("live/log")
    set_free_bytes(room)
    put = run_command("put live 3 a b c")
    expect put.exit_code == 0 or (put.exit_code == 1 and room < 8000)
    expect bytes_of("live/log").starts_with(log) and read_file_bytes("live/log.new") is none

    make_room()
    expect_all_acknowledged_kept(put)
    expect output_of("dump live").contains("\n10000,")
  })
}

test "whatever fails in a recovery on a nearly full disk, the next one needs no more room" {
  with_commits_to_recover(() => {
    set_free_bytes(10_000)
    expect_all_acknowledged_kept(simulate(() => run_command("put live 3 a b c")))
  })
}

test "a nearly full disk still takes a recovery after two failures in a row, or a power cut too" {
  with_commits_to_recover(() => {
    set_free_bytes(10_000)
    earlier = each(0..=40)
    main_host().edit_disk((edit disk) => { disk.failing_changes = [earlier, 0] })
    put = run_command("put live 3 a b c")
    main_host().edit_disk((edit disk) => { disk.failing_changes = [] })
    if earlier == 40 { expect put.exit_code == 0 }  // So no change was left out.
    if each(false, true) { power_loss() }
    expect_all_acknowledged_kept(put)
  })
}

test "a recovery loses nothing if the system forgets the unsynced commit partway through" {
  with_commits_to_recover(() => {
    if each(false, true) { set_free_bytes(10_000) }
    (put, _) = run_pausing("put live 3 a b c", 150, 1s, () => {
      main_host().edit_disk((edit disk) => disk.drop_cache())
    })

    expect_all_acknowledged_kept(put)
  })
}
