// The copy against what the writers were told. The right answer here comes only from their command
// lines and the positions that they got back, and not from anything that reads the log.
import tasks
import server/scenarios { CommandResult, power_loss, run_command, wait }
import ./helpers { header, output_of, position_in, run_pausing, with_source }

with scenarios

// With so few keys, changes often collide with chunks.
type Key = Int where 0 <= it <= 5

// A write that was acknowledged. `line` is the row as an export should have it, or "" for a delete.
data Receipt { position: Int, key: Key, line: Text }

// Puts a row with that status, or deletes it if there's none.
fn write(key: Key, status: Str?) -> Receipt {
  (command, line) = match status {
    some(word) => ("put live {key} pump ICU {word}", "{key},pump,ICU,{word}\n")
    none => ("delete live {key}", Text(""))
  }

  Receipt { position: position_in(output_of(command)), key, line }
}

fn write_every_key() -> List<Receipt> { List.filled_by(6, key => write(key, "first")) }

fn expect_as_acknowledged(exported: CommandResult, receipts: [Receipt]) {
  expect exported.exit_code == 0
  position = position_in(exported.stderr)

  var lines = List.filled(6, Text(""))
  for receipt in receipts.sorted_by(each => each.position) {
    if receipt.position <= position { lines[receipt.key] = receipt.line }
  }

  count = lines.count(line => line != "")
  expect exported.stdout == header + lines.join("")
  expect exported.stderr == "ready at position {position}, with {count.with_noun("row", "rows")}\n"
}

data Write { key: Key, is_delete: Bool, pause_ms: u8 }

// A reader's exports are kept until the end, when all the writers' receipts are in.
data Findings { receipts: List<Receipt> = [], exports: List<CommandResult> = [] }

fn run_writer(name: Str, writes: [Write]) -> Findings {
  var receipts = List<Receipt>()
  for index, next in writes {
    wait(Duration.from_ms(next.pause_ms))
    receipts.push(
      if next.is_delete { write(next.key, none) } else { write(next.key, "{name}{index}") }
    )
  }

  Findings { receipts }
}

fn run_copier(commands: [Str]) -> Findings {
  var exports = List<CommandResult>()
  for command in commands {
    _ = output_of("{command} --max-chunk 2 --row-time 50ms")
    exports.push(run_command("export copy"))
  }

  Findings { exports }
}

test "every export beside two writers has just what they were told was committed by then" (
  first: [Write; 4],
  second: [Write; 4],
) {
  with_source(() => {
    earlier = write_every_key()
    findings = simulate(only: [], () => tasks.map_index(3, role => match role {
      0 => run_writer("ann", first)
      1 => run_writer("bo", second)
      else => run_copier(["capture live copy", "recopy live copy 1..4", "capture live copy"])
    }))

    receipts = earlier + findings.flat_map(found => found.receipts)
    expect Set.of(receipts.map(receipt => receipt.position)).size == receipts.size
    for exported in findings[2].exports { expect_as_acknowledged(exported, receipts) }

    // Nothing that was acknowledged is left out of a capture that starts later.
    power_loss()
    _ = output_of("capture live copy")
    latest = run_command("export copy")
    expect_as_acknowledged(latest, receipts)
    expect receipts.all(receipt => receipt.position <= position_in(latest.stderr))
  })
}

test "a write stands, before whichever of a capture's file operations it begins" {
  with_source(() => {
    var receipts: List<Receipt> = [write(1, "first"), write(2, "first")]
    status = each(some("second"), none)
    (outcome, receipt) = run_pausing("capture live copy", 200, 1s, () => write(1, status))
    expect (outcome.exit_code, outcome.stderr) == (0, "")
    if receipt is some(late) { receipts.push(late) }
    expect_as_acknowledged(run_command("export copy"), receipts)
  })
}
