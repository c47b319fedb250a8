// The source's writers take turns at its log, and wait in line for them.
import io
import ./ctrl_z
import ./source_folder { SourceFolder }

// Runs `work` while the other writers wait, so Ctrl-Z can't suspend it. A run that's still waiting
// for its turn gives up its place at a Ctrl-Z, and lines up again when it's resumed.
// Printing can block too, so it's only done out of line.
pub fn in_turn<R: Owned, E>(folder: SourceFolder, work: fn(edit io.Appender) -> R fails E) -> R {
  _ = Stdout.flush()  // Or a wait would do that. Lost output is reported at the exit.
  var has_said_so = false
  loop {
    // A wait with no limit would print a line by itself.
    patience = if has_said_so { 24h } else { 10s }
    var is_late = false
    finished = ctrl_z.put_off(() => {
      var appender = ctrl_z.cancels(() => take_turn(folder, patience)) catch e {
        if e.reason is not :canceled | :busy { fail e }
        is_late = e.reason is :busy
        return none
      }

      some(work(edit appender))
    })

    if is_late and not has_said_so {
      io.print_error("waiting for the lock on {folder.path}/log")
      has_said_so = true
    }

    return finished else continue
  }
}

// Locks aren't fair, so a busy writer could take the log's again before a marker ever got it. The
// folder's lock is the place next in line: whoever waits holds it, and the busy writer goes behind.
fn take_turn(folder: SourceFolder, patience: Duration) -> io.Appender {
  claim before io.open_appender(_) { io.lock returned _ }

  _next_in_line = io.lock("{folder.path}/", wait: patience)
  io.open_appender(folder.log(), wait: patience)
}
