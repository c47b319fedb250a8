// A suspended process keeps its locks, so Ctrl-Z has to wait until the source's have been let go.
// The terminal's other ways to suspend a job count as Ctrl-Z here.
import sockets
import tasks
import unix { Process, ProcessControl, SignalKind }
import ./background_stops { BackgroundStops }

// Runs `work`. A Ctrl-Z that comes meanwhile takes effect once it has ended, even if it fails.
pub fn put_off<R: Owned, E>(work: fn() -> R fails E) -> R fails E {
  var is_wanted = false, stop = SignalKind.tstp
  outcome = sockets.receive_signals([:tstp, :cont], signals => {
    BackgroundStops.redirect()
    ended: Outcome<R, E> = (:done(work())) catch e { :failed(e) }
    if BackgroundStops.restore() is some(number) and SignalKind.of_number(number) is some(kind) {
      stop = kind  // The shell goes by this to say why the job has stopped.
    }

    // A job can be resumed before this process has been suspended.
    while signals.next(wait: 0s) is some(signal) { is_wanted = signal is :tstp }
    ended
  })

  if is_wanted { suspend(stop) }
  match take outcome {
    :done(value) => value
    :failed(e) => fail e
  }
}

type Outcome<R, E> = done(R) | failed(E)

// Cancels `wait` at a Ctrl-Z, so that it isn't put off for as long as the wait might last.
pub fn cancels<R: Owned, E>(wait: fn() -> R fails E) -> R fails E {
  sockets.receive_signals([:tstp], signals => tasks.cancel_when(wait, () => { _ = signals.next() }))
}

// Ctrl-Z has no effect on process 1, which this may be in a container.
fn suspend(stop: SignalKind) {
  pid = Process.pid()
  if pid > 1 { _ = ProcessControl.signal(pid, stop) }
}
