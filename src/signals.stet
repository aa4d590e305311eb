// If a signal ended this program outright, the checkers would see their input end before they died.
import io
import sockets
import tasks
import unix { SignalKind }

// Calls `f`, and cancels it at any signal that can be caught and would have ended the program. The
// program then ends by that signal, once main has returned. Only main's own task may call this.
pub fn until_fatal<T: Owned>(f: fn() -> T) -> T {
  ((made, other), request) = sockets.until_signal(requests_to_stop, 15s, () => until_other(f))
  if (request else other) is some(signal) { Signals.exit_with_signal(signal) }
  made
}

const requests_to_stop: List<SignalKind> = [:int, :term, :hup, :quit, :xcpu]

fn until_other<T: Owned>(f: fn() -> T) -> (T, SignalKind?) {
  sockets.receive_signals(others(), arrivals => {
    var received: SignalKind? = none
    made = tasks.cancel_when_with(edit received, f, (edit first) => {
      first = arrivals.next()
      if first is none { _ = tasks.sleep(forever) }
    })

    (made, received)
  })
}

// The fatal signals that `until_signal` doesn't take, less any that the program was told to ignore.
fn others() -> List<SignalKind> {
  ignored = ignored_mask() else 0
  SignalKind.all.filter(signal => {
    signal.can_be_received
      and signal is not :winch | :chld | :cont | :tstp
      and not requests_to_stop.has(signal)
      and (ignored >> (signal.number - 1)) & 1 == 0
  })
}

// Bit 0 stands for signal 1.
fn ignored_mask() -> u64? {
  status = io.read("/proc/self/status") catch _ { return none }
  line = try status.lines().first_where(each => each.starts_with("SigIgn:"))
  (try line.words().last()).parse_digits_u64(16)
}
