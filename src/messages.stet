// The program's own messages. Checkers share its standard error and may fill it, so a message that
// finds no room is kept for later, and nothing waits for it.
import exec
import net
import system { LogLevel, LogRecord }
import tasks
import unix { Stderr }

// Provide `Log` with this, inside `with_writer`.
pub data Queued {}

pub Queued is Log {
  fn line(self, message: LogLine) { Outbox.add(message) }
  fn record(self, entry: LogRecord) { Outbox.add(entry.text()) }
  fn is_enabled(self, _level: LogLevel) -> Bool { true }
}

// Calls `f` beside a task that writes the messages that were kept. Any that still can't be written
// a second after that are dropped.
pub fn with_writer<T: Owned>(f: fn() -> T) -> T {
  :ok(stream) = Exec.standard_stream(:error) else return f()
  Outbox.open(stream)
  made = tasks.cancel_when(f, () => {
    while drain(stream) { _ = added.wait_until(() => not Outbox.flush()) }
  })

  _ = tasks.limit_waits(1s, () => drain(stream))
  made
}

// Returns false if it's canceled or runs out of time.
fn drain(stream: net.ConnId) -> Bool {
  while not Outbox.flush() and tasks.may_wait() {
    if Exec.wait_for_any([:writable(stream)]) is :unknown { _ = tasks.sleep(10ms) }
  }

  tasks.may_wait()
}

type Unwritten { stream: net.ConnId? = none, lines: Deque<List<u8>> = Deque() }

shared port Outbox = Unwritten { open, add, flush }

default Outbox = Unwritten {}

const added = tasks.Notify.new()

fn Unwritten.open(edit self, stream: net.ConnId) { @stream = stream }

fn Unwritten.add(edit self, message: LogLine) {
  line = "{message.unquoted()}\n"
  if @stream is none { return write_directly(line) }

  @lines.push_back(line.bytes)
  if not @flush() { added.wake_all() }
}

// This may wait, so it's only for when the system wouldn't open the stream.
pub fn write_directly(line: Str) { _ = Stderr.write(line.bytes) }

// Writes as much as there's room for, and returns whether that was all. Each line has a write of
// its own, so that a pipe takes it whole.
fn Unwritten.flush(edit self) -> Bool {
  stream = @stream else return true
  while @lines.pop_front() is some(line) {
    if Net.write_some(stream, line) is :sent(count) and count < line.size {
      @lines.push_front(line[count..])
      return false
    }
  }

  true
}
