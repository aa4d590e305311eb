// The tries that are running, with their pipes and time limits. However one ends, what's left of it
// is killed by `trees.kill`. std/children won't do, since it kills a process group at a time.
import exec { Awaited, ChildId, ExitStatus }
import net
import tasks
import unix
import ./conditions { CheckerId }
import ./stops
import ./uploads { chunk_bytes }

pub type Event =
  | output(CheckerId, List<u8>)
  | writable(CheckerId)            // There's room again, after a send was refused.
  | undelivered(CheckerId)         // A write to its input failed, though it has that open.
  | exited(CheckerId, ExitStatus)  // This is a try's last event.

pub type SendResult = queued | full | closed

const max_queued_pieces = 4

// A look takes in every try, so a busy caller doesn't get one for each piece of the upload.
const look_interval = 1ms

type Try {
  child: exec.Child,
  input: net.ConnId?,  // Each of these is none once it's done with.
  output: net.ConnId?,
  unsent: Deque<List<u8>> = Deque(),
  is_pipe_full: Bool = false,
  has_refused: Bool = false,
  is_all_queued: Bool = false,
  has_write_failed: Bool = false,
  deadline: MonotonicTime,  // Its time limit, or once it's stopped, when to give up on it.
  stopped_as: ExitStatus? = none,
}

// Apart from `stop_all`, its methods need `stops.with_helpers` to be running.
pub type Processes {
  running: Map<CheckerId, Try> = Map(),
  events: Deque<Event> = Deque(),
  looked_at: MonotonicTime,
}

pub fn Processes.new() -> Processes { Processes { looked_at: Clock.monotonic() } }

// Takes over a try that was started in `stops.group`, with pipes for its input and output.
pub fn Processes.add(edit self, id: CheckerId, take started: exec.StartResult, timeout: Duration) {
  if @running.has(id) { panic("a checker has one try at a time") }
  match take started {
    :not_runnable => @events.push_back(:exited(id, :not_runnable))
    :failed(reason) => @events.push_back(:exited(id, :failed(reason)))
    :started(child) => {
      input = Exec.stream(child, :input) else panic("a checker's input is a pipe")
      output = Exec.stream(child, :output) else panic("a checker's output is a pipe")
      Net.keep_open(input)  // Otherwise collecting its exit would close that.
      stops.kill_after_exit(child.id())
      @running[id] = Try { child, input, output, deadline: Clock.monotonic() + timeout }
    }
  }
}

// Queues all of the piece for a try's input, or none of it.
pub fn Processes.send(edit self, id: CheckerId, piece: [u8]) -> SendResult {
  edit current = @running.get(id) else return :closed
  if current.input is none or current.stopped_as is not none { return :closed }
  if current.unsent.size >= max_queued_pieces {
    current.has_refused = true
    return :full
  }

  current.unsent.push_back(piece)
  :queued
}

// Ends a try's input once all that's queued has been written.
pub fn Processes.close(edit self, id: CheckerId) {
  if edit @running.get(id) is some(current) { current.is_all_queued = true }
}

// Has a try killed, without waiting for that, and without ending its input.
pub fn Processes.stop(edit self, id: CheckerId) {
  if edit @running.get(id) is some(current) { current.stop(:canceled) }
}

// Stops every try and waits until they're gone. It has its own helpers, as a cancel ends the
// others.
pub fn Processes.stop_all(edit self) {
  tasks.uncanceled(forever, () => stops.with_helpers(() => {
    for _, edit current in @running { current.stop(:canceled) }
    while not @running.is_empty() {
      @events.clear()
      @wait()
    }
  }))
}

// Takes the exit of every try that has ended by now. `wait` may return before it has heard of them.
pub fn Processes.collect_ended(edit self) {
  for id in @running.keys() { @collect(id) }
}

pub fn Processes.next(edit self) -> Event? { @events.pop_front() }

// Tends the pipes and time limits until there's an event. If it's interrupted, it still does that
// once, so it can be one side of a race.
pub fn Processes.wait(edit self) {
  loop {
    for id, edit current in @running { current.write(id, edit @events) }
    may_wait = @events.is_empty() and not tasks.is_canceled()
    if may_wait or Clock.monotonic() - @looked_at >= look_interval { @look(may_wait) }
    if not @events.is_empty() or tasks.is_canceled() { return }
  }
}

fn Processes.look(edit self, may_wait: Bool) {
  var targets = List<Awaited>(), owners = List<CheckerId>()
  var time_left = if may_wait { forever } else { 0s }
  now = Clock.monotonic()
  for id, current in @running {
    current.list_targets(edit targets)
    owners.grow_to(targets.size, id)
    time_left = min(time_left, current.deadline - now)
  }

  for at in find_ready(targets, time_left) { @tend(owners[at], targets[at]) }
  @enforce_deadlines()
  @looked_at = Clock.monotonic()
}

// Returns the positions of the targets that are worth trying.
fn find_ready(targets: [Awaited], time_left: Duration) -> List<Int> {
  found = if time_left > 0s {
    tasks.limit_waits(time_left, () => Exec.wait_for_any(targets))
  } else {
    at_once(() => Exec.wait_for_any(targets))
  }

  match found {
    :ready(positions) => positions
    :timed_out | :canceled => []
    else => {
      _ = tasks.sleep(1ms)
      List.filled_by(targets.size, at => at)
    }
  }
}

// Cancels a wait unless it's over straight away. A time limit won't do, since with none at all the
// wait doesn't look, and any more is rounded up to a millisecond.
fn at_once<T: Owned>(wait: fn() -> T) -> T {
  tasks.uncanceled(forever, () => tasks.cancel_when(wait, () => { _ = tasks.sleep(0s) }))
}

fn Processes.tend(edit self, id: CheckerId, target: Awaited) {
  edit current = @running.get(id) else return
  match target {
    :readable(_) => if current.read() is some(bytes) { @events.push_back(:output(id, bytes)) }
    :writable(_) => {
      current.is_pipe_full = false
      current.write(id, edit @events)
    }
    :child(_) => @collect(id)
  }
}

// Takes a try's exit, or any news that it has been paused.
fn Processes.collect(edit self, id: CheckerId) {
  edit current = @running.get(id) else return
  news = if Exec.has_ended(current.child) {
    tasks.uncanceled(forever, () => Exec.wait(current.child))
  } else {
    at_once(() => Exec.wait(current.child))
  }

  match news {
    :exited(code) => @finish(id, :exited(code))
    :killed(signal) => @finish(id, :killed(signal))
    :stopped(signal) if unix.SignalKind.of_number(signal) is some(:ttin | :ttou) =>
      current.stop(:needs_terminal)
    :closed => panic("a try's exit is only collected once")
    else => {}
  }
}

fn Processes.enforce_deadlines(edit self) {
  now = Clock.monotonic()
  for id in @running.filter_map((key, each) => if each.deadline <= now { key } else { none }) {
    @collect(id)
    edit current = @running.get(id) else continue
    if current.stopped_as is none { current.stop(:timed_out) } else { @finish(id, :timed_out) }
  }
}

fn Processes.finish(edit self, id: CheckerId, status: ExitStatus) {
  var ended = @running.swap_remove(id) else panic("only a running try finishes")

  // Something else may keep writing, so this reads no more than a pipe can hold.
  for _ in 0..16 { @events.push_back(:output(id, ended.read() else break)) }
  @events.push_back(:exited(id, ended.stopped_as else status))

  // If it killed its parent, what it started is still running. A pipe that's in use then has to
  // stay open until the program ends, and dropping the child would close it.
  is_read = ended.input is some(input) and has_reader(input)
  if is_read or ended.output is not none { _ = (take ended.child).into_id() }
}

fn Try.list_targets(self, edit targets: List<Awaited>) {
  targets.push(:child(@child.id()))
  if @output is some(output) { targets.push(:readable(output)) }
  if @input is some(input) and @stopped_as is none and @is_pipe_full {
    targets.push(:writable(input))
  }
}

fn Try.stop(edit self, status: ExitStatus) {
  if @stopped_as is none {
    @stopped_as = status
    @deadline = Clock.monotonic() + stops.time_to_die
  }

  stops.kill_soon(@child.id())
}

// Returns none if there's nothing to read just now.
fn Try.read(edit self) -> List<u8>? {
  output = try @output
  var bytes = List<u8>()
  bytes.reserve(chunk_bytes)
  match Net.read_some(output, edit bytes, chunk_bytes) {
    :ok(_) => {}
    :closed => {
      Net.close(output)
      @output = none
    }
    :broken => @output = none  // It stays open, or its writers would be killed by SIGPIPE.
  }

  if bytes.is_empty() { none } else { bytes }
}

// Writes as much as the pipe has room for.
fn Try.write(edit self, id: CheckerId, edit events: Deque<Event>) {
  // The input only ends once all of it has been written, or when nobody has it open.
  claim before Try.close_input(closing) {
    has_reader returned false
      or (closing.is_all_queued
        and closing.unsent.is_empty()
        and every Net.write_some(_, _) returned outcome { outcome is :sent(_) })
  }

  // After a write has failed, a reader gets neither more bytes nor an end.
  claim if has_reader returned true { @has_write_failed }
  claim if old @has_write_failed {
    @has_write_failed and Net.write_some never called and Try.close_input never called
  }

  input = @input else return
  if @is_pipe_full or @has_write_failed or @stopped_as is not none { return }
  while @unsent.pop_front() is some(piece) {
    :sent(count) = Net.write_some(input, piece) else {
      if has_reader(input) {
        @has_write_failed = true
        events.push_back(:undelivered(id))
        return
      }

      @close_input()
      break
    }

    if count < piece.size {
      @unsent.push_front(piece[count..])
      @is_pipe_full = true
      return
    }
  }

  if @is_all_queued { @close_input() }
  if replace(edit @has_refused, false) { events.push_back(:writable(id)) }
}

fn Try.close_input(edit self) {
  if @input.take() is some(input) { Net.close(input) }
  @unsent.clear()
}

// The writing end of a pipe has nothing to report until its last reader has gone.
fn has_reader(input: net.ConnId) -> Bool { Net.peek(input) is :quiet }
