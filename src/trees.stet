// Kills trees of processes so that none of them can act on another's death. One that outlived the
// writer of its pipe would see its input end, so they're all paused before any is killed.
import io
import system { FsError }
import tasks
import unix { ProcessControl }

// Together these name one process, even if its pid is used again.
data Identity { pid: Int, start_time: Int }

// What /proc says of a process or a thread. One that's still can't run any more of its own code,
// so long as it has been sent SIGSTOP.
pub data Status { parent: Int, start_time: Int, is_still: Bool }

// Kills the processes that `roots` lists, and all below them, apart from any that there's no right
// to kill. It doesn't wait for them to die, and works after a cancel too.
pub fn kill(roots: fn() -> List<Int> fails FsError) {
  claim before ProcessControl.signal_exact(_, _, signal) { signal == :stop or pause returned _ }

  paused = tasks.uncanceled(forever, () => pause(roots))

  // Linux wakes a paused group when the last of it to have a parent elsewhere in its session dies,
  // or that parent does. Those are older than the rest of the group, so the youngest go first.
  for process in reverse paused.sorted_by(each => (each.start_time, each.pid)) {
    _ = ProcessControl.signal_exact(process.pid, process.start_time, :kill)
  }
}

// One that's slow to pause is waiting for a processor, and will run none of its own code anyway.
const time_to_pause = 1s

// Processes that keep starting others and exiting may take many looks to catch.
const time_to_find = 10s

// A process may start another until it has paused, so this looks until nothing changes.
fn pause(roots: fn() -> List<Int> fails FsError) -> List<Identity> {
  var search = Search {}
  began_at = Clock.monotonic()
  loop {
    outcome = search.look(roots) catch _ { Outcome.unfinished }
    waited = Clock.monotonic() - began_at
    match outcome {
      :still => break
      :moving => if waited > time_to_pause { break }
      :unfinished => if waited > time_to_find { break }
    }

    _ = tasks.sleep(1ms)
  }

  search.paused.keys()
}

type Search { seen: Set<Int> = Set(), paused: Set<Identity> = Set() }

type Outcome =
  | still
  | moving      // No more were found, but some have yet to pause.
  | unfinished  // There may be more.

// Sends SIGSTOP to each process that it comes to. A parent goes before its children, since a shell
// with job control carries on when one of those is paused.
fn Search.look(edit self, roots: fn() -> List<Int> fails FsError) -> Outcome {
  // Those from earlier looks are kept, since the roots aren't listed once their parent is killed.
  var to_visit = @paused
    .filter(known => status_of(known.pid)?.start_time == known.start_time)
    .map(known => known.pid)
  to_visit.append(roots())

  var visited = Set<Int>(), is_moving = false
  seen_before = @seen.size
  while to_visit.pop() is some(pid) {
    if visited.has(pid) { continue }
    visited.add(pid)
    @seen.add(pid)
    status = status_of(pid) else continue
    if ProcessControl.signal_exact(pid, status.start_time, :stop) is :failed(_) { continue }
    @paused.add(Identity { pid, start_time: status.start_time })

    // The children are listed second, so that a process that was still can't have any more.
    for thread in threads_of(pid) {
      if read_status("/proc/{pid}/task/{thread}/stat")?.is_still == false { is_moving = true }
    }

    to_visit.append(children_of(pid))
  }

  if @seen.size > seen_before { :unfinished } else if is_moving { :moving } else { :still }
}

// Returns none if there's no such process.
pub fn status_of(pid: Int) -> Status? { read_status("/proc/{pid}/stat") }

fn read_status(path: Path) -> Status? { parse_status(try read_entry(path)) }

// The line is a pid, a name in parentheses that may have anything in it, and then plain fields.
fn parse_status(line: [u8]) -> Status? {
  (_, after_name) = line.cut_last(')')
  fields = (try after_name).words().list()

  // One in an uninterruptible wait, as after vfork, may stay there until it's killed.
  is_still = "TtDZX".has(try (try fields.first()).first())
  Status {
    parent: try (try fields.get(1)).to_int(),
    start_time: try (try fields.get(19)).to_int(),
    is_still,
  }
}

pub fn children_of(pid: Int) -> List<Int> {
  threads_of(pid).flat_map(thread => {
    listed = read_entry("/proc/{pid}/task/{thread}/children") else []
    listed.words().filter_map(word => word.to_int())
  })
}

fn threads_of(pid: Int) -> List<Int> {
  names = io.list_names("/proc/{pid}/task") catch e {
    if is_gone(e.reason) { return [] }
    fail e.reason
  }

  names.filter_map(name => name.to_int())
}

fn read_entry(path: Path) -> List<u8>? {
  io.read(path) catch e {
    if is_gone(e.reason) { return none }
    fail e.reason
  }
}

fn is_gone(reason: FsError) -> Bool { reason is :missing | :denied }
