// Kills what there is of a try, when it's stopped or its own process exits. That takes a moment, so
// other tasks do it, and the review goes on.
import exec { ChildId }
import tasks
import unix { Process, ProcessControl }
import ./trees

// In a tree, a checker has a parent of its own, which adopts whatever it leaves behind. That parent
// would kill those one at a time, so it's told to wait for them instead.
pub const group: exec.ProcessGroup = :tree(forever)

// Only a process that's stuck in the kernel takes so long.
pub const time_to_die = 10s

type Chore = kill(ChildId) | kill_after_exit(ChildId)

type Backlog { waiting: Deque<Chore> = Deque() }

shared port Chores = Backlog { add, next }

default Chores = Backlog {}

const added = tasks.Notify.new()

fn Backlog.add(edit self, take chore: Chore) {
  @waiting.push_back(chore)
  added.wake_all()
}

fn Backlog.next(edit self) -> Chore? { @waiting.pop_front() }

// Calls `f` beside the tasks that serve `kill_soon` and `kill_after_exit`.
pub fn with_helpers<T: Owned, E>(f: fn() -> T fails E) -> T {
  tasks.cancel_when(
    f,
    () => tasks.workers(
      max_tasks: tasks.unlimited,
      () => added.wait_for_item(() => Chores.next()),
      chore => match chore {
        :kill(child) => kill(child)
        :kill_after_exit(child) => if await_exit(child) { kill(child) }
      },
    ),
  )
}

pub fn kill_soon(child: ChildId) { Chores.add(:kill(child)) }

pub fn kill_after_exit(child: ChildId) { Chores.add(:kill_after_exit(child)) }

// Waits for the checker's own process, since Exec only reports that once the rest have gone too.
// Returns false if it's canceled, or if the whole try has ended already.
fn await_exit(child: ChildId) -> Bool {
  pid = Exec.pid(child)
  loop {
    has_exited = {
      status = trees.status_of(pid) else return false
      ProcessControl.wait_for_exit(pid, status.start_time) is :exited
    } catch _ {
      false
    }

    if has_exited { return true }

    // There may have been no file descriptor to spare.
    if tasks.sleep(10ms) is not :woke or Exec.has_ended(child) { return false }
  }
}

pub fn kill(child: ChildId) {
  claim before Exec.signal(_, _, _) { trees.kill returned _ }

  trees.kill(() => roots_of(child))

  // This is for any that /proc hides. It also has their parent give up on those that won't die.
  _ = Exec.signal(child, :kill, true)
}

// The checker's own process, and those that its parent has adopted.
fn roots_of(child: ChildId) -> List<Int> {
  pid = Exec.pid(child)
  status = trees.status_of(pid) else return []

  // Once the try has ended, its pid may be another's. And if it has killed its parent, what it
  // started is mixed with this program's other children, and is left for src/leftovers.stet.
  if Exec.has_ended(child) or status.parent == Process.pid() { return [] }
  trees.children_of(status.parent) + [pid]
}
