// A checker's processes are normally found below its parent, and killed as its try ends. If the
// checker kills that parent, they pass to this program, which can't tell whose they were.
import exec
import system
import tasks
import ./stops
import ./trees

// The system won't pass orphans to this program, so a checker's could outlive it.
pub data CantAdopt { reason: system.FsError }

// Calls `f`, which has to stop the children that it starts, and then kills all that they've left.
// To do that sooner too, `f` can pass what it's given to `sweep`.
pub fn with_cleanup<T: Owned, E>(f: fn(Set<Int>) -> T fails E) -> T {
  if Exec.adopt_orphans() is :failed(reason) { fail CantAdopt { reason } }

  // A program can begin with children that it didn't start, such as the tee in `> >(tee log)`.
  inherited = Set.of(list_adopted() catch reason { fail CantAdopt { reason } })

  made = f(inherited) catch e {
    clean_up(inherited)
    fail e
  }

  clean_up(inherited)
  made
}

// The last sweep. It has a name of its own so that claims can tell it from any earlier ones.
fn clean_up(inherited: Set<Int>) {
  claim Exec.adopted called

  sweep(inherited)
}

// This spares running checkers, and works after a signal too. A failure is only logged.
pub fn sweep(inherited: Set<Int>) {
  tasks.uncanceled(forever, () => kill_adopted(inherited)) catch e {
    Log.line("enough: something that a checker started may still be running: {e}")
  }
}

// A process that's killed leaves its children to this program, so this goes on until none turn up.
// `exec.stop_adopted` won't do, since it spares nothing, and waits for those that it can't kill.
fn kill_adopted(inherited: Set<Int>) {
  var spared = copy inherited, last_exit_at = Clock.monotonic()
  loop {
    running = list_leftovers(spared)
    if not running.is_empty() { trees.kill(() => list_leftovers(spared)) }

    // This is for any that /proc hides, and to learn which may not be killed.
    for pid in running {
      if Exec.signal_adopted(pid, :kill) is :failed(:denied) {
        Log.line("enough: process {pid} is left running, since there's no right to kill it")
        spared.add(pid)
      }
    }

    // One that starts another and exits may never be seen running, so look again after any exit.
    if reap_all() {
      last_exit_at = Clock.monotonic()
    } else if running.is_empty() {
      return
    } else if Clock.monotonic() - last_exit_at > stops.time_to_die {
      fail system.FsError.busy
    } else {
      _ = tasks.sleep(1ms)
    }
  }
}

fn list_leftovers(spared: Set<Int>) -> List<Int> {
  list_adopted().filter(pid => not spared.has(pid))
}

fn list_adopted() -> List<Int> {
  match Exec.adopted() {
    :ok(pids) => pids
    :failed(reason) => fail reason
  }
}

// Returns whether any had exited.
fn reap_all() -> Bool {
  var has_reaped = false
  while Exec.reap() is :exited(_, _) | :killed(_, _) { has_reaped = true }
  has_reaped
}
