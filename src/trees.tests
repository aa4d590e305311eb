import system { FakeDisk }
import unix { FakeProcess, Process }

with Fs, Disk, FileInfo, FileControl = FakeDisk.new(), Process, ProcessControl = FakeProcess.new()

fn stat_line(name: Str, state: Str, parent: Int, start_time: Int) -> Text {
  "7 ({name}) {state} {parent} 7 7 0 -1 4194304 18 0 0 0 0 0 0 0 20 0 1 0 {start_time} 569344 34\n"
}

test "no name that a process gives itself changes what's read of it" (name: Text) {
  expect parse_status(stat_line("{name}) T 1 (", "S", 5, 99))
    == Status { parent: 5, start_time: 99, is_still: false }
}

// Its start time is its pid's last digit.
fn put_process(pid: Int, state: Str, children: Str = "") {
  line = stat_line("sh", state, 1, pid % 10)
  io.make_folders("/proc/{pid}/task/{pid}")
  io.save("/proc/{pid}/stat", line)
  io.save("/proc/{pid}/task/{pid}/stat", line)
  io.save("/proc/{pid}/task/{pid}/children", children)
  Process.live_pids.push_unique(pid)
  Process.start_times[pid] = pid % 10
}

fn pids_sent(signal: unix.SignalKind) -> List<Int> {
  ProcessControl.signal_exact.calls
    .filter(call => call.args.what == signal)
    .map(call => call.args.pid)
}

test "parents are paused first, and the youngest are killed first" {
  put_process(91, "T", "13 ")
  put_process(13, "T", "24 ")
  put_process(24, "T")
  put_process(55, "T")
  kill(() => [91])
  expect pids_sent(:stop)[..3] == [91, 13, 24] and pids_sent(:kill) == [24, 13, 91]
}

test "nothing is killed until all have paused, even one that's started meanwhile" {
  put_process(11, "R")
  _ = tasks.all(
    () => kill(() => [11]),
    () => {
      _ = tasks.sleep(500ms)
      expect pids_sent(:kill).is_empty()
      put_process(12, "T")
      put_process(11, "T", "12 ")
    },
  )

  expect pids_sent(:kill) == [12, 11]
}

test "one that never pauses is killed all the same" {
  put_process(11, "R")
  expect tasks.within(2s, () => kill(() => [11])) is :whole(_) and pids_sent(:kill) == [11]
}
