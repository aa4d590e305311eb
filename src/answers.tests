fn answer(status: ExitStatus, output: [Str] = [], elapsed: Duration = 1s) -> Answer {
  var remark = Remark.new()
  for chunk in output { remark.add(chunk) }
  answer_of(
    Checker { name: "a", timeout: 5s, fail_code: 3, program: "a", arguments: [] },
    status,
    elapsed,
    remark,
  )
}

test "only the two agreed exit codes are verdicts" {
  expect answer(:exited(0), ["fine"]) == Answer { verdict: :pass, detail: "fine" }
  expect answer(:exited(3), ["too big"]) == Answer { verdict: :fail, detail: "too big" }
  expect answer(:exited(1), ["fine"]) == unknown("exited with code 1")
  expect answer(:killed(3)) == unknown("killed by signal 3")
  expect answer(:timed_out) == unknown("timed out after 5s")
  expect answer(:failed(:missing)) == unknown("couldn't start: no such file or folder")
}

test "an exit that's seen after the time limit is a timeout" {
  expect answer(:exited(0), elapsed: 5s).verdict is :pass
  expect answer(:exited(3), elapsed: 5s).verdict is :fail
  expect answer(:exited(each(0, 1, 3)), ["fine"], 5s + 1us) == unknown("timed out after 5s")
}

test "a remark is the first line, however the output was split" {
  expect answer(:exited(0), ["on", "e\r", "\ntwo\n"]).detail == "one"
}

test "a remark is short, whole characters, and can't control a terminal" {
  expect answer(:exited(0), ["x", "é".repeat(500)]).detail == "x" + "é".repeat(99)
  expect answer(:exited(3), ["a\raccept\u{1b}[K"]).detail == "a\u{fffd}accept\u{fffd}[K"
}

test "every unknown is a crash, unless the time ran out" {
  checker = Checker { name: "a", timeout: 5s, fail_code: 3, program: "a", arguments: [] }
  crash: ExitStatus =
    each(:exited(1), :killed(3), :not_runnable, :failed(:missing), :needs_terminal)
  expect is_crash(checker, crash, 5s) and not is_crash(checker, crash, 5s + 1us)
  expect not is_crash(checker, each(:exited(0), :exited(3), :timed_out), 1s)
}
