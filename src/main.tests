// These tests run the real main on a simulated machine, with scripted checkers and simulated time.
import exec { Orphan, Script }
import random
import server/scenarios { CommandResult, main_host, run_command, start_command, wait }
import ./decisions { Verdict }
import ./model

// Each checker runs the program of its own name, and has a minute.
fn policy(names: Str, condition: Str) -> Text {
  lines = names.words().map(name => "checker {name} within 1m fails with 3 runs {name}\n")
  "{lines.join("")}accept if {condition}\n"
}

fn with_policy(names: Str, condition: Str, scene: fn()) {
  text = policy(names, condition)
  scenarios.run(main, autostart: false, files: [("policy", text), ("app", "head\nbody\n")], scene)
}

test "each decision has its exit code, and comes with the verdicts that settled it" with scenarios {
  with_policy("a b", "all of (a, b)", () => {
    Exec.register("a", Script { steps: [:read_to_end, :stdout("10 bytes\n")] })
    Exec.register("b", Script { steps: [:sleep(1s)] })
    expect run_command("policy app")
      == CommandResult { stdout: "accept\nsettled by:\n  a  pass     10 bytes\n  b  pass\n" }

    Exec.register("b", Script { code: 3, steps: [:sleep(1s), :stdout("no license\n")] })
    expect run_command("policy", input: "app") == CommandResult {
      exit_code: 1,
      stdout: "reject\nsettled by:\n  b  fail     no license\nalso answered:\n  a  pass     10 bytes\n",
    }

    Exec.register("b", Script { code: 1, steps: [:sleep(1s)] })
    expect run_command("policy -", input: "") == CommandResult {
      exit_code: 3,
      stdout: "human review\nsettled by:\n  a  pass     10 bytes\n  b  unknown  exited with code 1\n",
    }
  })
}

test "a verdict on the beginning decides while the upload is still arriving" with scenarios {
  with_policy("a b", "all of (a, b)", () => {
    Exec.register("a", Script { code: 3, steps: [:read_until("head\n")] })
    Exec.register("b", Script { steps: [:read_to_end] })
    process = start_command("policy")
    process.type_text("head\n")
    expect process.wait_for_exit(1s) == 1
    expect process.stdout() == "reject\nsettled by:\n  a  fail\nnot needed:\n  b\n"
  })
}

test "a bad policy or a missing file gives no decision, and starts nothing" with scenarios {
  with_policy("a", "a", () => {
    expect run_command("policy x") == CommandResult {
      exit_code: 2,
      stderr: "enough: can't read the upload: \"x\": no such file or folder\n",
    }

    expect run_command("x app") == CommandResult {
      exit_code: 2,
      stderr: "enough: can't read the policy: \"x\": no such file or folder\n",
    }

    expect run_command("app app") == CommandResult {
      exit_code: 2,
      stderr: "enough: app:1:1: expected `checker` or `accept if`\n",
    }

    expect run_command("").exit_code == 2
  })
}

test "a command that expects a shell to expand it gives no decision, and starts nothing"
    with scenarios {
  command = each(
    "sh content.sh $BANNED",
    `sh content.sh "${BANNED}"`,
    "sh content.sh \"`cat banned`\"",
    "grep -qvf lists/*.txt",
    "grep -qvf ~/banned",
  )

  text = policy("a b", "all of (a, b)").replace("runs b", "runs {command}")
  scenarios.run(main, autostart: false, files: [("policy", text)], () => {
    for program in ["a", "sh", "grep"] { Exec.register(program, Script {}) }
    expect run_command("policy", input: "name: dice\n\nplay casino\n") == CommandResult {
      exit_code: 2,
      stderr: "enough: policy:2:38: no shell expands this command, so use single quotes if the text is meant as written, or else write sh -c '...'\n",
    }

    expect Exec.calls.is_empty()
  })
}

test "a checker is stopped once it can't matter, while the review goes on" with scenarios {
  with_policy("a b c", "all of (any of (a, b), c)", () => {
    Exec.register("a", Script { steps: [:sleep(10s)] })
    Exec.register("b", Script { steps: [:sleep(1h)], ignores_signals: true })
    Exec.register("c", Script { steps: [:sleep(30s)] })
    process = start_command("policy app")
    wait(9s)
    expect Exec.signals.is_empty()

    wait(2s)
    expect Exec.signals.has(:kill) and process.exit_code() is none
    expect process.wait_for_exit(20s) == 0
    expect process.stdout() == "accept\nsettled by:\n  a  pass\n  c  pass\nnot needed:\n  b\n"
  })
}

test "a checker that could never matter isn't started" with scenarios {
  with_policy("a b", "any of (a, all of (a, b))", () => {
    Exec.register("a", Script {})
    expect run_command("policy app").stdout == "accept\nsettled by:\n  a  pass\nnot needed:\n  b\n"
    expect Exec.calls.count(words => words == ["b"]) == 0
  })
}

test "a stalled upload times out the checkers that are waiting for it" with scenarios {
  with_policy("a", "a", () => {
    Exec.register("a", Script { steps: [:read_to_end] })
    process = start_command("policy")
    process.type_text("head\n")
    expect process.wait_for_exit(61s) == 3
    expect process.stdout() == "human review\nsettled by:\n  a  unknown  timed out after 60s\n"
  })
}

test "an answer that comes late while the program is paused is a timeout" with scenarios {
  with_policy("a", "a", () => {
    Exec.register("a", Script { code: each(0, 3), steps: [:sleep(61s)] })
    process = start_command("policy app")
    wait(1s)
    main_host().pause(2m)
    expect process.wait_for_exit(3m) == 3
    expect process.stdout() == "human review\nsettled by:\n  a  unknown  timed out after 60s\n"
  })
}

// What a scripted checker does, and the verdict that the spec gives it.
table Behavior       | verdict: Verdict {
  passes_at_once     | :pass
  passes_on_the_head | :pass
  passes_at_the_end  | :pass
  fails_on_the_head  | :fail
  fails_at_the_end   | :fail
  crashes            | :unknown
  hangs              | :unknown
  is_not_a_program   | :unknown
}

table script_for(behavior: Behavior, delay: Duration) -> Script {
  :passes_at_once     | _ => Script {}
  :passes_on_the_head | _ => Script { steps: [:read_until("head"), :sleep(delay)] }
  :passes_at_the_end  | _ => Script { steps: [:sleep(delay), :read_to_end] }
  :fails_on_the_head  | _ => Script { code: 3, steps: [:read_until("head"), :sleep(delay)] }
  :fails_at_the_end   | _ => Script { code: 3, steps: [:sleep(delay), :read_to_end] }
  :crashes            | _ => Script { code: 1, steps: [:sleep(delay)] }
  :hangs              | _ => Script { steps: [:sleep(1h)] }
  :is_not_a_program   | _ => Script { runnable: false }
}

const tangled = "at least 2 of (a, any of (b, all of (c, d)), at least 2 of (a, c, e))"

// Reads the verdicts of a to e from under "settled by".
fn settling_rows(report: Str) -> List<Verdict?> {
  var verdicts = List<Verdict?>.filled(5, none), title = ""
  for line in report.lines() {
    if not line.starts_with(" ") {
      title = line
    } else if title == "settled by:" {
      words = line.words().list()
      verdicts[Int(words[0][0] - 'a')] = Verdict.from_name(words[1])
    }
  }

  verdicts
}

test "whatever checkers do, and in whatever order, the decision is the model's" (
  behaviors: [Behavior; 5],
  delays: [u8; 5],
) with scenarios {
  condition = policies.parse(policy("a b c d e", tangled)).condition
  expected = model.decision_after_all(condition, behaviors.map(behavior => behavior.verdict))
  with_policy("a b c d e", tangled, () => {
    // There are only three delays, so that checkers often end together.
    for id, name in ["a", "b", "c", "d", "e"] {
      Exec.register(name, script_for(behaviors[id], 1s * Int(delays[id] % 3)))
    }

    result = run_command("policy app")
    expect result.exit_code == exit_code(expected)

    // The printed verdicts are the checkers' own, are enough, and have none to spare.
    settling = settling_rows(result.stdout)
    expect model.early_decision(condition, settling) == expected
    for id, verdict in settling {
      var without = copy settling
      without[id] = none
      expect verdict is none
        or (verdict == behaviors[id].verdict and model.early_decision(condition, without) is none)
    }
  })
}

test "no fault of the machine turns a rejection into an acceptance, or the reverse" (is_bad: Bool)
    with scenarios {
  with_policy("a b", "all of (a, b)", () => {
    Exec.register("a", Script { steps: [:read_until("head")] })
    Exec.register("b", Script {
      code: if is_bad { 3 } else { 0 },
      steps: [:read_to_end, :stdout("done")],
    })

    result = simulate(() => run_command("policy app"))
    expect result.exit_code != if is_bad { 0 } else { 1 }
    expect not result.stdout.starts_with(if is_bad { "accept" } else { "reject" })
  })
}

test "a signal stops the checkers, and gives no decision" with scenarios {
  with_policy("a", "a", () => {
    Exec.register("a", Script { steps: [:sleep(1h)] })
    process = start_command("policy app")
    wait(1s)
    process.signal(:term)
    expect process.wait_for_exit(1s) == 143
    expect process.stdout() == "" and Exec.signals.has(:kill)
    expect process.stderr() == "enough: interrupted before a decision\n"
  })
}

fn orphan(pid: Int) -> Orphan { Orphan { pid, is_running: true, ignores_signals: true } }

test "leftovers are killed, but not a child that the program began with" with scenarios {
  with_policy("a", "a", () => {
    Exec.orphans.push(orphan(500))
    Exec.register("a", Script { steps: [:sleep(2s)] })
    process = start_command("policy app")
    wait(1s)
    Exec.orphans.append([orphan(501), orphan(502)])
    expect process.wait_for_exit(2s) == 0 and process.stderr() == ""
    expect Exec.orphans.map(left => (left.pid, left.is_running)) == [(500, true)]
  })
}

test "a leftover that may not be killed is named and not waited for, and the rest are killed"
    with scenarios {
  with_policy("a", "a", () => {
    Exec.register("a", Script { steps: [:sleep(2s)] })
    process = start_command("policy app")
    wait(1s)
    Exec.orphans.append([orphan(501), orphan(502)])
    Exec.signal_adopted.answer_next(:failed(:denied))
    expect process.wait_for_exit(2s) == 0
    expect process.stderr()
      == "enough: process 501 is left running, since there's no right to kill it\n"
    expect Exec.orphans.map(left => left.pid) == [501]
  })
}

test "a leftover that never dies doesn't hold the decision back for good" with scenarios {
  with_policy("a", "a", () => {
    Exec.register("a", Script { steps: [:sleep(2s)] })
    process = start_command("policy app")
    wait(1s)
    Exec.orphans.push(orphan(501))

    // It's sent a signal every 6 ms here, until over ten seconds have passed.
    for _ in 0..1667 { Exec.signal_adopted.answer_next(:done) }
    expect process.wait_for_exit(12s) == 0
    expect process.stderr().starts_with("enough: something that a checker started may still be")
  })
}

test "no checker starts if its leftovers couldn't be found" with scenarios {
  with_policy("a", "a", () => {
    Exec.adopt_orphans.answer_next(:failed(:unsupported))
    expect run_command("policy app") == CommandResult {
      exit_code: 2,
      stderr: "enough: can't keep track of processes: the disk or system doesn't support that\n",
    }

    expect Exec.calls.is_empty()
  })
}

test "an upload that isn't the size that was announced gets no decision" with scenarios {
  with_policy("a", "a", () => {
    Exec.register("a", Script { steps: [:read_to_end] })
    expect run_command("policy --size 4", input: "1234").exit_code == 0
    expect run_command("policy --size 0", input: "").exit_code == 0
    expect run_command("policy --size 5", input: "1234")
      == CommandResult { exit_code: 2, stderr: "enough: the upload ended after 4 of 5 bytes\n" }
    expect run_command("policy --size 3", input: "1234") == CommandResult {
      exit_code: 2,
      stderr: "enough: the upload has more than the 3 bytes that were expected\n",
    }
  })
}

// Every line is different, so a byte that's lost, repeated or out of place shows.
fn numbered_lines(count: Size) -> Text {
  List.filled_by(count, number => "{number.zero_pad(999)}\n").join("")
}

// The longest is more than a checker's queue and pipe hold together.
table Burst | lines: Size {
  tiny      | 1
  one_chunk | 66
  long      | 400
}

test "checkers at different paces get the same bytes, however the upload arrives" (
  bursts: [Burst; 3],
  delays: [u8; 2],
) with scenarios {
  set_time_limit(120s)
  upload = numbered_lines(bursts.sum(burst => burst.lines))
  with_policy("a b c d", "all of (a, b, c, d)", () => {
    Exec.register("a", Script { steps: [:read_to_end] })
    Exec.register("b", Script { steps: [:sleep(1s * Int(delays[0] % 5)), :read_to_end] })
    Exec.register("c", Script {
      steps: [:read_until("\n"), :sleep(1s * Int(delays[1] % 5)), :read_to_end],
    })

    Exec.register("d", Script { steps: [:read_until("\n")] })
    process = start_command("policy")
    var typed = 0
    for burst in bursts {
      process.type_text(upload[typed..typed + 1000 * burst.lines])
      typed += 1000 * burst.lines
      wait(1s)
    }

    process.close_input()
    expect process.wait_for_exit(10s) == 0
    for id in 0..3 { expect Exec.stdin_of(id) == upload }
    expect upload.starts_with(Exec.stdin_of(3))
  })
}

test "whatever fails, a checker gets only the upload, and passes only on all of it" with scenarios {
  with_policy("a b", "all of (a, b)", () => {
    for name in ["a", "b"] { Exec.register(name, Script { steps: [:read_to_end] }) }
    result = simulate(() => run_command("policy app"))
    for id in 0..2 {
      expect "head\nbody\n".starts_with(Exec.stdin_of(id))
      expect result.exit_code != 0 or Exec.stdin_of(id) == "head\nbody\n"
    }
  })
}

test "an upload that's named like a request for help doesn't exit as an accepted one does"
    with scenarios {
  with_policy("a", "a", () => {
    Exec.register("a", Script { code: 3 })
    expect run_command("policy {each("--help", "-h")}").exit_code == 2
  })
}

test "whatever checkers are named, each has an empty TMPDIR that isn't in another's"
    with scenarios {
  names = each("a b", "a A a.", ". .. ...", "1 0 01")
  with_policy(names, "all of ({names.replace(" ", ", ")})", () => {
    for name in names.words() { Exec.register(name, Script { steps: [:sleep(2s)] }) }
    process = start_command("policy app")
    wait(1s)
    folders = Exec.start_settings
      .flat_map(start => start.settings)
      .filter(setting => setting.name == "TMPDIR")
      .map(setting => "{setting.value}/")
    expect folders.size == names.words().count()
    for folder in folders {
      expect folders.count(other => other.starts_with(folder)) == 1
      expect main_host().run_function(() => io.list_names(system.any_path(folder))).is_empty()
    }

    expect process.wait_for_exit(2s) == 0
  })
}

// Each line is a checker's name and its clauses. It runs the program of that name, and has 10 s.
fn with_waiting(lines: [Str], condition: Str, scene: fn()) {
  var text = ""
  for line in lines {
    (name, clauses) = line.cut(' ')
    arguments = if line.contains("waits") { `{upload} x{upload} '{upload}'` } else { "" }
    text.add("checker {name} within 10s fails with 3 {clauses else ""} runs {name} {arguments}\n")
  }

  text.add("accept if {condition}\n")
  scenarios.run(main, autostart: false, files: [("policy", text), ("app", "head\nbody\n")], scene)
}

fn programs(calls: [List<Text>]) -> Text { calls.map(words => words[0]).join(" ") }

test "a checker's turn comes with any verdict, and its time and its input begin then"
    with scenarios {
  with_waiting(["a", "b", "c after (a, b)"], "at least 2 of (a, b, c)", () => {
    Exec.register("a", Script { code: each(1, 3), steps: [:read_to_end, :sleep(2s)] })
    Exec.register("b", Script { steps: [:sleep(8s)] })
    Exec.register("c", Script { steps: [:read_to_end, :sleep(9s)] })
    process = start_command("policy app")
    wait(7s)
    expect programs(Exec.calls) == "a b"

    wait(2s)
    expect programs(Exec.calls) == "a b c"
    expect process.wait_for_exit(9s) == 0
    expect Exec.stdin_of(2) == "head\nbody\n"
  })
}

test "a dismissed checker never starts, and the turn that follows it comes at once" with scenarios {
  lines = ["cheap", "slow", "paid after (cheap, slow)", "audit after (paid)"]
  with_waiting(lines, "any of (all of (cheap, paid), all of (slow, audit))", () => {
    Exec.register("cheap", Script { code: 3, steps: [:sleep(1s)] })
    Exec.register("slow", Script { steps: [:sleep(9s)] })
    Exec.register("audit", Script {})
    process = start_command("policy app")
    wait(2s)
    expect programs(Exec.calls) == "cheap slow audit"
    expect process.wait_for_exit(9s) == 0
    expect process.stdout().ends_with("not needed:\n  paid\n")
  })
}

test "no checker starts while an answer that dismisses it has been seen" with scenarios {
  with_waiting(["a", "b", "paid after (a)"], "all of (a, b, paid)", () => {
    Exec.register("a", Script { steps: [:sleep(2s)] })
    Exec.register("b", Script { code: 3, steps: [:sleep(3s)] })
    process = start_command("policy app")
    wait(1s)
    main_host().pause(4s)
    expect process.wait_for_exit(6s) == 1
    expect programs(Exec.calls) == "a b"
  })
}

test "a checker that waits for a file starts when the upload ends, with all of it and all its time"
    with scenarios {
  upload = numbered_lines(each(0, 400))
  with_waiting(["a waits 1m for a file"], "a", () => {
    Exec.register("a", Script { steps: [:read_to_end, :sleep(9s)] })
    process = start_command("policy --size {upload.size}")
    process.type_text(upload)
    wait(59s)
    expect Exec.calls.is_empty()

    process.close_input()
    wait(2s)
    path = Exec.calls[0][1]
    expect Exec.calls == [["a", path, `x{upload}`, path]] and path.starts_with("/")
    expect main_host().run_function(() => io.read_text(system.any_path(path))) == upload
    expect process.wait_for_exit(9s) == 0 and Exec.stdin_of(0) == upload
    expect not main_host().run_function(() => io.exists(system.any_path(path)))
  })
}

test "a wait for a file runs from the checker's turn, and ends in unknown" with scenarios {
  with_waiting(["a", "b after (a) waits 2m for a file"], "all of (a, b)", () => {
    Exec.register("a", Script { steps: [:sleep(5s)] })
    process = start_command("policy")
    process.type_text("head\n")
    wait(124s)
    expect process.exit_code() is none
    expect process.wait_for_exit(2s) == 3 and programs(Exec.calls) == "a"
    expect process.stdout()
      == "human review\nsettled by:\n  a  pass\n  b  unknown  no whole upload after 120s\n"
  })
}

test "an early decision waits neither for a waiting checker nor for the upload" with scenarios {
  with_waiting(["a", "b waits 1h for a file"], "all of (a, b)", () => {
    Exec.register("a", Script { code: 3, steps: [:read_until("head")] })
    process = start_command("policy")
    process.type_text("head\n")
    expect process.wait_for_exit(1s) == 1 and programs(Exec.calls) == "a"
    expect process.stdout() == "reject\nsettled by:\n  a  fail\nnot needed:\n  b\n"
  })
}

test "no file is given of an upload that isn't the size that was announced" with scenarios {
  with_waiting(["a waits 5s for a file"], "a", () => {
    result = run_command("policy --size {each(3, 5)}", input: "1234")
    expect result.exit_code == 2 and result.stdout == "" and Exec.calls.is_empty()
  })
}

test "a file that can't be stored gives no decision" with scenarios {
  with_waiting(["a waits 5s for a file"], "a", () => {
    main_host().edit_disk(disk => { disk.free_bytes = 15 })
    result = run_command("policy app")
    expect result.exit_code == 2 and result.stdout == "" and Exec.calls.is_empty()
    expect result.stderr.contains("can't keep a temporary copy of the upload")
      and result.stderr.contains("file-0/upload")
  })
}

test "whatever fails, a checker that's given a file finds the whole upload in it" with scenarios {
  with_waiting(["a waits 1m for a file", "b waits 1m for a file"], "all of (a, b)", () => {
    for name in ["a", "b"] { Exec.register(name, Script { steps: [:sleep(9s)] }) }
    simulate(() => {
      process = start_command("policy app")
      wait(2s)

      // A review that has ended by now was stopped by a fault, and its files may be gone.
      if process.exit_code() is none {
        for words in copy Exec.calls { expect scenarios.read_file(words[1]) == "head\nbody\n" }
      } else {
        expect process.exit_code() != 0
      }

      expect process.wait_for_exit(2m) != 0 or programs(Exec.calls) == "a b"
    })
  })
}

const five_names: List<Text> = ["a", "b", "c", "d", "e"]

fn declaration(name: Str, plan: model.Plan) -> Text {
  listed = plan.after.map(id => five_names[id]).join(", ")
  after = if listed.is_empty() { "" } else { "after ({listed})" }
  waits = plan.file_wait.map(limit => "waits {limit} for a file") else ""
  argument = if waits.is_empty() { "" } else { `{upload}` }
  "checker {name} within 9999h fails with 3 tries {plan.tries.size} {after} {waits} runs {name} {argument}\n"
}

table code_for(verdict: Verdict) -> Int {
  :pass    => 0
  :fail    => 3
  :unknown => 1
}

test "whatever checkers wait for and however they crash, each try starts just when the model does, or never" (
  seed: u32,
  verdicts: [Verdict; 5],
) with scenarios {
  set_time_limit(120s)

  // No two sets of these have the same sum, so events are at least 10 s apart.
  var rng = random.new(seed), times = List.filled_by(21, power => 10s * (1 << power))
  rng.shuffle(edit times)
  plans = List.filled_by(5, id => {
    allowed = 1 + rng.below(3)
    crashes = rng.below(allowed)
    model.Plan {
      after: List.filled_by(id, earlier => Size(earlier)).filter(_ => rng.below(3) == 0),
      file_wait: if rng.below(2) == 0 { times[15 + id] } else { none },
      tries: List.filled_by(allowed, at => model.Try {
        runs_for: times[3 * id + at],
        verdict: if at < crashes { :unknown } else { verdicts[id] },
      }),
    }
  })

  upload_ends_at = times[20]
  conditions = [
    tangled,
    "at least 3 of (a, b, c, d, e)",
    "any of (all of (a, c), all of (b, d), e)",
  ]
  text = List.filled_by(5, id => declaration(five_names[id], plans[id])).join("")
    + "accept if {conditions[rng.below(3)]}"
  expected = model.timeline(policies.parse(text).condition, plans, upload_ends_at)

  // It looks shortly before and after each event. A long wait moves the clock in jumps, so one that
  // came in the middle of it would be late.
  looks = (expected.events.flat_map(at => [at - 5s, at + 5s]) + [upload_ends_at]).filter(
    at => 0s < at < expected.decided_at
  )

  scenarios.run(main, autostart: false, files: [("policy", text)], () => {
    for id, plan in plans {
      for planned in plan.tries {
        script = Script { code: code_for(planned.verdict), steps: [:sleep(planned.runs_for)] }
        Exec.register_once(five_names[id], script)
      }
    }

    process = start_command("policy")
    var now = 0s
    for at in Set.of(looks).keys().sorted() {
      wait(at - now)
      now = at
      if now == upload_ends_at {
        process.close_input()
        continue
      }

      for id, name in five_names {
        expect Exec.calls.count(words => words[0] == name)
          == expected.starts[id].count(start => start < now)
      }
    }

    expect process.exit_code() is none
    expect process.wait_for_exit(10s) == exit_code(expected.decision)
    expect Exec.calls.size == expected.starts.sum(starts => starts.size)
  })
}

fn trying_again(name: Str, code: Int) -> Text {
  "enough: {name}: exited with code {code}; trying again\n"
}

test "a verdict that follows a crash counts, with its own remark, and is final" with scenarios {
  with_waiting(["a tries 10"], "a", () => {
    is_bad = each(false, true)
    Exec.register_once("a", Script { code: 1, steps: [:stdout("server is busy\n")] })
    Exec.register("a", Script { code: if is_bad { 3 } else { 0 }, steps: [:stdout("try 2\n")] })
    expect run_command("policy app") == CommandResult {
      exit_code: if is_bad { 1 } else { 0 },
      stdout: if is_bad {
        "reject\nsettled by:\n  a  fail     try 2\n"
      } else {
        "accept\nsettled by:\n  a  pass     try 2\n"
      },
      stderr: trying_again("a", 1),
    }

    expect programs(Exec.calls) == "a a"
  })
}

test "a checker that keeps crashing has just its tries, and the last is reported" with scenarios {
  tries = each(1, 3, 10)
  with_waiting(["a tries {tries}"], "a", () => {
    for number in 1..=tries { Exec.register_once("a", Script { code: 10 + number }) }
    Exec.register("a", Script {})
    expect run_command("policy app") == CommandResult {
      exit_code: 3,
      stdout: "human review\nsettled by:\n  a  unknown  exited with code {10 + tries}\n",
      stderr: List.filled_by(tries - 1, at => trying_again("a", 11 + at)).join(""),
    }

    expect Exec.calls.size == tries
  })
}

test "a checker that couldn't start is tried again" with scenarios {
  with_waiting(["a tries 2"], "a", () => {
    Exec.register_once("a", Script { runnable: false })
    Exec.register("a", Script {})
    expect run_command("policy app") == CommandResult {
      stdout: "accept\nsettled by:\n  a  pass\n",
      stderr: "enough: a: couldn't start: it isn't a program; trying again\n",
    }
  })
}

test "running out of time is final, even if that's only seen after a crash" with scenarios {
  with_waiting(["a tries 3"], "a", () => {
    Exec.register_once("a", Script { code: 1, steps: [:sleep(11s)] })
    Exec.register("a", Script {})
    process = start_command("policy app")
    wait(1s)
    if each(false, true) { main_host().pause(20s) }
    expect process.wait_for_exit(1m) == 3 and process.stderr() == ""
    expect process.stdout() == "human review\nsettled by:\n  a  unknown  timed out after 10s\n"
  })
}

test "a wait for a file that runs out is final" with scenarios {
  with_waiting(["a tries 3 waits 2m for a file"], "a", () => {
    process = start_command("policy")
    expect process.wait_for_exit(121s) == 3 and process.stderr() == ""
    expect process.stdout().ends_with("a  unknown  no whole upload after 120s\n")
  })
}

test "each try has all its time, with no pause, and those that come after wait for the last"
    with scenarios {
  with_waiting(["a tries 4", "b after (a)"], "all of (a, b)", () => {
    for _ in 0..3 {
      Exec.register_once("a", Script { code: 1, steps: [:sleep(9s)] })
    }

    Exec.register("a", Script { steps: [:sleep(9s)] })
    Exec.register("b", Script {})
    process = start_command("policy app")
    wait(35.9s)
    expect programs(Exec.calls) == "a a a a"
    expect process.wait_for_exit(0.2s) == 0 and programs(Exec.calls) == "a a a a b"
  })
}

test "a checker that stops mattering during a later try is stopped, and is not needed"
    with scenarios {
  with_waiting(["a tries 3", "b"], "any of (a, b)", () => {
    Exec.register_once("a", Script { code: 1 })
    Exec.register("a", Script { steps: [:sleep(9s)] })
    Exec.register("b", Script { steps: [:sleep(1s)] })
    expect run_command("policy app") == CommandResult {
      stdout: "accept\nsettled by:\n  b  pass\nnot needed:\n  a\n",
      stderr: trying_again("a", 1),
    }

    expect Exec.calls.size == 3 and Exec.signals.has(:kill)
  })
}

test "a crash that's seen along with an answer that dismisses it starts nothing" with scenarios {
  with_waiting(["a tries 3", "b"], "any of (a, b)", () => {
    Exec.register("a", Script { code: 1, steps: [:sleep(each(2s, 4s))] })
    Exec.register("b", Script { steps: [:sleep(3s)] })
    process = start_command("policy app")
    wait(1s)
    main_host().pause(4s)
    expect process.wait_for_exit(6s) == 0 and programs(Exec.calls) == "a b"
    expect process.stdout() == "accept\nsettled by:\n  b  pass\nnot needed:\n  a\n"
  })
}

test "each try gets the upload from the first byte, however much the last one read" with scenarios {
  upload = numbered_lines(400)
  with_waiting(["a tries 2"], "a", () => {
    last_read = each("", "0\n", "199\n", "399\n")
    Exec.register_once("a", Script { code: 1, steps: [:read_until(last_read), :sleep(1s)] })
    Exec.register("a", Script { steps: [:read_to_end] })
    process = start_command("policy")
    process.type_text(upload)
    wait(each(0s, 3s))
    process.close_input()
    expect process.wait_for_exit(5s) == 0 and Exec.stdin_of(1) == upload
  })
}

test "each try has the same command and TMPDIR, and a whole file" with scenarios {
  with_waiting(["a tries 2 waits 1s for a file"], "a", () => {
    Exec.register_once("a", Script { code: 1, steps: [:read_to_end, :sleep(5s)] })
    Exec.register("a", Script { steps: [:read_to_end, :sleep(5s)] })
    process = start_command("policy app")
    wait(2s)
    path = Exec.calls[0][1]
    notes = "{Exec.start_settings[0].settings[0].value}/notes"
    for written in [path, notes] { scenarios.write_file(written, "by try 1") }

    wait(5s)
    expect Exec.calls == [Exec.calls[0], Exec.calls[0]]
    expect "{Exec.start_settings[1].settings[0].value}/notes" == notes
    expect scenarios.read_file(path) == "head\nbody\n" and scenarios.read_file(notes) == "by try 1"
    expect process.wait_for_exit(5s) == 0 and Exec.stdin_of(1) == "head\nbody\n"
  })
}

test "leftovers are killed before a file is replaced, but not a child that the program began with"
    with scenarios {
  with_waiting(["a tries 2 waits 1s for a file"], "a", () => {
    Exec.orphans.push(orphan(500))
    Exec.register("a", Script { code: 1, steps: [:sleep(2s)] })
    process = start_command("policy app")
    wait(1s)
    Exec.orphans.push(orphan(501))
    wait(2s)
    expect Exec.calls.size == 2 and process.exit_code() is none
    expect Exec.orphans.map(left => (left.pid, left.is_running)) == [(500, true)]
  })
}

test "whatever fails, a crash decides nothing, and a later try only starts on a whole file"
    with scenarios {
  with_waiting(["a tries 2 waits 1m for a file"], "a", () => {
    Exec.register("a", Script { code: 1, steps: [:sleep(5s)] })
    simulate(() => {
      process = start_command("policy app")
      wait(2s)
      if Exec.calls.size == 1 { scenarios.write_file(Exec.calls[0][1], "harmless") }

      // Unless a fault came first, this is during the second try.
      wait(5s)
      if process.exit_code() is none and Exec.calls.size == 2 {
        expect scenarios.read_file(Exec.calls[1][1]) == "head\nbody\n"
      }

      code = process.wait_for_exit(2m)
      expect code != 0 and code != 1 and Exec.calls.size <= 2
    })
  })
}
