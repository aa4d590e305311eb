// These tests run the real main on a simulated machine, with scripted checkers and simulated time.
import exec { Script }
import server/scenarios { CommandResult, run_command, start_command }

// Each checker runs the program of its own name, and has a minute.
fn policy(names: Str, condition: Str) -> Text {
  lines = names.words().map(name => "checker {name} within 1m fails with 3 runs {name}\n")
  "{lines.join("")}accept if {condition}\n"
}

fn with_policy(names: Str, condition: Str, scene: fn()) {
  text = policy(names, condition)
  scenarios.run(main, autostart: false, files: [("policy", text), ("app", "head\nbody\n")], scene)
}

test "each decision has its exit code, and comes with the verdicts that settled it" with scenarios {
  with_policy("a b", "all of (a, b)", () => {
    Exec.register("a", Script { steps: [:read_to_end, :stdout("10 bytes\n")] })
    Exec.register("b", Script { steps: [:sleep(1s)] })
    expect run_command("policy app")
      == CommandResult { stdout: "accept\nsettled by:\n  a  pass     10 bytes\n  b  pass\n" }

    Exec.register("b", Script { code: 3, steps: [:sleep(1s), :stdout("no license\n")] })
    expect run_command("policy", input: "app") == CommandResult {
      exit_code: 1,
      stdout: "reject\nsettled by:\n  b  fail     no license\nalso answered:\n  a  pass     10 bytes\n",
    }

    Exec.register("b", Script { code: 1, steps: [:sleep(1s)] })
    expect run_command("policy -", input: "") == CommandResult {
      exit_code: 3,
      stdout: "human review\nsettled by:\n  a  pass     10 bytes\n  b  unknown  exited with code 1\n",
    }
  })
}

test "a verdict on the beginning decides while the upload is still arriving" with scenarios {
  with_policy("a b", "all of (a, b)", () => {
    Exec.register("a", Script { code: 3, steps: [:read_until("head\n")] })
    Exec.register("b", Script { steps: [:read_to_end] })
    process = start_command("policy")
    process.type_text("head\n")
    expect process.wait_for_exit(1s) == 1
    expect process.stdout() == "reject\nsettled by:\n  a  fail\nnot needed:\n  b\n"
  })
}

test "a bad policy or a missing file gives no decision, and starts nothing" with scenarios {
  with_policy("a", "a", () => {
    expect run_command("policy x") == CommandResult {
      exit_code: 2,
      stderr: "enough: can't read the upload: \"x\": no such file or folder\n",
    }

    expect run_command("x app") == CommandResult {
      exit_code: 2,
      stderr: "enough: can't read the policy: \"x\": no such file or folder\n",
    }

    expect run_command("app app") == CommandResult {
      exit_code: 2,
      stderr: "enough: app:1:1: expected `checker` or `accept if`\n",
    }

    expect run_command("").exit_code == 2
  })
}
