// enough [--size BYTES] POLICY [UPLOAD]
import cli
import exec
import io
import scan
import system
import unix
import ./decisions { Decision }
import ./leftovers
import ./messages
import ./policies { Policy }
import ./reports { Report }
import ./runner
import ./scratch
import ./signals
import ./uploads { Spool, UploadError }
import ./stops

// Streams an upload to a policy's checkers, and stops each one when it can no longer affect the
// decision. Exits with 0 to accept, 1 to reject, 3 for human review, and 2 if there's no decision.
data Options {
  policy: cli.File,         // the checkers, and when to accept
  upload: cli.FileOrDash?,  // the upload, if it isn't on standard input
  size: Size?,              // give no checker the end of the upload unless it has this many bytes
}

Options is cli.Cli {
  policy as "POLICY", upload as "UPLOAD", size as "--size BYTES"
}

// Whether a report on the policy that was read has been printed, and this is its decision's code.
spec fn is_reported(code: u8) -> Bool {
  any policies.parse(_) returned policy {
    any review(_, _, _) returned report {
      report.policy == policy
        and io.write_stdout(report.text().bytes) returned _
        and (code == 0) == (report.decision is :accept)
        and (code == 1) == (report.decision is :reject)
        and (code == 3) == (report.decision is :human_review)
    }
  }
}

table exit_code(decision: Decision) -> u8 {
  :accept       => 0
  :reject       => 1
  :human_review => 3
}

// Every failure has to come through here, since one that left main would exit as a rejection does.
fn give_up(reason: LogLine) -> u8 { io.report(2, "enough: {reason}") }

fn review(policy: Policy, options: Options, folders: runner.Folders) -> Report {
  claim if succeeds { result.policy == policy }
  claim if succeeds {
    any runner.review(_, _, _, _, _) returned made { made == result }
  }

  // A checker's orphans come to this program, which looks for them however the review ends.
  claim before exec.start(_, _) { Exec.adopt_orphans returned :done }
  claim after exec.start(_, _) returned _ { leftovers.clean_up called }

  uploads.with_source(options.upload?.path(), (take source) => {
    leftovers.with_cleanup(inherited => {
      runner.review(policy, edit source, Spool.new(folders.files, options.size), folders, inherited)
    })
  })
}

fn review_and_print(policy: Policy, options: Options, folders: runner.Folders) -> u8 {
  report = review(policy, options, folders) catch e {
    return match e {
      UploadError(cause) => give_up("{cause}")
      leftovers.CantAdopt(cause) => give_up("can't keep track of processes: {cause.reason}")
      runner.Interrupted(_) => give_up("interrupted before a decision")
    }
  }

  io.write_stdout(report.text()) catch e { return give_up("can't print the decision: {e}") }
  exit_code(report.decision)
}

fn run(options: Options) -> u8 {
  claim result == 2 or is_reported(result)
  claim (result == 2)
    == (io.read_text failed _
      or policies.parse failed _
      or scratch.with_folders failed _
      or review failed _
      or io.write_stdout failed _)
  claim io.write_stdout.calls.size <= 1
  claim never uses Stdout except [io.write_stdout]

  // However long the checkers' folders take to remove, the decision doesn't wait for that.
  claim before io.write_stdout(_) { not (scratch.with_folders returned _) }

  text = io.read_text(options.policy.path()) catch e {
    return give_up("can't read the policy: {e}")
  }

  policy = policies.parse(text) catch scan.ParseError(e) {
    return give_up(system.unquoted_line("{options.policy.text()}:{e.line}:{e.column}: {e.message}"))
  }

  working: Path = "{options.policy.setting().parent_folder()}"
  scratch.with_folders(policy.checkers.size, (top, temporary) => {
    review_and_print(policy, options, runner.Folders { working, temporary, files: top })
  }) catch e {
    give_up("can't make a temporary folder: {e}")
  }
}

spec fn has_one_argument() -> Bool {
  any Env.args() returned arguments { arguments.size == 1 }
}

fn run_command_line() -> u8 {
  options = cli.read<Options>("enough", prints_help: false) catch e {
    // The help exits with 0, and an upload may be named --help.
    is_misplaced_help = e.reason is :help and Env.args().size != 1
    return cli.report(
      if is_misplaced_help {
        cli.invalid("enough", "--help has to be the only argument")
      } else {
        e
      }
    )
  }

  // A signal cancels the review, which then stops its checkers and removes their files.
  signals.until_fatal(() => run(options))
}

// Log isn't in this list, since the system's holds up every task while standard error is full.
fn main() -> u8
    uses files, programs, settings, tasks, Clock, Console, Exit.quit, Log.implement, unix.Process,
      ProcessControl.wait_for_exit, Random, Signals.catch, Signals.exit_with_signal,
      Signals.open_queue, Signals.received, Signals.release, Stderr, Stdin, Stdout, messages.Outbox,
      stops.Chores {
  claim run returned result or cli.report returned result

  // Callers go by the exit code, so with a policy and an upload, 0 only ever comes from a review.
  claim result == 2 or run returned result or (result == 0 and has_one_argument())
  claim Exit.quit never called
  claim never uses Stderr except [messages.write_directly]

  messages.with_writer(() => with Log = messages.Queued {} { run_command_line() })
}
