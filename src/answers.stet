// What a checker's run amounts to.
import exec { ExitStatus }
import printf
import ./decisions { Verdict }
import ./policies { Checker }

// The detail is safe to print. It's the checker's own remark, or else why the verdict is unknown.
pub data Answer { verdict: Verdict, detail: Text }

pub spec fn verdict_in(answer: Answer?) -> Verdict? { answer?.verdict }

// `elapsed` runs from just before the checker was started until it was seen to have ended. The
// system doesn't say when it really ended, so an exit that's seen late has to count as late.
pub fn answer_of(
  checker: Checker,
  status: ExitStatus,
  elapsed: Duration,
  remark: Remark,
) -> Answer {
  spec is_in_time = elapsed <= checker.timeout
  claim (result.verdict is :pass) == (is_in_time and status is :exited(0))
  claim (result.verdict is :fail)
    == (is_in_time and status is :exited(code) and code == checker.fail_code)

  // A remark can't add a line to the report.
  claim result.verdict is :unknown or not result.detail.bytes.has('\n')

  match status {
    :exited(_) if elapsed > checker.timeout => timed_out(checker)
    :exited(0) => Answer { verdict: :pass, detail: remark.text() }
    :exited(code) if code == checker.fail_code => Answer { verdict: :fail, detail: remark.text() }
    :exited(code) => unknown("exited with code {code}")
    :killed(signal) => unknown("killed by signal {signal}")
    :timed_out => timed_out(checker)
    :needs_terminal => unknown("tried to use the terminal")
    :not_runnable => unknown("couldn't start: it isn't a program")
    :failed(reason) => unknown("couldn't start: {reason}")
    :too_large | :canceled => unknown("was interrupted")
  }
}

// Whether a try ended as unknown with time to spare, so that it's worth another.
pub fn is_crash(checker: Checker, status: ExitStatus, elapsed: Duration) -> Bool {
  claim result
    == (elapsed <= checker.timeout
      and status is not :timed_out
      and not (status is :exited(code) and (code == 0 or code == checker.fail_code)))

  status is not :timed_out
    and elapsed <= checker.timeout
    and answer_of(checker, status, elapsed, Remark.new()).verdict is :unknown
}

// The answer of a checker that never started, because its wait for a file ran out.
pub fn overdue(checker: Checker) -> Answer {
  claim result.verdict is :unknown

  limit = checker.file_wait else panic("only a checker that waits for a file is overdue")
  unknown("no whole upload after {limit}")
}

fn timed_out(checker: Checker) -> Answer { unknown("timed out after {checker.timeout}") }

fn unknown(reason: Str) -> Answer { Answer { verdict: :unknown, detail: reason } }

const max_remark_bytes = 200

// The start of a checker's output. The rest is dropped, so a chatty checker uses no more memory.
pub type Remark { bytes: List<u8> = [] } where bytes.size <= max_remark_bytes

pub fn Remark.new() -> Remark { Remark {} }

pub fn Remark.add(edit self, output: [u8]) {
  @bytes.extend(output.first_items(max_remark_bytes - @bytes.size))
}

// Returns the first line. It may quote the upload, so it mustn't be able to control a terminal.
fn Remark.text(self) -> Text {
  (line, _) = @bytes.cut('\n')
  printf.replace_control_chars(line.trim_partial_char().trim().utf8_lossy())
}
