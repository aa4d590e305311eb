// The event loop. It runs the checkers side by side, feeds them the upload as it arrives, and stops
// each one when the review no longer needs it.
import children { Children }
import exec
import io
import queue
import tasks
import ./answers { Answer, Remark }
import ./conditions { CheckerId }
import ./feeds { Feed }
import ./policies { Policy }
import ./reports { Report }
import ./reviews { Review }
import ./schedules { Schedule }
import ./uploads { Arrival, Spool }

// Checkers run in `working`, and each gets its own absolute path in `temporary` as its TMPDIR.
pub data Folders { working: Path, temporary: List<Text> }

// A review that was canceled before it reached a decision.
pub data Interrupted {}

type Run { started_at: MonotonicTime? = none, remark: Remark }

// A checker's end, and when the program saw it.
type Exit { id: CheckerId, status: exec.ExitStatus, seen_at: MonotonicTime }

type Runner {
  policy: Policy,
  review: Review,
  given: List<Answer?>,
  schedule: Schedule,
  spool: Spool,
  processes: Children<CheckerId>,
  runs: List<Run>,
  feeds: List<Feed>,
  exits: Deque<Exit> = Deque(),  // These have been seen, and are yet to be recorded.
}
  claim reports.is_review_of(@review, @policy, @given)
  claim @runs.size == @given.size and @feeds.size == @given.size
  claim every id, feed in @feeds { feed.id == id and feed.sent <= @spool.size }
  claim every method { @policy == old @policy }
  claim every method except [run, record] { @review == old @review and @given == old @given }

// Whether each checker has been sent a beginning of the upload, and nothing else.
spec fn all_follow(feeds: [Feed], spool: Spool) -> Bool {
  every upload: List<u8> {
    if spool.reads_as(upload) {
      every feed in feeds { feed.queued.is_prefix_of(upload) }
    }
  }
}

type Arrivals = concurrent fn(take queue.Request<Arrival>) -> queue.Response<Arrival>

// Reviews one upload. However this ends, every checker is gone by then.
pub fn review(
  policy: Policy,
  edit source: io.Reader,
  take spool: Spool,
  folders: Folders,
) -> Report {
  claim if succeeds { result.policy == policy }
  claim if succeeds {
    any Runner.run(_, _, _) returned made { made == result }
  }

  claim Children<CheckerId>.stop_all called
  claim after exec.start(_, _) returned _ { Children<CheckerId>.stop_all called }
  claim never uses Children.stop except [Runner.record, Children.stop_all]
  claim never uses Children.send except [Feed.offer]
  claim never uses Children.close except [Feed.top_up]
  claim never uses io.File.write_at except [Spool.add]
  claim never uses exec.start except [Runner.start]

  var runner = Runner {
    policy,
    review: Review.new(policy.condition, policy.checkers.size),
    given: List.filled(policy.checkers.size, none),
    schedule: Schedule.new(policy.checkers.size),
    spool,
    processes: Children.new(4 * uploads.chunk_bytes),
    runs: List.filled(policy.checkers.size, Run { remark: Remark.new() }),
    feeds: List.filled_by(policy.checkers.size, id => Feed.new(id)),
  }

  // The source has a task of its own, so that a stalled upload delays no verdict and no timeout.
  report = queue.Queue<Arrival>.new(4).with_handle(
    arrivals => tasks.cancel_when_with(
      edit source,
      () => runner.run(folders, arrivals),
      (edit from) => forward(edit from, arrivals),
    )
  ) catch e {
    runner.processes.stop_all()
    fail e
  }

  runner.processes.stop_all()
  report
}

// Passes on what the source gives, and then waits to be canceled.
fn forward(edit source: io.Reader, arrivals: Arrivals) {
  loop {
    arrival = uploads.read_next(edit source)
    has_more = arrival is :bytes(_)
    if not (queue.put(arrivals, arrival) and has_more) { break }
  }

  _ = tasks.sleep(forever)
}

fn Runner.run(edit self, folders: Folders, arrivals: Arrivals) -> Report {
  proved require @feeds.all(feed => feed.sent == 0)

  // However the review ends, every checker has been sent the same bytes, as far as it got.
  claim all_follow(@feeds, @spool)
  claim if succeeds {
    result.policy == @policy and result.rows.map(row => row.answer) == @given
  }

  claim if succeeds {
    any Report.of(_, _, _) returned made { made == result }
  }

  // A checker's time runs from its start, so the upload isn't held back while others are started.
  claim before Runner.start(_, _, _) {
    after Runner.start(_, _, _) returned _ { Feed.top_up called }
  }

  @schedule.give_turns(@policy.checkers, @review.is_needed)

  // Starts and verdicts add up, so each round has at most one of each, and moves the upload along.
  while tasks.yield_now() {
    invariant all_follow(@feeds, @spool)

    // An answer that's yet to be recorded may dismiss the checker, and so save starting it.
    if @exits.is_empty() and @schedule.first_ready() is some(id) { @start(id, folders) }

    for edit feed in @feeds { feed.top_up(@spool, edit @processes) }

    // The upload is only read as fast as the fastest checker takes it.
    wants_more = @feeds.any(feed => feed.input is :caught_up)
    if @schedule.first_ready() is not none or not @exits.is_empty() {
      @poll()
    } else if wants_more {
      _ = tasks.race(() => @processes.wait(), () => queue.wait_for_item(arrivals))
    } else {
      @processes.wait()
    }

    if wants_more and queue.try_pop(arrivals) is :ok(arrival) { @spool.add(arrival) }
    @handle_events()

    // A checker that ends during a cancel may have been hit by the same signal.
    if tasks.is_canceled() { break }

    if @exits.pop_front() is some(exit) and @review.is_needed[exit.id] { @record(exit) }
    if not @review.is_needed.has(true) { return Report.of(@policy, @review, @given) }
  }

  fail Interrupted {}
}

fn Runner.start(edit self, id: CheckerId, folders: Folders) {
  proved require id < @runs.size and @review.is_needed[id]

  claim exec.start.calls.size == 1

  // What runs under a checker's name is its own command.
  claim before exec.start(command, _) {
    (old @policy.checkers).get(id) is some(own)
      and identical(command, exec.any_program(own.program, own.arguments))
  }

  // The clock is read first, so a pause during the start can't give the checker more time.
  claim before exec.start(_, _) { Clock.monotonic called }

  // Starting many takes a while, and meanwhile the earlier ones may answer.
  claim after exec.start(_, _) returned _ { Children<CheckerId>.wait called }
  claim before exec.start(_, options) { options.group == :tree(0s) }
  claim before Children<CheckerId>.add(_, key, _, timeout, stop) {
    key == id
      and timeout == (old @policy.checkers).get(id)?.timeout
      and stop.grace == 0s
      and stop.read_after == 0s
  }

  checker = @policy.checkers[id]
  options = exec.Start {
    input: :pipe,
    output: :pipe,
    error: :inherit,
    folder: folders.working,
    settings: [exec.any_env("TMPDIR", folders.temporary[id])],
    // Whatever the checker starts ends with it, even a process that has left its group.
    group: :tree(0s),
  }

  @schedule.mark_started(id)
  @runs[id].started_at = Clock.monotonic()
  started = exec.start(exec.any_program(checker.program, checker.arguments), options)

  // With no grace period, a stopped checker can't run on and take part of an upload for all of it.
  // Its exit is its answer, so whatever else has its output open isn't waited for.
  stopping = exec.StopOptions { grace: 0s, read_after: 0s }
  if not @processes.add(id, started, checker.timeout, stopping) {
    panic("each checker is started once")
  }

  @feeds[id].input = :caught_up
  @poll()
}

// Looks at the checkers without waiting. An answer only counts if it's seen in time, so this has to
// come between any two slow steps.
fn Runner.poll(edit self) {
  tasks.limit_waits(0s, () => @processes.wait())
  @handle_events()
}

fn Runner.handle_events(edit self) {
  while @processes.next() is some(event) {
    match event {
      :writable(id) => if @feeds[id].input is :full { @feeds[id].input = :caught_up }
      :output(id, bytes) => @runs[id].remark.add(bytes)
      :error(_, _) => panic("a checker's errors aren't piped")
      :exited(id, result) =>
        @exits.push_back(Exit { id, status: result.status, seen_at: Clock.monotonic() })
    }
  }
}

fn Runner.record(edit self, exit: Exit) {
  proved require exit.id < @runs.size

  // The answer is worked out from this checker's own exit, time limit and running time.
  spec ended = (old @runs)[exit.id]
  claim ended.started_at is some(start)
    and @given == (old @given).with_item_at(
      exit.id,
      answers.answer_of(@policy.checkers[exit.id], exit.status, exit.seen_at - start, ended.remark),
    )

  // Just the checkers that have been dismissed are stopped, and at once.
  claim every Children<CheckerId>.stop(_, stopped) returned _ {
    stopped < @runs.size and not @review.is_needed[stopped]
  }

  claim every other in 0..@runs.size {
    if (old @review.is_needed)[other] and not @review.is_needed[other] {
      Children<CheckerId>.stop(key: other) called
    }
  }

  id = exit.id
  started_at = @runs[id].started_at else panic("a checker that has ended was started")
  elapsed = exit.seen_at - started_at
  answer = answers.answer_of(@policy.checkers[id], exit.status, elapsed, @runs[id].remark)
  was_needed = copy @review.is_needed
  @review.record(id, answer.verdict)
  @given[id] = answer

  for other, edit feed in @feeds {
    if was_needed[other] and not @review.is_needed[other] {
      @processes.stop(other)
      feed.input = :closed
    }
  }

  @schedule.give_turns(@policy.checkers, @review.is_needed)
}
