// The event loop. It runs the checkers side by side, feeds them the upload as it arrives, and stops
// each one when the review no longer needs it.
import exec
import io
import queue
import system
import tasks
import ./answers { Answer, Remark }
import ./conditions { CheckerId }
import ./copies { Deliveries, Order, Orders }
import ./feeds { Feed }
import ./policies { Policy }
import ./processes { Processes }
import ./reports { Report }
import ./reviews { Review }
import ./schedules { Schedule }
import ./stops
import ./uploads { Arrival, Spool, UploadError }

// Checkers run in `working`, and each gets its own absolute path in `temporary` as its TMPDIR.
// Their copies of the upload go below `files`.
pub data Folders { working: Path, temporary: List<Text>, files: Path }

// A review that was canceled before it reached a decision.
pub data Interrupted {}

// A checker's latest try, and how many it has been given.
type Run { tries: Size = 0, started_at: MonotonicTime? = none, remark: Remark }

// How a checker's try, or its wait for one, came to an end.
type Ending { id: CheckerId, cause: Cause }

type Cause =
  | exit(status: exec.ExitStatus, seen_at: MonotonicTime)
  | overdue  // Its wait for the upload ran out, so it never started.

type Runner {
  policy: Policy,
  review: Review,
  given: List<Answer?>,
  schedule: Schedule,
  spool: Spool,
  processes: Processes,
  runs: List<Run>,
  feeds: List<Feed>,
  endings: Deque<Ending> = Deque(),  // These have been seen, and are yet to be recorded.
  ordered_for: CheckerId? = none,    // The checker whose file is being prepared.
  undelivered_to: CheckerId? = none,
}
  claim reports.is_review_of(@review, @policy, @given)
  claim @runs.size == @given.size and @feeds.size == @given.size
  claim every id, feed in @feeds { feed.id == id and feed.sent <= @spool.size }
  claim @schedule.fits(@policy.checkers, @review.is_needed, @spool.is_complete)
  claim keeps_to_tries(@policy, @runs, @schedule)
  claim every method { @policy == old @policy }
  claim every method except [run, record] { @review == old @review and @given == old @given }

// Whether no checker has had too many tries, and each that's still to start has one left.
spec fn keeps_to_tries(policy: Policy, runs: [Run], schedule: Schedule) -> Bool {
  runs.size == policy.checkers.size
    and schedule.stages.size == runs.size
    and every id, run in runs {
      run.tries + (if schedule.stages[id] is :done { 0 } else { 1 }) <= policy.checkers[id].tries
    }
}

// Whether each checker has been sent a beginning of the upload, and nothing else.
spec fn all_follow(feeds: [Feed], spool: Spool) -> Bool {
  every upload: List<u8> {
    if spool.reads_as(upload) {
      every feed in feeds { feed.queued.is_prefix_of(upload) }
    }
  }
}

type Arrivals = concurrent fn(take queue.Request<Arrival>) -> queue.Response<Arrival>

// Reviews one upload. However this ends, every checker is gone by then.
pub fn review(
  policy: Policy,
  edit source: io.Reader,
  take spool: Spool,
  folders: Folders,
  inherited: Set<Int>,  // The processes that the program began with.
) -> Report {
  claim if succeeds { result.policy == policy }
  claim if succeeds {
    any Runner.run(_, _, _, _, _) returned made { made == result }
  }

  claim Processes.stop_all called
  claim after exec.start(_, _) returned _ { Processes.stop_all called }
  claim never uses Processes.stop except [Runner.record, Processes.stop_all]
  claim never uses Processes.send except [Feed.offer]
  claim never uses Processes.close except [Feed.top_up]
  claim never uses processes.Try.close_input except [processes.Try.write]
  claim never uses Net.close except [processes.Try.close_input, processes.Try.read]
  claim never uses io.File.write_at except [Spool.add, copies.fill]
  claim never uses exec.start except [Runner.start]
  claim never uses Schedule.repeat except [Runner.try_again]

  begun = Review.new(policy.condition, policy.checkers.size)
  var runner = Runner {
    policy,
    review: begun,
    given: List.filled(policy.checkers.size, none),
    schedule: Schedule.new(policy.checkers, begun.is_needed, spool.is_complete, Clock.monotonic()),
    spool,
    processes: Processes.new(),
    runs: List.filled(policy.checkers.size, Run { remark: Remark.new() }),
    feeds: List.filled_by(policy.checkers.size, id => Feed.new(id)),
  }

  // The source, the files and the killing have tasks of their own, so that a stalled upload, a long
  // copy or a slow death delays no verdict and no timeout.
  report = queue.Queue<Arrival>.new(4).with_handle(
    arrivals => copies.with_queues(
      (orders, deliveries) => tasks.cancel_when_with(
        edit source,
        () => runner.run(folders, arrivals, orders, deliveries),
        (edit from) => stops.with_helpers(() => {
          forward(edit from, arrivals)
          copies.serve(folders.files, inherited, orders, deliveries)
        }),
      )
    )
  ) catch e {
    runner.processes.stop_all()
    fail e
  }

  runner.processes.stop_all()
  report
}

// Passes on all that the source gives.
fn forward(edit source: io.Reader, arrivals: Arrivals) {
  loop {
    arrival = uploads.read_next(edit source)
    has_more = arrival is :bytes(_)
    if not (queue.put(arrivals, arrival) and has_more) { break }
  }
}

fn Runner.run(
  edit self,
  folders: Folders,
  arrivals: Arrivals,
  orders: Orders,
  deliveries: Deliveries,
) -> Report {
  proved require @feeds.all(feed => feed.sent == 0)

  // However the review ends, every checker has been sent the same bytes, as far as it got.
  claim all_follow(@feeds, @spool)
  claim if succeeds {
    result.policy == @policy and result.rows.map(row => row.answer) == @given
  }

  claim if succeeds {
    any Report.of(_, _, _) returned made { made == result }
  }

  // No checker is tried more often than its policy allows.
  claim every each, checker in @policy.checkers {
    Runner.start(id: each).calls.size <= checker.tries
  }

  // A checker's time runs from its start, so the upload isn't held back while others are started.
  claim before Runner.start(_, _, _) {
    after Runner.start(_, _, _) returned _ { Feed.top_up called }
  }

  // Starts and verdicts add up, so each round has at most one of each, and moves the upload along.
  while tasks.yield_now() {
    invariant all_follow(@feeds, @spool)
    invariant every each, run in @runs { Runner.start(id: each).calls.size <= run.tries }

    // These repeat the type's claims, for the callers' proofs that look inside this loop.
    invariant @schedule.fits(@policy.checkers, @review.is_needed, @spool.is_complete)
    invariant every id, feed in @feeds { feed.id == id and feed.sent <= @spool.size }

    // An answer that's yet to be recorded may dismiss a checker, and so save starting it.
    if @endings.is_empty() {
      @tend_files(orders, deliveries)
      if @schedule.first_ready() is some(id) { @start(id, folders) }
    }

    for edit feed in @feeds { feed.top_up(@spool, edit @processes) }

    // Unless a checker waits for its end, the upload is only read as fast as the fastest takes it.
    deadline = @schedule.next_deadline()
    wants_more = deadline is not none or @feeds.any(feed => feed.input is :caught_up)
    if @schedule.first_ready() is not none
        or not @endings.is_empty()
        or @undelivered_to is not none {
      @poll()
    } else if wants_more {
      wait_for_either(edit @processes, arrivals, deadline)
    } else if @ordered_for is not none {
      wait_for_either(edit @processes, deliveries, none)
    } else {
      @processes.wait()
    }

    if deadline is not none {
      @read_for_waiters(arrivals)
    } else if wants_more and queue.try_pop(arrivals) is :ok(arrival) {
      @spool.add(arrival)
    }

    @handle_events()

    // A checker that ends during a cancel may have been hit by the same signal.
    if tasks.is_canceled() { break }

    if @endings.pop_front() is some(ending) and @review.is_needed[ending.id] {
      if @earns_another_try(ending) { @try_again(ending) } else { @record(ending) }
    }

    if not @review.is_needed.has(true) { return Report.of(@policy, @review, @given) }

    // The answers that have been seen go first, since they may have settled it.
    if @undelivered_to is some(id) and @endings.is_empty() {
      fail UploadError.not_delivered(@policy.checkers[id].name)
    }
  }

  fail Interrupted {}
}

// Waits for an event from a checker or an item in the queue, but not past the deadline.
fn wait_for_either<T: Owned>(
  edit processes: Processes,
  items: concurrent fn(take queue.Request<T>) -> queue.Response<T>,
  deadline: MonotonicTime?,
) {
  time_left = deadline.map(end => end - Clock.monotonic()) else forever
  _ = tasks.limit_waits(
    time_left,
    () => tasks.race(() => processes.wait(), () => queue.wait_for_item(items)),
  )
}

// Takes all that has arrived, and ends the waits that are over. An end that's seen late is late.
fn Runner.read_for_waiters(edit self, arrivals: Arrivals) {
  for arrival in queue.drain(arrivals) { @spool.add(arrival) }
  for id in @schedule.end_waits(@spool.is_complete, Clock.monotonic()) {
    @endings.push_back(Ending { id, cause: :overdue })
  }
}

// Takes a file that's finished, and keeps one on order for as long as any checker awaits one.
fn Runner.tend_files(edit self, orders: Orders, deliveries: Deliveries) {
  if @ordered_for is some(id) and @schedule.stages[id] is :awaits_file {
    :ok(delivery) = queue.try_pop(deliveries) else return
    if delivery.id != id { return }  // That one was dismissed just too late.
    match delivery.outcome {
      :stored(path) => @schedule.give_file(id, path)
      :failure(e) => fail UploadError.not_stored(e)
    }
  }

  next = @schedule.first_awaiting_file()
  if next != @ordered_for {
    @ordered_for = next
    order = next.map(id => Order { id, upload: @spool.whole(), is_repeat: @runs[id].tries > 0 })
    copies.replace_order(orders, order)
  }
}

fn Runner.start(edit self, id: CheckerId, folders: Folders) {
  proved require id < @runs.size and @review.is_needed[id] and @endings.is_empty()

  // It has all that it waits for.
  proved require schedules.has_turn(@policy.checkers[id], @review.is_needed)
  proved require @schedule.stages[id] is :ready(file)
    and (@policy.checkers[id].file_wait is none or (@spool.is_complete and file is not none))

  // It hasn't answered, and has a try left, which is sent the upload from its first byte.
  proved require @given[id] is none and @runs[id].tries < @policy.checkers[id].tries
  claim @feeds[id].queued.is_empty()

  claim exec.start.calls.size == 1

  // What runs under a checker's name is its own command, with the path of any file.
  claim before exec.start(command, _) {
    (old @policy.checkers).get(id) is some(own)
      and (old @schedule.stages).get(id) is some(:ready(file))
      and (file is none) == (own.file_wait is none)
      and identical(command, exec.any_program(own.program, own.arguments_with(file)))
  }

  // The clock is read first, so a pause during the start can't give the checker more time.
  claim before exec.start(_, _) { Clock.monotonic called }

  // Starting many takes a while, and meanwhile the earlier ones may answer.
  claim after exec.start(_, _) returned _ { Processes.wait called }
  claim before exec.start(_, options) { options.group == :tree(forever) }
  claim before Processes.add(_, key, _, timeout) {
    key == id and timeout == (old @policy.checkers).get(id)?.timeout
  }

  checker = @policy.checkers[id]
  options = exec.Start {
    input: :pipe,
    output: :pipe,
    error: :inherit,
    folder: folders.working,
    settings: [exec.any_env("TMPDIR", folders.temporary[id])],
    group: stops.group,
  }

  arguments = checker.arguments_with(@schedule.mark_started(id))
  @runs[id] = Run {
    tries: @runs[id].tries + 1,
    started_at: Clock.monotonic(),
    remark: Remark.new(),
  }

  started = exec.start(exec.any_program(checker.program, arguments), options)
  @processes.add(id, started, checker.timeout)
  @feeds[id] = Feed.new(id)
  @feeds[id].input = :caught_up
  @poll()
}

// Looks at the checkers without waiting. An answer only counts if it's seen in time, so this has to
// come between any two slow steps.
fn Runner.poll(edit self) {
  tasks.limit_waits(0s, () => @processes.wait())
  @handle_events()
}

fn Runner.handle_events(edit self) {
  while @processes.next() is some(event) {
    match event {
      :writable(id) => if @feeds[id].input is :full { @feeds[id].input = :caught_up }
      :output(id, bytes) => @runs[id].remark.add(bytes)
      :undelivered(id) => if @undelivered_to is none {
        @undelivered_to = id
        @processes.collect_ended()  // The review is about to end, and these may have settled it.
      }
      :exited(id, status) =>
        @endings.push_back(Ending { id, cause: :exit(status, Clock.monotonic()) })
    }
  }
}

fn Runner.earns_another_try(self, ending: Ending) -> Bool {
  :exit(status, seen_at) = ending.cause else return false
  checker = @policy.checkers[ending.id]
  @runs[ending.id].tries < checker.tries
    and answers.is_crash(checker, status, @running_time(ending.id, seen_at))
}

// The review hears nothing of this try, so the checker is still needed, and others still wait.
fn Runner.try_again(edit self, ending: Ending) {
  proved require ending.id < @runs.size
    and @runs[ending.id].tries < @policy.checkers[ending.id].tries

  // A pass or a fail is never set aside.
  proved require @answer_for(ending).verdict is :unknown

  name = @policy.checkers[ending.id].name
  Log.line(system.unquoted_line("enough: {name}: {@answer_for(ending).detail}; trying again"))
  @schedule.repeat(
    ending.id,
    @policy.checkers,
    @review.is_needed,
    @spool.is_complete,
    Clock.monotonic(),
  )
}

fn Runner.answer_for(self, ending: Ending) -> Answer {
  id = ending.id
  match ending.cause {
    :exit(status, seen_at) =>
      answers.answer_of(@policy.checkers[id], status, @running_time(id, seen_at), @runs[id].remark)
    :overdue => answers.overdue(@policy.checkers[id])
  }
}

fn Runner.running_time(self, id: CheckerId, seen_at: MonotonicTime) -> Duration {
  seen_at - (@runs[id].started_at else panic("a checker that has exited was started"))
}

fn Runner.record(edit self, ending: Ending) {
  proved require ending.id < @runs.size

  // A crash is only the answer once the checker's tries are used up.
  proved require if ending.cause is :exit(status, seen_at)
      and @runs[ending.id].started_at is some(start) {
    not answers.is_crash(@policy.checkers[ending.id], status, seen_at - start)
      or @runs[ending.id].tries == @policy.checkers[ending.id].tries
  }

  // The answer is worked out from this checker's own exit, time limit and running time.
  spec ended = (old @runs)[ending.id]
  claim if ending.cause is :exit(status, seen_at) {
    ended.started_at is some(start)
      and @given == (old @given).with_item_at(
        ending.id,
        answers.answer_of(@policy.checkers[ending.id], status, seen_at - start, ended.remark),
      )
  }

  claim if ending.cause is :overdue {
    @given == (old @given).with_item_at(ending.id, answers.overdue(@policy.checkers[ending.id]))
  }

  // Just the checkers that have been dismissed are stopped, and at once.
  claim every Processes.stop(_, stopped) returned _ {
    stopped < @runs.size and not @review.is_needed[stopped]
  }

  claim every other in 0..@runs.size {
    if (old @review.is_needed)[other] and not @review.is_needed[other] {
      Processes.stop(id: other) called
    }
  }

  id = ending.id
  answer = @answer_for(ending)
  was_needed = copy @review.is_needed
  @review.record(id, answer.verdict)
  @given[id] = answer

  for other, edit feed in @feeds {
    if was_needed[other] and not @review.is_needed[other] {
      @processes.stop(other)
      feed.input = :closed
    }
  }

  @schedule.give_turns(@policy.checkers, @review.is_needed, @spool.is_complete, Clock.monotonic())
}
