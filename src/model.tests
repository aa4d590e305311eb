// A slow and obvious model of a review, for tests. It's written from the spec's words, in
// three-valued logic, and tries every way in which the outstanding verdicts could turn out.
import random
import ./conditions { Condition }
import ./decisions { Decision, Verdict }

fn verdict_of(condition: Condition, verdicts: [Verdict]) -> Verdict {
  match condition {
    :checker(id) => verdicts[id]
    :at_least(needed, parts) => {
      found = parts.map(part => verdict_of(part, verdicts))
      passes = found.count(verdict => verdict is :pass)
      unknowns = found.count(verdict => verdict is :unknown)
      if passes >= needed { :pass } else if passes + unknowns >= needed { :unknown } else { :fail }
    }
  }
}

pub fn decision_after_all(condition: Condition, verdicts: [Verdict]) -> Decision {
  match verdict_of(condition, verdicts) {
    :pass => :accept
    :fail => :reject
    :unknown => :human_review
  }
}

fn futures(answers: [Verdict?]) -> List<List<Verdict>> {
  var all: List<List<Verdict>> = [[]]
  for answer in answers {
    choices = Verdict.all.filter(verdict => answer is none or answer == verdict)
    all = all.flat_map(start => choices.map(verdict => start + [verdict]))
  }

  all
}

pub fn early_decision(condition: Condition, answers: [Verdict?]) -> Decision? {
  possible = futures(answers).map(verdicts => decision_after_all(condition, verdicts))
  if possible.all(decision => decision == possible[0]) { possible[0] } else { none }
}

pub fn matters(condition: Condition, answers: [Verdict?], id: Size) -> Bool {
  for verdicts in futures(answers) {
    for other in Verdict.all {
      var changed = copy verdicts
      changed[id] = other
      if decision_after_all(condition, changed) != decision_after_all(condition, verdicts) {
        return true
      }
    }
  }

  false
}

pub const checker_count = 5

// With so few checkers, most of these conditions name some of them more than once.
pub fn random_condition(seed: u32) -> Condition {
  var rng = random.new(seed)
  random_group(edit rng, 2)
}

fn random_group(edit rng: random.Rng, depth: Int) -> Condition {
  var parts = List<Condition>()
  for _ in 0..2 + rng.below(3) {
    is_group = depth > 0 and rng.below(3) == 0
    parts.push(
      if is_group { random_group(edit rng, depth - 1) } else { :checker(rng.below(checker_count)) }
    )
  }

  :at_least(1 + rng.below(parts.size), parts)
}

// What a checker waits for, and what it would do on each of the tries that it's allowed.
pub data Plan { after: List<Size>, file_wait: Duration?, tries: List<Try> }
pub data Try { runs_for: Duration, verdict: Verdict }

// Each checker has a start for each try. Times are from the beginning of the review.
pub data Timeline {
  starts: List<List<Duration>>,
  events: List<Duration>,
  decided_at: Duration,
  decision: Decision,
}

// Plays a review through, one event at a time. No two events may come at the same time.
pub fn timeline(condition: Condition, plans: [Plan], upload_ends_at: Duration) -> Timeline {
  var answers = List<Verdict?>.filled(plans.size, none), now = 0s
  var turns = List<Duration?>.filled(plans.size, none), crashes = List.filled(plans.size, 0)
  var starts = List.filled(plans.size, List<Duration>()), events = List<Duration>()
  loop {
    events.push(now)
    if early_decision(condition, answers) is some(decision) {
      return Timeline { starts, events, decided_at: now, decision }
    }

    is_needed =
      List.filled_by(plans.size, id => answers[id] is none and matters(condition, answers, id))
    var coming = List<(Duration, Size, Verdict)>()
    for id, plan in plans {
      if not is_needed[id] or plan.after.any(listed => is_needed[listed]) { continue }

      turn = turns[id] else now
      turns[id] = turn
      if plan.file_wait is some(limit) and now < upload_ends_at {
        coming.push((turn + limit, id, :unknown))
      } else {
        if starts[id].size == crashes[id] { starts[id].push(now) }
        current = plan.tries[crashes[id]]
        coming.push((starts[id][crashes[id]] + current.runs_for, id, current.verdict))
      }
    }

    (at, id, verdict) = coming.min_by(event => event.0) else panic("the review is stuck")
    if now < upload_ends_at < at {
      now = upload_ends_at
    } else if verdict is :unknown and 0 < starts[id].size < plans[id].tries.size {
      now = at
      crashes[id] += 1
    } else {
      now = at
      answers[id] = verdict
    }
  }
}
