// How the verdicts that have arrived so far decide an upload.
import ./conditions { CheckerId, Condition, assuming, completes, ignores, is_met }

pub type Verdict = pass | fail | unknown
pub type Decision = accept | reject | human_review

// A strict reading counts an unknown as a failure, and a lenient one counts it as a pass.
type Reading = strict | lenient

spec fn passed(verdicts: [Verdict], reading: Reading) -> [Bool] {
  verdicts.map(verdict => verdict is :pass or (verdict is :unknown and reading is :lenient))
}

// The decision that waiting for every checker would give.
pub spec fn final_decision(condition: Condition, verdicts: [Verdict]) -> Decision {
  if is_met(condition, passed(verdicts, :strict)) {
    :accept
  } else if is_met(condition, passed(verdicts, :lenient)) {
    :human_review
  } else {
    :reject
  }
}

// Whether `verdicts` is one of the ways in which the outstanding answers could turn out.
pub spec fn could_follow(verdicts: [Verdict], answers: [Verdict?]) -> Bool {
  verdicts.size == answers.size
    and every id in 0..answers.size { answers[id] is none or answers[id] == verdicts[id] }
}

// Whether no outstanding verdict could overturn the decision.
pub spec fn settles(condition: Condition, answers: [Verdict?], decision: Decision) -> Bool {
  every verdicts: List<Verdict> {
    if could_follow(verdicts, answers) { final_decision(condition, verdicts) == decision }
  }
}

pub spec fn is_settled(condition: Condition, answers: [Verdict?]) -> Bool {
  any decision: Decision { settles(condition, answers, decision) }
}

// Whether the decision would be in doubt if any one of these answers were taken away.
pub spec fn has_none_spare(condition: Condition, answers: [Verdict?], decision: Decision) -> Bool {
  every id in 0..answers.size {
    answers[id] is none or not settles(condition, answers.with_item_at(id, none), decision)
  }
}

// Whether the decision is the same whatever this checker says, however the other outstanding
// verdicts turn out.
pub spec fn is_irrelevant(condition: Condition, answers: [Verdict?], id: CheckerId) -> Bool {
  every verdicts: List<Verdict> {
    if could_follow(verdicts, answers) and id < verdicts.size {
      final_decision(condition, verdicts)
        == final_decision(condition, verdicts.with_item_at(id, :unknown))
    }
  }
}

// Whether at most 12 of the outstanding checkers are each mentioned more than once.
pub spec fn has_few_repeats(condition: Condition, answers: [Verdict?]) -> Bool {
  conditions.repeated_count(condition, answers) <= 12
}

table counts_as_pass(answer: Verdict?, reading: Reading) -> Bool? {
  none           | _        => none
  some(:pass)    | _        => true
  some(:fail)    | _        => false
  some(:unknown) | :strict  => false
  some(:unknown) | :lenient => true
}

fn read_as(answers: [Verdict?], reading: Reading) -> List<Bool?> {
  claim result.size == answers.size
  claim every id in 0..answers.size { result[id] == counts_as_pass(answers[id], reading) }

  answers.map(answer => counts_as_pass(answer, reading))
}

// Returns the decision, or none while an outstanding verdict could change it.
pub fn decide(condition: Condition, answers: [Verdict?]) -> Decision? {
  claim every decision: Decision {
    (result == decision) == settles(condition, answers, decision)
  }

  strict = read_as(answers, :strict)
  lenient = read_as(answers, :lenient)
  proof extremes_decide(condition, answers, strict, lenient)

  match (condition.value(strict), condition.value(lenient)) {
    (some(true), _) => :accept
    (_, some(false)) => :reject
    (some(false), some(true)) => :human_review
    else => none
  }
}

// Returns the outstanding checkers `ids`, less those that can no longer affect the decision.
pub fn may_matter(
  condition: Condition,
  answers: [Verdict?],
  ids: Set<CheckerId>,
) -> Set<CheckerId> {
  proved require every id in ids { id < answers.size and answers[id] is none }

  claim every id in ids { result.has(id) or is_irrelevant(condition, answers, id) }
  claim every id in result { ids.has(id) and not is_settled(condition, answers) }
  claim every id in result {
    if has_few_repeats(condition, answers) { not is_irrelevant(condition, answers, id) }
  }

  strict = read_as(answers, :strict)
  lenient = read_as(answers, :lenient)
  proof extremes_decide(condition, answers, strict, lenient)
  proof strict_is_stricter(condition, answers, strict, lenient)
  prove every id in ids {
    is_irrelevant(condition, answers, id)
      == (ignores(condition, strict, id) and ignores(condition, lenient, id))
  } by {
    ignored_is_irrelevant(condition, answers, strict, lenient, id)
    irrelevant_is_ignored(condition, answers, strict, :strict, id)
    irrelevant_is_ignored(condition, answers, lenient, :lenient, id)
  }

  prove conditions.repeated_count(condition, strict)
    == conditions.repeated_count(condition, answers)
  prove conditions.repeated_count(condition, lenient)
    == conditions.repeated_count(condition, answers)
  found = condition.may_depend_on(strict, ids)
  found.union(condition.may_depend_on(lenient, ids.difference(found)))
}

spec fn is_reading_of(known: [Bool?], answers: [Verdict?], reading: Reading) -> Bool {
  known.size == answers.size
    and every id in 0..answers.size { known[id] == counts_as_pass(answers[id], reading) }
}

spec fn decision_assuming(
  condition: Condition,
  strict: [Bool?],
  lenient: [Bool?],
  outstanding: Bool,
) -> Decision {
  if is_met(condition, assuming(strict, outstanding)) {
    :accept
  } else if is_met(condition, assuming(lenient, outstanding)) {
    :human_review
  } else {
    :reject
  }
}

// A decision is settled just when the worst case and the best case both give it.
proof fn extremes_decide(
  condition: Condition,
  answers: [Verdict?],
  strict: [Bool?],
  lenient: [Bool?],
) {
  require is_reading_of(strict, answers, :strict), is_reading_of(lenient, answers, :lenient)

  spec worst = decision_assuming(condition, strict, lenient, false)
  spec best = decision_assuming(condition, strict, lenient, true)
  claim if worst == best { settles(condition, answers, worst) }
  claim every decision: Decision {
    if settles(condition, answers, decision) { decision == worst and decision == best }
  }

  claim if is_met(condition, assuming(strict, true)) { is_met(condition, assuming(lenient, true)) }

  prove every verdicts: List<Verdict> {
    if could_follow(verdicts, answers) and worst == best {
      final_decision(condition, verdicts) == worst
    }
  } by {
    conditions.extremes_bound(condition, strict, passed(verdicts, :strict))
    conditions.extremes_bound(condition, lenient, passed(verdicts, :lenient))
  }

  extreme_could_follow(condition, answers, strict, lenient, false)
  extreme_could_follow(condition, answers, strict, lenient, true)
}

proof fn strict_is_stricter(
  condition: Condition,
  answers: [Verdict?],
  strict: [Bool?],
  lenient: [Bool?],
) {
  require is_reading_of(strict, answers, :strict), is_reading_of(lenient, answers, :lenient)

  claim if is_met(condition, assuming(strict, false)) {
    is_met(condition, assuming(lenient, false))
  }

  claim if is_met(condition, assuming(strict, true)) { is_met(condition, assuming(lenient, true)) }
}

proof fn extreme_could_follow(
  condition: Condition,
  answers: [Verdict?],
  strict: [Bool?],
  lenient: [Bool?],
  outstanding: Bool,
) {
  require is_reading_of(strict, answers, :strict), is_reading_of(lenient, answers, :lenient)

  claim every decision: Decision {
    if settles(condition, answers, decision) {
      decision == decision_assuming(condition, strict, lenient, outstanding)
    }
  }

  spec filler: Verdict = if outstanding { :pass } else { :fail }
  spec verdicts = answers.map(answer => answer else filler)

  // Giving every outstanding checker that verdict is the extreme case in the strict reading.
  prove passed(verdicts, :strict) == assuming(strict, outstanding)

  // So it is in the lenient one.
  prove passed(verdicts, :lenient) == assuming(lenient, outstanding)
}

proof fn ignored_is_irrelevant(
  condition: Condition,
  answers: [Verdict?],
  strict: [Bool?],
  lenient: [Bool?],
  id: CheckerId,
) {
  require is_reading_of(strict, answers, :strict), is_reading_of(lenient, answers, :lenient)
  require id < answers.size

  claim if ignores(condition, strict, id) and ignores(condition, lenient, id) {
    is_irrelevant(condition, answers, id)
  }

  if ignores(condition, strict, id) and ignores(condition, lenient, id) {
    prove every verdicts: List<Verdict> {
      if could_follow(verdicts, answers) {
        final_decision(condition, verdicts)
          == final_decision(condition, verdicts.with_item_at(id, :unknown))
      }
    } by {
      ignored_in_reading(condition, answers, strict, :strict, id, verdicts)
      ignored_in_reading(condition, answers, lenient, :lenient, id, verdicts)
    }
  }
}

proof fn ignored_in_reading(
  condition: Condition,
  answers: [Verdict?],
  known: [Bool?],
  reading: Reading,
  id: CheckerId,
  verdicts: [Verdict],
) {
  require is_reading_of(known, answers, reading), could_follow(verdicts, answers)
  require id < answers.size, ignores(condition, known, id)

  claim is_met(condition, passed(verdicts, reading))
    == is_met(condition, passed(verdicts.with_item_at(id, :unknown), reading))

  spec actual = passed(verdicts, reading)
  prove completes(actual, known)
  prove is_met(condition, actual.with_item_at(id, true))
    == is_met(condition, actual.with_item_at(id, false))
  prove actual == actual.with_item_at(id, actual[id])
  prove passed(verdicts.with_item_at(id, :unknown), reading)
    == actual.with_item_at(id, reading is :lenient)
}

proof fn irrelevant_is_ignored(
  condition: Condition,
  answers: [Verdict?],
  known: [Bool?],
  reading: Reading,
  id: CheckerId,
) {
  require is_reading_of(known, answers, reading), id < answers.size, answers[id] is none

  claim if is_irrelevant(condition, answers, id) { ignores(condition, known, id) }

  if is_irrelevant(condition, answers, id) {
    prove every outcome: List<Bool> {
      if completes(outcome, known) {
        is_met(condition, outcome.with_item_at(id, true))
          == is_met(condition, outcome.with_item_at(id, false))
      }
    } by {
      decided_as_if_unknown(condition, answers, known, reading, id, outcome, true)
      decided_as_if_unknown(condition, answers, known, reading, id, outcome, false)
    }
  }
}

// The recorded verdicts, with a pass or a fail from `outcome` for each outstanding one.
spec fn filled_in(answers: [Verdict?], outcome: [Bool]) -> [Verdict] {
  range_list(0, answers.size).map(
    id => answers[id]
      else if id < outcome.size and outcome[id] { Verdict.pass } else { Verdict.fail }
  )
}

spec fn is_met_for(decision: Decision, reading: Reading) -> Bool {
  decision is :accept or (decision is :human_review and reading is :lenient)
}

proof fn decided_as_if_unknown(
  condition: Condition,
  answers: [Verdict?],
  known: [Bool?],
  reading: Reading,
  id: CheckerId,
  outcome: [Bool],
  answer: Bool,
) {
  require is_reading_of(known, answers, reading), id < answers.size, answers[id] is none
  require is_irrelevant(condition, answers, id), completes(outcome, known), answers.size <= 1 << 48

  spec as_if_unknown = filled_in(answers, outcome).with_item_at(id, :unknown)
  claim is_met(condition, outcome.with_item_at(id, answer))
    == is_met_for(final_decision(condition, as_if_unknown), reading)

  spec verdicts = filled_in(answers, outcome).with_item_at(id, if answer { :pass } else { :fail })
  prove passed(verdicts, reading) == outcome.with_item_at(id, answer)
  conditions.passes_only_help(condition, passed(verdicts, :strict), passed(verdicts, :lenient))
}

// An unknown is never what gets an upload accepted or rejected: either decision stands, whatever
// the checkers that crashed or timed out would have said.
pub proof fn unknowns_decide_nothing(condition: Condition, verdicts: [Verdict], truth: [Verdict]) {
  require truth.size == verdicts.size
  require every id in 0..verdicts.size { verdicts[id] is :unknown or truth[id] == verdicts[id] }

  claim if final_decision(condition, verdicts) is not :human_review {
    final_decision(condition, truth) == final_decision(condition, verdicts)
  }

  // The truth lies between the strict and the lenient reading of the verdicts.
  conditions.passes_only_help(condition, passed(verdicts, :strict), passed(truth, :strict))
  conditions.passes_only_help(condition, passed(truth, :strict), passed(truth, :lenient))

  // This is the upper bound.
  conditions.passes_only_help(condition, passed(truth, :lenient), passed(verdicts, :lenient))
}

// No policy accepts an upload that nobody passed, or rejects one that nobody failed.
pub proof fn decisions_need_evidence(condition: Condition, verdicts: [Verdict]) {
  require conditions.is_well_formed(condition, verdicts.size)

  claim if final_decision(condition, verdicts) is :accept { verdicts.has(:pass) }
  claim if final_decision(condition, verdicts) is :reject { verdicts.has(:fail) }

  if not verdicts.has(:pass) {
    // Read strictly, every checker failed.
    conditions.unanimous_answers_decide(condition, passed(verdicts, :strict), false)
  }

  if not verdicts.has(:fail) {
    // Read leniently, every checker passed.
    conditions.unanimous_answers_decide(condition, passed(verdicts, :lenient), true)
  }
}
