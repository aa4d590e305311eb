// The state of one upload's review: who has answered, and whose answer is still needed.
import ./conditions { CheckerId, Condition }
import ./decisions { Decision, Verdict, could_follow, final_decision, is_irrelevant, settles }

pub type Review {
  pub readonly condition: Condition,
  pub readonly answers: List<Verdict?>,
  pub readonly is_needed: List<Bool>,
}
  claim @is_needed.size == @answers.size
  claim every id in 0..@answers.size { not @is_needed[id] or @answers[id] is none }
  // No checker is dismissed while its answer could change the decision.
  claim every id in 0..@answers.size {
    @is_needed[id] or @answers[id] is not none or is_irrelevant(@condition, @answers, id)
  }
  // Each is dismissed as soon as it can't, within the limit on repeats.
  claim every id in 0..@answers.size {
    not @is_needed[id] or is_worth_waiting_for(@condition, @answers, id)
  }

// Whatever the repeats, nobody is waited for once the decision is settled.
pub spec fn is_worth_waiting_for(condition: Condition, answers: [Verdict?], id: CheckerId) -> Bool {
  not decisions.is_settled(condition, answers)
    and not (decisions.has_few_repeats(condition, answers)
      and is_irrelevant(condition, answers, id))
}

pub fn Review.new(condition: Condition, checker_count: Size) -> Review {
  proved require conditions.is_well_formed(condition, checker_count)

  claim result.condition == condition
  claim result.answers.size == checker_count and result.answers.all(answer => answer is none)

  answers = List<Verdict?>.filled(checker_count, none)
  var is_needed = List.filled(checker_count, true)
  dismiss_irrelevant(condition, answers, edit is_needed)
  Review { condition, answers, is_needed }
}

// Takes a needed checker's verdict, and dismisses the checkers that it makes irrelevant.
pub fn Review.record(edit self, id: CheckerId, verdict: Verdict) {
  require id < @is_needed.size and @is_needed[id]

  claim @condition == old @condition
  claim @answers == (old @answers).with_item_at(id, verdict)
  claim every other in 0..@is_needed.size { (old @is_needed)[other] or not @is_needed[other] }

  @answers[id] = verdict
  @is_needed[id] = false
  dismiss_irrelevant(@condition, @answers, edit @is_needed)
}

fn dismiss_irrelevant(condition: Condition, answers: [Verdict?], edit is_needed: [Bool]) {
  proved require is_needed.size == answers.size
  proved require every id in 0..answers.size { not is_needed[id] or answers[id] is none }

  claim every id in 0..answers.size {
    if is_needed[id] {
      (old is_needed)[id] and is_worth_waiting_for(condition, answers, id)
    } else {
      not (old is_needed)[id] or is_irrelevant(condition, answers, id)
    }
  }

  var needed = Set<CheckerId>()
  for id in 0..answers.size {
    invariant every each: CheckerId { needed.has(each) == (each < id and is_needed[each]) }

    if is_needed[id] { needed.add(id) }
  }

  kept = decisions.may_matter(condition, answers, needed)
  for id in 0..answers.size { is_needed[id] = kept.has(id) }
}

// Returns the decision, or none while an outstanding verdict could change it.
pub fn Review.decision(self) -> Decision? {
  claim if result is some(decision) { settles(@condition, @answers, decision) }
  claim if result is none {
    every decision: Decision { not settles(@condition, @answers, decision) }
  }

  // A review never waits for a checker that it has dismissed, nor once it has a decision.
  claim (result is none) == @is_needed.has(true)

  proof irrelevant_rest_settles(@condition, @answers)
  decisions.decide(@condition, @answers)
}

// Returns a set of answers that's enough to settle the decision, with none in place of the others.
// Where several sets would do, it prefers the checkers that come first in the policy.
pub fn Review.settling_answers(self, decision: Decision) -> List<Verdict?> {
  claim result.size == @answers.size
  claim every id in 0..result.size { result[id] is none or result[id] == @answers[id] }
  claim if settles(@condition, @answers, decision) { settles(@condition, result, decision) }
  claim decisions.has_none_spare(@condition, result, decision)

  var kept = copy @answers
  for id in reverse 0..kept.size {
    var without = copy kept
    without[id] = none

    // An answer that couldn't be spared earlier can't be spared from a smaller set either.
    prove every done in 0..kept.size {
      if settles(@condition, without.with_item_at(done, none), decision) {
        settles(@condition, kept.with_item_at(done, none), decision)
      }
    }

    if decisions.decide(@condition, without) == decision { kept = without }
  }

  kept
}

spec fn is_rest_irrelevant(condition: Condition, answers: [Verdict?]) -> Bool {
  every id in 0..answers.size {
    answers[id] is not none or is_irrelevant(condition, answers, id)
  }
}

spec fn rest_unknown(answers: [Verdict?]) -> [Verdict] {
  answers.map(answer => answer else Verdict.unknown)
}

// Checkers that are each irrelevant are also irrelevant together.
proof fn irrelevant_rest_settles(condition: Condition, answers: [Verdict?]) {
  claim if is_rest_irrelevant(condition, answers) {
    settles(condition, answers, final_decision(condition, rest_unknown(answers)))
  }

  if is_rest_irrelevant(condition, answers) {
    prove every verdicts: List<Verdict> {
      if could_follow(verdicts, answers) {
        final_decision(condition, verdicts) == final_decision(condition, rest_unknown(answers))
      }
    } by {
      forget_in_turn(condition, answers, verdicts, answers.size)
    }
  }
}

// Replaces the outstanding verdicts before `end` with unknowns, one at a time.
proof fn forget_in_turn(condition: Condition, answers: [Verdict?], verdicts: [Verdict], end: Int) {
  require is_rest_irrelevant(condition, answers), could_follow(verdicts, answers)
  require 0 <= end <= answers.size
  require every id in end..answers.size { answers[id] is not none or verdicts[id] is :unknown }

  claim final_decision(condition, verdicts) == final_decision(condition, rest_unknown(answers))
  decreases end

  if end > 0 and answers[end - 1] is none {
    forget_in_turn(condition, answers, verdicts.with_item_at(end - 1, :unknown), end - 1)
  } else if end > 0 {
    forget_in_turn(condition, answers, verdicts, end - 1)
  }
}
