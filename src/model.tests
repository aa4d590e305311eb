// A slow and obvious model of a review, for tests. It's written from the spec's words, in
// three-valued logic, and tries every way in which the outstanding verdicts could turn out.
import random
import ./conditions { Condition }
import ./decisions { Decision, Verdict }

fn verdict_of(condition: Condition, verdicts: [Verdict]) -> Verdict {
  match condition {
    :checker(id) => verdicts[id]
    :at_least(needed, parts) => {
      found = parts.map(part => verdict_of(part, verdicts))
      passes = found.count(verdict => verdict is :pass)
      unknowns = found.count(verdict => verdict is :unknown)
      if passes >= needed { :pass } else if passes + unknowns >= needed { :unknown } else { :fail }
    }
  }
}

pub fn decision_after_all(condition: Condition, verdicts: [Verdict]) -> Decision {
  match verdict_of(condition, verdicts) {
    :pass => :accept
    :fail => :reject
    :unknown => :human_review
  }
}

fn futures(answers: [Verdict?]) -> List<List<Verdict>> {
  var all: List<List<Verdict>> = [[]]
  for answer in answers {
    choices = Verdict.all.filter(verdict => answer is none or answer == verdict)
    all = all.flat_map(start => choices.map(verdict => start + [verdict]))
  }

  all
}

pub fn early_decision(condition: Condition, answers: [Verdict?]) -> Decision? {
  possible = futures(answers).map(verdicts => decision_after_all(condition, verdicts))
  if possible.all(decision => decision == possible[0]) { possible[0] } else { none }
}

pub fn matters(condition: Condition, answers: [Verdict?], id: Size) -> Bool {
  for verdicts in futures(answers) {
    for other in Verdict.all {
      var changed = copy verdicts
      changed[id] = other
      if decision_after_all(condition, changed) != decision_after_all(condition, verdicts) {
        return true
      }
    }
  }

  false
}

pub const checker_count = 5

// With so few checkers, most of these conditions name some of them more than once.
pub fn random_condition(seed: u32) -> Condition {
  var rng = random.new(seed)
  random_group(edit rng, 2)
}

fn random_group(edit rng: random.Rng, depth: Int) -> Condition {
  var parts = List<Condition>()
  for _ in 0..2 + rng.below(3) {
    is_group = depth > 0 and rng.below(3) == 0
    parts.push(
      if is_group { random_group(edit rng, depth - 1) } else { :checker(rng.below(checker_count)) }
    )
  }

  :at_least(1 + rng.below(parts.size), parts)
}
