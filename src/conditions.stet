// The conditions of a policy, as two-valued logic over answers that may still be outstanding.

// A checker's position in the policy.
pub type CheckerId = Size

// "All of" and "any of" are the two extremes of "at least".
pub type Condition = checker(CheckerId) | at_least(Size, List<Condition>)

// What a condition means, once it's known which checkers passed.
pub spec fn is_met(condition: Condition, passed: [Bool]) -> Bool {
  match condition {
    :checker(id) => id < passed.size and passed[id]
    :at_least(needed, parts) => parts.count(part => is_met(part, passed)) >= needed
  }
}

// Whether `passed` is one of the ways in which the outstanding answers could turn out.
pub spec fn completes(passed: [Bool], known: [Bool?]) -> Bool {
  passed.size == known.size
    and every id in 0..known.size { known[id] is none or known[id] == passed[id] }
}

pub spec fn assuming(known: [Bool?], outstanding: Bool) -> [Bool] {
  known.map(answer => answer else outstanding)
}

// Returns whether the condition is met, or none if that depends on the outstanding answers.
pub fn Condition.value(self, known: [Bool?]) -> Bool? {
  claim (result == true) == is_met(self, assuming(known, false))
  claim (result == false) == not is_met(self, assuming(known, true))

  match self {
    :checker(id) => known[id]
    :at_least(needed, parts) => {
      var met = 0, possible = 0
      for at, part in parts {
        invariant met == parts[..at].count(each => is_met(each, assuming(known, false)))
        invariant possible == parts[..at].count(each => is_met(each, assuming(known, true)))
        invariant met <= possible

        value = part.value(known)
        if value == true { met += 1 }
        if value != false { possible += 1 }
      }

      if met >= needed { true } else if possible < needed { false } else { none }
    }
  }
}

// One more pass never hurts, which is why the worst and the best case bound all the others.
pub proof fn passes_only_help(condition: Condition, fewer: [Bool], more: [Bool]) {
  require fewer.size == more.size
  require every id in 0..fewer.size { not fewer[id] or more[id] }

  claim if is_met(condition, fewer) { is_met(condition, more) }

  if condition is :at_least(_, parts) {
    prove every part in parts { not is_met(part, fewer) or is_met(part, more) } by {
      passes_only_help(part, fewer, more)
    }
  }
}

pub proof fn extremes_bound(condition: Condition, known: [Bool?], passed: [Bool]) {
  require completes(passed, known)

  claim if is_met(condition, assuming(known, false)) { is_met(condition, passed) }
  claim if is_met(condition, passed) { is_met(condition, assuming(known, true)) }

  passes_only_help(condition, assuming(known, false), passed)
  passes_only_help(condition, passed, assuming(known, true))
}
