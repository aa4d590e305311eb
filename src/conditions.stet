// The conditions of a policy, as two-valued logic over answers that may still be outstanding.
part relevance_proofs

// A checker's position in the policy.
pub type CheckerId = Size

// "All of" and "any of" are the two extremes of "at least".
pub type Condition = checker(CheckerId) | at_least(Size, List<Condition>)

// What a condition means, once it's known which checkers passed.
pub spec fn is_met(condition: Condition, passed: [Bool]) -> Bool {
  match condition {
    :checker(id) => id < passed.size and passed[id]
    :at_least(needed, parts) => parts.count(part => is_met(part, passed)) >= needed
  }
}

// Whether it names only checkers that exist, and each list asks for between one and all of its
// parts.
pub spec fn is_well_formed(condition: Condition, checker_count: Int) -> Bool {
  match condition {
    :checker(id) => id < checker_count
    :at_least(needed, parts) =>
      1 <= needed <= parts.size and parts.all(part => is_well_formed(part, checker_count))
  }
}

// Whether `passed` is one of the ways in which the outstanding answers could turn out.
pub spec fn completes(passed: [Bool], known: [Bool?]) -> Bool {
  passed.size == known.size
    and every id in 0..known.size { known[id] is none or known[id] == passed[id] }
}

pub spec fn assuming(known: [Bool?], outstanding: Bool) -> [Bool] {
  known.map(answer => answer else outstanding)
}

// Returns whether the condition is met, or none if that depends on the outstanding answers.
pub fn Condition.value(self, known: [Bool?]) -> Bool? {
  claim (result == true) == is_met(self, assuming(known, false))
  claim (result == false) == not is_met(self, assuming(known, true))

  match self {
    :checker(id) => known[id]
    :at_least(needed, parts) => {
      var met = 0, possible = 0
      for part in parts {
        invariant met <= possible

        value = part.value(known)
        if value == true { met += 1 }
        if value != false { possible += 1 }
      }

      if met >= needed { true } else if possible < needed { false } else { none }
    }
  }
}

// One more pass never hurts, which is why the worst and the best case bound all the others.
pub proof fn passes_only_help(condition: Condition, fewer: [Bool], more: [Bool]) {
  require fewer.size == more.size
  require every id in 0..fewer.size { not fewer[id] or more[id] }

  claim if is_met(condition, fewer) { is_met(condition, more) }

  if condition is :at_least(_, parts) {
    prove every part in parts { not is_met(part, fewer) or is_met(part, more) } by {
      passes_only_help(part, fewer, more)
    }
  }
}

// A well-formed condition is neither met for nothing nor impossible to meet.
pub proof fn unanimous_answers_decide(condition: Condition, passed: [Bool], answer: Bool) {
  require is_well_formed(condition, passed.size), passed.all(each => each == answer)

  claim is_met(condition, passed) == answer

  if condition is :at_least(_, parts) {
    prove every part in parts { is_met(part, passed) == answer } by {
      unanimous_answers_decide(part, passed, answer)
    }
  }
}

pub proof fn extremes_bound(condition: Condition, known: [Bool?], passed: [Bool]) {
  require completes(passed, known)

  claim if is_met(condition, assuming(known, false)) { is_met(condition, passed) }
  claim if is_met(condition, passed) { is_met(condition, assuming(known, true)) }

  // Every outcome has at least the worst case's passes.
  passes_only_help(condition, assuming(known, false), passed)

  // It has at most the best case's.
  passes_only_help(condition, passed, assuming(known, true))
}

// Whether the condition comes out the same whatever this checker answers, however the other
// outstanding answers turn out.
pub spec fn ignores(condition: Condition, known: [Bool?], id: CheckerId) -> Bool {
  every passed: List<Bool> {
    if completes(passed, known) and id < passed.size {
      is_met(condition, passed.with_item_at(id, true))
        == is_met(condition, passed.with_item_at(id, false))
    }
  }
}

// The outstanding checkers that have no settled condition above them, once for each such mention.
fn Condition.open_checkers(self, known: [Bool?]) -> List<CheckerId> {
  claim every id: CheckerId { result.has(id) == is_open(self, known, id) }
  claim every id: CheckerId { result.count_of(id) == open_mentions(self, known, id) }

  if @value(known) is not none { return [] }
  match self {
    :checker(id) => [id]
    :at_least(_, parts) => {
      var open = List<CheckerId>()
      for at, part in parts {
        invariant every id: CheckerId {
          open.has(id) == parts[..at].any(each => is_open(each, known, id))
        }

        invariant every id: CheckerId {
          open.count_of(id) == parts[..at].sum(each => open_mentions(each, known, id))
        }

        open.append(part.open_checkers(known))
      }

      open
    }
  }
}

spec fn is_open(condition: Condition, known: [Bool?], id: CheckerId) -> Bool {
  is_undecided(condition, known) and match condition {
    :checker(named) => named == id
    :at_least(_, parts) => parts.count(part => is_open(part, known, id)) > 0
  }
}

pub spec fn is_undecided(condition: Condition, known: [Bool?]) -> Bool {
  not is_met(condition, assuming(known, false)) and is_met(condition, assuming(known, true))
}

spec fn open_mentions(condition: Condition, known: [Bool?], id: CheckerId) -> Int {
  claim 0 <= result <= mentions(condition, id)
  claim (result > 0) == is_open(condition, known, id)

  if not is_undecided(condition, known) { return 0 }
  match condition {
    :checker(named) => if named == id { 1 } else { 0 }
    :at_least(_, parts) => parts.sum(part => open_mentions(part, known, id))
  }
}

pub spec fn mentions(condition: Condition, id: Int) -> Int {
  claim result >= 0

  match condition {
    :checker(named) => if named == id { 1 } else { 0 }
    :at_least(_, parts) => parts.sum(part => mentions(part, id))
  }
}

// How many of the outstanding checkers are mentioned more than once.
pub spec fn repeated_count<T: Exact>(condition: Condition, known: [T?]) -> Int {
  range_list(0, known.size).count(id => known[id] is none and mentions(condition, id) > 1)
}

// Each case split doubles the search, and no method is quick for every policy. Past this many
// splits the checker is left running, which can cost time but can't change a decision.
const max_case_splits = 12

// Returns the outstanding checkers `ids`, less those that can no longer affect the condition.
//
// An open checker always can, unless another is mentioned twice: b is open in "any of (a, all of
// (a, b))", and yet makes no difference. So the search tries both answers of any such checker.
pub fn Condition.may_depend_on(
  self,
  known: [Bool?],
  ids: Set<CheckerId>,
  splits_left: Size = max_case_splits,
) -> Set<CheckerId> {
  proved require every id in ids { id < known.size and known[id] is none }

  claim every id: CheckerId {
    if ids.has(id) and not result.has(id) { ignores(self, known, id) }
  }

  claim every id: CheckerId {
    if result.has(id) { ids.has(id) and is_undecided(self, known) }
  }

  claim every id: CheckerId {
    if result.has(id) and repeated_count(self, known) <= splits_left {
      not ignores(self, known, id)
    }
  }

  if ids.is_empty() { return Set() }
  open = @open_checkers(known)
  asked = ids.intersection(Set.of(open))

  // A checker that has a settled condition above each of its mentions can't matter.
  prove every id in ids {
    if not asked.has(id) { ignores(self, known, id) }
  } by {
    // Neither of its answers can get past a condition that is already settled.
    closed_is_ignored(self, known, id)
  }

  if asked.is_empty() { return asked }

  // A checker's own repeats make no difference to whether it matters.
  others = open.filter(other => asked.size > 1 or not asked.has(other))
  repeated = first_repeated(others) else {
    prove every id in asked { not ignores(self, known, id) } by {
      open_matters(self, known, id, known.size)
    }

    return asked
  }

  if asked.has(repeated) {
    alone = Set.of([repeated])
    rest = asked.difference(alone)
    prove every id: CheckerId { asked.has(id) == (alone.has(id) or rest.has(id)) }
    return @may_depend_on(known, alone, splits_left).union(@may_depend_on(known, rest, splits_left))
  }

  // A pass uses up one of the repeated checkers.
  proof split_case(self, known, repeated, true)

  // So does a failure.
  proof split_case(self, known, repeated, false)
  if splits_left == 0 { return asked }

  var supposed = copy known
  supposed[repeated] = true
  found = @may_depend_on(supposed, asked, splits_left - 1)
  supposed[repeated] = false
  found.union(@may_depend_on(supposed, asked.difference(found), splits_left - 1))
}

fn first_repeated(ids: [CheckerId]) -> CheckerId? {
  claim if result is some(id) { ids.count_of(id) > 1 }
  claim if result is none {
    every id: CheckerId { ids.count_of(id) <= 1 }
  }

  var seen = Set<CheckerId>()
  for at, id in ids {
    invariant every each: CheckerId {
      ids[..at].count_of(each) == if seen.has(each) { 1 } else { 0 }
    }

    if not seen.add(id) { return id }
  }

  none
}
