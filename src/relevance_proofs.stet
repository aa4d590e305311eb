// Why `Condition.may_depend_on` is right, both in whom it leaves out and in whom it keeps.
part of conditions

proof fn closed_is_ignored(condition: Condition, known: [Bool?], id: CheckerId) {
  require id < known.size, known[id] is none, not is_open(condition, known, id)

  claim ignores(condition, known, id)

  prove every passed: List<Bool> {
    if completes(passed, known) {
      is_met(condition, passed.with_item_at(id, true))
        == is_met(condition, passed.with_item_at(id, false))
    }
  } by {
    closed_changes_nothing(
      condition,
      known,
      id,
      passed.with_item_at(id, true),
      passed.with_item_at(id, false),
    )
  }
}

proof fn closed_changes_nothing(
  condition: Condition,
  known: [Bool?],
  id: CheckerId,
  one: [Bool],
  other: [Bool],
) {
  require completes(one, known), completes(other, known), not is_open(condition, known, id)
  require every at in 0..known.size { at == id or one[at] == other[at] }

  claim is_met(condition, one) == is_met(condition, other)

  extremes_bound(condition, known, one)
  extremes_bound(condition, known, other)
  if is_undecided(condition, known) and condition is :at_least(_, parts) {
    prove every part in parts { is_met(part, one) == is_met(part, other) } by {
      closed_changes_nothing(part, known, id, one, other)
    }
  }
}

// Supposing an answer for a repeated checker leaves one fewer of them, and no new outcomes.
proof fn split_case(condition: Condition, known: [Bool?], repeated: CheckerId, answer: Bool) {
  require open_mentions(condition, known, repeated) > 1

  claim repeated < known.size and known[repeated] is none

  spec supposed = known.with_item_at(repeated, answer)
  claim repeated_count(condition, supposed) == repeated_count(condition, known) - 1
  claim every id: CheckerId {
    if ignores(condition, known, id) { ignores(condition, supposed, id) }
  }

  open_is_outstanding(condition, known, repeated)
}

proof fn open_is_outstanding(condition: Condition, known: [Bool?], id: CheckerId) {
  claim if is_open(condition, known, id) { id < known.size and known[id] is none }

  if condition is :at_least(_, parts) {
    prove every part in parts {
      not is_open(part, known, id) or (id < known.size and known[id] is none)
    } by {
      open_is_outstanding(part, known, id)
    }
  }
}

// An open checker matters if no other is open in two places. The others are given answers one at a
// time, each chosen to keep it open, until the condition hangs on it alone.
proof fn open_matters(condition: Condition, known: [Bool?], id: CheckerId, end: Int) {
  require id < known.size, known.size <= 1 << 48, is_open(condition, known, id)
  require every other: CheckerId { other == id or open_mentions(condition, known, other) <= 1 }
  require 0 <= end <= known.size
  require every other in end..known.size { other == id or known[other] is not none }

  claim not ignores(condition, known, id)
  decreases end

  if end == 0 {
    spec worst = assuming(known, false)

    // Its failure gives the worst case.
    prove worst.with_item_at(id, false) == worst

    // Its pass gives the best.
    prove worst.with_item_at(id, true) == assuming(known, true)
  } else if end - 1 == id or known[end - 1] is not none {
    open_matters(condition, known, id, end - 1)
  } else {
    spec next: CheckerId = end - 1
    one_answer_keeps_open(condition, known, id, next)
    spec answer = is_open(condition, known.with_item_at(next, true), id)
    spec supposed = known.with_item_at(next, answer)
    prove every other: CheckerId {
      other == id or open_mentions(condition, supposed, other) <= 1
    } by {
      answer_opens_nothing(condition, known, next, answer, other)
    }

    open_matters(condition, supposed, id, end - 1)
  }
}

// A pass leaves the best case as it was, and a failure leaves the worst.
proof fn answer_narrows(condition: Condition, known: [Bool?], other: CheckerId, answer: Bool) {
  require other < known.size, known[other] is none

  spec supposed = known.with_item_at(other, answer)
  claim assuming(supposed, answer) == assuming(known, answer)
  claim if is_met(condition, assuming(known, false)) {
    is_met(condition, assuming(supposed, false))
  }

  claim if is_met(condition, assuming(supposed, false)) {
    is_met(condition, assuming(supposed, true))
  }

  claim if is_met(condition, assuming(supposed, true)) { is_met(condition, assuming(known, true)) }
}

proof fn answer_opens_nothing(
  condition: Condition,
  known: [Bool?],
  other: CheckerId,
  answer: Bool,
  id: CheckerId,
) {
  require other < known.size, known[other] is none

  spec supposed = known.with_item_at(other, answer)
  claim open_mentions(condition, supposed, id) <= open_mentions(condition, known, id)

  answer_narrows(condition, known, other, answer)
  if condition is :at_least(_, parts) {
    prove every part in parts {
      open_mentions(part, supposed, id) <= open_mentions(part, known, id)
    } by {
      answer_opens_nothing(part, known, other, answer, id)
    }
  }
}

spec fn has_same_extremes(condition: Condition, one: [Bool?], other: [Bool?]) -> Bool {
  is_met(condition, assuming(one, false)) == is_met(condition, assuming(other, false))
    and is_met(condition, assuming(one, true)) == is_met(condition, assuming(other, true))
}

proof fn closed_answer_changes_nothing(
  condition: Condition,
  known: [Bool?],
  closed: CheckerId,
  answer: Bool,
  id: CheckerId,
) {
  require closed < known.size, known[closed] is none, not is_open(condition, known, closed)

  spec supposed = known.with_item_at(closed, answer)
  claim has_same_extremes(condition, known, supposed)
  claim is_open(condition, supposed, id) == is_open(condition, known, id)

  closed_changes_nothing(
    condition,
    known,
    closed,
    assuming(known, false),
    assuming(supposed, false),
  )
  closed_changes_nothing(condition, known, closed, assuming(known, true), assuming(supposed, true))
  if is_undecided(condition, known) and condition is :at_least(_, parts) {
    prove every part in parts { is_open(part, supposed, id) == is_open(part, known, id) } by {
      closed_answer_changes_nothing(part, known, closed, answer, id)
    }
  }
}

spec fn met_count(parts: [Condition], known: [Bool?], outstanding: Bool) -> Int {
  parts.count(part => is_met(part, assuming(known, outstanding)))
}

// Whichever way `other` goes, it moves the counts by no more than the one part that it's open in.
proof fn only_one_part_changes(
  parts: [Condition],
  known: [Bool?],
  other: CheckerId,
  answer: Bool,
  id: CheckerId,
  at: Int,
) {
  require other < known.size, known[other] is none, 0 <= at < parts.size
  require every index in 0..parts.size { index == at or not is_open(parts[index], known, other) }

  spec supposed = known.with_item_at(other, answer)
  claim every index in 0..parts.size {
    index == at or is_open(parts[index], supposed, id) == is_open(parts[index], known, id)
  }

  claim met_count(parts, supposed, false) - met_count([parts[at]], supposed, false)
    == met_count(parts, known, false) - met_count([parts[at]], known, false)
  claim met_count(parts, supposed, true) - met_count([parts[at]], supposed, true)
    == met_count(parts, known, true) - met_count([parts[at]], known, true)

  prove every index in 0..parts.size {
    if index != at {
      has_same_extremes(parts[index], known, supposed)
        and is_open(parts[index], supposed, id) == is_open(parts[index], known, id)
    }
  } by {
    closed_answer_changes_nothing(parts[index], known, other, answer, id)
  }
}

proof fn undecided_part_leaves_gap(parts: [Condition], known: [Bool?], at: Int) {
  require 0 <= at < parts.size, is_undecided(parts[at], known)

  claim met_count(parts, known, false) < met_count(parts, known, true)

  prove every part in parts {
    not is_met(part, assuming(known, false)) or is_met(part, assuming(known, true))
  } by {
    passes_only_help(part, assuming(known, false), assuming(known, true))
  }
}

proof fn one_answer_keeps_open(
  condition: Condition,
  known: [Bool?],
  id: CheckerId,
  other: CheckerId,
) {
  require other < known.size, known[other] is none, other != id
  require is_open(condition, known, id), open_mentions(condition, known, other) <= 1

  spec passing = known.with_item_at(other, true)
  spec failing = known.with_item_at(other, false)
  claim is_open(condition, passing, id) or is_open(condition, failing, id)

  if not is_open(condition, known, other) {
    closed_answer_changes_nothing(condition, known, other, true, id)
  } else if condition is :at_least(needed, parts)
      and parts.find_where(part => is_open(part, known, other)) is some(at)
      and parts.find_where(part => is_open(part, known, id)) is some(own) {
    prove every index in 0..parts.size { index == at or not is_open(parts[index], known, other) }
    only_one_part_changes(parts, known, other, true, id, at)
    only_one_part_changes(parts, known, other, false, id, at)
    answer_narrows(parts[at], known, other, true)
    answer_narrows(parts[at], known, other, false)
    if own == at {
      // The answer that keeps that part open changes neither count.
      one_answer_keeps_open(parts[at], known, id, other)
      if is_open(parts[at], passing, id) {
        prove is_undecided(condition, passing)
      } else {
        prove is_undecided(condition, failing)
      }
    } else if met_count(parts, known, false) + 1 < needed {
      // One more pass isn't enough.
      prove is_undecided(condition, passing)
      prove is_open(parts[own], passing, id)
    } else {
      // One more pass is enough, and the checker's own part can still give it.
      prove is_open(parts[own], failing, id)
      undecided_part_leaves_gap(parts, failing, own)
      prove is_undecided(condition, failing)
    }
  }
}
