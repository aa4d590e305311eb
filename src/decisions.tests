import ./model

const both: Condition = :at_least(2, [:checker(0), :checker(1)])
const either: Condition = :at_least(1, [:checker(0), :checker(1)])

test "one failure settles an all-of, and one pass settles an any-of" {
  expect decide(both, [:fail, none]) == :reject
  expect decide(both, [:pass, none]) is none
  expect decide(either, [none, :pass]) == :accept
  expect decide(either, [none, :fail]) is none
}

test "an unknown goes to a person only if its answer was needed" {
  expect decide(both, [:unknown, :pass]) == :human_review
  expect decide(both, [:unknown, :fail]) == :reject
  expect decide(either, [:unknown, :pass]) == :accept
  expect decide(either, [:unknown, :fail]) == :human_review
}

test "an unknown doesn't end the review while a failure could still reject" {
  expect decide(both, [:unknown, none]) is none
}

test "human review can be settled early too" {
  two_of_three: Condition = :at_least(2, [:checker(0), :checker(1), :checker(2)])
  expect decide(two_of_three, [:unknown, :unknown, none]) == :human_review
}

test "a decision comes just when every future agrees on it" (seed: u32, answers: [Verdict?; 5]) {
  condition = model.random_condition(seed)
  expect decide(condition, answers) == model.early_decision(condition, answers)
}

fn matters_alone(condition: Condition, answers: [Verdict?], id: CheckerId) -> Bool {
  may_matter(condition, answers, Set.of([id])).has(id)
}

test "a checker stops mattering once its part is settled, though the decision isn't" {
  condition: Condition = :at_least(2, [either, :checker(2)])
  expect matters_alone(condition, [:fail, none, none], 1)
  expect matters_alone(condition, [:unknown, none, none], 1)
  expect not matters_alone(condition, [:pass, none, none], 1)
  expect matters_alone(condition, [:pass, none, none], 2)
}

test "a checker that's only mentioned beside one that's enough never matters" {
  condition: Condition = :at_least(1, [:checker(0), both])
  expect not matters_alone(condition, [none, none], 1)
  expect matters_alone(condition, [none, none], 0)
}

// "All of the first n, or else all of those and one more", where the last never matters.
fn with_spare_checker(repeated: Size) -> Condition {
  shared = List.filled_by(repeated, id => Condition.checker(id))
  :at_least(1, [
    :at_least(repeated, shared),
    :at_least(repeated + 1, shared + [Condition.checker(repeated)]),
  ])
}

test "with over 12 repeated checkers, one that doesn't matter may be kept a while longer" {
  var answers = List<Verdict?>.filled(14, none)
  expect not matters_alone(with_spare_checker(12), answers, 12)
  expect matters_alone(with_spare_checker(13), answers, 13)

  answers[0] = :pass
  expect not matters_alone(with_spare_checker(13), answers, 13)
}

test "a checker matters just when some future hangs on it" (seed: u32, answers: [Verdict?; 5]) {
  condition = model.random_condition(seed)
  var outstanding = Set<CheckerId>(), expected = Set<CheckerId>()
  for id, answer in answers {
    if answer is none {
      outstanding.add(id)
      if model.matters(condition, answers, id) { expected.add(id) }
      expect matters_alone(condition, answers, id) == expected.has(id)
    }
  }

  expect may_matter(condition, answers, outstanding) == expected
}
