import ./model

const both: Condition = :at_least(2, [:checker(0), :checker(1)])
const either: Condition = :at_least(1, [:checker(0), :checker(1)])

test "one failure settles an all-of, and one pass settles an any-of" {
  expect decide(both, [:fail, none]) == :reject
  expect decide(both, [:pass, none]) is none
  expect decide(either, [none, :pass]) == :accept
  expect decide(either, [none, :fail]) is none
}

test "an unknown goes to a person only if its answer was needed" {
  expect decide(both, [:unknown, :pass]) == :human_review
  expect decide(both, [:unknown, :fail]) == :reject
  expect decide(either, [:unknown, :pass]) == :accept
  expect decide(either, [:unknown, :fail]) == :human_review
}

test "an unknown doesn't end the review while a failure could still reject" {
  expect decide(both, [:unknown, none]) is none
}

test "human review can be settled early too" {
  two_of_three: Condition = :at_least(2, [:checker(0), :checker(1), :checker(2)])
  expect decide(two_of_three, [:unknown, :unknown, none]) == :human_review
}

test "a decision comes just when every future agrees on it" (seed: u32, answers: [Verdict?; 5]) {
  condition = model.random_condition(seed)
  expect decide(condition, answers) == model.early_decision(condition, answers)
}
