import ./model

// All of (0, any of (1, 2)).
const nested: Condition = :at_least(2, [:checker(0), :at_least(1, [:checker(1), :checker(2)])])

test "a verdict dismisses the checkers that it makes irrelevant" {
  var review = Review.new(nested, 3)
  review.record(2, :pass)
  expect review.is_needed == [true, false, false]
  expect review.decision() is none

  review.record(0, :pass)
  expect review.decision() == :accept
}

test "a verdict that made no difference isn't among those that settled it" {
  var review = Review.new(nested, 3)
  review.record(1, :pass)
  review.record(0, :fail)
  expect review.settling_answers(:reject) == [:fail, none, none]
}

test "human review is settled by the unknown, and by the passes that ruled out a rejection" {
  var review = Review.new(nested, 3)
  review.record(0, :unknown)
  review.record(1, :fail)
  review.record(2, :pass)
  expect review.settling_answers(:human_review) == [:unknown, none, :pass]
}

test "in any order, a review ends as if it had waited for everyone" (
  seed: u32,
  verdicts: [Verdict; 5],
  picks: [u8; 5],
) {
  condition = model.random_condition(seed)
  var review = Review.new(condition, model.checker_count)
  for pick in picks {
    var needed = List<Size>()
    for id, answer in review.answers {
      expect review.is_needed[id]
        == (answer is none and model.matters(condition, review.answers, id))
      if review.is_needed[id] { needed.push(id) }
    }

    expect needed.is_empty() == (review.decision() is not none)
    if needed.is_empty() { break }
    next = needed[Int(pick) % needed.size]
    review.record(next, verdicts[next])
  }

  decision = model.decision_after_all(condition, verdicts)
  expect review.decision() == decision

  settling = review.settling_answers(decision)
  expect model.early_decision(condition, settling) == decision
  for id, answer in settling {
    var without = copy settling
    without[id] = none
    expect answer is none or model.early_decision(condition, without) is none
  }
}
