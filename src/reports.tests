import ./policies

fn report_of(condition: Str, given: [Answer?]) -> Report {
  declarations =
    ["ads", "content", "size"].map(name => "checker {name} within 1s fails with 3 runs x\n")
  policy = policies.parse("{declarations.join("")}accept if {condition}")
  var review = Review.new(policy.condition, policy.checkers.size)
  for id, answer in given {
    if answer is some(each) { review.record(id, each.verdict) }
  }

  Report.of(policy, review, given)
}

test "a report lists each checker once, and leaves out empty sections" {
  given: List<Answer?> = [
    none,
    Answer { verdict: :unknown, detail: "slow" },
    Answer { verdict: :pass, detail: "" },
  ]
  expect report_of("all of (content, any of (ads, size))", given).text()
    == "human review\nsettled by:\n  content  unknown  slow\n  size     pass\nnot needed:\n  ads\n"
  expect report_of("any of (ads, content, size)", given).text()
    == "accept\nsettled by:\n  size  pass\nalso answered:\n  content  unknown  slow\nnot needed:\n  ads\n"
}
