// The result of a review, as it's printed.
import ./answers { Answer, verdict_in }
import ./decisions { Decision, Verdict, has_none_spare, settles }
import ./policies { Policy }
import ./reviews { Review }

// A checker with no answer was stopped, or was never needed.
pub data Row { name: Text, answer: Answer?, is_settling: Bool }

pub type Report {
  pub readonly policy: ProofOnly<Policy>,
  pub readonly decision: Decision,
  pub readonly rows: List<Row>,
}
  // There's a row for each of the policy's checkers, and only one that answered can be settling.
  claim @rows.size == @policy.checkers.size
  claim every id, row in @rows { row.name == @policy.checkers[id].name }
  claim every row in @rows { not row.is_settling or row.answer is not none }
  // The verdicts in the settling rows are enough for the decision, and none of them is spare.
  claim settles(@policy.condition, settling_verdicts(@rows), @decision)
  claim has_none_spare(@policy.condition, settling_verdicts(@rows), @decision)

pub spec fn settling_verdicts(rows: [Row]) -> [Verdict?] {
  rows.map(row => if row.is_settling { verdict_in(row.answer) } else { none })
}

// Whether the review is of this policy, and has recorded just these answers.
pub spec fn is_review_of(review: Review, policy: Policy, given: [Answer?]) -> Bool {
  review.condition == policy.condition
    and review.answers.size == policy.checkers.size
    and review.answers.size == given.size
    and every id in 0..given.size { review.answers[id] == verdict_in(given[id]) }
}

pub fn Report.of(policy: Policy, review: Review, given: [Answer?]) -> Report {
  proved require is_review_of(review, policy, given) and not review.is_needed.has(true)

  claim result.policy == policy
  claim result.rows.map(row => row.answer) == given
  claim settles(review.condition, review.answers, result.decision)

  decision = review.decision() else panic("a review that needs no checker has a decision")
  settling = review.settling_answers(decision)
  rows = List.filled_by(given.size, id => Row {
    name: policy.checkers[id].name,
    answer: given[id],
    is_settling: settling[id] is not none,
  })

  Report { policy: proof_only(policy), decision, rows }
}

// The decision is alone on the first line, for scripts.
pub fn Report.text(self) -> Text {
  claim result.starts_with("accept\n") == (@decision is :accept)
  claim result.starts_with("reject\n") == (@decision is :reject)
  claim result.starts_with("human review\n") == (@decision is :human_review)
  claim result.bytes
    == decision_name(@decision).bytes
      + ['\n']
      + listing("settled by", @rows.filter(row => row.is_settling))
      + listing(
        "also answered",
        @rows.filter(row => not row.is_settling and row.answer is not none),
      )
      + listing("not needed", @rows.filter(row => row.answer is none))

  var text = "{decision_name(@decision)}\n"
  text += section("settled by", @rows.filter(row => row.is_settling))
  text += section(
    "also answered",
    @rows.filter(row => not row.is_settling and row.answer is not none),
  )
  text + section("not needed", @rows.filter(row => row.answer is none))
}

table decision_name(decision: Decision) -> Str {
  :accept       => "accept"
  :reject       => "reject"
  :human_review => "human review"
}

// A title and then a line for each row, or nothing if there are no rows.
spec fn listing(title: [u8], rows: [Row]) -> [u8] {
  if rows.is_empty() { return [] }
  width = rows.map(row => row.name.size).max() else 0
  title + ":\n".bytes + rows.flat_map(row => listed(row, width))
}

spec fn listed(row: Row, width: Int) -> [u8] {
  columns = match row.answer {
    none => row.name.bytes
    some(answer) => padded(row.name, width)
      + "  ".bytes
      + if answer.detail.is_empty() {
        answer.verdict.name.bytes
      } else {
        padded(answer.verdict.name, 7) + "  ".bytes + answer.detail.bytes
      }
  }

  "  ".bytes + columns + ['\n']
}

spec fn padded(text: Str, width: Int) -> [u8] {
  text.bytes + repeated_byte(' ', max(width - text.char_count(), 0))
}

fn section(title: Str, rows: [Row]) -> Text {
  claim result.bytes == listing(title, rows)

  width = rows.map(row => row.name.size).max() else return ""
  var text = "{title}:\n"
  for row in rows { text += line(row, width) }
  text
}

fn line(row: Row, width: Size) -> Text {
  claim result.bytes == listed(row, width)

  answer = row.answer else return "  {row.name}\n"
  name = row.name.pad_end(width)
  if answer.detail.is_empty() { return "  {name}  {answer.verdict.name}\n" }
  "  {name}  {answer.verdict.name.pad_end(7)}  {answer.detail}\n"
}
