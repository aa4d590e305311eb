// The result of a review, as it's printed.
import ./answers { Answer }
import ./decisions { Decision }

// A checker with no answer was stopped, or was never needed.
pub data Row { name: Text, answer: Answer?, is_settling: Bool }
pub data Report { decision: Decision, rows: List<Row> }

// The decision is alone on the first line, for scripts.
pub fn Report.text(self) -> Text {
  var text = "{decision_name(@decision)}\n"
  text += @section("settled by", row => row.is_settling)
  text += @section("also answered", row => not row.is_settling and row.answer is not none)
  text + @section("not needed", row => row.answer is none)
}

table decision_name(decision: Decision) -> Str {
  :accept       => "accept"
  :reject       => "reject"
  :human_review => "human review"
}

fn Report.section(self, title: Str, belongs: fn(Row) -> Bool) -> Text {
  rows = @rows.filter(belongs)
  width = rows.map(row => row.name.size).max() else return ""
  var text = "{title}:\n"
  for row in rows {
    var line = "  {row.name.pad_end(width)}"
    if row.answer is some(answer) {
      line += "  {answer.verdict.name.pad_end(7)}  {answer.detail}"
    }

    text += "{line.trim_end()}\n"
  }

  text
}

test "a report lists each checker once, and leaves out empty sections" {
  size = Row { name: "size", answer: Answer { verdict: :pass, detail: "" }, is_settling: true }
  content = Row {
    name: "content",
    answer: Answer { verdict: :unknown, detail: "slow" },
    is_settling: true,
  }

  expect Report { decision: :human_review, rows: [size, content] }.text()
    == "human review\nsettled by:\n  size     pass\n  content  unknown  slow\n"

  rows = [
    Row { name: "ads", answer: none, is_settling: false },
    Row { ..content, is_settling: false },
    size,
  ]
  expect Report { decision: :accept, rows }.text()
    == "accept\nsettled by:\n  size  pass\nalso answered:\n  content  unknown  slow\nnot needed:\n  ads\n"
}
