// Reads a plan's printed report, for tests that hold a rule to what the user is told.
import ./plan { Plan }
import ./report
import ./review { review }

pub fn report_of(plan: Plan) -> Text { report.text(plan, review(plan)) }

// The lines under a title of the printed report.
pub fn lines_under(title: Str, report: Str) -> List<Text> {
  rest = report.cut_text("\n\n{title}\n").1 else panic("there's no {title}")
  rest.cut_text("\n\n").0.lines().map(line => Text(line.trim())).filter(line => line != "None")
}

// The pairs of numbers in a line under "Take down". There are none if it all comes down.
pub fn printed_stretches(line: Str) -> List<(F64, F64)> {
  (_, some(rest)) = line.cut_text(", ") else panic("a line begins with a name")
  (pairs, some(_)) = rest.cut_text(" ft from ") else return []
  pairs.split_text(" and ").map(pair => {
    (first, last) = pair.cut_text(" to ")
    (first.to_float() else panic("it's a number"), last?.to_float() else panic("it's a number"))
  })
}

// The one line under "Take down".
pub fn gate_line(plan: Plan, passes: Bool = true) -> Text {
  printed = report_of(plan)
  expect printed.starts_with(if passes { "THE PLAN PASSES" } else { "THE PLAN FAILS" })
  [line] = lines_under("Take down", printed) else panic("there isn't just one line")
  line
}

pub fn close_call_lines(plan: Plan) -> List<Text> {
  lines_under("Close calls on the way", report_of(plan))
}

// The one line under "Close calls on the way".
pub fn only_close_call(plan: Plan) -> Text {
  lines = close_call_lines(plan)
  expect lines.size == 1
  lines[0]
}
