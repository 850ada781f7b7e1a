// Reads a plan's printed report, for tests that hold a rule to what the user is told.
import ./plan { Plan }
import ./report
import ./review { review }

pub fn report_of(plan: Plan) -> Text { report.text(plan, review(plan)) }

// The lines under a title of the printed report.
pub fn lines_under(title: Str, report: Str) -> List<Text> {
  rest = report.cut_text("\n\n{title}\n").1 else panic("there's no {title}")
  rest.cut_text("\n\n").0.lines().map(line => Text(line.trim())).filter(line => line != "None")
}

// The pairs of numbers in a line under "Take down". There are none if it all comes down.
pub fn printed_stretches(line: Str) -> List<(F64, F64)> {
  (_, some(rest)) = line.cut_text(", ") else panic("a line begins with a name")
  (pairs, some(_)) = rest.cut_text(" ft from ") else return []
  pairs.split_text(" and ").map(pair => {
    (first, last) = pair.cut_text(" to ")
    (first.to_float() else panic("it's a number"), last?.to_float() else panic("it's a number"))
  })
}
