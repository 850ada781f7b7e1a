// Reads a plan's printed report, for tests that hold a rule to what the user is told.
import ./plan { Plan }
import ./report
import ./review { review }

pub fn report_of(plan: Plan) -> Text { report.text(plan, review(plan)) }

// The lines under a title of the printed report.
pub fn lines_under(title: Str, report: Str) -> List<Text> {
  rest = report.cut_text("\n\n{title}\n").1 else panic("there's no {title}")
  rest.cut_text("\n\n").0.lines().map(line => Text(line.trim())).filter(line => line != "None")
}
