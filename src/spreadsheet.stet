// Every plot of a trial as a spreadsheet, for a breeder's own statistics or a student's report.
import csv
import server/backend { User }
import ./model/scoring { Score }
import ./results { ResultPlot }
import ./state { State }

const headings: List<Text> = [
  "Plot",
  "Variety",
  "Result",
  "Weight (g)",
  "Left standard",
  "Right standard",
  "Standards' average (g)",
  "Gain (g)",
]

export query plots_csv(user: User, db: State, trial_id: Text) -> Text {
  as_csv(results.of_trial(user, db, trial_id).rows)
}

fn as_csv(rows: [List<ResultPlot>]) -> Text {
  var sheet = csv.Writer.for_people(',', [:general, :words])
  sheet.write_row(headings)
  for row in rows {
    for plot in row { sheet.write_row(cells(plot, row)) }
  }

  "\u{feff}{sheet.take_text()}"  // Excel needs this mark to read the text as UTF-8.
}

// What a plot doesn't have is left blank, so that a spreadsheet can't average it in as zero.
fn cells(plot: ResultPlot, row: [ResultPlot]) -> List<Text> {
  weight = if plot.outcome is :weighed(grams) { "{grams}" } else { "" }
  known: List<Text> = ["{plot.number}", plot.name, describe(plot.score), weight]
  (:scored(found), some(baseline), some(gain)) =
    (plot.score, plot.baseline, plot.gain) else return known + List.filled(4, Text(""))
  (left, right) = (row[found.left.position], row[found.right.position])
  known + ["{left.number}", "{right.number}", "{baseline}", "{gain}"]
}

table describe(score: Score) -> Str {
  :scored(_)                    => "scored"
  :standard                     => "standard"
  :lost                         => "lost"
  :no_standard                  => "unscored"
  :pending or :standard_pending => "waiting"
}
