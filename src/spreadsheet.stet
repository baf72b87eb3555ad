// Every plot of a trial as a spreadsheet, for a breeder's own statistics or a student's report.
import calls
import csv
import server/backend { User }
import ./model/scoring { Outcome, Score }
import ./results { ResultPlot, Results }
import ./state { State }

const headings: List<Text> = [
  "Plot",
  "Variety",
  "Result",
  "Weight (g)",
  "Left standard",
  "Right standard",
  "Standards' average (g)",
  "Gain (g)",
]

export query plots_csv(user: User, db: State, trial_id: Text, up_to: Int? = none) -> Text {
  found = results.of_trial(user, db, trial_id, up_to: up_to)
  if up_to is some(chosen) and chosen != found.up_to {
    fail calls.not_found("This trial has no picking {chosen}.")
  }

  as_csv(found)
}

fn as_csv(found: Results) -> Text {
  // A trial's only picking is already in the column of weights.
  columns = if found.pickings > 1 { found.up_to } else { 0 }
  var sheet = csv.Writer.for_people(',', [:general, :words])
  sheet.write_row(headings + List.filled_by(columns, at => "Picking {at + 1} (g)"))
  for row in found.rows {
    for plot in row {
      sheet.write_row(cells(plot, row) + plot.pickings[..columns].map(weight))
    }
  }

  "\u{feff}{sheet.take_text()}"  // Excel needs this mark to read the text as UTF-8.
}

// What a plot doesn't have is left blank, so that a spreadsheet can't average it in as zero.
fn cells(plot: ResultPlot, row: [ResultPlot]) -> List<Text> {
  known: List<Text> = ["{plot.number}", plot.name, describe(plot.score), weight(plot.outcome)]
  (:scored(found), some(baseline), some(gain)) =
    (plot.score, plot.baseline, plot.gain) else return known + List.filled(4, Text(""))
  (left, right) = (row[found.left.position], row[found.right.position])
  known + ["{left.number}", "{right.number}", "{baseline}", "{gain}"]
}

fn weight(outcome: Outcome) -> Text {
  if outcome is :weighed(grams) { "{grams}" } else { "" }
}

table describe(score: Score) -> Str {
  :scored(_)                    => "scored"
  :standard                     => "standard"
  :lost                         => "lost"
  :no_standard                  => "unscored"
  :pending or :standard_pending => "waiting"
}
