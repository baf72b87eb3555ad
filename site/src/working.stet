// Shows how one plot got its score, or says why it has none.
import ../../src/model/scoring { Comparison, Outcome }
import ../../src/results { ResultPlot }
import ./gain_text { GainText }
import ./words

pub view Working(plot: ResultPlot, row: List<ResultPlot>, standard: Str) {
  live weight = if plot.pickings.size > 1 { "total" } else { "weight" }

  <div class="card working" role="status">
    <h4>
      "Plot {plot.number}: {plot.name}"
      if plot.outcome is :weighed(grams) { ", {words.grams(grams)}" }
    </h4>
    if plot.pickings.size > 1 { <Pickings plot={plot}/> }
    match plot.score {
      :scored(found) => <Sum plot={plot} found={found} row={row} standard={standard}/>
      :standard => if plot.outcome is :pending {
        <p>
          "This standard has no approved {@weight} yet. The plots that are judged against it are waiting."
        </p>
      } else {
        <p>
          "This is the standard. The plots beside it are judged against it, and it has no score of its own."
        </p>
      }
      :lost => <p>"This plot was lost. It's skipped, and isn't counted as zero."</p>
      :no_standard => <p>
        "This plot is unscored, since its row has no usable {standard} plot on one side of it."
      </p>
      :pending => <p>"This plot has no approved {@weight} yet."</p>
      :standard_pending => <p>
        "This plot will be scored once the nearest {standard} plot on each side has an approved {@weight}."
      </p>
    }
  </div>
}

// A plot that has no total gets what's known of each picking, so that nothing looks like a sum.
view Pickings(plot: ResultPlot) {
  if plot.outcome is :weighed(total) {
    parts = plot.pickings.filter_map(it => if it is :weighed(grams) {
      some(grams.with_commas())
    } else {
      none
    })
    <p>
      "Its total for {words.pickings_up_to(plot.pickings.size)} is {parts.join(" + ")} = {words.grams(total)}."
    </p>
  } else {
    parts =
      List.filled_by(plot.pickings.size, at => "Picking {at + 1}: {described(plot.pickings[at])}.")
    <p>"{parts.join(" ")}"</p>
  }
}

table described(outcome: Outcome) -> Text {
  :weighed(grams) => words.grams(grams)
  :pending        => "waiting"
  :lost           => "lost"
}

view Sum(plot: ResultPlot, found: Comparison, row: List<ResultPlot>, standard: Str) {
  (some(baseline), some(gain), :weighed(own)) = (plot.baseline, plot.gain, plot.outcome) else return
  (left, right) = (row[found.left.position], row[found.right.position])
  skipped = row[found.left.position..found.right.position].filter(
    it => it.seed is :standard and it.outcome is :lost
  )

  <p>
    "The nearest {standard} plots are {left.number} ({words.grams(found.left.grams)}) and {right.number} ({words.grams(found.right.grams)}), which average {words.exact_grams(baseline)}."
    if not skipped.is_empty() {
      " That skips lost {words.plots(skipped.map(it => it.number))}."
    }
  </p>
  <p class="sum">"{words.grams(own)} − {words.exact_grams(baseline)} = " <GainText gain={gain}/></p>
}
