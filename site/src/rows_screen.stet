// The rows drawn out, with a bar for each plot's weight, so that the soil's rise and fall shows.
import icons { Icon }
import ../../share/plots { place_of }
import ../../src/model/ranking { Gain }
import ../../src/results { ResultPlot }
import ../../src/spreadsheet
import ../../src/trials
import ./coverage { Coverage }
import ./gain_text { GainText }
import ./scroll_hint { ScrollHint }
import ./trial_frame { TrialFrame }
import ./words
import ./working { Working }

view RowsScreen(
  id: Text,
  edit variety: Int? = none,
  edit plot: Int? = none,
  edit up_to: Int? = none,
) at "/trials/{id}/rows" in TrialFrame {
  live summary = await Server.trials.one(id)
  live found = await Server.results.of_trial(id, up_to: @up_to)
  live heaviest = @found.rows.flat_map(row => row.map(weight_of)).max() else 0
  live longest = @found.rows.map(row => row.size).max() else 1

  action download() {
    skip if running

    covered = if @found.pickings > 1 { " up to picking {@found.up_to}" } else { "" }
    text = await Server.spreadsheet.plots_csv(id, up_to: @found.up_to)
    Files.download(Files.from_bytes("{@summary.details.name}{covered}.csv", "text/csv", text.bytes))
  }

  <Coverage found={@found} is_final={@summary.stage is :closed} on.choose={@up_to = value}/>
  <div class="row">
    <select aria-label="Pick out a variety" class="variety-choice" value={edit @variety}>
      <option value="">"All varieties"</option>
      for contender in @found.ranking.sorted_by(it => it.name) {
        <option value="{contender.id}">{contender.name}</option>
      }
    </select>
    <p class="muted">"Press a plot to see how it was scored."</p>
    <button class="ghost end" on.click={download()}>
      <Icon name={icons.download}/>"Download as CSV"
    </button>
  </div>
  <Legend standard={@found.standard}/>
  <div class="field" style.--longest={@longest}>
    for index, row in @found.rows key index {
      open_plot: read ResultPlot? = row.first_where(it => it.number == @plot)
      <div class="field-row">
        <h3>"Row {index + 1}"</h3>
        <div class="plots">
          for shown in row {
            <PlotBar
              plot={shown}
              heaviest={@heaviest}
              class.faded={
                @variety is some(picked) and shown.seed is :variety(own) and own != picked
              }
              class.compared={is_compared(open_plot, shown)}
              aria-pressed={shown.number == @plot}
              on.click={@plot = if shown.number == @plot { none } else { shown.number }}
            />
          }
        </div>
        <ScrollHint plots={row.size} places={row.size}/>
        if open_plot is some(opened) {
          <Working plot={opened} row={row} standard={@found.standard}/>
        }
      </div>
    }
  </div>
}

fn weight_of(plot: ResultPlot) -> Int {
  if plot.outcome is :weighed(grams) { grams } else { 0 }
}

// Whether `other` is one of the two standards that the open plot is judged against.
fn is_compared(open_plot: read ResultPlot?, other: ResultPlot) -> Bool {
  position = place_of(other.number).1
  open_plot?.score is some(:scored(found))
    and (position == found.left.position or position == found.right.position)
}

view Legend(standard: Str) {
  <ul class="legend">
    <li><span class="key bar-standard"></span>"{standard}, the standard"</li>
    <li><span class="key bar-variety"></span>"New variety"</li>
    <li><span class="key bar-baseline"></span>"Average of the nearest standards"</li>
    <li><span class="key bar-ahead"></span>"Gain"</li>
    <li><span class="key bar-behind"></span>"Shortfall"</li>
    <li><span class="key is-lost"></span>"Lost"</li>
  </ul>
}

view PlotBar(plot: ResultPlot, heaviest: Int, ...button) {
  live weight = Gain.units(100 * weight_of(plot))

  <button
    class="plain plot"
    class.standard={plot.seed is :standard}
    aria-label="Plot {plot.number}, {plot.name}, {caption(plot)}"
    ...
  >
    <span
      class="track"
      class.is-lost={plot.outcome is :lost}
      class.is-pending={plot.outcome is :pending}
    >
      if plot.outcome is :weighed(_) {
        <span
          class={if plot.seed is :standard { "bar-standard" } else { "bar-variety" }}
          style.height="{percent_up(@weight, heaviest)}%"
        ></span>
      }
      if (plot.baseline, plot.gain) is (some(baseline), some(gain)) {
        <span
          class={if gain > 0 { "bar-ahead" } else { "bar-behind" }}
          style.bottom="{percent_up(min(baseline, @weight), heaviest)}%"
          style.height="{percent_up(gain.abs(), heaviest)}%"
        ></span>
        <span class="bar-baseline" style.bottom="{percent_up(baseline, heaviest)}%"></span>
      }
    </span>
    <span class="plot-number">"{plot.number}"</span>
    <span class="caption">
      if plot.gain is some(gain) { <GainText gain={gain}/> } else { "{caption(plot)}" }
    </span>
    <span class="plot-name" data-tip={plot.name}><bdi>{plot.name}</bdi></span>
  </button>
}

fn percent_up(grams: Gain, heaviest: Int) -> F64 {
  (10.0 * F64(grams.units) / F64(max(heaviest, 1))).round() / 10.0
}

fn caption(plot: ResultPlot) -> Text {
  if plot.gain is some(gain) { return words.gain(gain) }
  match (plot.score, plot.outcome) {
    (:standard, :weighed(grams)) => words.grams(grams)
    (:lost, _) => "Lost"
    (:no_standard, _) => "Unscored"
    else => "Waiting"
  }
}
