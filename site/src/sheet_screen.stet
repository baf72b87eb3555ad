// The field sheet, which shows plots by number alone. One plot is open beside the rows.
import icons { Icon }
import ../../share/plots { place_of }
import ../../src/sheet { SheetPlot }
import ../../src/trials
import ./plot_panel { PlotPanel }
import ./standing { Standing, standing_of }
import ./trial_frame { TrialFrame }
import ./words

// The next plot along the rows that needs weighing, going round to the start if need be.
fn next_to_weigh(all: [SheetPlot], after: Int) -> Int? {
  to_weigh = all
    .filter(it => standing_of(it) is :unweighed | :sent_back and it.number != after)
    .map(it => it.number)
  to_weigh.first_where(it => it > after) else try to_weigh.first()
}

view SheetScreen(id: Text, edit plot: Int? = none) at "/trials/{id}/sheet" in TrialFrame {
  live summary = await Server.trials.one(id)
  live shown = await Server.sheet.plots(id)
  live all = @shown.plots

  // This is a var, so that someone else's entry can't swap the plot under the person's fingers.
  var suggested = next_to_weigh(@all, 0) else 101
  live open_number = @plot else @suggested

  fn move_on(saved: Int) {
    if @open_number == saved { @plot = next_to_weigh(@all, saved) else saved }
  }

  if @all.is_empty() {
    <div class="empty">
      <Icon name={icons.sprout}/>
      <p>"The plots' numbers will appear here when the breeder starts the harvest."</p>
    </div>
    return
  }
  <Reminders
    all={@all}
    may_weigh={@summary.may_weigh and @summary.stage is :harvest}
    on.open={@plot = value}
  />
  <div class="sheet">
    if @all.first_where(it => it.number == @open_number) is some(open_plot) {
      <PlotPanel
        key={open_plot.number}
        summary={@summary}
        plot={open_plot}
        on.saved={move_on(value)}
      />
    } else {
      <p class="empty">"This trial has no plot {@open_number}."</p>
    }
    <div class="stack">
      <Legend all={@all}/>
      <SheetRows all={@all} open_number={@open_number} on.open={@plot = value}/>
    </div>
  </div>
}

view Reminders(all: List<SheetPlot>, may_weigh: Bool, on.open: Int) {
  live sent_back = all.filter(it => standing_of(it) is :sent_back)

  if may_weigh and not @sent_back.is_empty() {
    <div class="alert danger">
      <div class="row">
        "Sent back for another look:"
        for plot in @sent_back {
          <button class="small" on.click={on.open(plot.number)}>"Open {plot.number}"</button>
        }
      </div>
    </div>
  } else if may_weigh and next_to_weigh(all, 0) is none {
    <p class="alert success">"Every plot has an entry. Thank you!"</p>
  }
}

view Legend(all: List<SheetPlot>) {
  <ul class="legend">
    for standing in Standing.all key standing {
      <li>
        <span class="key is-{standing.name}"></span>
        "{standing.label}: {all.count(it => standing_of(it) == standing)}"
      </li>
    }
  </ul>
}

view SheetRows(all: List<SheetPlot>, open_number: Int, on.open: Int) {
  live row_count = place_of(all.last()?.number else 0).0 + 1

  for row in 0..@row_count {
    <div class="sheet-row">
      <h3>"Row {row + 1}"</h3>
      <div>
        for plot in all if place_of(plot.number).0 == row {
          <SheetTile
            plot={plot}
            aria-pressed={plot.number == open_number}
            on.click={on.open(plot.number)}
          />
        }
      </div>
    </div>
  }
}

view SheetTile(plot: SheetPlot, ...button) {
  live standing = standing_of(plot)

  <button
    class="plain stake is-{@standing.name}"
    aria-label="Plot {plot.number}, {@standing.label.lower_ascii()}"
    ...
  >
    <strong>"{plot.number}"</strong>
    <span>
      match @standing {
        :submitted => <Icon name={icons.clock}/>
        :sent_back => <Icon name={icons.undo_2}/>
        :approved => <Icon name={icons.check}/>
        else => {}
      }
      match plot.latest?.reading {
        some(:weighed(grams)) => "{words.grams(grams)}"
        some(:lost(_)) => "Lost"
        none => "–"
      }
    </span>
  </button>
}
