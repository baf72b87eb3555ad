// The field sheet, which shows one picking's plots by number alone. One plot is open beside the
// rows.
import icons { Icon }
import ../../share/plots { place_of }
import ../../src/sheet { Sheet, SheetPlot }
import ../../src/trials { TrialSummary }
import ./picking_bar { NewerPicking, PickingBar }
import ./plot_panel { PlotPanel }
import ./standing { Standing, standing_of }
import ./trial_frame { TrialFrame }
import ./words

// The next plot along the rows that needs weighing, going round to the start if need be.
fn next_to_weigh(all: [SheetPlot], after: Int) -> Int? {
  to_weigh = all
    .filter(it => standing_of(it) is :unweighed | :sent_back and it.number != after)
    .map(it => it.number)
  to_weigh.first_where(it => it > after) else try to_weigh.first()
}

view SheetScreen(
  id: Text,
  edit picking: Int? = none,
  edit plot: Int? = none,
) at "/trials/{id}/sheet" in TrialFrame {
  live summary = await Server.trials.one(id)
  live received = await Server.sheet.plots(id, picking: @picking)

  // It starts on the newest picking. Once that's in the address, not even a reload moves it on.
  task stay {
    run while @picking is none

    @picking = @received.picking.number
  }

  if @summary.stage is :planning {
    <div class="empty">
      <Icon name={icons.sprout}/>
      <p>"The plots' numbers will appear here when the breeder starts the harvest."</p>
    </div>
    return
  }
  <PickingSheet
    key={@received.picking.number}
    summary={@summary}
    received={@received}
    asked_picking={edit @picking}
    asked_plot={edit @plot}
  />
}

// The two `asked` numbers are those in the address. `received` is the sheet of the picking that was
// asked for last, or of the one before until that has come.
view PickingSheet(
  summary: TrialSummary,
  received: Sheet,
  edit asked_picking: Int?,
  edit asked_plot: Int?,
) {
  live all = received.plots
  live shown_picking = received.picking.number

  // These are vars, so that nobody else can swap the picking or the plot under the person's
  // fingers.
  var removals_seen = received.picking.removals
  var suggested_plot = next_to_weigh(@all, 0) else 101
  live shown_plot = @asked_plot else @suggested_plot

  // A picking that's removed and opened again has the same number, but another count of removals.
  live is_removed = @all.is_empty() or @removals_seen != received.picking.removals

  // They may have gone to another plot or picking by the time that it's saved.
  fn move_on(saved_plot: Int) {
    if @asked_picking == @shown_picking and @shown_plot == saved_plot {
      @asked_plot = next_to_weigh(@all, saved_plot) else saved_plot
    }
  }

  // The other picking will suggest its own plot. Until that has come, this one stays open.
  fn go_to_picking(number: Int) {
    @suggested_plot = @shown_plot
    @asked_picking = number
    @asked_plot = none
    if number == @shown_picking { @removals_seen = received.picking.removals }
  }

  <PickingBar
    summary={summary}
    shown_picking={@shown_picking}
    is_removed={@is_removed}
    on.choose={go_to_picking(value)}
  />
  if @is_removed {
    <p class="alert danger" role="alert">
      if received.picking.removals > 0 {
        "Picking {@shown_picking} has been removed, so nothing that you typed for it was saved."
      } else {
        "This trial has no picking {@shown_picking}."
      }
    </p>
    return
  }
  <Reminders
    all={@all}
    may_weigh={summary.may_weigh and summary.stage is :harvest}
    on.open={@asked_plot = value}
  />
  <div class="sheet">
    if @all.first_where(it => it.number == @shown_plot) is some(open_plot) {
      <PlotPanel
        key={open_plot.number}
        summary={summary}
        plot={open_plot}
        on.saved={move_on(value)}
      >
        <NewerPicking
          summary={summary}
          shown_picking={@shown_picking}
          on.choose={go_to_picking(value)}
        />
      </PlotPanel>
    } else {
      <p class="empty">"This trial has no plot {@shown_plot}."</p>
    }
    <div class="stack">
      <Legend all={@all}/>
      <SheetRows all={@all} shown_plot={@shown_plot} on.open={@asked_plot = value}/>
    </div>
  </div>
}

view Reminders(all: List<SheetPlot>, may_weigh: Bool, on.open: Int) {
  live sent_back = all.filter(it => standing_of(it) is :sent_back)

  if may_weigh and not @sent_back.is_empty() {
    <div class="alert danger">
      <div class="row">
        "Sent back for another look:"
        for plot in @sent_back {
          <button class="small" on.click={on.open(plot.number)}>"Open {plot.number}"</button>
        }
      </div>
    </div>
  } else if may_weigh and next_to_weigh(all, 0) is none {
    <p class="alert success">"Every plot has an entry. Thank you!"</p>
  }
}

view Legend(all: List<SheetPlot>) {
  <ul class="legend">
    for standing in Standing.all key standing {
      <li>
        <span class="key is-{standing.name}"></span>
        "{standing.label}: {all.count(it => standing_of(it) == standing)}"
      </li>
    }
  </ul>
}

view SheetRows(all: List<SheetPlot>, shown_plot: Int, on.open: Int) {
  live row_count = place_of(all.last()?.number else 0).0 + 1

  for row in 0..@row_count {
    <div class="sheet-row">
      <h3>"Row {row + 1}"</h3>
      <div>
        for plot in all if place_of(plot.number).0 == row {
          <SheetTile
            plot={plot}
            aria-pressed={plot.number == shown_plot}
            on.click={on.open(plot.number)}
          />
        }
      </div>
    </div>
  }
}

view SheetTile(plot: SheetPlot, ...button) {
  live standing = standing_of(plot)

  <button
    class="plain stake is-{@standing.name}"
    aria-label="Plot {plot.number}, {@standing.label.lower_ascii()}"
    ...
  >
    <strong>"{plot.number}"</strong>
    <span>
      match @standing {
        :submitted => <Icon name={icons.clock}/>
        :sent_back => <Icon name={icons.undo_2}/>
        :approved => <Icon name={icons.check}/>
        else => {}
      }
      match (@standing, plot.latest?.reading) {
        (:lost, _) | (_, some(:lost(_))) => "Lost"
        (_, some(:weighed(grams))) => "{words.grams(grams)}"
        (_, none) => "–"
      }
    </span>
  </button>
}
