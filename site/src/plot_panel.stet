// One plot of the field sheet: what can be done with it, and what's been done so far.
import calls
import widgets/relative_time { RelativeTime }
import widgets/toasts
import ../../src/model/record { Grams, Loss, Note }
import ../../src/sheet { SheetPlot, ShownEntry }
import ../../src/trials { TrialSummary }
import ../../src/weighing
import ./address { Address }
import ./decisions { Decisions, MarkLostButton }
import ./flag_badge { FlagBadge }
import ./frames { Field }
import ./loss_field { LossField }
import ./standing { standing_of }
import ./words

// `on.saved` gives the plot's number, since another plot may be open by the time that it's saved.
// `children` go under the heading, where they're in sight while a phone's keyboard is up.
pub view PlotPanel(summary: TrialSummary, plot: SheetPlot, children: view(), on.saved: Int) {
  live entries = Server.sheet.history(summary.id, plot.picking, plot.number)
  live may_change = summary.stage is :harvest and plot.lost_in is none
  live is_open_to_entry = @may_change and summary.may_weigh and plot.latest?.status != :approved

  <div class="card stack plot-panel">
    <div class="row">
      <h2 tabindex="-1" autofocus={not @is_open_to_entry}>"Plot {plot.number}"</h2>
      <span class="badge primary">"Picking {plot.picking}"</span>
      <FlagBadge plot={plot}/>
    </div>
    children()
    if plot.lost_in is some(picking) {
      <p class="alert">
        <span>
          <a href="/trials/{summary.id}/sheet?picking={picking}&plot={plot.number}">
            "Lost in picking {picking}"
          </a>
          ", so it needs nothing here."
          if plot.latest is not none { " What was entered counts only if that loss is reopened." }
        </span>
      </p>
    } else if plot.latest is some(entry) {
      <Verdict entry={entry}/>
    } else if not summary.may_weigh {
      <p class="muted">"Nothing has been entered yet."</p>
    }
    if @is_open_to_entry {
      <EntryForm trial_id={summary.id} plot={plot} on.saved={on.saved(value)}/>
    }
    if @may_change and summary.may_manage {
      <div class="row">
        <Decisions trial_id={summary.id} plot={plot}/>
        if standing_of(plot) is not :lost {
          <MarkLostButton trial_id={summary.id} versions={[plot.version]} label="Mark lost"/>
        }
      </div>
    }
    if @entries is some(found) and not found.is_empty() {
      <ol class="history" aria-label="History">
        for i, entry in found key i {
          <HistoryLine entry={entry} shows_address={summary.may_review}/>
        }
      </ol>
    }
  </div>
}

view Verdict(entry: ShownEntry) {
  live reading = words.reading(entry.reading)

  match entry.status {
    :submitted => <p class="alert warning">"{@reading}, waiting for approval."</p>
    :approved => <p class="alert success">"{@reading}, approved."</p>
    :sent_back(doubt) => <p class="alert danger">"{@reading}, sent back. {words.doubt(doubt)}."</p>
  }
}

view HistoryLine(entry: ShownEntry, shows_address: Bool) {
  <li>
    <p>"{entry.author} {words.deed(entry)}"</p>
    if shows_address { <Address person_id={entry.author_id}/> }
    if not entry.note.is_blank() { <q>{entry.note}</q> }
    <small class="muted"><RelativeTime at={entry.at} is_past={true}/></small>
  </li>
}

view EntryForm(trial_id: Text, plot: SheetPlot, on.saved: Int) {
  live decision = calls.deciding_on(plot.version)

  // The page puts unsaved typing back into the form that has the same key.
  live form_key = "{plot.picking}.{plot.version.picking.removals}.{plot.number}"
  var is_lost = false
  var typed = ""

  fn weigh(grams: Grams, note: Note) {
    await Server.weighing.weigh(trial_id, @decision.seen, grams, note)
    toasts.show(
      "Saved {words.grams(grams)} for plot {plot.number} in picking {plot.picking}.",
      kind: :success,
    )
  }

  fn report_lost(loss: Loss, note: Note) {
    await Server.weighing.report_lost(trial_id, @decision.seen, loss, note)
    toasts.show("Reported plot {plot.number} as lost in picking {plot.picking}.", kind: :success)
  }

  // The weight's field goes, and comes back empty.
  fn choose_lost() {
    @is_lost = true
    @typed = ""
  }

  // The last plot has none to go on to, so each form resets itself before it calls this.
  fn go_on() {
    @typed = ""
    await on.saved(plot.number)
  }

  <div class="segmented" role="group" aria-label="What happened">
    <button aria-pressed={not @is_lost} on.click={@is_lost = false}>"Harvested"</button>
    <button aria-pressed={@is_lost} on.click={choose_lost()}>"Plot was lost"</button>
  </div>
  if @is_lost {
    <form
      key={@form_key}
      on.submit={
        await report_lost(form)
        form.reset()
        await go_on()
      }
    >
      <LossField/>
      <small class="muted">
        "This loses the plot for every later picking too. If nothing is ripe, enter 0 g instead."
      </small>
      <Field label="Note" name="note" placeholder="Optional" autocomplete="off"/>
      <button class="primary">"Report as lost"</button>
    </form>
  } else {
    <form
      key={@form_key}
      on.submit={
        await weigh(form)
        form.reset()
        await go_on()
      }
    >
      <Field
        label="Weight in grams"
        name="grams"
        class="scale"
        inputmode="numeric"
        autocomplete="off"
        required
        autofocus
        on.input={@typed = value}
      />
      if @typed.trim().to_int() == 0 {
        <p class="alert warning">
          "0 g counts as a real result. It's right if nothing was ripe. If the crop was destroyed, choose “Plot was lost”."
        </p>
      }
      <Field label="Note" name="note" placeholder="Optional" autocomplete="off"/>
      <button class="primary">"Save and go on"</button>
    </form>
  }
}
