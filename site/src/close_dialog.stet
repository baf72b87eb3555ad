// Asks before a trial closes. It shows what's left to settle, and then who will have no score.
import router
import widgets/dialog
import ../../src/results { Contender }
import ../../src/sheet { SheetPlot }
import ../../src/stages
import ../../src/trials { TrialSummary }
import ./decisions { MarkLostButton }
import ./picking_buttons { may_remove_newest }
import ./standing { Standing, standing_of }
import ./words

pub view CloseDialog(summary: TrialSummary, on.close) {
  live unsettled = Server.sheet.unsettled(summary.id)
  live final = Server.results.of_trial(summary.id, up_to: summary.newest.number)
  live unscored = @final?.ranking.filter(it => it.middle is none)

  action close(named: List<Contender>) {
    skip if running

    await Server.stages.close(summary.id, warned_of: named.map(it => it.id))
    router.push("/trials/{summary.id}")
  }

  <dialog.Dialog aria-label="Close the trial" on.close={on.close()}>
    <div class="stack">
      if (@unsettled, @unscored) is (some(all), some(named)) {
        is_settled = all.is_empty()
        if is_settled {
          <h2>"Close the trial?"</h2>
          <p>
            "The ranking becomes final, and the assistants see what grew where. A closed trial can't be changed or reopened."
          </p>
          <NoScoreWarning varieties={named}/>
        } else {
          <WhatIsLeft summary={summary} all={all}/>
        }
        <div class="row">
          <button class="end" on.click={on.close()}>"Not yet"</button>
          <button class="primary" disabled={not is_settled} on.click={close(named)}>
            "Close for good"
          </button>
        </div>
      }
    </div>
  </dialog.Dialog>
}

view NoScoreWarning(varieties: List<Contender>) {
  if varieties.is_empty() { return }
  <div class="alert warning warnings">
    <p>
      if varieties.size == 1 { "This variety" } else { "These varieties" }
      " will have no final score:"
    </p>
    <ul>
      for variety in varieties { <li>{variety.name}</li> }
    </ul>
  </div>
}

// What has to be settled before the trial can close, picking by picking.
view WhatIsLeft(summary: TrialSummary, all: List<SheetPlot>) {
  <h2>"Some plots aren't settled"</h2>
  <p>"Every plot needs an approved weight in each picking, or to be marked lost."</p>
  for picking in 1..=summary.newest.number {
    plots = all.filter(it => it.picking == picking)
    if plots.is_empty() { continue }
    <h3>"Picking {picking}"</h3>
    <LeftInPicking
      trial_id={summary.id}
      all={plots}
      may_remove={picking == summary.newest.number and may_remove_newest(summary)}
    />
  }
}

view LeftInPicking(trial_id: Text, all: List<SheetPlot>, may_remove: Bool) {
  if all.any(it => standing_of(it) is :unweighed) {
    <div class="alert warning warnings">
      <p>
        "Plots that are marked lost are left out of the final ranking, earlier weights and all. A plot with nothing to pick needs an approved 0 g instead."
      </p>
      if may_remove {
        <p>"If this picking won't take place, remove it from the More menu."</p>
      }
    </div>
  }
  <ul class="list">
    for standing in [Standing.submitted, Standing.sent_back, Standing.unweighed] key standing {
      versions = all.filter(it => standing_of(it) == standing).map(it => it.version)
      if versions.is_empty() { continue }
      <li>
        <div>{standing.label} <small>"{words.plots(versions.map(it => it.number))}"</small></div>
        if standing is :unweighed {
          <MarkLostButton trial_id={trial_id} versions={versions} label="Mark these lost"/>
        }
      </li>
    }
  </ul>
}
