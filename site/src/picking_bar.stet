// The top of the field sheet: which picking it's in, how far that has got, and the others.
import ../../src/trials { TrialSummary }
import ./progress { ProgressBar }

// A picking that has been removed keeps its name here, until the person chooses another.
pub view PickingBar(summary: TrialSummary, shown_picking: Int, is_removed: Bool, on.choose: Int) {
  <div class="picking-bar">
    <h2>"Picking {shown_picking}"</h2>

    // The trial's own heading has the progress of its only picking.
    if summary.pickings.size == 1 and not is_removed { return }
    if not is_removed and summary.pickings.get(shown_picking - 1) is some(progress) {
      <ProgressBar progress={progress}/>
    }
    <div class="toolbox" role="group" aria-label="Pickings">
      for at, progress in summary.pickings key at {
        to_weigh = progress.plots - progress.settled - progress.waiting
        <button
          class="small"
          aria-pressed={at + 1 == shown_picking and not is_removed}
          on.click={on.choose(at + 1)}
        >
          "Picking {at + 1}"
          if to_weigh > 0 { <small class="muted">" {to_weigh} to weigh"</small> }
        </button>
      }
    </div>
  </div>
}

pub view NewerPicking(summary: TrialSummary, shown_picking: Int, on.choose: Int) {
  live newest = summary.newest.number

  if summary.stage is :harvest and @newest > shown_picking {
    <div class="alert warning newer" role="status">
      <div class="row">
        <span>"Picking {@newest} has opened. You're in picking {shown_picking}."</span>
        <button class="small" on.click={on.choose(@newest)}>"Go to picking {@newest}"</button>
      </div>
    </div>
  }
}
