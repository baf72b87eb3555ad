// How much of a harvest is done.
import ../../src/trials { Progress }

// `pickings` is how many it adds up.
pub view ProgressBar(progress: Progress, pickings: Int = 1) {
  live total = F64(max(progress.plots, 1))

  <div class="progress">
    <div aria-hidden="true">
      <span class="is-approved" style.width="{100.0 * F64(progress.settled) / @total}%"></span>
      <span class="is-submitted" style.width="{100.0 * F64(progress.waiting) / @total}%"></span>
    </div>
    <small class="muted">
      "{progress.settled} of {progress.plots} "
      if pickings == 1 { "plots settled" } else { "settled over {pickings} pickings" }
      if progress.waiting > 0 { ", {progress.waiting} waiting for approval" }
    </small>
  </div>
}
