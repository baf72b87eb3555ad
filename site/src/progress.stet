// How much of a harvest is done.
import ../../src/trials { Progress }

pub view ProgressBar(progress: Progress) {
  live total = F64(max(progress.plots, 1))

  <div class="progress">
    <div aria-hidden="true">
      <span class="is-approved" style.width="{100.0 * F64(progress.settled) / @total}%"></span>
      <span class="is-submitted" style.width="{100.0 * F64(progress.waiting) / @total}%"></span>
    </div>
    <small class="muted">
      "{progress.settled} of {progress.plots} plots settled"
      if progress.waiting > 0 { ", {progress.waiting} waiting for approval" }
    </small>
  </div>
}
