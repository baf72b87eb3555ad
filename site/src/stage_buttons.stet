// The breeder's buttons that move a trial on. Each opens a dialog.
import icons { Icon }
import ../../src/trials { TrialSummary }
import ./close_dialog { CloseDialog }
import ./start_dialog { StartDialog }

pub view StartButton(trial_id: Text) {
  var is_asking = false

  <button class="primary" on.click={@is_asking = true}>
    <Icon name={icons.weight}/>"Start the harvest"
  </button>
  if @is_asking {
    <StartDialog trial_id={trial_id} on.close={@is_asking = false}/>
  }
}

pub view CloseButton(summary: TrialSummary) {
  var is_asking = false

  <button
    class.primary={summary.progress.settled == summary.progress.plots}
    on.click={@is_asking = true}
  >
    <Icon name={icons.flag}/>"Close the trial"
  </button>
  if @is_asking {
    <CloseDialog summary={summary} on.close={@is_asking = false}/>
  }
}
