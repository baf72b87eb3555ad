// Asks before the harvest starts, with the layout's warnings.
import router
import widgets/dialog
import ../../src/layout
import ../../src/model/plan { Warnings }
import ../../src/stages
import ./layout_warnings { LayoutWarnings }

pub view StartDialog(trial_id: Text, on.close) {
  live laid_out = Server.layout.rows(trial_id)

  action start(shown: Warnings) {
    skip if running

    await Server.stages.start_harvest(trial_id, warned_of: copy shown)
    router.push("/trials/{trial_id}")
  }

  <dialog.Dialog aria-label="Start the harvest?" on.close={on.close()}>
    <div class="stack">
      // The focus starts here, or a long list would open at its end, by the buttons.
      <h2 tabindex="-1" autofocus>"Start the harvest?"</h2>
      <p>
        "Field assistants can then enter weights. After the first entry, the varieties and the layout are fixed for good."
      </p>
      if @laid_out?.warnings is some(found) {
        <LayoutWarnings found={found} is_brief={true}/>
        <div class="row">
          <button class="end" on.click={on.close()}>"Cancel"</button>
          <button class="primary" on.click={start(found)}>"Start"</button>
        </div>
      }
    </div>
  </dialog.Dialog>
}
