// The breeder's buttons that move a trial on.
import icons { Icon }
import router
import widgets/dialog
import ../../src/stages

pub view StartButton(trial_id: Text) {
  <button
    class="primary"
    on.click={
      detail = "Field assistants can then enter weights. After the first entry, the varieties and the layout are fixed for good."
      if await dialog.confirm("Start the harvest?", detail: detail, accept: "Start") {
        await Server.stages.start_harvest(trial_id)
        router.push("/trials/{trial_id}")
      }
    }
  >
    <Icon name={icons.weight}/>"Start the harvest"
  </button>
}
