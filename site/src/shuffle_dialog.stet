// Asks how to shuffle a layout.
import calls
import widgets/dialog
import ../../src/layout
import ../../src/model/plan { Seed }
import ./frames { Field }

pub view ShuffleDialog(trial_id: Text, variety_count: Int, rows: List<List<Seed>>, on.close) {
  live decision = calls.deciding_on(rows)

  <dialog.Dialog aria-label="Shuffle a layout" on.close={on.close()}>
    <form
      on.submit={
        await Server.layout.reshuffle(trial_id, @decision.seen, Random.below(1 << 50), form)
        on.close()
      }
    >
      <h2>"Shuffle a layout"</h2>
      <p class="muted">
        "This plants your {variety_count.with_noun("variety", "varieties")} in a random order, with the standard at both ends of each row and at steps between."
      </p>
      <Field
        label="Plots of each variety"
        name="repeats"
        type="number"
        value="4"
        required
        autofocus
      />
      <Field label="Rows" name="row_count" type="number" value="4" required/>
      <Field label="Most plots between standards" name="spacing" type="number" value="3" required/>
      if not rows.is_empty() {
        <p class="alert warning">"It replaces the layout that you have now."</p>
      }
      <footer>
        <button type="button" on.click={on.close()}>"Cancel"</button>
        <button class="primary">"Shuffle"</button>
      </footer>
    </form>
  </dialog.Dialog>
}
