// The breeder's buttons for a plot, which the review and the field sheet share.
import calls
import icons { Icon }
import widgets/dialog
import widgets/menus
import ../../src/model/record { Doubt }
import ../../src/review
import ../../src/sheet { SheetPlot }
import ../../src/versions { Version }
import ./loss_field { LossField }
import ./words

// A list that may have the plot more than once sets `names_picking`.
pub view Decisions(trial_id: Text, plot: SheetPlot, names_picking: Bool = false) {
  live name = "plot {plot.number}{if names_picking { " in picking {plot.picking}" } else { "" }}"
  live status = plot.latest?.status
  live as_list = calls.deciding_on(List.filled(1, plot.version))
  live decision = calls.deciding_on(plot.version)
  live verb = if @status == :approved { "Reopen" } else { "Send back" }

  if @status == :submitted {
    <button
      class="small"
      aria-label="Approve {@name}"
      on.click={await Server.review.approve(trial_id, @as_list.seen)}
    >
      <Icon name={icons.check}/>"Approve"
    </button>
  }
  if @status is some(:submitted | :approved) {
    <menus.Menu class="ghost small" aria-label="{@verb} {@name}">
      view label() { {@verb} <Icon name={icons.chevron_down}/> }
      for doubt in Doubt.all key doubt {
        <menus.MenuItem on.click={await Server.review.send_back(trial_id, @decision.seen, doubt)}>
          {words.doubt(doubt)}
        </menus.MenuItem>
      }
    </menus.Menu>
  }
}

pub view MarkLostButton(trial_id: Text, versions: List<Version>, label: Str) {
  live decision = calls.deciding_on(versions)
  var is_asking = false

  <button class="ghost small" on.click={@is_asking = true}><Icon name={icons.ban}/>{label}</button>
  if @is_asking {
    <dialog.Dialog aria-label={label} on.close={@is_asking = false}>
      <form
        on.submit={
          await Server.review.mark_lost(trial_id, @decision.seen, form)
          @is_asking = false
        }
      >
        <h2>"Mark {words.plots(versions.map(it => it.number))} as lost?"</h2>
        <p class="muted">
          if versions.first() is some(first) { "This is from picking {first.picking.number} on. " }
          "A lost plot is left out of those scores, and isn't counted as zero. You can reopen it until the trial closes."
        </p>
        <LossField/>
        <footer>
          <button type="button" on.click={@is_asking = false}>"Cancel"</button>
          <button class="primary">"Mark as lost"</button>
        </footer>
      </form>
    </dialog.Dialog>
  }
}
