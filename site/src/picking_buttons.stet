// The breeder's buttons that open and remove a picking.
import calls { Seen }
import icons { Icon }
import widgets/dialog
import widgets/menus
import widgets/toasts
import ../../share/plots { max_pickings }
import ../../src/pickings
import ../../src/trials { TrialSummary }

pub view OpenPickingButton(summary: TrialSummary) {
  action open() {
    skip if running

    // allow(unchecked-edit): This is the newest picking as it was when they were asked.
    (seen, next) = (Seen.of(summary.newest), summary.newest.number + 1)
    detail = "Every plot that isn't lost will need a weight in it. Earlier pickings stay open. It can be removed until its first entry."
    if await dialog.confirm("Open picking {next}?", detail: detail, accept: "Open") {
      await Server.pickings.open(summary.id, seen)
      toasts.show("Opened picking {next}.", kind: :success)
    }
  }

  if summary.newest_has_entry and summary.newest.number < max_pickings {
    <button on.click={open()}>
      <Icon name={icons.plus}/>"Open picking {summary.newest.number + 1}"
    </button>
  }
}

pub fn may_remove_newest(summary: TrialSummary) -> Bool {
  summary.newest.number > 1 and not summary.newest_has_entry
}

pub view RemovePickingItem(summary: TrialSummary) {
  action remove() {
    skip if running

    // allow(unchecked-edit): This is the newest picking as it was when they were asked.
    (seen, number) = (Seen.of(summary.newest), summary.newest.number)
    detail = "It has no entry. Whatever an assistant is typing for it won't be saved."
    if await dialog.confirm(
      "Remove picking {number}?",
      detail: detail,
      accept: "Remove",
      is_destructive: true,
    ) {
      await Server.pickings.remove(summary.id, seen)
      toasts.show("Removed picking {number}.", kind: :success)
    }
  }

  if may_remove_newest(summary) {
    <menus.MenuItem on.click={remove()}>"Remove picking {summary.newest.number}"</menus.MenuItem>
  }
}
