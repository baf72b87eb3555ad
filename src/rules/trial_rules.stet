// The rules for a trial's details, stage and pickings.
import server/saved_state { Tx }
import ../../share/plots { max_pickings }
import ../model/trial { Trial }
import ../state { State }
import ./questions { is_breeder, was_lost_earlier }

pub fn only_a_breeder_changes_one(before: State, after: State, edit tx: Tx) {
  holds = after.trials.all_changes(before.trials, (_, _, _) => is_breeder(tx))
  kept = tx.keeps_rule("only a breeder changes a trial", holds)
  proved require kept
}

pub fn stages_come_in_order(before: State, after: State, edit tx: Tx) {
  holds =
    after.trials.all_changes(before.trials, (id, was, now) => is_next_stage(after, id, was, now))
  kept = tx.keeps_rule("stages come in order, and a closed trial never changes", holds)
  proved require kept
}

// A trial moves on one stage at a time, and only goes back while nothing has been entered.
fn is_next_stage(db: State, id: Str, was: Trial?, now: Trial?) -> Bool {
  match (was?.stage, now?.stage) {
    (none, some(:planning)) | (some(:planning), none | some(:planning) | some(:harvest)) => true
    (some(:harvest), some(:planning)) => db.records.count_under(id) == 0
    (some(:harvest), some(:harvest) | some(:closed)) => was?.plots == now?.plots
    else => false
  }
}

pub fn pickings_come_in_order(before: State, after: State, edit tx: Tx) {
  holds = after.trials.all_changes(
    before.trials,
    (id, was, now) => are_next_pickings(after, id, was, now),
  )
  kept = tx.keeps_rule(
    "a picking opens after one with an entry, and only an empty newest one is removed",
    holds,
  )
  proved require kept
}

// Pickings come and go one at a time, in the harvest. Each removal is counted, so that a picking
// that's opened later can't pass for the one that has gone.
pub fn are_next_pickings(db: State, id: Str, was: Trial?, now: Trial?) -> Bool {
  changed = now else return true
  previous = was else return changed.pickings == 1
  newest: Int = previous.pickings
  is_in_harvest = previous.stage is :harvest and changed.stage is :harvest
  has_entry = db.records.count_under((id, newest)) > 0
  is_opening = changed.pickings == newest + 1 and is_in_harvest and has_entry
  is_removal = changed.pickings == newest - 1 and is_in_harvest and not has_entry
  for number in 1..=max_pickings {
    (counted, recounted) = (previous.picking(number).removals, changed.picking(number).removals)
    is_right = if is_removal and number == newest {
      recounted > counted
    } else {
      recounted == counted
    }

    if not is_right { return false }
  }

  changed.pickings == newest or is_opening or is_removal
}

pub fn closing_needs_every_plot_settled(before: State, after: State, edit tx: Tx) {
  holds =
    after.trials.all_changes(before.trials, (id, _, now) => is_open_or_settled(after, id, now))
  kept = tx.keeps_rule("a trial closes only when every plot is settled", holds)
  proved require kept
}

pub fn is_open_or_settled(db: State, id: Str, now: Trial?) -> Bool {
  changed = now else return true
  if changed.stage is not :closed { return true }
  for picking in 1..=Int(changed.pickings) {
    if not changed.plots.all(number => is_settled(db, id, picking, number)) { return false }
  }

  true
}

// This repeats State.is_settled on purpose. stages.close goes by that, and this checks it.
fn is_settled(db: State, id: Str, picking: Int, number: Int) -> Bool {
  db.records.get((id, picking, number))?.latest.status == :approved
    or was_lost_earlier(db, id, picking, number)
}
