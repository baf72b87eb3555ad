// What follows from the rules, in the words that README.md uses. Nothing calls these proofs.
import ../../share/plots { max_pickings, plot_number }
import ../model/record { Record }
import ../model/trial { Picking, Trial }
import ../state { State }
import ./layout_checks { matches_its_plan }
import ./questions { opened }
import ./record_rules { adds_one_entry }
import ./trial_rules { are_next_pickings, is_open_or_settled }

// The rule about closing reads the trial's list of numbers. This says what that means in the field.
pub proof fn closing_leaves_no_plot_out(db: State, id: Str) {
  require db.trials.row(id)?.stage == :closed
  require is_open_or_settled(db, id, db.trials.row(id)) and matches_its_plan(db, id)
  claim opened(db.plans.row(id)) is some(planned) and every row, seeds in planned.rows {
    every at in 0..seeds.size {
      every picking in 1..=Int(db.trials.row(id)?.pickings else 0) {
        db.records.row((id, picking, plot_number(row, at)))?.latest.status == :approved
          or any earlier in 1..picking { db.has_approved_loss(id, earlier, plot_number(row, at)) }
      }
    }
  }
}

// So a plot that has the revision that someone saw has had no entry since, and still has that one.
pub proof fn each_change_is_a_new_revision(was: Record?, now: Record?, user_id: Str, time: Moment) {
  require adds_one_entry(was, now, user_id, time)
  claim record.revision(now) == record.revision(was) + 1
}

spec fn is_gone(seen: Picking, found: Trial) -> Bool {
  found.picking(seen.number).removals > seen.removals
}

// So what was meant for a picking that has been removed can never land in a later one.
pub proof fn a_removed_picking_never_returns(
  db: State,
  id: Str,
  was: Trial,
  now: Trial,
  seen: Picking,
) {
  require are_next_pickings(db, id, was, now) and 1 <= seen.number <= max_pickings
  claim if was.has_picking(seen) { now.has_picking(seen) or is_gone(seen, now) }
  claim if is_gone(seen, was) { is_gone(seen, now) }
  claim if is_gone(seen, now) { not now.has_picking(seen) }
}
