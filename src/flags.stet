// Puts the flags on a picking's sheet. The rule itself is in model/flagging.stet.
import server/backend { User }
import ../share/plots { place_of }
import ./model/flagging { Picked }
import ./model/plan { Plan, Seed }
import ./roles { Role }
import ./rules/questions
import ./sheet { SheetPlot }
import ./state { State }

// Takes one whole picking. An assistant has no plan until the trial closes: even with no name or
// figures, a flag by variety would show them which plots share one.
pub fn flagged(all: [SheetPlot], planned: Plan?) -> List<SheetPlot> {
  claim adds_flags(all, planned, result)

  picked = all.map(it => Picked { seed: planned?.seed_at(it.number), grams: weight_of(it) })
  flags = flagging.flags_of(picked)
  List.filled_by(all.size, at => SheetPlot { ..all[at], flag: flags[at] })
}

fn weight_of(plot: SheetPlot) -> Int? {
  if plot.lost_in is not none { return none }
  if plot.latest?.reading is some(:weighed(grams)) { grams } else { none }
}

// ## What the queries claim

// All that a picking's flags may depend on: its own weights, and the seeds that the user may know.
spec fn as_picked(db: State, user: User, trial_id: Str, picking: Int, number: Int) -> Picked {
  Picked {
    seed: seed_in(known_plan(db, user, trial_id), number),
    grams: latest_weight(db, trial_id, picking, number),
  }
}

spec fn latest_weight(db: State, trial_id: Str, picking: Int, number: Int) -> Int? {
  is_lost = any earlier in 1..picking { db.has_approved_loss(trial_id, earlier, number) }
  reading = db.records.row((trial_id, picking, number))?.latest.reading
  if not is_lost and reading is some(:weighed(grams)) { grams } else { none }
}

spec fn known_plan(db: State, user: User, trial_id: Str) -> Plan? {
  if user.role != Role.breeder.rank() and db.trials.row(trial_id)?.stage != :closed { return none }
  questions.opened(db.plans.row(trial_id))
}

spec fn seed_in(known: Plan?, number: Int) -> Seed? {
  planned = try known
  (row, position) = place_of(number)
  if planned.has_plot(number) { planned.rows[row][position] } else { none }
}

pub spec fn has_right_flag(db: State, user: User, trial_id: Str, plot: SheetPlot) -> Bool {
  found = db.trials.row(trial_id) else return false
  picked = found.plots.map(number => as_picked(db, user, trial_id, plot.picking, number))
  any at, number in found.plots {
    number == plot.number and flagging.is_right_flag(picked, at, plot.flag)
  }
}

// ## Steps of that proof

pub spec fn lists_picking(db: State, trial_id: Str, picking: Int, all: [SheetPlot]) -> Bool {
  db.trials.row(trial_id) is some(found)
    and all.size == found.plots.size
    and every at, plot in all {
      plot.picking == picking
        and plot.number == found.plots[at]
        and weight_of(plot) == latest_weight(db, trial_id, picking, plot.number)
    }
}

spec fn adds_flags(bare: [SheetPlot], planned: Plan?, all: [SheetPlot]) -> Bool {
  picked = bare.map(it => Picked { seed: seed_in(planned, it.number), grams: weight_of(it) })
  all.size == bare.size and every at, plot in all {
    identical(plot, SheetPlot { ..bare[at], flag: plot.flag })
      and flagging.is_right_flag(picked, at, plot.flag)
  }
}

pub proof fn flags_are_right(
  db: State,
  user: User,
  trial_id: Str,
  picking: Int,
  bare: [SheetPlot],
  planned: Plan?,
  all: [SheetPlot],
) {
  require lists_picking(db, trial_id, picking, bare) and adds_flags(bare, planned, all)
  require planned == known_plan(db, user, trial_id)
  claim every plot in all { has_right_flag(db, user, trial_id, plot) }

  prove db.trials.row(trial_id) is some(found)
    and bare.map(it => Picked { seed: seed_in(planned, it.number), grams: weight_of(it) })
      == found.plots.map(number => as_picked(db, user, trial_id, picking, number))
}
