// Works out a picking's flags from what its reader may know. The rule itself is in
// model/flagging.stet.
import server/backend { User }
import ../share/plots { place_of }
import ./access { PlotRecord }
import ./model/flagging { Flag, Picked }
import ./model/plan { Plan, Seed }
import ./roles { Role }
import ./rules/questions
import ./state { State }

// Takes one whole picking, and returns each plot's flag. An assistant has no plan until the trial
// closes: even with no name or figures, a flag by variety would show them which plots share one.
pub fn of_picking(plots: [PlotRecord], planned: Plan?) -> List<Flag?> {
  claim follow_the_rule(plots, planned, result)

  picked = plots.map(it => Picked { seed: planned?.seed_at(it.number), grams: weight_of(it) })
  flagging.flags_of(picked)
}

fn weight_of(plot: PlotRecord) -> Int? {
  if plot.lost_in is not none { return none }
  if plot.saved?.latest.reading is some(:weighed(grams)) { grams } else { none }
}

// ## What the sheet's queries claim

pub spec fn is_right(
  db: State,
  user: User,
  trial_id: Str,
  picking: Int,
  number: Int,
  flag: Flag?,
) -> Bool {
  found = db.trials.row(trial_id) else return false
  picked = found.plots.map(it => as_picked(db, user, trial_id, picking, it))
  any at, listed in found.plots {
    listed == number and flagging.is_right_flag(picked, at, flag)
  }
}

// All that a picking's flags may depend on: its own weights, and the seeds that the user may know.
spec fn as_picked(db: State, user: User, trial_id: Str, picking: Int, number: Int) -> Picked {
  Picked {
    seed: seed_in(known_plan(db, user, trial_id), number),
    grams: latest_weight(db, trial_id, picking, number),
  }
}

spec fn latest_weight(db: State, trial_id: Str, picking: Int, number: Int) -> Int? {
  is_lost = any earlier in 1..picking { db.has_approved_loss(trial_id, earlier, number) }
  reading = db.records.row((trial_id, picking, number))?.latest.reading
  if not is_lost and reading is some(:weighed(grams)) { grams } else { none }
}

pub spec fn known_plan(db: State, user: User, trial_id: Str) -> Plan? {
  if user.role != Role.breeder.rank() and db.trials.row(trial_id)?.stage != :closed { return none }
  questions.opened(db.plans.row(trial_id))
}

spec fn seed_in(known: Plan?, number: Int) -> Seed? {
  planned = try known
  (row, position) = place_of(number)
  if planned.has_plot(number) { planned.rows[row][position] } else { none }
}

// ## Steps of that proof

spec fn is_whole_picking(db: State, trial_id: Str, picking: Int, plots: [PlotRecord]) -> Bool {
  db.trials.row(trial_id) is some(found)
    and plots.size == found.plots.size
    and every at, plot in plots {
      plot.number == found.plots[at]
        and weight_of(plot) == latest_weight(db, trial_id, picking, plot.number)
    }
}

spec fn follow_the_rule(plots: [PlotRecord], planned: Plan?, raised: [Flag?]) -> Bool {
  picked = plots.map(it => Picked { seed: seed_in(planned, it.number), grams: weight_of(it) })
  raised.size == plots.size
    and every at, flag in raised { flagging.is_right_flag(picked, at, flag) }
}

pub proof fn are_right(
  db: State,
  user: User,
  trial_id: Str,
  picking: Int,
  plots: [PlotRecord],
  raised: [Flag?],
) {
  require plots.is_empty() or is_whole_picking(db, trial_id, picking, plots)
  require follow_the_rule(plots, known_plan(db, user, trial_id), raised)
  claim every at, flag in raised {
    is_right(db, user, trial_id, picking, plots[at].number, flag)
  }

  spec known = known_plan(db, user, trial_id)
  prove plots.is_empty()
    or (db.trials.row(trial_id) is some(found)
      and plots.map(it => Picked { seed: seed_in(known, it.number), grams: weight_of(it) })
        == found.plots.map(number => as_picked(db, user, trial_id, picking, number)))
}
