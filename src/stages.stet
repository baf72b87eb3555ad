// Moving a trial from one stage to another.
import calls
import server/backend { User }
import ./access
import ./model/flagging
import ./model/plan { Warnings }
import ./results
import ./state { State }

// This fixes the plan, and gives the assistants the plots' numbers. The page passes the warnings
// that it showed, so that none goes unseen.
export mutation start_harvest(user: User, edit db: State, id: Text, warned_of: Warnings? = none) {
  var saved = access.trial_at(db, user, id, :manage, :planning)
  planned = access.plan(db, user, id)
  if not planned.has_plot_to_score() {
    fail calls.invalid("Plant at least one new variety between two standards first.")
  }

  if warned_of is some(shown) and not shown.covers(planned.warnings()) {
    fail calls.invalid("The harvest wasn't started, because the layout has a new warning.")
  }

  saved.stage = :harvest
  saved.plots = planned.plot_numbers()
  db.trials.put(id, saved)
}

export mutation back_to_planning(user: User, edit db: State, id: Text) {
  var saved = access.trial_at(db, user, id, :manage, :harvest)
  if db.records.count_under(id) > 0 {
    fail calls.invalid("Entries have been made, so the plan can't be changed any more.")
  }

  saved.stage = :planning
  saved.plots = []
  db.trials.put(id, saved)
}

// This can't be undone, since the assistants then see what grew where. The page passes the ids of
// the varieties that it showed as having no final score, so that no other ends that way unseen.
export mutation close(user: User, edit db: State, id: Text, warned_of: List<Int>? = none) {
  claim never uses flagging.flags_of

  var saved = access.trial_at(db, user, id, :manage, :harvest)
  for picking in 1..=Int(saved.pickings) {
    if saved.plots.first_where(it => not db.is_settled(id, picking, it)) is some(number) {
      fail calls.invalid(
        "Plot {number} still needs an approved weight in picking {picking}, or to be marked lost."
      )
    }
  }

  if warned_of is some(named) {
    ranking = results.of_trial(user, db, id, up_to: saved.pickings).ranking
    if ranking.first_where(it => it.middle is none and not named.has(it.id)) is some(unseen) {
      fail calls.invalid("The trial wasn't closed, because {unseen.name} has just lost its score.")
    }
  }

  saved.stage = :closed
  db.trials.put(id, saved)
}
