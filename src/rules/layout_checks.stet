// The checks that `State.invariants` applies to every saved layout.
import server/private_rows { Private }
import ../model/plan { Plan }
import ../state { State }
import ./questions { opened }

pub fn still_matches(before: State, after: State, id: Str) -> Bool {
  matches_its_plan(after, id) or not matches_its_plan(before, id)
}

// A trial and its plan come and go together. Once the harvest starts, it lists the layout's plots.
pub fn matches_its_plan(db: State, id: Str) -> Bool {
  found = db.trials.get(id) else return db.plans.get(id) is none
  planned = opened(db.plans.get(id)) else return false
  if found.stage is :planning {
    found.plots.is_empty()
  } else {
    found.plots == planned.plot_numbers()
  }
}

pub fn fits(stored: Private<Plan>?) -> Bool { opened(stored)?.fits() else true }
