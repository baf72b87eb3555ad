// The questions that several files' rules or claims ask. A query or a mutation gets its answers
// from access.stet and State instead, so that a rule catches a slip in those, and doesn't share it.
import server/private_rows
import server/private_rows { Private }
import server/saved_state { Tx }
import ../model/plan { Plan }
import ../model/record { Record }
import ../roles { Role }
import ../state { State }

pub fn is_breeder(tx: Tx) -> Bool { tx.role == Role.breeder.rank() }

// ## Plots

pub fn is_being_harvested(db: State, trial_id: Str, picking: Int, number: Int) -> Bool {
  db.trials.get(trial_id) is some(found)
    and found.stage is :harvest
    and 1 <= picking <= found.pickings
    and found.plots.has(number)
}

// This repeats State.lost_before on purpose. The mutations go by that, and this checks them.
pub fn was_lost_earlier(db: State, id: Str, picking: Int, number: Int) -> Bool {
  claim result == any earlier in 1..picking { db.has_approved_loss(id, earlier, number) }

  for earlier in 1..picking {
    entry = db.records.get((id, earlier, number))?.latest else continue
    if entry.status is :approved and entry.reading is :lost(_) { return true }
  }

  false
}

// A decision repeats the reading that it's about, which doesn't count as entering it.
pub fn enters_weight(was: Record?, now: Record?) -> Bool {
  entry = now?.latest else return false
  entry.status is :submitted
    or (entry.reading is :weighed(_) and was?.latest.reading != entry.reading)
}

// ## Plans

// Only the rules and claims may call this, as main.stet claims, since it doesn't ask who's looking.
pub fn opened(stored: Private<Plan>?) -> Plan? {
  found = try stored
  found.read(private_rows.read_as(found.owner))
}

pub fn knows_its_seeds(stored: Private<Plan>?) -> Bool {
  opened(stored)?.knows_its_seeds() else true
}

// ## Who has a variety

pub fn has_variety(stored: Private<Plan>?, person_id: Str) -> Bool {
  opened(stored) is some(found) and found.varieties.any(it => it.details.student_id == person_id)
}

pub fn competes_in(db: State, trial_id: Str, person_id: Str) -> Bool {
  db.trials.get(trial_id) is some(found)
    and found.stage is not :closed
    and has_variety(db.plans.get(trial_id), person_id)
}

pub fn has_open_variety(db: State, person_id: Str) -> Bool {
  db.trials.all().keys().any(id => competes_in(db, id, person_id))
}

// Whether someone of this rank has a say in a trial's results.
pub fn judges(rank: Int) -> Bool { rank == Role.assistant.rank() or rank == Role.breeder.rank() }
