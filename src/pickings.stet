// Opening another picking of a harvest, and removing one that was opened by mistake.
import calls { Seen }
import server/backend { User }
import ../share/plots { max_pickings }
import ./access
import ./model/trial { Picking, PickingCount }
import ./state { State }

// `seen` is the newest picking, so two breeders who press at once open just one.
export mutation open(user: User, edit db: State, trial_id: Text, seen: Seen<Picking>) {
  claim if succeeds {
    (old db).trials.row(trial_id)?.pickings == seen.value.number
      and db.trials.row(trial_id)?.pickings == seen.value.number + 1
  }

  var saved = access.trial_at(db, user, trial_id, :manage, :harvest)
  seen.check_unchanged(
    saved.picking(saved.pickings),
    message: "Another breeder has just changed the pickings, so none was opened.",
  )
  next = PickingCount.of(Int(saved.pickings) + 1)
    else fail calls.invalid("A trial can have up to {max_pickings} pickings.")
  if not db.has_entry(trial_id, saved.pickings) {
    fail calls.invalid("Picking {saved.pickings} has no entry yet, so another can't be opened.")
  }

  saved.pickings = next
  db.trials.put(trial_id, saved)
}

export mutation remove(user: User, edit db: State, trial_id: Text, seen: Seen<Picking>) {
  claim if succeeds {
    (old db).trials.row(trial_id)?.has_picking(seen.value) == true
      and db.trials.row(trial_id)?.pickings == seen.value.number - 1
  }

  var saved = access.trial_at(db, user, trial_id, :manage, :harvest)
  number = seen.value.number
  seen.check_unchanged(saved.picking(number), message: "Picking {number} was already removed.")
  if number == 1 { fail calls.invalid("Picking 1 can't be removed.") }
  if number != saved.pickings {
    fail calls.invalid("Only the newest picking can be removed.")
  }

  if db.has_entry(trial_id, number) {
    fail calls.invalid("Picking {number} has an entry, so it can't be removed.")
  }

  saved.pickings = number - 1
  saved.removals[number] = seen.value.removals + 1
  db.trials.put(trial_id, saved)
}
