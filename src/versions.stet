// How an entry or a decision names the plot that its author saw, so that it changes nothing else.
import ./model/record { Record }
import ./model/trial { Picking }
import ./state { State }

// A plot in a picking, as someone saw it. They pass this back with an entry or a decision, which is
// refused if that picking has been removed, or the plot has had another entry in it since.
pub data Version { picking: Picking, number: Int, revision: Int }

pub spec fn Version.saved_in(self, db: State, trial_id: Str) -> Record? {
  db.records.row((trial_id, @picking.number, @number))
}

// Every record that has changed is of a plot and a picking in `seen`, and was still just as it had
// been seen.
pub spec fn changes_only_as_seen(
  before: State,
  after: State,
  trial_id: Str,
  seen: [Version],
) -> Bool {
  every key: (Text, Int, Int) {
    (id, picking, number) = key
    was = before.records.row(key)
    identical(after.records.row(key), was)
      or (id == trial_id and before.trials.row(id) is some(found) and seen.has(Version {
        picking: found.picking(picking),
        number,
        revision: record.revision(was),
      }))
  }
}
