// What a field assistant enters for a plot. It counts for nothing until the breeder approves it.
import calls { Seen }
import server/backend { Tx, User }
import ./access
import ./model/record { Entry, Grams, Loss, Note, Reading }
import ./sheet { Version }
import ./state { State }

export mutation weigh(
  user: User,
  edit db: State,
  edit tx: Tx,
  trial_id: Text,
  seen: Seen<Version>,
  grams: Grams,
  note: Note,
) {
  submit(user, edit db, tx, trial_id, seen, :weighed(grams), note)
}

export mutation report_lost(
  user: User,
  edit db: State,
  edit tx: Tx,
  trial_id: Text,
  seen: Seen<Version>,
  loss: Loss,
  note: Note,
) {
  submit(user, edit db, tx, trial_id, seen, :lost(loss), note)
}

fn submit(
  user: User,
  edit db: State,
  tx: Tx,
  trial_id: Str,
  seen: Seen<Version>,
  reading: Reading,
  note: Note,
) {
  number = seen.value.number
  saved = access.record_to_change(db, user, trial_id, number, :weigh)
  if saved?.latest.status == :approved {
    fail calls.invalid("Plot {number} has been approved. Ask the breeder to reopen it.")
  }

  seen.check_unchanged(Version { number, revision: record.revision(saved) })
  db.add_entry(trial_id, number, Entry {
    reading,
    status: :submitted,
    note,
    author_id: user.id,
    at: tx.now,
  })
}
