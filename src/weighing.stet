// What a field assistant enters for a plot. It counts for nothing until the breeder approves it.
import calls { Seen }
import server/backend { Tx, User }
import ./access
import ./model/flagging
import ./model/record { Entry, Grams, Loss, Note, Reading }
import ./roles { Role }
import ./rules/questions
import ./state { State }
import ./versions { Version, changes_only_as_seen }

export mutation weigh(
  user: User,
  edit db: State,
  edit tx: Tx,
  trial_id: Text,
  seen: Seen<Version>,
  grams: Grams,
  note: Note,
) {
  claim never uses flagging.flags_of
  claim if succeeds { changes_only_as_seen(old db, db, trial_id, [seen.value]) }
  claim if succeeds {
    seen.value.saved_in(db, trial_id)?.latest.reading == :weighed(grams)
  }

  claim succeeds == is_open_to(old db, user, trial_id, seen.value)

  submit(user, edit db, tx, trial_id, seen, :weighed(grams), note)
}

export mutation report_lost(
  user: User,
  edit db: State,
  edit tx: Tx,
  trial_id: Text,
  seen: Seen<Version>,
  loss: Loss,
  note: Note,
) {
  claim never uses flagging.flags_of
  claim if succeeds { changes_only_as_seen(old db, db, trial_id, [seen.value]) }
  claim if succeeds {
    seen.value.saved_in(db, trial_id)?.latest.reading == :lost(loss)
  }

  claim succeeds == is_open_to(old db, user, trial_id, seen.value)

  submit(user, edit db, tx, trial_id, seen, :lost(loss), note)
}

// An assistant can enter any plot of a harvest that they've seen as it is, unless it's approved,
// was lost in an earlier picking, or has had 20 entries in a row.
spec fn is_open_to(db: State, user: User, trial_id: Str, seen: Version) -> Bool {
  saved = seen.saved_in(db, trial_id)
  user.role == Role.assistant.rank()
    and db.trials.row(trial_id) is some(found)
    and found.stage is :harvest
    and found.has_picking(seen.picking)
    and found.plots.has(seen.number)
    and not questions.was_lost_earlier(db, trial_id, seen.picking.number, seen.number)
    and saved?.latest.status != :approved
    and not record.needs_decision(saved)
    and seen.revision == record.revision(saved)
}

fn submit(
  user: User,
  edit db: State,
  tx: Tx,
  trial_id: Str,
  seen: Seen<Version>,
  reading: Reading,
  note: Note,
) {
  (picking, number) = (seen.value.picking, seen.value.number)
  saved = access.record_to_change(db, user, trial_id, picking, number, :weigh)
  if saved?.latest.status == :approved {
    fail calls.invalid("Plot {number} has been approved. Ask the breeder to reopen it.")
  }

  if record.needs_decision(saved) {
    fail calls.invalid(
      "Plot {number} has been corrected too often. Ask the breeder to send it back."
    )
  }

  seen.check_unchanged(Version { picking, number, revision: record.revision(saved) })
  db.add_entry(trial_id, picking.number, number, Entry {
    reading,
    status: :submitted,
    note,
    author_id: user.id,
    at: tx.now,
  })
}
