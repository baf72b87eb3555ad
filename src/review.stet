// The breeder's decisions about plots. Each is refused if a plot has changed since they saw it.
import calls { Seen }
import server/backend { Tx, User }
import ./access
import ./model/record { Doubt, Entry, Loss, Reading, Status }
import ./sheet { Version }
import ./state { State }

// Approves all of these plots, or none of them.
export mutation approve(
  user: User,
  edit db: State,
  edit tx: Tx,
  trial_id: Text,
  seen: Seen<List<Version>>,
) {
  for number in unchanged_plots(db, user, trial_id, seen) {
    entry = latest_entry(db, user, trial_id, number)
    if entry.status is not :submitted {
      fail calls.invalid("Plot {number} isn't waiting for approval.")
    }

    if entry.author_id == user.id {
      fail calls.forbidden("You entered plot {number} yourself, so you can't approve it.")
    }

    db.add_entry(trial_id, number, decision(tx, entry.reading, :approved))
  }
}

// This also reopens a plot that has been approved.
export mutation send_back(
  user: User,
  edit db: State,
  edit tx: Tx,
  trial_id: Text,
  seen: Seen<Version>,
  doubt: Doubt,
) {
  number = seen.value.number
  entry = latest_entry(db, user, trial_id, number)
  seen.check_unchanged(version_of(db, user, trial_id, number))
  db.add_entry(trial_id, number, decision(tx, entry.reading, :sent_back(doubt)))
}

export mutation mark_lost(
  user: User,
  edit db: State,
  edit tx: Tx,
  trial_id: Text,
  seen: Seen<List<Version>>,
  loss: Loss,
) {
  for number in unchanged_plots(db, user, trial_id, seen) {
    _ = access.record_to_change(db, user, trial_id, number, :manage)
    db.add_entry(trial_id, number, decision(tx, :lost(loss), :approved))
  }
}

fn decision(tx: Tx, reading: Reading, status: Status) -> Entry {
  Entry { reading, status, author_id: tx.user_id, at: tx.now }
}

fn latest_entry(db: State, user: User, trial_id: Str, number: Int) -> Entry {
  access.record_to_change(db, user, trial_id, number, :manage)?.latest
    else fail calls.invalid("Nothing has been entered for plot {number}.")
}

fn version_of(db: State, user: User, trial_id: Str, number: Int) -> Version {
  Version { number, revision: record.revision(access.record(db, user, trial_id, number)) }
}

fn unchanged_plots(db: State, user: User, trial_id: Str, seen: Seen<List<Version>>) -> Set<Int> {
  _ = access.trial_at(db, user, trial_id, :manage, :harvest)
  seen.check_unchanged(seen.value.map(it => version_of(db, user, trial_id, it.number)))
  Set.of(seen.value.map(it => it.number))
}
