// The breeder's decisions about plots. Each is refused if a plot has changed since they saw it.
import calls { Seen }
import server/backend { Tx, User }
import ./access
import ./model/record { Doubt, Entry, Loss, Reading, Status }
import ./model/scoring
import ./sheet { Version, changes_only_as_seen }
import ./state { State }

// Approves all of these plots, or none of them.
export mutation approve(
  user: User,
  edit db: State,
  edit tx: Tx,
  trial_id: Text,
  seen: Seen<List<Version>>,
) {
  claim if succeeds { changes_only_as_seen(old db, db, trial_id, seen.value) }
  claim if succeeds {
    every plot in seen.value { db.status_of(trial_id, plot.number) == :approved }
  }

  numbers = unchanged_plots(db, user, trial_id, seen)
  for number in numbers {
    invariant every done in numbers { _rest.has(done) or db.status_of(trial_id, done) == :approved }

    entry = latest_entry(db, user, trial_id, number)
    if entry.status is not :submitted {
      fail calls.invalid("Plot {number} isn't waiting for approval.")
    }

    if entry.author_id == user.id {
      fail calls.forbidden("You entered plot {number} yourself, so you can't approve it.")
    }

    db.add_entry(trial_id, number, decision(tx, entry.reading, :approved))
  }
}

// This also reopens a plot that has been approved.
export mutation send_back(
  user: User,
  edit db: State,
  edit tx: Tx,
  trial_id: Text,
  seen: Seen<Version>,
  doubt: Doubt,
) {
  claim if succeeds { changes_only_as_seen(old db, db, trial_id, [seen.value]) }
  claim if succeeds {
    db.status_of(trial_id, seen.value.number) == :sent_back(doubt)
  }

  number = seen.value.number
  entry = latest_entry(db, user, trial_id, number)
  seen.check_unchanged(version_of(db, user, trial_id, number))
  db.add_entry(trial_id, number, decision(tx, entry.reading, :sent_back(doubt)))
}

export mutation mark_lost(
  user: User,
  edit db: State,
  edit tx: Tx,
  trial_id: Text,
  seen: Seen<List<Version>>,
  loss: Loss,
) {
  claim if succeeds { changes_only_as_seen(old db, db, trial_id, seen.value) }
  claim if succeeds {
    every plot in seen.value {
      scoring.outcome_of(db.records.row((trial_id, plot.number))) is :lost
    }
  }

  numbers = unchanged_plots(db, user, trial_id, seen)
  for number in numbers {
    // This step keeps the proof quick.
    invariant every done in numbers {
      _rest.has(done) or scoring.outcome_of(db.records.row((trial_id, done))) is :lost
    }

    _ = access.record_to_change(db, user, trial_id, number, :manage)
    db.add_entry(trial_id, number, decision(tx, :lost(loss), :approved))
  }
}

fn decision(tx: Tx, reading: Reading, status: Status) -> Entry {
  Entry { reading, status, author_id: tx.user_id, at: tx.now }
}

fn latest_entry(db: State, user: User, trial_id: Str, number: Int) -> Entry {
  access.record_to_change(db, user, trial_id, number, :manage)?.latest
    else fail calls.invalid("Nothing has been entered for plot {number}.")
}

fn version_of(db: State, user: User, trial_id: Str, number: Int) -> Version {
  Version { number, revision: record.revision(access.record(db, user, trial_id, number)) }
}

fn unchanged_plots(db: State, user: User, trial_id: Str, seen: Seen<List<Version>>) -> Set<Int> {
  claim if succeeds {
    every number: Int {
      result.has(number) == seen.value.any(it => it.number == number)
    }
  }

  claim if succeeds {
    every number in result {
      seen.value.has(Version {
        number,
        revision: record.revision(db.records.row((trial_id, number))),
      })
    }
  }

  _ = access.trial_at(db, user, trial_id, :manage, :harvest)
  var current = List<Version>()
  for done, plot in seen.value {
    invariant current.size == done and every it in current {
      it.revision == record.revision(db.records.row((trial_id, it.number)))
    }

    current.push(version_of(db, user, trial_id, plot.number))
  }

  seen.check_unchanged(current)
  Set.of(seen.value.map(it => it.number))
}
