// The breeder's decisions about plots. Each is refused if a plot has changed since they saw it.
import calls { Seen }
import server/backend { Tx, User }
import ./access
import ./model/flagging
import ./model/record { Doubt, Entry, Loss, Reading, Status }
import ./model/scoring
import ./rules/questions
import ./state { State }
import ./versions { Version, changes_only_as_seen }

// Approves all of these entries, or none of them. They're checked before any is approved, so a loss
// doesn't stop its plot's later entry that's listed with it.
export mutation approve(
  user: User,
  edit db: State,
  edit tx: Tx,
  trial_id: Text,
  seen: Seen<List<Version>>,
) {
  claim never uses flagging.flags_of
  claim if succeeds { changes_only_as_seen(old db, db, trial_id, seen.value) }
  claim if succeeds {
    every plot in seen.value { plot.saved_in(db, trial_id)?.latest.status == :approved }
  }

  places = unchanged_plots(db, user, trial_id, seen)
  for (picking, number) in places {
    invariant every done in places {
      _rest.has(done) or db.status_of(trial_id, done.0, done.1) == :approved
    }

    entry = latest_entry(db, user, trial_id, picking, number)
    if entry.status is not :submitted {
      fail calls.invalid("Plot {number} isn't waiting for approval.")
    }

    if entry.author_id == user.id {
      fail calls.forbidden("You entered plot {number} yourself, so you can't approve it.")
    }

    db.add_entry(trial_id, picking, number, decision(tx, entry.reading, :approved))
  }
}

// This also reopens a plot that has been approved.
export mutation send_back(
  user: User,
  edit db: State,
  edit tx: Tx,
  trial_id: Text,
  seen: Seen<Version>,
  doubt: Doubt,
) {
  claim never uses flagging.flags_of
  claim if succeeds { changes_only_as_seen(old db, db, trial_id, [seen.value]) }
  claim if succeeds {
    seen.value.saved_in(db, trial_id)?.latest.status == :sent_back(doubt)
  }

  (picking, number) = (seen.value.picking.number, seen.value.number)
  current = version_now(db, user, trial_id, seen.value)
  entry = latest_entry(db, user, trial_id, picking, number)
  seen.check_unchanged(current)
  db.add_entry(trial_id, picking, number, decision(tx, entry.reading, :sent_back(doubt)))
}

export mutation mark_lost(
  user: User,
  edit db: State,
  edit tx: Tx,
  trial_id: Text,
  seen: Seen<List<Version>>,
  loss: Loss,
) {
  claim never uses flagging.flags_of
  claim if succeeds { changes_only_as_seen(old db, db, trial_id, seen.value) }
  claim if succeeds {
    every plot in seen.value { scoring.outcome_of(plot.saved_in(db, trial_id)) is :lost }
  }

  places = unchanged_plots(db, user, trial_id, seen)
  for (picking, number) in places {
    // This step keeps the proof quick.
    invariant every done in places {
      _rest.has(done) or scoring.outcome_of(db.records.row((trial_id, done.0, done.1))) is :lost
    }

    db.add_entry(trial_id, picking, number, decision(tx, :lost(loss), :approved))
  }
}

fn decision(tx: Tx, reading: Reading, status: Status) -> Entry {
  Entry { reading, status, author_id: tx.user_id, at: tx.now }
}

fn latest_entry(db: State, user: User, trial_id: Str, picking: Int, number: Int) -> Entry {
  access.record(db, user, trial_id, picking, number)?.latest
    else fail calls.invalid("Nothing has been entered for plot {number}.")
}

// It's a plot that can be decided on in that picking, just as it's saved.
spec fn is_current(db: State, trial_id: Str, plot: Version) -> Bool {
  db.trials.row(trial_id)?.has_picking(plot.picking) == true
    and questions.is_being_harvested(db, trial_id, plot.picking.number, plot.number)
    and not questions.was_lost_earlier(db, trial_id, plot.picking.number, plot.number)
    and plot.revision == record.revision(plot.saved_in(db, trial_id))
}

// This refuses a plot that the user can't decide on in that picking.
fn version_now(db: State, user: User, trial_id: Str, seen: Version) -> Version {
  claim if succeeds { is_current(db, trial_id, result) }

  saved = access.record_to_change(db, user, trial_id, seen.picking, seen.number, :manage)
  Version { ..seen, revision: record.revision(saved) }
}

// Returns each picking and plot number once.
fn unchanged_plots(
  db: State,
  user: User,
  trial_id: Str,
  seen: Seen<List<Version>>,
) -> Set<(Int, Int)> {
  claim if succeeds {
    every place: (Int, Int) {
      result.has(place) == seen.value.any(it => (it.picking.number, it.number) == place)
    }
  }

  claim if succeeds {
    db.trials.row(trial_id) is some(found) and every place in result {
      questions.is_being_harvested(db, trial_id, place.0, place.1)
        and not questions.was_lost_earlier(db, trial_id, place.0, place.1)
        and seen.value.has(Version {
          picking: found.picking(place.0),
          number: place.1,
          revision: record.revision(db.records.row((trial_id, place.0, place.1))),
        })
    }
  }

  _ = access.trial_at(db, user, trial_id, :manage, :harvest)
  var current = List<Version>()
  for done, plot in seen.value {
    invariant current.size == done and every it in current { is_current(db, trial_id, it) }

    current.push(version_now(db, user, trial_id, plot))
  }

  seen.check_unchanged(current)
  Set.of(seen.value.map(it => (it.picking.number, it.number)))
}
