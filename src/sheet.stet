// The field sheet: each plot's number, and what's been entered for it. Assistants read this, so
// nothing here looks at the plan.
import fields
import server/backend { User }
import ./access
import ./account
import ./model/oddity { Oddity }
import ./model/record { Entry, Reading, Record, Status }
import ./state { State }

// A plot as someone saw it. They pass this back with a decision, which is refused if the plot has
// had another entry since.
pub data Version { key number: Int, revision: Int }

// Every record that has changed is of a plot in `seen`, and was still just as it had been seen.
pub spec fn changes_only_as_seen(
  before: State,
  after: State,
  trial_id: Str,
  seen: [Version],
) -> Bool {
  every id: Text {
    every number: Int {
      was = before.records.row((id, number))
      identical(after.records.row((id, number)), was)
        or (id == trial_id and seen.has(Version { number, revision: record.revision(was) }))
    }
  }
}

// `author` is today's name. A breeder's page finds their address in people.list, by `author_id`.
pub data ShownEntry {
  reading: Reading,
  status: Status,
  note: Text,
  author: Text,
  author_id: Text,
  at: Moment,
}

pub data SheetPlot { key number: Int, version: Version, latest: ShownEntry?, oddity: Oddity? }

pub SheetPlot is fields.Fields

fn shown(db: State, entry: Entry) -> ShownEntry {
  ShownEntry {
    reading: entry.reading,
    status: entry.status,
    note: entry.note,
    author: account.name_of(db, entry.author_id),
    author_id: entry.author_id,
    at: entry.at,
  }
}

fn weight_of(saved: Record?) -> Int? {
  if saved?.latest.reading is some(:weighed(grams)) { grams } else { none }
}

export query plots(user: User, db: State, trial_id: Text) -> List<SheetPlot> {
  // Every plot is listed, and the version and the author that are sent with an entry are its own.
  claim if succeeds {
    db.trials.row(trial_id)?.plots == result.map(it => it.number) and every plot in result {
      saved = db.records.row((trial_id, plot.number))
      plot.version == Version { number: plot.number, revision: record.revision(saved) }
        and plot.latest?.reading == saved?.latest.reading
        and plot.latest?.status == saved?.latest.status
        and plot.latest?.author_id == saved?.latest.author_id
    }
  }

  records = access.records(db, user, trial_id)
  usual = oddity.usual_weight(records.filter_map(((_, saved)) => weight_of(saved)))
  records.map(((number, saved)) => SheetPlot {
    number,
    version: Version { number, revision: record.revision(saved) },
    latest: saved.map(it => shown(db, it.latest)),
    oddity: if (weight_of(saved), usual) is (some(grams), some(twice_usual)) {
      oddity.oddity_of(grams, twice_usual)
    } else {
      none
    },
  })
}

// Every entry for one plot, newest first.
export query history(user: User, db: State, trial_id: Text, number: Int) -> List<ShownEntry> {
  // Each is sent with the account that made it.
  claim if succeeds and db.records.row((trial_id, number)) is some(found) {
    result.map(it => (it.reading, it.status, it.author_id))
      == (found.earlier + [found.latest]).reversed()
        .map(it => (it.reading, it.status, it.author_id))
  }

  saved = access.record(db, user, trial_id, number) else return []
  saved.entries().reversed().map(entry => shown(db, entry))
}
