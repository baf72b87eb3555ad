// The field sheet: each plot's number, and what's been entered for it. Assistants read this, so
// nothing here looks at the plan.
import fields
import server/backend { User }
import ./access
import ./account
import ./model/oddity { Oddity }
import ./model/record { Entry, Reading, Record, Status }
import ./state { State }

// A plot as someone saw it. They pass this back with a decision, which is refused if the plot has
// had another entry since.
pub data Version { key number: Int, revision: Int }

pub data ShownEntry { reading: Reading, status: Status, note: Text, author: Text, at: Moment }
pub data SheetPlot { key number: Int, version: Version, latest: ShownEntry?, oddity: Oddity? }

pub SheetPlot is fields.Fields

fn shown(db: State, entry: Entry) -> ShownEntry {
  ShownEntry {
    reading: entry.reading,
    status: entry.status,
    note: entry.note,
    author: account.name_of(db, entry.author_id),
    at: entry.at,
  }
}

fn weight_of(saved: Record?) -> Int? {
  if saved?.latest.reading is some(:weighed(grams)) { grams } else { none }
}

export query plots(user: User, db: State, trial_id: Text) -> List<SheetPlot> {
  records = access.records(db, user, trial_id)
  usual = oddity.usual_weight(records.filter_map(((_, saved)) => weight_of(saved)))
  records.map(((number, saved)) => SheetPlot {
    number,
    version: Version { number, revision: record.revision(saved) },
    latest: saved.map(it => shown(db, it.latest)),
    oddity: if (weight_of(saved), usual) is (some(grams), some(twice_usual)) {
      oddity.oddity_of(grams, twice_usual)
    } else {
      none
    },
  })
}

// Every entry for one plot, newest first.
export query history(user: User, db: State, trial_id: Text, number: Int) -> List<ShownEntry> {
  saved = access.record(db, user, trial_id, number) else return []
  saved.entries().reversed().map(entry => shown(db, entry))
}
