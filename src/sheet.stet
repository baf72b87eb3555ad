// The field sheet: each plot's number, and what's been entered for it. Assistants read this, so
// nothing here looks at the plan.
import server/backend { User }
import ./access
import ./account
import ./model/record { Entry, Reading, Status }
import ./state { State }

// A plot as someone saw it. They pass this back with a decision, which is refused if the plot has
// had another entry since.
pub data Version { key number: Int, revision: Int }

pub data ShownEntry { reading: Reading, status: Status, note: Text, author: Text, at: Moment }
pub data SheetPlot { key number: Int, version: Version, latest: ShownEntry? }

fn shown(db: State, entry: Entry) -> ShownEntry {
  ShownEntry {
    reading: entry.reading,
    status: entry.status,
    note: entry.note,
    author: account.name_of(db, entry.author_id),
    at: entry.at,
  }
}

export query plots(user: User, db: State, trial_id: Text) -> List<SheetPlot> {
  access.records(db, user, trial_id).map(((number, saved)) => SheetPlot {
    number,
    version: Version { number, revision: record.revision(saved) },
    latest: saved.map(it => shown(db, it.latest)),
  })
}

// Every entry for one plot, newest first.
export query history(user: User, db: State, trial_id: Text, number: Int) -> List<ShownEntry> {
  saved = access.record(db, user, trial_id, number) else return []
  saved.entries().reversed().map(entry => shown(db, entry))
}
