// The field sheet: each plot's number, and what's been entered for it. Assistants read this, so
// only the flags look at the plan, and only for someone who may see it.
import fields
import json { Json }
import server/backend { User }
import ./access
import ./account
import ./flags { flagged, flags_are_right, has_right_flag, lists_picking }
import ./model/flagging { Flag }
import ./model/record { Entry, Reading, Record, Status }
import ./model/trial { Picking }
import ./state { State }
import ./versions { Version }

// `author` is today's name. A breeder's page finds their address in people.list, by `author_id`.
pub data ShownEntry {
  reading: Reading,
  status: Status,
  note: Text,
  author: Text,
  author_id: Text,
  at: Moment,
}

// A note on an entry that has since been replaced, and the weight or loss that it was written for.
pub data EarlierNote { reading: Reading, note: Text }

// If `lost_in` names an earlier picking that lost the plot, `latest` counts for nothing. Only
// `unsettled` sends `earlier_notes`, since the field sheet has them in the open plot's history.
pub data SheetPlot {
  key picking: Int,
  key number: Int,
  version: Version,
  latest: ShownEntry?,
  earlier_notes: List<EarlierNote>,
  lost_in: Int?,
  flag: Flag?,
}

pub SheetPlot is fields.Fields

// Pages that are still open know a flag by the name that it was first sent under.
pub SheetPlot is Json { flag as "oddity" }

// It has no plots before the harvest, or if there's no such picking.
pub data Sheet { picking: Picking, plots: List<SheetPlot> }

fn shown(db: State, entry: Entry) -> ShownEntry {
  ShownEntry {
    reading: entry.reading,
    status: entry.status,
    note: entry.note,
    author: account.name_of(db, entry.author_id),
    author_id: entry.author_id,
    at: entry.at,
  }
}

// A decision has no note, so none is listed twice.
fn earlier_notes_of(saved: Record) -> List<EarlierNote> {
  noted = saved.earlier.filter(it => not it.note.is_blank())
  noted.reversed().map(it => EarlierNote { reading: it.reading, note: it.note })
}

// One picking's sheet, which is the newest if none is named.
export query plots(user: User, db: State, trial_id: Text, picking: Int? = none) -> Sheet {
  // Every plot is listed, and the version and the author that are sent with an entry are its own.
  claim if succeeds {
    db.trials.row(trial_id) is some(found)
      and result.picking == found.picking(picking else found.pickings)
      and (not found.has_picking(result.picking)
        or found.plots == result.plots.map(it => it.number))
      and every plot in result.plots {
        saved = db.records.row((trial_id, result.picking.number, plot.number))
        plot.version == Version {
          picking: result.picking,
          number: plot.number,
          revision: record.revision(saved),
        }
          and plot.latest?.reading == saved?.latest.reading
          and plot.latest?.status == saved?.latest.status
          and plot.latest?.author_id == saved?.latest.author_id
          and plot.lost_in == db.lost_before(trial_id, result.picking.number, plot.number)
      }
  }

  claim if succeeds {
    every plot in result.plots { has_right_flag(db, user, trial_id, plot) }
  }

  found = access.trial(db, user, trial_id)
  chosen = found.picking(picking else found.pickings)
  planned = access.plan_if_allowed(db, user, trial_id)
  Sheet { picking: chosen, plots: flagged(plots_in(db, user, trial_id, chosen), planned) }
}

// What every picking still needs an entry or a decision for, earliest first.
export query unsettled(user: User, db: State, trial_id: Text) -> List<SheetPlot> {
  claim if succeeds {
    every plot in result { has_right_flag(db, user, trial_id, plot) }
  }

  claim if succeeds {
    every plot in result { has_its_notes(db, trial_id, plot) }
  }

  access.permit(user, :see_sheet)
  found = access.trial(db, user, trial_id)
  planned = access.plan_if_allowed(db, user, trial_id)
  sheets = found.picking_numbers()
    .map(it => plots_in(db, user, trial_id, found.picking(it), with_notes: true))
  with_flags = sheets.map(it => flagged(it, planned))
  prove every at, all in with_flags {
    every plot in all { has_right_flag(db, user, trial_id, plot) }
  } by {
    flags_are_right(db, user, trial_id, at + 1, sheets[at], planned, all)
  }

  prove every at, all in with_flags {
    every i, plot in all {
      has_its_notes(db, trial_id, sheets[at][i]) and has_its_notes(db, trial_id, plot)
    }
  }

  with_flags.flat_map(it => it).filter(it => it.lost_in is none and it.latest?.status != :approved)
}

// Every note that was written on the plot in that picking is sent, and no other. The earlier ones
// come newest first.
spec fn has_its_notes(db: State, trial_id: Str, plot: SheetPlot) -> Bool {
  saved = db.records.row((trial_id, plot.picking, plot.number))
    else return plot.latest is none and plot.earlier_notes.is_empty()
  written = saved.earlier.filter(it => not it.note.is_blank()).reversed()
  plot.latest?.note == Text(saved.latest.note)
    and plot.earlier_notes == written.map(it => EarlierNote { reading: it.reading, note: it.note })
}

// They have no flags yet.
fn plots_in(
  db: State,
  user: User,
  trial_id: Str,
  picking: Picking,
  with_notes: Bool = false,
) -> List<SheetPlot> {
  claim if succeeds and db.trials.row(trial_id)?.has_picking(picking) == true {
    lists_picking(db, trial_id, picking.number, result)
  }

  claim if succeeds and with_notes {
    every plot in result { has_its_notes(db, trial_id, plot) }
  }

  access.records(db, user, trial_id, picking.number).map(((number, saved)) => SheetPlot {
    picking: picking.number,
    number,
    version: Version { picking, number, revision: record.revision(saved) },
    latest: saved.map(it => shown(db, it.latest)),
    earlier_notes: if with_notes and saved is some(found) { earlier_notes_of(found) } else { [] },
    lost_in: db.lost_before(trial_id, picking.number, number),
    flag: none,
  })
}

// Every entry for one plot in one picking, newest first.
export query history(
  user: User,
  db: State,
  trial_id: Text,
  picking: Int,
  number: Int,
) -> List<ShownEntry> {
  // Each is sent with the account that made it.
  claim if succeeds and db.records.row((trial_id, picking, number)) is some(found) {
    result.map(it => (it.reading, it.status, it.author_id))
      == (found.earlier + [found.latest]).reversed()
        .map(it => (it.reading, it.status, it.author_id))
  }

  saved = access.record(db, user, trial_id, picking, number) else return []
  saved.entries().reversed().map(entry => shown(db, entry))
}
