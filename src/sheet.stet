// The field sheet: each plot's number, and what's been entered for it. Assistants read this, so
// only the flags look at the plan, and only for someone who may see it.
import fields
import json { Json }
import server/backend { User }
import ./access { PlotRecord }
import ./account
import ./flags
import ./model/flagging { Flag }
import ./model/plan { Plan }
import ./model/record { Entry, Reading, Record, Status }
import ./model/trial { Picking }
import ./state { State }
import ./versions { Version }

// `author` is today's name. A breeder's page finds their address in people.list, by `author_id`.
pub data ShownEntry {
  reading: Reading,
  status: Status,
  note: Text,
  author: Text,
  author_id: Text,
  at: Moment,
}

// A note on an entry that has since been replaced, and the weight or loss that it was written for.
pub data EarlierNote { reading: Reading, note: Text }

// If `lost_in` names an earlier picking that lost the plot, `latest` counts for nothing. Only
// `unsettled` sends `earlier_notes`, since the field sheet has them in the open plot's history.
pub data SheetPlot {
  key picking: Int,
  key number: Int,
  version: Version,
  latest: ShownEntry?,
  earlier_notes: List<EarlierNote>,
  lost_in: Int?,
  flag: Flag?,
}

pub SheetPlot is fields.Fields

// Pages that are still open know a flag by the name that it was first sent under.
pub SheetPlot is Json { flag as "oddity" }

// It has no plots before the harvest, or if there's no such picking.
pub data Sheet { picking: Picking, plots: List<SheetPlot> }

fn shown(db: State, entry: Entry) -> ShownEntry {
  ShownEntry {
    reading: entry.reading,
    status: entry.status,
    note: entry.note,
    author: account.name_of(db, entry.author_id),
    author_id: entry.author_id,
    at: entry.at,
  }
}

// A decision has no note, so none is listed twice.
fn earlier_notes_of(saved: Record?) -> List<EarlierNote> {
  found = saved else return []
  noted = found.earlier.filter(it => not it.note.is_blank())
  noted.reversed().map(it => EarlierNote { reading: it.reading, note: it.note })
}

fn sheet_plot(
  db: State,
  picking: Picking,
  plot: PlotRecord,
  flag: Flag?,
  take earlier_notes: List<EarlierNote>,
) -> SheetPlot {
  SheetPlot {
    picking: picking.number,
    number: plot.number,
    version: Version { picking, number: plot.number, revision: record.revision(plot.saved) },
    latest: plot.saved.map(it => shown(db, it.latest)),
    earlier_notes,
    lost_in: plot.lost_in,
    flag,
  }
}

// One picking's sheet, which is the newest if none is named.
export query plots(user: User, db: State, trial_id: Text, picking: Int? = none) -> Sheet {
  // Every plot is listed, and the version and the author that are sent with an entry are its own.
  claim if succeeds {
    db.trials.row(trial_id) is some(found)
      and result.picking == found.picking(picking else found.pickings)
      and (not found.has_picking(result.picking)
        or found.plots == result.plots.map(it => it.number))
      and every plot in result.plots {
        saved = db.records.row((trial_id, result.picking.number, plot.number))
        plot.version == Version {
          picking: result.picking,
          number: plot.number,
          revision: record.revision(saved),
        }
          and plot.latest?.reading == saved?.latest.reading
          and plot.latest?.status == saved?.latest.status
          and plot.latest?.author_id == saved?.latest.author_id
          and plot.lost_in == db.lost_before(trial_id, result.picking.number, plot.number)
      }
  }

  claim if succeeds {
    every plot in result.plots { has_right_flag(db, user, trial_id, plot) }
  }

  found = access.trial(db, user, trial_id)
  chosen = found.picking(picking else found.pickings)
  all = access.records(db, user, trial_id, chosen.number)
  raised = flags.of_picking(all, access.plan_if_allowed(db, user, trial_id))
  proof flags.are_right(db, user, trial_id, chosen.number, all, raised)
  Sheet {
    picking: chosen,
    plots: List.filled_by(all.size, at => sheet_plot(db, chosen, all[at], raised[at], [])),
  }
}

// What every picking still needs an entry or a decision for, earliest first.
export query unsettled(user: User, db: State, trial_id: Text) -> List<SheetPlot> {
  claim if succeeds {
    every plot in result { has_right_flag(db, user, trial_id, plot) }
  }

  claim if succeeds {
    every plot in result { has_its_notes(db, trial_id, plot) }
  }

  access.permit(user, :see_sheet)
  found = access.trial(db, user, trial_id)
  planned = access.plan_if_allowed(db, user, trial_id)

  // The records are read only by `map`, which lets blind.stet compare two runs of this.
  by_picking =
    found.picking_numbers().map(it => unsettled_in(db, user, trial_id, found.picking(it), planned))
  by_picking.flat_map(it => it)
}

fn unsettled_in(
  db: State,
  user: User,
  trial_id: Str,
  picking: Picking,
  planned: Plan?,
) -> List<SheetPlot> {
  proved require planned == flags.known_plan(db, user, trial_id)
  claim if succeeds {
    every plot in result {
      has_right_flag(db, user, trial_id, plot) and has_its_notes(db, trial_id, plot)
    }
  }

  // A settled plot's weight counts towards the others' flags, so it's only left out after that.
  all = access.records(db, user, trial_id, picking.number)
  raised = flags.of_picking(all, planned)
  proof flags.are_right(db, user, trial_id, picking.number, all, raised)
  left = List.filled_by(all.size, at => at).filter(at => needs_work(all[at]))
  left.map(at => sheet_plot(db, picking, all[at], raised[at], earlier_notes_of(all[at].saved)))
}

fn needs_work(plot: PlotRecord) -> Bool {
  plot.lost_in is none and plot.saved?.latest.status != :approved
}

// Every entry for one plot in one picking, newest first.
export query history(
  user: User,
  db: State,
  trial_id: Text,
  picking: Int,
  number: Int,
) -> List<ShownEntry> {
  // Each is sent with the account that made it.
  claim if succeeds and db.records.row((trial_id, picking, number)) is some(found) {
    result.map(it => (it.reading, it.status, it.author_id))
      == (found.earlier + [found.latest]).reversed()
        .map(it => (it.reading, it.status, it.author_id))
  }

  saved = access.record(db, user, trial_id, picking, number) else return []
  saved.entries().reversed().map(entry => shown(db, entry))
}

// ## What the claims mean

spec fn has_right_flag(db: State, user: User, trial_id: Str, plot: SheetPlot) -> Bool {
  flags.is_right(db, user, trial_id, plot.picking, plot.number, plot.flag)
}

// Every note that was written on the plot in that picking is sent, and no other. The earlier ones
// come newest first.
spec fn has_its_notes(db: State, trial_id: Str, plot: SheetPlot) -> Bool {
  saved = db.records.row((trial_id, plot.picking, plot.number))
    else return plot.latest is none and plot.earlier_notes.is_empty()
  written = saved.earlier.filter(it => not it.note.is_blank()).reversed()
  plot.latest?.note == Text(saved.latest.note)
    and plot.earlier_notes == written.map(it => EarlierNote { reading: it.reading, note: it.note })
}
