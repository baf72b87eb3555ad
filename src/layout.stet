// What's planted where. The breeder lays out the rows by hand or by a shuffle.
import calls { Seen }
import server/backend { User }
import ../share/plots { max_row_size, max_rows, place_of, plot_number }
import ./access
import ./model/plan { Plan, Seed, Warnings }
import ./model/shuffle { Design }
import ./state { State }

pub data PlannedPlot { key number: Int, seed: Seed, name: Text, is_stranded: Bool }

// An edit that names a row or a plot passes `numbering` back.
pub data PlannedRows { numbering: Int, rows: List<List<PlannedPlot>>, warnings: Warnings }

export query rows(user: User, db: State, trial_id: Text) -> PlannedRows {
  saved = access.plan(db, user, trial_id)
  PlannedRows {
    numbering: saved.numbering,
    rows: List.filled_by(saved.rows.size, row => planned_row(saved, row)),
    warnings: saved.warnings(),
  }
}

fn planned_row(saved: Plan, row: Int) -> List<PlannedPlot> {
  seeds = saved.rows[row]
  List.filled_by(seeds.size, position => PlannedPlot {
    number: plot_number(row, position),
    seed: seeds[position],
    name: saved.name_of(seeds[position]),
    is_stranded: plan.is_stranded(seeds, position),
  })
}

// A new row starts with the standard.
export mutation add_row(user: User, edit db: State, trial_id: Text) {
  var saved = access.plan_to_change(db, user, trial_id)
  if saved.rows.size >= max_rows {
    fail calls.invalid("A trial can have up to {max_rows} rows.")
  }

  saved.rows.push([:standard])
  db.save_plan(trial_id, saved)
}

// Makes sure that a row's number, and those of its plots, still mean what the breeder saw. What's
// planted there can't show that, since rows are often alike.
fn find_row(saved: Plan, numbering: Seen<Int>, row: Int) -> List<Seed> {
  numbering.check_unchanged(
    saved.numbering,
    message: "That wasn't saved, because the plots have been numbered afresh. Please try again.",
  )

  saved.rows.get(row) else fail calls.not_found("That row has been removed.")
}

fn find_plot(saved: Plan, numbering: Seen<Int>, number: Int, seen: Seen<Seed>) -> (Int, Int) {
  (row, position) = place_of(number)
  seeds = find_row(saved, numbering, row)
  seen.check_unchanged(seeds.get(position) else fail calls.not_found("That plot has been removed."))
  (row, position)
}

// Adds a plot at the end of a row.
export mutation add_plot(
  user: User,
  edit db: State,
  trial_id: Text,
  numbering: Seen<Int>,
  row: Int,
  seed: Seed,
) {
  var saved = access.plan_to_change(db, user, trial_id)
  saved.check_seed(seed)
  if find_row(saved, numbering, row).size >= max_row_size {
    fail calls.invalid("A row can have up to {max_row_size} plots.")
  }

  saved.rows[row].push(seed)
  db.save_plan(trial_id, saved)
}

export mutation replant(
  user: User,
  edit db: State,
  trial_id: Text,
  numbering: Seen<Int>,
  number: Int,
  seen: Seen<Seed>,
  seed: Seed,
) {
  var saved = access.plan_to_change(db, user, trial_id)
  saved.check_seed(seed)
  (row, position) = find_plot(saved, numbering, number, seen)
  saved.rows[row][position] = seed
  db.save_plan(trial_id, saved)
}

// A row goes with its last plot.
export mutation remove_plot(
  user: User,
  edit db: State,
  trial_id: Text,
  numbering: Seen<Int>,
  number: Int,
  seen: Seen<Seed>,
) {
  var saved = access.plan_to_change(db, user, trial_id)
  (row, position) = find_plot(saved, numbering, number, seen)
  _ = saved.rows[row].remove(position)
  saved.rows.retain(it => not it.is_empty())
  saved.numbering += 1
  db.save_plan(trial_id, saved)
}

export mutation remove_row(
  user: User,
  edit db: State,
  trial_id: Text,
  numbering: Seen<Int>,
  row: Int,
  seen: Seen<List<Seed>>,
) {
  var saved = access.plan_to_change(db, user, trial_id)
  seen.check_unchanged(find_row(saved, numbering, row))
  _ = saved.rows.remove(row)
  saved.numbering += 1
  db.save_plan(trial_id, saved)
}

// Replaces the whole layout. The page draws `luck`, which is no risk, since the breeder could plant
// any layout by hand.
export mutation reshuffle(
  user: User,
  edit db: State,
  trial_id: Text,
  seen: Seen<List<List<Seed>>>,
  luck: Int,
  design: Design,
) {
  var saved = access.plan_to_change(db, user, trial_id)
  seen.check_unchanged(saved.rows)
  saved.rows = shuffle.shuffled_rows(saved.varieties.map(it => it.id), design, luck)
  saved.numbering += 1
  db.save_plan(trial_id, saved)
}
