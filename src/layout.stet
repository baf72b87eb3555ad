// What's planted where. The breeder lays out the rows by hand or by a shuffle.
import calls { Seen }
import server/backend { User }
import ../share/plots { max_row_size, max_rows, place_of, plot_number }
import ./access
import ./model/plan { Plan, Seed }
import ./model/shuffle { Design }
import ./state { State }

// A stranded plot has a new variety with no standard on one side, so it could never be scored.
pub data PlannedPlot { key number: Int, seed: Seed, name: Text, is_stranded: Bool }

export query rows(user: User, db: State, trial_id: Text) -> List<List<PlannedPlot>> {
  saved = access.plan(db, user, trial_id)
  List.filled_by(saved.rows.size, row => planned_row(saved, row))
}

fn planned_row(saved: Plan, row: Int) -> List<PlannedPlot> {
  seeds = saved.rows[row]
  List.filled_by(seeds.size, position => PlannedPlot {
    number: plot_number(row, position),
    seed: seeds[position],
    name: saved.name_of(seeds[position]),
    is_stranded: seeds[position] is :variety(_) and not plan.is_between_standards(seeds, position),
  })
}

// Adds a plot at the end of a row. The row after the last is a new one.
export mutation add_plot(user: User, edit db: State, trial_id: Text, row: Int, seed: Seed) {
  var saved = access.plan_to_change(db, user, trial_id)
  saved.check_seed(seed)
  if row == saved.rows.size {
    if row >= max_rows {
      fail calls.invalid("A trial can have up to {max_rows} rows.")
    }

    saved.rows.push([])
  }

  if not (0 <= row < saved.rows.size) { fail calls.not_found("That row has been removed.") }
  if saved.rows[row].size >= max_row_size {
    fail calls.invalid("A row can have up to {max_row_size} plots.")
  }

  saved.rows[row].push(seed)
  db.save_plan(trial_id, saved)
}

// Plots are numbered afresh when one is removed, so this makes sure that a number still means the
// plot that the breeder saw.
fn find_plot(saved: Plan, number: Int, seen: Seen<Seed>) -> (Int, Int) {
  (row, position) = place_of(number)
  planted =
    saved.rows.get(row)?.get(position) else fail calls.not_found("That plot has been removed.")
  seen.check_unchanged(planted)
  (row, position)
}

export mutation replant(
  user: User,
  edit db: State,
  trial_id: Text,
  number: Int,
  seen: Seen<Seed>,
  seed: Seed,
) {
  var saved = access.plan_to_change(db, user, trial_id)
  saved.check_seed(seed)
  (row, position) = find_plot(saved, number, seen)
  saved.rows[row][position] = seed
  db.save_plan(trial_id, saved)
}

// A row goes with its last plot.
export mutation remove_plot(
  user: User,
  edit db: State,
  trial_id: Text,
  number: Int,
  seen: Seen<Seed>,
) {
  var saved = access.plan_to_change(db, user, trial_id)
  (row, position) = find_plot(saved, number, seen)
  _ = saved.rows[row].remove(position)
  saved.rows.retain(it => not it.is_empty())
  db.save_plan(trial_id, saved)
}

export mutation remove_row(
  user: User,
  edit db: State,
  trial_id: Text,
  row: Int,
  seen: Seen<List<Seed>>,
) {
  var saved = access.plan_to_change(db, user, trial_id)
  seen.check_unchanged(saved.rows.get(row) else fail calls.not_found("That row has been removed."))
  _ = saved.rows.remove(row)
  db.save_plan(trial_id, saved)
}

// Replaces the whole layout. The page draws `luck`, which is no risk, since the breeder could plant
// any layout by hand.
export mutation reshuffle(
  user: User,
  edit db: State,
  trial_id: Text,
  seen: Seen<List<List<Seed>>>,
  luck: Int,
  design: Design,
) {
  var saved = access.plan_to_change(db, user, trial_id)
  seen.check_unchanged(saved.rows)
  saved.rows = shuffle.shuffled_rows(saved.varieties.map(it => it.id), design, luck)
  db.save_plan(trial_id, saved)
}
