// A trial's varieties, and what's planted in each plot. This is what assistants mustn't learn.
import calls
import ../../share/plots { max_row_size, max_rows, place_of, plot_number }
import ./names

pub const max_varieties = 60

pub type VarietyName = Text
  where not it.is_blank() and it.char_count() <= 40, "Enter a name of up to 40 characters."

pub type Remark = Text where it.char_count() <= 200, "Keep this to 200 characters."

pub data VarietyDetails { name: VarietyName, student_id: Text? = none, remark: Remark = "" }
pub data Variety { key id: Int, details: VarietyDetails }

// What's planted in one plot: the standard, or a new variety, by its id.
pub type Seed = standard | variety(Int)

pub data Plan {
  standard: VarietyName,
  varieties: List<Variety> = [],
  rows: List<List<Seed>> = [],
  // An id is never used again, so a screen that's out of date can't mean another variety by it.
  next_id: Int = 1,
  // This goes up with each removal or shuffle, after which a number may mean another row or plot.
  numbering: Int = 0,
}

pub fn Plan.variety(self, id: Int) -> Variety {
  @varieties.first_where(it => it.id == id)
    else fail calls.not_found("That variety has been removed.")
}

pub fn Plan.credits(self, person_id: Str) -> Bool {
  @varieties.any(it => it.details.student_id == person_id)
}

pub fn Plan.name_of(self, seed: Seed) -> Text {
  match seed {
    :standard => @standard
    :variety(id) => @variety(id).details.name
  }
}

pub fn Plan.check_seed(self, seed: Seed) {
  if seed is :variety(id) { _ = @variety(id) }
}

fn is_between_standards(row: [Seed], position: Int) -> Bool {
  row[..position].has(:standard) and row[position + 1..].has(:standard)
}

// A stranded plot has a new variety with no standard on one side, so it could never be scored.
pub fn is_stranded(row: [Seed], position: Int) -> Bool {
  row[position] is :variety(_) and not is_between_standards(row, position)
}

// The numbers of the stranded plots, and the names of the varieties that have no plot.
pub data Warnings { stranded: List<Int>, unplanted: List<Text> }

pub fn Plan.warnings(self) -> Warnings {
  var stranded = List<Int>()
  for row, seeds in @rows {
    for position in 0..seeds.size {
      if is_stranded(seeds, position) { stranded.push(plot_number(row, position)) }
    }
  }

  unplanted = @varieties.filter(it => @plot_count(:variety(it.id)) == 0)
  Warnings { stranded, unplanted: unplanted.map(it => Text(it.details.name)) }
}

pub fn Warnings.covers(self, other: Warnings) -> Bool {
  other.stranded.all(it => @stranded.has(it)) and other.unplanted.all(it => @unplanted.has(it))
}

pub fn Plan.has_plot_to_score(self) -> Bool {
  for row in @rows {
    for position, seed in row {
      if seed is :variety(_) and is_between_standards(row, position) { return true }
    }
  }

  false
}

// A longer row's numbers would run into those of the next.
pub fn Plan.fits(self) -> Bool {
  @rows.size <= max_rows and @rows.all(row => row.size <= max_row_size)
}

// Otherwise a plot would count for no variety, or for two.
pub fn Plan.knows_its_seeds(self) -> Bool {
  @rows.all(row => row.all(seed => @knows(seed))) and ids_go_up(@varieties, @next_id)
}

fn ids_go_up(entered: [Variety], next_id: Int) -> Bool {
  claim result == every i, later in entered {
    later.id < next_id and every j in 0..i { entered[j].id < later.id }
  }

  for i, later in entered {
    if later.id >= next_id or entered[..i].any(it => it.id >= later.id) { return false }
  }

  true
}

fn Plan.knows(self, seed: Seed) -> Bool {
  :variety(id) = seed else return true
  @varieties.any(it => it.id == id)
}

pub spec fn Plan.has_plot(self, number: Int) -> Bool {
  (row, position) = place_of(number)
  0 <= row < @rows.size and 0 <= position < @rows[row].size
}

pub fn Plan.seed_at(self, number: Int) -> Seed {
  (row, position) = place_of(number)
  @rows[row][position]
}

pub fn Plan.plot_numbers(self) -> List<Int> {
  // Every plot of the layout is listed, and nothing else is.
  claim every row, seeds in @rows {
    every position in 0..seeds.size { result.has(plot_number(row, position)) }
  }

  claim if @fits() {
    every number in result { @has_plot(number) }
  }

  // They're in order, so none is listed twice.
  claim if @fits() {
    every i in 1..result.size { result[i - 1] < result[i] }
  }

  var numbers = List<Int>()
  for row, seeds in @rows {
    for position in 0..seeds.size {
      invariant if @fits() {
        every number in numbers { @has_plot(number) and number < plot_number(row, position) }
      }

      invariant if @fits() {
        every i in 1..numbers.size { numbers[i - 1] < numbers[i] }
      }

      numbers.push(plot_number(row, position))
    }
  }

  numbers
}

pub fn Plan.plot_count(self, seed: Seed) -> Int { @rows.sum(row => row.count(it => it == seed)) }

pub fn Plan.add_variety(edit self, details: VarietyDetails) {
  claim if succeeds and (old self).knows_its_seeds() { @knows_its_seeds() }

  if @varieties.size >= max_varieties {
    fail calls.invalid("A trial can have up to {max_varieties} varieties.")
  }

  @check_name_is_free(:variety(@next_id), details.name)
  @varieties.push(Variety { id: @next_id, details })
  @next_id += 1
}

pub fn Plan.change_variety(edit self, id: Int, details: VarietyDetails) {
  claim if succeeds and (old self).knows_its_seeds() { @knows_its_seeds() }
  claim identical(self, Plan { ..old self, varieties: @varieties })
  claim @varieties.size == (old @varieties).size
  claim every i, was in old @varieties {
    @varieties[i].id == was.id
      and identical(@varieties[i].details, if was.id == id { details } else { was.details })
  }

  // The name is either the one that it had, or free.
  claim if succeeds
      and not (old @varieties).any(it => it.id == id and it.details.name == details.name) {
    names.key(details.name) != names.key(@standard) and every other in @varieties {
      other.id == id or names.key(other.details.name) != names.key(details.name)
    }
  }

  keeps_name = @varieties.any(it => it.id == id and it.details.name == details.name)
  @varieties = @varieties.map(it => if it.id == id { Variety { id, details } } else { it })
  if not keeps_name { @check_name_is_free(:variety(id), details.name) }
}

pub fn Plan.rename_standard(edit self, name: VarietyName) {
  if name != @standard { @check_name_is_free(:standard, name) }
  @standard = name
}

pub fn Plan.remove_variety(edit self, id: Int) {
  claim if succeeds and (old self).knows_its_seeds() { @knows_its_seeds() }

  if @plot_count(:variety(id)) > 0 {
    fail calls.invalid("That variety is in the layout. Plant something else in its plots first.")
  }

  @varieties.retain(it => it.id != id)
}

// Its failure stops the plan from being saved. It's not for a name that's kept as it was, since an
// earlier release let some pairs through.
fn Plan.check_name_is_free(self, seed: Seed, name: Str) {
  wanted = names.key(name)
  is_taken = (seed is not :standard and names.key(@standard) == wanted)
    or @varieties.any(it => seed != :variety(it.id) and names.key(it.details.name) == wanted)
  if is_taken {
    fail calls.invalid("This trial already has a variety called {name}.")
  }
}
