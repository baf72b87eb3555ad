// Makes a layout by chance, so that no variety is given the better soil on purpose.
import calls
import random
import ../../share/plots { max_row_size, max_rows }
import ./plan { Seed }

pub type Repeats = Int where 1 <= it <= 12, "Choose from 1 to 12 plots."
pub type RowCount = Int where 1 <= it <= max_rows, "Choose from 1 to 30 rows."
pub type Spacing = Int where 1 <= it <= 12, "Choose from 1 to 12 plots."

// `spacing` is the most plots that may lie between two standards.
pub data Design { repeats: Repeats, row_count: RowCount, spacing: Spacing }

pub spec fn is_from(variety_ids: [Int], seed: Seed) -> Bool {
  :variety(id) = seed else return true
  variety_ids.has(id)
}

// Every variety is planted once before any is planted again, which spreads each over the field.
pub fn shuffled_rows(variety_ids: [Int], design: Design, luck: Int) -> List<List<Seed>> {
  claim if succeeds {
    result.size <= max_rows and result.all(row => row.size <= max_row_size)
  }

  claim if succeeds {
    every row in result {
      every seed in row { is_from(variety_ids, seed) }
    }
  }

  var rng = random.new(luck), seeds = List<Seed>()
  for _ in 0..design.repeats {
    invariant every seed in seeds { is_from(variety_ids, seed) }

    var round = variety_ids.map(id => Seed.variety(id))
    rng.shuffle(edit round)
    seeds.append(round)
  }

  if seeds.is_empty() { fail calls.invalid("Add some varieties first.") }
  if seeds.size < design.row_count {
    fail calls.invalid("There are too few plots to fill that many rows.", field: "row_count")
  }

  rows = split_evenly(seeds, design.row_count).map(row => with_standards(row, design.spacing))
  if rows.any(row => row.size > max_row_size) {
    fail calls.invalid(
      "A row can have up to {max_row_size} plots, so use more rows.",
      field: "row_count",
    )
  }

  rows
}

fn with_standards(seeds: [Seed], spacing: Spacing) -> List<Seed> {
  claim every seed in result { seed is :standard or seeds.has(seed) }

  var row: List<Seed> = [:standard]
  for group in split_evenly(seeds, seeds.size.ceil_div(spacing)) {
    row.extend(group)
    row.push(:standard)
  }

  row
}

// The parts' sizes differ by at most one.
fn split_evenly(seeds: [Seed], parts: Int) -> List<List<Seed>> {
  claim every part in result {
    every seed in part { seeds.has(seed) }
  }

  List.filled_by(parts, i => seeds[i * seeds.size / parts..(i + 1) * seeds.size / parts].list())
}
