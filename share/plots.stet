// Plots are numbered as they're staked in the field: 101 is the first plot of the first row.

pub const max_rows = 30
pub const max_row_size = 60
pub const max_pickings = 8

// Rows and positions count from 0.
pub fn plot_number(row: Int, position: Int) -> Int { (row + 1) * 100 + position + 1 }

// Returns the row and the position that a number stands for, whether or not there's such a plot.
pub fn place_of(number: Int) -> (Int, Int) { (number / 100 - 1, number % 100 - 1) }

// So no two plots share a number.
claim every row in 0..max_rows {
  every position in 0..max_row_size { place_of(plot_number(row, position)) == (row, position) }
}
