fn standard(grams: Total) -> Plot { Plot { is_standard: true, outcome: :weighed(grams) } }
fn bean(grams: Total) -> Plot { Plot { is_standard: false, outcome: :weighed(grams) } }

const lost_standard = Plot { is_standard: true, outcome: :lost }
const pending_standard = Plot { is_standard: true, outcome: :pending }

fn gain(row: [Plot], at: Int) -> F64? {
  if score(row, at) is :scored(found) { F64(found.twice_gain) / 2.0 } else { none }
}

test "the nearest standard on each side is used, however far away it is" {
  row = [
    standard(1), standard(1_000), bean(1_300), bean(0), bean(900), standard(1_201), standard(1),
  ]
  expect [2, 3, 4].map(at => gain(row, at)) == [199.5, -1_100.5, -200.5]
  expect score(row, 1) is :standard
}

test "a lost standard is skipped, and a standard that weighed nothing isn't" {
  expect gain([standard(800), lost_standard, bean(1_000), standard(1_000)], 2) == 100.0
  expect gain([standard(800), standard(0), bean(1_000), standard(1_000)], 2) == 500.0
}

test "a lost plot has no score" {
  expect score([standard(800), Plot { is_standard: false, outcome: :lost }, standard(900)], 1)
    is :lost
}

test "a plot needs a usable standard on both sides" {
  expect score([bean(900)], 0) is :no_standard
  expect score([bean(900), standard(800), standard(800)], 0) is :no_standard
  expect score([standard(800), bean(900), lost_standard], 1) is :no_standard
}

test "a plot waits for its nearest standard, and isn't scored against a farther one meanwhile" {
  expect score([standard(800), pending_standard, bean(900), standard(800)], 2) is :standard_pending
}

// This takes the lost plots out of the row altogether, and then walks along what's left.
fn plain_gains(row: [Plot]) -> List<F64> {
  var gains = List<F64>(), between = List<Total>(), previous: Plot? = none
  for plot in row.filter(it => it.outcome is not :lost) {
    if not plot.is_standard {
      if plot.outcome is :weighed(grams) { between.push(grams) }
      continue
    }

    if previous?.outcome is some(:weighed(left)) and plot.outcome is :weighed(right) {
      for grams in between { gains.push(F64(grams) - (F64(left) + F64(right)) / 2.0) }
    }

    between.clear()
    previous = plot
  }

  gains
}

test "scores match a plain walk along the row" (row: List<Plot>) {
  expect List.filled_by(row.size, at => gain(row, at)).filter_map(it => it) == plain_gains(row)
}

test "a plot that could never be scored isn't said to be waiting" {
  unweighed = Plot { is_standard: false, outcome: :pending }
  expect score([pending_standard, unweighed, lost_standard], 1) is :no_standard
  expect score([pending_standard, bean(900)], 1) is :no_standard
  expect score([pending_standard, unweighed, standard(800)], 1) is :pending
}
