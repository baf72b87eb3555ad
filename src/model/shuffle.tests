type VarietyCount = Int where 1 <= it <= 60

test "a shuffle is fair to every variety, or is refused for its size" (
  count: VarietyCount,
  design: Design,
  luck: Int,
) {
  ids = List.filled_by(count, i => i + 1)
  longest = (count * design.repeats).ceil_div(design.row_count)
  if count * design.repeats < design.row_count
      or longest + longest.ceil_div(design.spacing) + 1 > 60 {
    expect shuffled_rows(ids, design, luck) fails _
    return
  }

  rows = shuffled_rows(ids, design, luck)
  expect rows.size == design.row_count
  for id in ids {
    expect rows.sum(row => row.count(it => it == :variety(id))) == design.repeats
  }

  for row in rows {
    expect row.first() == :standard and row.last() == :standard
    var since_standard = 0
    for seed in row {
      since_standard = if seed is :standard { 0 } else { since_standard + 1 }
      expect since_standard <= design.spacing
    }
  }
}

test "with a row for each repeat, every row has every variety, in an order of its own" {
  rows = shuffled_rows([1, 2, 3, 4, 5, 6], Design { repeats: 3, row_count: 3, spacing: 3 }, 7)
  for row in rows {
    expect row.size == 9 and row[4] is :standard
    for id in 1..=6 { expect row.has(:variety(id)) }
  }

  expect rows[0] != rows[1] and rows[1] != rows[2]
}

expect shuffled_rows([], Design { repeats: 3, row_count: 3, spacing: 3 }, 7) fails _
