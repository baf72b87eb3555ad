// Compares the flags with a plain model of the rules.

fn plain_flag(plots: [Picked], at: Int) -> Flag? {
  grams = try plots[at].grams
  var ripe = List<Int>(), others = List<Int>()
  for i, plot in plots {
    weight = plot.grams else continue
    if weight == 0 { continue }
    ripe.push(weight)
    if i != at and plot.seed is not none and plot.seed == plots[at].seed { others.push(weight) }
  }

  if others.size >= 2 {
    spread = Spread { lightest: try others.min(), heaviest: try others.max() }
    if others.all(it => grams > 2 * it) { return :for_variety(:heavy, spread) }
    if others.all(it => 2 * grams < it) { return :for_variety(:light, spread) }
    return none
  }

  if grams == 0 or ripe.size < 5 { return none }
  ripe.sort()
  middle = F64(ripe[(ripe.size - 1) / 2] + ripe[ripe.size / 2]) / 2.0
  if F64(grams) > middle * 2.0 { return :for_picking(:heavy) }
  if F64(grams) < middle / 2.0 { :for_picking(:light) } else { none }
}

// With so few weights, ties and exact halves are common.
type FewGrams = Int where 0 <= it <= 12
type Sown = standard | ruby | jade

test "any picking's flags agree with a plain model" (
  drawn: List<(Sown, FewGrams?)>,
  is_blind: Bool,
) {
  plots = drawn.map(((sown, grams)) => {
    seed: Seed = if sown is :standard { :standard } else { :variety(Int(sown)) }
    Picked { seed: if is_blind { none } else { seed }, grams: grams.map(it => Int(it)) }
  })

  expect flags_of(plots) == List.filled_by(plots.size, at => plain_flag(plots, at))
}
