// Spots a weight that may be a slip, such as an extra zero. Varieties ripen at different times, so
// a plot is compared with its own variety where it can be, and otherwise with the whole picking.
import ./median { twice_median }
import ./plan { Seed }

// One plot in one picking. `seed` is none if the flags are for someone who mayn't know it.
pub data Picked { seed: Seed?, grams: Int? }

pub type Direction = heavy | light
pub data Spread { lightest: Int, heaviest: Int }
pub type Flag = for_variety(direction: Direction, others: Spread) | for_picking(Direction)

// Fewer weights than these say too little about what's usual.
const least_of_variety = 2
const least_of_picking = 5

// Takes all the plots of one picking, and returns the flag of each.
pub fn flags_of(plots: [Picked]) -> List<Flag?> {
  claim result.size == plots.size and every at, flag in result { is_right_flag(plots, at, flag) }

  by_seed = ripe_by_seed(plots)
  twice_usual = usual_weight(plots.filter_map(it => it.grams))
  List.filled_by(plots.size, at => flag_at(plots, at, by_seed, twice_usual))
}

fn flag_at(plots: [Picked], at: Int, by_seed: Map<Seed, List<Int>>, twice_usual: Int?) -> Flag? {
  require 0 <= at < plots.size
  proved require every seed: Seed { (by_seed.get(seed) else []) == ripe_of(plots, seed).sorted() }
  proved require is_usual(plots.filter_map(it => it.grams).filter(it => it > 0), twice_usual)
  claim is_right_flag(plots, at, result)

  grams = try plots[at].grams
  if plots[at].seed is some(seed) {
    proof leaves_out_own(
      ripe_of(plots[..at], seed),
      grams,
      ripe_of(plots[at + 1..], seed),
      by_seed.get(seed) else [],
    )
    if by_seed.get(seed) is some(ripe) and spread_without(grams, ripe) is some(others) {
      return against_variety(grams, others)
    }
  }

  against_picking(grams, try twice_usual)
}

// Each variety's weights above 0 g, lightest first.
fn ripe_by_seed(plots: [Picked]) -> Map<Seed, List<Int>> {
  claim every seed: Seed { (result.get(seed) else []) == ripe_of(plots, seed).sorted() }

  var by_seed = Map<Seed, List<Int>>()
  for done, plot in plots {
    invariant every seed: Seed { (by_seed.get(seed) else []) == ripe_of(plots[..done], seed) }

    if plot.seed is some(seed) and plot.grams is some(grams) and grams > 0 {
      by_seed.get_or_insert(seed, []).push(grams)
    }
  }

  Map.of(by_seed.keys(), seed => (seed, by_seed[seed].sorted()))
}

// `ripe` is in order, and has the plot's own weight too, unless that's 0 g.
fn spread_without(own: Int, ripe: [Int]) -> Spread? {
  other_count = if own > 0 { ripe.size - 1 } else { ripe.size }
  if other_count < least_of_variety { return none }
  last = ripe.size - 1
  Spread {
    lightest: if ripe[0] == own { ripe[1] } else { ripe[0] },
    heaviest: if ripe[last] == own { ripe[last - 1] } else { ripe[last] },
  }
}

fn against_variety(grams: Int, others: Spread) -> Flag? {
  if grams > 2 * others.heaviest { return :for_variety(:heavy, others) }
  if 2 * grams < others.lightest { :for_variety(:light, others) } else { none }
}

// Returns twice the middle weight of the plots that had something ripe.
fn usual_weight(weights: [Int]) -> Int? {
  claim is_usual(weights.filter(it => it > 0), result)

  ripe = weights.filter(it => it > 0)
  if ripe.size < least_of_picking { none } else { twice_median(ripe) }
}

// A weight is flagged if it's over twice or under half the middle one. A late variety may well have
// nothing ripe, so 0 g isn't.
fn against_picking(grams: Int, twice_usual: Int) -> Flag? {
  if grams > twice_usual { return :for_picking(:heavy) }
  if 0 < 4 * grams < twice_usual { :for_picking(:light) } else { none }
}

expect usual_weight([1, 2, 3, 4]) is none
expect usual_weight([0, 1, 2, 3, 4]) is none
expect usual_weight([1, 2, 1_000, 9_000, 9_000]) == 2_000
expect usual_weight([0, 0, 0, 1, 2, 1_000, 9_000, 9_000]) == 2_000
expect [0, 1].map(it => against_picking(it, 2_000)) == [none, :for_picking(:light)]

expect [499, 500, 2_000, 2_001].map(it => against_picking(it, 2_000))
  == [:for_picking(:light), none, none, :for_picking(:heavy)]

// ## What `flags_of` claims

spec fn ripe_of(plots: [Picked], seed: Seed) -> [Int] {
  plots.filter_map(it => if it.seed == seed and it.grams is some(grams) and grams > 0 {
    some(grams)
  } else {
    none
  })
}

spec fn others_of_variety(plots: [Picked], at: Int) -> [Int] {
  seed = plots[at].seed else return []
  ripe_of(plots[..at], seed) + ripe_of(plots[at + 1..], seed)
}

spec fn Spread.spans(self, weights: [Int]) -> Bool {
  weights.has(@lightest)
    and weights.has(@heaviest)
    and every it in weights { @lightest <= it <= @heaviest }
}

// The whole rule, for one of a picking's plots.
pub spec fn is_right_flag(plots: [Picked], at: Int, flag: Flag?) -> Bool {
  grams = plots[at].grams else return flag is none
  others = others_of_variety(plots, at)
  if others.size >= 2 {
    is_right_for_variety(grams, others, flag)
  } else {
    is_right_for_picking(grams, plots.filter_map(it => it.grams).filter(it => it > 0), flag)
  }
}

spec fn is_right_for_variety(grams: Int, others: [Int], flag: Flag?) -> Bool {
  is_heavy = every it in others { grams > 2 * it }
  is_light = every it in others { 2 * grams < it }
  match flag {
    some(:for_variety(:heavy, shown)) => is_heavy and shown.spans(others)
    some(:for_variety(:light, shown)) => is_light and shown.spans(others)
    some(:for_picking(_)) => false
    none => not is_heavy and not is_light
  }
}

spec fn is_right_for_picking(grams: Int, ripe: [Int], flag: Flag?) -> Bool {
  if grams <= 0 or ripe.size < 5 { return flag is none }
  twice_middle = ripe.sorted()[(ripe.size - 1) / 2] + ripe.sorted()[ripe.size / 2]
  if grams > twice_middle { return flag == :for_picking(:heavy) }
  if 4 * grams < twice_middle { flag == :for_picking(:light) } else { flag is none }
}

// ## Steps of that proof

spec fn is_usual(ripe: [Int], twice_usual: Int?) -> Bool {
  doubled = twice_usual else return ripe.size < 5
  ripe.size >= 5 and doubled == ripe.sorted()[(ripe.size - 1) / 2] + ripe.sorted()[ripe.size / 2]
}

spec fn if_ripe(grams: Int) -> [Int] {
  if grams > 0 { [grams] } else { [] }
}

proof fn leaves_out_own(before: [Int], own: Int, after: [Int], ripe: [Int]) {
  require ripe == (before + if_ripe(own) + after).sorted() and every it in before + after { it > 0 }
  claim (spread_without(own, ripe) is none) == (before.size + after.size < 2)
  claim if spread_without(own, ripe) is some(found) { found.spans(before + after) }
}
