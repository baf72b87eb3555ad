// Spots a weight that may be a slip, such as an extra zero. Varieties ripen at different times, so
// a plot is compared with its own variety where it can be, and otherwise with the whole picking.
import ./median { twice_median }
import ./plan { Seed }

// One plot in one picking. `seed` is none if the flags are for someone who mayn't know it.
pub data Picked { seed: Seed?, grams: Int? }

pub type Direction = heavy | light
pub data Spread { lightest: Int, heaviest: Int }
pub type Oddity = for_variety(direction: Direction, others: Spread) | for_picking(Direction)

// Fewer weights than these say too little about what's usual.
const least_of_variety = 2
const least_of_picking = 5

// Takes all the plots of one picking, and returns the flag of each.
pub fn oddities(plots: [Picked]) -> List<Oddity?> {
  by_seed = ripe_by_seed(plots)
  twice_usual = usual_weight(plots.filter_map(it => it.grams))
  plots.map(plot => {
    grams = try plot.grams
    if plot.seed is some(seed)
        and by_seed.get(seed) is some(ripe)
        and spread_without(grams, ripe) is some(others) {
      against_variety(grams, others)
    } else {
      against_picking(grams, try twice_usual)
    }
  })
}

// Each variety's weights above 0 g, lightest first.
fn ripe_by_seed(plots: [Picked]) -> Map<Seed, List<Int>> {
  var by_seed = Map<Seed, List<Int>>()
  for plot in plots {
    if plot.seed is some(seed) and plot.grams is some(grams) and grams > 0 {
      by_seed.get_or_insert(seed, []).push(grams)
    }
  }

  for _, edit ripe in by_seed { ripe.sort() }
  by_seed
}

// `ripe` is in order, and has the plot's own weight too, unless that's 0 g.
fn spread_without(own: Int, ripe: [Int]) -> Spread? {
  other_count = if own > 0 { ripe.size - 1 } else { ripe.size }
  if other_count < least_of_variety { return none }
  last = ripe.size - 1
  Spread {
    lightest: if ripe[0] == own { ripe[1] } else { ripe[0] },
    heaviest: if ripe[last] == own { ripe[last - 1] } else { ripe[last] },
  }
}

fn against_variety(grams: Int, others: Spread) -> Oddity? {
  if grams > 2 * others.heaviest { return :for_variety(:heavy, others) }
  if 2 * grams < others.lightest { :for_variety(:light, others) } else { none }
}

// Returns twice the middle weight of the plots that had something ripe.
fn usual_weight(weights: [Int]) -> Int? {
  ripe = weights.filter(it => it > 0)
  if ripe.size < least_of_picking { none } else { twice_median(ripe) }
}

// A weight is odd if it's over twice or under half the middle one. A late variety may well have
// nothing ripe, so 0 g isn't.
fn against_picking(grams: Int, twice_usual: Int) -> Oddity? {
  if grams > twice_usual { return :for_picking(:heavy) }
  if 0 < 4 * grams < twice_usual { :for_picking(:light) } else { none }
}

expect usual_weight([1, 2, 3, 4]) is none
expect usual_weight([0, 1, 2, 3, 4]) is none
expect usual_weight([1, 2, 1_000, 9_000, 9_000]) == 2_000
expect usual_weight([0, 0, 0, 1, 2, 1_000, 9_000, 9_000]) == 2_000
expect [0, 1].map(it => against_picking(it, 2_000)) == [none, :for_picking(:light)]

expect [499, 500, 2_000, 2_001].map(it => against_picking(it, 2_000))
  == [:for_picking(:light), none, none, :for_picking(:heavy)]
