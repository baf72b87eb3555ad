// Spots a weight that may be a slip, such as an extra zero. It compares a plot with the whole
// picking, and not with its own variety, so a flag says nothing of what grows there.
import ./median { twice_median }

pub type Oddity = heavy | light

// Fewer weights than this say too little about what's usual.
const least_weights = 5

// Returns twice the middle weight of the plots that had something ripe.
pub fn usual_weight(weights: [Int]) -> Int? {
  ripe = weights.filter(it => it > 0)
  if ripe.size < least_weights { none } else { twice_median(ripe) }
}

// A weight is odd if it's over twice or under half the middle one. A late variety may well have
// nothing ripe, so 0 g isn't.
pub fn oddity_of(grams: Int, twice_usual: Int) -> Oddity? {
  if grams > twice_usual { return :heavy }
  if 0 < 4 * grams < twice_usual { :light } else { none }
}

expect usual_weight([1, 2, 3, 4]) is none
expect usual_weight([0, 1, 2, 3, 4]) is none
expect usual_weight([1, 2, 1_000, 9_000, 9_000]) == 2_000
expect usual_weight([0, 0, 0, 1, 2, 1_000, 9_000, 9_000]) == 2_000
expect [0, 1].map(it => oddity_of(it, 2_000)) == [none, :light]
expect [499, 500, 2_000, 2_001].map(it => oddity_of(it, 2_000)) == [:light, none, none, :heavy]
