// Ranks varieties by the middle of their plots' gains.
import ./median { twice_median }

// In grams. Two places hold a half and a quarter exactly, so nothing is ever rounded.
pub type Gain = Decimal(2)

pub fn gain_from_doubled(twice_gain: Int) -> Gain {
  claim 2 * result.units == 100 * twice_gain

  Gain.units(twice_gain * 50)
}

pub fn middle_gain(twice_gains: [Int]) -> Gain? {
  claim match twice_median(twice_gains) {
    some(four_times) => result is some(gain) and 4 * gain.units == 100 * four_times
    none => result is none
  }

  Gain.units(try twice_median(twice_gains) * 25)
}

// A variety comes just after all those that did better. One with no result has no rank.
pub fn rank_among(middles: [Gain], own: Gain) -> Int {
  claim (result == 1) == every other in middles { other <= own }

  1 + middles.count(other => other > own)
}

pub proof fn better_results_rank_higher(middles: [Gain], a: Gain, b: Gain) {
  require middles.has(a) and middles.has(b)
  claim (a > b) == (rank_among(middles, a) < rank_among(middles, b))
}

expect middle_gain([1, 0]) == 0.25
expect middle_gain([-400, 3, -7]) == -3.5

test "varieties that tie share a rank, and the next rank is left out" {
  middles: List<Gain> = [5, -2, 5, 9]
  expect middles.map(it => rank_among(middles, it)) == [2, 4, 2, 1]
}
