// The middle of some numbers. It's kept doubled, so that halfway between two is still exact.

// Twice the middle number, or the sum of the two in the middle.
pub fn twice_median(numbers: [Int]) -> Int? {
  claim (result is none) == numbers.is_empty()
  claim if result is some(doubled) {
    doubled == numbers.sorted()[(numbers.size - 1) / 2] + numbers.sorted()[numbers.size / 2]
  }

  // Neither side of it has more than half of the numbers, so one freak result can't drag it away
  // as it would an average.
  claim if result is some(doubled) {
    2 * numbers.count(it => 2 * it < doubled) <= numbers.size
      and 2 * numbers.count(it => 2 * it > doubled) <= numbers.size
  }

  if numbers.is_empty() { return none }
  in_order = numbers.sorted()
  (low, high) = ((numbers.size - 1) / 2, numbers.size / 2)
  sum = in_order[low] + in_order[high]
  prove in_order[high..].count(it => 2 * it < sum) == 0
  prove in_order[..low + 1].count(it => 2 * it > sum) == 0
  sum
}

expect twice_median([]) is none
expect twice_median([7]) == 14
expect twice_median([900, -5, 10]) == 20
expect twice_median([4, 1, 900, 3]) == 7
