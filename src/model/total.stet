// Adds up a plot's pickings. Each function takes their outcomes in order, from picking 1.
import ./scoring { Outcome }

// A plot has a total only if every picking has a weight, so none is left out or counted as zero.
pub fn total_of(picked: [Outcome]) -> Outcome {
  claim (result is :lost) == any one in picked { one is :lost }
  claim (result is :weighed(_)) == (picked.size > 0 and every one in picked { one is :weighed(_) })
  claim if result is :weighed(grams) {
    grams == picked.sum(one => if one is :weighed(part) { Int(part) } else { 0 })
  }

  if picked.has(:lost) { return :lost }
  if picked.is_empty() { return :pending }
  var total = 0
  for one in picked {
    :weighed(grams) = one else return :pending
    total += grams
  }

  :weighed(total)
}

// From a plot's first loss on, it's lost whatever has been approved for it.
pub fn as_counted(picked: [Outcome]) -> List<Outcome> {
  claim result.size == picked.size and every at, one in result {
    one == if any earlier in 0..at { picked[earlier] is :lost } { Outcome.lost } else { picked[at] }
  }

  List.filled_by(picked.size, at => if picked[..at].has(:lost) { Outcome.lost } else { picked[at] })
}

expect total_of([:weighed(700), :weighed(0), :weighed(400)]) == :weighed(1_100)
expect total_of([:weighed(700), :pending, :weighed(400)]) is :pending
expect total_of([:pending, :lost, :weighed(400)]) is :lost

expect as_counted([:pending, :weighed(5), :lost, :weighed(9)])
  == [:pending, :weighed(5), :lost, :lost]
