// Scores a plot against the nearest standard on each side of it, in its own row.
import ../../share/plots { max_pickings }
import ./record { Record }

// The weight of one picking, or the total of several.
pub type Total = Int where 0 <= it <= max_pickings * 100_000

// What's known of a plot. A weight or a loss is `pending` until the breeder has approved it.
pub type Outcome = pending | lost | weighed(Total)

pub fn outcome_of(saved: Record?) -> Outcome {
  claim (result is :pending) == (saved?.latest.status != :approved)
  claim if result is :weighed(grams) { saved?.latest.reading == :weighed(grams) }
  claim if result is :lost { saved?.latest.reading is some(:lost(_)) }

  entry = saved?.latest else return :pending
  match (entry.status, entry.reading) {
    (:approved, :weighed(grams)) => :weighed(grams)
    (:approved, :lost(_)) => :lost
    else => :pending
  }
}

pub data Plot { is_standard: Bool, outcome: Outcome }

// One of the two standards that a plot is judged against.
pub data Yardstick { position: Int, grams: Total }

// The average of two weights may end in a half, so a gain is kept doubled.
pub data Comparison { left: Yardstick, right: Yardstick, twice_gain: Int }

pub type Score = scored(Comparison) | standard | lost | no_standard | pending | standard_pending

// A lost standard is skipped. A pending one isn't, since it will be the nearest once it's approved.
fn is_yardstick(plot: Plot) -> Bool { plot.is_standard and plot.outcome is not :lost }

spec fn has_usable_standard(row: [Plot], from: Int, to: Int) -> Bool {
  any i in from..to { row[i].is_standard and row[i].outcome is not :lost }
}

pub fn score(row: [Plot], at: Int) -> Score {
  require 0 <= at < row.size

  // A score is the plot's approved weight, less the average of two standards' approved weights.
  // They're on either side of it, and any standard between them has been lost.
  claim if result is :scored(Comparison { left, right, twice_gain }) {
    0 <= left.position < at < right.position < row.size
      and row[left.position] == Plot { is_standard: true, outcome: :weighed(left.grams) }
      and row[right.position] == Plot { is_standard: true, outcome: :weighed(right.grams) }
      and row[at].outcome is :weighed(own)
      and twice_gain == 2 * own - left.grams - right.grams
      and every i in left.position + 1..right.position {
        not row[i].is_standard or row[i].outcome is :lost
      }
  }

  // A plot with no score is given the true reason, and the first of these that applies.
  spec is_contender = not row[at].is_standard and row[at].outcome is not :lost
  spec is_flanked = has_usable_standard(row, 0, at) and has_usable_standard(row, at + 1, row.size)
  claim (result is :lost) == (row[at].outcome is :lost)
  claim (result is :standard) == (row[at].is_standard and row[at].outcome is not :lost)
  claim (result is :no_standard) == (is_contender and not is_flanked)
  claim (result is :pending) == (is_contender and is_flanked and row[at].outcome is :pending)
  claim if result is :standard_pending {
    any i in 0..row.size {
      row[i] == Plot { is_standard: true, outcome: :pending }
        and not has_usable_standard(row, min(i, at) + 1, max(i, at))
    }
  }

  plot = row[at]
  if plot.outcome is :lost { return :lost }
  if plot.is_standard { return :standard }
  before = row[..at].find_last_where(is_yardstick) else return :no_standard
  after = at + 1 + (row[at + 1..].find_where(is_yardstick) else return :no_standard)
  :weighed(grams) = plot.outcome else return :pending
  (:weighed(left_grams), :weighed(right_grams)) =
    (row[before].outcome, row[after].outcome) else return :standard_pending
  :scored(Comparison {
    left: Yardstick { position: before, grams: left_grams },
    right: Yardstick { position: after, grams: right_grams },
    twice_gain: 2 * Int(grams) - left_grams - right_grams,
  })
}

// No plot is left out that has earned a score.
pub proof fn scores_whenever_it_can(row: [Plot], left: Int, at: Int, right: Int) {
  require 0 <= left < at < right < row.size
  require row[left].is_standard and row[left].outcome is :weighed(_)
  require row[right].is_standard and row[right].outcome is :weighed(_)
  require not row[at].is_standard and row[at].outcome is :weighed(_)
  require every i in left + 1..right { not row[i].is_standard or row[i].outcome is :lost }
  claim score(row, at) is :scored(_)
}

// A student's score never depends on how a rival's plot did, or on whether it was lost.
pub proof fn rivals_make_no_difference(row: [Plot], other: [Plot], at: Int) {
  require 0 <= at < row.size and other.size == row.size and other[at] == row[at]
  require every i in 0..row.size {
    other[i] == row[i] or not (row[i].is_standard or other[i].is_standard)
  }

  claim score(other, at) == score(row, at)
}

// Nobody is told to wait when there's nothing left to wait for, as in a trial that has closed.
pub proof fn settled_rows_keep_nobody_waiting(row: [Plot], at: Int) {
  require 0 <= at < row.size and every plot in row { plot.outcome is not :pending }
  claim score(row, at) is not :pending | :standard_pending
}

// Nor is anyone given a score, or told that there'll be none, that the rest of the harvest could
// overturn. That takes the breeder's reopening a plot, or marking an approved one lost.
pub proof fn answers_dont_change_as_plots_are_settled(row: [Plot], later: [Plot], at: Int) {
  require 0 <= at < row.size and later.size == row.size and later[at] == row[at]
  require every i in 0..row.size {
    later[i].is_standard == row[i].is_standard
      and (row[i].outcome is :pending or later[i].outcome == row[i].outcome)
  }

  claim if score(row, at) is :scored(_) | :no_standard { score(later, at) == score(row, at) }
}
