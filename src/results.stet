// A trial's scored rows and its ranking. Nothing here is saved, so they can't fall out of step with
// the weights.
import fields
import server/backend { User }
import ../share/plots { plot_number }
import ./access
import ./model/plan { Plan, Seed, Variety }
import ./model/ranking { Gain }
import ./model/scoring { Outcome, Plot, Score }
import ./state { State }
import ./varieties

// `baseline` is the average of the plot's two standards. Only a scored plot has that and a gain.
pub data ResultPlot {
  key number: Int,
  seed: Seed,
  name: Text,
  outcome: Outcome,
  score: Score,
  baseline: Gain? = none,
  gain: Gain? = none,
}

pub data Contender {
  key id: Int,
  name: Text,
  student: Text,
  is_mine: Bool,
  rank: Int? = none,
  middle: Gain?,
  gains: List<Gain>,
  plot_count: Int,
}

pub Contender is fields.Fields

// The ranking has the best first, and then those that have no score.
pub data Results { standard: Text, rows: List<List<ResultPlot>>, ranking: List<Contender> }

export query of_trial(user: User, db: State, trial_id: Text) -> Results {
  saved = access.plan(db, user, trial_id)
  outcomes = access.outcomes(db, user, trial_id)
  rows = List.filled_by(saved.rows.size, row => scored_row(saved, row, outcomes))
  all_plots = rows.flat_map(it => it)
  contenders = saved.varieties.map(entered => contender(db, user, entered, all_plots))
  Results { standard: saved.standard, rows, ranking: ranked(contenders) }
}

fn scored_row(saved: Plan, row: Int, outcomes: Map<Int, Outcome>) -> List<ResultPlot> {
  seeds = saved.rows[row]
  harvested = List.filled_by(seeds.size, at => Plot {
    is_standard: seeds[at] is :standard,
    outcome: outcomes.get(plot_number(row, at)) else :pending,
  })

  List.filled_by(seeds.size, at => {
    var plot = ResultPlot {
      number: plot_number(row, at),
      seed: seeds[at],
      name: saved.name_of(seeds[at]),
      outcome: harvested[at].outcome,
      score: scoring.score(harvested, at),
    }

    if plot.score is :scored(found) {
      plot.baseline = ranking.gain_from_doubled(Int(found.left.grams) + found.right.grams)
      plot.gain = ranking.gain_from_doubled(found.twice_gain)
    }

    plot
  })
}

fn contender(db: State, user: User, entered: Variety, all_plots: [ResultPlot]) -> Contender {
  own = all_plots.filter(it => it.seed == :variety(entered.id))
  twice_gains =
    own.filter_map(it => if it.score is :scored(found) { some(found.twice_gain) } else { none })
  Contender {
    id: entered.id,
    name: entered.details.name,
    student: varieties.student_name(db, entered),
    is_mine: entered.details.student_id == user.id,
    middle: ranking.middle_gain(twice_gains),
    gains: twice_gains.sorted().map(ranking.gain_from_doubled),
    plot_count: own.size,
  }
}

fn ranked(take contenders: List<Contender>) -> List<Contender> {
  middles = contenders.filter_map(it => it.middle)
  for edit it in contenders {
    it.rank = it.middle.map(own => ranking.rank_among(middles, own))
  }

  contenders.sorted_by(it => (it.rank is none, it.rank else 0, it.name[..]))
}
