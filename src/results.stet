// A trial's scored rows and its ranking. Nothing here is saved, so they can't fall out of step with
// the weights.
import fields
import server/backend { User }
import ../share/plots { plot_number }
import ./access
import ./model/plan { Plan, Seed, Variety }
import ./model/ranking { Gain }
import ./model/scoring { Outcome, Plot, Score }
import ./rules
import ./state { State }
import ./varieties

// `baseline` is the average of the plot's two standards. Only a scored plot has that and a gain.
pub data ResultPlot {
  key number: Int,
  seed: Seed,
  name: Text,
  outcome: Outcome,
  score: Score,
  baseline: Gain? = none,
  gain: Gain? = none,
}

pub data Contender {
  key id: Int,
  name: Text,
  student: Text,
  is_mine: Bool,
  rank: Int? = none,
  middle: Gain?,
  gains: List<Gain>,
  plot_count: Int,
}

pub Contender is fields.Fields

// The ranking has the best first, and then those that have no score.
pub data Results { standard: Text, rows: List<List<ResultPlot>>, ranking: List<Contender> }

export query of_trial(user: User, db: State, trial_id: Text) -> Results {
  // Every plot of the layout is sent, with its own record's outcome, and is scored in its own row.
  claim if succeeds {
    rules.opened(db.plans.row(trial_id)) is some(planned)
      and result.rows.size == planned.rows.size
      and every row, sent in result.rows {
        shows_row(sent, planned, row) and is_scored(sent) and every plot in sent {
          plot.outcome == access.approved_outcome(db, trial_id, plot.number)
        }
      }
  }

  saved = access.plan(db, user, trial_id)
  outcomes = access.outcomes(db, user, trial_id)
  rows = List.filled_by(saved.rows.size, row => scored_row(saved, row, outcomes))
  all_plots = rows.flat_map(it => it)
  contenders = saved.varieties.map(entered => contender(db, user, entered, all_plots))
  Results { standard: saved.standard, rows, ranking: ranked(contenders) }
}

fn scored_row(saved: Plan, row: Int, outcomes: Map<Int, Outcome>) -> List<ResultPlot> {
  require 0 <= row < saved.rows.size
  claim if succeeds {
    shows_row(result, saved, row)
      and is_scored(result)
      and every plot in result { plot.outcome == (outcomes.get(plot.number) else :pending) }
  }

  seeds = saved.rows[row]
  harvested = List.filled_by(seeds.size, at => Plot {
    is_standard: seeds[at] is :standard,
    outcome: outcomes.get(plot_number(row, at)) else :pending,
  })

  names = seeds.map(seed => saved.name_of(seed))
  sent = List.filled_by(seeds.size, at => {
    score = scoring.score(harvested, at)
    ResultPlot {
      number: plot_number(row, at),
      seed: seeds[at],
      name: names[at],
      outcome: harvested[at].outcome,
      score,
      baseline: baseline_of(score),
      gain: gain_of(score),
    }
  })

  prove sent.map(as_harvested) == harvested
  sent
}

fn baseline_of(score: Score) -> Gain? {
  :scored(found) = score else return none
  ranking.gain_from_doubled(Int(found.left.grams) + found.right.grams)
}

fn gain_of(score: Score) -> Gain? {
  :scored(found) = score else return none
  ranking.gain_from_doubled(found.twice_gain)
}

fn contender(db: State, user: User, entered: Variety, all_plots: [ResultPlot]) -> Contender {
  own = all_plots.filter(it => it.seed == :variety(entered.id))
  twice_gains =
    own.filter_map(it => if it.score is :scored(found) { some(found.twice_gain) } else { none })
  Contender {
    id: entered.id,
    name: entered.details.name,
    student: varieties.student_name(db, entered),
    is_mine: entered.details.student_id == user.id,
    middle: ranking.middle_gain(twice_gains),
    gains: twice_gains.sorted().map(ranking.gain_from_doubled),
    plot_count: own.size,
  }
}

fn ranked(take contenders: List<Contender>) -> List<Contender> {
  middles = contenders.filter_map(it => it.middle)
  for edit it in contenders {
    it.rank = it.middle.map(own => ranking.rank_among(middles, own))
  }

  contenders.sorted_by(it => (it.rank is none, it.rank else 0, it.name[..]))
}

// ## What the claims mean

spec fn shows_row(sent: [ResultPlot], planned: Plan, row: Int) -> Bool {
  sent.size == planned.rows[row].size and every at, plot in sent {
    plot.number == plot_number(row, at)
      and plot.seed == planned.rows[row][at]
      and names_its_seed(plot, planned)
  }
}

spec fn names_its_seed(plot: ResultPlot, planned: Plan) -> Bool {
  :variety(id) = plot.seed else return plot.name == planned.standard
  any entered in planned.varieties { entered.id == id and entered.details.name == plot.name }
}

spec fn as_harvested(plot: ResultPlot) -> Plot {
  Plot { is_standard: plot.seed is :standard, outcome: plot.outcome }
}

spec fn is_scored(row: [ResultPlot]) -> Bool {
  every at, plot in row {
    plot.score == scoring.score(row.map(as_harvested), at) and shows_its_gain(plot)
  }
}

spec fn shows_its_gain(plot: ResultPlot) -> Bool {
  :scored(found) = plot.score else return plot.gain is none and plot.baseline is none
  (some(baseline), some(gain)) = (plot.baseline, plot.gain) else return false
  2 * baseline.units == 100 * (found.left.grams + found.right.grams)
    and 2 * gain.units == 100 * found.twice_gain
}
