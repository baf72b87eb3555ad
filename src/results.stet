// A trial's scored rows and its ranking. Nothing here is saved, so they can't fall out of step with
// the weights.
import fields
import server/backend { User }
import ../share/plots { plot_number }
import ./access
import ./model/flagging
import ./model/plan { Plan, Seed, Variety }
import ./model/ranking { Gain }
import ./model/scoring { Outcome, Plot, Score }
import ./model/total
import ./model/trial { Trial }
import ./roles { Role }
import ./rules/questions
import ./state { State }
import ./varieties

// `outcome` is the total of `pickings`. `baseline` is the average of the plot's two standards. Only
// a scored plot has that and a gain.
pub data ResultPlot {
  key number: Int,
  seed: Seed,
  name: Text,
  pickings: List<Outcome>,
  outcome: Outcome,
  score: Score,
  baseline: Gain? = none,
  gain: Gain? = none,
}

pub data Contender {
  key id: Int,
  name: Text,
  student: Text,
  is_mine: Bool,
  rank: Int? = none,
  middle: Gain?,
  gains: List<Gain>,
  plot_count: Int,
}

pub Contender is fields.Fields

// These cover pickings 1 to `up_to`, of the trial's `pickings`. The ranking has the best first, and
// then those that have no score.
pub data Results {
  standard: Text,
  up_to: Int,
  pickings: Int,
  rows: List<List<ResultPlot>>,
  ranking: List<Contender>,
}

// If `up_to` names no picking, as when that has been removed, they run to the latest settled one.
export query of_trial(user: User, db: State, trial_id: Text, up_to: Int? = none) -> Results {
  claim never uses flagging.flags_of
  claim if succeeds {
    db.trials.row(trial_id) is some(found)
      and result.pickings == found.pickings
      and 1 <= result.up_to <= found.pickings
      and if up_to is some(chosen) and 1 <= chosen <= found.pickings {
        result.up_to == chosen
      } else {
        result.up_to == latest_settled(db, trial_id, found)
      }
  }

  // Every plot of the layout is sent, with the total of its own records over the same pickings as
  // every other, and is scored in its own row.
  claim if succeeds {
    questions.opened(db.plans.row(trial_id)) is some(planned)
      and result.rows.size == planned.rows.size
      and every row, sent in result.rows {
        shows_row(sent, planned, row) and is_scored(sent) and every plot in sent {
          adds_up(plot, access.approved_outcomes(db, trial_id, result.up_to, plot.number))
        }
      }
  }

  // Each variety is listed once, and is judged by all of its own scored plots and no others.
  claim if succeeds {
    questions.opened(db.plans.row(trial_id)) is some(planned)
      and is_permutation(
        result.ranking.map(it => (it.id, it.name)),
        planned.varieties.map(it => (it.id, Text(it.details.name))),
      )
      and every listed in result.ranking { sums_up(listed, result.rows.flat_map(it => it)) }
  }

  claim if succeeds { is_ranked(result.ranking) }

  // A student or a breeder is never refused them. State.invariants shows that each plan is like
  // this.
  claim if (user.role == Role.student.rank() or user.role == Role.breeder.rank())
      and db.trials.row(trial_id) is not none
      and questions.knows_its_seeds(db.plans.row(trial_id)) {
    succeeds
  }

  saved = access.plan(db, user, trial_id)
  found = access.trial(db, user, trial_id)
  last = if up_to is some(chosen) and 1 <= chosen <= found.pickings {
    chosen
  } else {
    latest_settled(db, trial_id, found)
  }

  outcomes = access.outcomes(db, user, trial_id, last)
  rows = List.filled_by(saved.rows.size, row => scored_row(saved, row, outcomes))
  all_plots = rows.flat_map(it => it)
  contenders = saved.varieties.map(entered => contender(db, user, entered, all_plots))
  in_order = ranked(contenders)
  proof permutation_map(in_order.map(unranked), contenders.map(unranked), it => (it.id, it.name))
  prove in_order.map(unranked).map(it => (it.id, it.name)) == in_order.map(it => (it.id, it.name))
  prove contenders.map(unranked).map(it => (it.id, it.name))
    == saved.varieties.map(it => (it.id, Text(it.details.name)))
  Results {
    standard: saved.standard,
    up_to: last,
    pickings: found.pickings,
    rows,
    ranking: in_order,
  }
}

// The latest picking that's settled along with all before it, or else picking 1.
pub fn latest_settled(db: State, trial_id: Str, found: Trial) -> Int {
  claim 1 <= result <= found.pickings
  claim result == 1
    or every picking in 1..=result { is_picking_settled(db, trial_id, found, picking) }
  claim result == found.pickings
    or any picking in 1..=result + 1 { not is_picking_settled(db, trial_id, found, picking) }

  // With one picking the answer is 1 either way, so this saves reading every record twice.
  if found.pickings == 1 { return 1 }
  for picking in 1..=Int(found.pickings) {
    if not found.plots.all(number => db.is_settled(trial_id, picking, number)) {
      return max(1, picking - 1)
    }
  }

  found.pickings
}

fn scored_row(saved: Plan, row: Int, outcomes: Map<Int, List<Outcome>>) -> List<ResultPlot> {
  require 0 <= row < saved.rows.size
  claim if succeeds {
    shows_row(result, saved, row)
      and is_scored(result)
      and every plot in result { adds_up(plot, outcomes.get(plot.number) else []) }
  }

  claim if saved.knows_its_seeds() { succeeds }

  seeds = saved.rows[row]
  picked = List.filled_by(seeds.size, at => outcomes.get(plot_number(row, at)) else [])
  harvested = List.filled_by(seeds.size, at => Plot {
    is_standard: seeds[at] is :standard,
    outcome: total.total_of(picked[at]),
  })

  names = seeds.map(seed => saved.name_of(seed))
  sent = List.filled_by(seeds.size, at => {
    score = scoring.score(harvested, at)
    ResultPlot {
      number: plot_number(row, at),
      seed: seeds[at],
      name: names[at],
      pickings: total.as_counted(picked[at]),
      outcome: harvested[at].outcome,
      score,
      baseline: baseline_of(score),
      gain: gain_of(score),
    }
  })

  prove sent.map(as_harvested) == harvested
  sent
}

fn baseline_of(score: Score) -> Gain? {
  :scored(found) = score else return none
  ranking.gain_from_doubled(Int(found.left.grams) + found.right.grams)
}

fn gain_of(score: Score) -> Gain? {
  :scored(found) = score else return none
  ranking.gain_from_doubled(found.twice_gain)
}

fn contender(db: State, user: User, entered: Variety, all_plots: [ResultPlot]) -> Contender {
  claim result.id == entered.id and result.name == entered.details.name
  claim sums_up(result, all_plots)

  own = all_plots.filter(it => it.seed == :variety(entered.id))
  twice_gains =
    own.filter_map(it => if it.score is :scored(found) { some(found.twice_gain) } else { none })
  Contender {
    id: entered.id,
    name: entered.details.name,
    student: varieties.student_name(db, entered),
    is_mine: entered.details.student_id == user.id,
    middle: ranking.middle_gain(twice_gains),
    gains: twice_gains.sorted().map(ranking.gain_from_doubled),
    plot_count: own.size,
  }
}

fn ranked(contenders: [Contender]) -> List<Contender> {
  claim is_permutation(result.map(unranked), contenders.map(unranked))
  claim is_ranked(result)

  middles = contenders.filter_map(it => it.middle)
  with_ranks = contenders.map(it => Contender {
    ..it,
    rank: it.middle.map(own => ranking.rank_among(middles, own)),
  })

  // Giving out the ranks changes nothing else, so each is right of this list too.
  prove with_ranks.map(unranked) == contenders.map(unranked)
  prove with_ranks.filter_map(it => it.middle) == middles
  prove every one in with_ranks { has_its_rank(one, with_ranks) } by {
    counts_those_ahead(with_ranks, one)
  }

  spec unsorted = with_ranks
  listed = with_ranks.sorted_by(it => (it.rank is none, it.rank else 0, it.name[..]))
  prove every one in listed { has_its_rank(one, listed) } by {
    prove unsorted.has(one)
    prove listed.count(other => beats(other, one)) == unsorted.count(other => beats(other, one))
  }

  // Sorting by rank puts them in order of their results.
  prove every one in listed {
    every other in listed {
      if beats(one, other) and other.rank is some(lower) {
        one.rank is some(higher) and higher < lower
      }
    }
  } by {
    if (one.middle, other.middle) is (some(a), some(b)) {
      ranking.better_results_rank_higher(middles, a, b)
    }
  }

  listed
}

proof fn counts_those_ahead(listed: [Contender], one: Contender) {
  claim if one.middle is some(own) {
    listed.filter_map(it => it.middle).count(other => other > own)
      == listed.count(other => beats(other, one))
  }
}

// ## What the claims mean

spec fn shows_row(sent: [ResultPlot], planned: Plan, row: Int) -> Bool {
  sent.size == planned.rows[row].size and every at, plot in sent {
    plot.number == plot_number(row, at)
      and plot.seed == planned.rows[row][at]
      and names_its_seed(plot, planned)
  }
}

spec fn names_its_seed(plot: ResultPlot, planned: Plan) -> Bool {
  :variety(id) = plot.seed else return plot.name == planned.standard
  any entered in planned.varieties { entered.id == id and entered.details.name == plot.name }
}

spec fn is_picking_settled(db: State, trial_id: Str, found: Trial, picking: Int) -> Bool {
  every number in found.plots { db.is_settled(trial_id, picking, number) }
}

spec fn adds_up(plot: ResultPlot, picked: [Outcome]) -> Bool {
  plot.outcome == total.total_of(picked) and plot.pickings == total.as_counted(picked)
}

spec fn as_harvested(plot: ResultPlot) -> Plot {
  Plot { is_standard: plot.seed is :standard, outcome: plot.outcome }
}

spec fn is_scored(row: [ResultPlot]) -> Bool {
  every at, plot in row {
    plot.score == scoring.score(row.map(as_harvested), at) and shows_its_gain(plot)
  }
}

spec fn shows_its_gain(plot: ResultPlot) -> Bool {
  :scored(found) = plot.score else return plot.gain is none and plot.baseline is none
  (some(baseline), some(gain)) = (plot.baseline, plot.gain) else return false
  2 * baseline.units == 100 * (found.left.grams + found.right.grams)
    and 2 * gain.units == 100 * found.twice_gain
}

spec fn sums_up(listed: Contender, all_plots: [ResultPlot]) -> Bool {
  own = all_plots.filter(it => it.seed == :variety(listed.id))
  twice_gains =
    own.filter_map(it => if it.score is :scored(found) { some(found.twice_gain) } else { none })
  listed.middle == ranking.middle_gain(twice_gains)
    and listed.gains == twice_gains.sorted().map(ranking.gain_from_doubled)
    and listed.plot_count == own.size
}

spec fn unranked(listed: Contender) -> Contender { Contender { ..listed, rank: none } }

spec fn beats(one: Contender, other: Contender) -> Bool {
  one.middle is some(higher)
    and (other.middle is none or (other.middle is some(lower) and higher > lower))
}

spec fn has_its_rank(one: Contender, listed: [Contender]) -> Bool {
  if one.middle is none { return one.rank is none }
  one.rank == 1 + listed.count(other => beats(other, one))
}

spec fn is_ranked(listed: [Contender]) -> Bool {
  every i, one in listed {
    has_its_rank(one, listed) and every above in 0..i { not beats(one, listed[above]) }
  }
}
