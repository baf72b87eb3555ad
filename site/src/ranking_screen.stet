// The varieties, ranked by their middle gain over the standard.
import icons { Icon }
import extra/data_table
import ../../src/model/ranking { Gain }
import ../../src/results { Contender, Results }
import ../../src/trials
import ./coverage { Coverage }
import ./gain_text { GainText }
import ./trial_frame { TrialFrame }
import ./words

const columns = [
  data_table.column("rank", "Rank", width: 84),
  data_table.column("name", "Variety", cell_class: "card-top"),
  data_table.column("student", "Student"),
  data_table.column("middle", "Middle gain", width: 140),
  data_table.column("spread", "Each plot's gain", width: 380, has_data: false),
  data_table.column("scored", "Plots scored", width: 120, numeric: true, has_data: false),
]

view RankingScreen(id: Text, edit up_to: Int? = none) at "/trials/{id}/ranking" in TrialFrame {
  live summary = await Server.trials.one(id)
  live found = await Server.results.of_trial(id, up_to: @up_to)
  live widest = @found.ranking.flat_map(it => it.gains.map(gain => gain.units.abs())).max() else 0
  var query = data_table.Query { page_size: 100 }
  live table = data_table.table(
    @found.ranking,
    it => "{it.id}",
    columns,
    @query,
    default_sort: "rank",
    on.query: @query = value,
  )

  <Coverage found={@found} is_final={@summary.stage is :closed} on.choose={@up_to = value}/>
  <Headlines found={@found} is_final={@summary.stage is :closed}/>
  <data_table.Table table={@table} label="Ranking" class="ranking">
    view cell(contender, field) {
      match field {
        "rank" => <Rank rank={contender.rank}/>
        "name" => <VarietyLink trial_id={id} contender={contender} up_to={@up_to}/>
        "student" => "{contender.student}"
        "middle" => if contender.middle is some(middle) {
          <GainText gain={middle}/>
        } else {
          <span class="muted">"No score"</span>
        }
        "spread" => <Spread contender={contender} widest={@widest}/>
        else => "{contender.gains.size} of {contender.plot_count}"
      }
    }
  </data_table.Table>
  <p class="muted footnote">
    "A plot's gain is its weight minus the average of the nearest {@found.standard} plot on each side. Each dot is one plot, and the bar is the middle one. Dots to the right of the line beat {@found.standard}. Lost plots are left out."
    if @summary.stage is not :closed {
      " This ranking is provisional, and counts only approved weights."
    }
  </p>
}

view Headlines(found: Results, is_final: Bool) {
  live ranked = found.ranking.filter(it => it.rank is not none)
  live leaders = @ranked.filter(it => it.rank == 1)

  if @ranked.is_empty() {
    <p class="alert">
      if is_final {
        "No plot could be scored."
      } else {
        "No plot has a score yet. Each gets one when its own weight and its two standards' have been approved."
      }
    </p>
  }

  best = @leaders.first()?.middle else return

  <dl class="headlines">
    <div class="card leader">
      <dt>
        <Icon name={icons.trophy}/>
        if found.up_to < found.pickings {
          "Leading up to picking {found.up_to}"
        } else if is_final {
          "First place"
        } else {
          "Leading so far"
        }
      </dt>
      <dd>{@leaders.map(it => it.name).join(" and ")}</dd>
      <dd>"{words.gain(best)} against {found.standard}"</dd>
    </div>
    <div class="card">
      <dt>"Ahead of {found.standard}"</dt>
      <dd>"{@ranked.count(it => (it.middle else 0) > 0)} of {@ranked.size}"</dd>
      <dd>"scored varieties"</dd>
    </div>
    for mine in found.ranking if mine.is_mine {
      <div class="card">
        <dt>"Your variety"</dt>
        <dd>{mine.name}</dd>
        <dd>
          if (mine.rank, mine.middle) is (some(rank), some(middle)) {
            "Rank {rank} of {@ranked.size}, at {words.gain(middle)}"
          } else {
            "No score"
          }
        </dd>
      </div>
    }
  </dl>
}

view Rank(rank: Int?) {
  if rank is some(place) {
    <span class="rank" class.first={place == 1}>"{place}"</span>
  } else {
    <span class="rank">"–"</span>
  }
}

view VarietyLink(trial_id: Text, contender: Contender, up_to: Int?) {
  if up_to is some(picking) {
    <a href="/trials/{trial_id}/rows?variety={contender.id}&up_to={picking}">{contender.name}</a>
  } else {
    <a href="/trials/{trial_id}/rows?variety={contender.id}">{contender.name}</a>
  }
  if contender.is_mine { <span class="badge primary mine">"Yours"</span> }
}

// Every variety is drawn to one scale, with the standard in the center.
view Spread(contender: Contender, widest: Int) {
  <div class="spread" role="img" aria-label={contender.gains.map(words.gain).join(", ")}>
    for i, gain in contender.gains key i {
      <span
        class="dot"
        class.ahead={gain > 0}
        class.behind={gain < 0}
        style.left="{percent_across(gain, widest)}%"
        data-tip={words.gain(gain)}
      ></span>
    }
    if contender.middle is some(middle) {
      <span class="middle" style.left="{percent_across(middle, widest)}%"></span>
    }
  </div>
}

fn percent_across(gain: Gain, widest: Int) -> F64 {
  (500.0 + 480.0 * F64(gain.units) / F64(max(widest, 1))).round() / 10.0
}
