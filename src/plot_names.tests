// Every plot's name can be read whole, in the layout and in the rows.
import test_tabs { BrowserTab, css }
import server/scenarios
import ./account { signed_in }
import ./helpers { Harvest }
import ./layout { as_first_numbered }
import ./main { play }
import ./model/plan { Seed, VarietyDetails, VarietyName }
import ./people { invited }
import ./stages
import ./trials { new_trial }
import ./varieties

with scenarios

with test_tabs

// A trial in planning, whose one row has the standard in every fourth plot, and these between.
fn row_of(names: [VarietyName], size: Int) -> Harvest {
  (breeder, (ada, _), (sam, _)) = (signed_in("breeder"), invited("Ada", :assistant), invited("Sam"))
  id = new_trial(breeder)
  for name in names {
    breeder.send(Server.varieties.add(id, VarietyDetails { name }))
  }

  breeder.send(Server.layout.add_row(id))
  for at in 1..size {
    seed = if at % 4 == 0 { Seed.standard } else { :variety((at % 4 - 1) % names.size + 1) }
    breeder.send(Server.layout.add_plot(id, as_first_numbered(), 0, seed))
  }

  Harvest { id, breeder, ada, sam }
}

// The paper is A4, upright, less a browser's usual margins.
table Medium | width: Int {
  phone      | 390
  laptop     | 1_280
  paper      | 718
}

fn show_on(tab: BrowserTab, medium: Medium) {
  tab.set_printing(medium is :paper)
  tab.resize(medium.width, 1_000)
}

const sister_lines: List<VarietyName> = [
  "Kentucky Wonder F5-1",
  "Kentucky Wonder F5-2",
  "KentuckyWonderProviderBackcrossLineF5A01",
]

test "sister lines can be told apart in a row of 13, whose plots and bars stand on one line" {
  play(() => {
    (trial, screen) = (row_of(sister_lines, 13), each("layout", "rows"))
    if screen == "rows" {
      trial.breeder.send(Server.stages.start_harvest(trial.id))
      trial.settle_row(List.filled_by(13, at => 900 + 25 * at))
    }

    tab = trial.breeder.open_tab("/trials/{trial.id}/{screen}")
    for medium in Medium.all {
      show_on(tab, medium)
      expect tab.texts(css(".plot-name"))[1..4] == sister_lines.map(it => Text(it))
      expect not tab.overflows_horizontally(css("html, .plot, .plot-name"))
      heights = tab.bounding_boxes(css(".plot-name")).map(it => it.height)
      expect heights[0] < heights[3]
      lined_up = tab.bounding_boxes(css(if screen == "rows" { ".track" } else { ".plot" }))
      expect Set.of(lined_up.map(it => (it.y.round().to_int(), it.height.round().to_int()))).size
        == 1
    }
  })
}
