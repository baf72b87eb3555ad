// The flags on weights that may be slips, as the review and the field sheet show them.
import test_tabs { BrowserTab, becomes_true, css }
import server/scenarios { TestClient }
import ./helpers { Harvest, harvest_of, planted_trial }
import ./main { play }
import ./model/flagging { Spread }
import ./model/record { Grams }
import ./sheet
import ./stages

with scenarios, test_tabs

// The standard is in 101, 104, 107 and 110, Ruby in 102, 105 and 108, and Jade in the rest.
const ten_plots = "SRJSRJSRJS"
const early_ruby: List<Grams> = [200, 900, 210, 220, 950, 190, 180, 1_000, 230, 240]

fn ten_plots_weighing(weights: [Grams]) -> Harvest {
  harvest = harvest_of([ten_plots])
  harvest.weigh_row(weights)
  harvest
}

fn flags_on(tab: BrowserTab) -> List<Text> { tab.texts(css(".flag")) }

// Opens each plot in turn, and returns those that have a flag.
fn sheet_flags(harvest: Harvest, reader: TestClient) -> List<(Int, Text)> {
  tab = reader.open_tab("/trials/{harvest.id}/sheet?picking={harvest.picking}")
  var found = List<(Int, Text)>()
  for plot in reader.send(Server.sheet.plots(harvest.id)).plots {
    tab.click(css(".stake strong", text: "{plot.number}"))
    for flag in flags_on(tab) { found.push((plot.number, flag)) }
  }

  tab.close()
  found
}

// The breeder sees just these, both on the field sheet and in the review.
fn expect_flags(harvest: Harvest, expected: List<(Int, Text)>) {
  expect sheet_flags(harvest, harvest.breeder) == expected
  tab = harvest.breeder.open_tab("/trials/{harvest.id}/review")
  expect tab.texts(css("tr:has(.flag) a")) == expected.map(((number, _)) => "{number}")
  expect flags_on(tab) == expected.map(((_, flag)) => flag)
  tab.close()
}

test "an early variety isn't flagged for being heavier than the rest" {
  play(() => expect_flags(ten_plots_weighing(early_ruby), []))
}

test "a weight that's light for its variety is flagged, and is approved and scored as it is" {
  play(() => {
    harvest = ten_plots_weighing(early_ruby)
    harvest.weigh(108, 190)
    expect_flags(harvest, [(108, "Unusually light for its variety (others: 900 to 950 g)")])
    harvest.breeder.open_tab("/trials/{harvest.id}/review").click("Approve plot 108")
    harvest.approve([107, 110])
    scored = harvest.results().rows[0][7]
    expect scored.outcome == :weighed(190) and scored.gain == -20
  })
}

test "the standard counts as a variety for flags" {
  play(() => {
    harvest = ten_plots_weighing(early_ruby)
    harvest.weigh(110, 2_400)
    expect_flags(harvest, [(110, "Unusually heavy for its variety (others: 180 to 220 g)")])
  })
}

test "a weight is flagged under half the lightest of the others, or over twice the heaviest" {
  play(() => {
    harvest = ten_plots_weighing([])
    for (number, grams) in [(102, 900), (105, 950)] { harvest.weigh(number, grams) }
    for grams in [0, 449] {
      harvest.weigh(108, grams)
      expect_flags(harvest, [(108, "Unusually light for its variety (others: 900 to 950 g)")])
    }

    for grams in [450, 1_900] {
      harvest.weigh(108, grams)
      expect_flags(harvest, [])
    }

    harvest.weigh(108, 1_901)
    expect_flags(harvest, [(108, "Unusually heavy for its variety (others: 900 to 950 g)")])
    harvest.weigh(105, 900)
    expect_flags(harvest, [(108, "Unusually heavy for its variety (others: 900 g)")])
  })
}

test "where most plots have nothing ripe, only a slip is flagged" {
  play(() => {
    harvest = ten_plots_weighing([0, 120, 0, 0, 140, 0, 0, 130, 0, 0])
    expect_flags(harvest, [])
    harvest.weigh(108, 1_300)
    expect_flags(harvest, [(108, "Unusually heavy for its variety (others: 120 to 140 g)")])
  })
}

test "with too few of its variety, a weight is compared with five in the picking that are over 0 g" {
  play(() => {
    harvest = ten_plots_weighing([100, 110, 120, 130, 500, 0])
    expect_flags(harvest, [(105, "Unusually heavy for this picking")])
    harvest.weigh(104, 0)
    expect_flags(harvest, [])
  })
}

test "a flag keeps to its picking, and follows losses and entries without a reload" {
  play(() => {
    first = ten_plots_weighing(early_ruby)
    second = first.next()
    for (number, grams) in [(102, 900), (105, 950), (108, 190)] { second.weigh(number, grams) }
    light = "Unusually light for its variety (others: 900 to 950 g)"
    expect_flags(second, [(108, light)])
    expect sheet_flags(first, first.breeder) == []

    tabs = ["review", "sheet?plot=108"].map(it => first.breeder.open_tab("/trials/{first.id}/{it}"))
    expect tabs.all(it => flags_on(it) == [light])
    first.lose([105])
    expect becomes_true(15s, () => tabs.all(it => not flags_on(it).has(light)))
    expect flags_on(tabs[1]) == []

    // In picking 1, that leaves too few of Ruby's plots to compare with each other.
    heavy = "Unusually heavy for this picking"
    expect flags_on(tabs[0]) == [heavy, heavy]
    expect sheet_flags(first, first.breeder) == [(102, heavy), (108, heavy)]

    first.send_back(105, :look_again)
    expect becomes_true(15s, () => tabs.map(flags_on) == [[heavy, heavy, light], [light]])
    first.weigh(105, 950)
    expect becomes_true(15s, () => tabs.all(it => flags_on(it) == [light]))
    second.weigh(102, 1_200)
    wider = "Unusually light for its variety (others: 950 to 1,200 g)"
    expect becomes_true(15s, () => tabs.all(it => flags_on(it) == [wider]))
  })
}

test "a weight that a loss has set aside isn't flagged, and doesn't count towards a flag" {
  play(() => {
    first = harvest_of(["SRSJSS"])
    first.settle(101, 900)
    second = first.next()
    second.weigh_row([100, 110, 120, 130, 500, 9_000])

    first.lose([106])
    expect [105, 106].map(it => second.plot(it).flag)
      == [:for_variety(:heavy, Spread { lightest: 100, heaviest: 120 }), none]
    first.lose([101])
    expect second.plot(105).flag is none
  })
}

test "the longest flag can be read whole, even on a phone" {
  play(() => {
    harvest = ten_plots_weighing([])
    for (number, grams) in [(102, 99_999), (105, 100_000), (108, 10_000)] {
      harvest.weigh(number, grams)
    }

    tab = harvest.breeder.open_tab("/trials/{harvest.id}/{each("review", "sheet?plot=108")}")
    for width in [320, 390, 844, 1_200] {
      tab.resize(width, 800)
      expect flags_on(tab) == ["Unusually light for its variety (others: 99,999 to 100,000 g)"]
      expect not tab.overflows_horizontally(css("html, td, .plot-panel, .flag"))
      flag = tab.bounding_box(css(".flag"))
      expect flag.x + flag.width <= F64(width)
    }
  })
}

test "a variety's plots count in any row and with any status, but not in another trial" {
  play(() => {
    harvest = harvest_of(["SRS", "RS", "SSJRR"])
    harvest.settle(102, 900)
    for (number, grams) in [(201, 950), (303, 200), (304, 190), (305, 200)] {
      harvest.weigh(number, grams)
    }

    harvest.send_back(201, :weigh_again)
    harvest.report_lost(305, :pests)

    // Ruby has the same id and name there.
    other = Harvest { ..harvest, id: planted_trial(harvest.breeder, ["SRRS"]) }
    other.breeder.send(Server.stages.start_harvest(other.id))
    other.weigh_row([200, 200, 9_000])
    expect_flags(harvest, [(304, "Unusually light for its variety (others: 900 to 950 g)")])
    expect_flags(other, [])
  })
}

test "an assistant's flags ignore the varieties until the trial closes" {
  play(() => {
    harvest = ten_plots_weighing(early_ruby)
    harvest.weigh(108, 190)
    heavy = "Unusually heavy for this picking"
    expect sheet_flags(harvest, harvest.ada) == [(102, heavy), (105, heavy)]
    harvest.breeder.send(harvest.approving(List.filled_by(10, at => 101 + at)))
    expect sheet_flags(harvest, harvest.ada) == [(102, heavy), (105, heavy)]
    harvest.breeder.send(Server.stages.close(harvest.id))
    for reader in [harvest.ada, harvest.breeder] {
      expect sheet_flags(harvest, reader)
        == [(108, "Unusually light for its variety (others: 900 to 950 g)")]
    }
  })
}
