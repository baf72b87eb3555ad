// Starting a harvest, what the breeder is told before it, and going back to planning.
import calls
import test_tabs { BrowserTab, css, wait }
import server/scenarios { TestClient, anonymous }
import ./helpers {
  Harvest, as_first_numbered, dialog_warnings, harvest_of, invited, planned_five_plots,
  planted_trial, signed_in,
}
import ./layout
import ./main { play }
import ./model/plan { Variety, VarietyDetails }
import ./model/trial { Stage }
import ./results
import ./sheet
import ./stages
import ./trials
import ./varieties

with scenarios, test_tabs

test "the harvest can't start until some plot could be scored" {
  play(() => {
    breeder = signed_in("breeder")
    id = planted_trial(breeder, [each("", "SS", "RSJ"), "S"].filter(it => not it.is_empty()))
    expect breeder.send(Server.stages.start_harvest(id)) fails e
      and e.message == "Plant at least one new variety between two standards first."
  })
}

test "starting the harvest fixes the plan, until the breeder goes back" {
  play(() => {
    breeder = signed_in("breeder")
    id = planted_trial(breeder, ["SRS"])
    tab = breeder.open_tab("/trials/{id}/layout")
    tab.click("Start the harvest")
    tab.click("Start")
    fixed = "The harvest has started, so the plan is fixed."
    expect breeder.send(Server.layout.add_plot(id, as_first_numbered(), 0, :standard)) fails e
      and e.message == fixed
    expect breeder.send(Server.varieties.add(id, VarietyDetails { name: "Late" })) fails e
      and e.message == fixed
    details = breeder.send(Server.trials.one(id)).details
    expect breeder.send(Server.trials.delete(id, calls.Seen.of(details))) fails e
      and e.message == fixed

    tab.click("More")
    tab.click("Back to planning")
    breeder.send(Server.layout.add_plot(id, as_first_numbered(), 0, :standard))
  })
}

test "a trial can't go back to planning after its first entry" {
  play(() => {
    harvest = harvest_of(["SRS"])
    harvest.weigh(102, 900)
    expect harvest.breeder.send(Server.stages.back_to_planning(harvest.id)) fails e
      and e.message.starts_with("Entries have been made")
  })
}

// ## The dialog

fn starting_dialog(breeder: TestClient, id: Str, screen: Str = "varieties") -> BrowserTab {
  tab = breeder.open_tab("/trials/{id}/{screen}")
  tab.click("Start the harvest")
  tab
}

test "the starting dialog gives the layout's warnings on any tab, and the breeder can still start" {
  play(() => {
    planning = planned_five_plots()
    tab = starting_dialog(planning.breeder, planning.id, screen: each("varieties", "layout"))
    expect tab.is_visible("Start the harvest?") and tab.count(css("dialog .alert")) == 0
    tab.click("Cancel")

    planning.breeder.send(Server.varieties.add(planning.id, VarietyDetails { name: "Onyx" }))
    planning.breeder.send(Server.layout.add_plot(planning.id, as_first_numbered(), 0, :variety(2)))
    wait(15s)
    for (answer, stage) in [("Cancel", Stage.planning), ("Start", :harvest)] {
      tab.click("Start the harvest")
      expect dialog_warnings(tab)
        == ["Can't be scored without a standard on both sides: 106.", "Not planted yet: Onyx."]
      tab.click(answer)
      expect planning.stage() == stage and not tab.is_visible("Start the harvest?")
    }

    expect tab.address().ends_with("/ranking")
  })
}

table Sowing | letter: Str {
  standard   | "S"
  ruby       | "R"
  jade       | "J"
  onyx       | "O"
}

type Row = List<Sowing> where 1 <= it.size <= 7
type Rows = List<Row> where it.size <= 3
type Screen = varieties | layout

fn stranded_warning(numbers: [Int]) -> Text {
  more = if numbers.size > 8 { " and {numbers.size - 8} more" } else { "" }
  listed = numbers[..min(numbers.size, 8)].map(it => "{it}").join(", ")
  "Can't be scored without a standard on both sides: {listed}{more}."
}

test "whatever the layout, the dialog warns of just what a faultless harvest leaves unscored" (
  rows: Rows,
  screen: Screen,
) {
  set_time_limit(5m)
  play(() => {
    (breeder, (ada, _)) = (signed_in("breeder"), invited("Ada", :assistant))

    // Without the last row, it might not be allowed to start.
    letters = rows.map(row => row.map(it => it.letter).join("")) + ["SRS"]
    id = planted_trial(breeder, letters.map(it => it[..]))
    tab = starting_dialog(breeder, id, screen: screen.name)
    shown = dialog_warnings(tab)
    tab.click("Start")
    tab.close()

    harvest = Harvest { id, breeder, ada, sam: anonymous() }
    for plot in harvest.ada.send(Server.sheet.plots(id)).plots { harvest.settle(plot.number, 500) }
    found = harvest.breeder.send(Server.results.of_trial(id))
    unscored = found.rows.flat_map(it => it).filter(it => it.seed != :standard and it.gain is none)
    missing = found.ranking.filter(it => it.plot_count == 0).map(it => it.name)
    var expected = List<Text>()
    if not unscored.is_empty() {
      expected.push(stranded_warning(unscored.map(it => it.number)))
    }

    if not missing.is_empty() { expected.push("Not planted yet: {missing.join(", ")}.") }
    expect shown == expected
  })
}

test "the dialog names every unplanted variety even on a phone, and counts plots after eight" {
  play(() => {
    breeder = signed_in("breeder")
    id = planted_trial(breeder, ["SRS{"JO".repeat(5)}"])
    names = List.filled_by(57, at => "{"W".repeat(38)}{at.zero_pad(2)}")
    for name in names {
      breeder.send(Server.varieties.add(id, VarietyDetails { name }))
    }

    tab = starting_dialog(breeder, id, screen: "layout")
    tab.resize(390, 800)
    expect dialog_warnings(tab) == [
      "Can't be scored without a standard on both sides: 104, 105, 106, 107, 108, 109, 110, 111 and 2 more.",
      "Not planted yet: {names.join(", ")}.",
    ]
    expect not tab.overflows_horizontally(css("html, dialog, .alert"))
    expect tab.bounding_box(css("dialog h2")).y > 0.0
    tab.click("Cancel")
    expect tab.has_text(css(".alert"), "111, 112, 113.")
  })
}

test "with no rows, the dialog names every variety, and Start says what's needed" {
  play(() => {
    breeder = signed_in("breeder")
    tab = starting_dialog(breeder, planted_trial(breeder, []))
    expect dialog_warnings(tab) == ["Not planted yet: Ruby, Jade, Onyx."]
    tab.click("Start")
    expect tab.screen().contains("Plant at least one new variety between two standards first.")
  })
}

test "a late press starts the harvest, unless the layout has a new warning meanwhile" {
  change = each(0, 1, 2)
  play(() => {
    planning = planned_five_plots()
    tab = starting_dialog(planning.breeder, planning.id)
    tab.set_network(:late_request(5s))
    tab.click("Start")
    planning.breeder.send(match change {
      0 => Server.layout.add_plot(planning.id, as_first_numbered(), 0, :standard)
      1 => Server.layout.add_plot(planning.id, as_first_numbered(), 0, :variety(2))
      else => Server.varieties.add(planning.id, VarietyDetails { name: "Onyx" })
    })

    wait(20s)
    if change > 0 {
      expect planning.stage() is :planning and tab.screen().contains("wasn't started")
      expect dialog_warnings(tab)
        == [if change == 1 { stranded_warning([106]) } else { "Not planted yet: Onyx." }]
      tab.click("Start")
    }

    expect planning.stage() is :harvest
  })
}

test "a late press starts the harvest if what it was warned of has gone" {
  play(() => {
    planning = planned_five_plots(unplanted: ["Onyx"])
    tab = starting_dialog(planning.breeder, planning.id)
    expect dialog_warnings(tab) == ["Not planted yet: Onyx."]
    tab.set_network(:late_request(5s))
    tab.click("Start")
    onyx = Variety { id: 3, details: VarietyDetails { name: "Onyx" } }
    planning.breeder.send(Server.varieties.remove(planning.id, calls.Seen.of(onyx)))
    wait(20s)
    expect planning.stage() is :harvest
  })
}
