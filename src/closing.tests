// Closing a trial, and what the breeder is told before it.
import calls
import test_tabs { BrowserTab, css, wait }
import server/scenarios
import ./helpers { Harvest, dialog_warnings, harvest_of, settled_five_plots }
import ./main { play }
import ./model/plan { VarietyName }
import ./results
import ./sheet
import ./stages
import ./trials

with scenarios, test_tabs

test "a trial closes only when every picking is settled" {
  play(() => {
    first = harvest_of(["SRS"])
    for number in [101, 102] { first.settle(number, 900) }
    second = first.next()
    for number in [101, 103] { second.settle(number, 900) }
    for (picking, number) in [(first, 103), (second, 102)] {
      expect first.breeder.send(Server.stages.close(first.id)) fails e
        and e.message
          == "Plot {number} still needs an approved weight in picking {picking.picking}, or to be marked lost."
      picking.settle(number, 0)
    }

    first.breeder.send(Server.stages.close(first.id))
  })
}

test "once a trial closes, assistants see the varieties, and nobody can change anything" {
  play(() => {
    harvest = harvest_of(["SRS"])
    (id, breeder) = (copy harvest.id, copy harvest.breeder)
    for number in [101, 102, 103] { harvest.settle(number, 1_000) }
    expect harvest.ada.send(Server.results.of_trial(id)) fails e and e.kind is :forbidden
    expect harvest.ada.send(Server.stages.close(id)) fails e and e.kind is :forbidden
    breeder.send(Server.stages.close(id))
    expect harvest.ada.send(Server.results.of_trial(id)).rows[0][1].name == "Ruby"

    closed = "This trial has closed, and can't be changed."
    details = breeder.send(Server.trials.one(id)).details
    expect harvest.ada.send(harvest.weighing(102, 5)) fails e and e.message == closed
    expect breeder.send(Server.trials.rename(id, calls.Edit.of(details, details))) fails e
      and e.message == closed
    for call in [
      harvest.sending_back(102, :weigh_again),
      harvest.marking_lost([102], :pests),
      Server.stages.back_to_planning(id),
      Server.stages.start_harvest(id),
      Server.trials.delete(id, calls.Seen.of(details)),
    ] {
      expect breeder.send(call) fails e and e.message == closed
    }
  })
}

// ## The dialog

const loss_warning = "Plots that are marked lost are left out of the final ranking, earlier weights and all. A plot with nothing to pick needs an approved 0 g instead."

const removal_hint = "If this picking won't take place, remove it from the More menu."

// Picking 2 has one entry, which was sent back, so it can't be removed.
fn picking_opened_by_mistake() -> Harvest {
  second = settled_five_plots().next()
  second.weigh(101, 50)
  second.send_back(101, :check_plot_number)
  second
}

fn closing_dialog(harvest: Harvest, screen: Str = "ranking") -> BrowserTab {
  tab = harvest.breeder.open_tab("/trials/{harvest.id}/{screen}")
  tab.click("Close the trial")
  tab
}

fn named_as_unscored(tab: BrowserTab) -> List<Text> { tab.texts(css("dialog .alert li")) }

test "the breeder settles what's left, and then closes the trial" {
  play(() => {
    harvest = harvest_of(["SRSJS"])
    for number in [101, 102] { harvest.settle(number, 1_000) }
    harvest.weigh(103, 900)
    expect harvest.breeder.send(Server.stages.close(harvest.id)) fails e
      and e.message == "Plot 103 still needs an approved weight in picking 1, or to be marked lost."

    tab = harvest.breeder.open_tab("/trials/{harvest.id}/review")
    expect tab.is_visible("2 of 5 plots settled, 1 waiting for approval")
    expect tab.texts(css("[role=tab] .badge")) == ["1"]
    for (part, width) in [("approved", "40%"), ("submitted", "20%")] {
      expect (tab.attribute(css(".progress .is-{part}"), "style") else "").contains(width)
    }

    tab.click("Close the trial")
    expect tab.texts(css("dialog small")) == ["plot 103", "plots 104, 105"]
      and tab.is_disabled("Close for good")
    tab.click("Mark these lost")
    tab.type("Lost to", "Weather or flooding")
    tab.click("Mark as lost")
    tab.click("Not yet")
    tab.click("Approve plot 103")
    tab.click("Close the trial")
    tab.click("Close for good")
    expect tab.is_visible("Closed") and not tab.is_visible("Close the trial")
  })
}

test "the breeder is shown what each picking needs before the trial can close" {
  play(() => {
    second = settled_five_plots(unplanted: ["Onyx"]).next()
    second.settle_row([600, 400, 500])
    second.weigh(105, 740)
    third = second.next()
    tab = third.breeder.open_tab("/trials/{third.id}/review")
    tab.click("Close the trial")
    expect tab.texts(css("dialog h3, dialog small"))
      == ["Picking 2", "plot 105", "plot 104", "Picking 3", "plots 101, 102, 103, 104, 105"]
    expect tab.is_disabled("Close for good") and tab.has_text(css("dialog .alert"), "remove it")
    tab.click(css("dialog ul:first-of-type button"))
    expect tab.screen().contains("This is from picking 2 on.")
    tab.type("Lost to", "Disease")
    tab.click("Mark as lost")
    expect tab.texts(css("dialog small")) == ["plot 105", "plots 101, 102, 103, 105"]

    third.breeder.send(third.removing())
    third.breeder.send(second.approving([105]))
    wait(15s)
    tab.click("Close for good")
    expect tab.is_visible("Closed")
  })
}

test "the breeder is warned before losing a picking's plots, and before closing with no score" {
  play(() => {
    second = picking_opened_by_mistake()
    tab = closing_dialog(second)
    expect dialog_warnings(tab) == [loss_warning]
    tab.click("Mark these lost")
    tab.type("Lost to", "Spilled, mixed up or not picked")
    tab.click("Mark as lost")
    second.lose([101])
    wait(15s)
    expect dialog_warnings(tab) == ["These varieties will have no final score:"]
    expect named_as_unscored(tab) == ["Jade", "Ruby"]
    tab.click("Close for good")
    expect tab.is_visible("Closed") and tab.is_visible("No plot could be scored.")
  })
}

test "removing the picking is suggested only until it has an entry" {
  play(() => {
    second = settled_five_plots().next()
    tab = closing_dialog(second)
    expect dialog_warnings(tab) == [loss_warning, removal_hint]
    second.weigh(101, 50)
    wait(15s)
    expect dialog_warnings(tab) == [loss_warning]
  })
}

test "a picking that's approved at 0 g costs no variety its score" {
  play(() => {
    second = picking_opened_by_mistake()
    second.settle_row([0, 0, 0, 0, 0])
    tab = closing_dialog(second)
    expect tab.count(css("dialog .alert")) == 0
    tab.click("Close for good")
    expect tab.texts(css(".ranking a, .ranking .gain")) == ["Ruby", "+200 g", "Jade", "−100 g"]
  })
}

test "a variety that loses its standard is named, whichever pickings are on the screen" {
  play(() => {
    second = picking_opened_by_mistake()
    second.lose([101])
    for number in 102..=105 { second.settle(number, 100) }
    tab = closing_dialog(second, screen: each("ranking", "ranking?up_to=1", "rows?up_to=1"))
    expect dialog_warnings(tab) == ["This variety will have no final score:"]
    expect named_as_unscored(tab) == ["Ruby"]
    tab.click("Close for good")
    expect tab.texts(css(".headlines dd"))[..2] == ["Jade", "−100 g against Provider"]
  })
}

test "the closing dialog names every unplanted variety, and its list starts in view on a phone" {
  play(() => {
    names = List.filled_by(58, at => "{"W".repeat(38)}{at.zero_pad(2)}")
    harvest = settled_five_plots(unplanted: names.map(it => VarietyName(it)))
    tab = closing_dialog(harvest, screen: "review")
    tab.resize(390, 800)
    expect named_as_unscored(tab) == names and tab.bounding_box(css("dialog h2")).y > 0.0
    expect not tab.overflows_horizontally(css("html, dialog, .alert"))
  })
}

test "a late press closes the trial, unless a variety has lost its score meanwhile" {
  (lost, is_closed) = each((103, true), (104, false))
  play(() => {
    second = settled_five_plots().next()
    second.settle_row([0, 0, 0, 0, 0])
    tab = closing_dialog(second)
    tab.set_network(:late_request(5s))
    tab.click("Close for good")
    second.lose([lost])
    wait(20s)
    expect (second.summary().stage is :closed) == is_closed
    if is_closed { return }
    expect named_as_unscored(tab) == ["Jade"] and tab.screen().contains("wasn't closed")
    tab.click("Close for good")
    expect tab.is_visible("Closed")
  })
}

test "a late press closes the trial if the variety that it was warned of has a score again" {
  play(() => {
    harvest = settled_five_plots()
    harvest.lose([102])
    tab = closing_dialog(harvest)
    expect named_as_unscored(tab) == ["Ruby"]
    tab.set_network(:late_request(5s))
    tab.click("Close for good")
    harvest.send_back(102, :look_again)
    harvest.settle(102, 700)
    wait(20s)
    expect harvest.summary().stage is :closed
    expect harvest.ranking() == [(1, "Ruby", 200), (2, "Jade", -100)]
  })
}

// ## Any season

type Plot = Int where 101 <= it <= 105
type Step = open_picking | enter(Plot) | approve(Plot) | send_back(Plot) | lose(Plot)
type Steps = List<Step> where it.size <= 10

// Each step is in the newest picking, and does nothing if it's refused.
fn take_step(harvest: Harvest, step: Step) {
  newest = harvest.in_newest()
  _ = match step {
    :open_picking => newest.breeder.post_call(newest.opening()).status()
    :enter(number) => newest.attempt(number, :weigh)
    :approve(number) => newest.attempt(number, :approve)
    :send_back(number) => newest.attempt(number, :send_back)
    :lose(number) => newest.attempt(number, :mark_lost)
  }
}

test "the dialog warns of each loss that it offers, and foretells the final ranking's gaps" (
  steps: Steps,
) {
  set_time_limit(5m)
  play(() => {
    harvest = settled_five_plots().next()
    for step in steps { take_step(harvest, step) }
    tab = closing_dialog(harvest)
    expect dialog_warnings(tab).has(loss_warning) == tab.is_visible("Mark these lost")
    suggests_removal = dialog_warnings(tab).has(removal_hint)
    if suggests_removal { harvest.breeder.send(harvest.in_newest().removing()) }

    for plot in harvest.breeder.send(Server.sheet.unsettled(harvest.id)) {
      harvest.in_picking(plot.picking).settle(plot.number, 0)
    }

    wait(15s)
    named = named_as_unscored(tab)
    tab.click("Close for good")
    expect tab.is_visible("Closed")
    expect named == tab.texts(css(".ranking tr:not(:has(.gain)) a"))
  })
}
