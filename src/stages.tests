import test_tabs { css }
import server/scenarios
import ./helpers { as_first_numbered, harvest_of, planted_trial, signed_in }
import ./layout
import ./main { play }
import ./model/plan { VarietyDetails }
import ./varieties
import ./trials
import ./results

with scenarios

test "the harvest can't start until some plot could be scored" {
  play(() => {
    breeder = signed_in("breeder")
    id = planted_trial(breeder, [each("", "SS", "RSJ"), "S"].filter(it => not it.is_empty()))
    expect breeder.send(Server.stages.start_harvest(id)) fails e
      and e.message == "Plant at least one new variety between two standards first."
  })
}

test "starting the harvest fixes the plan, until the breeder goes back" with test_tabs {
  play(() => {
    breeder = signed_in("breeder")
    id = planted_trial(breeder, ["SRS"])
    tab = breeder.open_tab("/trials/{id}/layout")
    tab.click("Start the harvest")
    tab.click("Start")
    fixed = "The harvest has started, so the plan is fixed."
    expect breeder.send(Server.layout.add_plot(id, as_first_numbered(), 0, :standard)) fails e
      and e.message == fixed
    expect breeder.send(Server.varieties.add(id, VarietyDetails { name: "Late" })) fails e
      and e.message == fixed
    details = breeder.send(Server.trials.one(id)).details
    expect breeder.send(Server.trials.delete(id, calls.Seen.of(details))) fails e
      and e.message == fixed

    tab.click("More")
    tab.click("Back to planning")
    breeder.send(Server.layout.add_plot(id, as_first_numbered(), 0, :standard))
  })
}

test "the breeder settles what's left, and then closes the trial" with test_tabs {
  play(() => {
    harvest = harvest_of(["SRSJS"])
    for number in [101, 102] { harvest.settle(number, 1_000) }
    harvest.weigh(103, 900)
    expect harvest.breeder.send(Server.stages.close(harvest.id)) fails e
      and e.message == "Plot 103 still needs an approved weight in picking 1, or to be marked lost."

    tab = harvest.breeder.open_tab("/trials/{harvest.id}/review")
    expect tab.is_visible("2 of 5 plots settled, 1 waiting for approval")
    expect tab.texts(css("[role=tab] .badge")) == ["1"]
    for (part, width) in [("approved", "40%"), ("submitted", "20%")] {
      expect (tab.attribute(css(".progress .is-{part}"), "style") else "").contains(width)
    }

    tab.click("Close the trial")
    expect tab.texts(css("dialog small")) == ["plot 103", "plots 104, 105"]
      and tab.is_disabled("Close for good")
    tab.click("Mark these lost")
    tab.type("Lost to", "Weather or flooding")
    tab.click("Mark as lost")
    tab.click("Not yet")
    tab.click("Approve plot 103")
    tab.click("Close the trial")
    tab.click("Close for good")
    expect tab.is_visible("Closed") and not tab.is_visible("Close the trial")
  })
}

test "once a trial closes, assistants see the varieties, and nobody can change anything" {
  play(() => {
    harvest = harvest_of(["SRS"])
    (id, breeder) = (copy harvest.id, copy harvest.breeder)
    for number in [101, 102, 103] { harvest.settle(number, 1_000) }
    expect harvest.ada.send(Server.results.of_trial(id)) fails e and e.kind is :forbidden
    expect harvest.ada.send(Server.stages.close(id)) fails e and e.kind is :forbidden
    breeder.send(Server.stages.close(id))
    expect harvest.ada.send(Server.results.of_trial(id)).rows[0][1].name == "Ruby"

    closed = "This trial has closed, and can't be changed."
    details = breeder.send(Server.trials.one(id)).details
    expect harvest.ada.send(harvest.weighing(102, 5)) fails e and e.message == closed
    expect breeder.send(Server.trials.rename(id, calls.Edit.of(details, details))) fails e
      and e.message == closed
    for call in [
      harvest.sending_back(102, :weigh_again),
      harvest.marking_lost([102], :pests),
      Server.stages.back_to_planning(id),
      Server.stages.start_harvest(id),
      Server.trials.delete(id, calls.Seen.of(details)),
    ] {
      expect breeder.send(call) fails e and e.message == closed
    }
  })
}
