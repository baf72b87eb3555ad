import test_tabs
import server/scenarios
import ./account { signed_in }
import ./layout { planted_trial }
import ./main { play }
import ./model/plan { VarietyDetails }
import ./varieties
import ./trials

with scenarios

test "the harvest can't start until some plot could be scored" {
  play(() => {
    breeder = signed_in("breeder")
    id = planted_trial(breeder, [each("", "SS", "RSJ"), "S"].filter(it => not it.is_empty()))
    expect breeder.send(Server.stages.start_harvest(id)) fails e
      and e.message == "Plant at least one new variety between two standards first."
  })
}

test "starting the harvest fixes the plan, until the breeder goes back" with test_tabs {
  play(() => {
    breeder = signed_in("breeder")
    id = planted_trial(breeder, ["SRS"])
    tab = breeder.open_tab("/trials/{id}/layout")
    tab.click("Start the harvest")
    tab.click("Start")
    fixed = "The harvest has started, so the plan is fixed."
    expect breeder.send(Server.layout.add_plot(id, 0, :standard)) fails e and e.message == fixed
    expect breeder.send(Server.varieties.add(id, VarietyDetails { name: "Late" })) fails e
      and e.message == fixed
    details = breeder.send(Server.trials.one(id)).details
    expect breeder.send(Server.trials.delete(id, calls.Seen.of(details))) fails e
      and e.message == fixed

    tab.click("More")
    tab.click("Back to planning")
    breeder.send(Server.layout.add_plot(id, 0, :standard))
  })
}
