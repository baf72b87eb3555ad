// What the breeder is told before a harvest starts.
import test_tabs { BrowserTab, css, wait }
import server/scenarios { TestClient }
import ./helpers { planned_spring }
import ./layout { as_first_numbered }
import ./main { play }
import ./model/plan { VarietyDetails }
import ./model/trial { Stage }
import ./varieties

with scenarios

with test_tabs

fn starting_dialog(breeder: TestClient, id: Str, screen: Str = "varieties") -> BrowserTab {
  tab = breeder.open_tab("/trials/{id}/{screen}")
  tab.click("Start the harvest")
  tab
}

fn warnings(tab: BrowserTab) -> List<Text> { tab.texts(css("dialog .alert p")) }

test "the starting dialog gives the layout's warnings on any tab, and the breeder can still start" {
  play(() => {
    spring = planned_spring()
    tab = starting_dialog(spring.breeder, spring.id, screen: each("varieties", "layout"))
    expect tab.is_visible("Start the harvest?") and tab.count(css("dialog .alert")) == 0
    tab.click("Cancel")

    spring.breeder.send(Server.varieties.add(spring.id, VarietyDetails { name: "Onyx" }))
    spring.breeder.send(Server.layout.add_plot(spring.id, as_first_numbered(), 0, :variety(2)))
    wait(15s)
    for (answer, stage) in [("Cancel", Stage.planning), ("Start", :harvest)] {
      tab.click("Start the harvest")
      expect warnings(tab)
        == ["Can't be scored without a standard on both sides: 106.", "Not planted yet: Onyx."]
      tab.click(answer)
      expect spring.summary().stage == stage and not tab.is_visible("Start the harvest?")
    }

    expect tab.address().ends_with("/ranking")
  })
}
