// The field sheet of a trial that's picked several times.
import test_tabs { becomes_true, css, wait }
import server/scenarios
import ./helpers { five_plots_with_a_loss, harvest_of, settled_five_plots }
import ./main { play }

with scenarios, test_tabs

test "the sheet starts on the newest picking, shows its progress, and offers the others" {
  play(() => {
    first = harvest_of(["SRSJS"])
    first.settle_row([400, 700, 600, 500])
    second = first.next()
    second.settle(101, 600)
    tab = first.ada.open_tab("/trials/{first.id}")
    expect tab.texts(css("h2")) == ["Picking 2", "Plot 102"] and tab.count(css(".newer")) == 0
    tab.type("Weight in grams", "400")
    tab.click("Save and go on")
    expect tab.is_visible("Saved 400 g for plot 102 in picking 2.")
    expect tab.texts(css(".picking-bar .progress small"))
      == ["1 of 5 plots settled, 1 waiting for approval"]
    expect tab.texts(css(".picking-bar button")) == ["Picking 1 1 to weigh", "Picking 2 3 to weigh"]
    expect tab.texts(css(".stake span")) == ["600 g", "400 g", "–", "–", "–"]

    tab.click("Picking 1 1 to weigh")
    expect tab.texts(css("h2")) == ["Picking 1", "Plot 105"]
    expect tab.texts(css(".picking-bar .progress small")) == ["4 of 5 plots settled"]
    tab.type("Weight in grams", "600")
    tab.click("Save and go on")
    expect first.plot(105).latest?.reading == :weighed(600) and second.plot(105).latest is none
    expect tab.texts(css(".history p")) == ["Ada entered 600 g"]
    for secret in ["Ruby", "Jade", "Provider"] { expect not tab.received_text().contains(secret) }
  })
}

test "a weight that's being typed stays in its picking when a newer one opens" {
  play(() => {
    first = harvest_of(["SRSJS"])
    first.settle_row([400, 700, 600, 500])
    tab = first.ada.open_tab("/trials/{first.id}/sheet")
    tab.type("Weight in grams", "600")
    second = first.next()
    expect becomes_true(15s, () => tab.is_visible("Picking 2 has opened. You're in picking 1."))
    if each(false, true) { tab.reload() }
    expect tab.texts(css("h2")) == ["Picking 1", "Plot 105"]
    expect tab.value("Weight in grams") == "600"
    wait(1s)
    tab.click("Save and go on")
    expect first.plot(105).latest?.reading == :weighed(600) and second.plot(105).latest is none
    expect tab.texts(css("h2"))[0] == "Picking 1"
    tab.click("Go to picking 2")
    expect tab.texts(css("h2")) == ["Picking 2", "Plot 101"]
  })
}

test "what was typed for one picking is never put into another's form" {
  play(() => {
    first = harvest_of(["SRS"])
    first.settle(103, 600)
    tab = first.ada.open_tab("/trials/{first.id}/sheet")
    tab.type("Weight in grams", "400")
    _ = first.next()
    wait(15s)
    match each(0..3) {
      0 => tab.click("Go to picking 2")
      1 => tab.visit("/trials/{first.id}/sheet")
      else => for link in ["Trials", "Spring"] { tab.click(link) }
    }

    expect tab.texts(css("h2")) == ["Picking 2", "Plot 101"] and tab.value("Weight in grams") == ""
  })
}

test "a slow save goes to its own picking, and leaves alone the one that's been opened since" {
  play(() => {
    first = harvest_of(["SRS"])
    first.settle(103, 600)
    second = first.next()
    tab = first.ada.open_tab("/trials/{first.id}/sheet?picking=1")
    tab.type("Weight in grams", "400")
    tab.set_network(:late_request(5s), only: "/_calls/weighing/weigh")
    tab.click("Save and go on")
    tab.click("Go to picking 2")
    wait(20s)
    expect first.plot(101).latest?.reading == :weighed(400) and second.plot(101).latest is none
    expect tab.texts(css("h2")) == ["Picking 2", "Plot 101"]
  })
}

test "a weight for a picking that's removed is saved nowhere, and the screen says why" {
  (is_sent, is_opened_again) = (each(false, true), each(false, true))
  play(() => {
    first = settled_five_plots()
    second = first.next()
    tab = first.ada.open_tab("/trials/{first.id}/sheet")
    tab.type("Weight in grams", "600")
    if is_sent {
      tab.set_network(:late_request(5s))
      tab.click("Save and go on")
    }

    first.breeder.send(second.removing())
    if is_opened_again { _ = first.next() }
    wait(20s)
    expect tab.is_visible("Picking 2 has been removed, so nothing that you typed for it was saved.")
    expect tab.texts(css("h2")) == ["Picking 2"] and tab.count(css("form")) == 0
    expect first.history(101).size == 2 and second.history(101).is_empty()

    tab.click(css(".picking-bar button:last-child"))
    expect tab.texts(css("h2")) == ["Picking {if is_opened_again { 2 } else { 1 }}", "Plot 101"]
    if is_opened_again { expect tab.value("Weight in grams") == "" }
  })
}

test "a plot that was lost earlier shows as lost, with its history and nothing to do" {
  play(() => {
    third = five_plots_with_a_loss().next()
    third.weigh(104, 200)
    third.in_picking(1).lose([104])
    tab = third.ada.open_tab("/trials/{third.id}/sheet?plot=102")
    expect tab.texts(css(".stake span")) == ["–", "–", "Lost", "Lost", "–"]
    expect tab.texts(css(".legend li"))
      == ["To weigh: 3", "Waiting for approval: 0", "Sent back: 0", "Approved: 0", "Lost: 2"]
    tab.type("Weight in grams", "0")
    tab.click("Save and go on")
    expect tab.texts(css("h2")) == ["Picking 3", "Plot 105"]

    for client in [copy third.ada, copy third.breeder] {
      looking = client.open_tab("/trials/{third.id}/sheet?plot=104")
      expect looking.has_text(css(".plot-panel .alert"), "Lost in picking 1")
      expect looking.texts(css(".history p")) == ["Ada entered 200 g"]
      expect looking.count(css(".plot-panel button")) == 0
    }
  })
}

test "a link to a picking that was never opened says so" {
  play(() => {
    harvest = settled_five_plots()
    tab = harvest.ada.open_tab("/trials/{harvest.id}/sheet?picking=5")
    expect tab.is_visible("This trial has no picking 5.") and tab.count(css("form")) == 0
  })
}
