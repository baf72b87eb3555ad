// The field sheet, as an assistant uses it.
import test_tabs { becomes_true, css, wait }
import server/scenarios
import ./helpers {
  five_plots_with_a_loss, harvest_of, invited, planned_five_plots, settled_five_plots,
}
import ./main { play }

with scenarios, test_tabs

test "an assistant works along a row, and is taken to each plot that needs a weight" {
  play(() => {
    harvest = harvest_of(["SRJS"])
    harvest.settle(102, 1_500)
    tab = harvest.ada.open_tab("/")
    tab.click("Spring")
    tab.type("Weight in grams", each("1200", "1,200"))
    tab.press("enter")
    expect tab.texts(css(".plot-panel h2")) == ["Plot 103"] and tab.is_focused("Weight in grams")
    expect tab.value("Weight in grams") == ""

    tab.click("Plot was lost")
    tab.type("Lost to", "Pests or animals")
    tab.type("Note", "Deer")
    tab.click("Report as lost")
    expect tab.texts(css(".stake span")) == ["1,200 g", "1,500 g", "Lost", "–"]
    expect tab.texts(css(".legend li"))
      == ["To weigh: 1", "Waiting for approval: 2", "Sent back: 0", "Approved: 1", "Lost: 0"]

    tab.type("Weight in grams", "0")
    expect tab.screen().contains("0 g counts as a real result.")
    tab.click("Save and go on")
    expect tab.is_visible("Every plot has an entry. Thank you!")
    tab.click("Plot 103, waiting for approval")
    expect tab.texts(css(".history p")) == ["Ada reported it lost (pests or animals)"]
      and tab.is_visible("Deer")
    for secret in ["Ruby", "Jade", "Onyx", "Provider"] {
      expect not tab.received_text().contains(secret)
    }
  })
}

test "a weight that isn't whole grams in range is explained, and not saved" {
  play(() => {
    harvest = harvest_of(["SRS"])
    tab = harvest.ada.open_tab("/trials/{harvest.id}/sheet")
    tab.type("Weight in grams", each("-5", "100001", "1.2", "1,2", "heavy"))
    tab.click("Save and go on")
    expect tab.count(css(".field-error")) == 1 and harvest.plot(101).latest is none
  })
}

test "a note can have 200 characters, however many bytes they take" {
  play(() => {
    harvest = planned_five_plots().start()
    tab = harvest.ada.open_tab("/trials/{harvest.id}/sheet")
    tab.type("Weight in grams", "400")
    tab.type("Note", "é".repeat(201))
    tab.click("Save and go on")
    expect tab.texts(css(".field-error")) == ["Keep the note to 200 characters."]
    expect harvest.plot(101).latest is none
    tab.type("Note", "é".repeat(200))
    tab.click("Save and go on")
    expect harvest.plot(101).latest?.note == "é".repeat(200)
  })
}

test "an assistant sees what was sent back and why, and has no form for an approved plot" {
  play(() => {
    harvest = harvest_of(["SRS"])
    harvest.settle(101, 1_000)
    harvest.weigh(103, 95)
    harvest.send_back(103, :check_typing)
    tab = harvest.ada.open_tab("/trials/{harvest.id}/sheet?plot=101")
    expect tab.is_visible("1,000 g, approved.") and tab.count(css("form")) == 0
    tab.click("Open 103")
    expect tab.is_visible("95 g, sent back. Check for a typing slip.")
    expect tab.texts(css(".history p")) == ["Breeder sent back 95 g", "Ada entered 95 g"]
  })
}

test "an assistant who follows a link to the varieties is told why they can't see them" {
  play(() => {
    harvest = harvest_of(["SRS"])
    tab = harvest.ada.open_tab("/trials/{harvest.id}/varieties")
    expect tab.is_visible("Field assistants see only plot numbers until the trial closes.")
  })
}

test "an assistant who starts partway goes on from there, and then round to the first row" {
  play(() => {
    harvest = harvest_of(["SRS", "SJ"])
    tab = harvest.ada.open_tab("/trials/{harvest.id}/sheet")
    expect tab.texts(css(".sheet-row:last-child strong")) == ["201", "202"]
    tab.click("Plot 201, to weigh")
    for next in ["Plot 202", "Plot 101"] {
      tab.type("Weight in grams", "900")
      tab.click("Save and go on")
      expect tab.texts(css(".plot-panel h2")) == [next]
    }
  })
}

test "the last plot's form is empty once it's saved, so a second press saves nothing" {
  play(() => {
    harvest = harvest_of(["SRS"])
    for number in [101, 102] { harvest.settle(number, 900) }
    tab = harvest.ada.open_tab("/trials/{harvest.id}/sheet")
    for earlier, grams in ["1000", "1010"] {
      tab.type("Weight in grams", grams)
      tab.type("Note", "wet pods")
      tab.click("Save and go on")
      expect tab.value("Weight in grams") == "" and tab.value("Note") == ""
      wait(2s)
      tab.click("Save and go on")
      expect harvest.plot(103).version.revision == earlier + 1
    }

    tab.type("Weight in grams", "100001")
    tab.click("Save and go on")
    expect tab.count(css(".field-error")) == 1 and tab.value("Weight in grams") == "100001"

    tab.click("Plot was lost")
    tab.type("Lost to", "Disease")
    tab.type("Note", "rust")
    tab.click("Report as lost")
    expect tab.value("Lost to") == "" and tab.value("Note") == ""
    wait(2s)
    tab.click("Report as lost")
    expect harvest.ada.send(Server.sheet.history(harvest.id, 1, 103)).map(it => it.reading)
      == [:lost(:disease), :weighed(1_010), :weighed(1_000)]
    tab.click("Harvested")
    expect tab.value("Weight in grams") == "" and tab.value("Note") == ""
  })
}

test "the warning about 0 g goes with the 0, and not before" {
  play(() => {
    harvest = harvest_of(["SRS"])
    tab = harvest.ada.open_tab("/trials/{harvest.id}/sheet")
    tab.type("Weight in grams", "0")
    tab.click("Harvested")
    expect tab.value("Weight in grams") == "0" and tab.screen().contains("0 g counts")
    tab.click("Plot was lost")
    tab.click("Harvested")
    expect tab.value("Weight in grams") == "" and not tab.screen().contains("0 g counts")
  })
}

type Typing = weight | zero | too_heavy | loss
type Signal = good | slow | lost_reply | overtaken
data Attempt { typing: Typing, signal: Signal, is_followed_by_reload: Bool }
type Attempts = List<Attempt> where 1 <= it.size <= 5

// The row has three plots, so the attempts may start with one to go on to, and then run out.
test "a form is empty after each save, and keeps what was typed after each refusal" (
  attempts: Attempts,
) {
  set_time_limit(5m)
  play(() => {
    (harvest, (bo, _)) = (harvest_of(["SRS"]), invited("Bo", :assistant))
    harvest.settle(101, 900)
    tab = harvest.ada.open_tab("/trials/{harvest.id}/sheet")
    var is_overtaken = false  // Bo's entry stops the next press that has a valid weight or loss.
    for attempt in attempts {
      number = tab.texts(css(".plot-panel h2"))[0].strip_prefix("Plot ")?.to_int()
        else panic("a plot is open")
      is_loss = attempt.typing is :loss
      tab.click(if is_loss { "Plot was lost" } else { "Harvested" })
      field = if is_loss { "Lost to" } else { "Weight in grams" }
      tab.type(field, match attempt.typing {
        :weight => "1000"
        :zero => "0"
        :too_heavy => "100001"
        :loss => "Disease"
      })

      tab.type("Note", "wet pods")
      typed = [tab.value(field), tab.value("Note")]
      match attempt.signal {
        :good => {}
        :slow => tab.set_network(:late_request(3s), optional: true)
        :lost_reply => tab.set_network(:lost_reply(1), optional: true)
        :overtaken => {
          bo.send(harvest.weighing(number, 950))
          is_overtaken = true
        }
      }

      revision = harvest.plot(number).version.revision
      tab.click(css("form button"))
      wait(15s)
      tab.set_network(:ok)
      is_saved = attempt.typing is not :too_heavy and not is_overtaken
      if attempt.typing is not :too_heavy { is_overtaken = false }
      expect harvest.plot(number).version.revision == revision + if is_saved { 1 } else { 0 }
      if not is_saved {
        expect [tab.value(field), tab.value("Note")] == typed
        continue
      }

      if attempt.is_followed_by_reload { tab.reload() }
      shown = if tab.is_visible("Lost to") { "Lost to" } else { "Weight in grams" }
      expect tab.value(shown) == "" and tab.value("Note") == ""
      tab.click("Harvested")
      expect tab.value("Weight in grams") == "" and not tab.screen().contains("0 g counts")
    }
  })
}

// ## Several pickings

test "the sheet starts on the newest picking, shows its progress, and offers the others" {
  play(() => {
    first = harvest_of(["SRSJS"])
    first.settle_row([400, 700, 600, 500])
    second = first.next()
    second.settle(101, 600)
    tab = first.ada.open_tab("/trials/{first.id}")
    expect tab.texts(css("h2")) == ["Picking 2", "Plot 102"] and tab.count(css(".newer")) == 0
    tab.type("Weight in grams", "400")
    tab.click("Save and go on")
    expect tab.is_visible("Saved 400 g for plot 102 in picking 2.")
    expect tab.texts(css(".picking-bar .progress small"))
      == ["1 of 5 plots settled, 1 waiting for approval"]
    expect tab.texts(css(".picking-bar button")) == ["Picking 1 1 to weigh", "Picking 2 3 to weigh"]
    expect tab.texts(css(".stake span")) == ["600 g", "400 g", "–", "–", "–"]

    tab.click("Picking 1 1 to weigh")
    expect tab.texts(css("h2")) == ["Picking 1", "Plot 105"]
    expect tab.texts(css(".picking-bar .progress small")) == ["4 of 5 plots settled"]
    tab.type("Weight in grams", "600")
    tab.click("Save and go on")
    expect first.plot(105).latest?.reading == :weighed(600) and second.plot(105).latest is none
    expect tab.texts(css(".history p")) == ["Ada entered 600 g"]
    for secret in ["Ruby", "Jade", "Provider"] { expect not tab.received_text().contains(secret) }
  })
}

test "a weight that's being typed stays in its picking when a newer one opens" {
  play(() => {
    first = harvest_of(["SRSJS"])
    first.settle_row([400, 700, 600, 500])
    tab = first.ada.open_tab("/trials/{first.id}/sheet")
    tab.type("Weight in grams", "600")
    second = first.next()
    expect becomes_true(15s, () => tab.is_visible("Picking 2 has opened. You're in picking 1."))
    if each(false, true) { tab.reload() }
    expect tab.texts(css("h2")) == ["Picking 1", "Plot 105"]
    expect tab.value("Weight in grams") == "600"
    wait(1s)
    tab.click("Save and go on")
    expect first.plot(105).latest?.reading == :weighed(600) and second.plot(105).latest is none
    expect tab.texts(css("h2"))[0] == "Picking 1"
    tab.click("Go to picking 2")
    expect tab.texts(css("h2")) == ["Picking 2", "Plot 101"]
  })
}

test "what was typed for one picking is never put into another's form" {
  play(() => {
    first = harvest_of(["SRS"])
    first.settle(103, 600)
    tab = first.ada.open_tab("/trials/{first.id}/sheet")
    tab.type("Weight in grams", "400")
    _ = first.next()
    wait(15s)
    match each(0..3) {
      0 => tab.click("Go to picking 2")
      1 => tab.visit("/trials/{first.id}/sheet")
      else => for link in ["Trials", "Spring"] { tab.click(link) }
    }

    expect tab.texts(css("h2")) == ["Picking 2", "Plot 101"] and tab.value("Weight in grams") == ""
  })
}

test "a slow save goes to its own picking, and leaves alone the one that's been opened since" {
  play(() => {
    first = harvest_of(["SRS"])
    first.settle(103, 600)
    second = first.next()
    tab = first.ada.open_tab("/trials/{first.id}/sheet?picking=1")
    tab.type("Weight in grams", "400")
    tab.set_network(:late_request(5s), only: "/_calls/weighing/weigh")
    tab.click("Save and go on")
    tab.click("Go to picking 2")
    wait(20s)
    expect first.plot(101).latest?.reading == :weighed(400) and second.plot(101).latest is none
    expect tab.texts(css("h2")) == ["Picking 2", "Plot 101"]
  })
}

test "a weight for a picking that's removed is saved nowhere, and the screen says why" {
  (is_sent, is_opened_again) = (each(false, true), each(false, true))
  play(() => {
    first = settled_five_plots()
    second = first.next()
    tab = first.ada.open_tab("/trials/{first.id}/sheet")
    tab.type("Weight in grams", "600")
    if is_sent {
      tab.set_network(:late_request(5s))
      tab.click("Save and go on")
    }

    first.breeder.send(second.removing())
    if is_opened_again { _ = first.next() }
    wait(20s)
    expect tab.is_visible("Picking 2 has been removed, so nothing that you typed for it was saved.")
    expect tab.texts(css("h2")) == ["Picking 2"] and tab.count(css("form")) == 0
    expect first.history(101).size == 2 and second.history(101).is_empty()

    tab.click(css(".picking-bar button:last-child"))
    expect tab.texts(css("h2")) == ["Picking {if is_opened_again { 2 } else { 1 }}", "Plot 101"]
    if is_opened_again { expect tab.value("Weight in grams") == "" }
  })
}

test "a plot that was lost earlier shows as lost, with its history and nothing to do" {
  play(() => {
    third = five_plots_with_a_loss().next()
    third.weigh(104, 200)
    third.in_picking(1).lose([104])
    tab = third.ada.open_tab("/trials/{third.id}/sheet?plot=102")
    expect tab.texts(css(".stake span")) == ["–", "–", "Lost", "Lost", "–"]
    expect tab.texts(css(".legend li"))
      == ["To weigh: 3", "Waiting for approval: 0", "Sent back: 0", "Approved: 0", "Lost: 2"]
    tab.type("Weight in grams", "0")
    tab.click("Save and go on")
    expect tab.texts(css("h2")) == ["Picking 3", "Plot 105"]

    for client in [copy third.ada, copy third.breeder] {
      looking = client.open_tab("/trials/{third.id}/sheet?plot=104")
      expect looking.has_text(css(".plot-panel .alert"), "Lost in picking 1")
      expect looking.texts(css(".history p")) == ["Ada entered 200 g"]
      expect looking.count(css(".plot-panel button")) == 0
    }
  })
}

test "a link to a picking that was never opened says so" {
  play(() => {
    harvest = settled_five_plots()
    tab = harvest.ada.open_tab("/trials/{harvest.id}/sheet?picking=5")
    expect tab.is_visible("This trial has no picking 5.") and tab.count(css("form")) == 0
  })
}
