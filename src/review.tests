import test_tabs { becomes_true, css }
import server/scenarios
import ./helpers { change_role, harvest_of, id_of }
import ./main { play }

with scenarios

test "an approved weight can't be changed until the breeder reopens it" {
  play(() => {
    harvest = harvest_of(["SRS"])
    harvest.settle(102, 900)
    expect harvest.ada.send(harvest.weighing(102, 950)) fails e
      and e.message == "Plot 102 has been approved. Ask the breeder to reopen it."
    harvest.send_back(102, :weigh_again)
    expect harvest.breeder.send(harvest.approving([102])) fails e
      and e.message == "Plot 102 isn't waiting for approval."
    harvest.settle(102, 950)
    expect harvest.ada.send(Server.sheet.history(harvest.id, 1, 102)).map(it => it.status)
      == [:approved, :submitted, :sent_back(:weigh_again), :approved, :submitted]
  })
}

test "if one of several weights has changed since the breeder looked, none is approved" {
  play(() => {
    harvest = harvest_of(["SRS"])
    for number in [101, 102] { harvest.weigh(number, 80) }
    approving = harvest.approving([101, 102])
    sending_back = harvest.sending_back(102, :weigh_again)
    losing = harvest.marking_lost([101, 102], :weather)
    harvest.weigh(102, 8_000)
    for call in [approving, sending_back, losing] {
      expect harvest.breeder.send(call) fails e and e.code == "changed_elsewhere"
    }

    expect harvest.plot(101).latest?.status == :submitted
  })
}

test "only the breeder decides" {
  play(() => {
    harvest = harvest_of(["SRS"])
    harvest.weigh(102, 900)
    sending_back = harvest.sending_back(102, :weigh_again)
    losing = harvest.marking_lost([102], :weather)
    for call in [harvest.approving([102]), sending_back, losing] {
      for client in [copy harvest.ada, copy harvest.sam] {
        expect client.send(call) fails e and e.message == "Only the breeder can do that."
      }
    }
  })
}

test "an assistant who becomes a breeder can't approve their own weight" {
  play(() => {
    harvest = harvest_of(["SRS"])
    harvest.weigh(102, 900)
    change_role(harvest.breeder, id_of(harvest.breeder, "Ada"), :breeder)
    expect harvest.ada.send(harvest.approving([102])) fails e
      and e.message.starts_with("You entered plot 102")
  })
}

test "a plot that's listed twice is decided once, and an empty one can't be approved" {
  play(() => {
    harvest = harvest_of(["SRS"])
    harvest.lose([101, 101])
    expect harvest.plot(101).version.revision == 1
    expect harvest.breeder.send(harvest.approving([102])) fails e
      and e.message == "Nothing has been entered for plot 102."
  })
}

// ## Through the page

test "the breeder sends back a weight that's flagged, and approves the rest together"
    with test_tabs {
  play(() => {
    harvest = harvest_of(["SRJOS"])
    for (number, grams) in [(101, 1_000), (102, 11_000), (103, 900), (104, 400), (105, 1_100)] {
      harvest.weigh(number, grams)
    }

    tab = harvest.breeder.open_tab("/trials/{harvest.id}/review")
    expect tab.texts(css("td strong")) == ["1,000 g", "11,000 g", "900 g", "400 g", "1,100 g"]
    expect tab.texts(css("td .badge"))
      == ["Unusually heavy for this picking", "Unusually light for this picking"]
    tab.click("Send back plot 102")
    tab.click("Check for a typing slip")
    tab.click("Approve plot 104")
    tab.click(css("th input"))
    tab.click("Approve 3 ticked")
    expect tab.screen().contains("Nothing is waiting for approval.")
    expect [101, 102, 103, 104, 105].map(it => harvest.plot(it).latest?.status)
      == [:approved, :sent_back(:check_typing), :approved, :approved, :approved]
  })
}

test "a weight that changes under the breeder's eyes isn't approved unread" with test_tabs {
  play(() => {
    harvest = harvest_of(["SRS"])
    harvest.weigh(102, 80)
    tab = harvest.breeder.open_tab("/trials/{harvest.id}/review")
    tab.click(css("th input"))
    harvest.weigh(102, 8_000)
    expect becomes_true(15s, () => tab.is_visible("8,000 g"))
    tab.click(each("Approve plot 102", "Approve 1 ticked"))
    expect tab.screen().contains("changed since") and harvest.plot(102).latest?.status == :submitted
  })
}

test "the breeder marks a plot lost on the field sheet, and then reopens it" with test_tabs {
  play(() => {
    harvest = harvest_of(["SRS"])
    tab = harvest.breeder.open_tab("/trials/{harvest.id}/sheet?plot=102")
    expect tab.count(css("input")) == 0
    tab.click("Mark lost")
    tab.type("Lost to", "Disease")
    tab.click("Mark as lost")
    expect tab.is_visible("Lost (disease), approved.") and tab.is_enabled("Plot 102, lost")
    tab.click("Reopen plot 102")
    tab.click("Have another look at the plot")
    expect tab.is_enabled("Plot 102, sent back")
  })
}

test "the breeder ticks every entry, sends one back, and approves those that are left"
    with test_tabs {
  play(() => {
    harvest = harvest_of(["SRS"])
    for number in 101..=103 { harvest.weigh(number, 900) }
    tab = harvest.breeder.open_tab("/trials/{harvest.id}/review")
    tab.click(css("th input"))
    tab.click("Send back plot 102")
    tab.click("Please weigh it again")
    tab.click("Approve 2 ticked")
    expect [101, 102, 103].map(it => harvest.plot(it).latest?.status)
      == [:approved, :sent_back(:weigh_again), :approved]
  })
}
