import tasks
import test_tabs { becomes_true, css, wait }
import server/scenarios
import ./helpers { harvest_of, settled_five_plots }
import ./main { play }
import ./stages
import ./trials { Progress }

with scenarios

test "a picking opens only in the harvest, once the newest has an entry, and up to 8" {
  play(() => {
    var harvest = harvest_of(["SRS"])
    (id, breeder, too_soon) = (copy harvest.id, copy harvest.breeder, harvest.opening())
    breeder.send(Server.stages.back_to_planning(id))
    expect breeder.send(too_soon) fails e and e.message == "The harvest hasn't started yet."
    breeder.send(Server.stages.start_harvest(id))
    for number in 1..8 {
      expect breeder.send(harvest.opening()) fails e
        and e.message == "Picking {number} has no entry yet, so another can't be opened."
      harvest.weigh(102, 900)
      harvest = harvest.next()
    }

    harvest.weigh(102, 900)
    expect breeder.send(harvest.opening()) fails e
      and e.message == "A trial can have up to 8 pickings."
    expect harvest.summary().newest.number == 8
  })
}

test "only a breeder opens or removes a picking, and not once the trial has closed" {
  play(() => {
    first = harvest_of(["SRS"])
    first.settle_row([900, 900, 900])
    second = first.next()
    second.settle_row([900, 900, 900])
    calls = [second.opening(), second.removing()]
    for client in [copy first.ada, copy first.sam] {
      for call in calls {
        expect client.send(call) fails e and e.message == "Only the breeder can do that."
      }
    }

    first.breeder.send(Server.stages.close(first.id))
    for call in calls {
      expect first.breeder.send(call) fails e
        and e.message == "This trial has closed, and can't be changed."
    }
  })
}

test "only the newest picking is removed, while it has no entry, and never the first" {
  play(() => {
    first = harvest_of(["SRS"])
    breeder = copy first.breeder
    expect breeder.send(first.removing()) fails e and e.message == "Picking 1 can't be removed."
    first.weigh(101, 900)
    second = first.next()
    second.lose([101])
    removing_third = second.next().removing()
    expect breeder.send(second.removing()) fails e
      and e.message == "Only the newest picking can be removed."
    breeder.send(removing_third)
    expect breeder.send(second.removing()) fails e
      and e.message == "Picking 2 has an entry, so it can't be removed."
    expect first.summary().newest.number == 2
  })
}

test "what was meant for a removed picking is refused, even once its number is in use again" {
  play(() => {
    first = harvest_of(["SRS"])
    first.settle(101, 900)
    second = first.next()
    (weighing, removing, opening) = (second.weighing(101, 600), second.removing(), second.opening())
    losing = second.marking_lost([101], :pests)
    first.breeder.send(removing)
    if each(false, true) { _ = first.next() }
    gone = "Picking 2 has been removed, so that wasn't saved."
    expect first.ada.send(weighing) fails e and e.message == gone
    expect first.breeder.send(losing) fails e and e.message == gone
    expect first.breeder.send(removing) fails e and e.message == "Picking 2 was already removed."
    expect first.breeder.send(opening) fails e and e.code == "changed_elsewhere"
    expect first.history(101).size == 2 and second.history(101).is_empty()
  })
}

test "each picking has its own entries, decisions and limit of 20 in a row" {
  play(() => {
    first = harvest_of(["SRS"])
    first.settle(101, 400)
    for grams in 1..=20 { first.weigh(102, grams) }
    second = first.next()
    second.weigh(101, 600)
    for grams in 1..=20 { second.weigh(102, grams) }
    first.send_back(102, :weigh_again)
    expect second.ada.send(second.weighing(102, 21)) fails e
      and e.message.starts_with("Plot 102 has been corrected too often.")
    first.weigh(102, 700)
    expect first.history(101).map(it => it.reading) == [:weighed(400), :weighed(400)]
    expect second.history(101).map(it => it.reading) == [:weighed(600)]
    expect first.summary().pickings == [
      Progress { plots: 3, settled: 1, waiting: 1 },
      Progress { plots: 3, settled: 0, waiting: 2 },
    ]
    expect first.summary().progress == Progress { plots: 6, settled: 1, waiting: 3 }
  })
}

// ## Through the page

test "the breeder opens a picking, and removes it until it has an entry" with test_tabs {
  play(() => {
    first = harvest_of(["SRS"])
    tab = first.breeder.open_tab("/trials/{first.id}/review")
    expect not tab.is_visible("Open picking 2")
    first.settle(101, 400)
    wait(15s)
    for is_kept in [false, true] {
      tab.click("Open picking 2")
      tab.click("Open")
      expect tab.is_visible("1 of 6 settled over 2 pickings")
        and not tab.is_visible("Open picking 3")
      if is_kept { break }
      tab.click("More")
      tab.click("Remove picking 2")
      tab.click("Remove")
      expect tab.is_visible("1 of 3 plots settled")
      wait(1s)
    }

    first.in_picking(2).settle(101, 600)
    expect becomes_true(15s, () => tab.is_visible("Open picking 3"))
    tab.click("More")
    expect tab.texts(css("[role=menuitem]")) == ["Rename"]
  })
}

test "a breeder who's asked about picking 2 doesn't open picking 3" with test_tabs {
  play(() => {
    first = settled_five_plots()
    tab = first.breeder.open_tab("/trials/{first.id}/review")
    tab.click("Open picking 2")
    first.next().settle(101, 600)
    wait(15s)
    tab.click("Open")
    expect tab.screen().contains("Another breeder has just changed the pickings")
    expect first.summary().newest.number == 2
  })
}
