// The scores and the ranking that the server sends. results_screens.tests has the page.
import calls { Seen }
import server/scenarios
import ./helpers { five_plots_with_a_loss, harvest_of, settled_five_plots, worked_harvest }
import ./main { play }
import ./review
import ./sheet
import ./stages

with scenarios

test "plots are scored within their row, and varieties are ranked by their middle gain" {
  play(() => {
    harvest = worked_harvest()
    expect harvest.ranking() == [(1, "Ruby", 100.5), (2, "Jade", -24.75), (none, "Onyx", none)]
    rows = harvest.results().rows
    expect rows[0].map(it => it.gain) == [none, 200, -100, none, none]
    expect rows[1].map(it => it.gain) == [none, 100.5, none, 50.5, none, none]
    expect rows[2].map(it => it.gain) == [none, none, -900, none]
  })
}

test "an entry counts only while it's approved" {
  play(() => {
    harvest = harvest_of(["SRSS"])
    for number in [101, 104] { harvest.settle(number, 1_000) }
    harvest.weigh(102, 1_100)
    harvest.report_lost(103, :disease)
    expect harvest.results().rows[0][1].outcome is :pending
    harvest.approve([102])
    expect harvest.ranking().all(it => it.0 is none)
    harvest.approve([103])
    expect harvest.ranking()[0] == (1, "Ruby", 100)
    harvest.send_back(101, :weigh_again)
    expect harvest.ranking().all(it => it.0 is none)
  })
}

test "varieties that tie share a rank" {
  play(() => {
    harvest = harvest_of(["SORJS"])
    for (number, grams) in [(101, 10), (102, 5), (103, 20), (104, 20), (105, 10)] {
      harvest.settle(number, grams)
    }

    expect harvest.ranking() == [(1, "Jade", 10), (1, "Ruby", 10), (3, "Onyx", -5)]
  })
}

// ## Several pickings

test "the results start on the latest settled picking, and any other can be chosen" {
  play(() => {
    first = settled_five_plots()
    second = first.next()
    expect first.results().up_to == 1
    expect first.ranking() == [(1, "Ruby", 200), (2, "Jade", -100)]
    expect first.ranking(up_to: 2) == [(none, "Jade", none), (none, "Ruby", none)]
    second.settle_row([600, 400, 500, 900, 740])
    expect first.results().up_to == 2
    expect first.ranking() == [(1, "Jade", 180), (2, "Ruby", 50)]
    expect first.ranking(up_to: 1) == [(1, "Ruby", 200), (2, "Jade", -100)]
    for missing in [-1, 0, 3, 99] { expect first.results(up_to: missing).up_to == 2 }

    // Picking 2 is still settled, but not along with all before it.
    first.send_back(105, :weigh_again)
    expect first.results().up_to == 1
    expect first.ranking() == [(1, "Ruby", 200), (none, "Jade", none)]
    expect first.ranking(up_to: 2) == [(1, "Ruby", 50), (none, "Jade", none)]
  })
}

test "a plot waits for a standard's picking that isn't approved" {
  play(() => {
    second = settled_five_plots().next()
    second.settle_row([600, 400, 500, 900])
    second.weigh(105, 740)
    expect second.results().up_to == 1
    expect second.ranking(up_to: 2) == [(1, "Ruby", 50), (none, "Jade", none)]
    row = copy second.results(up_to: 2).rows[0]
    expect row[3].score is :standard_pending
    expect row[4].outcome is :pending and row[4].pickings == [:weighed(600), :pending]
    expect second.sam.send(Server.sheet.unsettled(second.id)) fails e and e.kind is :forbidden
    expect second.breeder.send(Server.stages.close(second.id)) fails e
      and e.message == "Plot 105 still needs an approved weight in picking 2, or to be marked lost."
  })
}

test "a standard that's lost in picking 2 is skipped from then on, and used before then" {
  play(() => {
    second = five_plots_with_a_loss()
    expect second.results().up_to == 2
    expect second.ranking() == [(1, "Jade", 230), (2, "Ruby", -70)]
    row = copy second.results().rows[0]
    expect row.map(it => it.baseline) == [none, 1_170, none, 1_170, none]
    expect second.ranking(up_to: 1) == [(1, "Ruby", 200), (2, "Jade", -100)]

    third = second.next()
    expect third.breeder.send(Server.sheet.unsettled(third.id)).map(it => it.number)
      == [101, 102, 104, 105]
    expect third.ada.send(third.weighing(103, 50)) fails e
      and e.message == "Plot 103 was lost in picking 2, so it takes nothing in picking 3."
    for (number, grams) in [(101, 100), (102, 0), (104, 200), (105, 60)] {
      third.settle(number, grams)
    }

    expect third.results().up_to == 3
    expect third.ranking() == [(1, "Jade", 350), (2, "Ruby", -150)]
    for up_to in 1..=3 {
      expect third.results(up_to: up_to, reader: third.ada) fails e and e.kind is :forbidden
    }

    third.breeder.send(Server.stages.close(third.id))
    expect [1, 2, 3].map(it => third.ranking(up_to: it, reader: third.ada)) == [
      [(1, "Ruby", 200), (2, "Jade", -100)],
      [(1, "Jade", 230), (2, "Ruby", -70)],
      [(1, "Jade", 350), (2, "Ruby", -150)],
    ]
  })
}

test "a plot that's lost in picking 1 has no score, until it's reopened and weighed again" {
  play(() => {
    first = settled_five_plots()
    second = first.next()
    for (number, grams) in [(101, 600), (103, 500), (104, 900), (105, 740)] {
      second.settle(number, grams)
    }

    second.weigh(102, 400)
    first.lose([102])
    expect first.results().up_to == 2
    expect first.ranking() == [(1, "Jade", 180), (none, "Ruby", none)]
    expect first.ranking(up_to: 1) == [(1, "Jade", -100), (none, "Ruby", none)]
    first.send_back(102, :look_again)
    first.weigh(102, 700)
    waiting = first.breeder.send(Server.sheet.unsettled(first.id))
    expect waiting.map(it => it.latest?.reading) == [:weighed(700), :weighed(400)]
    first.breeder.send(Server.review.approve(first.id, Seen.of(waiting.map(it => it.version))))
    expect first.results().up_to == 2
    expect first.ranking() == [(1, "Jade", 180), (2, "Ruby", 50)]
  })
}

test "a plot with 100,000 g in each of 8 pickings weighs 800,000 g" {
  play(() => {
    var harvest = harvest_of(["SRS"])
    for picking in 1..=8 {
      if picking > 1 { harvest = harvest.next() }
      harvest.settle_row([100_000, 0, 100_000])
    }

    found = harvest.results()
    expect found.rows[0].map(it => it.outcome)
      == [:weighed(800_000), :weighed(0), :weighed(800_000)]
    expect found.up_to == 8
    expect harvest.ranking() == [(1, "Ruby", -800_000), (none, "Jade", none), (none, "Onyx", none)]
  })
}
