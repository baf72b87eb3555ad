// The results of a trial that's picked several times.
import calls { Seen }
import test_tabs { becomes_true, css }
import server/scenarios
import ./helpers { five_plots_with_a_loss, harvest_of, settled_five_plots }
import ./main { play }
import ./review
import ./sheet
import ./stages

with scenarios

test "the results start on the latest settled picking, and any other can be chosen" {
  play(() => {
    first = settled_five_plots()
    second = first.next()
    expect first.results().up_to == 1
    expect first.ranking() == [(1, "Ruby", 200), (2, "Jade", -100)]
    expect first.ranking(up_to: 2) == [(none, "Jade", none), (none, "Ruby", none)]
    second.settle_row([600, 400, 500, 900, 740])
    expect first.results().up_to == 2
    expect first.ranking() == [(1, "Jade", 180), (2, "Ruby", 50)]
    expect first.ranking(up_to: 1) == [(1, "Ruby", 200), (2, "Jade", -100)]
    for missing in [-1, 0, 3, 99] { expect first.results(up_to: missing).up_to == 2 }

    // Picking 2 is still settled, but not along with all before it.
    first.send_back(105, :weigh_again)
    expect first.results().up_to == 1
    expect first.ranking() == [(1, "Ruby", 200), (none, "Jade", none)]
    expect first.ranking(up_to: 2) == [(1, "Ruby", 50), (none, "Jade", none)]
  })
}

test "a plot waits for a standard's picking that isn't approved" {
  play(() => {
    second = settled_five_plots().next()
    second.settle_row([600, 400, 500, 900])
    second.weigh(105, 740)
    expect second.results().up_to == 1
    expect second.ranking(up_to: 2) == [(1, "Ruby", 50), (none, "Jade", none)]
    row = copy second.results(up_to: 2).rows[0]
    expect row[3].score is :standard_pending
    expect row[4].outcome is :pending and row[4].pickings == [:weighed(600), :pending]
    expect second.sam.send(Server.sheet.unsettled(second.id)) fails e and e.kind is :forbidden
    expect second.breeder.send(Server.stages.close(second.id)) fails e
      and e.message == "Plot 105 still needs an approved weight in picking 2, or to be marked lost."
  })
}

test "a standard that's lost in picking 2 is skipped from then on, and used before then" {
  play(() => {
    second = five_plots_with_a_loss()
    expect second.results().up_to == 2
    expect second.ranking() == [(1, "Jade", 230), (2, "Ruby", -70)]
    row = copy second.results().rows[0]
    expect row.map(it => it.baseline) == [none, 1_170, none, 1_170, none]
    expect second.ranking(up_to: 1) == [(1, "Ruby", 200), (2, "Jade", -100)]

    third = second.next()
    expect third.breeder.send(Server.sheet.unsettled(third.id)).map(it => it.number)
      == [101, 102, 104, 105]
    expect third.ada.send(third.weighing(103, 50)) fails e
      and e.message == "Plot 103 was lost in picking 2, so it takes nothing in picking 3."
    for (number, grams) in [(101, 100), (102, 0), (104, 200), (105, 60)] {
      third.settle(number, grams)
    }

    expect third.results().up_to == 3
    expect third.ranking() == [(1, "Jade", 350), (2, "Ruby", -150)]
    for up_to in 1..=3 {
      expect third.results(up_to: up_to, reader: third.ada) fails e and e.kind is :forbidden
    }

    third.breeder.send(Server.stages.close(third.id))
    expect [1, 2, 3].map(it => third.ranking(up_to: it, reader: third.ada)) == [
      [(1, "Ruby", 200), (2, "Jade", -100)],
      [(1, "Jade", 230), (2, "Ruby", -70)],
      [(1, "Jade", 350), (2, "Ruby", -150)],
    ]
  })
}

test "a plot that's lost in picking 1 has no score, until it's reopened and weighed again" {
  play(() => {
    first = settled_five_plots()
    second = first.next()
    for (number, grams) in [(101, 600), (103, 500), (104, 900), (105, 740)] {
      second.settle(number, grams)
    }

    second.weigh(102, 400)
    first.lose([102])
    expect first.results().up_to == 2
    expect first.ranking() == [(1, "Jade", 180), (none, "Ruby", none)]
    expect first.ranking(up_to: 1) == [(1, "Jade", -100), (none, "Ruby", none)]
    first.send_back(102, :look_again)
    first.weigh(102, 700)
    waiting = first.breeder.send(Server.sheet.unsettled(first.id))
    expect waiting.map(it => it.latest?.reading) == [:weighed(700), :weighed(400)]
    first.breeder.send(Server.review.approve(first.id, Seen.of(waiting.map(it => it.version))))
    expect first.results().up_to == 2
    expect first.ranking() == [(1, "Jade", 180), (2, "Ruby", 50)]
  })
}

test "a plot with 100,000 g in each of 8 pickings weighs 800,000 g" {
  play(() => {
    var harvest = harvest_of(["SRS"])
    for picking in 1..=8 {
      if picking > 1 { harvest = harvest.next() }
      harvest.settle_row([100_000, 0, 100_000])
    }

    found = harvest.results()
    expect found.rows[0].map(it => it.outcome)
      == [:weighed(800_000), :weighed(0), :weighed(800_000)]
    expect found.up_to == 8
    expect harvest.ranking() == [(1, "Ruby", -800_000), (none, "Jade", none), (none, "Onyx", none)]
  })
}

// ## Through the page

test "the ranking says what it covers, and the rows and the spreadsheet follow the choice"
    with test_tabs {
  play(() => {
    first = settled_five_plots(unplanted: ["Onyx"])
    tab = first.sam.open_tab("/trials/{first.id}")
    expect tab.count(css(".coverage")) == 0
    second = first.next()
    provisional = "out of 2. They're provisional until the trial closes."
    expect becomes_true(15s, () => tab.is_visible("These results cover picking 1, {provisional}"))
    expect tab.texts(css(".ranking a, .ranking .gain"))
      == ["Ruby", "+200 g", "Jade", "−100 g", "Onyx"]
    expect tab.is_visible("Leading up to picking 1")

    second.settle_row([600, 400, 500, 900, 740])
    tab.reload()
    expect tab.is_visible("These results cover pickings 1 and 2, {provisional}")
    expect tab.texts(css(".ranking a, .ranking .gain"))
      == ["Jade", "+180 g", "Ruby", "+50 g", "Onyx"]
    tab.click("Rows")
    tab.click("Plot 102, Ruby, +50 g")
    expect tab.texts(css(".working p")) == [
      "Its total for pickings 1 and 2 is 700 + 400 = 1,100 g.",
      "The nearest Provider plots are 101 (1,000 g) and 103 (1,100 g), which average 1,050 g.",
      "1,100 g − 1,050 g = +50 g",
    ]
    tab.click("Download as CSV")

    tab.type("Pickings to count", "Up to picking 1")
    tab.click("Ranking")
    expect tab.texts(css(".ranking a, .ranking .gain"))
      == ["Ruby", "+200 g", "Jade", "−100 g", "Onyx"]
    tab.click(each("Rows", "Ruby"))
    expect tab.value("Pickings to count") == "1"
    expect tab.texts(css(".caption")) == ["400 g", "+200 g", "600 g", "−100 g", "600 g"]
    tab.click("Download as CSV")
    expect tab.downloads().map(it => (it.name, Text(it.text().lines()[1].trim()))) == [
      ("Spring up to picking 2.csv", "101,Provider,standard,1000,,,,,400,600"),
      ("Spring up to picking 1.csv", "101,Provider,standard,400,,,,,400"),
    ]
  })
}

test "a student sees which picking a plot waits for, and isn't sent its weight or a total with it"
    with test_tabs {
  play(() => {
    second = settled_five_plots(unplanted: ["Onyx"]).next()
    second.settle_row([600, 400, 500, 900])
    second.weigh(105, 740)
    tab = second.sam.open_tab("/trials/{second.id}/ranking")
    tab.type("Pickings to count", "Up to picking 2")
    expect tab.texts(css(".ranking .rank")) == ["1", "–", "–"]
    tab.click("Rows")
    expect tab.texts(css(".caption")) == ["1,000 g", "+50 g", "1,100 g", "Waiting", "Waiting"]
    tab.click("Plot 105, Provider, Waiting")
    expect tab.texts(css(".working p"))[0] == "Picking 1: 600 g. Picking 2: waiting."
    tab.click("Download as CSV")

    // An id may have any digits in it, so this looks at whole words.
    received = tab.received_text().bytes
      .map(it => if it is '0'..='9' | 'a'..='z' { it } else { u8(' ') })
      .utf8_lossy()
    expect [" 900 ", " 740 ", " 1340 "].map(it => received.contains(it)) == [true, false, false]
  })
}

test "once it closes, an assistant chooses a picking, and only the last has a first place"
    with test_tabs {
  play(() => {
    second = five_plots_with_a_loss(unplanted: ["Onyx"])
    second.breeder.send(Server.stages.close(second.id))
    tab = second.ada.open_tab("/trials/{second.id}")
    expect tab.is_visible("First place") and not tab.screen().contains("provisional")
    expect tab.texts(css(".ranking a, .ranking .gain"))
      == ["Jade", "+230 g", "Ruby", "−70 g", "Onyx"]
    tab.click("Rows")
    tab.click("Plot 103, Provider, Lost")
    expect tab.texts(css(".working p"))[0] == "Picking 1: 600 g. Picking 2: lost."
    tab.type("Pickings to count", "Up to picking 1")
    tab.click("Ranking")
    expect tab.is_visible("Leading up to picking 1") and not tab.is_visible("First place")
  })
}
