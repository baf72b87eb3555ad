// The ranking and the rows, as the page shows them.
import test_tabs { becomes_true, css }
import server/scenarios
import ./helpers {
  five_plots_with_a_loss, harvest_of, planned_five_plots, settled_five_plots, worked_harvest,
}
import ./main { play }
import ./stages

with scenarios, test_tabs

test "a student reads the ranking, and where their own variety stands" {
  play(() => {
    harvest = worked_harvest()
    tab = harvest.sam.open_tab("/trials/{harvest.id}")
    expect tab.texts(css(".ranking .rank")) == ["1", "2", "–"]
    expect tab.texts(css(".ranking a")) == ["Ruby", "Jade", "Onyx"]
    expect tab.texts(css(".ranking td:nth-child(4)")) == ["+100.5 g", "−24.75 g", "No score"]
    expect tab.texts(css(".ranking td:last-child")) == ["3 of 4", "2 of 2", "0 of 2"]
    expect tab.texts(css(".headlines dd")) == [
      "Ruby",
      "+100.5 g against Provider",
      "1 of 2",
      "scored varieties",
      "Ruby",
      "Rank 1 of 2, at +100.5 g",
    ]
    expect tab.is_visible("Leading so far")
    expect tab.texts(css(".gain.ahead")) == ["+100.5 g"]
      and tab.texts(css(".gain.behind")) == ["−24.75 g"]
    expect tab.count(css(".dot.ahead")) == 3 and tab.count(css(".dot.behind")) == 2
    expect tab.count(css(".mine")) == 1
    expect harvest.breeder.open_tab("/trials/{harvest.id}", browser: "office").count(css(".mine"))
      == 0

    // The widest gain, 900 g, is 48% from the center.
    rubys = ".ranking tr:first-child .spread"
    expect tab.attribute(css(rubys), "aria-label") == "−900 g, +100.5 g, +200 g"
    drawn = [1, 2, 3, 4].map(n => tab.attribute(css("{rubys} > :nth-child({n})"), "style") else "")
    for i, left in [" 2%", "55.4%", "60.7%", "55.4%"] { expect drawn[i].contains(left) }
  })
}

test "the ranking follows the breeder's approvals, and becomes final" {
  play(() => {
    harvest = harvest_of(["SRJS"])
    tab = harvest.sam.open_tab("/trials/{harvest.id}")
    expect tab.screen().contains("No plot has a score yet.")
    for number in 101..=104 { harvest.settle(number, 1_000) }
    harvest.breeder.send(Server.stages.close(harvest.id))
    expect becomes_true(15s, () => tab.is_visible("First place"))
    expect tab.texts(css(".headlines dd"))[..3]
      == ["Jade and Ruby", "0 g against Provider", "0 of 2"]
    expect not tab.screen().contains("provisional")
  })
}

test "the rows show each plot's score, and how it was worked out" {
  play(() => {
    harvest = worked_harvest()
    tab = harvest.sam.open_tab("/trials/{harvest.id}/rows")
    expect tab.texts(css(".caption")).join(" | ")
      == "1,000 g | +200 g | −100 g | 1,200 g | Unscored | "
        + "800 g | +100.5 g | Lost | +50.5 g | Lost | 999 g | "
        + "Unscored | 900 g | −900 g | 900 g"

    tab.click("Plot 204, Jade, +50.5 g")
    expect tab.texts(css(".working p")) == [
      "The nearest Provider plots are 201 (800 g) and 206 (999 g), which average 899.5 g. That skips lost plot 203.",
      "950 g − 899.5 g = +50.5 g",
    ]
    expect tab.texts(css(".compared .plot-number")) == ["201", "206"]
    tab.click("Plot 105, Onyx, Unscored")
    expect tab.has_text(css(".working"), "no usable Provider plot on one side")
      and tab.count(css(".compared")) == 0
  })
}

test "the rows say why each plot has no score" {
  play(() => {
    harvest = planned_five_plots().start()
    harvest.weigh(101, 400)
    harvest.settle(102, 700)
    harvest.lose([103])
    harvest.settle(105, 600)
    tab = harvest.sam.open_tab("/trials/{harvest.id}/rows")
    reasons: List<Text> = [
      "This standard has no approved weight yet. The plots that are judged against it are waiting.",
      "This plot will be scored once the nearest Provider plot on each side has an approved weight.",
      "This plot was lost. It's skipped, and isn't counted as zero.",
      "This plot has no approved weight yet.",
      "This is the standard. The plots beside it are judged against it, and it has no score of its own.",
    ]
    for at, reason in reasons {
      tab.click(css(".plot-number", text: "{101 + at}"))
      expect tab.texts(css(".working p")) == [reason]
    }
  })
}

test "bars are drawn to the heaviest plot, and a variety's link picks out its plots" {
  play(() => {
    harvest = worked_harvest()
    tab = harvest.sam.open_tab("/trials/{harvest.id}")
    tab.click("Jade")
    expect tab.texts(css(".plot:not(.faded, .standard) .plot-number")) == ["103", "204"]

    // Out of 5,000 g, Ruby's 1,300 g is 26% and Jade's 1,000 g is 20%, against 22% for the
    // standards.
    for (position, part, drawn) in [
      (2, "variety", "height: 26%"), (2, "ahead", "bottom: 22%"), (2, "ahead", "height: 4%"),
      (2, "baseline", "bottom: 22%"), (3, "variety", "height: 20%"), (3, "behind", "bottom: 20%"),
      (3, "behind", "height: 2%"), (4, "standard", "height: 24%"),
    ] {
      bar = css(".field-row:first-child .plot:nth-child({position}) .bar-{part}")
      expect (tab.attribute(bar, "style") else "").contains(drawn)
    }

    tab.type("Pick out a variety", "All varieties")
    expect tab.count(css(".faded")) == 0
  })
}

// ## Several pickings

test "the ranking says what it covers, and the rows and the spreadsheet follow the choice" {
  play(() => {
    first = settled_five_plots(unplanted: ["Onyx"])
    tab = first.sam.open_tab("/trials/{first.id}")
    expect tab.count(css(".coverage")) == 0
    second = first.next()
    provisional = "out of 2. They're provisional until the trial closes."
    expect becomes_true(15s, () => tab.is_visible("These results cover picking 1, {provisional}"))
    expect tab.texts(css(".ranking a, .ranking .gain"))
      == ["Ruby", "+200 g", "Jade", "−100 g", "Onyx"]
    expect tab.is_visible("Leading up to picking 1")

    second.settle_row([600, 400, 500, 900, 740])
    tab.reload()
    expect tab.is_visible("These results cover pickings 1 and 2, {provisional}")
    expect tab.texts(css(".ranking a, .ranking .gain"))
      == ["Jade", "+180 g", "Ruby", "+50 g", "Onyx"]
    tab.click("Rows")
    tab.click("Plot 102, Ruby, +50 g")
    expect tab.texts(css(".working p")) == [
      "Its total for pickings 1 and 2 is 700 + 400 = 1,100 g.",
      "The nearest Provider plots are 101 (1,000 g) and 103 (1,100 g), which average 1,050 g.",
      "1,100 g − 1,050 g = +50 g",
    ]
    tab.click("Download as CSV")

    tab.type("Pickings to count", "Up to picking 1")
    tab.click("Ranking")
    expect tab.texts(css(".ranking a, .ranking .gain"))
      == ["Ruby", "+200 g", "Jade", "−100 g", "Onyx"]
    tab.click(each("Rows", "Ruby"))
    expect tab.value("Pickings to count") == "1"
    expect tab.texts(css(".caption")) == ["400 g", "+200 g", "600 g", "−100 g", "600 g"]
    tab.click("Download as CSV")
    expect tab.downloads().map(it => (it.name, Text(it.text().lines()[1].trim()))) == [
      ("Spring up to picking 2.csv", "101,Provider,standard,1000,,,,,400,600"),
      ("Spring up to picking 1.csv", "101,Provider,standard,400,,,,,400"),
    ]
  })
}

test "a student sees which picking a plot waits for, and isn't sent its weight or a total with it" {
  play(() => {
    second = settled_five_plots(unplanted: ["Onyx"]).next()
    second.settle_row([600, 400, 500, 900])
    second.weigh(105, 740)
    tab = second.sam.open_tab("/trials/{second.id}/ranking")
    tab.type("Pickings to count", "Up to picking 2")
    expect tab.texts(css(".ranking .rank")) == ["1", "–", "–"]
    tab.click("Rows")
    expect tab.texts(css(".caption")) == ["1,000 g", "+50 g", "1,100 g", "Waiting", "Waiting"]
    tab.click("Plot 105, Provider, Waiting")
    expect tab.texts(css(".working p"))[0] == "Picking 1: 600 g. Picking 2: waiting."
    tab.click("Download as CSV")

    // An id may have any digits in it, so this looks at whole words.
    received = tab.received_text().bytes
      .map(it => if it is '0'..='9' | 'a'..='z' { it } else { u8(' ') })
      .utf8_lossy()
    expect [" 900 ", " 740 ", " 1340 "].map(it => received.contains(it)) == [true, false, false]
  })
}

test "once a trial closes, an assistant chooses a picking, and only the last has a first place" {
  play(() => {
    second = five_plots_with_a_loss(unplanted: ["Onyx"])
    second.breeder.send(Server.stages.close(second.id))
    tab = second.ada.open_tab("/trials/{second.id}")
    expect tab.is_visible("First place") and not tab.screen().contains("provisional")
    expect tab.texts(css(".ranking a, .ranking .gain"))
      == ["Jade", "+230 g", "Ruby", "−70 g", "Onyx"]
    tab.click("Rows")
    tab.click("Plot 103, Provider, Lost")
    expect tab.texts(css(".working p"))[0] == "Picking 1: 600 g. Picking 2: lost."
    tab.type("Pickings to count", "Up to picking 1")
    tab.click("Ranking")
    expect tab.is_visible("Leading up to picking 1") and not tab.is_visible("First place")
  })
}
