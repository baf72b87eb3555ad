import test_tabs { becomes_true, css }
import server/scenarios
import ./helpers { harvest_of, worked_harvest }
import ./main { play }
import ./stages

with scenarios

test "plots are scored within their row, and varieties are ranked by their middle gain" {
  play(() => {
    harvest = worked_harvest()
    expect harvest.ranking() == [(1, "Ruby", 100.5), (2, "Jade", -24.75), (none, "Onyx", none)]
    rows = harvest.results().rows
    expect rows[0].map(it => it.gain) == [none, 200, -100, none, none]
    expect rows[1].map(it => it.gain) == [none, 100.5, none, 50.5, none, none]
    expect rows[2].map(it => it.gain) == [none, none, -900, none]
  })
}

test "an entry counts only while it's approved" {
  play(() => {
    harvest = harvest_of(["SRSS"])
    for number in [101, 104] { harvest.settle(number, 1_000) }
    harvest.weigh(102, 1_100)
    harvest.report_lost(103, :disease)
    expect harvest.results().rows[0][1].outcome is :pending
    harvest.approve([102])
    expect harvest.ranking().all(it => it.0 is none)
    harvest.approve([103])
    expect harvest.ranking()[0] == (1, "Ruby", 100)
    harvest.send_back(101, :weigh_again)
    expect harvest.ranking().all(it => it.0 is none)
  })
}

test "varieties that tie share a rank" {
  play(() => {
    harvest = harvest_of(["SORJS"])
    for (number, grams) in [(101, 10), (102, 5), (103, 20), (104, 20), (105, 10)] {
      harvest.settle(number, grams)
    }

    expect harvest.ranking() == [(1, "Jade", 10), (1, "Ruby", 10), (3, "Onyx", -5)]
  })
}

// ## Through the page

test "a student reads the ranking, and where their own variety stands" with test_tabs {
  play(() => {
    harvest = worked_harvest()
    tab = harvest.sam.open_tab("/trials/{harvest.id}")
    expect tab.texts(css(".ranking .rank")) == ["1", "2", "–"]
    expect tab.texts(css(".ranking a")) == ["Ruby", "Jade", "Onyx"]
    expect tab.texts(css(".ranking td:nth-child(4)")) == ["+100.5 g", "−24.75 g", "No score"]
    expect tab.texts(css(".ranking td:last-child")) == ["3 of 4", "2 of 2", "0 of 2"]
    expect tab.texts(css(".headlines dd")) == [
      "Ruby",
      "+100.5 g against Provider",
      "1 of 2",
      "scored varieties",
      "Ruby",
      "Rank 1 of 2, at +100.5 g",
    ]
    expect tab.is_visible("Leading so far")
    expect tab.texts(css(".gain.ahead")) == ["+100.5 g"]
      and tab.texts(css(".gain.behind")) == ["−24.75 g"]
    expect tab.count(css(".dot.ahead")) == 3 and tab.count(css(".dot.behind")) == 2
    expect tab.count(css(".mine")) == 1
    expect harvest.breeder.open_tab("/trials/{harvest.id}", browser: "office").count(css(".mine"))
      == 0

    // The widest gain, 900 g, is 48% from the center.
    rubys = ".ranking tr:first-child .spread"
    expect tab.attribute(css(rubys), "aria-label") == "−900 g, +100.5 g, +200 g"
    drawn = [1, 2, 3, 4].map(n => tab.attribute(css("{rubys} > :nth-child({n})"), "style") else "")
    for i, left in [" 2%", "55.4%", "60.7%", "55.4%"] { expect drawn[i].contains(left) }
  })
}

test "the ranking follows the breeder's approvals, and becomes final" with test_tabs {
  play(() => {
    harvest = harvest_of(["SRJS"])
    tab = harvest.sam.open_tab("/trials/{harvest.id}")
    expect tab.screen().contains("No plot has a score yet.")
    for number in 101..=104 { harvest.settle(number, 1_000) }
    harvest.breeder.send(Server.stages.close(harvest.id))
    expect becomes_true(15s, () => tab.is_visible("First place"))
    expect tab.texts(css(".headlines dd"))[..3]
      == ["Jade and Ruby", "0 g against Provider", "0 of 2"]
    expect not tab.screen().contains("provisional")
  })
}

test "the rows show each plot's score, and how it was worked out" with test_tabs {
  play(() => {
    harvest = worked_harvest()
    tab = harvest.sam.open_tab("/trials/{harvest.id}/rows")
    expect tab.texts(css(".caption")).join(" | ")
      == "1,000 g | +200 g | −100 g | 1,200 g | Unscored | "
        + "800 g | +100.5 g | Lost | +50.5 g | Lost | 999 g | "
        + "Unscored | 900 g | −900 g | 900 g"

    tab.click("Plot 204, Jade, +50.5 g")
    expect tab.texts(css(".working p")) == [
      "The nearest Provider plots are 201 (800 g) and 206 (999 g), which average 899.5 g. That skips lost plot 203.",
      "950 g − 899.5 g = +50.5 g",
    ]
    expect tab.texts(css(".compared .plot-number")) == ["201", "206"]
    tab.click("Plot 105, Onyx, Unscored")
    expect tab.has_text(css(".working"), "no usable Provider plot on one side")
      and tab.count(css(".compared")) == 0
  })
}

test "bars are drawn to the heaviest plot, and a variety's link picks out its plots"
    with test_tabs {
  play(() => {
    harvest = worked_harvest()
    tab = harvest.sam.open_tab("/trials/{harvest.id}")
    tab.click("Jade")
    expect tab.texts(css(".plot:not(.faded, .standard) .plot-number")) == ["103", "204"]

    // Out of 5,000 g, Ruby's 1,300 g is 26% and Jade's 1,000 g is 20%, against 22% for the
    // standards.
    for (position, part, drawn) in [
      (2, "variety", "height: 26%"), (2, "ahead", "bottom: 22%"), (2, "ahead", "height: 4%"),
      (2, "baseline", "bottom: 22%"), (3, "variety", "height: 20%"), (3, "behind", "bottom: 20%"),
      (3, "behind", "height: 2%"), (4, "standard", "height: 24%"),
    ] {
      bar = css(".field-row:first-child .plot:nth-child({position}) .bar-{part}")
      expect (tab.attribute(bar, "style") else "").contains(drawn)
    }

    tab.type("Pick out a variety", "All varieties")
    expect tab.count(css(".faded")) == 0
  })
}

test "a row that runs off the screen says so, and one that fits doesn't" with test_tabs {
  play(() => {
    harvest = harvest_of(["SRJOSRJOSRJOS", "SRS", "SRSJS"])
    screen = each("rows", "layout")
    if screen == "layout" {
      harvest.breeder.send(Server.stages.back_to_planning(harvest.id))
    }

    tab = harvest.breeder.open_tab("/trials/{harvest.id}/{screen}")
    for (width, is_cut_off) in [(390, true), (800, true), (1_400, false)] {
      tab.resize(width, 800)
      expect tab.overflows_horizontally(css(".field-row:first-child .plots")) == is_cut_off

      // Five plots just fit on a phone, but not with the layout's buttons after them.
      expect tab.bounding_boxes(css(".scroll-hint small")).map(it => it.height > 0.0)
        == [is_cut_off, false, width == 390 and screen == "layout"]
    }

    tab.resize(390, 800)
    expect tab.texts(css(".scroll-hint small"))[0] == "13 plots. Scroll sideways for more"
  })
}
