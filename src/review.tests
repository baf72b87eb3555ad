// The breeder's decisions, and the review screen.
import tasks
import test_tabs { BrowserTab, becomes_true, css, wait }
import server/scenarios
import ./helpers { Deed, Harvest, change_role, harvest_of, id_of, invited }
import ./main { play }
import ./model/record { Note }
import ./sheet

with scenarios

test "an approved weight can't be changed until the breeder reopens it" {
  play(() => {
    harvest = harvest_of(["SRS"])
    harvest.settle(102, 900)
    expect harvest.ada.send(harvest.weighing(102, 950)) fails e
      and e.message == "Plot 102 has been approved. Ask the breeder to reopen it."
    harvest.send_back(102, :weigh_again)
    expect harvest.breeder.send(harvest.approving([102])) fails e
      and e.message == "Plot 102 isn't waiting for approval."
    harvest.settle(102, 950)
    expect harvest.ada.send(Server.sheet.history(harvest.id, 1, 102)).map(it => it.status)
      == [:approved, :submitted, :sent_back(:weigh_again), :approved, :submitted]
  })
}

test "if one of several weights has changed since the breeder looked, none is approved" {
  play(() => {
    harvest = harvest_of(["SRS"])
    for number in [101, 102] { harvest.weigh(number, 80) }
    approving = harvest.approving([101, 102])
    sending_back = harvest.sending_back(102, :weigh_again)
    losing = harvest.marking_lost([101, 102], :weather)
    harvest.weigh(102, 8_000)
    for call in [approving, sending_back, losing] {
      expect harvest.breeder.send(call) fails e and e.code == "changed_elsewhere"
    }

    expect harvest.plot(101).latest?.status == :submitted
  })
}

test "only the breeder decides" {
  play(() => {
    harvest = harvest_of(["SRS"])
    harvest.weigh(102, 900)
    sending_back = harvest.sending_back(102, :weigh_again)
    losing = harvest.marking_lost([102], :weather)
    for call in [harvest.approving([102]), sending_back, losing] {
      for client in [copy harvest.ada, copy harvest.sam] {
        expect client.send(call) fails e and e.message == "Only the breeder can do that."
      }
    }
  })
}

test "an assistant who becomes a breeder can't approve their own weight" {
  play(() => {
    harvest = harvest_of(["SRS"])
    harvest.weigh(102, 900)
    change_role(harvest.breeder, id_of(harvest.breeder, "Ada"), :breeder)
    expect harvest.ada.send(harvest.approving([102])) fails e
      and e.message.starts_with("You entered plot 102")
  })
}

test "a plot that's listed twice is decided once, and an empty one can't be approved" {
  play(() => {
    harvest = harvest_of(["SRS"])
    harvest.lose([101, 101])
    expect harvest.plot(101).version.revision == 1
    expect harvest.breeder.send(harvest.approving([102])) fails e
      and e.message == "Nothing has been entered for plot 102."
  })
}

// ## Through the page

test "the breeder sends back a weight that's flagged, and approves the rest together"
    with test_tabs {
  play(() => {
    harvest = harvest_of(["SRJOS"])
    for (number, grams) in [(101, 1_000), (102, 11_000), (103, 900), (104, 400), (105, 1_100)] {
      harvest.weigh(number, grams)
    }

    tab = harvest.breeder.open_tab("/trials/{harvest.id}/review")
    expect tab.texts(css("td strong")) == ["1,000 g", "11,000 g", "900 g", "400 g", "1,100 g"]
    expect tab.texts(css("td .badge"))
      == ["Unusually heavy for this picking", "Unusually light for this picking"]
    tab.click("Send back plot 102")
    tab.click("Check for a typing slip")
    tab.click("Approve plot 104")
    tab.click(css("th input"))
    tab.click("Approve 3 ticked")
    expect tab.screen().contains("Nothing is waiting for approval.")
    expect [101, 102, 103, 104, 105].map(it => harvest.plot(it).latest?.status)
      == [:approved, :sent_back(:check_typing), :approved, :approved, :approved]
  })
}

test "a weight that changes under the breeder's eyes isn't approved unread" with test_tabs {
  play(() => {
    harvest = harvest_of(["SRS"])
    harvest.weigh(102, 80)
    tab = harvest.breeder.open_tab("/trials/{harvest.id}/review")
    tab.click(css("th input"))
    harvest.weigh(102, 8_000)
    expect becomes_true(15s, () => tab.is_visible("8,000 g"))
    tab.click(each("Approve plot 102", "Approve 1 ticked"))
    expect tab.screen().contains("changed since") and harvest.plot(102).latest?.status == :submitted
  })
}

test "the breeder marks a plot lost on the field sheet, and then reopens it" with test_tabs {
  play(() => {
    harvest = harvest_of(["SRS"])
    tab = harvest.breeder.open_tab("/trials/{harvest.id}/sheet?plot=102")
    expect tab.count(css("input")) == 0
    tab.click("Mark lost")
    tab.type("Lost to", "Disease")
    tab.click("Mark as lost")
    expect tab.is_visible("Lost (disease), approved.") and tab.is_enabled("Plot 102, lost")
    tab.click("Reopen plot 102")
    tab.click("Have another look at the plot")
    expect tab.is_enabled("Plot 102, sent back")
  })
}

test "the breeder ticks every entry, sends one back, and approves those that are left"
    with test_tabs {
  play(() => {
    harvest = harvest_of(["SRS"])
    for number in 101..=103 { harvest.weigh(number, 900) }
    tab = harvest.breeder.open_tab("/trials/{harvest.id}/review")
    tab.click(css("th input"))
    tab.click("Send back plot 102")
    tab.click("Please weigh it again")
    tab.click("Approve 2 ticked")
    expect [101, 102, 103].map(it => harvest.plot(it).latest?.status)
      == [:approved, :sent_back(:weigh_again), :approved]
  })
}

test "the review names each entry's picking, and approves them together" with test_tabs {
  play(() => {
    first = harvest_of(["SRS"])
    for (number, grams) in [(102, 700), (103, 600)] { first.weigh(number, grams) }

    second = first.next()
    second.weigh_row([610, 400, 500])
    first.lose([101])
    tab = first.breeder.open_tab("/trials/{first.id}")
    expect tab.texts(css("[role=tab] .badge")) == ["4"]
    expect tab.texts(css("td a")) == ["102", "103", "102", "103"]
    expect tab.texts(css("td:nth-child(3)")) == ["1", "1", "2", "2"]
    expect tab.texts(css("td strong")) == ["700 g", "600 g", "400 g", "500 g"]
    tab.click(css("tr:first-child td a"))
    expect tab.texts(css("h2")) == ["Picking 1", "Plot 102"]
    tab.back()

    tab.click("Send back plot 103 in picking 2")
    tab.click("Please weigh it again")
    tab.click(css("th input"))
    tab.click("Approve 3 ticked")
    expect [102, 103].map(it => first.plot(it).latest?.status) == [:approved, :approved]
    expect [101, 102, 103].map(it => second.plot(it).latest?.status)
      == [:submitted, :approved, :sent_back(:weigh_again)]
  })
}

// ## Notes

fn open_review(harvest: Harvest) -> BrowserTab {
  harvest.breeder.open_tab("/trials/{harvest.id}/review")
}

// Rows count from 1.
fn notes_in(tab: BrowserTab, row: Int) -> List<Text> {
  tab.texts(css("tbody tr:nth-child({row}) .notes > p"))
}

test "a corrected weight keeps its earlier note in the review, but only in its own picking"
    with test_tabs {
  play(() => {
    first = harvest_of(["SRSJS"])
    student = first.sam.open_tab("/trials/{first.id}/rows?plot=102", browser: "dorm")
    first.weigh(102, 70, note: "Bag torn, a third spilled")
    first.weigh(102, 700)
    tab = open_review(first)
    earlier = "Earlier, for 70 g: Bag torn, a third spilled"
    expect tab.texts(css("td strong")) == ["700 g"] and notes_in(tab, 1) == [earlier]

    tab.click("Send back plot 102")
    tab.click("Please weigh it again")
    first.weigh(102, 710, note: "Weighed again")
    first.next().weigh(102, 300)
    expect becomes_true(15s, () => tab.texts(css("td strong")) == ["710 g", "300 g"])
    expect notes_in(tab, 1) == ["Weighed again", earlier] and notes_in(tab, 2) == []

    first.approve([102])
    wait(15s)
    student.visit("/trials/{first.id}/ranking")
    expect ["Bag torn", "Weighed again"].all(it => not student.received_text().contains(it))
    expect first.sam.send(Server.sheet.unsettled(first.id)) fails e and e.kind is :forbidden
  })
}

table Remark | note: Note {
  nothing    | ""
  spaces     | "  "
  torn       | "Bag torn"
  wet        | "Wet pods"
}

// Only an entry takes its remark.
data Step { is_second_picking: Bool, is_second_plot: Bool, deed: Deed, remark: Remark }
type Steps = List<Step> where it.size <= 16

test "whatever has been done to a waiting plot, the review has its notes, newest first" (
  steps: Steps,
) with test_tabs {
  set_time_limit(5m)
  play(() => {
    first = harvest_of(["SRS"])
    first.settle(103, 500)
    _ = first.next()

    // By picking and plot, each note that was saved and what it was written for.
    var written = Map<(Int, Int), List<(Text, Text)>>()
    for at, step in steps {
      (picking, number) = (1 + Int(step.is_second_picking), 101 + Int(step.is_second_plot))
      note = step.remark.note
      status = first.in_picking(picking).attempt(number, step.deed, grams: at, note: note)
      if status != 200 or step.deed is not :weigh | :report_lost { continue }
      written_for: Text = if step.deed is :weigh { "{at} g" } else { "a loss (disease)" }
      written.get_or_insert((picking, number), []).insert(0, (Text(note), written_for))
    }

    tab = open_review(first)
    waiting = first.breeder.send(Server.sheet.unsettled(first.id))
      .filter(it => it.latest?.status == :submitted)
    for row, plot in waiting {
      var expected = List<Text>()
      for age, (note, written_for) in written[(plot.picking, plot.number)] {
        if note.is_blank() { continue }
        expected.push(if age == 0 { note } else { "Earlier, for {written_for}: {note}" })
      }

      expect notes_in(tab, row + 1) == expected
    }
  })
}

// ## Small screens

// Everything in the table is in sight, and nothing in it is cut off.
fn expect_review_fits(tab: BrowserTab, width: Int) {
  tab.resize(width, 900)
  expect not tab.overflows_horizontally(css("html, div:has(> table), td, td p, .flag"))
  for box in tab.bounding_boxes(css("td, td button, td p, .flag")) {
    expect box.x >= 0.0 and box.x + box.width <= F64(width)
  }
}

test "a flag and two long notes can be read, and decided on, without scrolling sideways"
    with test_tabs {
  width = each(390, 850, 1_280)
  play(() => {
    harvest = harvest_of(["SRRRS"])
    for number in [103, 104] { harvest.settle(number, 100_000) }
    (spaced, solid) = ("Pods wet. ".repeat(19) + "Bag split.", "W".repeat(200))
    harvest.weigh(102, 70, note: spaced)
    harvest.weigh(102, 10_000, note: solid)
    tab = open_review(harvest)
    expect_review_fits(tab, width)
    expect notes_in(tab, 1) == [solid, "Earlier, for 70 g: {spaced}"]
    expect tab.texts(css(".flag")) == ["Unusually light for its variety (others: 100,000 g)"]
    tab.click("Send back plot 102")
    tab.click("Please weigh it again")
    harvest.weigh(102, 10_000, note: spaced)
    wait(15s)
    tab.click("Approve plot 102")
    expect harvest.plot(102).latest?.status == :approved
  })
}

test "the review fits every screen from a small phone up, with the longest of everything"
    with test_tabs {
  set_time_limit(5m)
  play(() => {
    harvest = harvest_of(["SRRRS"])
    (aide, _) = invited("w".repeat(60), :assistant)
    for (number, grams) in [(103, 99_999), (104, 100_000)] { harvest.settle(number, grams) }
    for number in [102, 101] {
      aide.send(harvest.reporting_lost(number, :spoiled_sample, note: "W".repeat(200)))
    }

    harvest.weigh(102, 10_000, note: "W".repeat(200))
    tab = open_review(harvest)
    for width in 320..=1_440 by 16 { expect_review_fits(tab, width) }
  })
}
