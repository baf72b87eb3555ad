// The review shows every note that was written on a waiting plot in that picking.
import test_tabs { BrowserTab, becomes_true, css, wait }
import server/scenarios
import ./helpers { Deed, Harvest, harvest_of, invited }
import ./main { play }
import ./model/record { Note }
import ./sheet

with scenarios

with test_tabs

fn open_review(harvest: Harvest) -> BrowserTab {
  harvest.breeder.open_tab("/trials/{harvest.id}/review")
}

// Rows count from 1.
fn notes_in(tab: BrowserTab, row: Int) -> List<Text> {
  tab.texts(css("tbody tr:nth-child({row}) .notes > p"))
}

test "a corrected weight keeps its earlier note in the review, but only in its own picking" {
  play(() => {
    first = harvest_of(["SRSJS"])
    student = first.sam.open_tab("/trials/{first.id}/rows?plot=102", browser: "dorm")
    first.weigh(102, 70, note: "Bag torn, a third spilled")
    first.weigh(102, 700)
    tab = open_review(first)
    earlier = "Earlier, for 70 g: Bag torn, a third spilled"
    expect tab.texts(css("td strong")) == ["700 g"] and notes_in(tab, 1) == [earlier]

    tab.click("Send back plot 102")
    tab.click("Please weigh it again")
    first.weigh(102, 710, note: "Weighed again")
    first.next().weigh(102, 300)
    expect becomes_true(15s, () => tab.texts(css("td strong")) == ["710 g", "300 g"])
    expect notes_in(tab, 1) == ["Weighed again", earlier] and notes_in(tab, 2) == []

    first.approve([102])
    wait(15s)
    student.visit("/trials/{first.id}/ranking")
    expect ["Bag torn", "Weighed again"].all(it => not student.received_text().contains(it))
    expect first.sam.send(Server.sheet.unsettled(first.id)) fails e and e.kind is :forbidden
  })
}

// Everything in the table is in sight, and nothing in it is cut off.
fn expect_review_fits(tab: BrowserTab, width: Int) {
  tab.resize(width, 900)
  expect not tab.overflows_horizontally(css("html, div:has(> table), td, td p, .flag"))
  for box in tab.bounding_boxes(css("td, td button, td p, .flag")) {
    expect box.x >= 0.0 and box.x + box.width <= F64(width)
  }
}

test "a flag and two long notes can be read, and decided on, without scrolling sideways" {
  width = each(390, 850, 1_280)
  play(() => {
    harvest = harvest_of(["SRRRS"])
    for number in [103, 104] { harvest.settle(number, 100_000) }
    (spaced, solid) = ("Pods wet. ".repeat(19) + "Bag split.", "W".repeat(200))
    harvest.weigh(102, 70, note: spaced)
    harvest.weigh(102, 10_000, note: solid)
    tab = open_review(harvest)
    expect_review_fits(tab, width)
    expect notes_in(tab, 1) == [solid, "Earlier, for 70 g: {spaced}"]
    expect tab.texts(css(".flag")) == ["Unusually light for its variety (others: 100,000 g)"]
    tab.click("Send back plot 102")
    tab.click("Please weigh it again")
    harvest.weigh(102, 10_000, note: spaced)
    wait(15s)
    tab.click("Approve plot 102")
    expect harvest.plot(102).latest?.status == :approved
  })
}

// ## Any history, and any screen

table Remark | note: Note {
  nothing    | ""
  spaces     | "  "
  torn       | "Bag torn"
  wet        | "Wet pods"
}

// Only an entry takes its remark.
data Step { is_second_picking: Bool, is_second_plot: Bool, deed: Deed, remark: Remark }
type Steps = List<Step> where it.size <= 16

test "whatever has been done to a waiting plot, the review has its notes, newest first" (
  steps: Steps,
) {
  set_time_limit(5m)
  play(() => {
    first = harvest_of(["SRS"])
    first.settle(103, 500)
    _ = first.next()

    // By picking and plot, each note that was saved and what it was written for.
    var written = Map<(Int, Int), List<(Text, Text)>>()
    for at, step in steps {
      (picking, number) = (1 + Int(step.is_second_picking), 101 + Int(step.is_second_plot))
      note = step.remark.note
      status = first.in_picking(picking).attempt(number, step.deed, grams: at, note: note)
      if status != 200 or step.deed is not :weigh | :report_lost { continue }
      written_for: Text = if step.deed is :weigh { "{at} g" } else { "a loss (disease)" }
      written.get_or_insert((picking, number), []).insert(0, (Text(note), written_for))
    }

    tab = open_review(first)
    waiting = first.breeder.send(Server.sheet.unsettled(first.id))
      .filter(it => it.latest?.status == :submitted)
    for row, plot in waiting {
      var expected = List<Text>()
      for age, (note, written_for) in written[(plot.picking, plot.number)] {
        if note.is_blank() { continue }
        expected.push(if age == 0 { note } else { "Earlier, for {written_for}: {note}" })
      }

      expect notes_in(tab, row + 1) == expected
    }
  })
}

test "the review fits every screen from a small phone up, with the longest of everything" {
  set_time_limit(5m)
  play(() => {
    harvest = harvest_of(["SRRRS"])
    (aide, _) = invited("w".repeat(60), :assistant)
    for (number, grams) in [(103, 99_999), (104, 100_000)] { harvest.settle(number, grams) }
    for number in [102, 101] {
      aide.send(harvest.reporting_lost(number, :spoiled_sample, note: "W".repeat(200)))
    }

    harvest.weigh(102, 10_000, note: "W".repeat(200))
    tab = open_review(harvest)
    for width in 320..=1_440 by 16 { expect_review_fits(tab, width) }
  })
}
