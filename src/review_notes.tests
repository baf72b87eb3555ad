// The review shows every note that was written on a waiting plot in that picking.
import test_tabs { BrowserTab, becomes_true, css, wait }
import server/scenarios
import ./helpers { Harvest, harvest_of }
import ./main { play }
import ./model/record { Grams, Note }
import ./review
import ./sheet
import ./weighing

with scenarios

with test_tabs

fn weigh(harvest: Harvest, number: Int, grams: Grams, note: Note) {
  harvest.ada.send(Server.weighing.weigh(harvest.id, harvest.seen(number), grams, note))
}

fn open_review(harvest: Harvest) -> BrowserTab {
  harvest.breeder.open_tab("/trials/{harvest.id}/review")
}

// Rows count from 1.
fn notes_in(tab: BrowserTab, row: Int) -> List<Text> {
  tab.texts(css("tbody tr:nth-child({row}) .notes > p"))
}

test "a corrected weight keeps its earlier note in the review, but only in its own picking" {
  play(() => {
    first = harvest_of(["SRSJS"])
    student = first.sam.open_tab("/trials/{first.id}/rows?plot=102", browser: "dorm")
    weigh(first, 102, 70, "Bag torn, a third spilled")
    weigh(first, 102, 700, "")
    tab = open_review(first)
    earlier = "Earlier, for 70 g: Bag torn, a third spilled"
    expect tab.texts(css("td strong")) == ["700 g"] and notes_in(tab, 1) == [earlier]

    tab.click("Send back plot 102")
    tab.click("Please weigh it again")
    weigh(first, 102, 710, "Weighed again")
    weigh(first.next(), 102, 300, "")
    expect becomes_true(15s, () => tab.texts(css("td strong")) == ["710 g", "300 g"])
    expect notes_in(tab, 1) == ["Weighed again", earlier] and notes_in(tab, 2) == []

    first.breeder.send(first.approving([102]))
    wait(15s)
    student.visit("/trials/{first.id}/ranking")
    expect ["Bag torn", "Weighed again"].all(it => not student.received_text().contains(it))
    expect first.sam.send(Server.sheet.unsettled(first.id)) fails e and e.kind is :forbidden
  })
}

// Everything in the table is in sight, and nothing in it is cut off.
fn expect_review_fits(tab: BrowserTab, width: Int) {
  tab.resize(width, 900)
  expect not tab.overflows_horizontally(css("html, div:has(> table), td, td p, .flag"))
  for box in tab.bounding_boxes(css("td, td button, td p, .flag")) {
    expect box.x >= 0.0 and box.x + box.width <= F64(width)
  }
}

test "a flag and two long notes can be read, and decided on, without scrolling sideways" {
  width = each(390, 850, 1_280)
  play(() => {
    harvest = harvest_of(["SRRRS"])
    for number in [103, 104] { harvest.settle(number, 100_000) }
    (spaced, solid) = ("Pods wet. ".repeat(19) + "Bag split.", "W".repeat(200))
    weigh(harvest, 102, 70, spaced)
    weigh(harvest, 102, 10_000, solid)
    tab = open_review(harvest)
    expect_review_fits(tab, width)
    expect notes_in(tab, 1) == [solid, "Earlier, for 70 g: {spaced}"]
    expect tab.texts(css(".flag")) == ["Unusually light for its variety (others: 100,000 g)"]
    tab.click("Send back plot 102")
    tab.click("Please weigh it again")
    weigh(harvest, 102, 10_000, spaced)
    wait(15s)
    tab.click("Approve plot 102")
    expect harvest.plot(102).latest?.status == :approved
  })
}
