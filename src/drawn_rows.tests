// How the layout and the rows draw their plots: each name is whole, and a long row says so.
import calls
import test_tabs { BoundingBox, BrowserTab, css, wait }
import unicode
import server/scenarios
import ./helpers {
  Planning, as_first_numbered, harvest_of, invited, planning_with, planted_trial, signed_in,
}
import ./layout
import ./main { play }
import ./model/plan { Seed, VarietyName }
import ./stages

with scenarios, test_tabs

// Its one row has the standard in every fourth plot, and these between.
fn row_of(names: [VarietyName], size: Int) -> Planning {
  planning = planning_with(names)
  planning.breeder.send(Server.layout.add_row(planning.id))
  for at in 1..size {
    seed = if at % 4 == 0 { Seed.standard } else { :variety((at % 4 - 1) % names.size + 1) }
    planning.breeder.send(Server.layout.add_plot(planning.id, as_first_numbered(), 0, seed))
  }

  planning
}

type Screen = layout | rows

// The paper is A4, upright, less a browser's usual margins.
table Medium | width: Int {
  phone      | 390
  laptop     | 1_280
  paper      | 718
}

fn show_on(tab: BrowserTab, medium: Medium) {
  tab.set_printing(medium is :paper)
  tab.resize(medium.width, 1_000)
}

fn open_row(planning: Planning, screen: Screen, size: Int) -> BrowserTab {
  if screen is :rows {
    planning.start().settle_row(List.filled_by(size, at => 900 + 25 * at))
  }

  planning.breeder.open_tab("/trials/{planning.id}/{screen.name}")
}

// A letter's box may stand a little proud of its line.
fn is_inside(inner: BoundingBox, outer: BoundingBox) -> Bool {
  inner.x >= outer.x - 1.0
    and inner.y >= outer.y - 3.0
    and inner.x + inner.width <= outer.x + outer.width + 1.0
    and inner.y + inner.height <= outer.y + outer.height + 3.0
}

// A `bdi` is inline, so its box takes in all of its text, even what's hidden.
fn expect_whole_names(tab: BrowserTab) {
  (plots, places, texts) = (
    tab.bounding_boxes(css(".plot")),
    tab.bounding_boxes(css(".plot-name")),
    tab.bounding_boxes(css(".plot-name bdi")),
  )

  for at, plot in plots {
    expect is_inside(texts[at], places[at]) and is_inside(places[at], plot)
  }

  // The standards' average is drawn across the gaps between plots.
  expect not tab.overflows_horizontally(css("html, .plot:not(:has(.bar-baseline)), .plot-name"))
}

// How many lines the row takes. Within each, the plots and their bars have to be level.
fn lines_taken(tab: BrowserTab, screen: Screen) -> Int {
  plots = tab.bounding_boxes(css(".plot"))
  bars = if screen is :rows { tab.bounding_boxes(css(".track")) } else { plots }
  var lines = 1
  for at in 1..plots.size {
    if plots[at].x <= plots[at - 1].x {
      lines += 1
      continue
    }

    for boxes in [plots, bars] {
      expect (boxes[at].y, boxes[at].height) == (boxes[at - 1].y, boxes[at - 1].height)
    }
  }

  lines
}

const sister_lines: List<VarietyName> = [
  "Kentucky Wonder F5-1",
  "Kentucky Wonder F5-2",
  "KentuckyWonderProviderBackcrossLineF5A01",
]

test "sister lines can be told apart in a row of 13, whose plots and bars stand on one line" {
  play(() => {
    screen = each(Screen.layout, :rows)
    tab = open_row(row_of(sister_lines, 13), screen, 13)
    for medium in Medium.all {
      show_on(tab, medium)
      expect tab.texts(css(".plot-name"))[1..4] == sister_lines.map(it => Text(it))
      expect_whole_names(tab)
      expect lines_taken(tab, screen) == 1
    }
  })
}

table Piece | text: Str {
  word      | "Wonder "
  wide      | "WWWWW"
  hyphen    | "F5-"
  no_break  | "Blue\u{a0}"
  letter    | "i "
  ideograph | "菜豆"
}

type Pieces = List<Piece> where it.size <= 6
type RowSize = Int where 5 <= it <= 60  // A shorter row has no second standard, so can't start.

test "any name is drawn whole in its own plot, in a row of any length" (
  pieces: Pieces,
  size: RowSize,
  screen: Screen,
) {
  set_time_limit(5m)
  play(() => {
    text = "A{pieces.map(it => it.text).join("")}"
    names = [text, "B{text.repeat(40)}"].map(it => VarietyName(unicode.first_graphemes(it, 40)))
    tab = open_row(row_of(names, size), screen, size)
    for medium in Medium.all {
      show_on(tab, medium)
      expect_whole_names(tab)

      // Paper can't scroll, so there a long row goes on below.
      expect lines_taken(tab, screen) == 1 or (medium is :paper and size > 13)
      expect medium is not :paper or not tab.overflows_horizontally(css(".plots"))
    }
  })
}

test "a plot's name can be shown on one line with the keyboard alone" {
  play(() => {
    id = planted_trial(signed_in("breeder"), ["SRS"])
    tab = invited("Sam", each(:student, :breeder)).0.open_tab("/trials/{id}/layout")
    for _ in 0..30 {
      if not tab.is_focused("Plot 102, Ruby") { tab.press("tab") }
    }

    wait(1s)
    expect tab.is_focused("Plot 102, Ruby") and tab.texts(css("[role=tooltip]")) == ["Ruby"]
  })
}

test "a row that runs off the screen says so, and one that fits doesn't" {
  play(() => {
    harvest = harvest_of(["SRJOSRJOSRJOS", "SRS", "SRSJS"])
    screen = each("rows", "layout")
    if screen == "layout" {
      harvest.breeder.send(Server.stages.back_to_planning(harvest.id))
    }

    tab = harvest.breeder.open_tab("/trials/{harvest.id}/{screen}")
    for (width, is_cut_off) in [(390, true), (800, true), (1_400, false)] {
      tab.resize(width, 800)
      expect tab.overflows_horizontally(css(".field-row:first-child .plots")) == is_cut_off

      // Five plots just fit on a phone, but not with the layout's buttons after them.
      expect tab.bounding_boxes(css(".scroll-hint small")).map(it => it.height > 0.0)
        == [is_cut_off, false, width == 390 and screen == "layout"]
    }

    tab.resize(390, 800)
    expect tab.texts(css(".scroll-hint small"))[0] == "13 plots. Scroll sideways for more"
  })
}
