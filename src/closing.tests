// What the breeder is told before a trial closes.
import test_tabs { BrowserTab, css, wait }
import server/scenarios
import ./helpers { Harvest, dialog_warnings, settled_five_plots }
import ./main { play }
import ./model/plan { VarietyName }
import ./sheet

with scenarios

with test_tabs

const loss_warning = "Plots that are marked lost are left out of the final ranking, earlier weights and all. A plot with nothing to pick needs an approved 0 g instead."

const removal_hint = "If this picking won't take place, remove it from the More menu."

// Picking 2 has one entry, which was sent back, so it can't be removed.
fn picking_opened_by_mistake() -> Harvest {
  second = settled_five_plots().next()
  second.weigh(101, 50)
  second.send_back(101, :check_plot_number)
  second
}

fn closing_dialog(harvest: Harvest, screen: Str = "ranking") -> BrowserTab {
  tab = harvest.breeder.open_tab("/trials/{harvest.id}/{screen}")
  tab.click("Close the trial")
  tab
}

fn named_as_unscored(tab: BrowserTab) -> List<Text> { tab.texts(css("dialog .alert li")) }

test "the breeder is warned before losing a picking's plots, and before closing with no score" {
  play(() => {
    second = picking_opened_by_mistake()
    tab = closing_dialog(second)
    expect dialog_warnings(tab) == [loss_warning]
    tab.click("Mark these lost")
    tab.type("Lost to", "Spilled, mixed up or not picked")
    tab.click("Mark as lost")
    second.lose([101])
    wait(15s)
    expect dialog_warnings(tab) == ["These varieties will have no final score:"]
    expect named_as_unscored(tab) == ["Jade", "Ruby"]
    tab.click("Close for good")
    expect tab.is_visible("Closed") and tab.is_visible("No plot could be scored.")
  })
}

test "removing the picking is suggested only until it has an entry" {
  play(() => {
    second = settled_five_plots().next()
    tab = closing_dialog(second)
    expect dialog_warnings(tab) == [loss_warning, removal_hint]
    second.weigh(101, 50)
    wait(15s)
    expect dialog_warnings(tab) == [loss_warning]
  })
}

test "a picking that's approved at 0 g costs no variety its score" {
  play(() => {
    second = picking_opened_by_mistake()
    second.settle_row([0, 0, 0, 0, 0])
    tab = closing_dialog(second)
    expect tab.count(css("dialog .alert")) == 0
    tab.click("Close for good")
    expect tab.texts(css(".ranking a, .ranking .gain")) == ["Ruby", "+200 g", "Jade", "−100 g"]
  })
}

test "a variety that loses its standard is named, whichever pickings are on the screen" {
  play(() => {
    second = picking_opened_by_mistake()
    second.lose([101])
    for number in 102..=105 { second.settle(number, 100) }
    tab = closing_dialog(second, screen: each("ranking", "ranking?up_to=1", "rows?up_to=1"))
    expect dialog_warnings(tab) == ["This variety will have no final score:"]
    expect named_as_unscored(tab) == ["Ruby"]
    tab.click("Close for good")
    expect tab.texts(css(".headlines dd"))[..2] == ["Jade", "−100 g against Provider"]
  })
}

test "every variety that was never planted is named too, and the list starts in view on a phone" {
  play(() => {
    names = List.filled_by(58, at => "{"W".repeat(38)}{at.zero_pad(2)}")
    harvest = settled_five_plots(unplanted: names.map(it => VarietyName(it)))
    tab = closing_dialog(harvest, screen: "review")
    tab.resize(390, 800)
    expect named_as_unscored(tab) == names and tab.bounding_box(css("dialog h2")).y > 0.0
    expect not tab.overflows_horizontally(css("html, dialog, .alert"))
  })
}

// ## Any season

type Plot = Int where 101 <= it <= 105
type Step = open_picking | enter(Plot) | approve(Plot) | send_back(Plot) | lose(Plot)
type Steps = List<Step> where it.size <= 10

// Each step is in the newest picking, and does nothing if it's refused.
fn take_step(harvest: Harvest, step: Step) {
  newest = harvest.in_newest()
  _ = match step {
    :open_picking => newest.breeder.post_call(newest.opening()).status()
    :enter(number) => newest.attempt(number, :weigh)
    :approve(number) => newest.attempt(number, :approve)
    :send_back(number) => newest.attempt(number, :send_back)
    :lose(number) => newest.attempt(number, :mark_lost)
  }
}

test "the dialog warns of each loss that it offers, and foretells the final ranking's gaps" (
  steps: Steps,
) {
  set_time_limit(5m)
  play(() => {
    harvest = settled_five_plots().next()
    for step in steps { take_step(harvest, step) }
    tab = closing_dialog(harvest)
    expect dialog_warnings(tab).has(loss_warning) == tab.is_visible("Mark these lost")
    suggests_removal = dialog_warnings(tab).has(removal_hint)
    if suggests_removal { harvest.breeder.send(harvest.in_newest().removing()) }

    for plot in harvest.breeder.send(Server.sheet.unsettled(harvest.id)) {
      harvest.in_picking(plot.picking).settle(plot.number, 0)
    }

    wait(15s)
    named = named_as_unscored(tab)
    tab.click("Close for good")
    expect tab.is_visible("Closed")
    expect named == tab.texts(css(".ranking tr:not(:has(.gain)) a"))
  })
}

test "a late press closes the trial, unless a variety has lost its score meanwhile" {
  (lost, is_closed) = each((103, true), (104, false))
  play(() => {
    second = settled_five_plots().next()
    second.settle_row([0, 0, 0, 0, 0])
    tab = closing_dialog(second)
    tab.set_network(:late_request(5s))
    tab.click("Close for good")
    second.lose([lost])
    wait(20s)
    expect (second.summary().stage is :closed) == is_closed
    if is_closed { return }
    expect named_as_unscored(tab) == ["Jade"] and tab.screen().contains("wasn't closed")
    tab.click("Close for good")
    expect tab.is_visible("Closed")
  })
}
