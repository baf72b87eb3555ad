import calls { ExportCall }
import test_tabs { css, wait }
import server/scenarios { TestClient }
import ./helpers { as_first_numbered, as_now_numbered, invited, planted_trial, seed_for, signed_in }
import ./main { play }
import ./model/plan { VarietyDetails }

with scenarios

fn names(breeder: TestClient, id: Str) -> List<Text> {
  breeder.send(Server.layout.rows(id)).rows
    .map(row => row.map(it => "{it.number} {it.name}").join(", "))
}

test "plots are numbered by row, and afresh when one is removed" {
  play(() => {
    breeder = signed_in("breeder")
    id = planted_trial(breeder, ["S", "SRJ"])
    expect names(breeder, id) == ["101 Provider", "201 Provider, 202 Ruby, 203 Jade"]
    breeder.send(
      Server.layout.remove_plot(id, as_now_numbered(breeder, id), 202, Seen.of(seed_for('R')))
    )
    breeder.send(
      Server.layout.remove_plot(id, as_now_numbered(breeder, id), 101, Seen.of(seed_for('S')))
    )
    expect names(breeder, id) == ["101 Provider, 102 Jade"]
  })
}

test "a screen that's out of date can't change the wrong plot, or plant a removed variety" {
  play(() => {
    breeder = signed_in("breeder")
    id = planted_trial(breeder, ["SJS"])
    numbering = as_first_numbered()
    (was_ruby, old_row) = (Seen.of(seed_for('R')), List<Seed>() + [seed_for('S')])
    expect breeder.send(Server.layout.replant(id, numbering, 102, was_ruby, :standard)) fails e
      and e.code == "changed_elsewhere"
    expect breeder.send(Server.layout.remove_row(id, numbering, 0, Seen.of(old_row))) fails e
      and e.code == "changed_elsewhere"
    expect breeder.send(Server.layout.remove_plot(id, numbering, each(104, 100), was_ruby)) fails e
      and e.message == "That plot has been removed."
    expect breeder.send(Server.layout.remove_plot(id, numbering, each(201, -5), was_ruby)) fails e
      and e.message == "That row has been removed."
    expect breeder.send(Server.layout.add_plot(id, numbering, each(1, 2), :standard)) fails e
      and e.message == "That row has been removed."
    expect breeder.send(Server.layout.add_plot(id, numbering, 0, :variety(9))) fails e
      and e.message == "That variety has been removed."
    expect names(breeder, id) == ["101 Provider, 102 Jade, 103 Provider"]
  })
}

test "a trial has up to 30 rows of up to 60 plots" {
  play(() => {
    breeder = signed_in("breeder")
    id = planted_trial(breeder, ["S".repeat(60)[..]] + List.filled(29, "S"[..]))
    expect breeder.send(Server.layout.add_plot(id, as_first_numbered(), 0, :standard)) fails e
      and e.message.contains("60 plots")
    expect breeder.send(Server.layout.add_row(id)) fails e and e.message.contains("30 rows")
  })
}

// ## Screens that are out of date

// A model of the field, in which a row or a plot keeps its id when its number changes.
data Stake { id: Int, seed: Seed }
data Strip { id: Int, stakes: List<Stake> }
data Ground { strips: List<Strip> = [], next_id: Int = 0 }

fn Ground.new_id(edit self) -> Int {
  @next_id += 1
  @next_id
}

fn Ground.lay_out(edit self, seeds: [List<Seed>]) {
  @strips = []
  for row in seeds {
    var strip = Strip { id: @new_id(), stakes: [] }
    for seed in row { strip.stakes.push(Stake { id: @new_id(), seed }) }
    @strips.push(strip)
  }
}

fn Ground.seeds(self) -> List<List<Seed>> { @strips.map(strip => strip.stakes.map(it => it.seed)) }

type Button = add_row | add_plot | replant | remove_plot | remove_row
type Place = Int where 0 <= it < 3
data Press { button: Button, row: Place, position: Place }

// The row and the position that a press lands on, in the layout that's shown.
fn Press.place_in(self, shown: Ground) -> (Int, Int) {
  row = @row % shown.strips.size
  (row, @position % shown.strips[row].stakes.size)
}

// Does what the breeder meant by a press. Returns false if its row or its plot has gone.
fn Ground.apply(edit self, press: Press, shown: Ground) -> Bool {
  new_id = @new_id()
  if press.button is :add_row {
    @strips.push(Strip { id: new_id, stakes: [Stake { id: new_id, seed: :standard }] })
    return true
  }

  (shown_row, shown_position) = press.place_in(shown)
  meant = shown.strips[shown_row]
  row = @strips.find_where(it => it.id == meant.id) else return false
  found = @strips[row].stakes.find_where(it => it.id == meant.stakes[shown_position].id)
  match (press.button, found) {
    (:add_plot, _) => @strips[row].stakes.push(Stake { id: new_id, seed: seed_for('O') })
    (:remove_row, _) => @strips[row].stakes.clear()
    (:replant, some(position)) => @strips[row].stakes[position].seed = seed_for('O')
    (:remove_plot, some(position)) => _ = @strips[row].stakes.remove(position)
    else => return false
  }

  @strips.retain(it => not it.stakes.is_empty())
  true
}

// The call that a screen which is drawn now would make.
fn call_for(breeder: TestClient, id: Text, press: Press, shown: Ground) -> ExportCall<()> {
  (row, position) = press.place_in(shown)
  (number, seeds) = (plot_number(row, position), shown.seeds()[row])
  numbering = as_now_numbered(breeder, id)
  match press.button {
    :add_row => Server.layout.add_row(id)
    :add_plot => Server.layout.add_plot(id, numbering, row, seed_for('O'))
    :replant =>
      Server.layout.replant(id, numbering, number, Seen.of(seeds[position]), seed_for('O'))
    :remove_plot => Server.layout.remove_plot(id, numbering, number, Seen.of(seeds[position]))
    :remove_row => Server.layout.remove_row(id, numbering, row, Seen.of(seeds))
  }
}

fn saved_seeds(breeder: TestClient, id: Str) -> List<List<Seed>> {
  breeder.send(Server.layout.rows(id)).rows.map(row => row.map(it => it.seed))
}

// Rows that are alike are the hard case, since nothing that's planted tells them apart.
test "a late press does what was meant or nothing, whatever has happened meanwhile" (
  first: Press,
  second: Press?,
  is_shuffled: Bool,
  late: Press,
) {
  play(() => {
    breeder = signed_in("breeder")
    id = planted_trial(breeder, ["S", "SSR", "SSR", "SSR"])
    var ground = Ground {}
    ground.lay_out(saved_seeds(breeder, id))
    (shown, late_call) = (copy ground, call_for(breeder, id, late, ground))

    meanwhile = [some(first), second].filter_map(it => it)
    for press in meanwhile {
      current = copy ground
      breeder.send(call_for(breeder, id, press, current))
      expect ground.apply(press, current) and saved_seeds(breeder, id) == ground.seeds()
    }

    if is_shuffled {
      design = Design { repeats: 1, row_count: 3, spacing: 1 }
      breeder.send(Server.layout.reshuffle(id, Seen.of(ground.seeds()), 1, design))
      ground.lay_out(saved_seeds(breeder, id))
    }

    if breeder.post_call(late_call).status() == 200 {
      expect ground.apply(late, shown)
    } else {
      // Only a removal, a shuffle or a change to the same row is a reason to refuse it.
      row = late.place_in(shown).0
      expect late.button is not :add_row
      expect is_shuffled
        or meanwhile.any(it => it.button is :remove_plot | :remove_row)
        or (late.button is not :add_plot and ground.strips[row] != shown.strips[row])
    }

    expect saved_seeds(breeder, id) == ground.seeds()
  })
}

// ## Through the page

test "the breeder plants a row by hand, and is warned of what couldn't be scored" with test_tabs {
  play(() => {
    breeder = signed_in("breeder")
    tab = breeder.open_tab("/trials/{planted_trial(breeder, [])}/layout")
    expect tab.is_visible("No rows have been laid out yet.")
    tab.click("Add a row")
    tab.click("Ruby (0)")
    for _ in 0..3 { tab.click("Add a plot to row 1") }
    tab.click("Provider (standard)")
    tab.click("Plot 103, Ruby")
    expect tab.texts(css(".plot-name")) == ["Provider", "Ruby", "Provider", "Ruby"]
    expect tab.texts(css(".alert p"))
      == ["Can't be scored without a standard on both sides: 104.", "Not planted yet: Jade, Onyx."]

    tab.click("Remove plots")
    tab.click("Plot 104, Ruby")
    expect tab.texts(css(".plot-number")) == ["101", "102", "103"] and tab.is_visible("Ruby (1)")
    tab.click("Remove row 1")
    tab.click("Remove")
    expect tab.count(css(".plot")) == 0
  })
}

test "the breeder shuffles a layout, which a student can see but not change" with test_tabs {
  play(() => {
    breeder = signed_in("breeder")
    id = planted_trial(breeder, ["SS"])
    tab = breeder.open_tab("/trials/{id}/layout")
    tab.click("Shuffle a layout")
    tab.type("Plots of each variety", "2")
    tab.type("Rows", "7")
    tab.click("Shuffle")
    expect tab.is_visible("There are too few plots to fill that many rows.")
    tab.type("Rows", "2")
    tab.click("Shuffle")
    expect tab.is_visible("Onyx (2)") and tab.count(css(".alert")) == 0

    student = invited("sam").0.open_tab("/trials/{id}/layout")
    expect student.count(css(".plot")) == 10 and student.count(css(".plot.standard")) == 4
    expect student.is_disabled("Plot 101, Provider") and not student.is_visible("Add a row")
  })
}

test "on a slow connection, a second removal doesn't take the plot that has moved up"
    with test_tabs {
  play(() => {
    breeder = signed_in("breeder")
    id = planted_trial(breeder, ["S", "SRS", "SJS"])
    tab = breeder.open_tab("/trials/{id}/layout")
    tab.click("Remove plots")
    tab.set_network(:late_request(2s))
    tab.click("Plot 101, Provider")
    tab.click("Plot 201, Provider")
    wait(20s)
    expect names(breeder, id)
      == ["101 Provider, 102 Ruby, 103 Provider", "201 Provider, 202 Jade, 203 Provider"]
    expect tab.screen().contains("numbered afresh")
  })
}

test "two breeders add a row at once, and each gets one" with test_tabs {
  play(() => {
    breeder = signed_in("breeder")
    id = planted_trial(breeder, [])
    slow = breeder.open_tab("/trials/{id}/layout")
    quick = invited("Bo", :breeder).0.open_tab("/trials/{id}/layout", browser: "office")
    slow.set_network(:late_request(2s))
    slow.click("Add a row")
    quick.click("Add a row")
    wait(20s)
    expect names(breeder, id) == ["101 Provider", "201 Provider"]
  })
}

test "the breeder's own renumbering doesn't stop their next press" with test_tabs {
  play(() => {
    breeder = signed_in("breeder")
    id = planted_trial(breeder, ["SRJOS", "SJS", "SOS"])
    tab = breeder.open_tab("/trials/{id}/layout")
    tab.click("Remove plots")
    for plot in ["Plot 102, Ruby", "Plot 103, Onyx"] {
      tab.click(plot)
      wait(1s)
    }

    for row in [2, 2] {
      tab.click("Remove row {row}")
      tab.click("Remove")
      wait(1s)
    }

    expect names(breeder, id) == ["101 Provider, 102 Jade, 103 Provider"]
    tab.click("Shuffle a layout")
    tab.click("Shuffle")
    wait(1s)
    tab.click("Plot 101, Provider")
    expect tab.count(css(".plot.standard")) == 7
  })
}

test "a row that moves up while the breeder is asked to confirm isn't removed" with test_tabs {
  play(() => {
    breeder = signed_in("breeder")
    id = planted_trial(breeder, ["SR", "SR", "SJ"])
    tab = breeder.open_tab("/trials/{id}/layout")
    tab.click("Remove row 1")
    first_row = Seen.of(saved_seeds(breeder, id)[0])
    breeder.send(Server.layout.remove_row(id, as_first_numbered(), 0, first_row))
    wait(15s)
    tab.click("Remove")
    expect names(breeder, id) == ["101 Provider, 102 Ruby", "201 Provider, 202 Jade"]
    expect tab.screen().contains("That wasn't saved")

    wait(1s)
    tab.click("Remove row 1")
    tab.click("Remove")
    expect names(breeder, id) == ["101 Provider, 102 Jade"]
  })
}
