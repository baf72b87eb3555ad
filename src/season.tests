// Plays any run of entries, decisions and pickings, against a plain model of the rules.
import server/scenarios
import ./helpers { Deed, Harvest, harvest_of }
import ./main { play }
import ./model/record { Grams }
import ./model/scoring { Outcome }
import ./sheet
import ./stages

type Position = Int where 0 <= it < 3

// A step's picking is this many before the newest, going round to the newest again.
data Place { back: Position, position: Position }

type Step = act(Place, Deed, Grams) | settle_picking(back: Position, grams: Grams) | open | remove
type Steps = List<Step> where it.size <= 20

// `grams` is none for a loss.
type Status = waiting | approved | sent_back
data Cell { grams: Grams?, status: Status }

// By picking and then by plot, both from 0.
data Season { cells: List<List<Cell?>> }

fn Season.is_lost_by(self, pickings: Int, position: Int) -> Bool {
  @cells[..pickings].any(it => it[position] == Cell { grams: none, status: :approved })
}

fn Season.needs_work(self, picking: Int, position: Int) -> Bool {
  @cells[picking][position]?.status != :approved and not @is_lost_by(picking, position)
}

fn Season.is_settled(self, picking: Int) -> Bool {
  [0, 1, 2].all(position => not @needs_work(picking, position))
}

fn Season.outcome(self, pickings: Int, position: Int) -> Outcome {
  if @is_lost_by(pickings, position) { return :lost }
  var total = 0
  for picked in @cells[..pickings] {
    some(Cell { grams: some(grams), status: :approved }) = picked[position] else return :pending
    total += grams
  }

  :weighed(total)
}

// Returns none if the deed is refused.
fn Season.after(self, picking: Int, position: Int, deed: Deed, grams: Grams) -> Cell? {
  if @is_lost_by(picking, position) { return none }
  cell = @cells[picking][position]
  match (deed, cell?.status) {
    (:weigh | :report_lost, some(:approved)) => none
    (:weigh, _) => Cell { grams, status: :waiting }
    (:report_lost, _) => Cell { grams: none, status: :waiting }
    (:approve, some(:waiting)) => Cell { ..try cell, status: :approved }
    (:approve, _) => none
    (:send_back, _) => Cell { ..try cell, status: :sent_back }
    (:mark_lost, _) => Cell { grams: none, status: :approved }
  }
}

fn Season.act(edit self, harvest: Harvest, place: Place, deed: Deed, grams: Grams) {
  picking = @cells.size - 1 - place.back % @cells.size
  status = harvest.in_picking(picking + 1).attempt(101 + place.position, deed, grams: grams)
  changed = @after(picking, place.position, deed, grams)
  expect status == if changed is none { 400 } else { 200 }
  if changed is not none { @cells[picking][place.position] = changed }
}

fn Season.take_step(edit self, harvest: Harvest, step: Step) {
  newest = harvest.in_picking(@cells.size)
  has_entry = @cells[@cells.size - 1].any(it => it is not none)
  match step {
    :act(place, deed, grams) => @act(harvest, place, deed, grams)
    :settle_picking(back, grams) => for position in 0..3 {
      for deed in [Deed.weigh, :approve] {
        @act(harvest, Place { back, position }, deed, grams / (position + 1))
      }
    }
    :open => {
      is_allowed = has_entry and @cells.size < 8
      expect (harvest.breeder.post_call(newest.opening()).status() == 200) == is_allowed
      if is_allowed { @cells.push([none, none, none]) }
    }
    :remove => {
      is_allowed = not has_entry and @cells.size > 1
      expect (harvest.breeder.post_call(newest.removing()).status() == 200) == is_allowed
      if is_allowed { _ = @cells.pop() }
    }
  }
}

fn Season.compare(self, harvest: Harvest) {
  var unsettled = List<(Int, Int)>(), start = 1
  for picking in 0..@cells.size {
    for position in 0..3 {
      if @needs_work(picking, position) { unsettled.push((picking + 1, 101 + position)) }
    }

    if unsettled.is_empty() { start = picking + 1 }
    found = harvest.results(up_to: picking + 1)
    expect found.rows[0].map(it => it.outcome) == [0, 1, 2].map(it => @outcome(picking + 1, it))
  }

  expect harvest.results().up_to == start
  expect harvest.breeder.send(Server.sheet.unsettled(harvest.id)).map(it => (it.picking, it.number))
    == unsettled
  expect harvest.summary().pickings.map(it => it.settled == it.plots)
    == List.filled_by(@cells.size, picking => @is_settled(picking))
}

test "whatever is done in whichever picking, the server agrees with a plain model" (steps: Steps)
    with scenarios {
  set_time_limit(5m)
  play(() => {
    harvest = harvest_of(["SRS"])
    var season = Season { cells: [[none, none, none]] }
    for step in [Step.settle_picking(0, 600), :open, :settle_picking(0, 60), :open] + steps {
      season.take_step(harvest, step)
      season.compare(harvest)
    }

    is_closed = harvest.breeder.post_call(Server.stages.close(harvest.id)).status() == 200
    expect is_closed == List.filled_by(season.cells.size, it => season.is_settled(it)).all(it => it)
  })
}
