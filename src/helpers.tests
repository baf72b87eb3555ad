// What the scenes of a harvest share.
import calls { ExportCall, Seen }
import server/scenarios { TestClient, anonymous, checkpoint }
import ./account { mailed_code, signed_in }
import ./layout { planted_trial }
import ./model/plan { Variety, VarietyDetails }
import ./model/record { Grams }
import ./model/trial { Picking }
import ./people { invited }
import ./pickings
import ./reset
import ./review
import ./sheet { SheetPlot, ShownEntry, Version }
import ./stages
import ./trials { TrialSummary }
import ./varieties
import ./weighing

// A trial whose harvest has started, and someone in each role. Sam bred Ruby. Its methods are
// about one picking.
pub data Harvest {
  id: Text,
  breeder: TestClient,
  ada: TestClient,
  sam: TestClient,
  picking: Int = 1,
}

// The rows are written as for `planted_trial`.
pub fn harvest_of(letters: [Str]) -> Harvest {
  (breeder, (ada, _), (sam, sam_id)) =
    (signed_in("breeder"), invited("Ada", :assistant), invited("Sam"))
  id = planted_trial(breeder, letters, rubys_student: sam_id)
  breeder.send(Server.stages.start_harvest(id))
  Harvest { id, breeder, ada, sam }
}

pub fn Harvest.plot(self, number: Int) -> SheetPlot {
  @breeder.send(Server.sheet.plots(@id, picking: @picking)).plots
      .first_where(it => it.number == number)
    else panic("no such plot")
}

pub fn Harvest.seen(self, number: Int) -> Seen<Version> { Seen.of(@plot(number).version) }

pub fn Harvest.weighing(self, number: Int, grams: Grams) -> ExportCall<()> {
  Server.weighing.weigh(@id, @seen(number), grams, "")
}

pub fn Harvest.all_seen(self, numbers: [Int]) -> Seen<List<Version>> {
  Seen.of(numbers.map(number => @plot(number).version))
}

pub fn Harvest.approving(self, numbers: [Int]) -> ExportCall<()> {
  Server.review.approve(@id, @all_seen(numbers))
}

// Has Ada weigh a plot, and the breeder approve it.
pub fn Harvest.settle(self, number: Int, grams: Grams) {
  @ada.send(@weighing(number, grams))
  @breeder.send(@approving([number]))
}

pub fn Harvest.lose(self, numbers: [Int]) {
  @breeder.send(Server.review.mark_lost(@id, @all_seen(numbers), :pests))
}

// Settles the first row's plots, in order.
pub fn Harvest.settle_row(self, weights: [Grams]) {
  for at, grams in weights { @settle(101 + at, grams) }
}

pub fn Harvest.history(self, number: Int) -> List<ShownEntry> {
  @breeder.send(Server.sheet.history(@id, @picking, number))
}

pub fn Harvest.summary(self) -> TrialSummary { @breeder.send(Server.trials.one(@id)) }

// ## Pickings

pub fn Harvest.in_picking(self, picking: Int) -> Harvest { Harvest { ..self, picking } }

fn Harvest.seen_picking(self) -> Seen<Picking> {
  Seen.of(@breeder.send(Server.sheet.plots(@id, picking: @picking)).picking)
}

// Opens the picking after this one.
pub fn Harvest.opening(self) -> ExportCall<()> { Server.pickings.open(@id, @seen_picking()) }

pub fn Harvest.removing(self) -> ExportCall<()> { Server.pickings.remove(@id, @seen_picking()) }

pub fn Harvest.next(self) -> Harvest {
  @breeder.send(@opening())
  @in_picking(@picking + 1)
}

// Plots 101 to 105 are the standard, Ruby, the standard, Jade and the standard. Picking 1 is
// approved.
pub fn spring() -> Harvest {
  first = harvest_of(["SRSJS"])
  first.settle_row([400, 700, 600, 500, 600])
  first
}

// The same row, in a trial that has only Ruby and Jade, and is still being planned.
pub fn planned_spring() -> Harvest {
  (breeder, (ada, _), (sam, _)) = (signed_in("breeder"), invited("Ada", :assistant), invited("Sam"))
  id = planted_trial(breeder, ["SRSJS"])
  onyx = Variety { id: 3, details: VarietyDetails { name: "Onyx" } }
  breeder.send(Server.varieties.remove(id, Seen.of(onyx)))
  Harvest { id, breeder, ada, sam }
}

// Picking 2 is approved too, and 103 is lost in it.
pub fn spring_with_a_loss() -> Harvest {
  second = spring().next()
  for (number, grams) in [(101, 600), (102, 400), (104, 900), (105, 740)] {
    second.settle(number, grams)
  }

  second.ada.send(Server.weighing.report_lost(second.id, second.seen(103), :pests, ""))
  second.breeder.send(second.approving([103]))
  second
}

// ## Data that an earlier release saved

// A scene can't check a password that a real server saved, so this sets a new one.
pub fn returning(name: Str) -> TestClient {
  since = checkpoint()
  anonymous().send(Server.reset.send_link("{name}@example.com"))
  anonymous().send(Server.reset.set_password(mailed_code(name, since), "a-password"))
  signed_in(name)
}

pub fn trial_named(client: TestClient, name: Str) -> Text {
  listed = client.send(Server.trials.list())
  copy (listed.first_where(it => it.details.name == name) else panic("no such trial")).id
}

pub fn old_spring() -> Harvest {
  breeder = returning("breeder")
  Harvest {
    id: trial_named(breeder, "Spring"),
    breeder,
    ada: returning("ada"),
    sam: returning("sam"),
  }
}
