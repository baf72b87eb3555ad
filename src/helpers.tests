// What the scenes of a harvest share.
import calls { ExportCall, Seen }
import server/scenarios { TestClient }
import ./account { signed_in }
import ./layout { planted_trial }
import ./model/record { Grams }
import ./people { invited }
import ./review
import ./sheet { SheetPlot, Version }
import ./stages
import ./weighing

// A trial whose harvest has started, and someone in each role. Sam bred Ruby.
pub data Harvest { id: Text, breeder: TestClient, ada: TestClient, sam: TestClient }

// The rows are written as for `planted_trial`.
pub fn harvest_of(letters: [Str]) -> Harvest {
  (breeder, (ada, _), (sam, sam_id)) =
    (signed_in("breeder"), invited("Ada", :assistant), invited("Sam"))
  id = planted_trial(breeder, letters, rubys_student: sam_id)
  breeder.send(Server.stages.start_harvest(id))
  Harvest { id, breeder, ada, sam }
}

pub fn Harvest.plot(self, number: Int) -> SheetPlot {
  @breeder.send(Server.sheet.plots(@id)).first_where(it => it.number == number)
    else panic("no such plot")
}

pub fn Harvest.seen(self, number: Int) -> Seen<Version> { Seen.of(@plot(number).version) }

pub fn Harvest.weighing(self, number: Int, grams: Grams) -> ExportCall<()> {
  Server.weighing.weigh(@id, @seen(number), grams, "")
}

pub fn Harvest.all_seen(self, numbers: [Int]) -> Seen<List<Version>> {
  Seen.of(numbers.map(number => @plot(number).version))
}

pub fn Harvest.approving(self, numbers: [Int]) -> ExportCall<()> {
  Server.review.approve(@id, @all_seen(numbers))
}

// Has Ada weigh a plot, and the breeder approve it.
pub fn Harvest.settle(self, number: Int, grams: Grams) {
  @ada.send(@weighing(number, grams))
  @breeder.send(@approving([number]))
}

pub fn Harvest.lose(self, numbers: [Int]) {
  @breeder.send(Server.review.mark_lost(@id, @all_seen(numbers), :pests))
}
