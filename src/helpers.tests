// All the set-up that scenes share, apart from `play` in main.tests, which starts the server.
import calls { ExportCall, Seen }
import test_tabs { BrowserTab, css }
import server/scenarios {
  Checkpoint, Reply, TestClient, anonymous, as_user, becomes_true, checkpoint, last_as_reply,
}
import ../share/joining { anyone_may_join }
import ../share/plots { plot_number }
import ./account
import ./layout
import ./model/plan { Seed, VarietyDetails, VarietyName }
import ./model/ranking { Gain }
import ./model/record { Doubt, Grams, Loss, Note }
import ./model/trial { Picking, Stage, TrialDetails }
import ./people
import ./pickings
import ./reset
import ./results { Results }
import ./review
import ./roles { Role }
import ./sheet { SheetPlot, ShownEntry }
import ./stages
import ./trials { TrialSummary }
import ./varieties
import ./versions { Version }
import ./weighing

// ## People

// `Server.FILE.NAME(…)` makes the call that the page would. A client's `send` sends it and returns
// the result, or fails as it would on the page. `post_call` returns the whole reply.
pub fn joined(name: Str) -> TestClient {
  if not anyone_may_join { return invited(name).0 }
  since = checkpoint()
  _ = post_join(name, none)
  as_user(name).with_login(post_join(name, mailed_code(name, since)))
}

pub fn post_join(name: Str, code: Text?) -> Reply {
  anonymous().post_call(Server.account.join(name, "{name}@example.com", "a-password", code))
}

// Returns the code in the newest mail to them, which starts with that or with a link that ends in
// it.
pub fn mailed_code(name: Str, since: Checkpoint) -> Text {
  to_them: Text = "MAIL {name.lower_ascii()}@example.com"
  expect becomes_true(20s, () => not since.outgoing_calls(to_them).is_empty())
  line = copy last_as_reply(since.outgoing_calls(to_them)).body.lines()[0]
  Text(line.cut('#').1 else line)
}

// The settings in `play` add a breeder, who is `signed_in("breeder")`.
pub fn signed_in(name: Str) -> TestClient {
  signing_in = Server.account.sign_in("{name}@example.com", "a-password")
  as_user(name).with_login(anonymous().post_call(signing_in))
}

pub fn join_by_form(tab: BrowserTab, name: Str) {
  if not anyone_may_join {
    _ = invited(name)
    return sign_in_by_form(tab, name, "a-password")
  }

  tab.click("Create an account")
  tab.type("Email", "{name}@example.com")
  tab.type("Name", name)
  tab.type("Password", "a-password")
  since = checkpoint()
  tab.click("Join")
  tab.type("Code", mailed_code(name, since))
  tab.click("Join")
}

pub fn sign_in_by_form(tab: BrowserTab, name: Str, password: Str) {
  tab.type("Email", "{name}@example.com")
  tab.type("Password", password)
  tab.click("Sign in")
}

// Returns someone whom the breeder has invited, and their account's id.
pub fn invited(name: Str, role: Role = :student) -> (TestClient, Text) {
  (breeder, since) = (signed_in("breeder"), checkpoint())
  breeder.send(Server.people.invite(name, "{name.lower_ascii()}@example.com", role))
  anonymous().send(Server.reset.set_password(mailed_code(name, since), "a-password"))
  (signed_in(name), id_of(breeder, name))
}

pub fn id_of(breeder: TestClient, name: Str) -> Text {
  email = "{name.lower_ascii()}@example.com"
  everyone = breeder.send(Server.people.list())
  copy (everyone.first_where(it => it.email == email) else panic("not listed")).id
}

pub fn role_of(breeder: TestClient, id: Str) -> Role? {
  breeder.send(Server.people.list()).first_where(it => it.id == id)?.role
}

pub fn change_role(breeder: TestClient, id: Text, role: Role) {
  shown = role_of(breeder, id) else panic("not listed")
  breeder.send(Server.people.set_role(id, Seen.of(shown), role))
}

// ## Plans

// Creates a trial called Spring, whose standard is Provider, and returns its id.
pub fn new_trial(breeder: TestClient) -> Text {
  breeder.send(Server.trials.create(TrialDetails { name: "Spring" }, "Provider"))
}

// Creates a trial with the varieties Ruby, Jade and Onyx, and plants it as `plant` does.
pub fn planted_trial(breeder: TestClient, letters: [Str], rubys_student: Text? = none) -> Text {
  id = new_trial(breeder)
  breeder.send(Server.varieties.add(id, VarietyDetails { name: "Ruby", student_id: rubys_student }))
  breeder.send(Server.varieties.add(id, VarietyDetails { name: "Jade" }))
  breeder.send(Server.varieties.add(id, VarietyDetails { name: "Onyx" }))
  plant(breeder, id, letters)
  id
}

// Each row has a letter for each plot. S is the standard, and R, J and O are the first three
// varieties, which are usually Ruby, Jade and Onyx.
pub fn plant(breeder: TestClient, id: Text, letters: [Str]) {
  for row, initials in letters {
    breeder.send(Server.layout.add_row(id))
    for position, initial in initials.bytes {
      seed = seed_for(initial)
      if position > 0 {
        breeder.send(Server.layout.add_plot(id, as_first_numbered(), row, seed))
      } else if seed is not :standard {
        first = plot_number(row, 0)
        breeder.send(
          Server.layout.replant(id, as_first_numbered(), first, Seen.of(Seed.standard), seed)
        )
      }
    }
  }
}

// For a layout that has had no removal or shuffle.
pub fn as_first_numbered() -> Seen<Int> { Seen.of(0) }

pub fn as_now_numbered(breeder: TestClient, id: Str) -> Seen<Int> {
  Seen.of(breeder.send(Server.layout.rows(id)).numbering)
}

pub table seed_for(initial: u8) -> Seed {
  'R'  => :variety(1)
  'J'  => :variety(2)
  'O'  => :variety(3)
  else => :standard
}

// A trial that's being planned, and someone in each role. Ada is an assistant, and Sam a student.
pub data Planning { id: Text, breeder: TestClient, ada: TestClient, sam: TestClient }

// It has no rows yet. Sam bred the first of these varieties.
pub fn planning_with(names: [VarietyName]) -> Planning {
  (breeder, (ada, _), (sam, sam_id)) =
    (signed_in("breeder"), invited("Ada", :assistant), invited("Sam"))
  id = new_trial(breeder)
  for at, name in names {
    student_id = if at == 0 { some(sam_id) } else { none }
    breeder.send(Server.varieties.add(id, VarietyDetails { name, student_id }))
  }

  Planning { id, breeder, ada, sam }
}

pub fn Planning.stage(self) -> Stage { @breeder.send(Server.trials.one(@id)).stage }

pub fn Planning.start(self) -> Harvest {
  @breeder.send(Server.stages.start_harvest(@id))
  Harvest { id: @id, breeder: @breeder, ada: @ada, sam: @sam }
}

// ## Harvests

// The same once its harvest has started. Its methods are about one picking.
pub data Harvest {
  id: Text,
  breeder: TestClient,
  ada: TestClient,
  sam: TestClient,
  picking: Int = 1,
}

// Its varieties are Ruby, which is Sam's, Jade and Onyx. The rows are written as for `plant`.
pub fn harvest_of(letters: [Str]) -> Harvest {
  planning = planning_with(["Ruby", "Jade", "Onyx"])
  plant(planning.breeder, planning.id, letters)
  planning.start()
}

pub fn Harvest.plot(self, number: Int) -> SheetPlot {
  @breeder.send(Server.sheet.plots(@id, picking: @picking)).plots
      .first_where(it => it.number == number)
    else panic("no such plot")
}

pub fn Harvest.seen(self, number: Int) -> Seen<Version> { Seen.of(@plot(number).version) }

pub fn Harvest.all_seen(self, numbers: [Int]) -> Seen<List<Version>> {
  Seen.of(numbers.map(number => @plot(number).version))
}

pub fn Harvest.history(self, number: Int) -> List<ShownEntry> {
  @breeder.send(Server.sheet.history(@id, @picking, number))
}

pub fn Harvest.summary(self) -> TrialSummary { @breeder.send(Server.trials.one(@id)) }

// Sam reads these, unless another reader is given.
pub fn Harvest.results(self, up_to: Int? = none, reader: TestClient? = none) -> Results {
  (reader else @sam).send(Server.results.of_trial(@id, up_to: up_to))
}

// Each variety's rank, name and middle gain, in order. `up_to` has to be one of the pickings.
pub fn Harvest.ranking(
  self,
  up_to: Int? = none,
  reader: TestClient? = none,
) -> List<(Int?, Text, Gain?)> {
  found = @results(up_to: up_to, reader: reader)
  expect up_to is none or found.up_to == up_to
  found.ranking.map(it => (it.rank, it.name, it.middle))
}

// ## Entries and decisions

// A method that ends in -ing returns a call, for the plots as they are now. A scene can send it
// later, or as someone else.

pub fn Harvest.weighing(self, number: Int, grams: Grams, note: Note = "") -> ExportCall<()> {
  Server.weighing.weigh(@id, @seen(number), grams, note)
}

pub fn Harvest.reporting_lost(self, number: Int, loss: Loss, note: Note = "") -> ExportCall<()> {
  Server.weighing.report_lost(@id, @seen(number), loss, note)
}

pub fn Harvest.approving(self, numbers: [Int]) -> ExportCall<()> {
  Server.review.approve(@id, @all_seen(numbers))
}

pub fn Harvest.sending_back(self, number: Int, doubt: Doubt) -> ExportCall<()> {
  Server.review.send_back(@id, @seen(number), doubt)
}

pub fn Harvest.marking_lost(self, numbers: [Int], loss: Loss) -> ExportCall<()> {
  Server.review.mark_lost(@id, @all_seen(numbers), loss)
}

// The rest send their call at once. Ada makes each entry, and the breeder each decision.

pub fn Harvest.weigh(self, number: Int, grams: Grams, note: Note = "") {
  @ada.send(@weighing(number, grams, note: note))
}

pub fn Harvest.report_lost(self, number: Int, loss: Loss) {
  @ada.send(@reporting_lost(number, loss))
}

pub fn Harvest.approve(self, numbers: [Int]) { @breeder.send(@approving(numbers)) }

pub fn Harvest.send_back(self, number: Int, doubt: Doubt) {
  @breeder.send(@sending_back(number, doubt))
}

pub fn Harvest.lose(self, numbers: [Int]) { @breeder.send(@marking_lost(numbers, :pests)) }

pub fn Harvest.settle(self, number: Int, grams: Grams) {
  @weigh(number, grams)
  @approve([number])
}

// These two go along the first row, from plot 101.
pub fn Harvest.weigh_row(self, weights: [Grams]) {
  for at, grams in weights { @weigh(101 + at, grams) }
}

pub fn Harvest.settle_row(self, weights: [Grams]) {
  for at, grams in weights { @settle(101 + at, grams) }
}

// What a generated test may draw to do to a plot.
pub type Deed = weigh | report_lost | approve | send_back | mark_lost

// Returns the reply's status, since a drawn deed may well be refused.
pub fn Harvest.attempt(self, number: Int, deed: Deed, grams: Grams = 100, note: Note = "") -> Int {
  reply = match deed {
    :weigh => @ada.post_call(@weighing(number, grams, note: note))
    :report_lost => @ada.post_call(@reporting_lost(number, :disease, note: note))
    :approve => @breeder.post_call(@approving([number]))
    :send_back => @breeder.post_call(@sending_back(number, :look_again))
    :mark_lost => @breeder.post_call(@marking_lost([number], :pests))
  }

  reply.status()
}

// ## Pickings

pub fn Harvest.in_picking(self, picking: Int) -> Harvest { Harvest { ..self, picking } }

pub fn Harvest.in_newest(self) -> Harvest { @in_picking(@summary().newest.number) }

fn Harvest.seen_picking(self) -> Seen<Picking> {
  Seen.of(@breeder.send(Server.sheet.plots(@id, picking: @picking)).picking)
}

// Opens the picking after this one.
pub fn Harvest.opening(self) -> ExportCall<()> { Server.pickings.open(@id, @seen_picking()) }

pub fn Harvest.removing(self) -> ExportCall<()> { Server.pickings.remove(@id, @seen_picking()) }

pub fn Harvest.next(self) -> Harvest {
  @breeder.send(@opening())
  @in_picking(@picking + 1)
}

// ## The page

pub fn dialog_warnings(tab: BrowserTab) -> List<Text> { tab.texts(css("dialog .alert p")) }

// ## Trials that several files use

// Worked by hand. Ruby's gains are +200, +100.5 and -900, so its middle is +100.5 and its mean is
// below Jade's. Jade's are -100 and +50.5. Onyx is lost once, and has no standard beyond it once.
//
//     Row 1   S 1000   R 1300   J 1000   S 1200   O 5000
//     Row 2   S 800    R 1000   S lost   J 950    O lost   S 999
//     Row 3   R 700    S 900    R 0      S 900
pub fn worked_harvest() -> Harvest {
  harvest = harvest_of(["SRJSO", "SRSJOS", "RSRS"])
  weights = [
    (101, 1_000), (102, 1_300), (103, 1_000), (104, 1_200), (105, 5_000),
    (201, 800), (202, 1_000), (204, 950), (206, 999),
    (301, 700), (302, 900), (303, 0), (304, 900),
  ]
  for (number, grams) in weights { harvest.settle(number, grams) }
  harvest.lose([203, 205])
  harvest
}

// Plots 101 to 105 are Provider, Ruby, Provider, Jade and Provider. Ruby is Sam's.
pub fn planned_five_plots(unplanted: List<VarietyName> = []) -> Planning {
  planted: List<VarietyName> = ["Ruby", "Jade"]
  planning = planning_with(planted + unplanted)
  plant(planning.breeder, planning.id, ["SRSJS"])
  planning
}

// Picking 1 is approved, which gives Ruby +200 g and Jade -100 g.
pub fn settled_five_plots(unplanted: List<VarietyName> = []) -> Harvest {
  first = planned_five_plots(unplanted: unplanted).start()
  first.settle_row([400, 700, 600, 500, 600])
  first
}

// Picking 2 is approved too, and 103 is lost in it.
pub fn five_plots_with_a_loss(unplanted: List<VarietyName> = []) -> Harvest {
  second = settled_five_plots(unplanted: unplanted).next()
  for (number, grams) in [(101, 600), (102, 400), (104, 900), (105, 740)] {
    second.settle(number, grams)
  }

  second.report_lost(103, :pests)
  second.approve([103])
  second
}

// ## Data that an earlier release saved

// A scene can't check a password that a real server saved, so this sets a new one.
pub fn returning(name: Str) -> TestClient {
  since = checkpoint()
  anonymous().send(Server.reset.send_link("{name}@example.com"))
  anonymous().send(Server.reset.set_password(mailed_code(name, since), "a-password"))
  signed_in(name)
}

pub fn trial_named(client: TestClient, name: Str) -> Text {
  listed = client.send(Server.trials.list())
  copy (listed.first_where(it => it.details.name == name) else panic("no such trial")).id
}

// Each folder in old_data has a trial called Spring. Use the one of these that suits its stage.
pub fn old_planning() -> Planning {
  breeder = returning("breeder")
  id = trial_named(breeder, "Spring")
  Planning { id, breeder, ada: returning("ada"), sam: returning("sam") }
}

pub fn old_harvest() -> Harvest {
  Planning { id, breeder, ada, sam } = old_planning()
  Harvest { id, breeder, ada, sam }
}
