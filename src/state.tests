// These tests break each rule in `State.rules` on purpose. The mutations never do, so nothing else
// would notice if a rule were weakened or removed.
import ./model/plan { Seed, Variety, VarietyDetails, VarietyName }
import ./model/record { Reading, Status }
import ./model/trial { PickingCount, Stage, TrialDetails }

fn trial_at(stage: Stage) -> Trial {
  Trial {
    details: TrialDetails { name: "Spring" },
    stage,
    plots: if stage is :planning { [] } else { [101] },
  }
}

fn plan_crediting(student_id: Text?) -> Plan {
  ruby = Variety { id: 1, details: VarietyDetails { name: "Ruby", student_id } }
  Plan { standard: "Provider", varieties: [ruby], rows: [[:variety(1)]], next_id: 2 }
}

const one_plot = plan_crediting(none)

fn State.add_trial(edit self, id: Str, added: Trial, planned: Plan = one_plot) {
  @trials.insert(id, added)
  @save_plan(id, planned)
}

fn State.remove_trial(edit self, id: Str) {
  @trials.remove(id)
  @plans.remove(id)
}

fn entry_by(author_id: Str, reading: Reading, status: Status) -> Entry {
  Entry { reading, status, author_id, at: Moment.epoch() }
}

// Returns the first rule that Ann, in this role, breaks by an edit. The State has one trial, "t",
// whose one plot has the entry `first`.
fn rule_broken(role: Role, stage: Stage, first: Entry? = none, make_edit: fn(edit State)) -> Text? {
  var before = state_with(stage, one_plot)
  if first is some(entry) { before.add_entry("t", 1, 101, entry) }
  var after = copy before, tx = saved_state.fake_tx("ann", Moment.epoch(), role.rank())
  make_edit(edit after)
  saved_state.run_rules(before, after, edit tx)
  tx.broken_rule.map(it => "{it.text()}")
}

fn is_allowed(role: Role, stage: Stage, first: Entry? = none, make_edit: fn(edit State)) -> Bool {
  rule_broken(role, stage, first: first, make_edit) is none
}

fn state_with(stage: Stage, planned: Plan) -> State {
  var db = State {}
  db.add_trial("t", trial_at(stage), planned: planned)
  db
}

test "only a breeder sets someone else's name" (role: Role) {
  expect is_allowed(role, :planning, db => db.names.put("ann", "Ann"))
  expect is_allowed(role, :planning, db => db.names.put("bo", "Bo")) == (role is :breeder)
}

test "a name is never removed" (role: Role) {
  var before = State {}, tx = saved_state.fake_tx("ann", Moment.epoch(), role.rank())
  before.names.put("ann", "Ann")
  saved_state.run_rules(before, State {}, edit tx)
  expect tx.broken_rule.map(it => "{it.text()}") == "a name is never removed"
}

test "only a breeder changes a trial" (role: Role) {
  expect is_allowed(role, :planning, db => db.add_trial("u", trial_at(:planning)))
    == (role is :breeder)
  expect is_allowed(role, :planning, db => db.remove_trial("t")) == (role is :breeder)
}

test "only a breeder changes a plan, before the harvest" (role: Role, stage: Stage) {
  expect is_allowed(role, stage, db => db.save_plan("t", Plan { ..one_plot, standard: "Other" }))
    == (role is :breeder and stage is :planning)
}

test "stages come in order, and a closed trial never changes" (from: Stage, to: Stage) {
  renamed = Trial { ..trial_at(to), details: TrialDetails { name: "Renamed" } }
  settled = if to is :closed { some(entry_by("bo", :lost(:pests), :approved)) } else { none }
  expect is_allowed(:breeder, from, first: settled, db => db.trials.put("t", renamed))
    == (from is :harvest or (from is :planning and to is not :closed))
  expect is_allowed(:breeder, from, db => db.remove_trial("t")) == (from is :planning)
  expect is_allowed(:breeder, from, db => db.add_trial("u", renamed)) == (to is :planning)
  renumbered = Trial { ..trial_at(:harvest), plots: [999] }
  expect rule_broken(:breeder, :harvest, db => db.trials.put("t", renumbered))
    == "stages come in order, and a closed trial never changes"
}

const anns_weight = entry_by("ann", :weighed(900), :submitted)
const bos_weight = entry_by("bo", :weighed(800), :submitted)

test "entries are made only for real plots, during the harvest" (stage: Stage) {
  expect is_allowed(:assistant, stage, db => db.add_entry("t", 1, 101, anns_weight))
    == (stage is :harvest)
  expect not is_allowed(:assistant, stage, db => db.add_entry("t", 1, 102, anns_weight))
  expect not is_allowed(:assistant, stage, db => db.add_entry("t", each(0, 2), 101, anns_weight))
}

test "every entry is kept, with who made it and when" {
  expect is_allowed(
    :assistant,
    :harvest,
    first: bos_weight,
    db => db.add_entry("t", 1, 101, anns_weight),
  )
  expect not is_allowed(:assistant, :harvest, first: bos_weight, db => {
    db.records.put(("t", 1, 101), Record { latest: anns_weight })
  })

  expect not is_allowed(
    :breeder,
    :harvest,
    first: bos_weight,
    db => db.records.remove(("t", 1, 101)),
  )
  misdated = Entry { ..anns_weight, at: Moment.epoch() + 1h }
  expect not is_allowed(
    :assistant,
    :harvest,
    db => db.add_entry("t", 1, 101, each(bos_weight, misdated)),
  )
}

test "after 20 entries in a row, a plot waits for a breeder" {
  (count, role) = (each(19, 20, 500), each(Role.assistant, :breeder))
  var before = state_with(:harvest, one_plot)
  for _ in 0..count { before.add_entry("t", 1, 101, bos_weight) }
  var after = copy before, tx = saved_state.fake_tx("ann", Moment.epoch(), role.rank())
  status = if role is :breeder { Status.approved } else { :submitted }
  after.add_entry("t", 1, 101, entry_by("ann", :weighed(800), status))
  saved_state.run_rules(before, after, edit tx)
  expect (tx.broken_rule is none) == (role is :breeder or count < 20)
}

test "only an assistant enters a weight" (role: Role) {
  expect is_allowed(role, :harvest, db => db.add_entry("t", 1, 101, anns_weight))
    == (role is :assistant)
  altered = entry_by("ann", :weighed(801), each(:approved, :sent_back(:weigh_again)))
  expect not is_allowed(
    :breeder,
    :harvest,
    first: bos_weight,
    db => db.add_entry("t", 1, 101, altered),
  )
}

test "a trial doesn't go back to planning once it has an entry" {
  expect not is_allowed(
    :breeder,
    :harvest,
    first: bos_weight,
    db => db.trials.put("t", trial_at(:planning)),
  )
}

test "only a breeder approves, sends back or reopens" (role: Role) {
  decided = entry_by("ann", :weighed(800), each(:approved, :sent_back(:weigh_again)))
  expect is_allowed(role, :harvest, first: bos_weight, db => db.add_entry("t", 1, 101, decided))
    == (role is :breeder)
  approved = entry_by("cy", :weighed(800), :approved)
  expect not is_allowed(
    :assistant,
    :harvest,
    first: approved,
    db => db.add_entry("t", 1, 101, anns_weight),
  )
}

test "an approved weight was entered by someone else" {
  approval = entry_by("ann", :weighed(900), :approved)
  previous = each(anns_weight, entry_by("cy", :weighed(900), :sent_back(:weigh_again)))
  expect not is_allowed(
    :breeder,
    :harvest,
    first: previous,
    db => db.add_entry("t", 1, 101, approval),
  )
}

test "a trial closes only when every plot is settled" (status: Status?) {
  first = status.map(it => entry_by("bo", :weighed(800), it))
  expect is_allowed(:breeder, :harvest, first: first, db => db.trials.put("t", trial_at(:closed)))
    == (status == :approved)
}

// ## Pickings

// Plot 101 has an approved weight in each of the first `entered` pickings.
fn picked(stage: Stage, pickings: PickingCount, entered: Int) -> State {
  var db = State {}
  db.add_trial("t", Trial { ..trial_at(stage), pickings })
  for picking in 1..=entered {
    db.add_entry("t", picking, 101, entry_by("bo", :weighed(800), :approved))
  }

  db
}

fn may_change(role: Role, before: State, make_edit: fn(edit State)) -> Bool {
  var after = copy before, tx = saved_state.fake_tx("ann", Moment.epoch(), role.rank())
  make_edit(edit after)
  saved_state.run_rules(before, after, edit tx)
  tx.broken_rule is none
}

test "a picking opens after one with an entry, and only an empty newest one is removed" {
  (has_entry, pickings, removals) = (each(true, false), PickingCount(each(1..6)), each(0, 1))
  changed = Trial { ..trial_at(:harvest), pickings, removals: Map.of([3], it => (it, removals)) }
  before = picked(:harvest, 3, if has_entry { 3 } else { 2 })
  expect may_change(:breeder, before, db => db.trials.put("t", changed))
    == ((pickings, has_entry, removals) is (3, _, 0) | (4, true, 0) | (2, false, 1))
}

test "a trial starts with one picking, and gets no other outside the harvest" {
  two = Trial { ..trial_at(:planning), pickings: 2 }
  expect not may_change(:breeder, State {}, db => db.add_trial("t", two))
  expect not may_change(:breeder, picked(:planning, 1, 1), db => db.trials.put("t", two))
}

test "a trial closes only when every picking is settled" {
  (entered, closed) = (each(1..4), Trial { ..trial_at(:closed), pickings: 3 })
  expect may_change(:breeder, picked(:harvest, 3, entered), db => db.trials.put("t", closed))
    == (entered == 3)
}

test "a plot takes nothing after its approved loss, and needs nothing more to close" (
  status: Status,
) {
  var before = picked(:harvest, 4, 1)
  before.add_entry("t", 2, 101, entry_by("bo", :lost(:pests), status))
  (picking, marking) = (each(1..5), entry_by("ann", :lost(:disease), :approved))
  expect may_change(:breeder, before, db => db.add_entry("t", picking, 101, marking))
    == (picking <= 2 or status is not :approved)
  expect may_change(:assistant, before, db => db.add_entry("t", 4, 101, anns_weight))
    == (status is not :approved)
  closed = Trial { ..trial_at(:closed), pickings: 4 }
  expect may_change(:breeder, before, db => db.trials.put("t", closed)) == (status is :approved)
}

// ## Layouts

test "a trial lists exactly the plots of its layout" {
  wrong = "a trial lists exactly the plots of its layout"
  for plots in [List<Int>(), [102], [101, 102], [101, 101]] {
    started = Trial { ..trial_at(:harvest), plots }
    expect rule_broken(:breeder, :planning, db => db.trials.put("t", started)) == wrong
  }

  expect rule_broken(:breeder, :planning, db => {
    db.trials.put("t", trial_at(:harvest))
    db.save_plan("t", Plan { ..one_plot, rows: [[:variety(1), :standard]] })
  }) == wrong

  expect rule_broken(:breeder, :planning, db => db.plans.remove("t")) == wrong
  expect rule_broken(:breeder, :planning, db => db.trials.remove("t")) == wrong
}

test "a layout has up to 30 rows of up to 60 plots" {
  (row_count, row_size) = (each(30, 31), each(60, 61))
  large = Plan { ..one_plot, rows: List.filled(row_count, List.filled(row_size, Seed.standard)) }
  expect is_allowed(:breeder, :planning, db => db.save_plan("t", large))
    == (row_count == 30 and row_size == 60)
}

test "each plot has the standard, or one of the trial's varieties" {
  broken = each(
    Plan { ..one_plot, varieties: [] },
    Plan { ..one_plot, varieties: one_plot.varieties + one_plot.varieties },
    Plan { ..one_plot, next_id: 1 },
  )
  expect rule_broken(:breeder, :planning, db => db.save_plan("t", broken))
    == "each plot has the standard, or one of the trial's varieties"
}

// ## Who has a variety

// Adds an account in this change, and returns its id.
fn add_person(edit tx: saved_state.Tx, role: Role) -> Text {
  person = members.add_account(edit tx, "ivy@example.com", members.no_password(), database)
  members.set_role(edit tx, person.id, role.rank(), members.allowed_by_app(), database)
  copy person.id
}

// The first name is the standard's.
fn plan_named(given: [VarietyName]) -> Plan {
  varieties = List.filled_by(given.size - 1, at => Variety {
    id: at + 1,
    details: VarietyDetails { name: given[at + 1] },
  })

  Plan { standard: given[0], varieties, next_id: given.size }
}

fn may_rename(was: [VarietyName], now: [VarietyName]) -> Bool {
  before = state_with(:planning, plan_named(was))
  var after = copy before, tx = saved_state.fake_tx("ann", Moment.epoch(), Role.breeder.rank())
  after.save_plan("t", plan_named(now))
  saved_state.run_rules(before, after, edit tx)
  tx.broken_rule is none
}

test "no variety or standard is given a name that another has, but an old pair may stay" {
  expect may_rename(["A", "B"], ["a", "b", "C"])
  expect not may_rename(["A", "B"], ["A", "B", each("A", " b\u{200b}")])
  expect not may_rename(["A", "B"], ["b", "B"]) and not may_rename(["A", "B"], ["A", "a"])
  expect may_rename(["A", "A ", "B", "B "], ["A", "A ", "B", "B ", "C"])
  expect not may_rename(["A", "B", "B "], ["A", "B", "b"])
}

test "a variety is credited only to a student" (role: Role) {
  var tx = saved_state.fake_tx("ann", Moment.epoch(), Role.breeder.rank())
  id = add_person(edit tx, role)
  before = state_with(:planning, plan_crediting(none))
  var after = copy before
  after.save_plan("t", plan_crediting(id))
  saved_state.run_rules(before, after, edit tx)
  expect (tx.broken_rule is none) == (role is :student)
}

test "nobody with a variety in an open trial is made an assistant or a breeder" (
  role: Role,
  stage: Stage,
) {
  var tx = saved_state.fake_tx("ann", Moment.epoch(), Role.breeder.rank())
  (id, is_theirs) = (add_person(edit tx, role), each(true, false))
  db = state_with(stage, plan_crediting(if is_theirs { id } else { "bo" }))
  saved_state.run_rules(db, db, edit tx)
  expect (tx.broken_rule is not none)
    == (is_theirs and role is :assistant | :breeder and stage is not :closed)
}

test "nobody weighs in a trial that has their variety" {
  student_id = each("ann", "bo")
  before = state_with(:harvest, plan_crediting(student_id))
  var after = copy before, tx = saved_state.fake_tx("ann", Moment.epoch(), Role.assistant.rank())
  after.add_entry("t", 1, 101, entry_by("ann", each(:weighed(900), :lost(:pests)), :submitted))
  saved_state.run_rules(before, after, edit tx)
  expect (tx.broken_rule is none) == (student_id == "bo")
}

type Part = details | existence | credit | decision

test "no breeder changes an open trial that has their variety" (part: Part) {
  student_id = each("ann", "bo")
  var before =
    state_with(if part is :decision { :harvest } else { :planning }, plan_crediting(student_id))
  before.add_trial("u", trial_at(:planning), planned: plan_crediting("ann"))
  var after = copy before, tx = saved_state.fake_tx("ann", Moment.epoch(), Role.breeder.rank())
  match part {
    :details => after.trials.put("t", Trial { details: TrialDetails { name: "Renamed" } })
    :existence => after.remove_trial("t")
    :credit => after.save_plan("t", plan_crediting(none))
    :decision => after.add_entry("t", 1, 101, entry_by("ann", :lost(:pests), :approved))
  }

  saved_state.run_rules(before, after, edit tx)
  expect tx.broken_rule.map(it => "{it.text()}")
    == if student_id == "ann" {
      some("no breeder changes an open trial that has their variety")
    } else {
      none
    }
}
