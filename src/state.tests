// These tests break each rule in `State.rules` on purpose. The mutations never do, so nothing else
// would notice if a rule were weakened or removed.
import ./model/plan { Seed, Variety, VarietyDetails, VarietyName }
import ./model/record { Reading, Status }
import ./model/trial { PickingCount, Stage, TrialDetails }

fn trial_at(stage: Stage) -> Trial {
  Trial {
    details: TrialDetails { name: "Spring" },
    stage,
    plots: if stage is :planning { [] } else { [101] },
  }
}

fn plan_crediting(student_id: Text?) -> Plan {
  ruby = Variety { id: 1, details: VarietyDetails { name: "Ruby", student_id } }
  Plan { standard: "Provider", varieties: [ruby], rows: [[:variety(1)]], next_id: 2 }
}

const one_plot = plan_crediting(none)

fn State.add_trial(edit self, id: Str, added: Trial, planned: Plan = one_plot) {
  @trials.insert(id, added)
  @save_plan(id, planned)
}

fn State.remove_trial(edit self, id: Str) {
  @trials.remove(id)
  @plans.remove(id)
}

fn entry_by(author_id: Str, reading: Reading, status: Status) -> Entry {
  Entry { reading, status, author_id, at: Moment.epoch() }
}

// It has one trial, "t", whose one plot has the entry `first`.
fn state_at(stage: Stage, first: Entry? = none, planned: Plan = one_plot) -> State {
  var db = State {}
  db.add_trial("t", trial_at(stage), planned: planned)
  if first is some(entry) { db.add_entry("t", 1, 101, entry) }
  db
}

// Every change here is Ann's.
fn ann_as(role: Role) -> saved_state.Tx { saved_state.fake_tx("ann", Moment.epoch(), role.rank()) }

// Returns the first rule that the edit breaks.
fn rule_broken(take tx: saved_state.Tx, before: State, make_edit: fn(edit State)) -> Text? {
  var after = copy before
  make_edit(edit after)
  saved_state.run_rules(before, after, edit tx)
  tx.broken_rule.map(it => "{it.text()}")
}

fn is_allowed(role: Role, before: State, make_edit: fn(edit State)) -> Bool {
  rule_broken(ann_as(role), before, make_edit) is none
}

test "only a breeder sets someone else's name" (role: Role) {
  expect is_allowed(role, state_at(:planning), db => db.names.put("ann", "Ann"))
  expect is_allowed(role, state_at(:planning), db => db.names.put("bo", "Bo")) == (role is :breeder)
}

test "a name is never removed" (role: Role) {
  var before = State {}
  before.names.put("ann", "Ann")
  expect rule_broken(ann_as(role), before, db => db.names.remove("ann"))
    == "a name is never removed"
}

test "only a breeder changes a trial" (role: Role) {
  expect is_allowed(role, state_at(:planning), db => db.add_trial("u", trial_at(:planning)))
    == (role is :breeder)
  expect is_allowed(role, state_at(:planning), db => db.remove_trial("t")) == (role is :breeder)
}

test "only a breeder changes a plan, before the harvest" (role: Role, stage: Stage) {
  changed = Plan { ..one_plot, standard: "Other" }
  expect is_allowed(role, state_at(stage), db => db.save_plan("t", changed))
    == (role is :breeder and stage is :planning)
}

test "stages come in order, and a closed trial never changes" (from: Stage, to: Stage) {
  renamed = Trial { ..trial_at(to), details: TrialDetails { name: "Renamed" } }
  settled = if to is :closed { some(entry_by("bo", :lost(:pests), :approved)) } else { none }
  expect is_allowed(:breeder, state_at(from, first: settled), db => db.trials.put("t", renamed))
    == (from is :harvest or (from is :planning and to is not :closed))
  expect is_allowed(:breeder, state_at(from), db => db.remove_trial("t")) == (from is :planning)
  expect is_allowed(:breeder, state_at(from), db => db.add_trial("u", renamed)) == (to is :planning)
  renumbered = Trial { ..trial_at(:harvest), plots: [999] }
  expect rule_broken(ann_as(:breeder), state_at(:harvest), db => db.trials.put("t", renumbered))
    == "stages come in order, and a closed trial never changes"
}

const anns_weight = entry_by("ann", :weighed(900), :submitted)
const bos_weight = entry_by("bo", :weighed(800), :submitted)

test "entries are made only for real plots, during the harvest" (stage: Stage) {
  before = state_at(stage)
  expect is_allowed(:assistant, before, db => db.add_entry("t", 1, 101, anns_weight))
    == (stage is :harvest)
  expect not is_allowed(:assistant, before, db => db.add_entry("t", 1, 102, anns_weight))
  expect not is_allowed(:assistant, before, db => db.add_entry("t", each(0, 2), 101, anns_weight))
}

test "every entry is kept, with who made it and when" {
  weighed = state_at(:harvest, first: bos_weight)
  expect is_allowed(:assistant, weighed, db => db.add_entry("t", 1, 101, anns_weight))
  afresh = Record { latest: anns_weight }
  expect not is_allowed(:assistant, weighed, db => db.records.put(("t", 1, 101), afresh))
  expect not is_allowed(:breeder, weighed, db => db.records.remove(("t", 1, 101)))
  forged = each(bos_weight, Entry { ..anns_weight, at: Moment.epoch() + 1h })
  expect not is_allowed(:assistant, state_at(:harvest), db => db.add_entry("t", 1, 101, forged))
}

test "after 20 entries in a row, a plot waits for a breeder" {
  (count, role) = (each(19, 20, 500), each(Role.assistant, :breeder))
  var before = state_at(:harvest)
  for _ in 0..count { before.add_entry("t", 1, 101, bos_weight) }
  entry = entry_by("ann", :weighed(800), if role is :breeder { :approved } else { :submitted })
  expect is_allowed(role, before, db => db.add_entry("t", 1, 101, entry))
    == (role is :breeder or count < 20)
}

test "only an assistant enters a weight" (role: Role) {
  expect is_allowed(role, state_at(:harvest), db => db.add_entry("t", 1, 101, anns_weight))
    == (role is :assistant)
  weighed = state_at(:harvest, first: bos_weight)
  altered = entry_by("ann", :weighed(801), each(:approved, :sent_back(:weigh_again)))
  expect not is_allowed(:breeder, weighed, db => db.add_entry("t", 1, 101, altered))
}

test "a trial doesn't go back to planning once it has an entry" {
  weighed = state_at(:harvest, first: bos_weight)
  expect not is_allowed(:breeder, weighed, db => db.trials.put("t", trial_at(:planning)))
}

test "only a breeder approves, sends back or reopens" (role: Role) {
  weighed = state_at(:harvest, first: bos_weight)
  decided = entry_by("ann", :weighed(800), each(:approved, :sent_back(:weigh_again)))
  expect is_allowed(role, weighed, db => db.add_entry("t", 1, 101, decided)) == (role is :breeder)
  approved = state_at(:harvest, first: entry_by("cy", :weighed(800), :approved))
  expect not is_allowed(:assistant, approved, db => db.add_entry("t", 1, 101, anns_weight))
}

test "an approved weight was entered by someone else" {
  approval = entry_by("ann", :weighed(900), :approved)
  previous = each(anns_weight, entry_by("cy", :weighed(900), :sent_back(:weigh_again)))
  before = state_at(:harvest, first: previous)
  expect not is_allowed(:breeder, before, db => db.add_entry("t", 1, 101, approval))
}

test "a trial closes only when every plot is settled" (status: Status?) {
  before = state_at(:harvest, first: status.map(it => entry_by("bo", :weighed(800), it)))
  expect is_allowed(:breeder, before, db => db.trials.put("t", trial_at(:closed)))
    == (status == :approved)
}

// ## Pickings

// Plot 101 has an approved weight in each of the first `entered` pickings.
fn picked(stage: Stage, pickings: PickingCount, entered: Int) -> State {
  var db = State {}
  db.add_trial("t", Trial { ..trial_at(stage), pickings })
  for picking in 1..=entered {
    db.add_entry("t", picking, 101, entry_by("bo", :weighed(800), :approved))
  }

  db
}

test "a picking opens after one with an entry, and only an empty newest one is removed" {
  (has_entry, pickings, removals) = (each(true, false), PickingCount(each(1..6)), each(0, 1))
  changed = Trial { ..trial_at(:harvest), pickings, removals: Map.of([3], it => (it, removals)) }
  before = picked(:harvest, 3, if has_entry { 3 } else { 2 })
  expect is_allowed(:breeder, before, db => db.trials.put("t", changed))
    == ((pickings, has_entry, removals) is (3, _, 0) | (4, true, 0) | (2, false, 1))
}

test "a trial starts with one picking, and gets no other outside the harvest" {
  two = Trial { ..trial_at(:planning), pickings: 2 }
  expect not is_allowed(:breeder, State {}, db => db.add_trial("t", two))
  expect not is_allowed(:breeder, picked(:planning, 1, 1), db => db.trials.put("t", two))
}

test "a trial closes only when every picking is settled" {
  (entered, closed) = (each(1..4), Trial { ..trial_at(:closed), pickings: 3 })
  expect is_allowed(:breeder, picked(:harvest, 3, entered), db => db.trials.put("t", closed))
    == (entered == 3)
}

test "a plot takes nothing after its approved loss, and needs nothing more to close" (
  status: Status,
) {
  var before = picked(:harvest, 4, 1)
  before.add_entry("t", 2, 101, entry_by("bo", :lost(:pests), status))
  (picking, marking) = (each(1..5), entry_by("ann", :lost(:disease), :approved))
  expect is_allowed(:breeder, before, db => db.add_entry("t", picking, 101, marking))
    == (picking <= 2 or status is not :approved)
  expect is_allowed(:assistant, before, db => db.add_entry("t", 4, 101, anns_weight))
    == (status is not :approved)
  closed = Trial { ..trial_at(:closed), pickings: 4 }
  expect is_allowed(:breeder, before, db => db.trials.put("t", closed)) == (status is :approved)
}

// ## Layouts

test "a trial lists exactly the plots of its layout" {
  wrong = "a trial lists exactly the plots of its layout"
  for plots in [List<Int>(), [102], [101, 102], [101, 101]] {
    started = Trial { ..trial_at(:harvest), plots }
    expect rule_broken(ann_as(:breeder), state_at(:planning), db => db.trials.put("t", started))
      == wrong
  }

  expect rule_broken(ann_as(:breeder), state_at(:planning), db => {
    db.trials.put("t", trial_at(:harvest))
    db.save_plan("t", Plan { ..one_plot, rows: [[:variety(1), :standard]] })
  }) == wrong

  expect rule_broken(ann_as(:breeder), state_at(:planning), db => db.plans.remove("t")) == wrong
  expect rule_broken(ann_as(:breeder), state_at(:planning), db => db.trials.remove("t")) == wrong
}

test "a layout has up to 30 rows of up to 60 plots" {
  (row_count, row_size) = (each(30, 31), each(60, 61))
  large = Plan { ..one_plot, rows: List.filled(row_count, List.filled(row_size, Seed.standard)) }
  expect is_allowed(:breeder, state_at(:planning), db => db.save_plan("t", large))
    == (row_count == 30 and row_size == 60)
}

test "each plot has the standard, or one of the trial's varieties" {
  broken = each(
    Plan { ..one_plot, varieties: [] },
    Plan { ..one_plot, varieties: one_plot.varieties + one_plot.varieties },
    Plan { ..one_plot, next_id: 1 },
  )
  expect rule_broken(ann_as(:breeder), state_at(:planning), db => db.save_plan("t", broken))
    == "each plot has the standard, or one of the trial's varieties"
}

// ## Who has a variety

// Adds an account in this change, and returns its id.
fn add_person(edit tx: saved_state.Tx, role: Role) -> Text {
  person = members.add_account(edit tx, "ivy@example.com", members.no_password(), database)
  members.set_role(edit tx, person.id, role.rank(), members.allowed_by_app(), database)
  copy person.id
}

// The first name is the standard's.
fn plan_named(given: [VarietyName]) -> Plan {
  varieties = List.filled_by(given.size - 1, at => Variety {
    id: at + 1,
    details: VarietyDetails { name: given[at + 1] },
  })

  Plan { standard: given[0], varieties, next_id: given.size }
}

test "no variety or standard is given a name that another has, but an old pair may stay" {
  renamings: List<(List<VarietyName>, List<VarietyName>, Bool)> = [
    (["A", "B"], ["a", "b", "C"], true),
    (["A", "B"], ["A", "B", "A"], false),
    (["A", "B"], ["A", "B", " b\u{200b}"], false),
    (["A", "B"], ["b", "B"], false),
    (["A", "B"], ["A", "a"], false),
    (["A", "A ", "B", "B "], ["A", "A ", "B", "B ", "C"], true),
    (["A", "B", "B "], ["A", "B", "b"], false),
  ]
  for (was, now, is_free) in renamings {
    before = state_at(:planning, planned: plan_named(was))
    expect is_allowed(:breeder, before, db => db.save_plan("t", plan_named(now))) == is_free
  }
}

test "a variety is credited only to a student" (role: Role) {
  var tx = ann_as(:breeder)
  credited = plan_crediting(add_person(edit tx, role))
  broken = rule_broken(tx, state_at(:planning), db => db.save_plan("t", credited))
  expect (broken is none) == (role is :student)
}

test "nobody with a variety in an open trial is made an assistant or a breeder" (
  role: Role,
  stage: Stage,
) {
  var tx = ann_as(:breeder)
  (id, is_theirs) = (add_person(edit tx, role), each(true, false))
  before = state_at(stage, planned: plan_crediting(if is_theirs { id } else { "bo" }))
  expect (rule_broken(tx, before, _ => {}) is not none)
    == (is_theirs and role is :assistant | :breeder and stage is not :closed)
}

test "nobody weighs in a trial that has their variety" {
  student_id = each("ann", "bo")
  before = state_at(:harvest, planned: plan_crediting(student_id))
  entry = entry_by("ann", each(:weighed(900), :lost(:pests)), :submitted)
  expect is_allowed(:assistant, before, db => db.add_entry("t", 1, 101, entry))
    == (student_id == "bo")
}

type Part = details | existence | credit | decision

test "no breeder changes an open trial that has their variety" (part: Part) {
  student_id = each("ann", "bo")
  stage: Stage = if part is :decision { :harvest } else { :planning }
  var before = state_at(stage, planned: plan_crediting(student_id))
  before.add_trial("u", trial_at(:planning), planned: plan_crediting("ann"))
  broken = rule_broken(ann_as(:breeder), before, db => match part {
    :details => db.trials.put("t", Trial { details: TrialDetails { name: "Renamed" } })
    :existence => db.remove_trial("t")
    :credit => db.save_plan("t", plan_crediting(none))
    :decision => db.add_entry("t", 1, 101, entry_by("ann", :lost(:pests), :approved))
  })

  expect broken
    == if student_id == "ann" {
      some("no breeder changes an open trial that has their variety")
    } else {
      none
    }
}
