// These tests break each rule in `State.rules` on purpose. The mutations never do, so nothing else
// would notice if a rule were weakened or removed.
import ./model/trial { Stage, TrialDetails }

fn trial_at(stage: Stage) -> Trial { Trial { details: TrialDetails { name: "Spring" }, stage } }

// Returns whether the rules let Ann, in this role, make an edit to a State with one trial, "t".
fn is_allowed(role: Role, stage: Stage, make_edit: fn(edit State)) -> Bool {
  var before = State {}
  before.trials.insert("t", trial_at(stage))
  var after = copy before, tx = saved_state.fake_tx("ann", Moment.epoch(), role.rank())
  make_edit(edit after)
  saved_state.run_rules(before, after, edit tx)
  tx.broken_rule is none
}

test "only a breeder sets someone else's name" (role: Role) {
  expect is_allowed(role, :planning, db => db.names.put("ann", "Ann"))
  expect is_allowed(role, :planning, db => db.names.put("bo", "Bo")) == (role is :breeder)
}

test "only a breeder changes a trial" (role: Role) {
  expect is_allowed(role, :planning, db => db.trials.put("u", trial_at(:planning)))
    == (role is :breeder)
  expect is_allowed(role, :planning, db => db.trials.remove("t")) == (role is :breeder)
}

test "only a breeder changes a plan, before the harvest" (role: Role, stage: Stage) {
  expect is_allowed(role, stage, db => db.save_plan("t", Plan { standard: "Other" }))
    == (role is :breeder and stage is :planning)
}
