// These tests break each rule in `State.rules` on purpose. The mutations never do, so nothing else
// would notice if a rule were weakened or removed.
import ./model/trial { Stage, TrialDetails }

fn trial_at(stage: Stage) -> Trial { Trial { details: TrialDetails { name: "Spring" }, stage } }

// Returns whether the rules let Ann, in this role, make an edit to a State with one trial, "t".
fn is_allowed(role: Role, stage: Stage, make_edit: fn(edit State)) -> Bool {
  var before = State {}
  before.trials.insert("t", trial_at(stage))
  var after = copy before, tx = saved_state.fake_tx("ann", Moment.epoch(), role.rank())
  make_edit(edit after)
  saved_state.run_rules(before, after, edit tx)
  tx.broken_rule is none
}

test "only a breeder sets someone else's name" (role: Role) {
  expect is_allowed(role, :planning, db => db.names.put("ann", "Ann"))
  expect is_allowed(role, :planning, db => db.names.put("bo", "Bo")) == (role is :breeder)
}

test "only a breeder changes a trial" (role: Role) {
  expect is_allowed(role, :planning, db => db.trials.put("u", trial_at(:planning)))
    == (role is :breeder)
  expect is_allowed(role, :planning, db => db.trials.remove("t")) == (role is :breeder)
}

test "only a breeder changes a plan, before the harvest" (role: Role, stage: Stage) {
  expect is_allowed(role, stage, db => db.save_plan("t", Plan { standard: "Other" }))
    == (role is :breeder and stage is :planning)
}

test "stages come in order, and a closed trial never changes" (from: Stage, to: Stage) {
  renamed = Trial { ..trial_at(to), details: TrialDetails { name: "Renamed" } }
  expect is_allowed(:breeder, from, db => db.trials.put("t", renamed))
    == (from is :harvest or (from is :planning and to is not :closed))
  expect is_allowed(:breeder, from, db => db.trials.remove("t")) == (from is :planning)
  expect is_allowed(:breeder, from, db => db.trials.put("u", renamed)) == (to is :planning)
  expect not is_allowed(:breeder, :harvest, db => db.trials.put("t", Trial {
    ..trial_at(:harvest),
    plots: [999],
  }))
}
