// Who may see and do what. Queries and mutations get their rows from these functions, and don't
// test the user themselves.
import calls
import server/backend { User }
import server/private_rows
import ./model/plan { Plan }
import ./model/record { Record }
import ./model/scoring { Outcome }
import ./model/trial { Picking, Stage, Trial }
import ./roles
import ./roles { Role }
import ./rules/questions
import ./state { State }

pub type Action = see_trials | see_open_plan | see_sheet | weigh | manage

// Returns why a role may not do something, or none if it may. The first row that matches wins.
table refusal(role: Role, action: Action) -> Str? {
  :waiting   | _              => "The breeder hasn't given you a role yet."
  _          | :see_trials    => none
  :assistant | :see_open_plan => "Field assistants see only plot numbers until the trial closes."
  _          | :see_open_plan => none
  :student   | :see_sheet     => "Students see a weight in the results, once it's approved."
  _          | :see_sheet     => none
  :assistant | :weigh         => none
  _          | :weigh         => "Only field assistants enter weights."
  :breeder   | :manage        => none
  _          | :manage        => "Only the breeder can do that."
}

// The page asks this, so that it offers only what the server would allow.
pub fn allows(user: User, action: Action) -> Bool {
  refusal(roles.with_rank(user.role), action) is none
}

pub fn permit(user: User, action: Action) {
  if refusal(roles.with_rank(user.role), action) is some(reason) { fail calls.forbidden(reason) }
}

// Every trial and its id, newest first. Someone who has no role gets none.
pub fn trials(db: State, user: User) -> List<(Text, Trial)> {
  if allows(user, :see_trials) { db.trials.all().reversed().to_list() } else { [] }
}

pub fn trial(db: State, user: User, id: Str) -> Trial {
  permit(user, :see_trials)
  db.trials.get(id) else fail calls.not_found("There's no such trial. It may have been deleted.")
}

// Returns why a breeder may only look at an open trial, or none if they may change it. An earlier
// release could make a breeder of someone with a variety. For any other role this is none, since
// the answer would tell an assistant something of the plan.
pub fn why_barred(db: State, user: User, id: Str) -> Text? {
  if not allows(user, :manage) or trial(db, user, id).stage is :closed { return none }
  if not plan(db, user, id).credits(user.id) { return none }
  "You have a variety in this trial, so only another breeder can change it."
}

// Returns the trial if the user may do `action` to it.
pub fn trial_to_change(db: State, user: User, id: Str, action: Action) -> Trial {
  permit(user, action)
  if why_barred(db, user, id) is some(reason) { fail calls.forbidden(reason) }
  trial(db, user, id)
}

// The same, if it's also at the stage that allows that.
pub fn trial_at(db: State, user: User, id: Str, action: Action, stage: Stage) -> Trial {
  found = trial_to_change(db, user, id, action)
  if found.stage != stage { fail calls.invalid(wrong_stage(found.stage)) }
  found
}

table wrong_stage(current: Stage) -> Str {
  :planning => "The harvest hasn't started yet."
  :harvest  => "The harvest has started, so the plan is fixed."
  :closed   => "This trial has closed, and can't be changed."
}

pub fn may_see_plan(user: User, stage: Stage) -> Bool {
  allows(user, :see_trials) and (stage is :closed or allows(user, :see_open_plan))
}

// This is the only way to a saved plan, as main.stet claims.
pub fn plan(db: State, user: User, id: Str) -> Plan {
  claim if succeeds {
    user.role == Role.breeder.rank()
      or user.role == Role.student.rank()
      or (user.role == Role.assistant.rank() and db.trials.row(id)?.stage == :closed)
  }

  claim if succeeds { questions.opened(db.plans.row(id)) == result }

  if trial(db, user, id).stage is not :closed { permit(user, :see_open_plan) }
  stored = db.plans.get(id) else panic("a trial is created with its plan")
  stored.read(private_rows.read_as(id)) else panic("a plan belongs to its trial")
}

// Returns none where `plan` would refuse them.
pub fn plan_if_allowed(db: State, user: User, id: Str) -> Plan? {
  if may_see_plan(user, trial(db, user, id).stage) { plan(db, user, id) } else { none }
}

pub fn plan_to_change(db: State, user: User, id: Str) -> Plan {
  _ = trial_at(db, user, id, :manage, :planning)
  plan(db, user, id)
}

// From the start of the harvest, a trial lists every plot of its layout, as State.invariants shows.
pub spec fn approved_outcomes(db: State, trial_id: Str, up_to: Int, number: Int) -> List<Outcome> {
  if db.trials.row(trial_id) is some(found) and found.plots.has(number) {
    List.filled_by(up_to, at => scoring.outcome_of(db.records.row((trial_id, at + 1, number))))
  } else {
    []
  }
}

// By plot number, from picking 1 on. This is all that a student learns of a record.
pub fn outcomes(db: State, user: User, trial_id: Str, up_to: Int) -> Map<Int, List<Outcome>> {
  claim if succeeds {
    every number: Int {
      (result.get(number) else []) == approved_outcomes(db, trial_id, up_to, number)
    }
  }

  // The records are read into a list first, which lets blind.stet compare two runs of this.
  listed = db.outcomes_up_to(trial_id, up_to, trial(db, user, trial_id).plots)
  Map.of(listed, it => it)
}

// If `lost_in` names an earlier picking that lost the plot, `saved` counts for nothing.
pub data PlotRecord { number: Int, saved: Record?, lost_in: Int? }

// Each plot in one picking, in order. It's empty if there's no such picking.
pub fn records(db: State, user: User, trial_id: Str, picking: Int) -> List<PlotRecord> {
  permit(user, :see_sheet)
  found = trial(db, user, trial_id)
  if not (1 <= picking <= found.pickings) { return [] }
  found.plots.map(number => PlotRecord {
    number,
    saved: db.records.get((trial_id, picking, number)),
    lost_in: db.lost_before(trial_id, picking, number),
  })
}

// Returns none if nothing has been entered for the plot in that picking.
pub fn record(db: State, user: User, trial_id: Str, picking: Int, number: Int) -> Record? {
  permit(user, :see_sheet)
  if not trial(db, user, trial_id).plots.has(number) {
    fail calls.not_found("This trial has no plot {number}.")
  }

  db.records.get((trial_id, picking, number))
}

pub fn record_to_change(
  db: State,
  user: User,
  trial_id: Str,
  picking: Picking,
  number: Int,
  action: Action,
) -> Record? {
  if not trial_at(db, user, trial_id, action, :harvest).has_picking(picking) {
    fail calls.invalid("Picking {picking.number} has been removed, so that wasn't saved.")
  }

  if db.lost_before(trial_id, picking.number, number) is some(lost_in) {
    fail calls.invalid(
      "Plot {number} was lost in picking {lost_in}, so it takes nothing in picking {picking.number}."
    )
  }

  record(db, user, trial_id, picking.number, number)
}
