// Listing, creating, renaming and deleting trials.
import calls { Edit, Seen }
import server/backend { Tx, User }
import ./access
import ./model/plan { Plan, VarietyName }
import ./model/trial { Picking, Stage, Trial, TrialDetails }
import ./state { State }

// A plot is settled once its weight or its loss has been approved, or if it was lost earlier.
pub data Progress { plots: Int, settled: Int, waiting: Int }

pub data TrialSummary {
  key id: Text,
  details: TrialDetails,
  stage: Stage,
  // That of each picking in order, and their sum.
  pickings: List<Progress>,
  progress: Progress,
  newest: Picking,
  newest_has_entry: Bool,
  may_review: Bool,
  // A breeder may manage a trial unless there's a reason that they're barred from it.
  may_manage: Bool,
  why_barred: Text?,
  may_weigh: Bool,
  may_see_plan: Bool,
}

// A trial, and all that its summary takes from the plots' records.
pub data Counted { id: Text, saved: Trial, pickings: List<Progress>, newest_has_entry: Bool }

fn summarize(user: User, found: Counted, why_barred: Text?) -> TrialSummary {
  Counted { id, saved, pickings, newest_has_entry } = found
  is_breeder = access.allows(user, :manage)
  TrialSummary {
    id,
    details: saved.details,
    stage: saved.stage,
    pickings,
    progress: sum_of(pickings),
    newest: saved.picking(saved.pickings),
    newest_has_entry,
    may_review: is_breeder,
    may_manage: is_breeder and why_barred is none,
    why_barred,
    may_weigh: access.allows(user, :weigh),
    may_see_plan: access.may_see_plan(user, saved.stage),
  }
}

pub fn counted(db: State, id: Str, saved: Trial) -> Counted {
  Counted {
    id,
    saved,
    pickings: saved.picking_numbers().map(picking => progress_of(db, id, saved, picking)),
    newest_has_entry: db.has_entry(id, saved.pickings),
  }
}

pub fn each_counted(db: State, listed: [(Text, Trial)]) -> List<Counted> {
  listed.map(((id, saved)) => counted(db, id, saved))
}

pub fn progress_of(db: State, id: Str, saved: Trial, picking: Int) -> Progress {
  plots = saved.plots.size

  // A trial closes only when all is settled. Not reading its records keeps the list of trials quick
  // as closed ones pile up.
  if saved.stage is :closed { return Progress { plots, settled: plots, waiting: 0 } }
  needs = saved.plots.map(number => need_of(db, id, picking, number))
  Progress {
    plots,
    settled: needs.count(it => it is :nothing),
    waiting: needs.count(it => it is :decision),
  }
}

// What a plot still needs in one picking.
type Need = entry | decision | nothing

fn need_of(db: State, id: Str, picking: Int, number: Int) -> Need {
  if db.is_settled(id, picking, number) { return :nothing }
  if db.status_of(id, picking, number) == :submitted { :decision } else { :entry }
}

fn sum_of(pickings: [Progress]) -> Progress {
  Progress {
    plots: pickings.sum(it => it.plots),
    settled: pickings.sum(it => it.settled),
    waiting: pickings.sum(it => it.waiting),
  }
}

export query list(user: User, db: State) -> List<TrialSummary> {
  // The records are all read first, which lets blind.stet compare two runs of this.
  each_counted(db, access.trials(db, user))
    .map(it => summarize(user, it, access.why_barred(db, user, it.id)))
}

export query one(user: User, db: State, id: Text) -> TrialSummary {
  summarize(user, counted(db, id, access.trial(db, user, id)), access.why_barred(db, user, id))
}

// Returns the new trial's id.
export mutation create(
  user: User,
  edit db: State,
  edit tx: Tx,
  details: TrialDetails,
  standard: VarietyName,
) -> Text {
  access.permit(user, :manage)
  id = tx.new_id()
  db.trials.insert(id, Trial { details })
  db.save_plan(id, Plan { standard })
  id
}

export mutation rename(
  user: User,
  edit db: State,
  id: Text,
  details: Edit<TrialDetails>,
) -> TrialDetails {
  var saved = access.trial_to_change(db, user, id, :manage)
  if saved.stage is :closed {
    fail calls.invalid("This trial has closed, and can't be changed.")
  }

  saved.details = details.over(saved.details)
  db.trials.put(id, saved)
  saved.details
}

export mutation delete(user: User, edit db: State, id: Text, seen: Seen<TrialDetails>) {
  seen.check_unchanged(access.trial_at(db, user, id, :manage, :planning).details)
  db.trials.remove(id)
  db.plans.remove(id)
}
