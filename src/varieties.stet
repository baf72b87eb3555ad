// The varieties in a trial, which the breeder enters while planning it.
import calls { Edit, Seen }
import fields
import server/backend { Tx, User }
import ./access
import ./account
import ./model/plan { Plan, Variety, VarietyDetails, VarietyName }
import ./roles { Role }
import ./state { State }

pub data ListedVariety { key id: Int, details: VarietyDetails, student: Text, plot_count: Int }

pub ListedVariety is fields.Fields

pub data VarietyList { standard: VarietyName, varieties: List<ListedVariety> }

pub fn student_name(db: State, entered: Variety) -> Text {
  if entered.details.student_id is some(id) { account.name_of(db, id) } else { "" }
}

export query list(user: User, db: State, trial_id: Text) -> VarietyList {
  saved = access.plan(db, user, trial_id)
  VarietyList {
    standard: saved.standard,
    varieties: saved.varieties.map(entered => ListedVariety {
      id: entered.id,
      details: entered.details,
      student: student_name(db, entered),
      plot_count: saved.plot_count(:variety(entered.id)),
    }),
  }
}

// This keeps a variety from being given to an assistant, who would be weighing their own entry.
fn check_is_student(tx: Tx, student_id: Text?) {
  if student_id is some(id) and tx.members.get(id)?.role != Role.student.rank() {
    fail calls.invalid("That person isn't a student.")
  }
}

export mutation add(
  user: User,
  edit db: State,
  edit tx: Tx,
  trial_id: Text,
  details: VarietyDetails,
) {
  var saved = access.plan_to_change(db, user, trial_id)
  check_is_student(tx, details.student_id)
  saved.add_variety(details)
  db.save_plan(trial_id, saved)
}

export mutation change(
  user: User,
  edit db: State,
  edit tx: Tx,
  trial_id: Text,
  id: Int,
  details: Edit<VarietyDetails>,
) -> VarietyDetails {
  var saved = access.plan_to_change(db, user, trial_id)
  was = saved.variety(id).details
  changed = details.over(was)
  if changed.student_id != was.student_id { check_is_student(tx, changed.student_id) }
  saved.change_variety(id, changed)
  db.save_plan(trial_id, saved)
  changed
}

export mutation remove(user: User, edit db: State, trial_id: Text, seen: Seen<Variety>) {
  var saved = access.plan_to_change(db, user, trial_id)
  seen.check_unchanged(saved.variety(seen.value.id))
  saved.remove_variety(seen.value.id)
  db.save_plan(trial_id, saved)
}

export mutation rename_standard(
  user: User,
  edit db: State,
  trial_id: Text,
  name: Edit<VarietyName>,
) -> VarietyName {
  var saved = access.plan_to_change(db, user, trial_id)
  changed = name.over(saved.standard)
  saved.rename_standard(changed)
  db.save_plan(trial_id, saved)
  changed
}
