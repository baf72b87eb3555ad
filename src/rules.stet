// The tests that `State.rules` applies to each change. A row is none before it's added, and after
// it's removed.
import server/members { Members }
import server/private_rows { Private }
import ../share/plots { max_pickings, plot_number }
import ./model/names
import ./model/plan { Plan }
import ./model/record { Record }
import ./model/trial { Picking, Trial }
import ./roles { Role }
import ./rules/questions { has_variety, opened, was_lost_earlier }
import ./state { State }

// A trial moves on one stage at a time, and only goes back while nothing has been entered.
pub fn is_next_stage(db: State, id: Str, was: Trial?, now: Trial?) -> Bool {
  match (was?.stage, now?.stage) {
    (none, some(:planning)) | (some(:planning), none | some(:planning) | some(:harvest)) => true
    (some(:harvest), some(:planning)) => db.records.count_under(id) == 0
    (some(:harvest), some(:harvest) | some(:closed)) => was?.plots == now?.plots
    else => false
  }
}

// Pickings come and go one at a time, in the harvest. Each removal is counted, so that a picking
// that's opened later can't pass for the one that has gone.
pub fn are_next_pickings(db: State, id: Str, was: Trial?, now: Trial?) -> Bool {
  changed = now else return true
  previous = was else return changed.pickings == 1
  newest: Int = previous.pickings
  is_in_harvest = previous.stage is :harvest and changed.stage is :harvest
  has_entry = db.records.count_under((id, newest)) > 0
  is_opening = changed.pickings == newest + 1 and is_in_harvest and has_entry
  is_removal = changed.pickings == newest - 1 and is_in_harvest and not has_entry
  for number in 1..=max_pickings {
    (counted, recounted) = (previous.picking(number).removals, changed.picking(number).removals)
    is_right = if is_removal and number == newest {
      recounted > counted
    } else {
      recounted == counted
    }

    if not is_right { return false }
  }

  changed.pickings == newest or is_opening or is_removal
}

pub fn is_open_or_settled(db: State, id: Str, now: Trial?) -> Bool {
  changed = now else return true
  if changed.stage is not :closed { return true }
  for picking in 1..=Int(changed.pickings) {
    if not changed.plots.all(number => is_settled(db, id, picking, number)) { return false }
  }

  true
}

// This repeats State.is_settled on purpose. stages.close goes by that, and this checks it.
fn is_settled(db: State, id: Str, picking: Int, number: Int) -> Bool {
  db.records.get((id, picking, number))?.latest.status == :approved
    or was_lost_earlier(db, id, picking, number)
}

pub fn adds_one_entry(was: Record?, now: Record?, user_id: Str, time: Moment) -> Bool {
  changed = now else return false
  keeps_history = match was {
    some(previous) => changed.earlier == previous.earlier + [previous.latest]
    none => changed.earlier.is_empty()
  }

  keeps_history and changed.latest.author_id == user_id and changed.latest.at == time
}

// A decision repeats the reading that it's about, which doesn't count as entering it.
pub fn enters_weight(was: Record?, now: Record?) -> Bool {
  entry = now?.latest else return false
  entry.status is :submitted
    or (entry.reading is :weighed(_) and was?.latest.reading != entry.reading)
}

pub fn decides(was: Record?, now: Record?) -> Bool {
  was?.latest.status == :approved or now?.latest.status != :submitted
}

pub fn approves_only_anothers_weight(was: Record?, now: Record?) -> Bool {
  approval = now?.latest else return true
  if approval.status is not :approved or approval.reading is :lost(_) { return true }
  entry = was?.latest else return false
  entry.status is :submitted
    and entry.reading == approval.reading
    and entry.author_id != approval.author_id
}

// Someone who was credited as a student may since have become a breeder.
pub fn credits_only_students(was: Private<Plan>?, now: Private<Plan>?, people: Members) -> Bool {
  changed = opened(now) else return true
  changed.varieties.all(it => {
    id = it.details.student_id else return true
    has_variety(was, id) or people.get(id)?.role == Role.student.rank()
  })
}

// An earlier release let some pairs through, so this looks only at names that the change gives.
pub fn gives_only_free_names(was: Private<Plan>?, now: Private<Plan>?) -> Bool {
  changed = opened(now) else return true
  previous = opened(was)
  is_standard_free = previous?.standard == changed.standard
    or changed.varieties.all(it => names.key(it.details.name) != names.key(changed.standard))
  is_standard_free and changed.varieties.all(one => {
    name = one.details.name
    previous?.varieties.any(it => it.id == one.id and it.details.name == name) == true
      or (names.key(name) != names.key(changed.standard)
        and changed.varieties.all(
          it => it.id == one.id or names.key(it.details.name) != names.key(name)
        ))
  })
}

// A trial and its plan come and go together. Once the harvest starts, it lists the layout's plots.
pub fn matches_its_plan(db: State, id: Str) -> Bool {
  found = db.trials.get(id) else return db.plans.get(id) is none
  planned = opened(db.plans.get(id)) else return false
  if found.stage is :planning {
    found.plots.is_empty()
  } else {
    found.plots == planned.plot_numbers()
  }
}

pub fn still_matches(before: State, after: State, id: Str) -> Bool {
  matches_its_plan(after, id) or not matches_its_plan(before, id)
}

pub fn fits(stored: Private<Plan>?) -> Bool { opened(stored)?.fits() else true }
