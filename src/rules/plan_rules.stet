// The rules for how a trial's varieties and layout may change.
import server/members { Members }
import server/private_rows { Private }
import server/saved_state { Tx }
import ../model/names
import ../model/plan { Plan }
import ../roles { Role }
import ../state { State }
import ./questions { has_variety, is_breeder, opened }

pub fn only_a_breeder_changes_one_in_planning(before: State, after: State, edit tx: Tx) {
  holds = after.plans.all_changes(before.plans, (id, _, _) => {
    is_breeder(tx) and (before.trials.get(id)?.stage else :planning) is :planning
  })

  kept = tx.keeps_rule("only a breeder changes a plan, before the harvest", holds)
  proved require kept
}

pub fn only_students_are_credited(before: State, after: State, edit tx: Tx) {
  holds = after.plans.all_changes(
    before.plans,
    (_, was, now) => credits_only_students(was, now, tx.members),
  )
  kept = tx.keeps_rule("a variety is credited only to a student", holds)
  proved require kept
}

// Someone who was credited as a student may since have become a breeder.
fn credits_only_students(was: Private<Plan>?, now: Private<Plan>?, people: Members) -> Bool {
  changed = opened(now) else return true
  changed.varieties.all(it => {
    id = it.details.student_id else return true
    has_variety(was, id) or people.get(id)?.role == Role.student.rank()
  })
}

pub fn no_name_is_given_twice(before: State, after: State, edit tx: Tx) {
  holds = after.plans.all_changes(before.plans, (_, was, now) => gives_only_free_names(was, now))
  kept = tx.keeps_rule("no variety or standard is given a name that another has", holds)
  proved require kept
}

// An earlier release let some pairs through, so this looks only at names that the change gives.
fn gives_only_free_names(was: Private<Plan>?, now: Private<Plan>?) -> Bool {
  changed = opened(now) else return true
  previous = opened(was)
  is_standard_free = previous?.standard == changed.standard
    or changed.varieties.all(it => names.key(it.details.name) != names.key(changed.standard))
  is_standard_free and changed.varieties.all(one => {
    name = one.details.name
    previous?.varieties.any(it => it.id == one.id and it.details.name == name) == true
      or (names.key(name) != names.key(changed.standard)
        and changed.varieties.all(
          it => it.id == one.id or names.key(it.details.name) != names.key(name)
        ))
  })
}
