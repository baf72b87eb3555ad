// The rules that keep people from judging a trial that has their own variety.
import server/saved_state { Tx }
import ../state { State }
import ./questions { competes_in, enters_weight, has_open_variety, has_variety, is_breeder, judges }

// A proof can't tell that a change begins with no new roles, so this is proved of people.give_role
// instead, and main.stet claims that nothing else gives one.
pub fn no_competitor_is_made_a_judge(after: State, edit tx: Tx) {
  holds = tx.members.new_roles().all(given => {
    not judges(given.role) or not has_open_variety(after, given.id)
  })

  tx.guard_rule("nobody with a variety in an open trial is made an assistant or a breeder", holds)
}

// An earlier release could make a breeder of such a person. This goes by the plan as it was, so
// they can't take their own name off it either.
pub fn no_competitor_runs_their_trial(before: State, after: State, edit tx: Tx) {
  not_own_trial =
    after.trials.all_changes(before.trials, (id, _, _) => not competes_in(before, id, tx.user_id))
  not_own_plan =
    after.plans.all_changes(before.plans, (id, _, _) => not competes_in(before, id, tx.user_id))
  not_own_plots = after.records.all_changes(
    before.records,
    (key, _, _) => not (is_breeder(tx) and competes_in(before, key.0, tx.user_id)),
  )
  holds = not_own_trial and not_own_plan and not_own_plots
  kept = tx.keeps_rule("no breeder changes an open trial that has their variety", holds)
  proved require kept
}

// An earlier release could make an assistant of such a person. They're refused for every plot of
// the trial, since a refusal for their own plots alone would show them which those are.
pub fn no_competitor_weighs(before: State, after: State, edit tx: Tx) {
  holds = after.records.all_changes(before.records, (key, was, now) => {
    not (enters_weight(was, now) and has_variety(after.plans.get(key.0), tx.user_id))
  })

  tx.guard_rule(
    "nobody weighs in a trial that has their variety",
    holds,
    message: "You have a variety in this trial, so another assistant has to enter its plots.",
  )
}
