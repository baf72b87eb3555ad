// What the server saves, and the rules that it follows. Rows are held in memory, and each change is
// synced to a log on disk before the reply is sent.
import server/members
import server/private_rows { Private }
import server/saved_state
import server/store
import ./model/plan { Plan }
import ./model/record { Entry, Record, Status }
import ./model/scoring { Outcome }
import ./model/trial { Trial }
import ./roles { Role }
import ./rules/layout_checks { fits, still_matches }
import ./rules/own_variety_rules
import ./rules/plan_rules
import ./rules/questions { is_breeder, knows_its_seeds }
import ./rules/record_rules
import ./rules/trial_rules

// A form shows the message that follows each `where`.
pub type UserName = Text
  where not it.is_blank() and it.char_count() <= 100, "Enter a name of up to 100 characters."

pub type State {
  // By user id. Show these to others, and email addresses only to a breeder.
  pub names: store.Table<Text, UserName> = store.Table(),
  pub trials: store.Table<Text, Trial> = store.Table(),  // by id

  // By trial id. Only access.plan can look inside one.
  pub plans: store.Table<Text, Private<Plan>> = store.Table(),

  // By trial id, picking and plot number. A plot has none in a picking until its first entry there.
  // Only `add_entry` edits it.
  pub readonly records: store.Table<(Text, Int, Int), Record> = store.Table(),
}

pub State is store.Tables { records as store.key_version(2, by: in_first_picking) }

// A plot used to take one weight, so its key had no picking.
fn in_first_picking(was: (Text, Int)) -> (Text, Int, Int)? { (was.0, 1, was.1) }

pub fn State.save_plan(edit self, trial_id: Str, take changed: Plan) {
  @plans.put(trial_id, Private(trial_id, changed))
}

pub fn State.status_of(self, trial_id: Str, picking: Int, number: Int) -> Status? {
  @records.get((trial_id, picking, number))?.latest.status
}

// Each plot's number, and what its records say from picking 1 on.
pub fn State.outcomes_up_to(
  self,
  trial_id: Str,
  picking: Size,
  numbers: [Int],
) -> List<(Int, List<Outcome>)> {
  numbers.map(number => {
    (
      number,
      List.filled_by(picking, at => scoring.outcome_of(@records.get((trial_id, at + 1, number)))),
    )
  })
}

pub spec fn State.has_approved_loss(self, trial_id: Str, picking: Int, number: Int) -> Bool {
  @records.row((trial_id, picking, number)) is some(found)
    and found.latest.status is :approved
    and found.latest.reading is :lost(_)
}

// The first picking before this one in which the plot has an approved loss.
pub fn State.lost_before(self, trial_id: Str, picking: Int, number: Int) -> Int? {
  claim if result is some(first) {
    1 <= first < picking and @has_approved_loss(trial_id, first, number)
  }

  claim every earlier in 1..(result else picking) {
    not @has_approved_loss(trial_id, earlier, number)
  }

  for earlier in 1..picking {
    if scoring.outcome_of(@records.get((trial_id, earlier, number))) is :lost { return earlier }
  }

  none
}

pub fn State.is_settled(self, trial_id: Str, picking: Int, number: Int) -> Bool {
  claim result
    == (@records.row((trial_id, picking, number))?.latest.status == :approved
      or any earlier in 1..picking { @has_approved_loss(trial_id, earlier, number) })

  @status_of(trial_id, picking, number) == :approved
    or @lost_before(trial_id, picking, number) is not none
}

pub fn State.has_entry(self, trial_id: Str, picking: Int) -> Bool {
  claim result == any number: Int { @records.row((trial_id, picking, number)) is not none }

  @records.count_under((trial_id, picking)) > 0
}

pub fn State.add_entry(edit self, trial_id: Str, picking: Int, number: Int, take entry: Entry) {
  earlier = if @records.get((trial_id, picking, number)) is some(was) { was.entries() } else { [] }
  @records.put((trial_id, picking, number), Record { latest: entry, earlier })
}

pub const database = saved_state.Database<State>.new()

// Users sign in with an email address that they've shown is theirs. Their session is in a cookie.
pub const store_options: saved_state.Options = saved_state.Options {
  members: members.Options {
    token_transport: :cookie,
    names: :confirmed_emails,
    // This lets one breeder remove another who has left.
    top_role: Role.breeder.rank(),
  },
}

pub State is saved_state.Stored {
  keeps_members = true
  keeps_jobs = true
  staff_role = Role.breeder.rank()  // The lowest rank for an export that takes `Staff`.

  // This runs after every change, whichever mutation made it, and nothing is saved if a rule is
  // broken. A rule that ends in `proved require` has the prover show that no mutation can break it.
  // In each, a row is none before it's added, and after it's removed.
  fn rules(before: State, after: State, edit tx: saved_state.Tx) {
    // A new table won't compile until it's listed here, as a reminder to give it rules.
    State { names, trials: _, plans: _, records: _ } = after

    only_own_name = names.all_changes(before.names, (member_id, _, _) => member_id == tx.user_id)
    tx.guard_rule("only a breeder sets someone else's name", only_own_name or is_breeder(tx))

    // A closed trial's ranking and its plots' histories look people's names up here.
    stay_named = names.all_changes(before.names, (_, _, now) => now is not none)
    kept_names = tx.keeps_rule("a name is never removed", stay_named)
    proved require kept_names

    // The rest are in rules/. Their proofs are passed on to the mutations only by a function that
    // has a `proved require` of its own, so the one above has to stay here.
    trial_rules.only_a_breeder_changes_one(before, after, edit tx)
    trial_rules.stages_come_in_order(before, after, edit tx)
    trial_rules.pickings_come_in_order(before, after, edit tx)
    trial_rules.closing_needs_every_plot_settled(before, after, edit tx)

    plan_rules.only_a_breeder_changes_one_in_planning(before, after, edit tx)
    plan_rules.only_students_are_credited(before, after, edit tx)
    plan_rules.no_name_is_given_twice(before, after, edit tx)

    record_rules.only_plots_in_harvest_change(before, after, edit tx)
    record_rules.nothing_follows_a_loss(before, after, edit tx)
    record_rules.every_entry_is_kept(before, after, edit tx)
    record_rules.entries_in_a_row_are_limited(before, after, edit tx)
    record_rules.only_an_assistant_weighs(before, after, edit tx)
    record_rules.only_a_breeder_decides(before, after, edit tx)
    record_rules.nobody_approves_their_own_weight(before, after, edit tx)

    own_variety_rules.no_competitor_is_made_a_judge(after, edit tx)
    own_variety_rules.no_competitor_runs_their_trial(before, after, edit tx)
    own_variety_rules.no_competitor_weighs(before, after, edit tx)
  }

  // These are true of all the rows. A proof starts from any rows at all, so it shows that no change
  // makes one false where it was true. A start tests every row, since `before` is then empty.
  fn invariants(before: State, after: State, edit checks: saved_state.Checks) {
    State { trials, plans, .. } = after

    in_step = trials.all_changes(before.trials, (id, _, _) => still_matches(before, after, id))
      and plans.all_changes(before.plans, (id, _, _) => still_matches(before, after, id))
    kept_plots = checks.keeps_rule("a trial lists exactly the plots of its layout", in_step)
    proved require kept_plots

    in_limits = plans.all_changes(before.plans, (_, was, now) => fits(now) or not fits(was))
    kept_limits = checks.keeps_rule("a layout has up to 30 rows of up to 60 plots", in_limits)
    proved require kept_limits

    are_entered = plans.all_changes(
      before.plans,
      (_, was, now) => knows_its_seeds(now) or not knows_its_seeds(was),
    )
    kept_seeds =
      checks.keeps_rule("each plot has the standard, or one of the trial's varieties", are_entered)
    proved require kept_seeds
  }
}
