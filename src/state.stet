// What the server saves, and the rules that it follows. Rows are held in memory, and each change is
// synced to a log on disk before the reply is sent.
import server/members
import server/private_rows { Private }
import server/saved_state
import server/store
import ./model/plan { Plan }
import ./model/record { Entry, Record, Status }
import ./model/scoring { Outcome }
import ./model/trial { Trial }
import ./roles { Role }
import ./rules
import ./rules/questions

// A form shows the message that follows each `where`.
pub type UserName = Text
  where not it.is_blank() and it.char_count() <= 100, "Enter a name of up to 100 characters."

pub type State {
  // By user id. Show these to others, and email addresses only to a breeder.
  pub names: store.Table<Text, UserName> = store.Table(),
  pub trials: store.Table<Text, Trial> = store.Table(),  // by id

  // By trial id. Only access.plan can look inside one.
  pub plans: store.Table<Text, Private<Plan>> = store.Table(),

  // By trial id, picking and plot number. A plot has none in a picking until its first entry there.
  // Only `add_entry` edits it.
  pub readonly records: store.Table<(Text, Int, Int), Record> = store.Table(),
}

pub State is store.Tables { records as store.key_version(2, by: in_first_picking) }

// A plot used to take one weight, so its key had no picking.
fn in_first_picking(was: (Text, Int)) -> (Text, Int, Int)? { (was.0, 1, was.1) }

pub fn State.save_plan(edit self, trial_id: Str, take changed: Plan) {
  @plans.put(trial_id, Private(trial_id, changed))
}

pub fn State.status_of(self, trial_id: Str, picking: Int, number: Int) -> Status? {
  @records.get((trial_id, picking, number))?.latest.status
}

// Each plot's number, and what its records say from picking 1 on.
pub fn State.outcomes_up_to(
  self,
  trial_id: Str,
  picking: Size,
  numbers: [Int],
) -> List<(Int, List<Outcome>)> {
  numbers.map(number => {
    (
      number,
      List.filled_by(picking, at => scoring.outcome_of(@records.get((trial_id, at + 1, number)))),
    )
  })
}

pub spec fn State.has_approved_loss(self, trial_id: Str, picking: Int, number: Int) -> Bool {
  @records.row((trial_id, picking, number)) is some(found)
    and found.latest.status is :approved
    and found.latest.reading is :lost(_)
}

// The first picking before this one in which the plot has an approved loss.
pub fn State.lost_before(self, trial_id: Str, picking: Int, number: Int) -> Int? {
  claim if result is some(first) {
    1 <= first < picking and @has_approved_loss(trial_id, first, number)
  }

  claim every earlier in 1..(result else picking) {
    not @has_approved_loss(trial_id, earlier, number)
  }

  for earlier in 1..picking {
    if scoring.outcome_of(@records.get((trial_id, earlier, number))) is :lost { return earlier }
  }

  none
}

pub fn State.is_settled(self, trial_id: Str, picking: Int, number: Int) -> Bool {
  claim result
    == (@records.row((trial_id, picking, number))?.latest.status == :approved
      or any earlier in 1..picking { @has_approved_loss(trial_id, earlier, number) })

  @status_of(trial_id, picking, number) == :approved
    or @lost_before(trial_id, picking, number) is not none
}

pub fn State.has_entry(self, trial_id: Str, picking: Int) -> Bool {
  claim result == any number: Int { @records.row((trial_id, picking, number)) is not none }

  @records.count_under((trial_id, picking)) > 0
}

pub fn State.add_entry(edit self, trial_id: Str, picking: Int, number: Int, take entry: Entry) {
  earlier = if @records.get((trial_id, picking, number)) is some(was) { was.entries() } else { [] }
  @records.put((trial_id, picking, number), Record { latest: entry, earlier })
}

pub const database = saved_state.Database<State>.new()

// Users sign in with an email address that they've shown is theirs. Their session is in a cookie.
pub const store_options: saved_state.Options = saved_state.Options {
  members: members.Options {
    token_transport: :cookie,
    names: :confirmed_emails,
    // This lets one breeder remove another who has left.
    top_role: Role.breeder.rank(),
  },
}

pub State is saved_state.Stored {
  keeps_members = true
  keeps_jobs = true
  staff_role = Role.breeder.rank()  // The lowest rank for an export that takes `Staff`.

  // This runs after every change, whichever mutation made it, and nothing is saved if a rule is
  // broken. Each `proved require` has the prover show that no mutation can break that rule.
  fn rules(before: State, after: State, edit tx: saved_state.Tx) {
    State { names, trials, plans, records } = after
    is_breeder = tx.role == Role.breeder.rank()

    only_own_name = names.all_changes(before.names, (member_id, _, _) => member_id == tx.user_id)
    tx.guard_rule("only a breeder sets someone else's name", only_own_name or is_breeder)

    // A closed trial's ranking and its plots' histories look people's names up here.
    stay_named = names.all_changes(before.names, (_, _, now) => now is not none)
    kept_names = tx.keeps_rule("a name is never removed", stay_named)
    proved require kept_names

    breeder_runs_trials = trials.all_changes(before.trials, (_, _, _) => is_breeder)
    kept_trials = tx.keeps_rule("only a breeder changes a trial", breeder_runs_trials)
    proved require kept_trials

    stages_in_order =
      trials.all_changes(before.trials, (id, was, now) => rules.is_next_stage(after, id, was, now))
    kept_stages =
      tx.keeps_rule("stages come in order, and a closed trial never changes", stages_in_order)
    proved require kept_stages

    pickings_in_order = trials.all_changes(
      before.trials,
      (id, was, now) => rules.are_next_pickings(after, id, was, now),
    )
    kept_pickings = tx.keeps_rule(
      "a picking opens after one with an entry, and only an empty newest one is removed",
      pickings_in_order,
    )
    proved require kept_pickings

    closes_settled =
      trials.all_changes(before.trials, (id, _, now) => rules.is_open_or_settled(after, id, now))
    kept_closing = tx.keeps_rule("a trial closes only when every plot is settled", closes_settled)
    proved require kept_closing

    plan_is_open = plans.all_changes(before.plans, (id, _, _) => {
      is_breeder and (before.trials.get(id)?.stage else :planning) is :planning
    })

    kept_plans = tx.keeps_rule("only a breeder changes a plan, before the harvest", plan_is_open)
    proved require kept_plans

    for_students = plans.all_changes(
      before.plans,
      (_, was, now) => rules.credits_only_students(was, now, tx.members),
    )
    kept_credits = tx.keeps_rule("a variety is credited only to a student", for_students)
    proved require kept_credits

    are_free =
      plans.all_changes(before.plans, (_, was, now) => rules.gives_only_free_names(was, now))
    kept_apart = tx.keeps_rule("no variety or standard is given a name that another has", are_free)
    proved require kept_apart

    // A proof can't tell that a change begins with no new roles, so this is proved of
    // people.give_role instead, and main.stet claims that nothing else gives one.
    no_stake = tx.members.new_roles().all(given => {
      not questions.judges(given.role) or not questions.has_open_variety(after, given.id)
    })

    tx.guard_rule(
      "nobody with a variety in an open trial is made an assistant or a breeder",
      no_stake,
    )

    // An earlier release could make a breeder of such a person. This goes by the plan as it was, so
    // they can't take their own name off it either.
    not_own_trial = trials.all_changes(
      before.trials,
      (id, _, _) => not questions.competes_in(before, id, tx.user_id),
    )
    not_own_plan = plans.all_changes(
      before.plans,
      (id, _, _) => not questions.competes_in(before, id, tx.user_id),
    )
    not_own_plots = records.all_changes(
      before.records,
      (key, _, _) => not (is_breeder and questions.competes_in(before, key.0, tx.user_id)),
    )
    stays_out = not_own_trial and not_own_plan and not_own_plots
    kept_out = tx.keeps_rule("no breeder changes an open trial that has their variety", stays_out)
    proved require kept_out

    in_harvest = records.all_changes(
      before.records,
      (key, _, _) => questions.is_being_harvested(before, key.0, key.1, key.2),
    )
    kept_harvest =
      tx.keeps_rule("entries are made only for real plots, during the harvest", in_harvest)
    proved require kept_harvest

    // This goes by the data as it was, so a loss can be approved along with its plot's later entry.
    not_lost = records.all_changes(
      before.records,
      (key, _, _) => not questions.was_lost_earlier(before, key.0, key.1, key.2),
    )
    kept_losses = tx.keeps_rule("a plot takes nothing in the pickings after its loss", not_lost)
    proved require kept_losses

    is_logged = records.all_changes(
      before.records,
      (_, was, now) => rules.adds_one_entry(was, now, tx.user_id, tx.now),
    )
    kept_log = tx.keeps_rule("every entry is kept, with who made it and when", is_logged)
    proved require kept_log

    is_bounded = records.all_changes(
      before.records,
      (_, was, _) => is_breeder or not record.needs_decision(was),
    )
    kept_bound = tx.keeps_rule("after 20 entries in a row, a plot waits for a breeder", is_bounded)
    proved require kept_bound

    by_assistant = records.all_changes(
      before.records,
      (_, was, now) => tx.role == Role.assistant.rank() or not rules.enters_weight(was, now),
    )
    kept_weighing = tx.keeps_rule("only an assistant enters a weight", by_assistant)
    proved require kept_weighing

    // An earlier release could make an assistant of such a person. They're refused for every plot
    // of the trial, since a refusal for their own plots alone would show them which those are.
    is_impartial = records.all_changes(before.records, (key, was, now) => {
      not (rules.enters_weight(was, now) and questions.has_variety(plans.get(key.0), tx.user_id))
    })

    tx.guard_rule(
      "nobody weighs in a trial that has their variety",
      is_impartial,
      message: "You have a variety in this trial, so another assistant has to enter its plots.",
    )

    by_breeder = records.all_changes(
      before.records,
      (_, was, now) => is_breeder or not rules.decides(was, now),
    )
    kept_deciding = tx.keeps_rule("only a breeder approves, sends back or reopens", by_breeder)
    proved require kept_deciding

    is_second_look = records.all_changes(
      before.records,
      (_, was, now) => rules.approves_only_anothers_weight(was, now),
    )
    kept_second_look =
      tx.keeps_rule("an approved weight was entered by someone else", is_second_look)
    proved require kept_second_look
  }

  // These are true of all the rows. A proof starts from any rows at all, so it shows that no change
  // makes one false where it was true. A start tests every row, since `before` is then empty.
  fn invariants(before: State, after: State, edit checks: saved_state.Checks) {
    State { trials, plans, .. } = after

    in_step = trials.all_changes(
      before.trials,
      (id, _, _) => rules.still_matches(before, after, id),
    ) and plans.all_changes(before.plans, (id, _, _) => rules.still_matches(before, after, id))
    kept_plots = checks.keeps_rule("a trial lists exactly the plots of its layout", in_step)
    proved require kept_plots

    in_limits =
      plans.all_changes(before.plans, (_, was, now) => rules.fits(now) or not rules.fits(was))
    kept_limits = checks.keeps_rule("a layout has up to 30 rows of up to 60 plots", in_limits)
    proved require kept_limits

    are_entered = plans.all_changes(
      before.plans,
      (_, was, now) => questions.knows_its_seeds(now) or not questions.knows_its_seeds(was),
    )
    kept_seeds =
      checks.keeps_rule("each plot has the standard, or one of the trial's varieties", are_entered)
    proved require kept_seeds
  }
}
