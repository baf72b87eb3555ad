// Proves that replies don't depend on what their caller may not know. Nothing calls this code. Each
// proof makes a request, swaps the secret for any other, and makes it again. Add one for each new
// query, and for each new mutation that an assistant may call.
import calls { Seen }
import server/backend { Tx, User }
import ./access
import ./account
import ./layout
import ./model/plan { Plan }
import ./model/record { Entry, Note, Reading }
import ./model/trial { Trial }
import ./results
import ./roles { Role }
import ./sheet
import ./spreadsheet
import ./state { State }
import ./trials
import ./varieties
import ./versions { Version }
import ./weighing

// Assistants mustn't learn a plan, and students mustn't learn an entry that isn't approved.
pub type Swap =
  | plan(trial_id: Text, other: Plan)
  | entry(trial_id: Text, picking: Int, number: Int, other: Entry)

// Returns the data with the swap made, or none if the user is allowed to tell the difference. This
// doesn't ask access.stet, or a mistake there would change the rule along with the code.
fn swapped(db: State, user: User, swap: Swap) -> State? {
  if user.role == Role.breeder.rank() { return none }
  (is_student, is_assistant) =
    (user.role == Role.student.rank(), user.role == Role.assistant.rank())
  var changed = copy db
  match swap {
    :plan(trial_id, other) => {
      if is_student or (is_assistant and db.trials.get(trial_id)?.stage == :closed) { return none }
      changed.save_plan(trial_id, other)
    }
    :entry(trial_id, picking, number, other) => {
      // A student is told how many entries are waiting, so the status stays as it was.
      status = try db.records.get((trial_id, picking, number))?.latest.status
      if is_assistant or status is :approved or other.status != status { return none }
      changed.add_entry(trial_id, picking, number, other)
    }
  }

  changed
}

// A refusal could give the secret away too, so it's compared like any other reply.
type Reply<T, E> = sent(T) | refused(E)

fn reply<T, E>(request: fn() -> T fails E) -> Reply<T, E> {
  :sent(request() catch refusal { return :refused(refusal) })
}

inline fn reads_the_same<T, E>(
  db: State,
  user: User,
  swap: Swap,
  ask: fn(State) -> T fails E,
) -> ProofOnly<Bool> fails nothing {
  other = swapped(db, user, swap) else return proof_only(true)
  (before, after) = (reply(() => ask(db)), reply(() => ask(other)))
  proof_only(identical(before, after))
}

// ## Every query that takes the saved data

pub fn own_account(db: State, user: User, swap: Swap) -> ProofOnly<Bool> {
  claim result

  reads_the_same(db, user, swap, it => account.me(user, it))
}

pub fn trial_list(db: State, user: User, swap: Swap) -> ProofOnly<Bool> {
  claim result

  if swapped(db, user, swap) is some(other) {
    proof trials_agree(db, other, access.trials(db, user))
  }

  reads_the_same(db, user, swap, it => trials.list(user, it))
}

pub fn one_trial(db: State, user: User, swap: Swap, id: Text) -> ProofOnly<Bool> {
  claim result

  if swapped(db, user, swap) is some(other) and db.trials.get(id) is some(saved) {
    proof trial_agrees(db, other, id, saved)
  }

  reads_the_same(db, user, swap, it => trials.one(user, it, id))
}

pub fn field_sheet(db: State, user: User, swap: Swap, id: Text, picking: Int?) -> ProofOnly<Bool> {
  claim result

  reads_the_same(db, user, swap, it => sheet.plots(user, it, id, picking: picking))
}

pub fn unsettled_plots(db: State, user: User, swap: Swap, id: Text) -> ProofOnly<Bool> {
  claim result

  reads_the_same(db, user, swap, it => sheet.unsettled(user, it, id))
}

pub fn plot_history(
  db: State,
  user: User,
  swap: Swap,
  id: Text,
  picking: Int,
  number: Int,
) -> ProofOnly<Bool> {
  claim result

  reads_the_same(db, user, swap, it => sheet.history(user, it, id, picking, number))
}

pub fn variety_list(db: State, user: User, swap: Swap, id: Text) -> ProofOnly<Bool> {
  claim result

  reads_the_same(db, user, swap, it => varieties.list(user, it, id))
}

pub fn layout_rows(db: State, user: User, swap: Swap, id: Text) -> ProofOnly<Bool> {
  claim result

  reads_the_same(db, user, swap, it => layout.rows(user, it, id))
}

pub fn trial_results(db: State, user: User, swap: Swap, id: Text, up_to: Int?) -> ProofOnly<Bool> {
  claim result

  if swapped(db, user, swap) is some(other) {
    proof outcomes_agree(db, other, id)
  }

  reads_the_same(db, user, swap, it => results.of_trial(user, it, id, up_to: up_to))
}

pub fn plots_csv(db: State, user: User, swap: Swap, id: Text, up_to: Int?) -> ProofOnly<Bool> {
  claim result

  if swapped(db, user, swap) is some(other) {
    proof outcomes_agree(db, other, id)
  }

  reads_the_same(db, user, swap, it => spreadsheet.plots_csv(user, it, id, up_to: up_to))
}

// ## What an assistant enters

// The reply is the same, and another plan would leave the same records too.
pub fn entering(
  edit db: State,
  user: User,
  edit tx: Tx,
  swap: Swap,
  id: Text,
  seen: Seen<Version>,
  reading: Reading,
  note: Note,
) -> ProofOnly<Bool> fails nothing {
  claim result

  var other = swapped(db, user, swap) else return proof_only(true)
  before = reply(() => enter(user, edit db, edit tx, id, seen, reading, note))

  // allow(lost-edit): the copy is only compared.
  after = reply(() => enter(user, edit other, edit tx, id, seen, reading, note))
  proof_only(
    identical(before, after)
      and (swap is :entry(_, _, _, _) or identical(db.records, other.records))
  )
}

fn enter(
  user: User,
  edit db: State,
  edit tx: Tx,
  id: Text,
  seen: Seen<Version>,
  reading: Reading,
  note: Note,
) {
  match reading {
    :weighed(grams) => weighing.weigh(user, edit db, edit tx, id, seen, grams, note)
    :lost(loss) => weighing.report_lost(user, edit db, edit tx, id, seen, loss, note)
  }
}

// ## What's added up over the pickings

// A swap changes no status, and no entry that's approved.
spec fn has_same_approvals(db: State, other: State) -> Bool {
  every key: (Text, Int, Int) {
    (was, now) = (db.records.row(key), other.records.row(key))
    was?.latest.status == now?.latest.status
      and (was?.latest.status != :approved or identical(was, now))
  }
}

proof fn picking_agrees(db: State, other: State, id: Str, saved: Trial, picking: Int) {
  require has_same_approvals(db, other)
  claim trials.progress_of(db, id, saved, picking) == trials.progress_of(other, id, saved, picking)
}

proof fn trial_agrees(db: State, other: State, id: Str, saved: Trial) {
  require has_same_approvals(db, other)
  claim identical(trials.counted(db, id, saved), trials.counted(other, id, saved))

  prove every picking: Int {
    trials.progress_of(db, id, saved, picking) == trials.progress_of(other, id, saved, picking)
  } by {
    picking_agrees(db, other, id, saved, picking)
  }
}

proof fn trials_agree(db: State, other: State, listed: [(Text, Trial)]) {
  require has_same_approvals(db, other)
  claim identical(trials.each_counted(db, listed), trials.each_counted(other, listed))

  prove every one in listed {
    identical(trials.counted(db, one.0, one.1), trials.counted(other, one.0, one.1))
  } by {
    trial_agrees(db, other, one.0, one.1)
  }
}

proof fn outcomes_agree(db: State, other: State, id: Str) {
  require has_same_approvals(db, other)
  claim if db.trials.row(id) is some(saved) {
    results.latest_settled(db, id, saved) == results.latest_settled(other, id, saved)
  }

  claim if db.trials.row(id) is some(saved) {
    every up_to in 1..=Int(saved.pickings) {
      db.outcomes_up_to(id, up_to, saved.plots) == other.outcomes_up_to(id, up_to, saved.plots)
    }
  }
}
