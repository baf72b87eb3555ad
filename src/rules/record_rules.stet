// The rules for what's entered and decided about a plot.
import server/saved_state { Tx }
import ../model/record { Record }
import ../roles { Role }
import ../state { State }
import ./questions { enters_weight, is_being_harvested, is_breeder, was_lost_earlier }

pub fn only_plots_in_harvest_change(before: State, after: State, edit tx: Tx) {
  holds = after.records.all_changes(
    before.records,
    (key, _, _) => is_being_harvested(before, key.0, key.1, key.2),
  )
  kept = tx.keeps_rule("entries are made only for real plots, during the harvest", holds)
  proved require kept
}

// This goes by the data as it was, so a loss can be approved along with its plot's later entry.
pub fn nothing_follows_a_loss(before: State, after: State, edit tx: Tx) {
  holds = after.records.all_changes(
    before.records,
    (key, _, _) => not was_lost_earlier(before, key.0, key.1, key.2),
  )
  kept = tx.keeps_rule("a plot takes nothing in the pickings after its loss", holds)
  proved require kept
}

pub fn every_entry_is_kept(before: State, after: State, edit tx: Tx) {
  holds = after.records.all_changes(
    before.records,
    (_, was, now) => adds_one_entry(was, now, tx.user_id, tx.now),
  )
  kept = tx.keeps_rule("every entry is kept, with who made it and when", holds)
  proved require kept
}

pub fn adds_one_entry(was: Record?, now: Record?, user_id: Str, time: Moment) -> Bool {
  changed = now else return false
  keeps_history = match was {
    some(previous) => changed.earlier == previous.earlier + [previous.latest]
    none => changed.earlier.is_empty()
  }

  keeps_history and changed.latest.author_id == user_id and changed.latest.at == time
}

pub fn entries_in_a_row_are_limited(before: State, after: State, edit tx: Tx) {
  holds = after.records.all_changes(
    before.records,
    (_, was, _) => is_breeder(tx) or not record.needs_decision(was),
  )
  kept = tx.keeps_rule("after 20 entries in a row, a plot waits for a breeder", holds)
  proved require kept
}

pub fn only_an_assistant_weighs(before: State, after: State, edit tx: Tx) {
  holds = after.records.all_changes(
    before.records,
    (_, was, now) => tx.role == Role.assistant.rank() or not enters_weight(was, now),
  )
  kept = tx.keeps_rule("only an assistant enters a weight", holds)
  proved require kept
}

pub fn only_a_breeder_decides(before: State, after: State, edit tx: Tx) {
  holds = after.records.all_changes(
    before.records,
    (_, was, now) => is_breeder(tx) or not decides(was, now),
  )
  kept = tx.keeps_rule("only a breeder approves, sends back or reopens", holds)
  proved require kept
}

fn decides(was: Record?, now: Record?) -> Bool {
  was?.latest.status == :approved or now?.latest.status != :submitted
}

pub fn nobody_approves_their_own_weight(before: State, after: State, edit tx: Tx) {
  holds = after.records.all_changes(
    before.records,
    (_, was, now) => approves_only_anothers_weight(was, now),
  )
  kept = tx.keeps_rule("an approved weight was entered by someone else", holds)
  proved require kept
}

fn approves_only_anothers_weight(was: Record?, now: Record?) -> Bool {
  approval = now?.latest else return true
  if approval.status is not :approved or approval.reading is :lost(_) { return true }
  entry = was?.latest else return false
  entry.status is :submitted
    and entry.reading == approval.reading
    and entry.author_id != approval.author_id
}
