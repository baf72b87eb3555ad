// The tests that `State.rules` applies to each change. A row is none before it's added, and after
// it's removed.
import ./model/trial { Trial }
import ./state { State }

// A trial moves on one stage at a time, and only goes back while nothing has been entered.
pub fn is_next_stage(db: State, id: Str, was: Trial?, now: Trial?) -> Bool {
  match (was?.stage, now?.stage) {
    (none, some(:planning)) | (some(:planning), none | some(:planning) | some(:harvest)) => true
    (some(:harvest), some(:planning)) => db.records.count_under(id) == 0
    (some(:harvest), some(:harvest) | some(:closed)) => was?.plots == now?.plots
    else => false
  }
}
