// Who may see and do what. Queries and mutations get their rows from these functions, and don't
// test the user themselves.
import calls
import server/backend { User }
import ./model/trial { Trial }
import ./roles
import ./roles { Role }
import ./state { State }

pub type Action = see_trials | manage

// Returns why a role may not do something, or none if it may. The first row that matches wins.
table refusal(role: Role, action: Action) -> Str? {
  :waiting | _           => "The breeder hasn't given you a role yet."
  _        | :see_trials => none
  :breeder | :manage     => none
  _        | :manage     => "Only the breeder can do that."
}

// The page asks this, so that it offers only what the server would allow.
pub fn allows(user: User, action: Action) -> Bool {
  refusal(roles.with_rank(user.role), action) is none
}

pub fn permit(user: User, action: Action) {
  if refusal(roles.with_rank(user.role), action) is some(reason) { fail calls.forbidden(reason) }
}

// Every trial and its id, newest first. Someone who has no role gets none.
pub fn trials(db: State, user: User) -> List<(Text, Trial)> {
  if allows(user, :see_trials) { db.trials.all().reversed().to_list() } else { [] }
}
