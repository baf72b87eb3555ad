// What a breeder does to other people's accounts. Only breeders are `Staff`. They can demote or
// disable each other, but nobody can change their own account, so a breeder is always left.
//
// Nothing here sets a password or an address, since whoever can do that can sign in as anyone, and
// read what's private to them. People choose their own passwords, by a link that's mailed to them.
import calls { Seen }
import fields
import server/backend { After, Staff, Tx, User }
import server/members
import server/password_reset
import ./access
import ./account
import ./account { UserName }
import ./account_mail
import ./roles
import ./roles { Role }
import ./rules/questions
import ./state { database, State }

// If the role went to whoever joined first, a stranger could take over a new server. If no breeder
// can sign in, a new ADMIN_EMAIL adds another, who can then disable the old ones.
pub fn add_first_breeder() {
  members.add_admin_from_env_with(
    "ADMIN_EMAIL",
    "ADMIN_PASSWORD",
    database,
    Role.breeder.rank(),
    (draft, breeder) => { draft.state.names.insert(breeder.id, "Breeder") },
  )
}

pub data Person {
  key id: Text,
  name: Text,
  email: Text,
  role: Role,
  is_invited: Bool,
  is_disabled: Bool,
  may_change: Bool,
}

pub Person is fields.Fields

export query list(staff: Staff) -> List<Person> {
  database.members().list().items.map(member => Person {
    id: member.id,
    name: account.name_of(database.state(), member.id),
    email: member.name,
    role: roles.with_rank(member.role),
    is_invited: member.invited,
    is_disabled: member.disabled,
    may_change: member.id != staff.id,
  })
}

// Adds a member, and mails them a link. Until they've used it, inviting them again sends a new one.
// Checking the mail settings needs a port, which a transaction can't use. So this returns `After`,
// and Invitation's `save` is the transaction.
export mutation invite(_: Staff, name: UserName, email: Text, role: Role) -> After<Invitation, ()> {
  account_mail.check_can_send()
  After(Invitation { name, email, role })
}

data Invitation { name: UserName, email: Text, role: Role }

Invitation is backend.Change {
  fn save(self, staff: Staff, edit db: State, edit tx: Tx) {
    member = password_reset.invite(edit tx, @email, members.as_staff(staff), database)
    give_role(staff, db, edit tx, member.id, @role)
    db.names.put(member.id, @name)
  }
}

// Removes someone who hasn't accepted, which ends their link and frees their address. Their name
// stays, since a closed trial may credit them.
export mutation withdraw(staff: Staff, edit db: State, edit tx: Tx, id: Text) {
  claim if succeeds { not questions.has_open_variety(db, id) }

  // They could otherwise be invited afresh as an assistant, under an id that has no variety.
  check_has_no_variety(db, staff, id, "be removed until that closes. Disable them instead.")
  members.withdraw_invitation(edit tx, id, members.as_staff(staff), database)
}

// The page warns of a change that would spoil the blind, going by the role that it showed.
export mutation set_role(
  staff: Staff,
  edit db: State,
  edit tx: Tx,
  id: Text,
  seen: Seen<Role>,
  role: Role,
) {
  member = tx.members.get(id) else fail calls.not_found("That account has been removed.")
  seen.check_unchanged(roles.with_rank(member.role))
  give_role(staff, db, edit tx, id, role)
}

// Nobody should weigh their own variety, or decide about its plots.
fn give_role(staff: Staff, db: State, edit tx: Tx, id: Str, role: Role) {
  claim before members.set_role(_, given_id, rank, _, _) {
    not questions.judges(rank) or not questions.has_open_variety(db, given_id)
  }

  match role {
    :assistant => check_has_no_variety(db, staff, id, "be an assistant until that closes.")
    :breeder => check_has_no_variety(db, staff, id, "be a breeder until that closes.")
    :waiting | :student => {}
  }

  members.set_role(edit tx, id, role.rank(), members.as_staff(staff), database)
}

// `refused` ends the message, by saying what they can't do.
fn check_has_no_variety(db: State, staff: Staff, person_id: Str, refused: Str) {
  claim if succeeds { not questions.has_open_variety(db, person_id) }

  breeder = User.of_staff(staff)
  access.permit(breeder, :manage)
  listed = access.trials(db, breeder)
  for done, (trial_id, trial) in listed {
    invariant every entry in listed[..done] {
      entry.1.stage is :closed or not questions.has_variety(db.plans.row(entry.0), person_id)
    }

    if trial.stage is :closed { continue }
    if access.plan(db, breeder, trial_id).credits(person_id) {
      name = account.name_of(db, person_id)
      fail calls.invalid("{name} has a variety in {trial.details.name}, so can't {refused}")
    }
  }
}

// For someone who has left. They're signed out and can't sign in, and their rows stay.
export mutation set_disabled(
  staff: Staff,
  edit _db: State,
  edit tx: Tx,
  id: Text,
  is_disabled: Bool,
) {
  if is_disabled {
    members.disable(edit tx, id, members.as_staff(staff), database)
  } else {
    members.enable(edit tx, id, members.as_staff(staff), database)
  }
}
