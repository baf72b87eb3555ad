// The breeder's list of accounts. For anyone else the query is refused, and they get the error
// page.
import calls { Seen }
import icons { Icon }
import extra/data_table
import widgets/dialog
import widgets/menus
import ../../src/people { Person }
import ../../src/roles { Role }
import ./frames { Field, Shell }
import ./words

const columns = [
  data_table.column("name", "Name"),
  data_table.column("email", "Email"),
  data_table.column("role", "Role"),
  data_table.actions_column("Change", width: 130),
]

view PeopleScreen() at "/people" in Shell {
  live everyone = await Server.people.list()
  live newcomers = @everyone.filter(it => it.role is :waiting and not it.is_disabled)
  live table = data_table.table(@everyone, it => it.id, columns, default_sort: "name")
  var is_inviting = false

  <title>"People"</title>
  <header>
    <hgroup>
      <h1>"People"</h1>
      <p>"Anyone can join, but sees nothing until you give them a role."</p>
    </hgroup>
    <button class="primary" on.click={@is_inviting = true}>
      <Icon name={icons.user_plus}/>"Invite someone"
    </button>
  </header>
  if not @newcomers.is_empty() {
    <div class="card stack">
      <h2>"Waiting for a role"</h2>
      <ul class="list">
        for person in @newcomers { <Newcomer person={person}/> }
      </ul>
    </div>
  }
  <data_table.Table table={@table} label="People">
    view cell(person, field) {
      match field {
        "role" => <RoleCell person={person}/>
        "actions" => if person.may_change { <PersonMenu person={person}/> }
        else => "{@table.cell_text(person, field)}"
      }
    }
  </data_table.Table>
  if @table.page_count > 1 { <data_table.Footer table={@table}/> }
  if @is_inviting { <InviteDialog on.close={@is_inviting = false}/> }
}

view Newcomer(person: Person) {
  live decision = calls.deciding_on(person.role)

  <li>
    <div>{person.name} <small>{person.email}</small></div>
    for role in [Role.student, Role.assistant] key role {
      <button
        aria-label="Let {person.name} in as {role.name}"
        on.click={await give_role(person, @decision.seen, role)}
      >
        {words.role(role)}
      </button>
    }
  </li>
}

view RoleCell(person: Person) {
  <span class="row">
    {words.role(person.role)}
    if person.is_invited { <span class="badge">"Invited"</span> }
    if person.is_disabled { <span class="badge danger">"Disabled"</span> }
  </span>
}

view PersonMenu(person: Person) {
  live decision = calls.deciding_on(person.role)

  <menus.Menu class="small" aria-label="Change {person.email}">
    view label() { "Change" <Icon name={icons.chevron_down}/> }
    for role in Role.all if role != person.role and role is not :waiting key role {
      <menus.MenuItem on.click={await give_role(person, @decision.seen, role)}>
        "Make {role.name}"
      </menus.MenuItem>
    }
    <menus.MenuItem on.click={await Server.people.set_disabled(person.id, not person.is_disabled)}>
      if person.is_disabled { "Enable" } else { "Disable" }
    </menus.MenuItem>
    if person.is_invited {
      <menus.MenuItem on.click={await Server.people.withdraw(person.id)}>
        "Withdraw invitation"
      </menus.MenuItem>
    }
  </menus.Menu>
}

table caution(from: Role, to: Role) -> Str? {
  _                    | :breeder   => "They'll see everything, and can change any account, including yours."
  :student or :breeder | :assistant => "They may remember what grows where, so their weighing wouldn't be blind."
  :assistant           | :student   => "They'll see what grows where, even in trials that they're weighing."
  _                    | _          => none
}

fn give_role(person: Person, seen: Seen<Role>, role: Role) {
  if caution(seen.value, role) is some(detail) {
    question = "Make {person.name} a {words.role(role).lower_ascii()}?"
    if not await dialog.confirm(question, detail: detail, accept: "Change role") { return }
  }

  await Server.people.set_role(person.id, seen, role)
}

view InviteDialog(on.close) {
  <dialog.Dialog aria-label="Invite someone" on.close={on.close()}>
    <form
      on.submit={
        await Server.people.invite(form)
        on.close()
      }
    >
      <h2>"Invite someone"</h2>
      <p class="muted">"They'll get an email with a link to choose their password."</p>
      <Field label="Their name" name="name" required autocomplete="off" autofocus/>
      <Field label="Their email" name="email" type="email" required autocomplete="off"/>
      <label>
        "Their role"
        <select name="role">
          for role in Role.all if role is not :waiting key role {
            <option value={role}>{words.role(role)}</option>
          }
        </select>
      </label>
      <footer>
        <button type="button" on.click={on.close()}>"Cancel"</button>
        <button class="primary">"Invite"</button>
      </footer>
    </form>
  </dialog.Dialog>
}
