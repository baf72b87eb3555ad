// Names can be shared and changed, so a breeder tells people apart by their email addresses.
import ../../src/people

// Draw this only for a breeder, since anyone else is refused the list. All of these on a screen
// share one request. It has a line and a look of its own, so that a name can't pass for it.
pub view Address(person_id: Text) {
  live everyone = Server.people.list()

  if @everyone?.first_where(it => it.id == person_id) is some(person) {
    <small class="muted address">{person.email}</small>
  }
}
