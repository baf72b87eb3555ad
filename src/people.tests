import test_tabs { becomes_true }
import server/scenarios { TestClient, anonymous, checkpoint }
import ./account { joined, mailed_code, signed_in }
import ./main { play }
import ./people
import ./reset
import ./roles { Role }

// Returns someone whom the breeder has invited, and their account's id.
pub fn invited(name: Str, role: Role = :student) -> (TestClient, Text) {
  (breeder, since) = (signed_in("breeder"), checkpoint())
  breeder.send(Server.people.invite(name, "{name.lower_ascii()}@example.com", role))
  anonymous().send(Server.reset.set_password(mailed_code(name, since), "a-password"))
  (signed_in(name), id_of(breeder, name))
}

pub fn id_of(breeder: TestClient, name: Str) -> Text {
  email = "{name.lower_ascii()}@example.com"
  everyone = breeder.send(Server.people.list())
  copy (everyone.first_where(it => it.email == email) else panic("not listed")).id
}

test "a breeder invites another, demotes them, and disables them" with scenarios, test_tabs {
  play(() => {
    (office, since) = (signed_in("breeder").open_tab("/"), checkpoint())
    office.click("People")
    office.click("Invite someone")
    office.type("Their name", "ann")
    office.type("Their email", "ann@example.com")
    office.type("Their role", "Breeder")
    office.click("Invite")
    anonymous().send(Server.reset.set_password(mailed_code("ann", since), "a-password"))

    ann = signed_in("ann")
    expect ann.send(Server.people.list()).size == 2
    office.click("Change ann@example.com")
    office.click("Make student")
    expect ann.send(Server.people.list()) fails e and e.kind is :forbidden
    office.click("Change ann@example.com")
    office.click("Disable")
    expect ann.send(Server.people.list()) fails e and e.kind is :signed_out
  })
}

test "nobody else can invite someone, give a role or disable an account" with scenarios {
  play(() => {
    ((ann, ann_id), (_, bo_id)) =
      (invited("ann", each(:waiting, :student, :assistant)), invited("bo"))
    inviting = Server.people.invite("cy", "cy@example.com", :student)
    expect ann.send(inviting) fails e and e.kind is :forbidden
    expect ann.send(Server.people.set_role(ann_id, :breeder)) fails e and e.kind is :forbidden
    expect ann.send(Server.people.set_disabled(bo_id, true)) fails e and e.kind is :forbidden
  })
}

test "a breeder can disable another, even the first, but not themselves" with scenarios {
  play(() => {
    ((ann, ann_id), first) = (invited("ann", :breeder), signed_in("breeder"))
    ann.send(Server.people.set_disabled(id_of(ann, "breeder"), true))
    expect first.send(Server.people.list()) fails e and e.kind is :signed_out
    expect ann.send(Server.people.set_disabled(ann_id, true)) fails e and e.kind is :forbidden
  })
}

test "a newcomer's page opens up once the breeder lets them in" with scenarios, test_tabs {
  play(() => {
    newcomer = joined("ann").open_tab("/")
    office = signed_in("breeder").open_tab("/")
    office.click("1 person is waiting for a role")
    office.click("Let ann in as student")
    expect becomes_true(15s, () => newcomer.is_visible("No trials yet"))
  })
}

test "the breeder is warned before making a student an assistant" with scenarios, test_tabs {
  play(() => {
    ((ann, _), office) = (invited("ann"), signed_in("breeder").open_tab("/people"))
    office.click("Change ann@example.com")
    office.click("Make assistant")
    expect office.screen().contains("wouldn't be blind")
    expect ann.send(Server.account.me()).role is :student
    office.click("Change role")
    expect ann.send(Server.account.me()).role is :assistant
  })
}
