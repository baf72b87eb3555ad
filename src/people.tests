import test_tabs { becomes_true, wait }
import server/scenarios { TestClient, anonymous, checkpoint }
import ./account
import ./helpers { Harvest, change_role, id_of, invited, joined, mailed_code, planted_trial, role_of, signed_in }
import ./main { play }
import ./people
import ./reset
import ./results
import ./roles { Role }
import ./stages
import ./varieties

test "a breeder invites another, demotes them, and disables them" with scenarios, test_tabs {
  play(() => {
    (office, since) = (signed_in("breeder").open_tab("/"), checkpoint())
    office.click("People")
    office.click("Invite someone")
    office.type("Their name", "ann")
    office.type("Their email", "ann@example.com")
    office.type("Their role", "Breeder")
    office.click("Invite")
    anonymous().send(Server.reset.set_password(mailed_code("ann", since), "a-password"))

    ann = signed_in("ann")
    expect ann.send(Server.people.list()).size == 2
    office.click("Change ann@example.com")
    office.click("Make student")
    expect ann.send(Server.people.list()) fails e and e.kind is :forbidden
    office.click("Change ann@example.com")
    office.click("Disable")
    expect ann.send(Server.people.list()) fails e and e.kind is :signed_out
  })
}

test "nobody else can invite someone, give a role or disable an account" with scenarios {
  play(() => {
    ((ann, ann_id), (_, bo_id)) =
      (invited("ann", each(:waiting, :student, :assistant)), invited("bo"))
    inviting = Server.people.invite("cy", "cy@example.com", :student)
    expect ann.send(inviting) fails e and e.kind is :forbidden
    expect ann.send(
      Server.people.set_role(ann_id, Seen.of(ann.send(Server.account.me()).role), :breeder)
    ) fails e and e.kind is :forbidden
    expect ann.send(Server.people.set_disabled(bo_id, true)) fails e and e.kind is :forbidden
  })
}

test "a breeder can disable another, even the first, but not themselves" with scenarios {
  play(() => {
    ((ann, ann_id), first) = (invited("ann", :breeder), signed_in("breeder"))
    ann.send(Server.people.set_disabled(id_of(ann, "breeder"), true))
    expect first.send(Server.people.list()) fails e and e.kind is :signed_out
    expect ann.send(Server.people.set_disabled(ann_id, true)) fails e and e.kind is :forbidden
  })
}

test "a newcomer's page opens up once the breeder lets them in" with scenarios, test_tabs {
  play(() => {
    newcomer = joined("ann").open_tab("/")
    office = signed_in("breeder").open_tab("/")
    office.click("1 person is waiting for a role")
    office.click("Let ann in as student")
    expect becomes_true(15s, () => newcomer.is_visible("No trials yet"))
  })
}

test "the breeder is warned before making a student an assistant" with scenarios, test_tabs {
  play(() => {
    ((ann, _), office) = (invited("ann"), signed_in("breeder").open_tab("/people"))
    office.click("Change ann@example.com")
    office.click("Make assistant")
    expect office.screen().contains("wouldn't be blind")
    expect ann.send(Server.account.me()).role is :student
    office.click("Change role")
    expect ann.send(Server.account.me()).role is :assistant
  })
}

test "a late press doesn't let in as an assistant someone who has just been made a student"
    with scenarios, test_tabs {
  play(() => {
    (breeder, (bo, _), (_, cy_id)) =
      (signed_in("breeder"), invited("Bo", :breeder), invited("Cy", :waiting))
    office = breeder.open_tab("/people")
    office.set_network(:late_request(10s))
    office.click("Let Cy in as assistant")
    change_role(bo, cy_id, :student)
    wait(40s)
    expect role_of(breeder, cy_id) == :student and office.screen().contains("changed since")
  })
}

test "a role is changed only from the one that the breeder was shown" with scenarios, test_tabs {
  (shown, meanwhile, pressed) = (
    each(Role.waiting, :student, :assistant, :breeder),
    each(Role.waiting, :student, :assistant, :breeder),
    each(Role.student, :assistant, :breeder),
  )
  if pressed == shown { return }
  play(() => {
    (breeder, (bo, _), (_, cy_id)) =
      (signed_in("breeder"), invited("Bo", :breeder), invited("Cy", shown))
    office = breeder.open_tab("/people")
    office.click("Change cy@example.com")
    office.set_network(:late_request(3s), optional: true)  // The page may refuse it unsent.
    office.click("Make {pressed.name}")
    change_role(bo, cy_id, meanwhile)

    // If there's a warning, the other change reaches the screen while that's open.
    wait(20s)
    if office.is_visible("Change role") { office.click("Change role") }
    wait(20s)
    expect role_of(breeder, cy_id) == if meanwhile == shown { pressed } else { meanwhile }
  })
}

// Ivy is invited as a student, and credited with Ruby before she has accepted.
fn credit_ivy(breeder: TestClient) -> (Text, Text) {
  breeder.send(Server.people.invite("Ivy", "ivy@example.com", :student))
  ivy_id = id_of(breeder, "Ivy")
  (planted_trial(breeder, ["SRS"], rubys_student: ivy_id), ivy_id)
}

test "a second invitation can't make an assistant of someone with a variety" with scenarios {
  play(() => {
    breeder = signed_in("breeder")
    (id, ivy_id) = credit_ivy(breeder)
    if each(false, true) { breeder.send(Server.stages.start_harvest(id)) }
    for address in ["ivy@example.com", "IVY@example.com"] {
      expect breeder.send(Server.people.invite("Ivy", address, :assistant)) fails e
        and e.message == "Ivy has a variety in Spring, so can't be an assistant until that closes."
    }

    expect role_of(breeder, ivy_id) == :student
    breeder.send(Server.people.invite("Ivy", "ivy@example.com", :student))
  })
}

test "nor can withdrawing their invitation, which would free their address" with scenarios {
  play(() => {
    breeder = signed_in("breeder")
    (_, ivy_id) = credit_ivy(breeder)
    expect breeder.send(Server.people.withdraw(ivy_id)) fails e
      and e.message
        == "Ivy has a variety in Spring, so can't be removed until that closes. Disable them instead."
    breeder.send(Server.people.set_disabled(ivy_id, true))
    expect breeder.send(Server.people.invite("Ivy", "ivy@example.com", :assistant)) fails _
    expect role_of(breeder, ivy_id) == :student
  })
}

test "once their trial has closed, they can be made an assistant or removed" with scenarios {
  play(() => {
    breeder = signed_in("breeder")
    (id, ivy_id) = credit_ivy(breeder)
    breeder.send(Server.stages.start_harvest(id))
    Harvest { id, breeder, ada: anonymous(), sam: anonymous() }.lose([101, 102, 103])
    breeder.send(Server.stages.close(id))
    breeder.send(
      each(
        Server.people.invite("Ivy", "ivy@example.com", :assistant),
        Server.people.set_role(ivy_id, Seen.of(Role.student), :assistant),
      )
    )
    expect role_of(breeder, ivy_id) == :assistant
    breeder.send(Server.people.withdraw(ivy_id))
    expect role_of(breeder, ivy_id) is none
  })
}

test "a closed trial still names a student whose invitation has been withdrawn" with scenarios {
  play(() => {
    breeder = signed_in("breeder")
    (id, ivy_id) = credit_ivy(breeder)
    breeder.send(Server.stages.start_harvest(id))
    Harvest { id, breeder, ada: anonymous(), sam: anonymous() }.lose([101, 102, 103])
    breeder.send(Server.stages.close(id))
    final = breeder.send(Server.results.of_trial(id))
    breeder.send(Server.people.withdraw(ivy_id))
    expect breeder.send(Server.varieties.list(id)).varieties[0].student == "Ivy"
    expect breeder.send(Server.results.of_trial(id)) == final
  })
}

test "someone invited can't shed their variety by joining afresh at that address" with scenarios {
  play(() => {
    (breeder, at_first) = (signed_in("breeder"), checkpoint())
    (_, ivy_id) = credit_ivy(breeder)
    _ = mailed_code("Ivy", at_first)  // Her invitation arrives first.
    since = checkpoint()
    _ = anonymous().post_call(Server.account.join("Ivy", "ivy@example.com", "a-password", none))
    joining = Server.account.join("Ivy", "ivy@example.com", "a-password", mailed_code("Ivy", since))
    expect anonymous().send(joining) fails e and e.code == "invited"
    expect id_of(breeder, "Ivy") == ivy_id and role_of(breeder, ivy_id) == :student
  })
}
