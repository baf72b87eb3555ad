import test_tabs { becomes_true, wait }
import server/scenarios { anonymous, checkpoint }
import ./account
import ./helpers {
  change_role, id_of, invited, joined, mailed_code, role_of, settled_five_plots, signed_in,
}
import ./main { play }
import ./people
import ./reset
import ./roles { Role }
import ./stages

test "a breeder invites another, demotes them, and disables them" with scenarios, test_tabs {
  play(() => {
    (office, since) = (signed_in("breeder").open_tab("/"), checkpoint())
    office.click("People")
    office.click("Invite someone")
    office.type("Their name", "ann")
    office.type("Their email", "ann@example.com")
    office.type("Their role", "Breeder")
    office.click("Invite")
    anonymous().send(Server.reset.set_password(mailed_code("ann", since), "a-password"))

    ann = signed_in("ann")
    expect ann.send(Server.people.list()).size == 2
    office.click("Change ann@example.com")
    office.click("Make student")
    expect ann.send(Server.people.list()) fails e and e.kind is :forbidden
    office.click("Change ann@example.com")
    office.click("Disable")
    expect ann.send(Server.people.list()) fails e and e.kind is :signed_out
  })
}

test "nobody but a breeder can invite someone, give a role or disable an account" with scenarios {
  play(() => {
    ((ann, ann_id), (_, bo_id)) =
      (invited("ann", each(:waiting, :student, :assistant)), invited("bo"))
    inviting = Server.people.invite("cy", "cy@example.com", :student)
    expect ann.send(inviting) fails e and e.kind is :forbidden
    expect ann.send(
      Server.people.set_role(ann_id, Seen.of(ann.send(Server.account.me()).role), :breeder)
    ) fails e and e.kind is :forbidden
    expect ann.send(Server.people.set_disabled(bo_id, true)) fails e and e.kind is :forbidden
  })
}

test "a breeder can disable another, even the first, but not themselves" with scenarios {
  play(() => {
    ((ann, ann_id), first) = (invited("ann", :breeder), signed_in("breeder"))
    ann.send(Server.people.set_disabled(id_of(ann, "breeder"), true))
    expect first.send(Server.people.list()) fails e and e.kind is :signed_out
    expect ann.send(Server.people.set_disabled(ann_id, true)) fails e and e.kind is :forbidden
  })
}

test "a variety stays credited to a student who is disabled, and follows their change of name"
    with scenarios {
  play(() => {
    harvest = settled_five_plots()
    (breeder, sam_id) = (copy harvest.breeder, id_of(harvest.breeder, "Sam"))
    breeder.send(Server.people.set_disabled(sam_id, true))
    expect harvest.results() fails e and e.kind is :signed_out
    leader = copy harvest.results(reader: breeder).ranking[0]
    expect (leader.rank, leader.name, leader.student) == (1, "Ruby", "Sam")

    breeder.send(Server.people.set_disabled(sam_id, false))
    breeder.send(Server.stages.close(harvest.id))
    sam = signed_in("Sam")
    _ = sam.send(Server.account.rename(calls.Edit.of("Sam", "Samira")))
    winner = copy harvest.results(reader: sam).ranking[0]
    expect (winner.name, winner.student, winner.middle) == ("Ruby", "Samira", 200)
  })
}

test "a newcomer's page opens up once the breeder lets them in" with scenarios, test_tabs {
  play(() => {
    newcomer = joined("ann").open_tab("/")
    office = signed_in("breeder").open_tab("/")
    office.click("1 person is waiting for a role")
    office.click("Let ann in as student")
    expect becomes_true(15s, () => newcomer.is_visible("No trials yet"))
  })
}

test "the breeder is warned before making a student an assistant" with scenarios, test_tabs {
  play(() => {
    ((ann, _), office) = (invited("ann"), signed_in("breeder").open_tab("/people"))
    office.click("Change ann@example.com")
    office.click("Make assistant")
    expect office.screen().contains("wouldn't be blind")
    expect ann.send(Server.account.me()).role is :student
    office.click("Change role")
    expect ann.send(Server.account.me()).role is :assistant
  })
}

test "the breeder is warned before making an assistant a student, and can cancel"
    with scenarios, test_tabs {
  play(() => {
    ((ada, _), office) = (invited("Ada", :assistant), signed_in("breeder").open_tab("/people"))
    office.click("Change ada@example.com")
    office.click("Make student")
    expect office.is_visible("Make Ada a student?")
    expect office.is_visible("They'll see what grows where, even in trials that they're weighing.")
    office.click("Cancel")
    expect ada.send(Server.account.me()).role is :assistant
  })
}

test "a late press doesn't let in as an assistant someone who has just been made a student"
    with scenarios, test_tabs {
  play(() => {
    (breeder, (bo, _), (_, cy_id)) =
      (signed_in("breeder"), invited("Bo", :breeder), invited("Cy", :waiting))
    office = breeder.open_tab("/people")
    office.set_network(:late_request(10s))
    office.click("Let Cy in as assistant")
    change_role(bo, cy_id, :student)
    wait(40s)
    expect role_of(breeder, cy_id) == :student and office.screen().contains("changed since")
  })
}

test "a role is changed only from the one that the breeder was shown" with scenarios, test_tabs {
  (shown, meanwhile, pressed) = (
    each(Role.waiting, :student, :assistant, :breeder),
    each(Role.waiting, :student, :assistant, :breeder),
    each(Role.student, :assistant, :breeder),
  )
  if pressed == shown { return }
  play(() => {
    (breeder, (bo, _), (_, cy_id)) =
      (signed_in("breeder"), invited("Bo", :breeder), invited("Cy", shown))
    office = breeder.open_tab("/people")
    office.click("Change cy@example.com")
    office.set_network(:late_request(3s), optional: true)  // The page may refuse it unsent.
    office.click("Make {pressed.name}")
    change_role(bo, cy_id, meanwhile)

    // If there's a warning, the other change reaches the screen while that's open.
    wait(20s)
    if office.is_visible("Change role") { office.click("Change role") }
    wait(20s)
    expect role_of(breeder, cy_id) == if meanwhile == shown { pressed } else { meanwhile }
  })
}
