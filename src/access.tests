import calls { Edit, Seen }
import server/access_test { Customer }
import server/request_search
import server/scenarios { TestClient, anonymous }
import server/two_worlds
import ./helpers {
  Harvest, as_first_numbered, as_now_numbered, change_role, harvest_of, id_of, invited, joined,
  planted_trial, signed_in,
}
import ./layout
import ./main { play }
import ./model/plan { Seed, Variety, VarietyDetails }
import ./model/shuffle { Design }
import ./people
import ./results
import ./sheet
import ./spreadsheet
import ./stages
import ./varieties

// Everyone works on the same trials, so this is about roles. It finds each export by itself, and
// fails if a role can use one that isn't on its list below.
test "each role is refused all but its own routes" with scenarios {
  set_time_limit(5m)
  access_test.run(play, set_up_users, [:shared("/*")])
}

// Each search takes a minute or two, so only eight of the 128 seeds are used.
type SearchSeed = u8 where it < 8

// Generated requests must be refused in words, and never get as far as breaking a rule.
test "no request breaks a rule or panics" (seed: SearchSeed) with scenarios {
  set_time_limit(20m)
  request_search.run(play, seed, set_up_users)
}

// Each test below plays a scene twice, changing only a secret, and fails if any route then sends an
// outsider something different.

test "nothing that an assistant reads or does tells them what grows where" with scenarios {
  set_time_limit(5m)
  is_about_place = each(true, false)
  two_worlds.run(play, worlds => {
    (breeder, (ada, _), newcomer) =
      (signed_in("breeder"), invited("Ada", :assistant), joined("new"))
    id = planted_trial(breeder, ["SRJSOS"])
    plant = Server.layout.replant(
      id,
      as_first_numbered(),
      103,
      Seen.of(Seed.variety(2)),
      if is_about_place { :standard } else { :variety(3) },
    )
    outsiders = [copy ada, newcomer, anonymous()]
    _ = worlds.secretly(owner: breeder, outsiders: outsiders, () => {
      breeder.send(Server.varieties.add(id, VarietyDetails { name: "Secret" }))
      breeder.post_call(plant)
    })

    breeder.send(Server.stages.start_harvest(id))
    harvest = Harvest { id, breeder: copy breeder, ada, sam: anonymous() }
    for (number, grams) in [(101, 900), (102, 950), (103, 3_000), (104, 1_000), (105, 990)] {
      harvest.settle(number, grams)
    }

    // Where 103 is a standard, it's now heavy for its variety.
    harvest.weigh(106, 1_000)
    _ = harvest.ada.post_call(Server.sheet.plots(id))
    _ = harvest.ada.post_call(Server.sheet.unsettled(id))
    for client in outsiders {
      _ = client.post_call(harvest.reporting_lost(106, :pests))
      _ = client.post_call(harvest.sending_back(103, :weigh_again))
      _ = client.post_call(harvest.marking_lost([103], :pests))
    }

    harvest.lose([104])
    second = harvest.next()
    second.settle(103, 2_000)
    for client in outsiders {
      for number in [102, 104] { _ = client.post_call(second.weighing(number, 500)) }
      for call in [second.opening(), second.removing()] { _ = client.post_call(call) }
      read_each_picking(client, id)
    }

    try_changing_layout(outsiders, id)
  })
}

// These have too many combinations of arguments for two_worlds to try them all.
fn read_each_picking(client: TestClient, id: Str) {
  for picking in 1..=2 {
    _ = client.post_call(Server.sheet.plots(id, picking: picking))
    _ = client.post_call(Server.results.of_trial(id, up_to: picking))
    _ = client.post_call(Server.spreadsheet.plots_csv(id, up_to: picking))
    for number in 101..=106 {
      _ = client.post_call(Server.sheet.history(id, picking, number))
    }
  }
}

// two_worlds can't make up these calls' arguments by itself.
fn try_changing_layout(clients: [TestClient], id: Str) {
  design = Design { repeats: 1, row_count: 1, spacing: 1 }
  for call in [
    Server.layout.reshuffle(id, Seen.of(List<List<Seed>>()), 1, design),
    Server.layout.remove_plot(id, as_first_numbered(), 103, Seen.of(Seed.variety(2))),
    Server.layout.remove_row(id, as_first_numbered(), 0, Seen.of(List<Seed>())),
  ] {
    for client in clients { expect client.send(call) fails _ }
  }
}

test "a student can't tell what weight is waiting for approval" with scenarios {
  set_time_limit(5m)
  picking = each(1, 2)
  two_worlds.run(play, worlds => {
    var harvest = harvest_of(["SRS"])
    if picking == 2 {
      harvest.settle_row([400, 700, 600])
      harvest = harvest.next()
    }

    for number in [101, 103] { harvest.settle(number, 1_000) }
    (light, heavy) = (harvest.weighing(102, 700), harvest.weighing(102, 1_900))
    _ = worlds.secretly_either(
      owner: harvest.ada,
      outsiders: [harvest.sam],
      () => harvest.ada.post_call(light),
      () => harvest.ada.post_call(heavy),
    )
    read_each_picking(harvest.sam, harvest.id)
    try_changing_layout([harvest.sam], harvest.id)
  })
}

test "only a breeder can tell what someone's email address is" with scenarios {
  set_time_limit(5m)
  two_worlds.run(play, worlds => {
    (breeder, (bo, _)) = (signed_in("breeder"), invited("bo"))
    _ = worlds.secretly_either(
      owner: breeder,
      outsiders: [bo, anonymous()],
      () => breeder.post_call(Server.people.invite("Ann", "ann@example.com", :student)),
      () => breeder.post_call(Server.people.invite("Ann", "amy@example.com", :student)),
    )
    try_changing_layout([bo, anonymous()], "none")
  })
}

// What a role may use is listed after `except`, so a route that's added later is refused too.
const not_for_newcomers = """
  /_calls/* except /_calls/account/* /_calls/reset/* /_calls/session /_calls/sign_out
  /_calls/trials/list
  """

const not_for_students = """
  {not_for_newcomers} /_calls/trials/one /_calls/varieties/list /_calls/layout/rows
  /_calls/results/of_trial /_calls/spreadsheet/plots_csv
  """

const not_for_assistants =
  "{not_for_newcomers} /_calls/trials/one /_calls/sheet/* /_calls/weighing/*"

// This is called for each of two groups of users, on one server.
fn set_up_users(name: Str) -> Customer {
  (breeder, newcomer, signed_out) = (signed_in("breeder"), joined(name), joined("old-{name}"))
  expect signed_out.post("/_calls/sign_out", "").status() == 204
  ((student, student_id), (assistant, _)) =
    (invited("student-{name}"), invited("aide-{name}", :assistant))
  (leaver, leaver_id) = invited("left-{name}", :breeder)
  breeder.send(Server.people.set_disabled(leaver_id, true))
  plan_a_trial(breeder, student_id)
  harvest_a_trial(breeder, assistant, student)
  close_a_trial(breeder, assistant, student)
  invite_guests(breeder, name)
  Customer {
    people: [breeder, copy assistant, copy student],
    refused: [
      (signed_out, "/_calls/account/me"),
      (leaver, "/_calls/people/* /_calls/trials/*"),
      (newcomer, not_for_newcomers),
      (student, not_for_students),
      (assistant, not_for_assistants),
    ],
  }
}

// The searches copy these requests, which they can't find by chance.
fn plan_a_trial(breeder: TestClient, student_id: Text) {
  id = planted_trial(breeder, [], rubys_student: student_id)
  (jade, onyx) = (VarietyDetails { name: "Jade" }, VarietyDetails { name: "Onyx" })
  _ = breeder.send(Server.varieties.change(id, 2, Edit.of(jade, VarietyDetails {
    name: "Jade",
    student_id,
  })))

  breeder.send(Server.varieties.remove(id, Seen.of(Variety { id: 3, details: onyx })))
  design = Design { repeats: 1, row_count: 1, spacing: 2 }
  breeder.send(Server.layout.reshuffle(id, Seen.of(List<List<Seed>>()), 1, design))
  numbering = as_now_numbered(breeder, id)
  breeder.send(Server.layout.add_plot(id, numbering, 0, :standard))
  breeder.send(Server.layout.replant(id, numbering, 105, Seen.of(Seed.standard), :variety(1)))
  breeder.send(Server.layout.add_row(id))
  breeder.send(Server.layout.remove_row(id, numbering, 1, Seen.of(List.filled(1, Seed.standard))))
  breeder.send(
    Server.layout.remove_plot(id, as_now_numbered(breeder, id), 105, Seen.of(Seed.variety(1)))
  )
  breeder.send(Server.stages.start_harvest(id))
  breeder.send(Server.stages.back_to_planning(id))
}

// Leaves a trial with one weight waiting for approval, and a second picking that has no entry.
fn harvest_a_trial(breeder: TestClient, assistant: TestClient, student: TestClient) {
  id = planted_trial(breeder, ["SRS"])
  breeder.send(Server.stages.start_harvest(id))
  harvest = Harvest { id, breeder, ada: assistant, sam: student }
  harvest.settle(101, 900)
  harvest.lose([103])
  assistant.send(harvest.weighing(102, 950))
  breeder.send(harvest.next().removing())
  breeder.send(harvest.opening())
}

// Takes a trial all the way to its close, with a report of a lost plot on the way.
fn close_a_trial(breeder: TestClient, assistant: TestClient, student: TestClient) {
  id = planted_trial(breeder, ["SRS"])
  breeder.send(Server.stages.start_harvest(id))
  harvest = Harvest { id, breeder, ada: assistant, sam: student }
  assistant.send(harvest.reporting_lost(102, :pests))
  breeder.send(harvest.sending_back(102, :look_again))
  assistant.send(harvest.reporting_lost(102, :disease))
  breeder.send(harvest.approving([102]))
  harvest.lose([101, 103])
  breeder.send(Server.stages.close(id))
}

// Leaves two people who haven't accepted their invitations, one of whom has a variety.
fn invite_guests(breeder: TestClient, name: Str) {
  for guest in ["guest-{name}", "spare-{name}", "gone-{name}"] {
    breeder.send(Server.people.invite(guest, "{guest}@example.com", :student))
  }

  // The role is changed back, so that a copy of a request isn't out of date.
  for role in [Role.assistant, :student, :breeder, :student] {
    change_role(breeder, id_of(breeder, "spare-{name}"), role)
  }

  breeder.send(Server.people.withdraw(id_of(breeder, "gone-{name}")))
  _ = planted_trial(breeder, [], rubys_student: id_of(breeder, "guest-{name}"))
}
