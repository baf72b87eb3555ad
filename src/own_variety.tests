// Nobody judges a trial that has their own variety.
import calls { Edit, Seen }
import test_tabs { css }
import server/scenarios { TestClient, anonymous, checkpoint, start }
import ./account
import ./helpers {
  Harvest, as_first_numbered, change_role, id_of, invited, mailed_code, new_trial, old_harvest,
  planted_trial, returning, role_of, signed_in, trial_named,
}
import ./layout
import ./main { play, play_with }
import ./model/plan { VarietyDetails }
import ./model/trial { TrialDetails }
import ./people
import ./reset
import ./results
import ./roles { Role }
import ./stages
import ./trials
import ./varieties

with scenarios

test "only a student can have a variety, and can't then become an assistant" {
  play(() => {
    (breeder, (_, sam_id), (_, ada_id)) =
      (signed_in("breeder"), invited("Sam"), invited("Ada", :assistant))
    id = new_trial(breeder)
    for_ada = VarietyDetails { name: "Ruby", student_id: ada_id }
    expect breeder.send(Server.varieties.add(id, for_ada)) fails e
      and e.message == "That person isn't a student."

    for_sam = VarietyDetails { name: "Ruby", student_id: sam_id }
    breeder.send(Server.varieties.add(id, for_sam))
    expect breeder.send(Server.varieties.change(id, 1, Edit.of(for_sam, for_ada))) fails e
      and e.message == "That person isn't a student."
    expect change_role(breeder, sam_id, :assistant) fails e
      and e.message == "Sam has a variety in Spring, so can't be an assistant until that closes."
  })
}

test "a student isn't made a breeder while their trial is being planned or harvested" {
  play(() => {
    (breeder, (ada, _), (sam, sam_id)) =
      (signed_in("breeder"), invited("Ada", :assistant), invited("Sam"))
    id = planted_trial(breeder, ["SRRRJS"], rubys_student: sam_id)
    refusal = "Sam has a variety in Spring, so can't be a breeder until that closes."
    expect change_role(breeder, sam_id, :breeder) fails e and e.message == refusal

    breeder.send(Server.stages.start_harvest(id))
    harvest = Harvest { id, breeder, ada, sam }
    harvest.settle_row([1_000, 700, 800, 1_500, 1_100, 1_000])
    expect change_role(breeder, sam_id, :breeder) fails e and e.message == refusal
    expect role_of(breeder, sam_id) == :student
    expect sam.send(harvest.marking_lost([102, 103], :pests)) fails e and e.kind is :forbidden
    expect harvest.ranking() == [(1, "Jade", 100), (2, "Ruby", -200), (none, "Onyx", none)]
  })
}

test "a student isn't made a breeder by starting the server with their address as ADMIN_EMAIL" {
  play(() => {
    (breeder, (_, sam_id)) = (signed_in("breeder"), invited("Sam"))
    _ = planted_trial(breeder, ["SRS"], rubys_student: sam_id)
    start(["ADMIN_EMAIL=sam@example.com"])
    expect role_of(breeder, sam_id) == :student
  })
}

test "a student can be made a breeder once no open trial has a variety of theirs" {
  play(() => {
    (breeder, (sam, sam_id)) = (signed_in("breeder"), invited("Sam"))
    autumn = breeder.send(Server.trials.create(TrialDetails { name: "Autumn" }, "Provider"))
    opal = VarietyDetails { name: "Opal", student_id: sam_id }
    breeder.send(Server.varieties.add(autumn, opal))
    spring = planted_trial(breeder, ["SRS"], rubys_student: sam_id)
    breeder.send(Server.stages.start_harvest(spring))
    Harvest { id: spring, breeder, ada: anonymous(), sam }.lose([101, 102, 103])
    breeder.send(Server.stages.close(spring))
    expect change_role(breeder, sam_id, :breeder) fails e
      and e.message == "Sam has a variety in Autumn, so can't be a breeder until that closes."

    uncredited = Edit.of(opal, VarietyDetails { name: "Opal" })
    _ = breeder.send(Server.varieties.change(autumn, 1, uncredited))
    change_role(breeder, sam_id, :breeder)
    expect role_of(breeder, sam_id) == :breeder
    expect sam.send(Server.varieties.list(spring)).varieties[0].student == "Sam"
  })
}

// ## Someone who hasn't accepted their invitation

test "a second invitation can't make a breeder of a credited student, whose first link works" {
  play(() => {
    (breeder, since) = (signed_in("breeder"), checkpoint())
    breeder.send(Server.people.invite("Ivy", "ivy@example.com", :student))
    first_code = mailed_code("Ivy", since)
    _ = planted_trial(breeder, ["SRS"], rubys_student: id_of(breeder, "Ivy"))
    for address in ["ivy@example.com", "IVY@example.com"] {
      expect breeder.send(Server.people.invite("Ivy", address, :breeder)) fails e
        and e.message == "Ivy has a variety in Spring, so can't be a breeder until that closes."
    }

    anonymous().send(Server.reset.set_password(first_code, "a-password"))
    expect signed_in("Ivy").send(Server.account.me()).role is :student
  })
}

// Ivy is invited as a student, and credited with Ruby before she has accepted.
fn credit_ivy(breeder: TestClient) -> (Text, Text) {
  breeder.send(Server.people.invite("Ivy", "ivy@example.com", :student))
  ivy_id = id_of(breeder, "Ivy")
  (planted_trial(breeder, ["SRS"], rubys_student: ivy_id), ivy_id)
}

test "a second invitation can't make an assistant of someone with a variety" {
  play(() => {
    breeder = signed_in("breeder")
    (id, ivy_id) = credit_ivy(breeder)
    if each(false, true) { breeder.send(Server.stages.start_harvest(id)) }
    for address in ["ivy@example.com", "IVY@example.com"] {
      expect breeder.send(Server.people.invite("Ivy", address, :assistant)) fails e
        and e.message == "Ivy has a variety in Spring, so can't be an assistant until that closes."
    }

    expect role_of(breeder, ivy_id) == :student
    breeder.send(Server.people.invite("Ivy", "ivy@example.com", :student))
  })
}

test "a credited student's invitation can't be withdrawn, which would free their address" {
  play(() => {
    breeder = signed_in("breeder")
    (_, ivy_id) = credit_ivy(breeder)
    expect breeder.send(Server.people.withdraw(ivy_id)) fails e
      and e.message
        == "Ivy has a variety in Spring, so can't be removed until that closes. Disable them instead."
    breeder.send(Server.people.set_disabled(ivy_id, true))
    expect breeder.send(Server.people.invite("Ivy", "ivy@example.com", :assistant)) fails _
    expect role_of(breeder, ivy_id) == :student
  })
}

test "someone invited can't shed their variety by joining afresh at that address" {
  play(() => {
    (breeder, at_first) = (signed_in("breeder"), checkpoint())
    (_, ivy_id) = credit_ivy(breeder)
    _ = mailed_code("Ivy", at_first)  // Her invitation arrives first.
    since = checkpoint()
    _ = anonymous().post_call(Server.account.join("Ivy", "ivy@example.com", "a-password", none))
    joining = Server.account.join("Ivy", "ivy@example.com", "a-password", mailed_code("Ivy", since))
    expect anonymous().send(joining) fails e and e.code == "invited"
    expect id_of(breeder, "Ivy") == ivy_id and role_of(breeder, ivy_id) == :student
  })
}

test "once their trial has closed, an invited student can be made an assistant or removed" {
  play(() => {
    breeder = signed_in("breeder")
    (id, ivy_id) = credit_ivy(breeder)
    breeder.send(Server.stages.start_harvest(id))
    Harvest { id, breeder, ada: anonymous(), sam: anonymous() }.lose([101, 102, 103])
    breeder.send(Server.stages.close(id))
    breeder.send(
      each(
        Server.people.invite("Ivy", "ivy@example.com", :assistant),
        Server.people.set_role(ivy_id, Seen.of(Role.student), :assistant),
      )
    )
    expect role_of(breeder, ivy_id) == :assistant
    breeder.send(Server.people.withdraw(ivy_id))
    expect role_of(breeder, ivy_id) is none
  })
}

test "a closed trial still names a student whose invitation has been withdrawn" {
  play(() => {
    breeder = signed_in("breeder")
    (id, ivy_id) = credit_ivy(breeder)
    breeder.send(Server.stages.start_harvest(id))
    Harvest { id, breeder, ada: anonymous(), sam: anonymous() }.lose([101, 102, 103])
    breeder.send(Server.stages.close(id))
    final = breeder.send(Server.results.of_trial(id))
    breeder.send(Server.people.withdraw(ivy_id))
    expect breeder.send(Server.varieties.list(id)).varieties[0].student == "Ivy"
    expect breeder.send(Server.results.of_trial(id)) == final
  })
}

// ## Someone whom an earlier release promoted

// A release that allowed it saved this, after making Sam a breeder. Spring and Autumn both credit
// Ruby to Sam, and Autumn is being planned. Spring's row is SRRRJS, and Ada weighed it at 1,000,
// 700, 800, 1,500, 1,100 and 1,000 g. Sam then marked 103 lost, 104 is waiting, and the rest are
// approved.
const old_data = embed "old_data/promoted_student/"

const why = "You have a variety in this trial, so only another breeder can change it."

test "a breeder with a variety can't run its harvest, and the first breeder can" {
  play_with(old_data, () => {
    harvest = old_harvest()
    (id, breeder, sam) = (copy harvest.id, copy harvest.breeder, copy harvest.sam)
    expect sam.send(Server.account.me()).role is :breeder
    expect harvest.plot(103).latest?.reading == :lost(:pests)
    expect harvest.ranking() == [(1, "Jade", 100), (2, "Ruby", -300)]

    renamed = Edit.of(TrialDetails { name: "Spring" }, TrialDetails { name: "May" })
    expect sam.send(Server.trials.rename(id, renamed)) fails e and e.message == why
    _ = breeder.send(Server.trials.rename(id, renamed))
    for step in 0..4 {
      call = match step {
        0 => harvest.sending_back(102, :weigh_again)
        1 => harvest.marking_lost([102], :pests)
        2 => harvest.approving([104])
        else => Server.stages.close(id)
      }

      expect sam.send(call) fails e and e.message == why
      breeder.send(call)
    }

    expect sam.send(Server.trials.one(id)).why_barred is none
  })
}

test "a breeder with a variety can't open or remove a picking" {
  play_with(old_data, () => {
    harvest = old_harvest()
    for step in 0..2 {
      call = if step == 0 { harvest.opening() } else { harvest.in_picking(2).removing() }
      expect harvest.sam.send(call) fails e and e.message == why
      harvest.breeder.send(call)
    }
  })
}

test "a breeder with a variety can't change its plan, even to take their name off" {
  play_with(old_data, () => {
    (sam, breeder) = (returning("sam"), returning("breeder"))
    id = trial_named(sam, "Autumn")
    ruby = copy sam.send(Server.varieties.list(id)).varieties[0].details
    uncrediting = Server.varieties.change(id, 1, Edit.of(ruby, VarietyDetails { name: "Ruby" }))
    expect sam.send(uncrediting) fails e and e.message == why
    planting = Server.layout.add_plot(id, as_first_numbered(), 0, :variety(1))
    for call in [
      copy planting,
      Server.varieties.add(id, VarietyDetails { name: "Opal" }),
      Server.stages.start_harvest(id),
      Server.trials.delete(id, Seen.of(TrialDetails { name: "Autumn" })),
    ] {
      expect sam.send(call) fails e and e.message == why
    }

    _ = breeder.send(uncrediting)
    sam.send(planting)
  })
}

test "a breeder with a variety is shown the trial, told why, and offered no change" with test_tabs {
  play_with(old_data, () => {
    (name, is_barred) = each(("sam", true), ("breeder", false))
    tab = returning(name).open_tab("/")
    tab.click("Spring")
    expect tab.is_visible(why) == is_barred
    tab.click("Ranking")
    expect tab.screen().contains("+100 g") and tab.screen().contains("−300 g")
    tab.click(css("[role=tab]", showing: "Review"))
    expect tab.is_visible("1,500 g")
    for label in [
      "Approve plot 104", "Send back plot 104", "Open picking 2", "Close the trial", "More",
    ] {
      expect tab.is_visible(label) != is_barred
    }

    tab.click("Field sheet")
    tab.click("Plot 102, approved")
    for label in ["Mark lost", "Reopen plot 102"] { expect tab.is_visible(label) != is_barred }

    tab.click("Trials")
    tab.click("Autumn")
    expect tab.is_visible(why) == is_barred and tab.is_visible("Add varieties") != is_barred
    tab.click("Layout")
    for label in ["Add a row", "Start the harvest"] { expect tab.is_visible(label) != is_barred }
  })
}

test "a breeder with a variety can create and run another trial" {
  play_with(old_data, () => {
    (sam, ada) = (returning("sam"), returning("ada"))
    id = planted_trial(sam, ["SRS"])
    sam.send(Server.stages.start_harvest(id))
    harvest = Harvest { id, breeder: sam, ada, sam }
    for (number, grams) in [(101, 900), (102, 1_200), (103, 1_100)] {
      harvest.settle(number, grams)
    }

    sam.send(Server.stages.close(id))
    expect harvest.ranking() == [(1, "Ruby", 200), (none, "Jade", none), (none, "Onyx", none)]
  })
}
