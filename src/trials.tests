import test_tabs { css, open_tab }
import server/scenarios { TestClient, anonymous }
import ./helpers { Planning, invited, join_by_form, new_trial, planned_five_plots, signed_in }
import ./main { play }
import ./stages

with scenarios

test "the breeder creates trials, and a student sees them, newest first" with test_tabs {
  play(() => {
    tab = signed_in("breeder").open_tab("/")
    expect tab.is_visible("No trials yet")
    for name in ["Spring", "Summer"] {
      tab.click("New trial")
      tab.type("Name", name)
      tab.type("Standard variety", "Provider")
      tab.click("Create trial")
      tab.click("Trials")
    }

    student = invited("sam").0.open_tab("/")
    expect student.texts(css(".trial-card h2")) == ["Summer", "Spring"]
    expect not student.is_visible("New trial")
  })
}

test "nobody but a breeder can create a trial" {
  play(() => {
    (ann, _) = invited("ann", each(:waiting, :student, :assistant))
    creating = Server.trials.create(TrialDetails { name: "Mine" }, "Provider")
    expect ann.send(creating) fails e and e.kind is :forbidden
    expect anonymous().send(creating) fails e and e.kind is :signed_out
  })
}

test "someone who has just joined sees no trials, and is told why" with test_tabs {
  play(() => {
    _ = new_trial(signed_in("breeder"))
    tab = open_tab("/")
    join_by_form(tab, "ann")
    expect tab.is_visible("You're nearly in") and not tab.received_text().contains("Spring")
  })
}

test "the breeder renames a trial, and then deletes it" with test_tabs {
  play(() => {
    breeder = signed_in("breeder")
    id = new_trial(breeder)
    tab = breeder.open_tab("/trials/{id}")
    tab.click("More")
    tab.click("Rename")
    tab.type("Name", "Autumn")
    tab.click("Save")
    expect tab.texts(css("h1")) == ["Autumn"]

    tab.click("More")
    tab.click("Delete trial")
    tab.click("Delete")
    expect tab.is_visible("No trials yet")
    tab.visit("/trials/{id}")
    expect tab.is_visible("There's no such trial. It may have been deleted.")
  })
}

test "a trial's name can have 80 characters, however many bytes they take" with test_tabs {
  play(() => {
    tab = signed_in("breeder").open_tab("/")
    tab.click("New trial")
    tab.type("Standard variety", "Provider")
    tab.type("Name", "é".repeat(81))
    tab.click("Create trial")
    expect tab.texts(css(".field-error")) == ["Enter a name of up to 80 characters."]
    tab.type("Name", "é".repeat(80))
    tab.click("Create trial")
    expect tab.texts(css("h1")) == ["é".repeat(80)]
  })
}

// ## A trial's own address

fn expect_tabs(client: TestClient, id: Str, labels: List<Text>, lands_on: Str) {
  tab = client.open_tab("/trials/{id}")
  expect tab.texts(css("[role=tab]")) == labels
  expect tab.address() == "/trials/{id}/{lands_on}"
  tab.close()
}

test "each role has its own tabs at each stage, and lands on the one that it needs" with test_tabs {
  play(() => {
    planning = planned_five_plots()
    Planning { id, breeder, ada, sam } = planning
    expect_tabs(breeder, id, ["Varieties", "Layout"], "varieties")
    expect_tabs(sam, id, ["Varieties", "Layout"], "varieties")
    expect_tabs(ada, id, [], "sheet?picking=1")

    harvest = planning.start()
    harvest.weigh(101, 400)
    expect_tabs(breeder, id, ["Ranking", "Rows", "Varieties", "Review 1", "Field sheet"], "review")
    expect_tabs(sam, id, ["Ranking", "Rows", "Varieties"], "ranking")
    expect_tabs(ada, id, [], "sheet?picking=1")

    harvest.settle_row([400, 700, 600, 500, 600])
    breeder.send(Server.stages.close(id))
    expect_tabs(breeder, id, ["Ranking", "Rows", "Varieties", "Field sheet"], "ranking")
    expect_tabs(ada, id, ["Ranking", "Rows", "Varieties", "Field sheet"], "ranking")
    expect_tabs(sam, id, ["Ranking", "Rows", "Varieties"], "ranking")
  })
}
