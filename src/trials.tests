import test_tabs { css, open_tab }
import server/scenarios { TestClient, anonymous }
import ./helpers { invited, join_by_form, new_trial, signed_in }
import ./main { play }

with scenarios

test "the breeder creates trials, and a student sees them, newest first" with test_tabs {
  play(() => {
    tab = signed_in("breeder").open_tab("/")
    expect tab.is_visible("No trials yet")
    for name in ["Spring", "Summer"] {
      tab.click("New trial")
      tab.type("Name", name)
      tab.type("Standard variety", "Provider")
      tab.click("Create trial")
      tab.click("Trials")
    }

    student = invited("sam").0.open_tab("/")
    expect student.texts(css(".trial-card h2")) == ["Summer", "Spring"]
    expect not student.is_visible("New trial")
  })
}

test "nobody but a breeder can create a trial" {
  play(() => {
    (ann, _) = invited("ann", each(:waiting, :student, :assistant))
    creating = Server.trials.create(TrialDetails { name: "Mine" }, "Provider")
    expect ann.send(creating) fails e and e.kind is :forbidden
    expect anonymous().send(creating) fails e and e.kind is :signed_out
  })
}

test "someone who has just joined sees no trials, and is told why" with test_tabs {
  play(() => {
    _ = new_trial(signed_in("breeder"))
    tab = open_tab("/")
    join_by_form(tab, "ann")
    expect tab.is_visible("You're nearly in") and not tab.received_text().contains("Spring")
  })
}

test "the breeder renames a trial, and then deletes it" with test_tabs {
  play(() => {
    breeder = signed_in("breeder")
    id = new_trial(breeder)
    tab = breeder.open_tab("/trials/{id}")
    tab.click("More")
    tab.click("Rename")
    tab.type("Name", "Autumn")
    tab.click("Save")
    expect tab.texts(css("h1")) == ["Autumn"]

    tab.click("More")
    tab.click("Delete trial")
    tab.click("Delete")
    expect tab.is_visible("No trials yet")
    tab.visit("/trials/{id}")
    expect tab.is_visible("There's no such trial. It may have been deleted.")
  })
}
