import calls { Edit, ExportCall }
import test_tabs { css }
import server/scenarios { TestClient }
import ./helpers { invited, new_trial, old_planning, planted_trial, signed_in }
import ./main { play, play_with }
import ./model/plan { VarietyDetails, VarietyName }
import ./stages

with scenarios

test "a student sees the varieties that the breeder enters, and an assistant doesn't" {
  play(() => {
    (breeder, (sam, sam_id), (ada, _)) =
      (signed_in("breeder"), invited("Sam"), invited("Ada", :assistant))
    id = new_trial(breeder)
    breeder.send(Server.varieties.add(id, VarietyDetails { name: "Ruby", student_id: sam_id }))
    listed = sam.send(Server.varieties.list(id))
    expect listed.standard == "Provider" and listed.varieties.map(it => it.student) == ["Sam"]
    expect ada.send(Server.varieties.list(id)) fails e
      and e.message == "Field assistants see only plot numbers until the trial closes."
    expect sam.send(Server.varieties.add(id, VarietyDetails { name: "Jade" })) fails e
      and e.kind is :forbidden
  })
}

test "the breeder adds, edits and removes varieties" with test_tabs {
  play(() => {
    (breeder, _) = (signed_in("breeder"), invited("Sam"))
    tab = breeder.open_tab("/trials/{new_trial(breeder)}/varieties")
    expect tab.is_visible("No new varieties have been entered yet.")
    tab.click("Add varieties")
    for name in ["Ruby", "Jade", "ruby"] {
      tab.type("Name", name)
      tab.click("Add")
    }

    expect tab.is_visible("This trial already has a variety called ruby.")
    tab.click("Done")
    tab.click("Edit Ruby")
    tab.type("Student", "Sam (sam@example.com)")
    tab.type("Notes", "Red pods")
    tab.click("Save")
    tab.click("Remove Jade")
    tab.click("Remove")
    expect tab.texts(css("tbody td")) == ["Ruby", "Sam", "Red pods", "0", ""]

    tab.click("Change the standard")
    tab.type("Standard variety", "Contender")
    tab.click("Save")
    expect tab.is_visible("The one to beat is Contender.")
  })
}

test "on a phone, a variety's Edit and Remove buttons are apart, and clear of its name"
    with test_tabs {
  play(() => {
    breeder = signed_in("breeder")
    (id, name) = (new_trial(breeder), "Cherokee Trail of Tears Improved, No. 12")
    breeder.send(Server.varieties.add(id, VarietyDetails { name }))
    tab = breeder.open_tab("/trials/{id}/varieties")
    tab.resize(each(1_200, 320, 390), 800)
    (pencil, bin) = (tab.bounding_box("Edit {name}"), tab.bounding_box("Remove {name}"))
    expect not pencil.overlaps(bin) and pencil.width >= 24.0 and bin.width >= 24.0
    expect not pencil.overlaps(tab.bounding_box(css("td:first-child")))
    expect not tab.overflows_horizontally(css("html"))
  })
}

// ## Names

fn names(client: TestClient, id: Str) -> List<Text> {
  client.send(Server.varieties.list(id)).varieties.map(it => Text(it.details.name))
}

fn renaming(
  trial_id: Text,
  id: Int,
  from: VarietyName,
  to: VarietyName,
) -> ExportCall<VarietyDetails> {
  change = Edit.of(VarietyDetails { name: from }, VarietyDetails { name: to })
  Server.varieties.change(trial_id, id, change)
}

test "a name is refused if it differs from another only in white space or what's invisible" {
  play(() => {
    breeder = signed_in("breeder")
    id = planted_trial(breeder, [])
    breeder.send(Server.varieties.add(id, VarietyDetails { name: "Blue Lake" }))
    taken: List<VarietyName> = ["Blue  Lake", "Blue\tLake", "Blue\u{a0}Lake", "Blue Lake\u{200b}"]
    for name in taken {
      expect breeder.send(Server.varieties.add(id, VarietyDetails { name })) fails e
        and e.message == "This trial already has a variety called {name}."
    }

    refusal = "This trial already has a variety called blue   lake."
    expect breeder.send(renaming(id, 1, "Ruby", "blue   lake")) fails e and e.message == refusal
    to_standard = Server.varieties.rename_standard(id, Edit.of("Provider", "blue   lake"))
    expect breeder.send(to_standard) fails e and e.message == refusal

    // The last has a Cyrillic letter, which only looks like the Latin one.
    free: List<VarietyName> = ["BlueLake", "Blue Lake 2", "Blue L\u{430}ke"]
    for name in free {
      breeder.send(Server.varieties.add(id, VarietyDetails { name }))
    }

    _ = breeder.send(renaming(id, 4, "Blue Lake", "Blue lake"))
    expect names(breeder, id)[3..] == ["Blue lake", "BlueLake", "Blue Lake 2", "Blue L\u{430}ke"]
  })
}

test "a variety's name can have 40 characters, however many bytes they take" with test_tabs {
  play(() => {
    breeder = signed_in("breeder")
    id = new_trial(breeder)
    tab = breeder.open_tab("/trials/{id}/varieties")
    tab.click("Add varieties")
    tab.type("Name", "é".repeat(41))
    tab.click("Add")
    expect tab.texts(css(".field-error")) == ["Enter a name of up to 40 characters."]
    tab.type("Name", "é".repeat(40))
    tab.click("Add")
    expect names(breeder, id) == ["é".repeat(40)]
  })
}

// ## A pair that an earlier release let through

// Spring is being planned. Its varieties are "Blue Lake" and "Blue  Lake", with two spaces, in
// plots 102 and 104 of a row of five.
const old_data = embed "old_data/same_names/"

test "the breeder can change the student of either variety in an old pair of one name"
    with test_tabs {
  play_with(old_data, () => {
    planning = old_planning()
    tab = planning.breeder.open_tab("/trials/{planning.id}/varieties")
    for row in [1, 2] {
      tab.click(css("tbody tr:nth-child({row}) .variety-buttons > button:first-child"))
      tab.type("Student", "Sam (sam@example.com)")
      tab.click("Save")
    }

    listed = planning.sam.send(Server.varieties.list(planning.id)).varieties
    expect listed.map(it => (Text(it.details.name), it.student))
      == [("Blue Lake", "Sam"), ("Blue  Lake", "Sam")]
  })
}

test "one of an old pair can be renamed, but not to another spelling of the same name" {
  play_with(old_data, () => {
    planning = old_planning()
    expect planning.breeder.send(
      renaming(planning.id, 2, "Blue  Lake", each("Blue Lake", "BLUE  LAKE"))
    ) fails e and e.message.starts_with("This trial already has")
    _ = planning.breeder.send(renaming(planning.id, 2, "Blue  Lake", "Blue Lake 2"))
    expect names(planning.sam, planning.id) == ["Blue Lake", "Blue Lake 2"]
  })
}

test "an old pair can keep their name, through other changes of the plan and to the trial's close" {
  play_with(old_data, () => {
    planning = old_planning()
    (breeder, id) = (copy planning.breeder, copy planning.id)
    breeder.send(Server.varieties.add(id, VarietyDetails { name: "Ruby" }))
    _ = breeder.send(Server.varieties.rename_standard(id, Edit.of("Provider", "Contender")))
    harvest = planning.start()
    harvest.settle_row([400, 700, 600, 500, 600])
    breeder.send(Server.stages.close(id))
    expect harvest.ranking()
      == [(1, "Blue Lake", 200), (2, "Blue  Lake", -100), (none, "Ruby", none)]
  })
}
