import test_tabs { css }
import server/scenarios
import ./helpers { change_role, invited, new_trial, signed_in }
import ./main { play }

with scenarios

test "a student sees the varieties that the breeder enters, and an assistant doesn't" {
  play(() => {
    (breeder, (sam, sam_id), (ada, _)) =
      (signed_in("breeder"), invited("Sam"), invited("Ada", :assistant))
    id = new_trial(breeder)
    breeder.send(Server.varieties.add(id, VarietyDetails { name: "Ruby", student_id: sam_id }))
    listed = sam.send(Server.varieties.list(id))
    expect listed.standard == "Provider" and listed.varieties.map(it => it.student) == ["Sam"]
    expect ada.send(Server.varieties.list(id)) fails e
      and e.message == "Field assistants see only plot numbers until the trial closes."
    expect sam.send(Server.varieties.add(id, VarietyDetails { name: "Jade" })) fails e
      and e.kind is :forbidden
  })
}

test "only a student can have a variety, and can't then become an assistant" {
  play(() => {
    (breeder, (_, sam_id), (_, ada_id)) =
      (signed_in("breeder"), invited("Sam"), invited("Ada", :assistant))
    id = new_trial(breeder)
    for_ada = VarietyDetails { name: "Ruby", student_id: ada_id }
    expect breeder.send(Server.varieties.add(id, for_ada)) fails e
      and e.message == "That person isn't a student."

    for_sam = VarietyDetails { name: "Ruby", student_id: sam_id }
    breeder.send(Server.varieties.add(id, for_sam))
    expect breeder.send(Server.varieties.change(id, 1, Edit.of(for_sam, for_ada))) fails e
      and e.message == "That person isn't a student."
    expect change_role(breeder, sam_id, :assistant) fails e
      and e.message == "Sam has a variety in Spring, so can't be an assistant until that closes."
  })
}

test "the breeder adds, edits and removes varieties" with test_tabs {
  play(() => {
    (breeder, _) = (signed_in("breeder"), invited("Sam"))
    tab = breeder.open_tab("/trials/{new_trial(breeder)}/varieties")
    expect tab.is_visible("No new varieties have been entered yet.")
    tab.click("Add varieties")
    for name in ["Ruby", "Jade", "ruby"] {
      tab.type("Name", name)
      tab.click("Add")
    }

    expect tab.is_visible("This trial already has a variety called ruby.")
    tab.click("Done")
    tab.click("Edit Ruby")
    tab.type("Student", "Sam (sam@example.com)")
    tab.type("Notes", "Red pods")
    tab.click("Save")
    tab.click("Remove Jade")
    tab.click("Remove")
    expect tab.texts(css("tbody td")) == ["Ruby", "Sam", "Red pods", "0", ""]

    tab.click("Change the standard")
    tab.type("Standard variety", "Contender")
    tab.click("Save")
    expect tab.is_visible("The one to beat is Contender.")
  })
}

test "on a phone, a variety's Edit and Remove buttons are apart, and clear of its name"
    with test_tabs {
  play(() => {
    breeder = signed_in("breeder")
    (id, name) = (new_trial(breeder), "Cherokee Trail of Tears Improved, No. 12")
    breeder.send(Server.varieties.add(id, VarietyDetails { name }))
    tab = breeder.open_tab("/trials/{id}/varieties")
    tab.resize(each(1_200, 320, 390), 800)
    (pencil, bin) = (tab.bounding_box("Edit {name}"), tab.bounding_box("Remove {name}"))
    expect not pencil.overlaps(bin) and pencil.width >= 24.0 and bin.width >= 24.0
    expect not pencil.overlaps(tab.bounding_box(css("td:first-child")))
    expect not tab.overflows_horizontally(css("html"))
  })
}
