// A breeder can tell people apart by their addresses, which nobody else is sent.
import calls { Edit }
import test_tabs { css }
import server/scenarios { TestClient }
import ./account { signed_in }
import ./helpers { Harvest, harvest_of }
import ./main { play }
import ./people { id_of, invited }
import ./results
import ./review
import ./trials { new_trial }
import ./varieties
import ./stages

with scenarios, test_tabs

fn rename(client: TestClient, name: account.UserName) {
  _ = client.send(Server.account.rename(Edit.of(client.send(Server.account.me()).name, name)))
}

// Ada's 1,100 g for 105 is approved and sent back. Una enters 5 g, and takes Ada's name.
fn two_adas() -> (Harvest, TestClient) {
  (harvest, (una, _)) = (harvest_of(["SRRRJS"]), invited("Una", :assistant))
  harvest.settle(105, 1_100)
  harvest.breeder.send(Server.review.send_back(harvest.id, harvest.seen(105), :weigh_again))
  una.send(harvest.weighing(105, 5))
  rename(una, "Ada")
  (harvest, una)
}

test "the review and the history show the breeder which Ada entered which weight" {
  play(() => {
    (harvest, _) = two_adas()
    tab = harvest.breeder.open_tab("/trials/{harvest.id}/review")
    expect tab.texts(css("td .address")) == ["una@example.com"]
    expect tab.has_text(css("tbody tr"), "5 g") and tab.has_text(css("tbody tr"), "Ada, ")
    tab.click("105")
    expect tab.texts(css(".history p")) == [
      "Ada entered 5 g",
      "Breeder sent back 1,100 g",
      "Breeder approved 1,100 g",
      "Ada entered 1,100 g",
    ]
    expect tab.texts(css(".history .address"))
      == ["una@example.com", "breeder@example.com", "breeder@example.com", "ada@example.com"]
  })
}

test "the breeder credits the right one of two Sams, and students see just the name" {
  play(() => {
    (harvest, (other_sam, other_id)) = (harvest_of(["SRS"]), invited("Sam2"))
    rename(other_sam, "Sam")
    harvest.breeder.send(Server.stages.back_to_planning(harvest.id))
    tab = harvest.breeder.open_tab("/trials/{harvest.id}/varieties")
    tab.click("Edit Jade")
    expect tab.texts(css("option"))
      == ["Nobody in particular", "Sam (sam@example.com)", "Sam (sam2@example.com)"]
    tab.type("Student", "Sam (sam2@example.com)")
    tab.click("Save")
    listed = harvest.breeder.send(Server.varieties.list(harvest.id)).varieties
    expect listed[1].details.student_id == other_id

    harvest.breeder.send(Server.stages.start_harvest(harvest.id))
    ranking = harvest.sam.send(Server.results.of_trial(harvest.id)).ranking
    expect ranking.map(it => (it.name, it.student))
      == [("Jade", "Sam"), ("Onyx", ""), ("Ruby", "Sam")]
    students_tab = harvest.sam.open_tab("/trials/{harvest.id}/ranking")
    expect students_tab.screen().contains("Sam")
      and not students_tab.received_text().contains("sam2@")
  })
}
