// A breeder can tell people apart by their addresses, which nobody else is sent.
import calls { Edit }
import test_tabs { css }
import server/scenarios { TestClient }
import ./account
import ./helpers { Harvest, change_role, harvest_of, id_of, invited, planted_trial, role_of }
import ./main { play }
import ./people
import ./spreadsheet
import ./varieties
import ./stages

with scenarios, test_tabs

fn rename(client: TestClient, name: account.UserName) {
  _ = client.send(Server.account.rename(Edit.of(client.send(Server.account.me()).name, name)))
}

// Ada's 1,100 g for 105 is approved and sent back. Una enters 5 g, and takes Ada's name.
fn two_adas() -> (Harvest, TestClient) {
  (harvest, (una, _)) = (harvest_of(["SRRRJS"]), invited("Una", :assistant))
  harvest.settle(105, 1_100)
  harvest.send_back(105, :weigh_again)
  una.send(harvest.weighing(105, 5))
  rename(una, "Ada")
  (harvest, una)
}

test "the review and the history show the breeder which Ada entered which weight" {
  play(() => {
    (harvest, _) = two_adas()
    tab = harvest.breeder.open_tab("/trials/{harvest.id}/review")
    expect tab.texts(css("td .address")) == ["una@example.com"]
    expect tab.has_text(css("tbody tr"), "5 g") and tab.has_text(css("tbody tr"), "Ada, ")
    tab.click("105")
    expect tab.texts(css(".history p")) == [
      "Ada entered 5 g",
      "Breeder sent back 1,100 g",
      "Breeder approved 1,100 g",
      "Ada entered 1,100 g",
    ]
    expect tab.texts(css(".history .address"))
      == ["una@example.com", "breeder@example.com", "breeder@example.com", "ada@example.com"]
  })
}

test "no screen sends an assistant or a student another's address, even once the trial closes" {
  is_closed = each(false, true)
  play(() => {
    (harvest, una) = two_adas()
    if is_closed {
      harvest.approve([105])
      harvest.lose([101, 102, 103, 104, 106])
      harvest.breeder.send(Server.stages.close(harvest.id))
    }

    // The breeder is here to show that an address would be found.
    for (name, client) in [
      ("ada", harvest.ada),
      ("una", una),
      ("sam", harvest.sam),
      ("breeder", harvest.breeder),
    ] {
      tab = client.open_tab("/")
      for screen in ["sheet?plot=105", "review", "ranking", "rows", "varieties", "layout"] {
        tab.visit("/trials/{harvest.id}/{screen}")
      }

      spreadsheet = client.post_call(Server.spreadsheet.plots_csv(harvest.id))
      received = tab.received_text() + spreadsheet.body
      for other in ["ada", "una", "sam", "breeder"] {
        if other == name { continue }
        expect received.contains("{other}@example.com") == (name == "breeder")
      }
    }
  })
}

test "the breeder credits the right one of two Sams, and students see just the name" {
  play(() => {
    (harvest, (other_sam, other_id)) = (harvest_of(["SRS"]), invited("Sam2"))
    rename(other_sam, "Sam")
    harvest.breeder.send(Server.stages.back_to_planning(harvest.id))
    tab = harvest.breeder.open_tab("/trials/{harvest.id}/varieties")
    tab.click("Edit Jade")
    expect tab.texts(css("option"))
      == ["Nobody in particular", "Sam (sam@example.com)", "Sam (sam2@example.com)"]
    tab.type("Student", "Sam (sam2@example.com)")
    tab.click("Save")
    listed = harvest.breeder.send(Server.varieties.list(harvest.id)).varieties
    expect listed[1].details.student_id == other_id

    harvest.breeder.send(Server.stages.start_harvest(harvest.id))
    ranking = harvest.results().ranking
    expect ranking.map(it => (it.name, it.student))
      == [("Jade", "Sam"), ("Onyx", ""), ("Ruby", "Sam")]
    students_tab = harvest.sam.open_tab("/trials/{harvest.id}/ranking")
    expect students_tab.screen().contains("Sam")
      and not students_tab.received_text().contains("sam2@")
  })
}

test "a long address is shown whole on a phone, and doesn't widen the screen" {
  play(() => {
    name = "x".repeat(60)
    (harvest, (aide, _), (student, _)) =
      (harvest_of(["SRS"]), invited(name, :assistant), invited("{name}2"))
    rename(student, "Sam")
    rename(aide, "Una")
    aide.send(harvest.weighing(102, 900))
    tab = harvest.breeder.open_tab("/")
    tab.resize(360, 740)
    for screen in ["review", "sheet?plot=102"] {
      tab.visit("/trials/{harvest.id}/{screen}")
      expect tab.texts(css(".address")) == ["{name}@example.com"]
      expect not tab.overflows_horizontally(css("html, td, .history, .address"))
    }

    tab.visit("/trials/{planted_trial(harvest.breeder, [])}/varieties")
    tab.click("Edit Ruby")
    tab.click("Student")
    expect not tab.overflows_horizontally(css("html, dialog, dialog option"))
    expect tab.bounding_boxes(css("dialog option")).all(it => it.x + it.width <= 360.0)
    tab.click(css("option", showing: "{name}2@example.com"))
    expect tab.texts(css(".address")) == ["{name}2@example.com"]
    expect not tab.overflows_horizontally(css("html, dialog, .address"))
  })
}

// Ada and Una start as assistants, and Bo as a second breeder. Each is their address's first part.
type Person = ada | una | bo | breeder
type Alias = ada | breeder | with_address

type Step =
  | weigh(Person)
  | lose(Person)
  | approve(Person)
  | send_back(Person)
  | rename(Person, Alias)
  | switch_role(Person)
  | disable(Person)

type Steps = List<Step> where it.size <= 12

table Alias.text(self) -> account.UserName {
  :ada          => "Ada"
  :breeder      => "Breeder"
  :with_address => "Ada, ada@example.com"
}

test "whatever people do, a breeder is shown the account behind each entry and decision" (
  steps: Steps,
) {
  set_time_limit(5m)
  play(() => {
    harvest = harvest_of(["SRS"])
    (id, first) = (copy harvest.id, copy harvest.breeder)
    clients = [
      copy harvest.ada,
      invited("Una", :assistant).0,
      invited("Bo", :breeder).0,
      copy first,
    ]
    var authors = List<Text>()  // The newest is first.
    for step in [Step.weigh(:ada)] + steps {
      (person, call) = match step {
        :weigh(who) => (who, harvest.weighing(102, 900))
        :lose(who) => (who, harvest.marking_lost([102], :pests))
        :approve(who) => (who, harvest.approving([102]))
        :send_back(who) => (who, harvest.sending_back(102, :look_again))
        :rename(who, alias) => {
          rename(clients[Int(who)], alias.text()) catch e { expect e.kind is :signed_out }
          continue
        }
        // They can't change their own account.
        :switch_role(:breeder) | :disable(:breeder) => continue
        :switch_role(who) => {
          person_id = id_of(first, who.name)
          change_role(
            first,
            person_id,
            if role_of(first, person_id) == :breeder { :assistant } else { :breeder },
          )
          continue
        }
        :disable(who) => {
          first.send(Server.people.set_disabled(id_of(first, who.name), true))
          continue
        }
      }

      if clients[Int(person)].post_call(call).status() == 200 {
        authors.insert(0, "{person.name}@example.com")
      }
    }

    tab = first.open_tab("/trials/{id}/sheet?plot=102")
    expect tab.texts(css(".history .address")) == authors
    tab.visit("/trials/{id}/review")
    is_waiting = harvest.plot(102).latest?.status == :submitted
    expect tab.texts(css("td .address")) == if is_waiting { authors[..1] } else { [] }
  })
}
