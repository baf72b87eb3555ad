import server/scenarios
import ./helpers { harvest_of }
import ./main { play }
import ./people { id_of }

with scenarios

test "an approved weight can't be changed until the breeder reopens it" {
  play(() => {
    harvest = harvest_of(["SRS"])
    harvest.settle(102, 900)
    expect harvest.ada.send(harvest.weighing(102, 950)) fails e
      and e.message == "Plot 102 has been approved. Ask the breeder to reopen it."
    harvest.breeder.send(Server.review.send_back(harvest.id, harvest.seen(102), :weigh_again))
    expect harvest.breeder.send(harvest.approving([102])) fails e
      and e.message == "Plot 102 isn't waiting for approval."
    harvest.settle(102, 950)
    expect harvest.ada.send(Server.sheet.history(harvest.id, 102)).map(it => it.status)
      == [:approved, :submitted, :sent_back(:weigh_again), :approved, :submitted]
  })
}

test "if one of several weights has changed since the breeder looked, none is approved" {
  play(() => {
    harvest = harvest_of(["SRS"])
    for number in [101, 102] { harvest.ada.send(harvest.weighing(number, 80)) }
    approving = harvest.approving([101, 102])
    sending_back = Server.review.send_back(harvest.id, harvest.seen(102), :weigh_again)
    losing = Server.review.mark_lost(harvest.id, harvest.all_seen([101, 102]), :weather)
    harvest.ada.send(harvest.weighing(102, 8_000))
    for call in [approving, sending_back, losing] {
      expect harvest.breeder.send(call) fails e and e.code == "changed_elsewhere"
    }

    expect harvest.plot(101).latest?.status == :submitted
  })
}

test "only the breeder decides" {
  play(() => {
    harvest = harvest_of(["SRS"])
    harvest.ada.send(harvest.weighing(102, 900))
    sending_back = Server.review.send_back(harvest.id, harvest.seen(102), :weigh_again)
    losing = Server.review.mark_lost(harvest.id, harvest.all_seen([102]), :weather)
    for call in [harvest.approving([102]), sending_back, losing] {
      for client in [copy harvest.ada, copy harvest.sam] {
        expect client.send(call) fails e and e.message == "Only the breeder can do that."
      }
    }
  })
}

test "an assistant who becomes a breeder can't approve their own weight" {
  play(() => {
    harvest = harvest_of(["SRS"])
    harvest.ada.send(harvest.weighing(102, 900))
    harvest.breeder.send(Server.people.set_role(id_of(harvest.breeder, "Ada"), :breeder))
    expect harvest.ada.send(harvest.approving([102])) fails e
      and e.message.starts_with("You entered plot 102")
  })
}

test "a plot that's listed twice is decided once, and an empty one can't be approved" {
  play(() => {
    harvest = harvest_of(["SRS"])
    harvest.lose([101, 101])
    expect harvest.plot(101).version.revision == 1
    expect harvest.breeder.send(harvest.approving([102])) fails e
      and e.message == "Nothing has been entered for plot 102."
  })
}
