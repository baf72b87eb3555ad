// What happens between people: acting at once, on a poor connection, or across a restart.
import calls { Seen }
import tasks
import test_tabs { becomes_true, css, wait }
import server/scenarios { kill, start }
import ./helpers { change_role, harvest_of, id_of, invited, new_trial, role_of, signed_in }
import ./main { play }
import ./model/plan { VarietyDetails }
import ./people
import ./results
import ./roles { Role }
import ./sheet
import ./stages
import ./trials
import ./varieties

with scenarios

test "three assistants weigh one plot at once, and just one entry is saved" {
  play(() => {
    harvest = harvest_of(["SRS"])
    assistants = [copy harvest.ada, invited("Bo", :assistant).0, invited("Cy", :assistant).0]
    calls = [harvest.weighing(102, 900), harvest.weighing(102, 901), harvest.weighing(102, 902)]
    simulate(only: [], () => {
      replies = tasks.map_index(3, i => assistants[i].post_call(calls[i]))
      expect replies.count(reply => reply.status() == 200) == 1
      winner = replies.find_where(reply => reply.status() == 200) else panic("one was saved")
      expect harvest.ada.send(Server.sheet.history(harvest.id, 1, 102)).map(it => it.reading)
        == [:weighed(900 + winner)]
    })
  })
}

test "when a correction races an approval, only a weight that the breeder saw is approved" {
  play(() => {
    harvest = harvest_of(["SRS"])
    harvest.weigh(102, 80)
    (clients, calls) = (
      [copy harvest.ada, copy harvest.breeder],
      [harvest.weighing(102, 8_000), harvest.approving([102])],
    )
    simulate(only: [], () => {
      replies = tasks.map_index(2, i => clients[i].post_call(calls[i]))
      expect replies.count(reply => reply.status() == 200) == 1
      entry = harvest.plot(102).latest else panic("it was weighed")
      expect (entry.reading, entry.status) is (:weighed(80), :approved)
        | (:weighed(8_000), :submitted)
    })
  })
}

test "one breeder closes as another reopens a plot, and only one of them succeeds" {
  play(() => {
    harvest = harvest_of(["SRS"])
    for number in 101..=103 { harvest.settle(number, 1_000) }
    breeders = [copy harvest.breeder, invited("Bo", :breeder).0]
    calls = [Server.stages.close(harvest.id), harvest.sending_back(102, :weigh_again)]
    simulate(only: [], () => {
      _ = tasks.map_index(2, i => breeders[i].post_call(calls[i]))
      is_closed = harvest.sam.send(Server.trials.one(harvest.id)).stage is :closed
      expect is_closed == (harvest.plot(102).latest?.status == :approved)
    })
  })
}

test "one breeder credits a student as another changes their role, and only one succeeds" {
  role = each(Role.assistant, :breeder)
  play(() => {
    breeders = [signed_in("breeder"), invited("Bo", :breeder).0]
    breeders[0].send(Server.people.invite("Ivy", "ivy@example.com", :student))
    (id, ivy_id) = (new_trial(breeders[0]), id_of(breeders[0], "Ivy"))
    calls = [
      Server.varieties.add(id, VarietyDetails { name: "Ruby", student_id: ivy_id }),
      each(
        Server.people.set_role(ivy_id, Seen.of(Role.student), role),
        Server.people.invite("Ivy", "ivy@example.com", role),
      ),
    ]
    simulate(only: [], () => {
      replies = tasks.map_index(2, i => breeders[i].post_call(calls[i]))
      is_credited = breeders[0].send(Server.varieties.list(id)).varieties.size == 1
      expect replies.map(it => it.status()) == if is_credited { [200, 400] } else { [400, 200] }
      expect role_of(breeders[0], ivy_id) == if is_credited { Role.student } else { role }
    })
  })
}

test "two breeders who press Open at once open one picking, even if it gets an entry at once" {
  play(() => {
    harvest = harvest_of(["SRS"])
    harvest.settle(101, 900)
    (breeders, opening) = ([copy harvest.breeder, invited("Bo", :breeder).0], harvest.opening())
    simulate(only: [], () => {
      replies = tasks.map_index(2, i => breeders[i].post_call(opening))
      expect replies.count(reply => reply.status() == 200) == 1
      harvest.in_picking(2).settle(101, 900)
      expect breeders[1].send(opening) fails e and e.code == "changed_elsewhere"
      expect harvest.summary().newest.number == 2
    })
  })
}

test "when an entry races its picking's removal, just one of them is saved" {
  play(() => {
    first = harvest_of(["SRS"])
    first.settle(101, 900)
    second = first.next()
    (clients, calls) =
      ([copy first.ada, copy first.breeder], [second.weighing(102, 600), second.removing()])
    simulate(only: [], () => {
      replies = tasks.map_index(2, i => clients[i].post_call(calls[i]))
      is_kept = first.summary().newest.number == 2
      expect replies.map(it => it.status() == 200) == [is_kept, not is_kept]
      expect second.history(102).is_empty() != is_kept and first.history(102).is_empty()
    })
  })
}

test "a weight is saved once, even if the server crashes or its disk fails" {
  play(() => {
    harvest = harvest_of(["SRS"])
    (same_call, weighing) =
      (harvest.ada.with_header("idempotency-key", "k1"), harvest.weighing(102, 900))
    _ = simulate(() => same_call.post_call(weighing))
    same_call.send(weighing)
    expect harvest.plot(102).version.revision == 1
  })
}

test "the results, and what assistants may not see, last through a restart" {
  play(() => {
    harvest = harvest_of(["SRS"])
    for (number, grams) in [(101, 900), (102, 1_200), (103, 1_100)] {
      harvest.settle(number, grams)
    }

    kill()
    start([])
    expect harvest.results().ranking[0].middle == 200
    expect harvest.ada.send(Server.results.of_trial(harvest.id)) fails e and e.kind is :forbidden
  })
}

// ## Through the page

test "a weight is saved once, whatever the field's signal does" with test_tabs {
  play(() => {
    harvest = harvest_of(["SRS"])
    tab = harvest.ada.open_tab("/trials/{harvest.id}/sheet")
    tab.type("Weight in grams", "900")
    tab.set_network(each(:lost_request(1), :lost_reply(1), :repeat(5s)))
    tab.click("Save and go on")
    wait(45s)
    expect harvest.plot(101).version.revision == 1
      and tab.texts(css(".plot-panel h2")) == ["Plot 102"]
  })
}

test "with no signal, the weight stays in its field until it can be saved" with test_tabs {
  play(() => {
    harvest = harvest_of(["SRS"])
    tab = harvest.ada.open_tab("/trials/{harvest.id}/sheet")
    tab.type("Weight in grams", "900")
    tab.set_network(:offline)
    tab.click("Save and go on")
    wait(1m)
    expect tab.texts(css(".plot-panel h2")) == ["Plot 101"]
      and tab.value("Weight in grams") == "900"
    tab.set_network(:ok)
    tab.click("Save and go on")
    wait(10s)
    expect harvest.plot(101).latest?.reading == :weighed(900)
  })
}

test "a slow save goes to its own plot, and leaves alone the one that's been opened since"
    with test_tabs {
  play(() => {
    harvest = harvest_of(["SRJS"])
    tab = harvest.ada.open_tab("/trials/{harvest.id}/sheet")
    tab.type("Weight in grams", "900")
    tab.set_network(:late_request(5s))
    tab.click("Save and go on")
    tab.click("Plot 104, to weigh")
    tab.type("Weight in grams", "77")
    wait(20s)
    expect tab.texts(css(".stake span")) == ["900 g", "–", "–", "–"]
    expect tab.texts(css(".plot-panel h2")) == ["Plot 104"] and tab.value("Weight in grams") == "77"
  })
}

test "an assistant is stopped once if another has just weighed the same plot" with test_tabs {
  play(() => {
    harvest = harvest_of(["SRS"])
    tab = invited("Bo", :assistant).0.open_tab("/trials/{harvest.id}/sheet")
    tab.type("Weight in grams", "950")
    harvest.weigh(101, 900)
    expect becomes_true(15s, () => tab.is_visible("900 g, waiting for approval."))
    tab.click("Save and go on")
    expect tab.screen().contains("changed since")
      and harvest.plot(101).latest?.reading == :weighed(900)
    tab.click("Save and go on")
    expect harvest.plot(101).latest?.reading == :weighed(950)
  })
}

test "an assistant who has been made a student can't save from a form that's still open"
    with test_tabs {
  play(() => {
    harvest = harvest_of(["SRS"])
    tab = harvest.ada.open_tab("/trials/{harvest.id}/sheet")
    tab.type("Weight in grams", "900")
    tab.set_network(:late_request(2s))
    tab.click("Save and go on")
    change_role(harvest.breeder, id_of(harvest.breeder, "Ada"), :student)
    expect becomes_true(10s, () => tab.screen().contains("Only field assistants enter weights."))
    expect harvest.plot(101).latest is none
  })
}

test "an assistant who has moved on is still told that a weight wasn't saved" with test_tabs {
  play(() => {
    harvest = harvest_of(["SRS"])
    tab = harvest.ada.open_tab("/trials/{harvest.id}/sheet")
    tab.type("Weight in grams", "900")
    tab.set_network(:offline)
    tab.click("Save and go on")
    tab.click("Plot 103, to weigh")
    wait(1m)
    expect tab.screen().contains("may not have been saved. You had typed: “900”")
    expect tab.is_enabled("Plot 101, to weigh") and tab.value("Weight in grams") == ""
  })
}
