// An approved loss loses a plot from that picking on.
import calls { Seen }
import server/scenarios
import ./helpers { Harvest, harvest_of, settled_five_plots }
import ./main { play }
import ./model/record { Reading }
import ./review
import ./sheet
import ./stages
import ./trials { Progress }

with scenarios

fn unsettled(harvest: Harvest) -> List<(Int, Int, Reading?)> {
  harvest.breeder.send(Server.sheet.unsettled(harvest.id))
    .map(it => (it.picking, it.number, it.latest?.reading))
}

test "a lost plot's later pickings need nothing, and refuse entries and decisions" {
  play(() => {
    first = harvest_of(["SRS"])
    first.settle_row([400, 700, 600])
    second = first.next()
    second.settle(101, 600)
    third = second.next()
    third.weigh(102, 50)
    second.report_lost(102, :pests)
    expect third.plot(102).lost_in is none
    second.approve([102])
    expect [first, second, third].map(it => it.plot(102).lost_in) == [none, none, 2]

    for (client, call) in [
      (first.ada, third.weighing(102, 60)),
      (first.ada, third.reporting_lost(102, :pests)),
      (first.breeder, third.approving([102])),
      (first.breeder, third.sending_back(102, :weigh_again)),
      (first.breeder, third.marking_lost([101, 102], :pests)),
    ] {
      expect client.send(call) fails e
        and e.message == "Plot 102 was lost in picking 2, so it takes nothing in picking 3."
    }

    expect unsettled(first) == [(2, 103, none), (3, 101, none), (3, 103, none)]
    second.lose([103])
    third.settle(101, 100)
    first.breeder.send(Server.stages.close(first.id))
  })
}

test "what was entered after a loss leaves the review, and returns if the loss is reopened" {
  play(() => {
    first = harvest_of(["SRS"])
    first.settle_row([400, 700, 600])
    second = first.next()
    for number in [101, 103] { second.settle(number, 500) }
    second.weigh(102, 400)
    approving = second.approving([102])
    first.lose([102])
    expect unsettled(first).is_empty() and second.history(102).size == 1
    expect first.breeder.send(approving) fails e and e.message.starts_with("Plot 102 was lost")
    expect first.summary().progress == Progress { plots: 6, settled: 6, waiting: 0 }

    first.send_back(102, :look_again)
    expect unsettled(first) == [(1, 102, :lost(:pests)), (2, 102, :weighed(400))]
    expect first.summary().progress == Progress { plots: 6, settled: 4, waiting: 1 }
    first.breeder.send(approving)
  })
}

test "reopening a loss doesn't bring back the weight that it replaced" {
  play(() => {
    harvest = settled_five_plots()
    harvest.lose([102])
    harvest.send_back(102, :look_again)
    expect harvest.ranking() == [(1, "Jade", -100), (none, "Ruby", none)]
    expect harvest.approve([102]) fails e and e.message == "Plot 102 isn't waiting for approval."
    expect harvest.breeder.send(Server.stages.close(harvest.id)) fails e
      and e.message == "Plot 102 still needs an approved weight in picking 1, or to be marked lost."

    harvest.settle(102, 700)
    expect harvest.ranking() == [(1, "Ruby", 200), (2, "Jade", -100)]
    expect harvest.history(102).size == 6
  })
}

test "a loss is approved together with its plot's later weight, whichever is listed first" {
  play(() => {
    first = harvest_of(["SRS"])
    first.report_lost(102, :pests)
    second = first.next()
    second.weigh(102, 400)
    versions = [first, second].map(it => it.plot(102).version)
    listed = if each(true, false) { versions } else { versions.reversed() }
    first.breeder.send(Server.review.approve(first.id, Seen.of(listed)))
    expect second.plot(102).latest?.status == :approved and second.plot(102).lost_in == 1
  })
}
