import server/scenarios { anonymous }
import ./helpers { harvest_of }
import ./main { play }
import ./stages
import ./sheet

with scenarios

test "an assistant enters a weight and corrects it, and both entries are kept" {
  play(() => {
    harvest = harvest_of(["SRS", "SJS"])
    harvest.weigh(202, 12_000)
    harvest.weigh(202, 1_200)
    entries = harvest.ada.send(Server.sheet.history(harvest.id, 1, 202))
    expect entries.map(it => it.reading) == [:weighed(1_200), :weighed(12_000)]
    expect entries.all(it => it.author == "Ada" and it.status is :submitted)
    on_sheet = harvest.ada.send(Server.sheet.plots(harvest.id)).plots
    expect on_sheet.map(it => it.number) == [101, 102, 103, 201, 202, 203]
    expect on_sheet.filter(it => it.latest is not none).map(it => it.number) == [202]
  })
}

test "nobody but an assistant can enter anything" {
  play(() => {
    harvest = harvest_of(["SRS"])
    losing = harvest.reporting_lost(102, :pests)
    for call in [harvest.weighing(102, 900), losing] {
      for client in [copy harvest.sam, copy harvest.breeder] {
        expect client.send(call) fails e and e.message == "Only field assistants enter weights."
      }

      expect anonymous().send(call) fails e and e.kind is :signed_out
    }

    expect harvest.plot(102).latest is none
  })
}

test "a weight needs a plot that exists, and a harvest that has started" {
  play(() => {
    harvest = harvest_of(["SRS"])
    nowhere = Seen.of(Version { ..harvest.plot(101).version, number: 104 })
    expect harvest.ada.send(Server.weighing.weigh(harvest.id, nowhere, 900, "")) fails e
      and e.message == "This trial has no plot 104."
    too_late = harvest.weighing(102, 900)
    harvest.breeder.send(Server.stages.back_to_planning(harvest.id))
    expect harvest.ada.send(too_late) fails e and e.message == "The harvest hasn't started yet."
  })
}

test "a plot takes 20 entries in a row, and then waits for the breeder" {
  play(() => {
    harvest = harvest_of(["SRS"])
    for _round in 0..2 {
      for grams in 1..=20 { harvest.weigh(102, grams) }
      losing = harvest.reporting_lost(102, :pests)
      for call in [harvest.weighing(102, 21), losing] {
        expect harvest.ada.send(call) fails e
          and e.message == "Plot 102 has been corrected too often. Ask the breeder to send it back."
      }

      harvest.weigh(101, 900)
      harvest.send_back(102, :weigh_again)
    }

    for grams in 1..=20 { harvest.weigh(102, grams) }
    harvest.approve([102])
    expect harvest.ada.send(Server.sheet.history(harvest.id, 1, 102)).size == 63
  })
}
