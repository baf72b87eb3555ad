import test_tabs { css }
import server/scenarios
import ./helpers {
  Harvest, five_plots_with_a_loss, planning_with, plant, settled_five_plots, worked_harvest,
}
import ./main { play }

test "the spreadsheet has every plot, with blanks and not zeros for what's missing"
    with scenarios, test_tabs {
  play(() => {
    harvest = worked_harvest()
    expect harvest.ada.send(Server.spreadsheet.plots_csv(harvest.id)) fails e
      and e.kind is :forbidden
    tab = harvest.sam.open_tab("/trials/{harvest.id}/rows")
    tab.click("Download as CSV")
    file = copy tab.downloads()[0]
    lines = file.text().replace("\"", "").lines().map(it => Text(it.trim()))
    expect file.name == "Spring.csv" and lines.size == 16
    expect lines[3..=8] == [
      "103,Jade,scored,1000,101,104,1100.00,-100.00",
      "104,Provider,standard,1200,,,,",
      "105,Onyx,unscored,5000,,,,",
      "201,Provider,standard,800,,,,",
      "202,Ruby,scored,1000,201,206,899.50,100.50",
      "203,Provider,lost,,,,,",
    ]
  })
}

fn lines_up_to(harvest: Harvest, picking: Int) -> List<Text> {
  text = harvest.sam.send(Server.spreadsheet.plots_csv(harvest.id, up_to: picking))
  text.replace("\"", "").lines().map(it => Text(it.trim()))
}

test "with several pickings the weight is the total, and each that's covered has a column"
    with scenarios {
  play(() => {
    second = five_plots_with_a_loss()
    second.next().settle(101, 100)
    expect lines_up_to(second, 2) == [
      "Plot,Variety,Result,Weight (g),Left standard,Right standard,Standards' average (g),Gain (g),Picking 1 (g),Picking 2 (g)",
      "101,Provider,standard,1000,,,,,400,600",
      "102,Ruby,scored,1100,101,105,1170.00,-70.00,700,400",
      "103,Provider,lost,,,,,,600,",
      "104,Jade,scored,1400,101,105,1170.00,230.00,500,900",
      "105,Provider,standard,1340,,,,,600,740",
    ]
    expect lines_up_to(second, 1)[0].ends_with("Gain (g),Picking 1 (g)")
    expect lines_up_to(second, 1)[3] == "103,Provider,standard,600,,,,,600"
    expect lines_up_to(second, 4) fails e and e.message == "This trial has no picking 4."
  })
}

test "a picking's cell is blank unless its weight is approved, and comes before any loss"
    with scenarios {
  play(() => {
    first = settled_five_plots()
    second = first.next()
    second.settle_row([600, 400, 0, 900])
    second.weigh(105, 740)
    first.lose([102])
    first.send_back(104, :weigh_again)
    expect lines_up_to(second, 2)[2..] == [
      "102,Ruby,lost,,,,,,,",
      "103,Provider,standard,600,,,,,600,0",
      "104,Jade,waiting,,,,,,,900",
      "105,Provider,standard,,,,,,600,",
    ]
  })
}

test "a name that a spreadsheet would take for a number or a formula is marked as text"
    with scenarios, test_tabs {
  play(() => {
    planning = planning_with(["007", "=1+1", `Ruby, "tall"`])
    plant(planning.breeder, planning.id, ["SRJOS"])
    harvest = planning.start()
    harvest.settle_row([100, 400, 300, 200, 100])
    tab = harvest.sam.open_tab("/trials/{harvest.id}/ranking")
    expect tab.texts(css(".ranking a")) == ["007", "=1+1", `Ruby, "tall"`]
    lines = csv.rows(harvest.sam.send(Server.spreadsheet.plots_csv(harvest.id)), ',')
    expect lines[2..=4].map(it => it[1]) == ["'007", "'=1+1", `Ruby, "tall"`]
  })
}
