import test_tabs
import server/scenarios
import ./main { play }
import ./results { worked_harvest }

test "the spreadsheet has every plot, with blanks and not zeros for what's missing"
    with scenarios, test_tabs {
  play(() => {
    harvest = worked_harvest()
    expect harvest.ada.send(Server.spreadsheet.plots_csv(harvest.id)) fails e
      and e.kind is :forbidden
    tab = harvest.sam.open_tab("/trials/{harvest.id}/rows")
    tab.click("Download as CSV")
    file = copy tab.downloads()[0]
    lines = file.text().replace("\"", "").lines().map(it => Text(it.trim()))
    expect file.name == "Spring.csv" and lines.size == 16
    expect lines[3..=8] == [
      "103,Jade,scored,1000,101,104,1100.00,-100.00",
      "104,Provider,standard,1200,,,,",
      "105,Onyx,unscored,5000,,,,",
      "201,Provider,standard,800,,,,",
      "202,Ruby,scored,1000,201,206,899.50,100.50",
      "203,Provider,lost,,,,,",
    ]
  })
}
