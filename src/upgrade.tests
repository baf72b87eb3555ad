// Data from before a trial could have several pickings.
import server/scenarios
import ./helpers { old_harvest }
import ./main { play_with }
import ./model/flagging { Spread }
import ./sheet
import ./spreadsheet

with scenarios

// The last release with one weight to a plot saved this. Spring's row is SRSJS, and its weights of
// 400, 700, 600, 500 and 600 g are approved. Plot 102 was first entered as 70 g, and sent back.
const old_data = embed "old_data/one_picking/"

// That release sent this for it.
const old_lines: List<Text> = [
  "\u{feff}Plot,Variety,Result,Weight (g),Left standard,Right standard,Standards' average (g),Gain (g)",
  "101,Provider,standard,400,,,,",
  "102,Ruby,scored,700,101,103,500.00,200.00",
  "103,Provider,standard,600,,,,",
  `"104","Jade","scored","500","103","105","600.00","-100.00"`,
  "105,Provider,standard,600,,,,",
]

test "an earlier release's harvest opens with the same ranking, histories and spreadsheet" {
  play_with(old_data, () => {
    harvest = old_harvest()
    expect harvest.ranking() == [(1, "Ruby", 200), (2, "Jade", -100)]
    expect harvest.sam.send(Server.spreadsheet.plots_csv(harvest.id))
      == old_lines.map(it => "{it}\r\n").join("")

    histories =
      [101, 102, 103, 104, 105].map(it => harvest.ada.send(Server.sheet.history(harvest.id, 1, it)))
    expect histories.map(it => it.size) == [2, 4, 2, 2, 2]
    expect histories[1].map(it => (it.author, it.reading, it.status, it.note)) == [
      ("Breeder", :weighed(700), :approved, ""),
      ("Ada", :weighed(700), :submitted, ""),
      ("Breeder", :weighed(70), :sent_back(:check_typing), ""),
      ("Ada", :weighed(70), :submitted, "wet pods"),
    ]
  })
}

test "an earlier release's harvest takes a second picking, which is flagged only against itself" {
  play_with(old_data, () => {
    first = old_harvest()
    second = first.next()
    second.weigh_row([100, 110, 120, 130, 500])
    numbers = [101, 102, 103, 104, 105]
    expect numbers.map(it => second.plot(it).flag)
      == [none, none, none, none, :for_variety(:heavy, Spread { lightest: 100, heaviest: 120 })]
    expect numbers.all(it => first.plot(it).flag is none)
  })
}
