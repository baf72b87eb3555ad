fn plan_with(names: [VarietyName]) -> Plan {
  var made = Plan { standard: "Provider" }
  for name in names { made.add_variety(VarietyDetails { name }) }
  made
}

test "no two varieties share a name, however it's typed" {
  var made = plan_with(["Ruby", "Jade"])
  details = VarietyDetails { name: each("Ruby", " ruby ", "PROVIDER") }
  expect plan_with(["Ruby"]).add_variety(details) fails _
  expect made.change_variety(2, details) fails _
  expect plan_with(["Ruby"]).rename_standard("RUBY") fails _
}

test "a variety can keep its own name" {
  var made = plan_with(["Ruby"])
  made.change_variety(1, VarietyDetails { name: "ruby", remark: "Red pods" })
  expect made.variety(1).details.remark == "Red pods"
}

test "a variety can't be removed while it's planted, and its id isn't used again" {
  var made = plan_with(["Ruby", "Jade"])
  made.rows = [[:standard, :variety(1)]]
  expect made.remove_variety(1) fails _
  made.remove_variety(2)
  made.add_variety(VarietyDetails { name: "Onyx" })
  expect made.varieties.map(it => it.id) == [1, 3]
}

test "a trial has up to 60 varieties" {
  var made = plan_with([])
  for n in 1..=60 { made.add_variety(VarietyDetails { name: "V{n}" }) }
  expect made.add_variety(VarietyDetails { name: "One more" }) fails _
}
