import unicode

fn plan_with(names: [VarietyName]) -> Plan {
  var made = Plan { standard: "Provider" }
  for name in names { made.add_variety(VarietyDetails { name }) }
  made
}

test "no two varieties share a name, however it's typed" {
  var made = plan_with(["Ruby", "Jade"])
  details = VarietyDetails { name: each("Ruby", " ruby ", "PROVIDER") }
  expect plan_with(["Ruby"]).add_variety(details) fails _
  expect made.change_variety(2, details) fails _
  expect plan_with(["Ruby"]).rename_standard("RUBY") fails _
}

// Each of these reads as one space. The first few are all of Unicode's white space.
const gaps: List<Text> = [
  " ", "\t", "\n", "\u{b}", "\u{c}", "\r", "\u{85}", "\u{a0}", "\u{1680}", "\u{2000}", "\u{2001}",
  "\u{2002}", "\u{2003}", "\u{2004}", "\u{2005}", "\u{2006}", "\u{2007}", "\u{2008}", "\u{2009}",
  "\u{200a}", "\u{2028}", "\u{2029}", "\u{202f}", "\u{205f}", "\u{3000}", "\u{2800}", "  ",
  " \u{200b} ",
]

const unseen: List<Text> = [
  "", "\u{200b}", "\u{200c}", "\u{200d}", "\u{2060}", "\u{feff}", "\u{ad}", "\u{200e}", "\u{202c}",
  "\u{34f}", "\u{fe0f}", "\u{3164}", "\u{e0041}", "\u{fff9}", "\u{1}", "\u{7f}",
]

// No two of these read the same, but for the Cyrillic letter, which is of another alphabet.
table Reads | letters: Str {
  plain     | "a b"
  joined    | "ab"
  accented  | "a\u{301} b"
  cyrillic  | "\u{430} b"
}

data Typing {
  reads: Reads,
  is_upper: Bool,
  is_composed: Bool,
  is_padded: Bool,
  gap: u8,
  hidden: [u8; 3],
}

fn Typing.name(self) -> VarietyName {
  cased = if @is_upper { unicode.upper(@reads.letters) } else { Text(@reads.letters) }
  letters = if @is_composed { unicode.nfc(cased) } else { cased }
  var typed = ""
  for at, c in (if @is_padded { " {letters} " } else { letters }).chars.list() {
    typed.add(if c == ' ' { gaps[@gap % gaps.size] } else { "{c}" })
    typed.add(unseen[@hidden[at % 3] % unseen.size])
  }

  typed
}

test "a name is refused just when it reads as another's, however either is typed" (
  first: Typing,
  second: Typing,
  is_standards: Bool,
) {
  var made = plan_with(["Ruby"])
  if is_standards {
    made.rename_standard(first.name())
  } else {
    made.add_variety(VarietyDetails { name: first.name() })
  }

  for typing in [second, Typing { ..second, reads: first.reads }] {
    (details, is_taken) = (VarietyDetails { name: typing.name() }, typing.reads == first.reads)
    expect is_refused(made, it => it.add_variety(details)) == is_taken
    expect is_refused(made, it => it.change_variety(1, details)) == is_taken
    expect is_refused(made, it => it.rename_standard(details.name))
      == (is_taken and not is_standards)
  }
}

fn is_refused(take tried: Plan, change: fn(edit Plan) fails calls.CallError) -> Bool {
  change(edit tried) catch _ { return true }
  false
}

test "a variety can keep its own name" {
  var made = plan_with(["Ruby"])
  made.change_variety(1, VarietyDetails { name: "ruby", remark: "Red pods" })
  expect made.variety(1).details.remark == "Red pods"
}

test "a variety can't be removed while it's planted, and its id isn't used again" {
  var made = plan_with(["Ruby", "Jade"])
  made.rows = [[:standard, :variety(1)]]
  expect made.remove_variety(1) fails _
  made.remove_variety(2)
  made.add_variety(VarietyDetails { name: "Onyx" })
  expect made.varieties.map(it => it.id) == [1, 3]
}

test "a trial has up to 60 varieties" {
  var made = plan_with([])
  for n in 1..=60 { made.add_variety(VarietyDetails { name: "V{n}" }) }
  expect made.add_variety(VarietyDetails { name: "One more" }) fails _
}
