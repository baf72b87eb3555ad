// How the page words the server's values.
import ../../src/model/flagging { Flag, Spread }
import ../../src/model/ranking { Gain }
import ../../src/model/record { Doubt, Loss, Reading }
import ../../src/model/trial { Stage }
import ../../src/roles { Role }
import ../../src/sheet { ShownEntry }

pub table role(given: Role) -> Str {
  :waiting   => "No role yet"
  :student   => "Student"
  :assistant => "Field assistant"
  :breeder   => "Breeder"
}

pub table stage(current: Stage) -> Str {
  :planning => "Planning"
  :harvest  => "Harvest"
  :closed   => "Closed"
}

pub table loss(cause: Loss) -> Str {
  :pests          => "Pests or animals"
  :disease        => "Disease"
  :weather        => "Weather or flooding"
  :no_plants      => "Never came up"
  :spoiled_sample => "Spilled, mixed up or not picked"
}

pub table doubt(reason: Doubt) -> Str {
  :weigh_again       => "Please weigh it again"
  :check_typing      => "Check for a typing slip"
  :check_plot_number => "Check the plot number"
  :look_again        => "Have another look at the plot"
}

pub fn grams(weight: Int) -> Text { "{weight.with_commas()} g" }

// The size of an amount, with its decimals only if it has any.
pub fn exact_grams(amount: Gain) -> Text {
  hundredths = amount.units.abs()
  decimals = match hundredths % 100 {
    0 => ""
    50 => ".5"
    else => ".{hundredths % 100}"
  }

  "{(hundredths / 100).with_commas()}{decimals} g"
}

pub fn gain(amount: Gain) -> Text {
  sign = if amount > 0 { "+" } else if amount < 0 { "−" } else { "" }
  "{sign}{exact_grams(amount)}"
}

pub fn reading(entered: Reading) -> Text {
  match entered {
    :weighed(weight) => grams(weight)
    :lost(cause) => "Lost ({loss(cause).lower_ascii()})"
  }
}

// What goes before a note whose entry has been replaced.
pub fn earlier(entered: Reading) -> Text {
  match entered {
    :weighed(weight) => "Earlier, for {grams(weight)}:"
    :lost(cause) => "Earlier, for a loss ({loss(cause).lower_ascii()}):"
  }
}

pub fn flag(raised: Flag) -> Text {
  match raised {
    :for_variety(direction, others) =>
      "Unusually {direction.name} for its variety (others: {spread(others)})"
    :for_picking(direction) => "Unusually {direction.name} for this picking"
  }
}

fn spread(weights: Spread) -> Text {
  if weights.lightest == weights.heaviest { return grams(weights.heaviest) }
  "{weights.lightest.with_commas()} to {grams(weights.heaviest)}"
}

// What an entry's author did, to follow their name.
pub fn deed(entry: ShownEntry) -> Text {
  match (entry.status, entry.reading) {
    (:submitted, :weighed(weight)) => "entered {grams(weight)}"
    (:submitted, :lost(cause)) => "reported it lost ({loss(cause).lower_ascii()})"
    (:approved, :weighed(weight)) => "approved {grams(weight)}"
    (:approved, :lost(cause)) => "marked it lost ({loss(cause).lower_ascii()})"
    (:sent_back(_), :weighed(weight)) => "sent back {grams(weight)}"
    (:sent_back(_), :lost(_)) => "sent back the loss"
  }
}

// As in "plot 101" or "plots 101, 102".
pub fn plots(numbers: [Int]) -> Text {
  "{if numbers.size == 1 { "plot" } else { "plots" }} {first_numbers(numbers)}"
}

// A list of over eight ends with a count of the rest.
pub fn first_numbers(numbers: [Int]) -> Text {
  listed = numbers[..min(numbers.size, 8)].map(it => "{it}").join(", ")
  if numbers.size > 8 { "{listed} and {numbers.size - 8} more" } else { listed }
}

pub table pickings_up_to(last: Int) -> Text {
  1    => "picking 1"
  2    => "pickings 1 and 2"
  else => "pickings 1 to {last}"
}
