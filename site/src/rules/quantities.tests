test "a whole number is read, with or without its commas" (number: u32) {
  expect whole_number("{number}", true) == Int(number)
  expect whole_number(Int(number).with_commas(), false) == Int(number)
}

test "nothing is rounded" (whole: u16, part: u8) {
  for mark in [".", ","] {
    expect whole_number("{whole}{mark}{part}", true) is none
    expect whole_number("{whole}{mark}{part % 100}", false) is none
  }
}

expect whole_number(each(" 5 ", "+5", "05", "5\u{a0}", "５", "٥", "\u{200e}5"), false) == 5
expect whole_number(each("+100,000", "1,00,000"), false) == 100_000

expect whole_number(each("", "1e2", "1 000", "5.", "1,", ",100", "0,001", "1000,000", "²"), false)
  is none

const in_ticks: List<Quantity> = [
  :cycle, :switch_cost, :period, :budget, :offset(20), :limit, :start(60), :length(60),
]

// What the entry is, or else why it's refused.
fn outcome(quantity: Quantity, typed: Str, tick_length: Microseconds = 500) -> Text {
  accepted = quantity.read(typed, tick_length, false) catch refused { return refused.reason }
  accepted.rounding else "{accepted.number}"
}

fn taken(quantity: Quantity, typed: Str, tick_length: Microseconds) -> Accepted? {
  quantity.read(typed, tick_length, true) catch _ { return none }
}

test "an exact time is taken just as its ticks are" (tick_length: Microseconds) {
  quantity = each(in_ticks)
  Bounds { least, greatest } = bounds_of(quantity)
  for count in [0, least, 7, greatest, greatest + 1] {
    time = "{words.milliseconds(count, tick_length)} ms"
    expect taken(quantity, time, tick_length) == taken(quantity, "{count}", tick_length)
  }
}

test "a time becomes the ticks that a search finds" (millis: u8, part: u16, length: u16) {
  (micros, tick_length) = (1000 * Int(millis) + part % 1000, 100 + Int(length))
  counts = List.filled_by(2600, count => count)
  for quantity in in_ticks + [:offset(1000), :start(1000), :length(1000)] {
    found = match quantity {
      :budget | :switch_cost => counts.first_where(count => count * tick_length >= micros)
      :limit => counts.last_where(count => count * tick_length <= micros)
      :period | :offset(_) => counts.first_where(count => count * tick_length == micros)
      else => counts.min_by(count => ((count * tick_length - micros).abs(), -count))
    }

    accepted = taken(quantity, "{millis}.{(part % 1000).zero_pad(3)}ms", tick_length)
    expect accepted?.number
      == if found is some(count) and quantity.allows(count) { found } else { none }
  }
}

expect outcome(:budget, each(" 3 ms ", "3\u{a0}ms", "3\u{202f}MS", "٣ ms", "\u{200e}３.０ms"))
  == "6"

expect outcome(:budget, " 1.90MS") == "Budget: 1.90MS became 4 ticks, which is 2 ms."
expect outcome(:start(20), "0.2 ms") == "Start: 0.2 ms became 0 ticks, which is 0 ms."
expect outcome(:limit, "100000000 ms", 1_000_000) == "100000"

expect outcome(:cycle, "0.2 ms")
  == "0.2 ms rounds to 0 ticks. “Ticks in a cycle” takes a whole number from 1 to 1000."

expect outcome(:limit, "9223372036854774.999 ms", 1)
  == "9223372036854774.999 ms is 9,223,372,036,854,774,999 ticks. “Limit, in ticks” takes a whole number from 1 to 100000."

expect outcome(:cores, each("1 ms", "1,5 ms"))
  == "“Cores” takes a whole number from 1 to 8, and not a time."
