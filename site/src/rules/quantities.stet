// What the number fields take, and how their text is read.
import unicode
import ./grid { CoreCount, Cycle, Tick, max_cores, max_cycle }
import ./periods { Budget, Offset, PeriodLength }
import ./plan { Limit, Microseconds }
import ./times { Micros, Rounding, read_micros }
import ./windows { SwitchCost }
import ./words

pub type Quantity =
  | cycle
  | tick_length
  | cores
  | switch_cost
  | period
  | budget
  | offset(period: PeriodLength)
  | limit
  | start(cycle: Cycle)
  | length(cycle: Cycle)

// What a notice calls the quantity.
table label_of(quantity: Quantity) -> Str {
  :cycle       => "Ticks in a cycle"
  :tick_length => "Tick, in µs"
  :cores       => "Cores"
  :switch_cost => "Ticks to switch"
  :period      => "Period"
  :budget      => "Budget"
  :offset(_)   => "Offset"
  :limit       => "Limit, in ticks"
  :start(_)    => "Start"
  :length(_)   => "Length"
}

data Bounds { least: Int, greatest: Int }

table bounds_of(quantity: Quantity) -> Bounds {
  :cycle          => Bounds { least: 1, greatest: max_cycle }
  :tick_length    => Bounds { least: 1, greatest: 1_000_000 }
  :cores          => Bounds { least: 1, greatest: max_cores }
  :switch_cost    => Bounds { least: 0, greatest: 50 }
  :period         => Bounds { least: 1, greatest: 1000 }
  :budget         => Bounds { least: 1, greatest: 1000 }
  :offset(period) => Bounds { least: 0, greatest: period - 1 }
  :limit          => Bounds { least: 1, greatest: 100_000 }
  :start(cycle)   => Bounds { least: 0, greatest: cycle - 1 }
  :length(cycle)  => Bounds { least: 1, greatest: cycle }
}

// What's done with a time that isn't a whole number of ticks. It mustn't make a check easier to
// pass.
table rounding_of(quantity: Quantity) -> Rounding {
  :budget or :switch_cost => :up
  :limit                  => :down
  :period or :offset(_)   => :exact
  else                    => :nearest
}

fn Quantity.describe_bounds(self) -> Text {
  Bounds { least, greatest } = bounds_of(self)
  "“{label_of(self)}” takes a whole number from {least} to {greatest}"
}

fn Quantity.allows(self, number: Int) -> Bool {
  // The limits that a person is told are just those of the plan.
  claim result == match self {
    :cycle => Cycle.of(number) is not none
    :tick_length => Microseconds.of(number) is not none
    :cores => CoreCount.of(number) is not none
    :switch_cost => SwitchCost.of(number) is not none
    :period => PeriodLength.of(number) is not none
    :budget => Budget.of(number) is not none
    :offset(period) => Offset.of(number) is not none and number < period
    :limit => Limit.of(number) is not none
    :start(cycle) => Tick.of(number) is not none and number < cycle
    :length(cycle) => Cycle.of(number) is not none and number <= cycle
  }

  Bounds { least, greatest } = bounds_of(self)
  least <= number <= greatest
}

pub fn Quantity.is_in_ticks(self) -> Bool { self is not (:tick_length | :cores) }

// `rounding` is what to say of a time that wasn't exact, once its ticks have been put to use.
pub data Accepted { number: Int, rounding: Text? = none }
pub data Refused { reason: Text }

pub fn Quantity.read(
  self,
  typed: Str,
  tick_length: Microseconds,
  has_decimal_comma: Bool,
) -> Accepted {
  claim if succeeds { @allows(result.number) }

  plain = in_plain_digits(typed)
  if not has_unit(plain) { return @of_number(whole_number(typed, has_decimal_comma)) }
  if not @is_in_ticks() {
    fail Refused { reason: "{@describe_bounds()}, and not a time." }
  }

  micros = read_micros(plain) catch flaw {
    fail Refused { reason: "{flaw.reason} {@describe_bounds()}, or a time written like 12.5 ms." }
  }

  @of_time(micros, tick_length, unicode.trim(typed))
}

fn Quantity.of_number(self, number: Int?) -> Accepted {
  claim succeeds == (number is some(whole) and @allows(whole))
  claim if succeeds { result.number == number and result.rounding is none }

  if number is some(whole) and @allows(whole) { return Accepted { number: whole } }
  fail Refused { reason: "{@describe_bounds()}." }
}

fn Quantity.of_time(self, micros: Micros, tick_length: Microseconds, typed: Str) -> Accepted {
  spec rounded = rounding_of(self).ticks(micros, tick_length)
  claim succeeds == (rounded is some(count) and @allows(count))
  claim if succeeds { result.number == rounded }

  // The plan is never checked against less than was asked of it, or against another rhythm.
  claim if succeeds {
    match self {
      :budget | :switch_cost => result.number * tick_length >= micros
      :limit => result.number * tick_length <= micros
      :period | :offset(_) => result.number * tick_length == micros
      :cycle | :start(_) | :length(_) | :tick_length | :cores => true
    }
  }

  // One that's exactly some ticks is taken just as they would be.
  claim every count: Int {
    if count * tick_length == micros {
      succeeds == @allows(count) and (fails or result == Accepted { number: count })
    }
  }

  // No time is changed without a word, and there's no word about one that isn't.
  claim if succeeds {
    (result.rounding is none) == (result.number * tick_length == micros)
  }

  label = label_of(self)
  number = rounding_of(self).ticks(micros, tick_length) else {
    tick = "{tick_length} µs, or {words.milliseconds(1, tick_length)} ms"
    fail Refused {
      reason: "{typed} isn't a whole number of ticks, as “{label}” has to be. A tick is {tick}.",
    }
  }

  (ticks, is_exact) = (words.ticks(number), micros % tick_length == 0)
  if not @allows(number) {
    fail Refused {
      reason: "{typed} {if is_exact { "is" } else { "rounds to" }} {ticks}. {@describe_bounds()}.",
    }
  }

  if is_exact { return Accepted { number } }
  became = "{ticks}, which is {words.milliseconds(number, tick_length)} ms"
  Accepted { number, rounding: "{label}: {typed} became {became}." }
}

// Digits may be those of any script.
fn in_plain_digits(typed: Str) -> Text {
  var plain = ""
  for letter in unicode.trim(typed).chars {
    if unicode.digit_value(letter) is some(digit) {
      plain.add("{digit}")
    } else if letter.is_space() {
      plain.add(" ")
    } else if not is_direction_mark(letter) {
      plain.push_char(letter)
    }
  }

  plain
}

// Whether it was meant as a time, even one such as "2 s" that can't be taken.
fn has_unit(plain: Str) -> Bool {
  plain.equals_no_case_ascii("ms")
    or (plain.chars.any(letter => letter.is_digit()) and plain.chars.any(unicode.is_letter))
}

// Someone who writes one and a half as 1,5 may not mean thousands by a comma, so theirs isn't read.
fn whole_number(typed: Str, has_decimal_comma: Bool) -> Int? {
  plain = in_plain_digits(typed)
  if plain.has(',') and (has_decimal_comma or not is_grouped(plain)) { return none }
  plain.replace(",", "").to_int()
}

fn is_direction_mark(letter: Char) -> Bool { letter is '\u{200e}' | '\u{200f}' | '\u{61c}' }

// As in 100,000, or in India 1,00,000.
fn is_grouped(number: Str) -> Bool {
  groups = (number.strip_prefix("+") else number).split(',').list()
  [first, .., last] = groups else return false
  1 <= first.size <= 3
    and not first.starts_with("0")
    and groups[1..].all(group => 2 <= group.size <= 3)
    and last.size == 3
}
