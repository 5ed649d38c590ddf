// What the number fields take, and how their text is read.
import unicode
import ./grid { CoreCount, Cycle, Tick, max_cores, max_cycle }
import ./periods { Budget, Offset, PeriodLength }
import ./plan { Limit, Microseconds }
import ./windows { SwitchCost }

pub type Quantity =
  | cycle
  | tick_length
  | cores
  | switch_cost
  | period
  | budget
  | offset(period: PeriodLength)
  | limit
  | start(cycle: Cycle)
  | length(cycle: Cycle)

// What a quantity's field is called, and the least and the greatest that it takes.
table terms(quantity: Quantity) -> (Str, Int, Int) {
  :cycle          => ("Ticks in a cycle", 1, max_cycle)
  :tick_length    => ("Tick, in µs", 1, 1_000_000)
  :cores          => ("Cores", 1, max_cores)
  :switch_cost    => ("Ticks to switch", 0, 50)
  :period         => ("Period", 1, 1000)
  :budget         => ("Budget", 1, 1000)
  :offset(period) => ("Offset", 0, period - 1)
  :limit          => ("Limit, in ticks", 1, 100_000)
  :start(cycle)   => ("Start", 0, cycle - 1)
  :length(cycle)  => ("Length", 1, cycle)
}

pub fn Quantity.advice(self) -> Text {
  (label, least, greatest) = terms(self)
  "“{label}” takes a whole number from {least} to {greatest}."
}

pub fn Quantity.allows(self, number: Int) -> Bool {
  // The limits that a person is told are just those of the plan.
  claim result == match self {
    :cycle => Cycle.of(number) is not none
    :tick_length => Microseconds.of(number) is not none
    :cores => CoreCount.of(number) is not none
    :switch_cost => SwitchCost.of(number) is not none
    :period => PeriodLength.of(number) is not none
    :budget => Budget.of(number) is not none
    :offset(period) => Offset.of(number) is not none and number < period
    :limit => Limit.of(number) is not none
    :start(cycle) => Tick.of(number) is not none and number < cycle
    :length(cycle) => Cycle.of(number) is not none and number <= cycle
  }

  (_, least, greatest) = terms(self)
  least <= number <= greatest
}

// Its digits may be those of any script. Someone who writes one and a half as 1,5 may not mean
// thousands by a comma, so theirs isn't read.
pub fn whole_number(typed: Str, has_decimal_comma: Bool) -> Int? {
  var plain = ""
  for letter in unicode.trim(typed).chars {
    if unicode.digit_value(letter) is some(digit) {
      plain.add("{digit}")
    } else if not is_direction_mark(letter) {
      plain.push_char(letter)
    }
  }

  if plain.has(',') and (has_decimal_comma or not is_grouped(plain)) { return none }
  plain.replace(",", "").to_int()
}

fn is_direction_mark(letter: Char) -> Bool { letter is '\u{200e}' | '\u{200f}' | '\u{61c}' }

// As in 100,000, or in India 1,00,000.
fn is_grouped(number: Str) -> Bool {
  groups = (number.strip_prefix("+") else number).split(',').list()
  [first, .., last] = groups else return false
  1 <= first.size <= 3
    and not first.starts_with("0")
    and groups[1..].all(group => 2 <= group.size <= 3)
    and last.size == 3
}
