// Times that are typed in milliseconds, and the ticks that they become.
import ./plan { Microseconds }

pub type Micros = Int where it >= 0

pub table Flaw | reason: Str {
  sign         | "A time can't have a sign."
  comma        | "A time can't have a comma."
  unit         | "A time has to end in ms."
  decimals     | "A time can have one to three digits after its point."
  digits       | "A time has to be in digits, with one before any point."
  too_long     | "That time is too long."
}

// Three decimals are whole microseconds, so nothing is lost here. The digits have to be ASCII.
pub fn read_micros(text: Str) -> Micros {
  if text.chars.any(letter => letter is '+' | '-' | '−') { fail Flaw.sign }
  if text.has(',') { fail Flaw.comma }
  lower = text.lower_ascii()
  number = lower.strip_suffix("ms") else fail Flaw.unit
  (whole, decimals) = number.trim_end().cut('.')
  micros_of(whole, decimals else "0")
}

fn micros_of(whole: Str, decimals: Str) -> Micros {
  spec place = if decimals.size == 1 { 100 } else if decimals.size == 2 { 10 } else { 1 }
  claim if succeeds {
    result == 1000 * value_of_digits(whole, 10) + place * value_of_digits(decimals, 10)
  }

  if whole.is_empty() or not whole.bytes.all(byte => byte.is_digit()) { fail Flaw.digits }
  if not 1 <= decimals.size <= 3 { fail Flaw.decimals }
  part = decimals.bytes.parse_digits(10) else fail Flaw.decimals
  millis = whole.bytes.parse_digits_max(10, Int.max_value() / 1000 - 1) else fail Flaw.too_long
  1000 * millis + part * 10.pow(3 - decimals.size)
}

pub type Rounding = up | down | nearest | exact

// It's none if the time has to be exact, and isn't.
pub fn Rounding.ticks(self, micros: Micros, tick_length: Microseconds) -> Int? {
  claim (result is none) == (self == :exact and micros % tick_length != 0)
  claim if result is some(count) {
    excess = count * tick_length - micros
    match self {
      :up => 0 <= excess < tick_length
      :down => -tick_length < excess <= 0
      :nearest => -tick_length < 2 * excess <= tick_length  // A half goes up.
      :exact => excess == 0
    }
  }

  (whole, rest) = (micros / tick_length, micros % tick_length)
  if rest == 0 { return whole }
  match self {
    :up => whole + 1
    :down => whole
    :nearest => if 2 * rest >= tick_length { whole + 1 } else { whole }
    :exact => none
  }
}
