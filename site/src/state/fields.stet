// Reads what's entered in a field, or says what the field takes. A field that's given a number or a
// Name would refuse the text by itself, but only with "This isn't valid.", so they're given Text.
import browser
import ../rules/plan { Microseconds, Name, max_letters }
import ../rules/quantities { Accepted, Quantity }
import ./document
import ./notices

// `accept` returns false if it refuses the number, and then it says why.
pub fn enter_number(typed: Str, quantity: Quantity, accept: fn(Int) -> Bool) {
  accepted = read(typed, quantity, document.saved.tick_length) catch refused {
    return notices.warn(refused.reason)
  }

  if accept(accepted.number) { tell_rounding([accepted]) }
}

pub fn read(typed: Str, quantity: Quantity, tick_length: Microseconds) -> Accepted {
  quantity.read(typed, tick_length, typed.has(',') and is_comma_decimal())
}

pub fn tell_rounding(accepted: [Accepted]) {
  roundings = accepted.filter_map(it => it.rounding)
  if not roundings.is_empty() { notices.explain(roundings.join(" ")) }
}

pub fn enter_name(typed: Str, accept: fn(Name), noun: Str = "name") {
  match Name.of(typed) {
    some(entered) => accept(entered)
    none => notices.warn("A {noun} has 1 to {max_letters} letters.")
  }
}

fn is_comma_decimal() -> Bool {
  browser.NumberFormat(browser.navigator.language).format(1.5).has(',')
}
