// Reads what's entered in a field, or says what the field takes. A field that's given a number or a
// Name would refuse the text by itself, but only with "This isn't valid.", so they're given Text.
import browser
import widgets/toasts
import ../rules/entries { Quantity, whole_number }
import ../rules/plan { Name, max_letters }

pub fn number(typed: Str, quantity: Quantity, accept: fn(Int)) {
  match read_number(typed, quantity) {
    some(entered) => accept(entered)
    none => refuse(quantity.advice())
  }
}

pub fn read_number(typed: Str, quantity: Quantity) -> Int? {
  entered = try whole_number(typed, typed.has(',') and is_comma_decimal())
  if quantity.allows(entered) { entered } else { none }
}

pub fn name(typed: Str, accept: fn(Name), noun: Str = "name") {
  match Name.of(typed) {
    some(entered) => accept(entered)
    none => refuse("A {noun} has 1 to {max_letters} letters.")
  }
}

fn is_comma_decimal() -> Bool {
  browser.NumberFormat(browser.navigator.language).format(1.5).has(',')
}

fn refuse(advice: Str) { toasts.show(advice, kind: :warning, duration: 10s) }
