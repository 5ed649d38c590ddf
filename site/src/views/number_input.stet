// A field for one of the plan's numbers.
import ../rules/quantities { Quantity }
import ../state/fields

// `accept` is given a number that the quantity allows. It returns false if it makes no use of it.
pub view NumberInput(
  quantity: Quantity,
  number: Int,
  accept: later nonblocking fn(Int) -> Bool,
  ...input,
) {
  // A time ends in "ms", so its keyboard needs letters, which mustn't be corrected.
  takes_times = quantity.is_in_ticks()

  <input
    inputmode={if not takes_times { "numeric" }}
    autocorrect={if takes_times { "off" }}
    value="{number}"
    on.change={fields.enter_number(value, quantity, entered => accept(entered))}
    ...
  />
}
