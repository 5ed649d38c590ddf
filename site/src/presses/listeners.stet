// Keeps a press to what it was aimed at, though the page may change before the press is over. These
// listeners hear it before any handler does, and each job has its own file.
//
// The events come in these orders, where "entry" is a field's change event. It enters what was
// being typed, and the page is drawn again before the next event.
//
//   Mouse:   pointerdown, mousedown, entry, pointerup, mouseup, click
//   Finger:  pointerdown, pointerup, mousedown, entry, mouseup, click
//
// - double_press.stet knows a second half by its pointerdown or its mousedown, and from then on
//   that press is dropped, up to its click.
// - button_focus.stet puts off the entry, on a button, from after mousedown to just before the
//   click's handler.
// - stroke_aim.stet allows for the entry of a mouse's press on the cores, which Stet makes before
//   pointerdown is heard. It doesn't if an element around the field has `on.input`, and the entry
//   then calls off the stroke. So typing is only heard by listeners on the window.
import browser
import ./button_focus
import ./double_press
import ./stroke_aim

pub fn watch() {
  window.on_pointerdown(event => on_pointerdown(event), capture: true)
  window.on_mousedown(event => on_mousedown(event), capture: true)
  window.on_mouseup(_ => button_focus.give_after_release(), capture: true)
  window.on_click(event => on_click(event), capture: true)
  window.on_change(event => stroke_aim.note_before_entry(event), capture: true)
  window.on_input(_ => double_press.forget_first_half())
}

fn on_pointerdown(event: browser.PointerEvent) {
  double_press.judge_pointerdown(event)
  if double_press.is_dropping { drop(event) }
}

fn on_mousedown(event: MouseEvent) {
  double_press.judge_mousedown(event)
  if double_press.is_dropping { return drop(event) }
  double_press.forget_first_half()
  button_focus.withhold(event)
}

fn on_click(event: MouseEvent) {
  is_by_key = event.detail == 0
  if is_by_key { return }
  if double_press.is_dropping {
    double_press.stop_dropping()
    return drop(event)
  }

  button_focus.give()
  double_press.note_first_half(event)
}

fn drop(event: Event) {
  event.prevent_default()
  event.stop_propagation()
}
