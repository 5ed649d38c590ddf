// Keeps a press to what it was aimed at.
import browser
import ./painting
import ./pending_typing

// A double click on one of these counts once, even if it's still there for the second half.
const single_use = "dialog button, [role=menuitem], [data-removes]"

// How soon and how near a second press is the rest of a double one, with the distances in pixels.
const double_time = 500ms
const mouse_slip = 5.0
const finger_slip = 32.0

// A dialog counts as a control, since a click outside it closes it.
data Click { control: Element, x: F64, y: F64 }

var last_click: Click? = none
var is_dropped = false

// A button that's been pressed while a field had typing. It gets the focus, which enters the field,
// only once its click has come, since the entry could move it from under the pointer.
var owed_focus: Element? = none

// These listeners hear a press before any handler does.
pub fn watch() {
  window.on_pointerdown(event => on_pointerdown(event), capture: true)
  window.on_mousedown(event => on_mousedown(event), capture: true)
  window.on_mouseup(_ => give_focus_soon(), capture: true)
  window.on_click(event => on_click(event), capture: true)
  window.on_input(_ => @last_click = none)
}

fn on_pointerdown(event: browser.PointerEvent) {
  @is_dropped = @last_click is some(first) and first.is_doubled_by(event) and first.is_spent()
  if @is_dropped { drop(event) }
}

// Only now does the browser tell of a double click, which a person may have set to be slower.
fn on_mousedown(event: MouseEvent) {
  if event.detail > 1 and @last_click is some(first) and first.is_spent() {
    @is_dropped = true
    painting.cancel()
  }

  if @is_dropped { return drop(event) }
  @last_click = none
  @owed_focus = if pending_typing.exists() { event.target_element?.closest("button") } else { none }
  if @owed_focus is not none { event.prevent_default() }
}

fn on_click(event: MouseEvent) {
  is_by_key = event.detail == 0
  if is_by_key { return }
  if @is_dropped {
    @is_dropped = false
    return drop(event)
  }

  give_focus()
  control = event.target_element?.closest("button, dialog") else return
  @last_click = Click { control, x: event.client_x, y: event.client_y }
  await_second_half()
}

// The time runs from when the click's work is drawn, which on a large plan takes longer than this.
action await_second_half() {
  restart if running

  _ = await Window.next_frame()
  await sleep(double_time)
}

fn give_focus() {
  if @owed_focus.take() is some(button) { button.focus(focus_visible: false, prevent_scroll: true) }
}

// A release may bring no click, as when a step has been dragged.
action give_focus_soon() {
  restart if running

  if @owed_focus is none { return }
  _ = await Window.next_frame()
  give_focus()
}

fn drop(event: Event) {
  event.prevent_default()
  event.stop_propagation()
}

fn Click.is_doubled_by(self, press: browser.PointerEvent) -> Bool {
  slip = if press.pointer_type == "mouse" { mouse_slip } else { finger_slip }
  await_second_half.running
    and (press.client_x - @x).abs() <= slip
    and (press.client_y - @y).abs() <= slip
}

// Whether a second press here would do its work again, or would land on what has taken its place.
fn Click.is_spent(self) -> Bool {
  box = @control.get_bounding_client_rect()
  is_still_there =
    box.left - 1.0 <= @x <= box.right + 1.0 and box.top - 1.0 <= @y <= box.bottom + 1.0
  @control.matches(single_use) or not is_still_there
}
