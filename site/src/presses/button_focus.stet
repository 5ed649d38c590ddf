// A press on a button gives it the focus, which enters the field that was being typed in. That
// could move the button from under the pointer and lose its click, so the focus waits for the
// click.
import browser
import ../state/pending_typing

var waiting_button: Element? = none

// It's a mousedown's default that moves the focus.
pub fn withhold(mousedown: MouseEvent) {
  @waiting_button = if pending_typing.exists() {
    mousedown.target_element?.closest("button")
  } else {
    none
  }

  if @waiting_button is not none { mousedown.prevent_default() }
}

pub fn give() {
  if @waiting_button.take() is some(button) {
    button.focus(focus_visible: false, prevent_scroll: true)
  }
}

// A release may bring no click, as when a step has been dragged. If one comes, it's before the next
// frame.
pub action give_after_release() {
  restart if running

  if @waiting_button is none { return }
  _ = await Window.next_frame()
  give()
}
