// What's been typed in a field of the plan, and not yet entered.
//
// The browser has one history of typing for the whole page, which goes back past every entry. It
// knows nothing of the text that the page has put in a field since, so its older steps make up text
// that nobody typed. The browser's Undo and Redo are therefore kept to the typing that's pending.
import browser

// The field has held each of `texts` since it was last entered, beginning with the plan's own.
data Draft { field: HTMLInputElement, texts: List<Text> }

var draft: Draft? = none

// A field that's removed, as by another tab's change, may go without a word.
pub fn exists() -> Bool { @draft is some(held) and held.field.is_connected }

pub fn watch() {
  window.on_beforeinput(event => before_edit(event))
  window.on_input(event => after_edit(event))

  // These two enter a field. Its change event won't do, since there's none if the text is the same.
  window.on_keydown(event => if event.key == "Enter" and not event.is_composing { end(event) })
  window.on_focusout(event => end(event))
}

fn before_edit(event: InputEvent) {
  field = event.target?.as<HTMLInputElement>() else return
  if event.input_type is "insertLineBreak" | "insertParagraph" { return }

  // The form's fields aren't the plan's. They keep just what was typed, and nothing's entered until
  // Place, so there the browser's history is true, and may go back from one field to another.
  if field.matches("dialog input") { return }
  var texts = texts_of(event)
  is_at_start = texts.first() == field.value and event.input_type == "historyUndo"
  if is_from_history(event) and (texts.is_empty() or is_at_start) { return event.prevent_default() }
  texts.push(field.value)
  @draft = Draft { field, texts }
}

// One of the browser's steps may join the typing before an entry to the typing after it.
fn after_edit(event: Event) {
  texts = texts_of(event)
  if is_from_history(event) and @draft?.field is some(field) and texts.first() is some(first) {
    if not texts.has(field.value) { field.value = first }
  }
}

fn end(event: Event) {
  if not texts_of(event).is_empty() { @draft = none }
}

// It's empty unless the event's own field has typing that's pending.
fn texts_of(event: Event) -> List<Text> {
  if @draft is some(held) and held.field.is_same_node(event.target_element) {
    held.texts
  } else {
    []
  }
}

fn is_from_history(event: Event) -> Bool {
  event.as<InputEvent>()?.input_type is some("historyUndo" | "historyRedo")
}
