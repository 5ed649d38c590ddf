// Whole plans that come to the page, and files that leave it.
import browser
import json
import widgets/toasts
import ../rules/exporting { csv_of }
import ../rules/namesakes
import ../rules/plan { Plan }
import ./chaining
import ./document

// The largest plan is far smaller than this, so a larger file isn't worth reading.
const max_file_size = 2_000_000

pub fn export_windows() {
  Files.download(File([csv_of(document.saved)], "{document.saved.title} windows.csv"))
}

pub fn save_plan() {
  Files.download(File([json.encode(document.saved)], "{document.saved.title}.json"))
}

pub action open_file(file: File) {
  queue if running

  text = if Files.size(file) <= max_file_size { await Files.read_text(file) } else { none }
  if text is some(contents) and namesakes.repeated_name(contents) is some(name) {
    toasts.show(
      "{Files.name(file)} wasn't opened, since it has two programs called {name}.",
      kind: :error,
    )
  } else if text is some(contents) and json.try_decode<Plan>(contents) is some(opened) {
    open(opened)
  } else {
    toasts.show("{Files.name(file)} isn't a plan that this page can read.", kind: :error)
  }
}

pub fn open(opened: Plan) {
  if opened == document.saved { return }
  if not document.change(it => it = copy opened) { return }
  toasts.show("Opened {opened.title}. Undo brings back what you had.")
  chaining.open(0)
}
