// Whole plans that come to the page, and files that leave it.
import browser
import json
import locale
import widgets/toasts
import ../rules/examples
import ../rules/exporting { csv_of }
import ../rules/namesakes { Renaming }
import ../rules/plan { Name, Plan }
import ./chaining
import ./document

// The largest plan is far smaller than this, so a larger file isn't worth reading.
const max_file_size = 2_000_000

// A plan that's to take the present one's place.
pub data Arrival { plan: Plan, is_from_file: Bool = false, renamings: List<Renaming> = [] }

// The answer is about the plan that had this title and revision, and not about any later one.
pub data Question { arrival: Arrival, title: Name, revision: Int }

pub var question: Question? = none

// The plan that this tab last saved to a file, or opened from one.
var last_filed: Plan? = none

pub fn export_windows() {
  Files.download(File([csv_of(document.saved)], "{document.saved.title} windows.csv"))
}

pub fn save_plan() {
  Files.download(File([json.encode(document.saved)], "{document.saved.title}.json"))
  @last_filed = document.saved
}

pub action open_file(file: File) {
  queue if running

  text = if Files.size(file) <= max_file_size { await Files.read_text(file) } else { none }
  if text is some(contents) and namesakes.read_numbering(contents) is some(reading) {
    offer(Arrival { plan: reading.plan, is_from_file: true, renamings: reading.renamings })
  } else {
    toasts.show("{Files.name(file)} isn't a plan that this page can read.", kind: :error)
  }
}

pub fn start_from(example: Plan) { offer(Arrival { plan: example }) }

// Undo doesn't outlast a reload, so this asks first unless the present plan can be had again.
fn offer(arrival: Arrival) {
  if document.reread_and_warn_if_newer(document.revision) { return }
  present = document.saved
  if present == arrival.plan or present == @last_filed or examples.is_example(present) {
    open(arrival)
  } else {
    @question = Question { arrival, title: present.title, revision: document.revision }
  }
}

pub fn go_on(saves_first: Bool) {
  asked = @question.take() else return
  if document.reread_and_warn_if_newer(asked.revision) { return }
  if saves_first { save_plan() }
  open(asked.arrival)
}

pub fn cancel() { @question = none }

fn open(arrival: Arrival) {
  if arrival.plan != document.saved {
    if not document.change(it => it = copy arrival.plan) { return }
    toasts.show("Opened {arrival.plan.title}. Undo brings back what you had.")
    chaining.open(0)
  }

  if arrival.is_from_file { @last_filed = arrival.plan }
  if not arrival.renamings.is_empty() {
    changes = arrival.renamings.map(it => "the {it.bearer.name} “{it.from}” is now “{it.to}”")
    toasts.show("Names have to differ, so {locale.list(changes)}.", kind: :warning, duration: 0s)
  }
}
