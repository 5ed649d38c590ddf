// The plan that's being edited, which is kept in the browser, and its history.
import storage
import extra/undo { History }
import ../rules/examples
import ../rules/namesakes
import ../rules/plan { Plan }

live store = storage.slot(
  "plan",
  examples.fly_by_wire(),
  from_text: namesakes.read_numbering,
  area: :unsent,
  on.outside_change: forget(),
)

var history = History<Plan>.new(max_steps: 200)

pub live saved = @store.value
pub live is_unreadable = @store.is_unreadable
pub live can_undo = @history.can_undo()
pub live can_redo = @history.can_redo()

// This goes up at every change, so that a gesture can tell that the plan has changed under it.
pub var revision = 0

// Makes a change as one step for Undo.
pub fn change(make_change: fn(edit Plan)) {
  @store.read_again()
  var edited = copy @saved
  make_change(edit edited)
  if edited == @saved { return }
  @history.record(@saved)
  keep(edited)
}

pub fn undo_step() {
  @store.read_again()
  var edited = copy @saved
  if @history.undo(edit edited) { keep(edited) }
}

pub fn redo_step() {
  @store.read_again()
  var edited = copy @saved
  if @history.redo(edit edited) { keep(edited) }
}

fn keep(edited: Plan) {
  @store.set(edited)
  @revision += 1
}

// Another tab has saved, and an Undo here would erase its work.
fn forget() {
  @history.clear()
  @revision += 1
}
