// The plan that's being edited, which is kept in the browser, and its history.
import storage
import extra/undo { History }
import widgets/toasts
import ../rules/examples
import ../rules/namesakes
import ../rules/plan { Plan }

live store = storage.slot(
  "plan",
  examples.fly_by_wire(),
  from_text: namesakes.read_plan,
  area: :unsent,
  on.outside_change: forget(),
)

var history = History<Plan>.new(max_steps: 200)

pub live saved = @store.value
pub live is_unreadable = @store.is_unreadable
pub live can_undo = @history.can_undo()
pub live can_redo = @history.can_redo()

// This goes up at every change, so that a gesture can tell that the plan has changed under it.
pub var revision = 0

// This goes up only when the change is another tab's.
pub var outside_changes = 0

// Makes a change as one step for Undo. Returns false if it's refused, which the person is told.
pub fn change(make_change: fn(edit Plan)) -> ignorable Bool {
  if reread_and_warn_if_newer(@revision) { return false }
  var edited = copy @saved
  make_change(edit edited)
  if edited != @saved {
    @history.record(@saved)
    keep(edited)
  }

  true
}

pub fn undo_step() {
  if reread_and_warn_if_newer(@revision) { return }
  var edited = copy @saved
  if @history.undo(edit edited) { keep(edited) }
}

pub fn redo_step() {
  if reread_and_warn_if_newer(@revision) { return }
  var edited = copy @saved
  if @history.redo(edit edited) { keep(edited) }
}

// A tab that's asleep misses what others save. If this finds such a save, `revision` goes up.
pub fn reread() { @store.read_again() }

// A change is worked out from the plan at one revision, so making it to a newer one could erase
// another tab's work. Returns true if there is a newer one, and the change mustn't be made.
pub fn reread_and_warn_if_newer(seen_revision: Int) -> Bool {
  reread()
  if @revision == seen_revision { return false }
  toasts.show(
    "Another tab had changed this plan, so your change wasn't made. Here's the latest.",
    kind: :warning,
  )

  true
}

fn keep(edited: Plan) {
  @store.set(edited)
  @revision += 1
}

// Another tab has saved, and an Undo here would erase its work.
fn forget() {
  @history.clear()
  @revision += 1
  @outside_changes += 1
}
