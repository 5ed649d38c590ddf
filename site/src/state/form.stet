// The form that places, edits and removes windows by number.
import ../rules/grid { ProgramId, Span }
import ../rules/placing { Placement, Refusal, free, is_in_every_period }
import ../rules/plan { Microseconds, Plan }
import ../rules/quantities { Accepted, Quantity }
import ../rules/strokes { Cell, window_at }
import ../rules/windows { Window }
import ../rules/words
import ./document
import ./fields
import ./painting

// There's no length until one is typed.
pub data FormValues {
  program: ProgramId,
  core: Int = 0,
  start: Text = "0",
  length: Text? = none,
  in_every_period: Bool = false,
}

// It keeps the plan that it was opened on, since another tab may remove its program or its core.
pub data Form { plan: Plan, revision: Int, first_values: FormValues, edited: Window? }

pub var opened: Form? = none
pub var refusals: List<Text> = []

pub fn Form.length_of(self, entered: FormValues) -> Text {
  suggested = min(@plan.program(entered.program).budget + @plan.switch_cost, @plan.grid.cycle)
  entered.length else "{suggested}"
}

pub fn open_new() {
  first = document.saved.programs.first() else return
  open(FormValues { program: if painting.tool is :brush(id) { id } else { first.id } })
}

pub fn open_window(cell: Cell) {
  window = window_at(document.saved, cell) else return
  first_values = FormValues {
    program: window.program,
    core: window.core,
    start: "{window.span.start}",
    length: "{window.span.length}",
    in_every_period: is_in_every_period(document.saved, window),
  }

  open(first_values, edited: window)
}

fn open(first_values: FormValues, edited: Window? = none) {
  @opened = Form { plan: document.saved, revision: document.revision, first_values, edited }
  @refusals = []
}

pub fn close() { @opened = none }

pub fn place(entered: FormValues) {
  form = begin_attempt() else return
  (cycle, tick_length) = (form.plan.grid.cycle, form.plan.tick_length)
  (some(start), some(length)) = (
    read(entered.start, :start(cycle), tick_length),
    read(form.length_of(entered), :length(cycle), tick_length),
  ) else return
  placement = Placement {
    program: entered.program,
    core: entered.core,
    span: Span { start: start.number, length: length.number },
    in_every_period: entered.in_every_period,
  }

  var changed = copy form.plan
  match placement.apply(edit changed, replaced: form.edited) {
    some(refusal) => @refusals.push(reason(refusal, placement, form.plan))
    none => if finish(changed) { fields.tell_rounding([start, length]) }
  }
}

pub fn remove(with_repeats: Bool) {
  form = begin_attempt() else return
  var changed = copy form.plan
  free(edit changed, form.edited else return, with_repeats)
  finish(changed)
}

// Clears the last attempt's refusals, and refuses this one if the plan has changed. The values were
// chosen for one plan, so they're never tried on another.
fn begin_attempt() -> Form? {
  form = copy (try @opened)
  @refusals = []
  document.reread()
  if document.revision == form.revision { return form }
  @refusals.push(
    "The plan has changed since this form was opened, so your change wasn't made. Cancel to see the latest."
  )

  none
}

fn read(typed: Str, quantity: Quantity, tick_length: Microseconds) -> Accepted? {
  fields.read(typed, quantity, tick_length) catch refused {
    @refusals.push(refused.reason)
    return none
  }
}

fn reason(refusal: Refusal, placement: Placement, source: Plan) -> Text {
  program = source.program(placement.program)
  match refusal {
    :uneven_period => "{program.name} can't be placed in every period, since its period of {program.period} doesn't divide the cycle of {source.grid.cycle}."
    :over_period => "{program.name} can't have {words.ticks(placement.span.length)} in every period, since that's over its period of {program.period}."
    :taken(tick, by) =>
      "Nothing was placed, since {source.name_of(by)} has tick {tick} of core {placement.core + 1}."
  }
}

fn finish(changed: Plan) -> ignorable Bool {
  if not document.change(it => it = copy changed) { return false }
  close()
  true
}
