// Finds the tick that a stroke is aimed at, and keeps the ticks in their places on the screen until
// it ends. All the distances are in pixels.
import browser
import page
import widgets/toasts
import ../state/painting
import ../state/shown

// How the cores were drawn just before a field was entered, and when that was.
data Sight { top: F64, cycle: Int, time: F64 }

// The page's height as a stroke began, and how far down the cores went as its press entered a
// field.
data Hold { page_height: F64 = 0.0, drift: F64 = 0.0 }

var before_entry: Sight? = none
var last_hold = Hold {}

pub live is_holding = painting.stroke is not none

// A page that got shorter could scroll, so Page keeps at least this height.
pub live least_page_height = if @is_holding { @last_hold.page_height } else { 0.0 }

// Timetable is drawn this much higher, which puts the cores back under the pointer.
pub live lift = if @is_holding { @last_hold.drift } else { 0.0 }

pub fn note_before_entry(change: Event) {
  easel = page.rect("#easel") else return
  @before_entry = Sight { top: easel.y, cycle: shown.plan.grid.cycle, time: change.time_stamp }
}

// If this press has entered a field, the cores may have changed since it was aimed.
pub fn begin_at_pointer(event: PointerEvent) {
  if event.button != 0 { return }
  pressed = browser.event_of(event.handle) else panic("a handler has its event")
  var aimed = event
  if @before_entry is some(seen) and seen.time >= pressed.time_stamp {
    aimed.y = event.client_y - seen.top
    if seen.cycle != shown.plan.grid.cycle or aimed.y >= event.height {
      return toasts.show("Your entry changed the timetable, so nothing was painted.")
    }
  }

  (core, tick) = place_of(aimed)
  begin(core, tick, event.id, aimed.y - event.y)
}

pub fn begin_at_cursor() { begin(painting.cursor.core, painting.cursor.tick, none, 0.0) }

fn begin(core: Int, tick: Int, pointer: Int?, drift: F64) {
  whole = page.rect("body") else panic("a page has a body")
  if painting.begin(core, tick, pointer) { @last_hold = Hold { page_height: whole.height, drift } }
}

pub fn follow(event: PointerEvent) {
  (core, tick) = place_of(event)
  painting.move_to(core, tick, event.id)
}

// The core and the tick under the pointer, which may have been dragged outside the easel.
fn place_of(event: PointerEvent) -> (Int, Int) {
  (core_count, cycle) = (shown.plan.grid.cores.size, shown.plan.grid.cycle)
  core = (event.y / event.height * F64(core_count)).floor().to_int_clamped(0, core_count - 1)
  (core, (event.x / event.width * F64(cycle)).floor().to_int_clamped(0, cycle - 1))
}
