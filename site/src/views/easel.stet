// The cores as a surface to paint on, by a pointer or by the keys.
import browser
import page
import widgets/toasts
import ../rules/grid { Span }
import ../rules/strokes { Cell, window_at }
import ../rules/words
import ../state/painting
import ../state/shown
import ./core_lane { CoreLane }
import ./lanes { Scale }

// How the cores were drawn just before a field was entered, and when that was.
data Sight { top: F64, cycle: Int, time: F64 }

var before_entry: Sight? = none

pub view Easel(scale: Scale) {
  live core_count = shown.plan.grid.cores.size

  <div class="cores">
    for core in 0..@core_count { <CoreLane core={core} scale={scale}/> }
    <div
      id="easel"
      role="application"
      tabindex="0"
      aria-label="Cores. The arrows move, and Space begins and ends a stroke."
      class.moves={painting.tool == :mover}
      on.mount={browser.window.on_change(event => note_entry(event), capture: true)}
      on.pointerdown={press(event)}
      on.pointermove={follow(event)}
      on.pointerup={painting.finish(event.id)}
      on.pointercancel={painting.cancel()}
      on.blur={painting.cancel()}
      on.keydown={press_key(event)}
    >
      <div
        id="cursor"
        style.left="{scale.position(painting.cursor.tick)}%"
        style.width="{scale.percent(1)}%"
        style.top="{Scale { to: @core_count }.percent(painting.cursor.core)}%"
        style.height="{Scale { to: @core_count }.percent(1)}%"
      ></div>
    </div>
  </div>
}

// The core and the tick under the pointer, which may have been dragged outside the grid.
fn place_of(event: PointerEvent) -> (Int, Int) {
  (core_count, cycle) = (shown.plan.grid.cores.size, shown.plan.grid.cycle)
  core = (event.y / event.height * F64(core_count)).floor().to_int_clamped(0, core_count - 1)
  (core, (event.x / event.width * F64(cycle)).floor().to_int_clamped(0, cycle - 1))
}

fn note_entry(event: Event) {
  easel = page.rect("#easel") else return
  @before_entry = Sight { top: easel.y, cycle: shown.plan.grid.cycle, time: event.time_stamp }
}

// A mouse's press enters a field before this hears of it, so the cores may have changed since it
// was aimed.
fn press(event: PointerEvent) {
  if event.button != 0 { return }
  pressed = browser.event_of(event.handle) else panic("a handler has its event")
  var aimed = event, drift = 0.0
  if @before_entry is some(seen) and seen.time >= pressed.time_stamp {
    aimed.y = event.client_y - seen.top
    drift = aimed.y - event.y
    if seen.cycle != shown.plan.grid.cycle or aimed.y >= event.height {
      return toasts.show("Your entry changed the timetable, so nothing was painted.")
    }
  }

  (core, tick) = place_of(aimed)
  painting.begin(core, tick, event.id, drift)
}

fn follow(event: PointerEvent) {
  (core, tick) = place_of(event)
  painting.move_to(core, tick, event.id)
}

fn press_key(event: KeyEvent) {
  Cell { core, tick } = painting.cursor
  stride = if event.shift { 10 } else { 1 }
  match event.key {
    "ArrowLeft" => painting.move_to(core, tick - stride)
    "ArrowRight" => painting.move_to(core, tick + stride)
    "ArrowUp" => painting.move_to(core - 1, tick)
    "ArrowDown" => painting.move_to(core + 1, tick)
    "Home" => painting.move_to(core, 0)
    "End" => painting.move_to(core, shown.plan.grid.cycle - 1)
    " " | "Enter" if event.repeat => {}
    " " | "Enter" => if painting.stroke is none {
      painting.begin(core, tick)
    } else {
      painting.finish()
    }
    "Escape" => painting.cancel()
    else => return
  }

  event.prevent_default()
  Window.scroll_into_view("cursor")
}

// Says what's under the cursor.
pub view Readout() {
  <p id="readout" class="hint" role="status">{describe(painting.cursor)}</p>
}

fn describe(cell: Cell) -> Text {
  place = "Core {cell.core + 1}, tick {cell.tick}"
  window = window_at(shown.plan, cell) else return "{place}: idle"
  Span { start, length } = window.span
  name = shown.plan.name_of(window.program)
  "{place}: {name} has {words.ticks(length)} from tick {start}, and works for {window.working()}"
}
