// The cores as a surface to paint on, by a pointer or by the keys.
import ../presses/stroke_aim
import ../rules/grid { Span }
import ../rules/strokes { Cell, window_at }
import ../rules/words
import ../state/painting
import ../state/shown
import ./core_lane { CoreLane }
import ./lanes { Scale }

pub view Easel(scale: Scale) {
  live core_count = shown.plan.grid.cores.size

  <div class="cores">
    for core in 0..@core_count { <CoreLane core={core} scale={scale}/> }
    <div
      id="easel"
      role="application"
      tabindex="0"
      aria-label="Cores. The arrows move, and Space begins and ends a stroke."
      class.moves={painting.tool == :mover}
      on.pointerdown={stroke_aim.begin_at_pointer(event)}
      on.pointermove={stroke_aim.follow(event)}
      on.pointerup={painting.finish(event.id)}
      on.pointercancel={painting.cancel()}
      on.blur={painting.cancel()}
      on.keydown={press_key(event)}
    >
      <div
        id="cursor"
        style.left="{scale.position(painting.cursor.tick)}%"
        style.width="{scale.percent(1)}%"
        style.top="{Scale { to: @core_count }.percent(painting.cursor.core)}%"
        style.height="{Scale { to: @core_count }.percent(1)}%"
      ></div>
    </div>
  </div>
}

fn press_key(event: KeyEvent) {
  Cell { core, tick } = painting.cursor
  stride = if event.shift { 10 } else { 1 }
  match event.key {
    "ArrowLeft" => painting.move_to(core, tick - stride)
    "ArrowRight" => painting.move_to(core, tick + stride)
    "ArrowUp" => painting.move_to(core - 1, tick)
    "ArrowDown" => painting.move_to(core + 1, tick)
    "Home" => painting.move_to(core, 0)
    "End" => painting.move_to(core, shown.plan.grid.cycle - 1)
    " " | "Enter" if event.repeat => {}
    " " | "Enter" => if painting.stroke is none {
      stroke_aim.begin_at_cursor()
    } else {
      painting.finish()
    }
    "Escape" => painting.cancel()
    else => return
  }

  event.prevent_default()
  Window.scroll_into_view("cursor")
}

// Says what's under the cursor.
pub view Readout() {
  <p id="readout" class="hint" role="status">{describe(painting.cursor)}</p>
}

fn describe(cell: Cell) -> Text {
  place = "Core {cell.core + 1}, tick {cell.tick}"
  window = window_at(shown.plan, cell) else return "{place}: idle"
  Span { start, length } = window.span
  name = shown.plan.name_of(window.program)
  "{place}: {name} has {words.ticks(length)} from tick {start}, and works for {window.working()}"
}
