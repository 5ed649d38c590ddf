// The cycle: its cores, and under them each program's periods.
import icons { Icon }
import ../presses/stroke_aim
import ../rules/words
import ../state/form
import ../state/shown
import ./core_lane { Legend }
import ./easel { Easel, Readout }
import ./lanes { Ruler, Scale }
import ./period_lane { PeriodLane }
import ./toolbox { Toolbox }

// With only this many ticks in view, each is wide enough for a finger.
const closest_view = 16

fn max_zoom(cycle: Int) -> Int {
  var zoom = 1
  while cycle / zoom > closest_view { zoom *= 2 }
  zoom
}

pub view Timetable() {
  live cycle = shown.plan.grid.cycle
  live scale = Scale { to: @cycle }
  var chosen_zoom = 1
  live zoom = min(@chosen_zoom, max_zoom(@cycle))

  <section id="timetable" class="panel" style.top="{-stroke_aim.lift}px">
    <header>
      <h2>"Timetable"</h2>
      <p class="hint">
        "Repeats every {words.milliseconds(@cycle, shown.plan.tick_length)} ms. Pick a program, and drag along a core."
      </p>
      <div class="end buttons">
        <button class="small" disabled={shown.plan.programs.is_empty()} on.click={form.open_new()}>
          <Icon name={icons.plus}/>"Place windows"
        </button>
        <button
          class="ghost icon small"
          aria-label="Zoom out"
          data-tip="Zoom out"
          disabled={@zoom == 1}
          on.click={@chosen_zoom = @zoom / 2}
        >
          <Icon name={icons.zoom_out}/>
        </button>
        <button
          class="ghost icon small"
          aria-label="Zoom in"
          data-tip="Zoom in"
          disabled={@zoom == max_zoom(@cycle)}
          on.click={@chosen_zoom = @zoom * 2}
        >
          <Icon name={icons.zoom_in}/>
        </button>
      </div>
    </header>
    <Toolbox/>
    <div class="scroller">
      <div class="board" style.width="{@zoom * 100}%">
        <Ruler scale={@scale} room={12 * @zoom}/>
        <Easel scale={@scale}/>
        if not shown.plan.programs.is_empty() {
          <h3 class="hint">"Working ticks in each period: granted / needed"</h3>
        }
        for verdict in shown.verdicts.programs key verdict.program.id {
          <PeriodLane verdict={verdict} scale={@scale}/>
        }
      </div>
    </div>
    <footer class="row"><Legend/><div class="end"><Readout/></div></footer>
  </section>
}
