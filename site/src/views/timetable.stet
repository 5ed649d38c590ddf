// The cycle: its cores, and under them each program's periods.
import ../rules/words
import ../state/shown
import ./core_lane { Legend }
import ./easel { Easel, Readout }
import ./lanes { Ruler, Scale }
import ./period_lane { PeriodLane }
import ./toolbox { Toolbox }

pub view Timetable() {
  live cycle = shown.plan.grid.cycle
  live scale = Scale { to: @cycle }

  <section id="timetable" class="panel">
    <header>
      <h2>"Timetable"</h2>
      <p class="hint">
        "Repeats every {words.milliseconds(@cycle, shown.plan.tick_length)} ms. Pick a program, and drag along a core."
      </p>
    </header>
    <Toolbox/>
    <div class="scroller">
      <div class="board">
        <Ruler scale={@scale}/>
        <Easel scale={@scale}/>
        if not shown.plan.programs.is_empty() {
          <h3 class="hint">"Working ticks in each period: granted / needed"</h3>
        }
        for verdict in shown.verdicts.programs key verdict.program.id {
          <PeriodLane verdict={verdict} scale={@scale}/>
        }
      </div>
    </div>
    <footer class="row"><Legend/><div class="end"><Readout/></div></footer>
  </section>
}
