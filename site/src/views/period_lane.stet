// One program's periods, each with the ticks that it's granted out of those that it needs.
import ../rules/grid { ProgramId }
import ../rules/layout
import ../rules/review { ProgramReview }
import ../state/shown
import ./lanes { Bar, Lane, Scale }

pub view PeriodLane(verdict: ProgramReview, scale: Scale) {
  live row = layout.period_row(verdict)
  live budget = verdict.program.budget

  <Lane class="periods" data-program={verdict.program.id}>
    view heading() {
      <span>{verdict.program.name}</span>
      if @row.cycle_count > 1 { <small>"cycle {@row.number} of {@row.cycle_count}"</small> }
    }
    for box in @row.boxes key box.from {
      <Bar
        scale={scale}
        from={box.from}
        to={box.to}
        class="period"
        class.short={box.granted < @budget}
      >
        <span class="figure">"{box.granted} / {@budget}"</span>
      </Bar>
    }
    for clash in verdict.clashes key clash.start {
      <Bar scale={scale} from={clash.start} to={clash.end()} class="clash"/>
    }
    <WorkingTicks program={verdict.program.id} scale={scale}/>
  </Lane>
}

// Underlines the ticks that the figures count.
view WorkingTicks(program: ProgramId, scale: Scale) {
  for window in shown.verdicts.windows key (window.core, window.span.start) {
    if window.program != program { continue }
    for piece in layout.pieces_of(window, shown.plan.grid.cycle) key piece.from {
      <Bar scale={scale} from={piece.from + piece.switching} to={piece.to} class="working"/>
    }
  }
}
