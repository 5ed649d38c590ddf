// One program's periods, each with the ticks that it's granted out of those that it needs.
import ../rules/layout
import ../rules/review { ProgramReview }
import ./lanes { Bar, Lane, Scale }

pub view PeriodLane(verdict: ProgramReview, scale: Scale) {
  live row = layout.period_row(verdict)
  live budget = verdict.program.budget

  <Lane class="periods" data-program={verdict.program.id}>
    view heading() {
      <span>{verdict.program.name}</span>
      if @row.cycle_count > 1 { <small>"cycle {@row.number} of {@row.cycle_count}"</small> }
    }
    for box in @row.boxes key box.from {
      <Bar
        scale={scale}
        from={box.from}
        to={box.to}
        class="period"
        class.short={box.granted < @budget}
      >
        <span
          class="fill"
          style.width="{Scale { to: @budget }.percent(min(box.granted, @budget))}%"
        ></span>
        <span class="figure">"{box.granted} / {@budget}"</span>
      </Bar>
    }
  </Lane>
}
