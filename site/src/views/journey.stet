// Draws one change's way from the sensor to the output, over as many cycles as it takes.
import ../rules/grid { ProgramId }
import ../rules/plan { Chain }
import ../rules/tracing { Hop, Trace }
import ../state/shown
import ./lanes { Bar, Lane, Ruler, Scale }

// With more cycles than this, their lines would hide the drawing.
const max_marked_cycles = 16

pub view Journey(chain: Chain, route: Trace) {
  live scale = Scale { from: route.from, to: route.to }

  <div id="journey">
    <Ruler scale={@scale} room={8}/>
    <div class="hops">
      <Cycles scale={@scale}/>
      for step, hop in route.hops key step {
        <HopLane program={chain.steps[step]} hop={hop} scale={@scale}/>
      }
      <TotalLane route={route} limit={chain.limit} scale={@scale}/>
    </div>
  </div>
}

view Cycles(scale: Scale) {
  cycle = shown.plan.grid.cycle

  if scale.to - scale.from > max_marked_cycles * cycle { return }
  <div class="cycles">
    for number in scale.from / cycle..scale.to / cycle {
      <Bar scale={scale} from={number * cycle} to={(number + 1) * cycle} class="cycle">
        "cycle {number + 1}"
      </Bar>
    }
  </div>
}

view HopLane(program: ProgramId, hop: Hop, scale: Scale) {
  <Lane class="hop" data-program={program}>
    view heading() {
      <span>{shown.plan.name_of(program)}</span>
      <small>"wait {hop.run.reads - hop.ready}, run {hop.run.writes - hop.run.reads}"</small>
    }
    for other in hop.other_runs key other.reads {
      <Bar scale={scale} from={other.reads} to={other.writes} class="other-run"/>
    }
    <Bar scale={scale} from={hop.ready} to={hop.run.reads} class="wait"/>
    <Bar
      scale={scale}
      from={hop.run.reads}
      to={hop.run.writes}
      class="run"
      data-tip="Reads at {hop.run.reads}, and writes at {hop.run.writes}"
    />
  </Lane>
}

view TotalLane(route: Trace, limit: Int, scale: Scale) {
  <Lane class="total">
    view heading() { <strong>"End to end"</strong> }
    <Bar scale={scale} from={route.start} to={route.arrival} class="delay"/>
    if route.arrival > route.start + limit {
      <Bar scale={scale} from={route.start + limit} to={route.arrival} class="late"/>
    }
    <Bar scale={scale} from={route.start} to={route.arrival} class="ends">
      <span>"Sensor at {route.start}"</span><span>"Output at {route.arrival}"</span>
    </Bar>
  </Lane>
}
