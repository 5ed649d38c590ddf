// One core of the timetable, with its windows.
import ../rules/layout
import ../rules/windows { Window }
import ../state/shown
import ./lanes { Bar, Lane, Scale }

pub view CoreLane(core: Int, scale: Scale) {
  live own_windows = shown.verdicts.windows.filter(window => window.core == core)
  live idle = scale.to - @own_windows.sum(window => Int(window.span.length))

  <Lane>
    view heading() {
      <strong>"Core {core + 1}"</strong>
      <small class="idle">"{@idle} idle"</small>
    }
    <div id="core-{core + 1}" class="core" style.background-size="{scale.percent(1)}% 100%">
      for window in @own_windows key window.span.start {
        <WindowBars window={window} scale={scale}/>
      }
      <Clashes core={core} scale={scale}/>
    </div>
  </Lane>
}

view WindowBars(window: Window, scale: Scale) {
  pieces = layout.pieces_of(window, shown.plan.grid.cycle)

  for index, piece in pieces key index {
    <Bar
      scale={scale}
      from={piece.from}
      to={piece.to}
      class="window"
      class.goes-on={index + 1 < pieces.size}
      class.went-on={index > 0}
      data-program={window.program}
    >
      <span
        class="switching"
        style.width="{Scale { from: piece.from, to: piece.to }.percent(piece.switching)}%"
      ></span>
      <span class="name">{shown.plan.name_of(window.program)}</span>
    </Bar>
  }
}

view Clashes(core: Int, scale: Scale) {
  for it in shown.verdicts.programs key it.program.id {
    for clash in it.clashes key clash.start {
      for tick in clash.start..clash.end() {
        if shown.plan.grid.owner(core, tick) == it.program.id {
          <Bar scale={scale} from={tick} to={tick + 1} class="clash"/>
        }
      }
    }
  }
}

pub view Legend() {
  <p class="legend hint">
    <span><i class="switching"></i>"Switching"</span>
    <span><i class="clash"></i>"On two cores"</span>
  </p>
}
