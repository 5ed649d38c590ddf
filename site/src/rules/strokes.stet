// What a drag across the timetable does to the plan.
import ./grid { ProgramId, Span, Tick }
import ./plan { Plan }
import ./windows { Window, windows_of }

pub type Tool = brush(ProgramId) | eraser | mover
pub data Cell { core: Int, tick: Tick }
pub data Stroke { tool: Tool, from: Cell, to: Cell }

// Paint stays on the core where it began, so that an unsteady hand can't make a clash.
pub fn Stroke.apply(self, edit plan: Plan) {
  claim plan.programs == old plan.programs and plan.chains == old plan.chains
  claim plan.switch_cost == old plan.switch_cost and plan.tick_length == old plan.tick_length
  claim plan.title == old plan.title
  claim plan.grid.cycle == old plan.grid.cycle and plan.grid.cores.size == old plan.grid.cores.size
  claim every core in 0..plan.grid.cores.size {
    every tick in 0..plan.grid.cycle {
      if @from.tick < plan.grid.cycle and @to.tick < plan.grid.cycle {
        (before, after) = (old plan.grid.cores[core][tick], plan.grid.cores[core][tick])
        is_crossed =
          core == @from.core and min(@from.tick, @to.tick) <= tick <= max(@from.tick, @to.tick)
        match @tool {
          :brush(program) => after == if is_crossed { some(program) } else { before }
          :eraser => after == if is_crossed { none } else { before }
          :mover => after == before or core == @from.core or core == @to.core
        }
      }
    }
  }

  span = Span.between(@from.tick, @to.tick)
  match @tool {
    :brush(program) => plan.paint(@from.core, span, program)
    :eraser => plan.paint(@from.core, span, none)
    :mover => move_window(edit plan, @from, @to)
  }
}

pub fn window_at(plan: Plan, cell: Cell) -> Window? {
  windows_of(plan.grid, plan.switch_cost).first_where(window => {
    window.core == cell.core and window.span.covers(cell.tick, plan.grid.cycle)
  })
}

fn move_window(edit plan: Plan, from: Cell, to: Cell) {
  window = window_at(plan, from) else return
  start = (window.span.start + to.tick - from.tick).floor_mod(plan.grid.cycle)
  plan.paint(from.core, window.span, none)
  plan.paint(to.core, Span { ..window.span, start }, window.program)
}
