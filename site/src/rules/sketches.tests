// Tests draw a grid as a text for each core, in which "a" is program 0, "b" is program 1, and so
// on. A dot is an idle tick.
import ./grid { Grid, ProgramId, Span }
import ./plan { Plan, Program }
import ./windows { windows_of }

pub fn grid_of(cores: [Str]) -> Grid {
  var drawn = Grid(cores[0].size, cores.size)
  for core, letters in cores {
    for tick, letter in letters.bytes {
      drawn.paint(core, Span { start: tick, length: 1 }, ProgramId.of(Int(letter) - 'a'))
    }
  }

  drawn
}

pub fn sketch_of(drawn: Grid) -> List<Text> {
  drawn.cores.map(owners => owners.map(letter_of).join(""))
}

fn letter_of(owner: ProgramId?) -> Text {
  if owner is some(id) { "abcdefghijkl"[id..id + 1] } else { "." }
}

// In a sketch of one program, a "#" is a tick in which it works.
pub fn working_ticks_of(sketch: Str) -> List<Bool> { sketch.bytes.map(letter => letter == '#') }

// A plan with this paint, whose three programs all have the same needs.
pub fn plan_of(drawn: Grid, period: Int, budget: Int = 1, offset: Int = 0) -> Plan {
  var made = Plan("Test", drawn.cycle, drawn.core_count())
  for id in 0..3 {
    made.put_program(Program { id, name: "{id}", period, budget, offset })
  }

  for window in windows_of(drawn, 0) { made.paint(window.core, window.span, window.program) }
  made
}

// Generated grids are small and have few programs, so that windows often meet, wrap and clash.
pub type Few = Int where 0 <= it <= 2
pub type Short = Int where 1 <= it <= 12
pub data Dab { core: Few, start: Short, length: Short, program: Few }
pub data Doodle { cycle: Short, dabs: List<Dab> }

pub fn Doodle.grid(self) -> Grid {
  var drawn = Grid(@cycle, 3)
  for dab in @dabs {
    span = Span { start: dab.start % @cycle, length: min(dab.length, @cycle) }
    drawn.paint(dab.core, span, dab.program)
  }

  drawn
}
