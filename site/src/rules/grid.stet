// What's painted: which program owns each tick of the cycle on each core.
import json { Json }

pub const max_cycle = 1000
pub const max_cores = 8
pub const max_programs = 12

pub type Cycle = Int where 1 <= it <= max_cycle, "A cycle has 1 to 1000 ticks."
pub type CoreCount = Int where 1 <= it <= max_cores, "A computer has 1 to 8 cores."
pub type Tick = Int where 0 <= it < max_cycle
pub type ProgramId = Int where 0 <= it < max_programs

// Some ticks in a row. Those that are past the end of the cycle go on from its start.
pub data Span { start: Tick, length: Cycle }

pub fn Span.between(one: Tick, other: Tick) -> Span {
  claim result.start == min(one, other) and result.start + result.length == max(one, other) + 1

  Span { start: min(one, other), length: (one - other).abs() + 1 }
}

pub fn Span.end(self) -> Int { @start + @length }

pub fn Span.covers(self, tick: Tick, cycle: Cycle) -> Bool {
  claim if tick < cycle and @start < cycle {
    result == ((tick - @start).floor_mod(cycle) < @length)
  }

  @start <= tick < @end() or tick + cycle < @end()
}

pub type Grid { pub readonly cycle: Cycle, pub readonly cores: List<List<ProgramId?>> }
  claim 1 <= @cores.size <= max_cores
  claim every owners in @cores { owners.size == @cycle }

pub Grid is Json

pub fn Grid.new(cycle: Cycle, core_count: CoreCount) -> Grid {
  idle: List<ProgramId?> = List.filled(cycle, none)
  Grid { cycle, cores: List.filled(core_count, idle) }
}

pub fn Grid.core_count(self) -> CoreCount { @cores.size }

// Nobody owns a tick that's idle, or one that's outside the grid.
pub fn Grid.owner(self, core: Int, tick: Int) -> ProgramId? {
  if 0 <= core < @cores.size and 0 <= tick < @cycle { @cores[core][tick] } else { none }
}

pub fn Grid.painted_ticks(self) -> Int {
  @cores.sum(owners => owners.count(owner => owner is not none))
}

// Gives a span of one core to a program, or with none leaves it idle.
pub fn Grid.paint(edit self, core: Int, span: Span, owner: ProgramId?) {
  require 0 <= core < @cores.size
  claim @cycle == old @cycle and @cores.size == old @cores.size
  claim every c in 0..@cores.size {
    every t in 0..@cycle {
      @cores[c][t] == if c == core and span.covers(t, @cycle) { owner } else { old @cores[c][t] }
    }
  }

  before = @cores[core]
  @cores[core] = List.filled_by(@cycle, t => if span.covers(t, @cycle) { owner } else { before[t] })
}

pub fn Grid.without(self, program: ProgramId) -> Grid {
  claim result.cycle == @cycle and result.cores.size == @cores.size
  claim every c in 0..@cores.size {
    every t in 0..@cycle {
      result.cores[c][t] == if @cores[c][t] == program { none } else { @cores[c][t] }
    }
  }

  cores = @cores.map(owners => owners.map(owner => if owner == program { none } else { owner }))
  Grid { cycle: @cycle, cores }
}

// Whatever still fits stays where it was, and new ticks and cores are idle.
pub fn Grid.resized(self, cycle: Cycle, core_count: CoreCount) -> Grid {
  claim result.cycle == cycle and result.cores.size == core_count
  claim every c in 0..core_count {
    every t in 0..cycle {
      result.cores[c][t] == if c < @cores.size and t < @cycle { @cores[c][t] } else { none }
    }
  }

  cores = List.filled_by(core_count, core => List.filled_by(cycle, tick => @owner(core, tick)))
  Grid { cycle, cores }
}
