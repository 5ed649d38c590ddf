// Paints and frees windows that are given by number. Unlike a stroke, this never takes a tick from
// another program.
import ./grid { Cycle, ProgramId, Span, Tick }
import ./plan { Plan, is_listed }
import ./windows { Window, windows_of }

pub data Placement { program: ProgramId, core: Int, span: Span, in_every_period: Bool }

pub type Refusal = uneven_period | over_period | taken(tick: Tick, by: ProgramId)

// Whether a tick of its core is in the window, or in one of its copies.
spec fn Placement.wants(self, plan: Plan, tick: Int) -> Bool {
  (cycle, period) = (plan.grid.cycle, plan.program(@program).period)
  any number in 0..if @in_every_period { cycle / period } else { 1 } {
    (tick - @span.start - number * period).floor_mod(cycle) < @span.length
  }
}

spec fn Placement.would_take(self, plan: Plan, tick: Int) -> Bool {
  @wants(plan, tick) and plan.grid.owner(@core, tick) is some(owner) and owner != @program
}

// The one refusal that's due, if any is.
spec fn Placement.is_refused_as(self, plan: Plan, refusal: Refusal) -> Bool {
  period = plan.program(@program).period
  is_uneven = @in_every_period and plan.grid.cycle % period != 0
  is_over = @in_every_period and @span.length > period
  match refusal {
    :uneven_period => is_uneven
    :over_period => not is_uneven and is_over
    :taken(tick, by) => not is_uneven
      and not is_over
      and @would_take(plan, tick)
      and plan.grid.owner(@core, tick) == by
      and every lower in 0..tick { not @would_take(plan, lower) }
  }
}

// Whether a tick is in this window of the plan, or in one of its repeats if those are to go too.
spec fn is_freed(plan: Plan, window: Window, with_repeats: Bool, core: Int, tick: Int) -> Bool {
  core == window.core and any it in windows_of(plan.grid, plan.switch_cost) {
    distance = it.span.start - window.span.start
    it.holds(tick, plan.grid.cycle)
      and (it.program, it.core, it.span.length) == (window.program, core, window.span.length)
      and (distance == 0 or (with_repeats and distance % plan.program(it.program).period == 0))
  }
}

// `replaced` is freed first, in the same change. Returns why it's refused, or none once it's done.
pub fn Placement.apply(self, edit plan: Plan, replaced: Window? = none) -> Refusal? {
  require if replaced is some(window) { window.program == @program }
  require is_listed(plan.programs, @program) and 0 <= @core < plan.grid.cores.size
  require @span.start < plan.grid.cycle and @span.length <= plan.grid.cycle
  claim every refusal: Refusal { (result == refusal) == @is_refused_as(old plan, refusal) }

  // All of the change is made or none of it, and only paint changes.
  claim if result is not none { identical(plan, old plan) }
  claim differs_only_in_paint(plan, old plan)
  claim every core in 0..plan.grid.cores.size {
    every tick in 0..plan.grid.cycle {
      if result is none {
        plan.grid.cores[core][tick]
          == if core == @core and @wants(old plan, tick) {
            some(@program)
          } else if replaced is some(window)
              and is_freed(old plan, window, @in_every_period, core, tick) {
                none
              } else {
                old plan.grid.cores[core][tick]
              }
      }
    }
  }

  // No other program ever loses a tick, or gains one.
  claim spares_others(plan, old plan, @program)

  cycle = plan.grid.cycle
  stride = if @in_every_period { plan.program(@program).period } else { cycle }
  if cycle % stride != 0 { return :uneven_period }
  if @span.length > stride { return :over_period }
  spans = copies(@span, stride, cycle)
  prove every tick in 0..cycle { is_covered(spans, tick, cycle) == @wants(plan, tick) }
  for tick, owner in plan.grid.cores[@core] {
    // The ticks are tried in order, so the one that's named is the lowest.
    invariant every lower in 0..tick { not @would_take(plan, lower) }

    if owner is some(other) and other != @program and is_covered(spans, tick, cycle) {
      return :taken(tick, other)
    }
  }

  if replaced is some(window) { free(edit plan, window, @in_every_period) }
  paint_all(edit plan, @core, spans, @program)
  none
}

pub fn free(edit plan: Plan, window: Window, with_repeats: Bool) {
  require 0 <= window.core < plan.grid.cores.size
  claim differs_only_in_paint(plan, old plan) and spares_others(plan, old plan, window.program)
  claim every core in 0..plan.grid.cores.size {
    every tick in 0..plan.grid.cycle {
      plan.grid.cores[core][tick]
        == if is_freed(old plan, window, with_repeats, core, tick) {
          none
        } else {
          old plan.grid.cores[core][tick]
        }
    }
  }

  freed = repeats_of(plan, window).filter(it => with_repeats or it.span.start == window.span.start)
  spans = freed.map(it => it.span)
  prove every tick in 0..plan.grid.cycle {
    is_covered(spans, tick, plan.grid.cycle)
      == is_freed(plan, window, with_repeats, window.core, tick)
  } by {
    prove is_covered(spans, tick, plan.grid.cycle)
      == any it in freed { it.holds(tick, plan.grid.cycle) }
  }

  paint_all(edit plan, window.core, spans, none)
}

// Whether the cycle is two periods or more, and the window comes again in each of them.
pub fn is_in_every_period(plan: Plan, window: Window) -> Bool {
  (cycle, period) = (plan.grid.cycle, plan.program(window.program).period)
  period < cycle and repeats_of(plan, window).size * period == cycle
}

// The window itself is among them.
fn repeats_of(plan: Plan, window: Window) -> List<Window> {
  period = plan.program(window.program).period
  windows_of(plan.grid, plan.switch_cost).filter(it => {
    (it.program, it.core, it.span.length) == (window.program, window.core, window.span.length)
      and (it.span.start - window.span.start) % period == 0
  })
}

spec fn differs_only_in_paint(after: Plan, before: Plan) -> Bool {
  (after.title, after.tick_length, after.switch_cost)
      == (before.title, before.tick_length, before.switch_cost)
    and (after.programs, after.chains) == (before.programs, before.chains)
    and after.grid.cycle == before.grid.cycle
    and after.grid.cores.size == before.grid.cores.size
}

spec fn spares_others(after: Plan, before: Plan, program: ProgramId) -> Bool {
  every core in 0..before.grid.cores.size {
    every tick in 0..before.grid.cycle {
      (was, now) = (before.grid.owner(core, tick), after.grid.owner(core, tick))
      now == was or ((was is none or was == program) and (now is none or now == program))
    }
  }
}

fn is_covered(spans: [Span], tick: Tick, cycle: Cycle) -> Bool {
  spans.any(span => span.covers(tick, cycle))
}

fn copies(span: Span, stride: Cycle, cycle: Cycle) -> List<Span> {
  claim every tick in 0..cycle {
    is_covered(result, tick, cycle) == any number in 0..cycle / stride {
      (tick - span.start - number * stride).floor_mod(cycle) < span.length
    }
  } by {
    prove every number, it in result {
      it.covers(tick, cycle)
        == ((tick - span.start - number * stride).floor_mod(cycle) < span.length)
    }
  }

  List.filled_by(cycle / stride, number => Span {
    ..span,
    start: (span.start + number * stride) % cycle,
  })
}

fn paint_all(edit plan: Plan, core: Int, spans: [Span], owner: ProgramId?) {
  claim differs_only_in_paint(plan, old plan)
  claim every c in 0..plan.grid.cores.size {
    every t in 0..plan.grid.cycle {
      plan.grid.cores[c][t]
        == if c == core and is_covered(spans, t, plan.grid.cycle) {
          owner
        } else {
          old plan.grid.cores[c][t]
        }
    }
  }

  for span in spans { plan.paint(core, span, owner) }
}
