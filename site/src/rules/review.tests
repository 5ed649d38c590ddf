import ./examples
import ./sketches { Doodle, Few, grid_of }

fn granted(review: Review) -> List<List<Int>> {
  review.programs.map(it => it.periods.map(period => period.granted))
}

test "in the first example, only Displays is short" {
  review = Review.of(examples.fly_by_wire())
  expect granted(review) == [[4, 4, 4], [7, 7, 7], [4, 4, 4], [11, 11], [8, 6], [11]]
  expect review.programs.map(it => it.passes) == [true, true, true, true, false, true]
  expect review.chains[0].delay == :found(Worst { start: 1, delay: 36, repeat: 60 })

  // Air data writes at 25 and Navigation at 46. Displays is short just then, so it writes at 85.
  expect review.chains[1].delay == :found(Worst { start: 1, delay: 84, repeat: 60 })
  expect review.chains.map(it => it.passes) == [true, false]
}

test "a tick on two cores counts once, and the program fails even with its budget" {
  program = Program { id: 0, name: "A", period: 4, budget: 3 }
  review = review_program(grid_of(["aa..", ".aa."]), 0, program)
  expect review.leanest().granted == 3 and not review.passes
}

test "a chain passes at its limit, but not a tick over it, or with a program that fails" {
  var edited = examples.fly_by_wire()
  edited.put_chain(0, Chain { ..edited.chains[0], limit: 36 })
  edited.put_chain(1, Chain { ..edited.chains[0], limit: 35 })
  expect Review.of(edited).chains.map(it => it.passes) == [true, false]
  edited.paint(1, Span { start: 0, length: 1 }, 0)
  expect Review.of(edited).chains.map(it => it.passes) == [false, false]
}

type Brief = Int where 1 <= it <= 6
data Needs { period: Brief, extra_budget: Few }

// Plays the computer a tick at a time, sharing no code with the rules. It returns when the program
// first writes what was ready at `ready`, or none if it never does.
fn play(source: Plan, program: Program, ready: Int) -> Int? {
  cycle = source.grid.cycle
  var held_for = List.filled(source.grid.cores.size, 0), progress = 0, has_data = false

  // It starts early, since the first cycle follows another.
  for now in -3..ready + 2 * cycle * program.period {
    for core, owners in source.grid.cores {
      held_for[core] = if owners[now.floor_mod(cycle)] == program.id {
        held_for[core] + 1
      } else {
        0
      }
    }

    if now % program.period == 0 { progress = 0 }
    if now < 0 or held_for.all(ticks => ticks <= source.switch_cost) { continue }
    if progress == 0 { has_data = now >= ready }
    progress += 1
    if has_data and progress == program.budget { return now + 1 }
  }

  none
}

fn played_delay(source: Plan, start: Int) -> Int? {
  var ready = start + 1
  for id in source.chains[0].steps { ready = try play(source, source.programs[id], ready) }
  ready - start
}

test "the longest delay is the one that playing every start finds" (
  doodle: Doodle,
  cost: Few,
  needs: [Needs; 3],
  picks: [Few; 3],
) {
  var source = Plan("Generated", doodle.cycle, 3)
  source.switch_cost = cost
  for id, need in needs {
    source.put_program(Program {
      id,
      name: "{id}",
      period: need.period,
      budget: need.extra_budget + 1,
    })
  }

  for window in windows_of(doodle.grid(), 0) {
    source.paint(window.core, window.span, window.program)
  }

  // The chain is made of programs that run, if there are any, or it would nearly always be blocked.
  running = source.programs.filter(program => play(source, program, 0) is not none)
  choices = if running.is_empty() { source.programs } else { running }
  source.add_chain(Chain {
    name: "Chain",
    limit: 9,
    steps: picks.map(pick => choices[pick % choices.size].id),
  })

  match Review.of(source).chains[0].delay {
    :found(worst) => {
      played =
        List.filled_by(worst.repeat + 20, start => played_delay(source, start) else panic("lost"))
      expect played.max() == worst.delay and played.find(worst.delay) == worst.start
    }
    other => { expect other is :blocked(_) and running.is_empty() }
  }
}
