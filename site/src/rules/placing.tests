import ./grid { Grid }
import ./sketches { Doodle, Few, Short, grid_of, plan_of, sketch_of }

// Placing doesn't go by offsets, so these plans have the largest, to show it if it did.
fn offset_plan(drawn: Grid, period: Int) -> Plan { plan_of(drawn, period, offset: period - 1) }

// Places "a" on the first core, once or with a period.
fn placed(cores: [Str], start: Int, length: Int, period: Int? = none) -> (Text, Refusal?) {
  var edited = offset_plan(grid_of(cores), period else 5)
  span = Span { start, length }
  refusal =
    Placement { program: 0, core: 0, span, in_every_period: period is not none }.apply(edit edited)
  (sketch_of(edited.grid).join(" "), refusal)
}

expect placed(["........"], 6, 3) == ("a.....aa", none)
expect placed(["........"], 7, 2, period: 4) == ("a..aa..a", none)
expect placed(["........"], 1, 4, period: 4) == ("aaaaaaaa", none)
expect placed(["........"], 1, 2, period: 8) == (".aa.....", none)
expect placed(["aa...b..", "..aa...."], 1, 3) == ("aaaa.b.. ..aa....", none)

test "a period has to divide the cycle, and hold the window" {
  expect placed(["b......."], 0, 2, period: each(3, 16)) == ("b.......", :uneven_period)
  expect placed(["b......."], 0, 5, period: 4) == ("b.......", :over_period)
}

test "the lowest tick that's in the way is named, though it's the last to be painted" {
  expect placed(["c...b..."], 3, 2, period: 4) == ("c...b...", :taken(0, 2))
}

data Attempt { program: Few, core: Few, start: Short, length: Short, in_every_period: Bool }

fn Attempt.in_cycle(self, cycle: Int) -> Placement {
  span = Span { start: @start % cycle, length: min(@length, cycle) }
  Placement { program: @program, core: @core, span, in_every_period: @in_every_period }
}

// README.md's rule for Place windows, a tick at a time. It changes the cores only if it refuses
// nothing.
fn model(edit cores: List<List<ProgramId?>>, it: Placement, period: Int) -> Refusal? {
  cycle = cores[0].size
  if it.in_every_period and cycle % period != 0 { return :uneven_period }
  if it.in_every_period and it.span.length > period { return :over_period }
  var ticks = List<Int>(), start: Int = it.span.start
  loop {
    for step in 0..it.span.length { ticks.push((start + step) % cycle) }
    start = (start + period) % cycle
    if start == it.span.start or not it.in_every_period { break }
  }

  for tick in ticks.sorted() {
    if cores[it.core][tick] is some(owner) and owner != it.program { return :taken(tick, owner) }
  }

  for tick in ticks { cores[it.core][tick] = it.program }
  none
}

test "placing does what painting a tick at a time would" (doodle: Doodle, attempt: Attempt) {
  for period in 1..=13 {
    var edited = offset_plan(doodle.grid(), period), expected = copy edited.grid.cores
    placement = attempt.in_cycle(doodle.cycle)
    expect placement.apply(edit edited) == model(edit expected, placement, period)
    expect edited.grid.cores == expected
  }
}

// Frees the window of "a" that starts at this tick of the first core, with its repeats.
fn freed(cores: [Str], start: Int, period: Int) -> Text {
  var edited = offset_plan(grid_of(cores), period)
  window = windows_of(edited.grid, 0).first_where(it => it.span.start == start) else panic("none")
  free(edit edited, window, true)
  sketch_of(edited.grid).join(" ")
}

test "a repeat has the same program, core and length, and starts whole periods away" {
  expect freed(["a..aa..a"], 3, 4) == "........"
  expect freed(["a...aa.."], 0, 4) == "....aa.."
  expect freed(["a...b..."], 0, 4) == "....b..."
  expect freed(["a..a...."], 0, 4) == "...a...."
  expect freed(["a.......", "....a..."], 0, 4) == "........ ....a..."
}

test "if the period doesn't divide the cycle, repeats aren't sought in other cycles" {
  expect freed([".a..a.a....a"], 6, 5) == "....a......."
}

fn is_ticked(cores: [Str], period: Int) -> Bool {
  source = offset_plan(grid_of(cores), period)
  is_in_every_period(source, windows_of(source.grid, 0)[0])
}

expect is_ticked(["a..aa..a"], 4) and is_ticked(["a.a.a.a."], each(2, 4))
expect not is_ticked(["a.a.a..."], 2) and not is_ticked(["a..a..a."], 3)
expect not is_ticked(["a......."], each(8, 16)) and not is_ticked(["aaaaaaaa"], 4)

// Whether a window of just this program and length starts at this tick, going by the paint alone.
fn starts_at(owners: [ProgramId?], like: Window, start: Int) -> Bool {
  length = like.span.length
  if length == owners.size { return start == 0 }
  owned = List.filled_by(
    length + 2,
    at => owners[(start - 1 + at).floor_mod(owners.size)] == like.program,
  )
  owned == [false] + List.filled(length, true) + [false]
}

test "editing frees the window and its repeats and then places, or else does nothing" (
  doodle: Doodle,
  attempt: Attempt,
  is_regular: Bool,
) {
  set_time_limit(120s)
  for period in 1..=7 {
    var before = offset_plan(doodle.grid(), period)

    // A doodle seldom has repeats of its own.
    if is_regular {
      regular = Attempt { ..attempt, start: 1, length: 1 + period / 3, in_every_period: true }
      _ = regular.in_cycle(doodle.cycle).apply(edit before)
    }

    for window in windows_of(before.grid, 1) {
      var expected = copy before.grid.cores, removed = copy before, edited = copy before
      starts = List.filled_by(doodle.cycle, start => start).filter(start => {
        (start - window.span.start) % period == 0
          and starts_at(before.grid.cores[window.core], window, start)
      })

      expect is_in_every_period(before, window)
        == (doodle.cycle % period == 0
          and period < doodle.cycle
          and starts.size == doodle.cycle / period)
      for start in starts.filter(it => attempt.in_every_period or it == window.span.start) {
        for step in 0..window.span.length {
          expected[window.core][(start + step) % doodle.cycle] = none
        }
      }

      free(edit removed, window, attempt.in_every_period)
      expect removed.grid.cores == expected
      placement = Placement { ..attempt.in_cycle(doodle.cycle), program: window.program }
      refusal = placement.apply(edit edited, replaced: window)
      expect refusal == model(edit expected, placement, period)
      expect if refusal is none { edited.grid.cores == expected } else { edited == before }
    }
  }
}
