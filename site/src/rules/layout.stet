// Where things go on a timeline. Each stretch includes `from` and leaves out `to`.
import ./grid { Cycle }
import ./review { ProgramReview }
import ./windows { Window }

pub data Piece { from: Int, to: Int, switching: Int }

// A window that crosses the end of the cycle is drawn in two pieces.
pub fn pieces_of(window: Window, cycle: Cycle) -> List<Piece> {
  (from, to, switching) = (window.span.start, window.span.end(), window.switching)
  if to <= cycle { return [Piece { from, to, switching }] }
  at_end = min(switching, cycle - from)
  [
    Piece { from, to: cycle, switching: at_end },
    Piece { from: 0, to: to - cycle, switching: switching - at_end },
  ]
}

pub data PeriodBox { from: Int, to: Int, granted: Int }

// One of the cycles in which a program's periods fall differently. `number` counts from 1.
pub data PeriodRow { number: Int, cycle_count: Int, boxes: List<PeriodBox> }

// The cycle in which the leanest period begins, so that a short one is always in view.
pub fn period_row(review: ProgramReview) -> PeriodRow {
  (cycle, length) = (review.working.size, review.program.period)
  earlier_cycles = review.leanest().start / cycle
  count = review.periods.size
  var boxes = List<PeriodBox>()

  // The period that leads up to the offset is the last one over again.
  for number in -1..count {
    period = review.periods[number.floor_mod(count)]
    start = review.program.offset + number * length - earlier_cycles * cycle
    (from, to) = (max(start, 0), min(start + length, cycle))
    if from < to { boxes.push(PeriodBox { from, to, granted: period.granted }) }
  }

  PeriodRow { number: earlier_cycles + 1, cycle_count: count * length / cycle, boxes }
}

// Round numbers for a ruler, of which there are at most `room`.
pub fn marks(from: Int, to: Int, room: Int) -> List<Int> {
  step = round_step((to - from).ceil_div(room))
  first = from.ceil_div(step)
  List.filled_by(to.ceil_div(step) - first, index => (first + index) * step)
}

fn round_step(at_least: Int) -> Int {
  var power = 1
  loop {
    for digit in [1, 2, 5] {
      if digit * power >= at_least { return digit * power }
    }

    power *= 10
  }
}
