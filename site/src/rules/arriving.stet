// What a chain's delay means, in terms of the ticks that each of its steps is given. Nothing here
// runs. The claims in review.stet hold the search in delays.stet to it.
import ./delays { Worst, arrival, delay_at, max_starts, repeats_at }
import ./periods { Supply, is_multiple, run_takes_its_budget }
import ./rhythm { Rhythm, passes_on, passing_is_exact }

part proofs/arriving

// Whether data that's ready at one moment leaves the first `count` steps at another.
pub spec fn arrives(steps: [Supply], count: Int, ready: Int, arrived: Int) -> Bool {
  require 0 <= count <= steps.size
  decreases count

  if count == 0 { return arrived == ready }
  any handed in ready..arrived {
    arrives(steps, count - 1, ready, handed) and passes_on(steps[count - 1], handed, arrived)
  }
}

// A change during the tick `start` can be read from the next tick.
pub spec fn takes(steps: [Supply], start: Int, delay: Int) -> Bool {
  arrives(steps, steps.size, start + 1, start + delay)
}

pub spec fn takes_at_most(steps: [Supply], start: Int, limit: Int) -> Bool {
  any delay in 0..=limit { takes(steps, start, delay) }
}

// Every change, in every cycle to come, reaches the output within the limit.
pub spec fn is_always_within(steps: [Supply], limit: Int) -> Bool {
  every start: Int {
    if start >= 0 { takes_at_most(steps, start, limit) }
  }
}

pub spec fn all_line_up(steps: [Supply], moment: Int) -> Bool {
  every step in steps { step.lines_up(moment) }
}

pub spec fn is_too_long(steps: [Supply]) -> Bool {
  every moment in 1..=max_starts { not all_line_up(steps, moment) }
}

// The longest delay, the first start that has it, and the first moment at which it all repeats.
pub spec fn is_worst(steps: [Supply], worst: Worst) -> Bool {
  0 <= worst.start < worst.repeat
    and takes(steps, worst.start, worst.delay)
    and is_always_within(steps, worst.delay)
    and not takes_at_most(steps, worst.start, worst.delay - 1)
    and every start in 0..worst.start { takes_at_most(steps, start, worst.delay - 1) }
    and all_line_up(steps, worst.repeat)
    and every moment in 1..worst.repeat { not all_line_up(steps, moment) }
}

pub spec fn follow_in_order(rhythms: [Rhythm], steps: [Supply]) -> Bool {
  rhythms.size == steps.size and every at in 0..steps.size { rhythms[at].follows(steps[at]) }
}

// No delay is so short that a step would have to skip some of its work, or overlap the one before.
pub proof fn delay_covers_the_work(steps: [Supply], start: Int, delay: Int) {
  claim if takes(steps, start, delay) { delay > steps.sum(step => Int(step.budget)) }

  arrival_covers_the_work(steps, steps.size, start + 1, start + delay)
}
