part of arriving

// What the rhythms say of the starts and of lining up is what the steps' own ticks do.
pub proof fn rhythms_are_exact(rhythms: [Rhythm], steps: [Supply]) {
  require follow_in_order(rhythms, steps)
  claim every moment in 1..=max_starts { all_line_up(steps, moment) == repeats_at(rhythms, moment) }
  claim every start: Int {
    if start >= 0 { takes(steps, start, delay_at(rhythms, start)) }
  }

  prove every moment in 1..=max_starts {
    all_line_up(steps, moment) == repeats_at(rhythms, moment)
  } by {
    prove every at in 0..steps.size {
      steps[at].lines_up(moment) == is_multiple(moment, rhythms[at].repeat)
    } by {
      line_ups_repeat(steps[at], rhythms[at].repeat, moment)
    }
  }

  prove every start: Int {
    if start >= 0 { takes(steps, start, delay_at(rhythms, start)) }
  } by {
    arrival_is_exact(rhythms, steps, steps.size, start + 1, arrival(rhythms, steps.size, start + 1))
  }
}

pub proof fn limits_are_exact(rhythms: [Rhythm], steps: [Supply], limit: Int) {
  require follow_in_order(rhythms, steps)
  claim every start: Int {
    if start >= 0 {
      takes_at_most(steps, start, limit) == (delay_at(rhythms, start) <= limit)
    }
  }

  prove every start: Int {
    if start >= 0 {
      takes_at_most(steps, start, limit) == (delay_at(rhythms, start) <= limit)
    }
  } by {
    prove every delay in 0..=limit {
      takes(steps, start, delay) == (delay == delay_at(rhythms, start))
    } by {
      arrival_is_exact(rhythms, steps, steps.size, start + 1, start + delay)
    }
  }
}

proof fn arrival_is_exact(
  rhythms: [Rhythm],
  steps: [Supply],
  count: Int,
  ready: Int,
  arrived: Int,
) {
  require follow_in_order(rhythms, steps) and 0 <= count <= steps.size and ready >= 0
  decreases count
  claim arrives(steps, count, ready, arrived) == (arrived == arrival(rhythms, count, ready))

  if count == 0 { return }
  handed = arrival(rhythms, count - 1, ready)
  passing_is_exact(steps[count - 1], rhythms[count - 1], handed, arrived)
  arrival_is_exact(rhythms, steps, count - 1, ready, handed)
  prove every other in ready..arrived {
    arrives(steps, count - 1, ready, other) == (other == handed)
  } by {
    arrival_is_exact(rhythms, steps, count - 1, ready, other)
  }
}

proof fn line_ups_repeat(step: Supply, repeat: Int, moment: Int) {
  require repeat >= 1 and moment >= 0 and step.lines_up(repeat)
  require every sooner in 1..repeat { not step.lines_up(sooner) }
  claim step.lines_up(moment) == is_multiple(moment, repeat)

  prove step.lines_up(moment) == step.lines_up(moment % repeat)
}

proof fn arrival_covers_the_work(steps: [Supply], count: Int, ready: Int, arrived: Int) {
  require 0 <= count <= steps.size
  decreases count
  claim if arrives(steps, count, ready, arrived) {
    arrived - ready >= steps[..count].sum(step => Int(step.budget))
  }

  if count == 0 { return }
  prove every handed in ready..arrived {
    if arrives(steps, count - 1, ready, handed) and passes_on(steps[count - 1], handed, arrived) {
      arrived - ready >= steps[..count].sum(step => Int(step.budget))
    }
  } by {
    arrival_covers_the_work(steps, count - 1, ready, handed)
    prove every reads in handed..arrived {
      if steps[count - 1].runs(reads, arrived) { arrived - reads >= steps[count - 1].budget }
    } by {
      run_takes_its_budget(steps[count - 1], reads, arrived)
    }
  }
}
