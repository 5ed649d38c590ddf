part of delays

proof fn delays_repeat(chain: [Rhythm], repeat: Int, start: Int) {
  require start >= 0 and repeat >= 1 and every program in chain { repeat % program.repeat == 0 }
  claim delay_at(chain, start) == delay_at(chain, start % repeat)

  shift = (start / repeat) * repeat

  arrivals_repeat(chain, chain.size, start % repeat + 1, shift)
}

proof fn arrivals_repeat(chain: [Rhythm], steps: Int, ready: Int, shift: Int) {
  require 0 <= steps <= chain.size and ready >= 0 and shift >= 0
  require every program in chain { shift % program.repeat == 0 }
  decreases steps
  claim arrival(chain, steps, ready + shift) == arrival(chain, steps, ready) + shift

  // The data reaches the last program just `shift` later, and so leaves it just `shift` later.
  if steps > 0 {
    arrivals_repeat(chain, steps - 1, ready, shift)
    passing_repeats(chain[steps - 1], arrival(chain, steps - 1, ready), shift)
  }
}

// Whatever both numbers divide, their least common multiple does too.
proof fn least_divides(length: Int, other: Int, times: Int, moment: Int) {
  require length >= 1 and other >= 1 and times >= 1 and moment >= 0
  require is_multiple(times * length, other)
  require every count in 1..times { not is_multiple(count * length, other) }
  claim if is_multiple(moment, length) and is_multiple(moment, other) {
    is_multiple(moment, times * length)
  }

  if is_multiple(moment, length) and is_multiple(moment, other) {
    // What's left over would be a smaller common multiple, so it has to be 0.
    rest = moment / length % times
    prove is_multiple(rest * length, other)
  }
}
