// How the page writes amounts of time.

pub fn ticks(count: Int) -> Text { count.with_noun("tick", "ticks") }

// Names the first tick and the last.
pub fn tick_range(start: Int, length: Int) -> Text {
  if length == 1 { "tick {start}" } else { "ticks {start}–{start + length - 1}" }
}

// The cycle is left out if it's the first.
pub fn moment(at: Int, cycle: Int) -> Text {
  if at < cycle { "tick {at}" } else { "tick {at % cycle} of cycle {at / cycle + 1}" }
}

// This is exact, and has no more decimal places than it needs.
pub fn milliseconds(count: Int, tick_length: Int) -> Text {
  micros = count * tick_length
  (whole, part) = (micros / 1000, micros % 1000)
  if part == 0 { return "{whole}" }
  places = if part % 100 == 0 { 1 } else if part % 10 == 0 { 2 } else { 3 }
  "{whole}.{part.zero_pad(3).first_bytes(places)}"
}

expect milliseconds(60, 500) == "30" and milliseconds(3, 500) == "1.5"
expect milliseconds(1, 50) == "0.05" and milliseconds(7, 143) == "1.001"
