import ./words

test "a time reads back as the page writes it" (micros: u32) {
  expect read_micros("{words.milliseconds(micros, 1)}{each("", " ")}{each("ms", "MS")}")
    == Int(micros)
}

expect read_micros(each("12.5 ms", "12.50ms", "012.500  Ms", "{"0".repeat(30)}12.5 mS")) == 12_500
expect read_micros("0.007 ms") == 7 and read_micros("0 ms") == 0

expect read_micros(each("-1 ms", "+1 ms", "−1 ms", "-0 ms")) fails Flaw.sign
expect read_micros(each("1,5 ms", "1,000 ms", "1,000.5 ms")) fails Flaw.comma
expect read_micros(each("2 s", "2 µs", "2 m s", "2 msec", "2")) fails Flaw.unit
expect read_micros(each("1.5000 ms", "1. ms", "1.2.3 ms", "1. 5 ms")) fails Flaw.decimals
expect read_micros(each("ms", ".5 ms", "1e2 ms", "1 000 ms", "1 ms ms")) fails Flaw.digits
expect read_micros("{"9".repeat(each(16, 19, 400))}.999 ms") fails Flaw.too_long

const nearest = Rounding.nearest

expect nearest.ticks(each(1750, 1900, 2000, 2249), 500) == 4 and nearest.ticks(2250, 500) == 5
expect nearest.ticks(1, 3) == 0 and nearest.ticks(2, 3) == 1 and nearest.ticks(700, 100) == 7
expect Rounding.up.ticks(each(1501, 2000), 500) == 4
expect Rounding.down.ticks(each(2000, 2499), 500) == 4
expect Rounding.exact.ticks(2000, 500) == 4 and Rounding.exact.ticks(each(1999, 2001), 500) is none
