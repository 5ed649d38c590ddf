test "a whole number is read, with or without its commas" (number: u32) {
  expect whole_number("{number}", true) == Int(number)
  expect whole_number(Int(number).with_commas(), false) == Int(number)
}

test "nothing is rounded" (whole: u16, part: u8) {
  for mark in [".", ","] {
    expect whole_number("{whole}{mark}{part}", true) is none
    expect whole_number("{whole}{mark}{part % 100}", false) is none
  }
}

expect whole_number(each(" 5 ", "+5", "05", "5\u{a0}", "５", "٥", "\u{200e}5"), false) == 5
expect whole_number(each("+100,000", "1,00,000"), false) == 100_000

expect whole_number(each("", "1e2", "1 000", "5.", "1,", ",100", "0,001", "1000,000", "²"), false)
  is none
