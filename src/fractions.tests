fn ratio(top: Int, bottom: Int) -> Fraction {
  Fraction(Integer.from_int(top), Integer.from_int(bottom))
}

test "a fraction is shown in its lowest terms" {
  expect "{ratio(6, 8)}" == "3/4"
  expect "{ratio(-6, 8)}" == "-3/4"
  expect "{ratio(8, 4)}" == "2"
  expect "{ratio(0, 7)}" == "0"
}

test "a common factor makes no difference" (top: i16, bottom: u8, factor: u8) {
  scale = Int(factor) + 1
  expect ratio(top * scale, (Int(bottom) + 1) * scale) == ratio(top, Int(bottom) + 1)
}

test "fractions are compared exactly" {
  expect ratio(1, 3).is_above(ratio(333, 1000)) and not ratio(333, 1000).is_above(ratio(1, 3))
  expect not ratio(2, 6).is_above(ratio(1, 3))
}

test "a rounded number is marked" {
  expect ratio(20, 1).roughly() == "20"
  expect ratio(1, 10).roughly() == "0.1"
  expect ratio(1, 8).roughly(100) == "12.5"
  expect ratio(2, 3).roughly(100) == "~66.7"
  expect ratio(9999, 10000).roughly(100) == "~100"
  expect ratio(1, 10000).roughly(100) == "<0.1"
}

test "a half rounds up, and can carry into the whole number" {
  expect ratio(1, 4).roughly() == "~0.3"
  expect ratio(199, 20).roughly() == "~10"
  expect ratio(99, 1000).roughly() == "<0.1"
}
