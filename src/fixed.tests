fn fixed(units: Int, digits: Digits) -> Fixed { Fixed { units: Integer.from_int(units), digits } }

test "every decimal place is printed" {
  expect "{fixed(-2500, 4)}" == "-0.2500"
  expect "{fixed(7, 3)}" == "0.007"
  expect "{fixed(24048, 4)}" == "2.4048"
  expect "{fixed(0, 2)}" == "0.00"
  expect "{fixed(-12, 0)}" == "-12"
  expect "{fixed(0, 0)}" == "0"
}

test "a float is the nearest one, however long the number is" {
  expect fixed(-1, 1).to_float() == -0.1
  expect Fixed { units: power_of_ten(500).mul_int(3), digits: 501 }.to_float() == 0.3
  expect Fixed { units: power_of_ten(500).neg(), digits: 0 }.to_float() == -F64.infinity()
}
