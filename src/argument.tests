fn Argument.fraction(self) -> Text { "{@numerator}/{@denominator}" }

fn parsed(text: Str) -> Text { Argument.parse(text).fraction() }

test parsed {
  "12"             => "12/1"
  "-0.25"          => "-1/4"
  "+.5"            => "1/2"
  "3."             => "3/1"
  "1.5e-3"         => "3/2000"
  "1.25E+3"        => "1250/1"
  "-0"             => "0/1"
  "0e9999"         => "0/1"
  "-1099511627776" => "-1099511627776/1"
}

test "text that isn't a decimal number is refused" {
  text = each("", ".", "-", "e5", "1e", ".-5", "1.2.3", " 1", "1 ", "1e2.5", "1e1E1", "nan", "½")
  expect Argument.parse(text) fails :not_a_number
}

test "a number that's out of range is refused" {
  expect Argument.parse("1099511627776.000000000000000000001") fails :too_large
  expect Argument.from_int(Int.min_value()) fails :too_large
  expect Argument.from_float(1e300) fails :too_large
  expect Argument.parse(each("1e-10000", "1e99999999999999999999")) fails :exponent_too_long
}

test "a ratio is reduced, and its sign goes on top" {
  expect Argument.from_ratio(Integer.from_int(6), Integer.from_int(-4)).fraction() == "-3/2"
  expect Argument.from_ratio(Integer.from_int(1), Integer.from_int(0)) fails :zero_denominator
}

test "a float is taken exactly" {
  expect Argument.from_float(0.1).fraction() == "3602879701896397/36028797018963968"
  expect Argument.from_float(-0.0).fraction() == "0/1"
  expect Argument.from_float(F64.from_bits(1)).fraction() == "1/{Nat.from_u64(1).shl(1074)}"
  expect Argument.from_float(each(F64.nan(), F64.infinity())) fails :not_a_number
}

test "a printed result reads back as the same number" (units: i32, digits: u8) {
  number = Fixed { units: Integer.from_int(units), digits }
  x = Argument.parse("{number}")
  expect x == Argument.from_fixed(number)
  expect x.numerator.mul(power_of_ten(digits)) == number.units.mul(x.denominator.to_integer())
}

test "a number may be longer than big's usual limit" {
  expect parsed("0.5" + "0".repeat(6000)) == "1/2"
}

expect "{InvalidArgument.too_large}" == "the argument isn't between -2^40 and 2^40"
