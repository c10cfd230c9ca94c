fn Argument.fraction(self) -> Text { "{@numerator}/{@denominator}" }

fn parsed(text: Str) -> Text { Argument.parse(text).fraction() }

test parsed {
  "12"             => "12/1"
  "-0.25"          => "-1/4"
  "+.5"            => "1/2"
  "3."             => "3/1"
  "1.5e-3"         => "3/2000"
  "1.25E+3"        => "1250/1"
  "-0"             => "0/1"
  "0e9999"         => "0/1"
  "-1099511627776" => "-1099511627776/1"
}

test "text that isn't a decimal number is refused" {
  text = each("", ".", "-", "e5", "1e", ".-5", "1.2.3", " 1", "1 ", "1e2.5", "1e1E1", "nan", "½")
  expect Argument.parse(text) fails :not_a_number
}

test "a number that's out of range is refused" {
  expect Argument.parse("1099511627776.000000000000000000001") fails :too_large
  expect Argument.from_int(Int.min_value()) fails :too_large
  expect Argument.from_float(1e300) fails :too_large
  expect Argument.parse(each("1e-10000", "1e99999999999999999999")) fails :exponent_too_long
}

test "a ratio is reduced, and its sign goes on top" {
  expect Argument.from_ratio(Integer.from_int(6), Integer.from_int(-4)).fraction() == "-3/2"
  expect Argument.from_ratio(Integer.from_int(1), Integer.from_int(0)) fails :zero_denominator
}

test "a float is taken exactly" {
  expect Argument.from_float(0.1).fraction() == "3602879701896397/36028797018963968"
  expect Argument.from_float(-0.0).fraction() == "0/1"
  expect Argument.from_float(F64.from_bits(1)).fraction() == "1/{Nat.from_u64(1).shl(1074)}"
  expect Argument.from_float(each(F64.nan(), F64.infinity())) fails :not_a_number
}

test "a printed result reads back as the same number" (units: i32, digits: u8) {
  number = Fixed { units: Integer.from_int(units), digits }
  x = Argument.parse("{number}")
  expect x == Argument.from_fixed(number)
  expect x.numerator.mul(power_of_ten(digits)) == number.units.mul(x.denominator.to_integer())
}

type Sign = bare | plus | minus
type Digit = Int where 0 <= it <= 9
type Digits = List<Digit> where it.size <= 30

fn Sign.symbol(self) -> Str {
  match self {
    :bare => ""
    :plus => "+"
    :minus => "-"
  }
}

fn spelled(digits: [Digit]) -> Text { digits.map(digit => "{digit}").join("") }

test "any decimal text is read exactly, unless it's empty or too large" (
  sign: Sign,
  whole: Digits,
  fraction: Digits,
  exponent_sign: Sign,
  exponent: u8,
) {
  var top = Integer.from_int(0), bottom = Integer.from_int(if sign is :minus { -1 } else { 1 })
  for digit in whole + fraction { top = top.mul_int(10).add_int(digit) }
  for _ in fraction { bottom = bottom.mul_int(10) }
  for _ in 0..exponent {
    if exponent_sign is :minus { bottom = bottom.mul_int(10) } else { top = top.mul_int(10) }
  }

  mantissa = "{sign.symbol()}{spelled(whole)}.{spelled(fraction)}"
  text = "{mantissa}{each("e", "E")}{exponent_sign.symbol()}{exponent}"
  if whole.is_empty() and fraction.is_empty() {
    expect Argument.parse(text) fails :not_a_number
  } else if top.compare(bottom.abs().shl(40)) > 0 {
    expect Argument.parse(text) fails :too_large
  } else {
    x = Argument.parse(text)
    expect x.numerator.mul(bottom) == top.mul(x.denominator.to_integer())
    expect x.numerator.magnitude.gcd(x.denominator) == Nat.from_u64(1)
  }
}

// These are the exponents of the floats below 2^40, where 0 stands for the subnormal ones.
type BiasedExponent = Int where 0 <= it < 1023 + 40

test "any float in range is the fraction that its bits stand for" (
  is_negative: Bool,
  biased: BiasedExponent,
  seed: u64,
) {
  fraction = (seed *% 0x9e37_79b9_7f4a_7c15) >> 12
  x = Argument.from_float(F64.from_bits((u64(is_negative) << 63) | (u64(biased) << 52) | fraction))
  mantissa = Int(fraction) + if biased == 0 { 0 } else { 1 << 52 }
  expect x.numerator.shl(1075 - max(biased, 1))
    == x.denominator.to_integer().mul_int(if is_negative { -mantissa } else { mantissa })
}

test "a number may be longer than big's usual limit" {
  expect parsed("0.5" + "0".repeat(6000)) == "1/2"
}

expect "{InvalidArgument.too_large}" == "the argument isn't between -2^40 and 2^40"
