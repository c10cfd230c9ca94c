// The point at which the functions are evaluated.
import big { Integer, Nat }
import ./fixed { Fixed, limit, power_of_ten }

// Without this, a few bytes such as "1e-99999999999" could ask for all of memory.
const max_exponent = 9999

// An exact fraction, in lowest terms, from -2^40 to 2^40.
pub type Argument { pub readonly numerator: Integer, pub readonly denominator: Nat }
  where not denominator.is_zero()
  claim @numerator.magnitude.value() <= limit * @denominator.value()

// Says whether the argument is exactly `top / bottom`.
pub spec fn Argument.is_ratio(self, top: Int, bottom: Int) -> Bool {
  bottom != 0 and @numerator.value() * bottom == top * @denominator.value()
}

pub Argument is Equal

pub type InvalidArgument = not_a_number | zero_denominator | too_large | exponent_too_long

pub InvalidArgument is Shown {
  fn text(self) -> Text {
    match self {
      :not_a_number => "the argument isn't a finite decimal number"
      :zero_denominator => "the argument's denominator is zero"
      :too_large => "the argument isn't between -2^40 and 2^40"
      :exponent_too_long => "the argument's exponent is beyond {max_exponent} either way"
    }
  }
}

pub fn Argument.from_ratio(numerator: Integer, denominator: Integer) -> Argument
    fails InvalidArgument {
  spec top = numerator.magnitude.value()
  spec bottom = denominator.magnitude.value()
  claim succeeds == (bottom != 0 and top <= limit * bottom)
  claim if succeeds { result.is_ratio(numerator.value(), denominator.value()) }

  if denominator.is_zero() { fail InvalidArgument.zero_denominator }
  if numerator.abs().compare(denominator.abs().mul_int(limit)) > 0 {
    fail InvalidArgument.too_large
  }

  // A numerator that fits in a word makes the recurrence much faster.
  (above, below) = reduced(numerator.magnitude, denominator.magnitude)
  proof mul_monotonic(top, limit * bottom, below.value())

  Argument {
    numerator: Integer.from_sign_and_magnitude(numerator.negative != denominator.negative, above),
    denominator: below,
  }
}

pub fn Argument.from_int(x: Int) -> Argument fails InvalidArgument {
  claim if -limit <= x <= limit { succeeds and result.is_ratio(x, 1) } else { fails }

  Argument.from_ratio(Integer.from_int(x), Integer.from_int(1))
}

pub fn Argument.zero() -> Argument {
  claim result.is_ratio(0, 1)

  Argument { numerator: Integer.from_int(0), denominator: Nat.from_u64(1) }
}

// Takes one of the package's own results, such as a zero.
pub fn Argument.from_fixed(x: Fixed) -> Argument fails InvalidArgument {
  spec unit = big.power(10, x.digits)
  claim succeeds == (x.units.magnitude.value() <= limit * unit)
  claim if succeeds { result.is_ratio(x.units.value(), unit) }

  Argument.from_ratio(x.units, power_of_ten(x.digits))
}

// Takes the float's exact value. For 0.1, that differs from a tenth in the 18th place.
pub fn Argument.from_float(x: F64) -> Argument fails InvalidArgument {
  (fraction, exponent) = x.frexp()
  mantissa = Integer.from_float(fraction.ldexp(53)) else fail InvalidArgument.not_a_number
  Argument.from_ratio(
    mantissa.shl(max(exponent - 53, 0)),
    Integer.from_int(1).shl(max(53 - exponent, 0)),
  )
}

// Reads a decimal number of any length, such as "12", "-0.25" or "1.5e-3".
pub fn Argument.parse(text: Str) -> Argument fails InvalidArgument {
  (mantissa, exponent_text) = text.cut(if text.has('E') { 'E' } else { 'e' })
  (whole, after_point) = mantissa.cut('.')
  fraction = after_point else ""
  if not fraction.bytes.all(byte => byte.is_digit()) { fail InvalidArgument.not_a_number }

  units = parse_integer(whole + fraction)
  exponent = parse_exponent(exponent_text else "0") - fraction.size
  Argument.from_ratio(units.mul(power_of_ten(max(exponent, 0))), power_of_ten(max(-exponent, 0)))
}

fn parse_exponent(text: Str) -> Int {
  exponent = parse_integer(text).to_int() else fail InvalidArgument.exponent_too_long
  if not (-max_exponent <= exponent <= max_exponent) { fail InvalidArgument.exponent_too_long }
  exponent
}

fn parse_integer(text: Str) -> Integer {
  Integer.parse_decimal(text, text.size) else fail InvalidArgument.not_a_number
}

// Returns a fraction in lowest terms. The library's gcd is only tested, so it's used only where it
// divides both. Otherwise the fraction would be slower to work with, but still exact.
fn reduced(top: Nat, bottom: Nat) -> (Nat, Nat) {
  claim result.0.value() * bottom.value() == top.value() * result.1.value()
  claim bottom.is_zero() or not result.1.is_zero()

  common = top.gcd(bottom)
  above = exact_quotient(top, common) else return (top, bottom)
  below = exact_quotient(bottom, common) else return (top, bottom)
  (above, below)
}

fn exact_quotient(dividend: Nat, divisor: Nat) -> Nat? {
  claim if result is some(quotient) { quotient.value() * divisor.value() == dividend.value() }

  division = try dividend.div_rem(divisor)
  if division.remainder.is_zero() { division.quotient } else { none }
}
