// Lemmas about dividing by a word.
part of words

// Returns the value of some words that have only zeros above them, or only ones if `ones` is 1.
spec fn extended(number: [u64], ones: Int) -> Int {
  unsigned_value(number) - if ones == 1 { weight(number.size) } else { 0 }
}

proof fn extend_down(number: [u64], at: Int, ones: Int) {
  require 0 <= at < number.size
  claim extended(number[at..], ones) == number[at] + (1 << 64) * extended(number[at + 1..], ones)
}

pub proof fn shift_to_top(word: u64) {
  require word > 0

  spec shift = word.leading_zeros()
  claim shift < 64 and 1 << 63 <= word * (1 << shift) <= (1 << 64) - (1 << shift)
}

// Shifting a word moves its top bits into the space below a shifted remainder.
proof fn shifted_pair(remainder: u64, word: u64, shift: Shift, left: Int, divisor: Int) {
  spec high = remainder | ((word >> 1) >> (63 - shift))

  require 0 <= left < divisor, remainder == left * (1 << shift)

  claim (1 << 64) * high + (word <<% shift) == ((1 << 64) * left + word) * (1 << shift)
  claim high < divisor * (1 << shift)

  top = (word >> 1) >> (63 - shift)
  prove (1 << 64) * top + (word <<% shift) == word * (1 << shift) and top < 1 << shift
}

proof fn unshifted_remainder(
  dividend: Int,
  quotient: Int,
  divisor: Int,
  scale: Int,
  remainder: Int,
) {
  spec left = dividend - quotient * divisor

  require scale > 0, 0 <= remainder < divisor * scale
  require quotient * (divisor * scale) + remainder == dividend * scale

  claim 0 <= left < divisor and remainder == left * scale
}

// This is Möller and Granlund's theorem 2, on the remainder that their first guess leaves.
proof fn guess_is_close(
  divisor: u64,
  reciprocal: u64,
  high: u64,
  low: u64,
  whole: Int,
  fraction: u64,
) {
  spec base = 1 << 64
  spec left = base * high + low - (whole + 1) * divisor

  require high < divisor, divisor >= 1 << 63, is_floor(base + reciprocal, (1 << 128) - 1, divisor)
  require base * whole + fraction == (base + reciprocal) * high + low

  claim 0 <= whole < base
  claim left >= -divisor and left > fraction - base and left < max(base - divisor, fraction)

  slack = (1 << 128) - (base + reciprocal) * divisor
  multiply_both_sides(base * whole + fraction, (base + reciprocal) * high + low, divisor)

  // The bounds come from bounding each product here.
  prove base * left == high * slack + low * (base - divisor) + fraction * divisor - base * divisor
  product_grows(high, slack, divisor - 1, divisor)
  product_grows(low, base - divisor, base - 1, base - divisor)
  product_grows(base - fraction, divisor, base - fraction, base - 1)
  most = max(base - divisor, fraction)
  mul_monotonic(base - divisor, most, base - divisor)
}

// A quotient has its dividend's sign, and is no farther from zero.
pub proof fn nearer_zero(quotient: Int, dividend: Int, divisor: Int) {
  require divisor >= 1, is_floor(quotient, dividend, divisor)
  claim if dividend < 0 { dividend <= quotient < 0 } else { 0 <= quotient <= dividend }
}
