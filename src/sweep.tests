// A sweep is compared with the same recurrence in exact fractions, which is never rescaled.
import ./ratios { ratio }

fn Sweep.unscaled(self, value: [u64]) -> Integer { words.to_integer(value).shl(64 * @exponent) }

// Checks each order against the exact value, to 24 bits short of the precision that's always there.
fn follows_exact_recurrence(x: Ratio, start_order: Size, precision: Size) -> Bool {
  (p, q) = (x.numerator.to_integer(), x.denominator.to_integer())
  var sweep = Sweep.new(x, start_order, precision)

  // The exact values are these two over `common`.
  var current = sweep.unscaled(sweep.current), above = Integer.from_int(0)
  var common = Integer.from_int(1)
  for order in reverse 0..=start_order {
    (current, above) = (current.mul(q).mul_int(2 * order).sub(above.mul(p)), current.mul(p))
    common = common.mul(p)
    _ = sweep.step()

    error = sweep.unscaled(sweep.current).mul(common).sub(current)
    size = max(current.magnitude.bit_length(), above.magnitude.bit_length())
    if error.magnitude.bit_length() > size - 64 * (precision - 1) + 24 { return false }
  }

  sweep.order == -1
}

test "a sweep follows the exact recurrence, by either kind of coefficient" {
  x = each(ratio(1, 1), ratio(97, 4), ratio(3, 1_000_000), ratio(u64.max_value(), 1 << 59))
  expect follows_exact_recurrence(x, 60, each(2..=12))
}

test "a sweep follows the exact recurrence where one step grows by several words" {
  x = Ratio { numerator: Nat.from_u64(7), denominator: Nat.from_u64(10).pow(each(19, 100, 400)) }
  expect follows_exact_recurrence(x, 8, each(3, min_words_to_divide))
}

test "a sweep follows the exact recurrence at a long argument" {
  x = Ratio { numerator: Nat.from_u64(3).pow(200), denominator: Nat.from_u64(1).shl(313) }
  expect follows_exact_recurrence(
    x,
    50,
    each(3, 20, min_words_for_library, min_words_for_library + 1),
  )
}

test "the working values stay the same size, however much they grow" {
  var sweep = Sweep.new(ratio(1, 1), 10_000, 3), dropped = 0
  while sweep.order > 0 { dropped += sweep.step() }

  // They grow by about 2^10000 * 10000!, which is 2007.2 words.
  expect dropped == 2007 and sweep.exponent == dropped
  expect [sweep.current.size, sweep.above.size, sweep.two_above.size] == [4, 4, 4]
}

test "scaling multiplies every value, and keeps the precision" {
  var sweep = Sweep.new(ratio(20, 1), 25, 3)
  sweep.descend_to(each(25, 9, 4, 0))
  factor = Integer.from_int(3).pow(each(0, 40, 200))
  var scaled = copy sweep
  scaled.scale(factor, 2)

  for (before, after) in [
    (sweep.current[..], scaled.current[..]),
    (sweep.above[..], scaled.above[..]),
    (sweep.two_above[..], scaled.two_above[..]),
  ] {
    expect words.to_integer(after)
      == sweep.unscaled(before).mul(factor).shl(128).shr(64 * scaled.exponent)
    expect words.excess(after, 3) == 0
  }

  expect words.excess(scaled.current, 2) + words.excess(scaled.above, 2) > 0
}
