import ../tests/helpers { fraction }
import ./plan { Plan }
import ./run { Quantity }
import ./words

test "no height is returned if a run starts too low, or has too few words" {
  (zero, position) = (roots.estimates(each(Quantity.all), 1, 3, 60, 32), fraction(2, 3))
  sound = Plans.new(stretched(position, zero.coarse), :values, 60, 32)
  expect compare_runs(1, zero, position, 60, sound) is not none

  spoiled = each(Plan { ..sound.coarse, start_order: 30 }, Plan { ..sound.coarse, precision: 3 })
  expect compare_runs(1, zero, position, 60, Plans.of(spoiled, sound.fine)) is none
}

test "no height is returned if either run's zero has too few digits" {
  (quantity, position) = (each(Quantity.all), fraction(2, 3))
  (sound, short) = (roots.estimates(quantity, 1, 3, 60, 32), roots.estimates(quantity, 1, 3, 5, 32))
  zero =
    each(Estimates { ..sound, coarse: short.coarse }, Estimates { ..sound, fine: short.coarse })
  plans = Plans.new(stretched(position, sound.coarse), :values, 60, 32)
  expect compare_runs(1, zero, position, 60, plans) is none
}

// Returns a run's height before it's rounded, in units of 2^-512 of the last digit.
fn unrounded(order: Order, x: Ratio, digits: Digits, plan: Plan) -> Integer {
  if order > plan.start_order { return Integer.from_int(0) }

  var run = Run.new(x, :value, order, digits, plan)
  _ = run.read(order)
  words.to_integer(run.sweep.current).shl(512).shr(-64 * run.sweep.exponent)
}

// Rounding is only safe if the zero's error and the run's own are together below its last guard
// bit. This measures both runs against one that has 300 more, in its zero too.
fn expect_sound_runs(order: Order, number: Size, position: Argument, digits: Digits) {
  (quantity, guard_bits) = (each(Quantity.all), each(32, 128))
  zero = roots.estimates(quantity, order, number, digits, guard_bits)
  plans = Plans.new(stretched(position, zero.coarse), :values, digits, guard_bits)
  x = stretched(position, roots.estimates(quantity, order, number, digits, guard_bits + 300).fine)
  reference = unrounded(order, x, digits, Plan.new(x, :values, digits, guard_bits + 300))
  for (estimate, used) in [(zero.coarse, plans.coarse), (zero.fine, plans.fine)] {
    error = unrounded(order, stretched(position, estimate), digits, used).sub(reference)
    expect 512 - error.magnitude.bit_length() >= used.guard_bits + 3
  }
}

test "a height is right to well past its guard bits" (order: u8, skipped: u8, top: u8, digits: u8) {
  expect_sound_runs(order, Int(skipped) + 1, fraction(Int(top) + 1, 256), digits)
}

// The precision goes up a word at a time, so some count of digits in any 20 has the least to spare.
test "so is one at the wall, where the zero's error counts in full" {
  expect_sound_runs(each(0, 1, 5_000), 1, fraction(1, 1), each(0..20))
}
