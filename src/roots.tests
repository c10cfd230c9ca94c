// This is 2.40625, and the first zero of J0 is 2.40482….
const start = Estimate { scaled: Integer.from_int(77).shl(59), point: 1 }

test "no zero is returned if a run starts too low, or has too few words" {
  rough = approach(0, start, 100)
  sound = Plans.new(rough.ratio(), :ratio, 60, 32)
  expect compare_runs(0, rough, 60, sound) is not none

  spoiled = each(Plan { ..sound.coarse, start_order: 15 }, Plan { ..sound.coarse, precision: 3 })
  expect compare_runs(0, rough, 60, Plans.of(spoiled, sound.fine)) is none
}

test "no zero is returned from an estimate that hasn't converged" {
  expect compare_runs(0, start, 20, Plans.new(start.ratio(), :ratio, 20, 32)) is none
}

type Low = Int where 0 <= it <= 300

// Rounding is only safe if a run's error is below its last guard bit. This measures the coarse run
// against one with 200 more.
test "a correction is right to well past its guard bits" (order: u16, skipped: Low, digits: u8) {
  bits = plan.bits_for(digits) + 32
  rough = approach(order, first_guess(order, skipped + 1), bits / 3 + 4)
  (coarse, _) = correct(order, rough, Plan.new(rough.ratio(), :ratio, digits, 32))
  (reference, _) = correct(order, coarse, Plan.new(rough.ratio(), :ratio, digits, 32 + 200))
  error = coarse.with_point(reference.point).scaled.sub(reference.scaled)
  expect 64 * reference.point - error.magnitude.bit_length() >= bits + 4
}

type Scale = Int where 0 <= it <= 40

// These sweeps could take hours, so this stops at what the panics assume of their floats.
test "every zero that can be asked for has a guess, and a plan that starts above its order" (
  order_scale: Scale,
  index_scale: Scale,
  digits_scale: Scale,
) {
  (order, index) = (1 << order_scale, (1 << index_scale) * each(1, 2))
  x = first_guess(order, index).ratio()
  expect Plans.new(x, :ratio, 1 << digits_scale, each(32, 1 << 36)).coarse.start_order > order
}
