// Returns 2.40625 for J0, whose first zero is 2.40482…, or 3.84375 for its slope's 3.83170….
fn near_first_zero(quantity: Quantity) -> Estimate {
  Estimate { scaled: Integer.from_int(if quantity is :value { 77 } else { 123 }).shl(59), point: 1 }
}

test "no zero is returned if a run starts too low, or has too few words" {
  quantity = each(Quantity.all)
  rough = approach(quantity, 0, near_first_zero(quantity), 100)
  sound = Plans.new(rough.ratio(), :ratio, 60, 32)
  expect correct_twice(quantity, 0, rough, sound).agreed(60) is not none

  spoiled = each(Plan { ..sound.coarse, start_order: 15 }, Plan { ..sound.coarse, precision: 3 })
  expect correct_twice(quantity, 0, rough, Plans.of(spoiled, sound.fine)).agreed(60) is none
}

test "no zero is returned from an estimate that hasn't converged" {
  quantity = each(Quantity.all)
  start = near_first_zero(quantity)
  plans = Plans.new(start.ratio(), :ratio, 20, 32)
  expect correct_twice(quantity, 0, start, plans).agreed(20) is none
}

type Low = Int where 0 <= it <= 300

// Rounding is only safe if a run's error is below its last guard bit. This measures the coarse run
// against one with 200 more.
test "a correction is right to well past its guard bits" (order: u16, skipped: Low, digits: u8) {
  expect_sound_correction(order, skipped, digits)
}

test "so is one at the lowest and highest orders" {
  expect_sound_correction(each(0, 1, 2, 1 << 20, 1 << 30), 0, each(0, 5, 10, 15))
}

fn expect_sound_correction(order: Order, skipped: Low, digits: u8) {
  quantity = each(Quantity.all)
  bits = plan.bits_for(digits) + 32
  rough = approach(quantity, order, first_guess(quantity, order, skipped + 1), bits / 3 + 4)
  (coarse, _) = correct(quantity, order, rough, Plan.new(rough.ratio(), :ratio, digits, 32))
  (reference, _) =
    correct(quantity, order, coarse, Plan.new(rough.ratio(), :ratio, digits, 32 + 200))
  error = coarse.with_point(reference.point).scaled.sub(reference.scaled)
  expect 64 * reference.point - error.magnitude.bit_length() >= bits + 4
}

type Scale = Int where 0 <= it <= 40

// These sweeps could take hours, so this stops at what the panics assume of their floats.
test "every zero that can be asked for has a guess, and a plan that starts above its order" (
  order_scale: Scale,
  number_scale: Scale,
  digits_scale: Scale,
) {
  (order, number) = (1 << order_scale, (1 << number_scale) * each(1, 2))
  x = first_guess(each(Quantity.all), order, number).ratio()
  expect Plans.new(x, :ratio, 1 << digits_scale, each(32, 1 << 36)).coarse.start_order > order
}
