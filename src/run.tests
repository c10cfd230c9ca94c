// Rounding is only safe if a run's error is below its last guard bit. Two runs that agree don't
// show that, so these measure it against a run with 200 more.
import ./plan { Plans }
import ./ratios { decimal }

// Returns the quantity at an order before it's rounded, in units of 2^-256 of the last digit.
fn Run.unrounded(edit self, order: Size) -> Integer {
  if order > @plan.start_order { return Integer.from_int(0) }

  @sweep.descend_to(order - Int(@quantity is :slope))
  var value = words.to_integer(@sweep.current)
  if @quantity is :slope { value = value.sub(words.to_integer(@sweep.two_above)) }
  value.shl(256).shr(-64 * @sweep.exponent)
}

// Returns how many bits beyond the last digit are right at every order.
fn good_bits(x: Ratio, quantity: Quantity, digits: Digits, plan: Plan) -> Int {
  finer = Plan.new(x, :values, digits, plan.guard_bits + 200)
  var run = Run.new(x, quantity, finer.start_order, digits, plan)
  var reference = Run.new(x, quantity, finer.start_order, digits, finer)
  var worst = 0
  for order in reverse 0..=finer.start_order {
    worst = max(worst, run.unrounded(order).sub(reference.unrounded(order)).magnitude.bit_length())
  }

  256 - worst
}

// The fine run is only a check on the coarse one if its own error is far smaller.
fn expect_sound_runs(x: Ratio, digits: Digits) {
  quantity = each(Quantity.all)
  plans = Plans.new(x, :values, digits, 32)
  expect good_bits(x, quantity, digits, plans.coarse) >= 32 + 4
  expect good_bits(x, quantity, digits, plans.fine) >= 32 + 64 + 4
}

type Places = Int where 0 <= it <= 30

test "a run is right to well past its guard bits" (top: u8, places: Places, digits: u8) {
  expect_sound_runs(decimal(u64(top) + 1, places), digits)
}

// The precision goes up a word at a time, so some count of digits in any 20 has the least to spare.
test "a long run is right to well past its guard bits" {
  expect_sound_runs(decimal(20_000_123, 3), each(0..20))
}
