// Finds zeros of values and of slopes, by correcting a guess with one sweep after another.
//
// There's one search, and `estimates` is one attempt at it. `zero` rounds what that finds, and a
// mode's heights use it unrounded.
import big { Integer, Nat }
import ./fixed { Count, Digits, Fixed, Order, ZeroNumber, has_size_and_digits, limit, power_of_ten }
import ./guess
import ./plan { Plan, Plans }
import ./rounding { Fraction }
import ./run { Quantity }
import ./settling { Attempts, GuardBits, NotSettled }
import ./sweep { Ratio, Sweep }
import ./words

// A correction multiplies an estimate's good bits by this, as `Estimate.corrected` explains.
const gain = 3

// With that gain, this many are never needed.
const max_corrections = 64

type Point = Int where 1 <= it <= limit

// The positive number `scaled / 2^(64 point)`.
pub data Estimate { scaled: Integer, point: Point }
  where not scaled.negative and not scaled.is_zero()

// One zero, as a coarse run and a fine run each found it, and the plans that they ran to.
pub data Estimates { coarse: Estimate, fine: Estimate, plans: Plans }

// Says whether the search for the zero of this order and number returned this one, from two runs.
pub spec fn is_found_zero(
  quantity: Quantity,
  order: Int,
  number: Int,
  digits: Int,
  rounded: Fixed,
) -> Bool {
  two_runs_found(quantity, order, digits, rounded.units.value())
    and any zero(of, at, asked, _, _) returned found {
      of == quantity and at == order and asked == number and found == rounded
    }
}

// Says whether two runs have estimated a zero of this quantity and order, and both estimates are
// nearest to these units.
spec fn two_runs_found(quantity: Quantity, order: Int, digits: Int, units: Int) -> Bool {
  any estimates returned found {
    two_runs_estimated(quantity, order, found) and found.have_nearest(digits, units)
  }
}

// Says whether two corrections for this quantity and order gave just these estimates, and the fine
// one's sweep had a higher starting order and more words than the other's.
spec fn two_runs_estimated(quantity: Quantity, order: Int, found: Estimates) -> Bool {
  any Estimate.corrected(_, coarse_of, coarse) returned first {
    coarse_of == quantity
      and coarse.order == order
      and first.0 == found.coarse
      and any Estimate.corrected(_, fine_of, fine) returned second {
        fine_of == quantity
          and fine.order == order
          and second.0 == found.fine
          and fine.is_finer_than(coarse)
      }
  }
}

// Returns `count` consecutive zeros, from the `first`th up.
pub fn zeros(
  quantity: Quantity,
  order: Order,
  first: ZeroNumber,
  count: Count,
  digits: Digits,
  attempts: Attempts,
) -> List<Fixed> fails NotSettled {
  claim if succeeds { has_size_and_digits(result, count, digits) }
  claim if succeeds {
    every i in 0..count { is_found_zero(quantity, order, first + i, digits, result[i]) }
  }

  var found = List<Fixed>()
  for number in first..first + count {
    invariant found.size == number - first

    found.push(zero(quantity, order, number, digits, attempts))
  }

  found
}

// Returns a positive zero of J_order or its slope. They're numbered from 1 in rising order.
pub fn zero(
  quantity: Quantity,
  order: Order,
  number: Size,
  digits: Digits,
  attempts: Attempts,
) -> Fixed fails NotSettled {
  require number >= 1
  claim if succeeds {
    result.digits == digits and two_runs_found(quantity, order, digits, result.units.value())
  }

  // Each attempt looks for this zero, and no other.
  claim before estimates(of, at, asked, _, _) { of == quantity and at == order and asked == number }

  claim if fails {
    estimates.calls.size == attempts
      and Estimates.agreed.calls.size == attempts
      and every Estimates.agreed returned units { units is none }
  }

  units = settling.settle(attempts, guard_bits => {
    estimates(quantity, order, number, digits, guard_bits).agreed(digits)
  })

  Fixed { units, digits }
}

// Returns what one attempt's two runs find for the zero of this number, before they're rounded or
// compared. Each is meant to be right to its run's guard bits beyond `digits`.
pub fn estimates(
  quantity: Quantity,
  order: Order,
  number: Size,
  digits: Digits,
  guard_bits: GuardBits,
) -> Estimates {
  require number >= 1
  claim two_runs_estimated(quantity, order, result)

  // The runs correct what came of the guess at this zero, and no other.
  claim before approach(of, at, start, _) {
    of == quantity and at == order and start == first_guess(quantity, order, number)
  }

  claim before correct_twice(_, _, rough, _) { last approach returned found and found == rough }
  claim last correct_twice returned found and found == result

  start = first_guess(quantity, order, number)
  rough = approach(quantity, order, start, rough_bits(digits, guard_bits))
  correct_twice(quantity, order, rough, Plans.new(rough.ratio(), :ratio, digits, guard_bits))
}

// Returns the zero in units of the last digit, if both runs give the same one.
fn Estimates.agreed(self, digits: Digits) -> Integer? {
  claim if result is some(units) { @have_nearest(digits, units.value()) }
  claim if result is none { last settling.agreed returned none }

  settling.agreed(@coarse.rounded(digits, @plans.coarse), @fine.rounded(digits, @plans.fine))
}

spec fn Estimates.have_nearest(self, digits: Int, units: Int) -> Bool {
  @coarse.in_units(digits).has_nearest(units) and @fine.in_units(digits).has_nearest(units)
}

// Returns how many good bits an estimate needs, for the coarse run's one correction to be enough.
// The 4 more are a margin, as the gain is only approximate.
fn rough_bits(digits: Digits, guard_bits: GuardBits) -> Size {
  (plan.bits_for(digits) + guard_bits) / gain + 4
}

fn first_guess(quantity: Quantity, order: Order, number: Size) -> Estimate {
  require number >= 1

  Estimate.new(
    Integer.from_float(guess.zero(quantity, order, number).ldexp(64)) else went_astray(),
    1,
  )
}

// That Newton's method converges from each guess is only tested.
fn went_astray() -> never {
  panic("an estimate of a zero stays finite, and above its order")
}

// Makes the two runs. The fine one corrects the coarse one's answer, so it also shows up one that
// hadn't converged.
fn correct_twice(quantity: Quantity, order: Order, rough: Estimate, plans: Plans) -> Estimates {
  claim two_runs_estimated(quantity, order, result)
  claim before correct(_, _, estimate, _) {
    if correct called {
      last correct returned found and found.0 == estimate
    } else {
      estimate == rough
    }
  }

  claim any correct(_, _, from, _) returned first { from == rough and first.0 == result.coarse }
  claim any correct(_, _, from, _) returned second {
    from == result.coarse and second.0 == result.fine
  }

  (coarse, _) = correct(quantity, order, rough, plans.coarse)
  (fine, _) = correct(quantity, order, coarse, plans.fine)
  Estimates { coarse, fine, plans }
}

// Corrects a guess until it has this many good bits after the point. Each sweep is only as precise
// as its correction can be.
fn approach(quantity: Quantity, order: Order, start: Estimate, wanted_bits: Size) -> Estimate {
  require wanted_bits <= 1 << 43

  var x = start, good_bits = 0
  for _ in 0..max_corrections {
    bits = min(max(gain * good_bits, 48), wanted_bits)
    (corrected, unmoved_bits) = correct(quantity, order, x, Plan.new(x.ratio(), :ratio, 0, bits))
    x = corrected
    good_bits = min(gain * unmoved_bits, bits)
    if good_bits >= wanted_bits { break }
  }

  x
}

// Returns a better estimate, and a b for which it moved by less than 2^-b.
fn correct(quantity: Quantity, order: Order, estimate: Estimate, plan: Plan) -> (Estimate, Int) {
  claim any Estimate.corrected(_, of, used) returned found {
    found == result
      and of == quantity
      and used.order == order
      and used.start_order == plan.start_order
      and used.precision == plan.precision
  }

  if plan.start_order <= order { went_astray() }

  x = estimate.with_point(plan.precision - 1)
  var sweep = Sweep.new(x.ratio(), plan.start_order, plan.precision)
  sweep.descend_to(order)
  x.corrected(quantity, sweep)
}

// This is Newton's method on a multiple of the quantity that has no curvature at its zeros, so an
// error of e becomes about e³/3 at most. The step only needs the ratio of two orders, so the sweep
// stops at the zero's own order and isn't normalized.
fn Estimate.corrected(self, quantity: Quantity, sweep: Sweep) -> (Estimate, Int) {
  proved require sweep.x.numerator.value() == @scaled.value()
    and sweep.x.denominator.value() == big.power(2, 64 * @point)

  step = match quantity {
    :value => @value_step(sweep)
    :slope => @slope_step(sweep)
  }

  (Estimate.new(@scaled.add(step), @point), 64 * @point - step.magnitude.bit_length())
}

// On sqrt(x) J(x), the step is 2x J(n) / (2x J(n+1) - (2n + 1) J(n)).
fn Estimate.value_step(self, sweep: Sweep) -> Integer {
  twice_x = @scaled.shl(1)
  value = words.to_integer(sweep.current).shl(64 * @point)
  steepness = twice_x.mul(words.to_integer(sweep.above)).sub(value.mul_int(2 * sweep.order + 1))
  twice_x.mul(value).div_rounded(steepness, :down) else went_astray()
}

// Let s = x J'(x), which is n J(n) - x J(n+1), and d = x² - n². On s sqrt(x / d), the step is
// 2x d s / (2 d² J(n) + (x² + n²) s).
fn Estimate.slope_step(self, sweep: Sweep) -> Integer {
  shift = 64 * @point
  n = Integer.from_int(sweep.order).shl(shift)
  value = words.to_integer(sweep.current)
  s = n.mul(value).sub(@scaled.mul(words.to_integer(sweep.above)))
  (x_squared, n_squared) = (@scaled.mul(@scaled), n.mul(n))
  d = x_squared.sub(n_squared)
  steepness = d.mul(d).mul(value).shl(1).add(x_squared.add(n_squared).mul(s).shl(shift))
  @scaled.mul(d).mul(s).shl(shift + 1).div_rounded(steepness, :down) else went_astray()
}

fn Estimate.new(take scaled: Integer, point: Point) -> Estimate {
  if scaled.negative or scaled.is_zero() { went_astray() }
  Estimate { scaled, point }
}

fn Estimate.with_point(self, point: Point) -> Estimate {
  shift = 64 * (point - @point)
  Estimate.new(if shift >= 0 { @scaled.shl(shift) } else { @scaled.shr(-shift) }, point)
}

fn Estimate.ratio(self) -> Ratio {
  Ratio { numerator: @scaled.magnitude, denominator: Nat.from_u64(1).shl(64 * @point) }
}

spec fn Estimate.in_units(self, digits: Int) -> Fraction {
  rounding.with_point(@scaled.value() * big.power(10, digits), @point)
}

// Returns the estimate in units of the last digit, or none if it's too near a tie to round.
fn Estimate.rounded(self, digits: Digits, plan: Plan) -> Integer? {
  spec exact = @in_units(digits)
  claim if result is some(units) {
    exact.has_nearest(units.value()) and exact.rounds_to(units.value(), plan.guard_bits)
  } else {
    exact.is_near_tie(plan.guard_bits)
  }

  units = @scaled.mul(power_of_ten(digits))
  size = units.magnitude.limbs.size
  proof {
    words.limbs_needed(units.magnitude, size)
    words.next_weight(size)
  }

  rounding.nearest(words.from_integer(units, size + 1), @point, plan.guard_bits)
}
