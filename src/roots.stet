// Finds zeros, by correcting a guess with one sweep after another.
import big { Integer, Nat }
import ./fixed { Digits, Fixed, power_of_ten }
import ./guess
import ./plan { Plan, Plans }
import ./rounding
import ./settling { Attempts, NotSettled }
import ./sweep { Ratio, Sweep }
import ./words

// Each correction triples the correct bits, so this many are never needed.
const max_corrections = 64

// The number `scaled / 2^(64 point)`.
data Estimate { scaled: Integer, point: Size }

// Returns the `index`th positive zero of J_order, counting from 1.
pub fn zero(order: Size, index: Size, digits: Digits, attempts: Attempts) -> Fixed
    fails NotSettled {
  claim if succeeds {
    last compare_runs returned some(agreed) and result.units == agreed
  }

  start = Estimate {
    scaled: Integer.from_float(guess.zero(order, index).ldexp(64)) else panic("a guess is finite"),
    point: 1,
  }

  units = settling.settle(attempts, guard_bits => {
    rough = approach(order, start, (plan.bits_for(digits) + guard_bits) / 3 + 4)
    compare_runs(order, rough, digits, Plans.new(rough.ratio(), :ratio, digits, guard_bits))
  })

  Fixed { units, digits }
}

// Returns the zero if both runs give the same one. The fine run corrects the coarse run's answer,
// so it also shows up one that hadn't converged.
fn compare_runs(order: Size, rough: Estimate, digits: Digits, plans: Plans) -> Integer? {
  claim if result is some(units) {
    was_found(plans.coarse, order, digits, units) and was_found(plans.fine, order, digits, units)
  }

  (coarse, _) = correct(order, rough, plans.coarse)
  (fine, _) = correct(order, coarse, plans.fine)
  settling.agreed(coarse.rounded(digits, plans.coarse), fine.rounded(digits, plans.fine))
}

// Corrects a guess until it has this many good bits after the point. Each sweep is only as precise
// as its correction can be.
fn approach(order: Size, start: Estimate, wanted_bits: Size) -> Estimate {
  var x = start, good_bits = 0
  for _ in 0..max_corrections {
    bits = min(max(3 * good_bits, 48), wanted_bits)
    (corrected, unmoved_bits) = correct(order, x, Plan.new(x.ratio(), :ratio, 0, bits))
    x = corrected
    good_bits = min(3 * unmoved_bits, bits)
    if good_bits >= wanted_bits { break }
  }

  x
}

// Returns a better estimate, and a b for which it moved by less than 2^-b.
//
// This is Newton's method on sqrt(x) J(x). That has no curvature at its zeros, so an error of e
// becomes about e³/3 at most. The step only needs the ratio of two orders, so the sweep stops at
// `order` and isn't normalized.
fn correct(order: Size, estimate: Estimate, plan: Plan) -> (Estimate, Int) {
  x = estimate.with_point(plan.precision - 1)
  var sweep = Sweep.new(x.ratio(), plan.start_order, plan.precision)
  sweep.descend_to(order)

  // The step is 2x J(n) / (2x J(n+1) - (2n + 1) J(n)).
  twice_x = x.scaled.shl(1)
  value = words.to_integer(sweep.current).shl(64 * x.point)
  steepness = twice_x.mul(words.to_integer(sweep.above)).sub(value.mul_int(2 * order + 1))
  step = twice_x.mul(value).div_rounded(steepness, :down) else panic("J is steep near a zero")
  (Estimate { ..x, scaled: x.scaled.add(step) }, 64 * x.point - step.magnitude.bit_length())
}

fn Estimate.with_point(self, point: Size) -> Estimate {
  shift = 64 * (point - @point)
  Estimate { scaled: if shift >= 0 { @scaled.shl(shift) } else { @scaled.shr(-shift) }, point }
}

fn Estimate.ratio(self) -> Ratio {
  Ratio { numerator: @scaled.magnitude, denominator: Nat.from_u64(1).shl(64 * @point) }
}

// Returns the estimate in units of the last digit, or none if it's too near a tie to round.
fn Estimate.rounded(self, digits: Digits, plan: Plan) -> Integer? {
  units = @scaled.mul(power_of_ten(digits))
  rounding.nearest(
    words.from_integer(units, units.magnitude.limbs.size + 1),
    @point,
    plan.guard_bits,
  )
}

// Says whether a correction to this plan has given an estimate that rounds to these units.
spec fn was_found(plan: Plan, order: Int, digits: Digits, units: Integer) -> Bool {
  any correct(at, _, used) returned found {
    used == plan and at == order and found.0.rounded(digits, plan) == units
  }
}
