// Works out a mode's height at positions across the pipe, which is J_order(zero * position).
//
// The zero that a band listed is rounded, and may have far fewer digits than the heights. So it's
// found again, and each of a height's two runs has its own estimate of it. J's slope is never
// steeper than 1, so an estimate's error moves the height by no more than that error.
import big { Integer }
import ./argument { Argument }
import ./fixed { Digits, Fixed, Order, has_size_and_digits }
import ./mode { Mode, vanishing_at }
import ./orders
import ./plan { Plans }
import ./roots { Estimate, Estimates }
import ./rounding { Fraction }
import ./run { Answer, Run, two_runs_gave }
import ./settling { Attempts, GuardBits, NotSettled }
import ./sweep { Ratio }

// The position at this index of the caller's list is below 0 or above 1. An index counts from 0.
pub data InvalidPosition { index: Size }

pub InvalidPosition is Shown {
  fn text(self) -> Text { "the position at index {@index} isn't from 0 to 1" }
}

pub spec fn is_in_pipe(position: Argument) -> Bool {
  0 <= position.numerator.value() <= position.denominator.value()
}

// Says whether two runs have both given these units at the mode's order, each at the position times
// its own estimate of the mode's zero, and one had a higher starting order and more words.
pub spec fn is_found_height(mode: Mode, position: Argument, digits: Digits, units: Int) -> Bool {
  any guard_bits: GuardBits {
    zero = roots.estimates(vanishing_at(mode.wall), mode.order, mode.number, digits, guard_bits)
    is_found_from(mode.order, zero, position, digits, guard_bits, units)
  }
}

// Says whether two runs have given these units, each at the position times its own estimate. They
// have to be from the estimates' own attempt, which `guard_bits` identifies.
spec fn is_found_from(
  order: Int,
  zero: Estimates,
  position: Argument,
  digits: Int,
  guard_bits: Int,
  units: Int,
) -> Bool {
  answer = Answer { quantity: :value, order, digits, units }
  two_runs_gave(answer, product(position, zero.coarse), product(position, zero.fine), guard_bits)
}

spec fn product(position: Argument, zero: Estimate) -> Fraction {
  Fraction {
    top: position.numerator.value() * zero.scaled.value(),
    bottom: position.denominator.value() * big.power(2, 64 * zero.point),
  }
}

// Says whether each entry is what the search for the mode's zero gives, at its key's guard bits.
spec fn are_estimates(zeros: Map<GuardBits, Estimates>, mode: Mode, digits: Digits) -> Bool {
  every guard_bits, zero in zeros {
    zero == roots.estimates(vanishing_at(mode.wall), mode.order, mode.number, digits, guard_bits)
  }
}

// Says whether the height is exact at the center, and was found by two runs anywhere else.
spec fn is_height(mode: Mode, position: Argument, digits: Digits, units: Int) -> Bool {
  if position.numerator.value() == 0 {
    units == if mode.order == 0 { big.power(10, digits) } else { 0 }
  } else {
    is_found_height(mode, position, digits, units)
  }
}

// Returns the height at each position.
pub fn evaluate(
  mode: Mode,
  positions: [Argument],
  digits: Digits,
  attempts: Attempts,
) -> List<Fixed> fails InvalidPosition | NotSettled {
  claim (fails InvalidPosition(_)) == any position in positions { not is_in_pipe(position) }
  claim if succeeds { has_size_and_digits(result, positions.size, digits) }
  claim if succeeds {
    every i, position in positions { is_height(mode, position, digits, result[i].units.value()) }
  }

  claim if fails NotSettled(_) { settled_height failed _ }

  if positions.find_where(is_outside) is some(index) { fail InvalidPosition { index } }

  // Finding the zero can take longer than a height does, so the positions share each attempt's.
  var zeros = Map<GuardBits, Estimates>()
  var heights = List<Fixed>()
  for at, position in positions {
    invariant are_estimates(zeros, mode, digits) and has_size_and_digits(heights, at, digits)
    invariant every i in 0..at {
      is_height(mode, positions[i], digits, heights[i].units.value())
    }

    units = if position.numerator.is_zero() {
      orders.units_at_zero(:value, mode.order, digits)
    } else {
      settled_height(mode, position, digits, attempts, edit zeros)
    }

    heights.push(Fixed { units, digits })
  }

  heights
}

// Returns a height away from the center. `zeros` holds the estimates of the attempts made so far.
pub fn settled_height(
  mode: Mode,
  position: Argument,
  digits: Digits,
  attempts: Attempts,
  edit zeros: Map<GuardBits, Estimates>,
) -> Integer fails NotSettled {
  require position.numerator.sign() > 0
  proved require are_estimates(zeros, mode, digits)
  claim are_estimates(zeros, mode, digits)
  claim if succeeds { is_found_height(mode, position, digits, result.value()) }

  claim if fails {
    attempt.calls.size == attempts and every attempt returned units { units is none }
  }

  settling.settle(attempts, guard_bits => {
    // An attempt that doesn't settle still leaves its estimates fit for the next position.
    invariant are_estimates(zeros, mode, digits)

    attempt(mode, position, digits, guard_bits, edit zeros)
  })
}

// Makes one attempt at a height, and finds the zero for it if no earlier position has.
fn attempt(
  mode: Mode,
  position: Argument,
  digits: Digits,
  guard_bits: GuardBits,
  edit zeros: Map<GuardBits, Estimates>,
) -> Integer? {
  require position.numerator.sign() > 0
  proved require are_estimates(zeros, mode, digits)
  claim are_estimates(zeros, mode, digits)
  claim if result is some(units) { is_found_height(mode, position, digits, units.value()) }

  claim if result is none { last compare_runs returned none }

  zero = zeros.get_or_insert_by(guard_bits, () => {
    roots.estimates(mode.wall.quantity(), mode.order, mode.number, digits, guard_bits)
  })

  prove zero
    == roots.estimates(vanishing_at(mode.wall), mode.order, mode.number, digits, guard_bits)
  plans = Plans.new(stretched(position, zero.coarse), :values, digits, guard_bits)
  compare_runs(mode.order, zero, position, digits, plans)
}

fn is_outside(position: Argument) -> Bool {
  claim result == not is_in_pipe(position)

  position.numerator.sign() < 0 or position.numerator.magnitude.compare(position.denominator) > 0
}

// Returns the height if both runs give the same one.
fn compare_runs(
  order: Order,
  zero: Estimates,
  position: Argument,
  digits: Digits,
  plans: Plans,
) -> Integer? {
  require position.numerator.sign() > 0
  claim if result is some(units) {
    is_found_from(order, zero, position, digits, plans.coarse.guard_bits, units.value())
  }

  claim if result is none { last settling.agreed returned none }

  var coarse = Run.new(stretched(position, zero.coarse), :value, order, digits, plans.coarse)
  var fine = Run.new(stretched(position, zero.fine), :value, order, digits, plans.fine)
  settling.agreed(coarse.read(order), fine.read(order))
}

// Returns the position times the zero, exactly.
fn stretched(position: Argument, zero: Estimate) -> Ratio {
  require not position.numerator.is_zero()

  Ratio {
    numerator: position.numerator.magnitude.mul(zero.scaled.magnitude),
    denominator: position.denominator.shl(64 * zero.point),
  }
}
