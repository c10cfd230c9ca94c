// Works out a mode's height at positions across the pipe, which is J_order(zero * position).
//
// The zero that a band listed is rounded, and may have far fewer digits than the heights. So it's
// found again, and each of a height's two runs has its own estimate of it. J's slope is never
// steeper than 1, so an estimate's error moves the height by no more than that error.
import big { Integer }
import ./argument { Argument }
import ./fixed { Digits, Fixed, Order }
import ./mode { Mode }
import ./orders
import ./plan { Plans }
import ./roots { Estimates }
import ./run { Quantity, Run }
import ./settling { Attempts, GuardBits, NotSettled }
import ./sweep { Ratio }

// The position at this index of the caller's list is below 0 or above 1.
pub data InvalidPosition { index: Size }

pub InvalidPosition is Shown {
  fn text(self) -> Text { "the position at index {@index} isn't from 0 to 1" }
}

// Returns the height at each position. The mode is a zero of `quantity`.
pub fn evaluate(
  mode: Mode,
  quantity: Quantity,
  positions: [Argument],
  digits: Digits,
  attempts: Attempts,
) -> List<Fixed> fails InvalidPosition | NotSettled {
  if positions.find_where(is_outside) is some(index) { fail InvalidPosition { index } }

  // Finding the zero takes longer than a height does, so the positions share each attempt's.
  var zeros = Map<GuardBits, Estimates>()
  var heights = List<Fixed>()
  for position in positions {
    units = if position.numerator.is_zero() {
      orders.units_at_zero(:value, mode.order, digits)
    } else {
      settling.settle(attempts, guard_bits => {
        zero = zeros.get_or_insert_by(guard_bits, () => {
          roots.estimates(quantity, mode.order, mode.number, digits, guard_bits)
        })

        plans = Plans.new(stretched(position, zero.coarse), :values, digits, guard_bits)
        compare_runs(mode.order, zero, position, digits, plans)
      })
    }

    heights.push(Fixed { units, digits })
  }

  heights
}

fn is_outside(position: Argument) -> Bool {
  position.numerator.negative or position.numerator.magnitude.compare(position.denominator) > 0
}

// Returns the height if both runs give the same one.
fn compare_runs(
  order: Order,
  zero: Estimates,
  position: Argument,
  digits: Digits,
  plans: Plans,
) -> Integer? {
  require not position.numerator.is_zero()

  var coarse = Run.new(stretched(position, zero.coarse), :value, order, digits, plans.coarse)
  var fine = Run.new(stretched(position, zero.fine), :value, order, digits, plans.fine)
  settling.agreed(coarse.read(order), fine.read(order))
}

// Returns the position times the zero, exactly.
fn stretched(position: Argument, zero: Ratio) -> Ratio {
  require not position.numerator.is_zero()

  Ratio {
    numerator: position.numerator.magnitude.mul(zero.numerator),
    denominator: position.denominator.mul(zero.denominator),
  }
}
