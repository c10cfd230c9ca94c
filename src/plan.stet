// Chooses where a run starts, and how precise it is.
import ./fixed { Digits }
import ./sweep { Precision, Ratio, StartOrder, max_precision, max_start_order }

// A smaller argument is planned for as if it were this one, which only raises the starting order.
const smallest_planned = 1e-200

// What's wanted from a sweep. The sum that normalizes values is wrong by about as much as J is at
// the starting order. A ratio of two values needs no sum, and is wrong by the square of that.
pub type Goal = values | ratio

// A run to this plan is meant to be right to `guard_bits` bits beyond the last digit. Its values
// have `precision` words.
pub data Plan { start_order: StartOrder, precision: Precision, guard_bits: Size }

// The plans for two runs that check each other.
pub type Plans { pub readonly coarse: Plan, pub readonly fine: Plan }
  claim @coarse.start_order < @fine.start_order and @coarse.precision < @fine.precision

pub fn Plans.new(x: Ratio, goal: Goal, digits: Digits, guard_bits: Size) -> Plans {
  require guard_bits <= 1 << 42

  Plans.of(Plan.new(x, goal, digits, guard_bits), Plan.new(x, goal, digits, guard_bits + 64))
}

// Raises the finer plan where it doesn't differ from the coarse one. That happens at a tiny
// argument, where one order is worth far more than 64 bits.
pub fn Plans.of(coarse: Plan, finer: Plan) -> Plans {
  require coarse.can_be_raised()

  fine = Plan {
    start_order: max(finer.start_order, coarse.start_order + 1),
    precision: max(finer.precision, coarse.precision + 1),
    guard_bits: finer.guard_bits,
  }

  Plans { coarse, fine }
}

fn Plan.can_be_raised(self) -> Bool {
  @start_order < max_start_order and @precision < max_precision
}

pub fn Plan.new(x: Ratio, goal: Goal, digits: Digits, guard_bits: Size) -> Plan {
  require guard_bits <= 1 << 43
  claim result.can_be_raised()

  bits = bits_for(digits) + guard_bits
  x_estimate =
    x.numerator.to_integer().divide_to_float(x.denominator.to_integer()) else F64.infinity()
  start_order = negligible_order(max(x_estimate, smallest_planned), match goal {
    :values => bits + 8
    :ratio => bits / 2 + 16
  })

  // Each step adds some rounding error, and later steps can magnify it. The extra word is because
  // the top one is nearly empty just after a rescaling.
  noise_bits = 2 * u64(start_order).bit_width() + 8
  Plan { start_order, precision: (bits + noise_bits).ceil_div(64) + 1, guard_bits }
}

// Returns enough bits to hold this many decimal digits. log2(10) is just under 3.322.
pub fn bits_for(digits: Digits) -> Size { (digits * 3322).ceil_div(1000) }

// Returns about as many decimal digits as these bits hold, where it does no harm to be a little
// out. It takes log2(10) to be 3.
pub fn digits_for(bits: Size) -> Size { bits / 3 }

// Returns an order above x from which every J is below 2^-bits.
//
// By Kapteyn's inequality, -ln J_n(x) is at least n acosh(n / x) - sqrt(n² - x²). That rises and is
// convex in n, so each step of Newton's method gives an order that's high enough.
fn negligible_order(x: F64, bits: Size) -> Size {
  claim 1 <= result < max_start_order

  decay = F64(bits) * F64(2).ln()
  var order = x + 1.0 + (decay * decay * x).cbrt()
  for _ in 0..3 {
    order = (decay + ((order - x) * (order + x)).sqrt()) / (order / x).acosh()
  }

  (order.to_int(0, 1 << 48) else panic("the limits on x and the digits bound the order")) + 1
}
