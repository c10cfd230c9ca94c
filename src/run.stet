// One run of Miller's algorithm.
//
// A first sweep goes all the way down, to find the unknown scale from J0 + 2 J2 + 2 J4 + … = 1. It
// stores no values, just a copy of itself as it passes the highest order that's wanted. That copy
// is normalized, and sweeps those orders again. So each value comes out ready to round, and needs
// no long multiplication of its own.
import big { Integer, Nat }
import ./fixed { Digits, power_of_ten }
import ./plan { Plan }
import ./rounding
import ./sweep { Ratio, Sweep }
import ./words

pub type Quantity = value | slope

// The sweep's values are in units of the last digit. For slopes they're halved too, since
// J'(k) = J(k-1) / 2 - J(k+1) / 2, and `difference` is the space to work that out in.
pub type Run { quantity: Quantity, pub readonly plan: Plan, sweep: Sweep, difference: List<u64> }

pub fn Run.new(
  x: Ratio,
  quantity: Quantity,
  highest_order: Size,
  digits: Digits,
  plan: Plan,
) -> Run {
  claim result.plan == plan

  var sweep = Sweep.new(x, plan.start_order, plan.precision)
  var even_sum = List.filled(sweep.current.size, u64(0))
  descend_and_sum(edit sweep, highest_order, edit even_sum)
  var replay = copy sweep
  descend_and_sum(edit sweep, 0, edit even_sum)
  total = words.to_integer(even_sum).shl(1).add(words.to_integer(sweep.current))

  // The shift gives the quotient at least as many words as the values have.
  shift = total.magnitude.limbs.size + plan.precision
  halvings = Int(quantity is :slope)
  factor = power_of_ten(digits).shl(64 * shift - halvings).div_rounded(total, :down)
    else panic("the total is at least as large as any value")
  replay.scale(factor, -shift - sweep.exponent)
  Run { quantity, plan, sweep: replay, difference: List.filled(even_sum.size, u64(0)) }
}

// Goes down to an order, and adds up the values at the even orders that it leaves behind.
fn descend_and_sum(edit sweep: Sweep, order: Size, edit even_sum: [u64]) {
  while sweep.order > order {
    if sweep.order % 2 == 0 { words.add(edit even_sum, sweep.current) }
    dropped = sweep.step()
    if dropped > 0 { words.drop_words(edit even_sum, dropped) }
  }
}

// Returns the quantity at an order in units of the last digit, or none if it's too near a tie to
// round. Orders have to be read from the highest down.
pub fn Run.read(edit self, order: Size) -> Integer? {
  claim @plan == old @plan

  // The run starts where J is too small to reach even the guard bits.
  if order > @plan.start_order { return Nat.zero().to_integer() }

  match @quantity {
    :value => {
      @sweep.descend_to(order)
      rounding.nearest(@sweep.current, -@sweep.exponent, @plan.guard_bits)
    }
    :slope => {
      @sweep.descend_to(order - 1)
      @difference.copy_from(@sweep.current)
      words.subtract(edit @difference, @sweep.two_above)
      rounding.nearest(@difference, -@sweep.exponent, @plan.guard_bits)
    }
  }
}
