// One run of Miller's algorithm.
//
// A first sweep goes all the way down, to find the unknown scale from J0 + 2 J2 + 2 J4 + … = 1. It
// stores no values, just a copy of itself as it passes the highest order that's wanted. That copy
// is normalized, and sweeps those orders again. So each value comes out ready to round, and needs
// no long multiplication of its own.
import big { Integer, Nat }
import ./fixed { Digits, power_of_ten }
import ./plan { Plan }
import ./rounding { Fraction }
import ./sweep { Ratio, Sweep, max_start_order }
import ./words { is_floor, magnitude, value_of, weight }

pub type Quantity = value | slope

// The sweep's values are in units of the last digit. For slopes they're halved too, since
// J'(k) = J(k-1) / 2 - J(k+1) / 2, and `difference` is the space to work that out in.
pub type Run {
  pub readonly quantity: Quantity,
  pub readonly digits: ProofOnly<Digits>,
  pub readonly plan: Plan,
  pub readonly sweep: Sweep,
  difference: List<u64>,
} where difference.size == sweep.current.size
  claim @sweep.start_order == @plan.start_order and @sweep.precision == @plan.precision

pub spec fn Run.is_for(self, x: Ratio, quantity: Quantity, digits: Int, plan: Plan) -> Bool {
  @sweep.x == x and @quantity == quantity and @digits == digits and @plan == plan
}

// Says whether the sweep hasn't yet gone below this order.
pub spec fn Run.can_read(self, order: Int) -> Bool {
  min(order, @sweep.start_order) <= @sweep.order
}

// Says whether the sweep stands at this order, and what it has there rounds to these units. Above
// the order that it started from, it has zero.
pub spec fn Run.shows(self, order: Int, units: Int) -> Bool {
  if order > @sweep.start_order { return units == 0 }
  @sweep.order == order - (if @quantity is :slope { 1 } else { 0 })
    and @reading().rounds_to(units, @plan.guard_bits)
}

pub spec fn Run.reading(self) -> Fraction {
  value = match @quantity {
    :value => value_of(@sweep.current)
    :slope => value_of(@sweep.current) - value_of(@sweep.two_above)
  }

  rounding.with_point(value, -@sweep.exponent)
}

// One number as a run gives it, in units of the last digit.
pub spec data Answer { quantity: Quantity, order: Int, digits: Int, units: Int }

// Says whether two runs have both given this answer, each at exactly its own argument. The coarse
// one had these guard bits, and the fine one had a higher starting order and more words.
pub spec fn two_runs_gave(
  answer: Answer,
  coarse_x: Fraction,
  fine_x: Fraction,
  guard_bits: Int,
) -> Bool {
  any Run.read(coarse, _) returned some(_) {
    coarse.gives(answer, coarse_x)
      and coarse.plan.guard_bits == guard_bits
      and any Run.read(fine, _) returned some(_) {
        fine.gives(answer, fine_x) and fine.sweep.is_finer_than(coarse.sweep)
      }
  }
}

spec fn Run.gives(self, answer: Answer, x: Fraction) -> Bool {
  @sweep.x.numerator.value() == x.top
    and @sweep.x.denominator.value() == x.bottom
    and @quantity == answer.quantity
    and @digits == answer.digits
    and @shows(answer.order, answer.units)
}

pub fn Run.new(
  x: Ratio,
  quantity: Quantity,
  highest_order: Size,
  digits: Digits,
  plan: Plan,
) -> Run {
  claim result.is_for(x, quantity, digits, plan) and result.can_read(highest_order)

  // The values are divided by J0 + 2 J2 + 2 J4 + …, and put in units of the last digit.
  claim Sweep.scale.calls.size == 1
  claim before Sweep.scale(_, factor, exponent) {
    last descend_and_sum(finished, _, even_sum) returned _
      and finished.order == 0
      and is_normalizer(
        factor.value(),
        -exponent - finished.exponent,
        2 * value_of(even_sum) + value_of(finished.current),
        quantity,
        digits,
      )
  }

  var sweep = Sweep.new(x, plan.start_order, plan.precision)
  var even_sum = List.filled(sweep.current.size, u64(0))
  proof big.value_of_zeros(even_sum)
  descend_and_sum(edit sweep, highest_order, edit even_sum)
  var replay = copy sweep
  descend_and_sum(edit sweep, 0, edit even_sum)
  total = words.to_integer(even_sum).shl(1).add(words.to_integer(sweep.current))

  // The shift gives the quotient at least as many words as the values have.
  shift = total.magnitude.limbs.size + plan.precision
  halvings = Int(quantity is :slope)
  factor = power_of_ten(digits).shl(64 * shift - halvings).div_rounded(total, :down)
    else panic("the total is at least as large as any value")
  replay.scale(factor, -shift - sweep.exponent)
  Run {
    quantity,
    digits: proof_only(digits),
    plan,
    sweep: replay,
    difference: List.filled(even_sum.size, u64(0)),
  }
}

// Says whether `factor / 2^(64 point)` is 10^digits / total, or half of that for slopes.
spec fn is_normalizer(
  factor: Int,
  point: Int,
  total: Int,
  quantity: Quantity,
  digits: Int,
) -> Bool {
  unit = big.power(10, digits) * big.power(2, 64 * point - if quantity is :slope { 1 } else { 0 })
  big.is_rounded_quotient(factor, if total < 0 { -unit } else { unit }, magnitude(total), :down)
}

// Says whether a sum is small enough to have come from the orders that a sweep has left behind.
spec fn could_be_sum(even_sum: [u64], sweep: Sweep) -> Bool {
  magnitude(value_of(even_sum)) <= (sweep.start_order - sweep.order) * weight(sweep.precision)
}

// Goes down to an order, and adds up the values at the even orders that it leaves behind.
fn descend_and_sum(edit sweep: Sweep, order: Size, edit even_sum: [u64]) {
  require even_sum.size == sweep.current.size
  proved require could_be_sum(even_sum, sweep)
  claim sweep.continues(old sweep) and sweep.order == min(order, old sweep.order)
  claim could_be_sum(even_sum, sweep)

  for left in reverse min(order, sweep.order)..sweep.order {
    invariant sweep.continues(old sweep) and sweep.order == left and could_be_sum(even_sum, sweep)

    step_and_sum(edit sweep, edit even_sum)
  }
}

inline fn step_and_sum(edit sweep: Sweep, edit even_sum: [u64]) {
  require sweep.order >= 0, even_sum.size == sweep.current.size
  proved require could_be_sum(even_sum, sweep)

  spec sum = value_of(old even_sum)
    + if old sweep.order % 2 == 0 { value_of(old sweep.current) } else { 0 }
  claim sweep.continues(old sweep) and sweep.order == old sweep.order - 1

  // The sum never overflows, and is rescaled along with the values.
  claim is_floor(value_of(even_sum), sum, weight(sweep.exponent - old sweep.exponent))
    and could_be_sum(even_sum, sweep)

  proof {
    words.weights_grow(sweep.precision, even_sum.size)
    mul_monotonic(sweep.start_order - sweep.order, max_start_order, weight(sweep.precision))
  }

  if sweep.order % 2 == 0 { words.add(edit even_sum, sweep.current) }
  dropped = sweep.step()
  if dropped > 0 { words.drop_words(edit even_sum, dropped) }
  proof words.nearer_zero(value_of(even_sum), sum, weight(dropped))
}

// Returns the quantity at an order in units of the last digit, or none if it's too near a tie to
// round. Orders have to be read from the highest down.
pub fn Run.read(edit self, order: Size) -> Integer? {
  proved require @can_read(order)
  claim @is_for(old @sweep.x, old @quantity, old @digits, old @plan) and @can_read(order - 1)
  claim if result is some(units) {
    @shows(order, units.value())
  } else {
    @reading().is_near_tie(@plan.guard_bits)
  }

  // The run starts where J is too small to reach even the guard bits.
  if order > @plan.start_order { return Nat.zero().to_integer() }

  match @quantity {
    :value => {
      @sweep.descend_to(order)
      rounding.nearest(@sweep.current, -@sweep.exponent, @plan.guard_bits)
    }
    :slope => {
      @sweep.descend_to(order - 1)
      @difference.copy_from(@sweep.current)
      proof words.weights_grow(@sweep.precision, @difference.size)
      words.subtract(edit @difference, @sweep.two_above)
      rounding.nearest(@difference, -@sweep.exponent, @plan.guard_bits)
    }
  }
}
