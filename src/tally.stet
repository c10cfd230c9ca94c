// Counts every order's zeros below a bound, in one sweep and without finding any of them.
//
// By Sturm's theorem, J_n has as many zeros below x as J_n(x), J_n+1(x), … has changes of sign.
// Signs don't depend on the sweep's unknown scale, so it isn't normalized.
import big
import ./plan { Plan, Plans }
import ./run { Quantity }
import ./sweep { Ratio, Sweep, max_start_order }
import ./words { magnitude, value_of }

// How many zeros a run counted, at most one for each of its steps. A run with a wrong sign could
// make it -1 for order 0's slope, and that none does is only tested.
pub type Counted = Int where -1 <= it <= max_start_order + 2

// Two runs at one bound, which go down side by side.
pub type Tallies { coarse: Tally, fine: Tally }
  claim @fine.sweep.is_finer_than(@coarse.sweep)
    and @fine.sweep.x == @coarse.sweep.x
    and @fine.quantity == @coarse.quantity

// Says whether the runs count this quantity's zeros below exactly `top / bottom`.
pub spec fn Tallies.is_for(self, top: Int, bottom: Int, quantity: Quantity) -> Bool {
  @coarse.sweep.x.numerator.value() == top
    and @coarse.sweep.x.denominator.value() == bottom
    and @coarse.quantity == quantity
}

pub spec fn Tallies.can_read(self, order: Int) -> Bool {
  @coarse.can_read(order) and @fine.can_read(order)
}

pub spec fn Tallies.both_show(self, order: Int, count: Int) -> Bool {
  @coarse.shows(order, count) and @fine.shows(order, count)
}

pub fn Tallies.new(x: Ratio, quantity: Quantity, plans: Plans) -> Tallies {
  claim result.is_for(x.numerator.value(), x.denominator.value(), quantity)
  claim every order: Int { result.can_read(order) }

  Tallies { coarse: Tally.new(x, quantity, plans.coarse), fine: Tally.new(x, quantity, plans.fine) }
}

// Returns how many of an order's positive zeros are below the bound, if both runs can tell and say
// the same. Orders have to be read from the highest down.
pub fn Tallies.read(edit self, order: Size) -> Counted? {
  proved require @can_read(order)
  claim @coarse.continues(old @coarse) and @can_read(order - 1)
  claim if result is some(count) { @both_show(order, count) }

  coarse = @coarse.read(order)
  if coarse == @fine.read(order) { coarse } else { none }
}

// One run. `changes` counts the changes of sign in the orders above the sweep's, and `difference`
// is the space to work out a slope in.
type Tally {
  quantity: Quantity,
  guard_bits: Size,
  start_order: Size,
  sweep: Sweep,
  changes: Size,
  difference: List<u64>,
} where difference.size == sweep.current.size
  claim @sweep.start_order == @start_order and @changes <= @start_order - @sweep.order

spec fn Tally.continues(self, earlier: Tally) -> Bool {
  @sweep.continues(earlier.sweep)
    and @quantity == earlier.quantity
    and @guard_bits == earlier.guard_bits
}

spec fn Tally.can_read(self, order: Int) -> Bool { min(order, @start_order) <= @sweep.order }

// Says whether the sweep has just passed this order, and its signs give this count. Above the order
// that it started from, it has none.
spec fn Tally.shows(self, order: Int, count: Int) -> Bool {
  if order > @start_order { return count == 0 }

  value = value_of(@sweep.above)
  slope = value_of(@sweep.current) - value_of(@sweep.two_above)
  @sweep.order == order - 1 and match @quantity {
    :value => count == @changes and is_clear(value, value_of(@sweep.two_above), @guard_bits)
    :slope => count == @changes + Int((slope < 0) != (value < 0)) - Int(order == 0)
      and is_clear(slope, value, @guard_bits)
  }
}

// Says whether a number is at least 2^-guard_bits of its neighbor.
spec fn is_clear(number: Int, neighbor: Int, guard_bits: Int) -> Bool {
  magnitude(number) * big.power(2, guard_bits) >= magnitude(neighbor)
}

fn Tally.new(x: Ratio, quantity: Quantity, plan: Plan) -> Tally {
  sweep = Sweep.new(x, plan.start_order, plan.precision)
  difference = List.filled(sweep.current.size, u64(0))
  Tally {
    quantity,
    guard_bits: plan.guard_bits,
    start_order: plan.start_order,
    sweep,
    changes: 0,
    difference,
  }
}

// Returns this run's count, or none if one of the order's zeros is too near the bound to tell.
fn Tally.read(edit self, order: Size) -> Counted? {
  proved require @can_read(order)
  claim @continues(old self) and @can_read(order - 1)
  claim if result is some(count) { @shows(order, count) }

  // The run starts above x, and an order's zeros are all above the order.
  if order > @start_order { return 0 }

  // This leaves J(order) in `above`, between its two neighbors.
  while @sweep.order >= order {
    _ = @sweep.step()
    @changes += Int(differ_in_sign(@sweep.above, @sweep.two_above))
  }

  match @quantity {
    :value => {
      if not has_sure_sign(@sweep.above, @sweep.two_above, @guard_bits) { return none }
      @changes
    }
    :slope => {
      @difference.copy_from(@sweep.current)
      proof words.weights_grow(@sweep.precision, @difference.size)
      words.subtract(edit @difference, @sweep.two_above)
      if not has_sure_sign(@difference, @sweep.above, @guard_bits) { return none }

      // J turns once before each of its zeros, and has turned again if it's heading for the next.
      // Its own sign needn't be sure, as a wrong one would move both terms by one, opposite ways.
      // Order 0's first turn is at zero itself.
      @changes + Int(differ_in_sign(@difference, @sweep.above)) - Int(order == 0)
    }
  }
}

fn differ_in_sign(a: [u64], b: [u64]) -> Bool {
  require a.size > 0, b.size > 0

  words.sign_word(a) != words.sign_word(b)
}

// Says whether a number is too large for a run's error to have changed its sign, which takes about
// 2^-guard_bits of its neighbor. The two never vanish together.
fn has_sure_sign(number: [u64], neighbor: [u64], guard_bits: Size) -> Bool {
  require number.size > 0, neighbor.size > 0
  claim if result { is_clear(value_of(number), value_of(neighbor), guard_bits) }

  (bits, neighbor_bits) = (words.bit_length(number), words.bit_length(neighbor))
  proof if bits > max(neighbor_bits - guard_bits, 0) {
    big.exponents_add(2, bits - 1, guard_bits)
    big.power_of_two_is_monotonic(neighbor_bits, bits - 1 + guard_bits)
  }

  bits > max(neighbor_bits - guard_bits, 0)
}
