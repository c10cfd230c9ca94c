// Counts every order's zeros below a bound, in one sweep and without finding any of them.
//
// By Sturm's theorem, J_n has as many zeros below x as J_n(x), J_n+1(x), … has changes of sign.
// Signs don't depend on the sweep's unknown scale, so it isn't normalized.
import ./plan { Plan, Plans }
import ./run { Quantity }
import ./sweep { Ratio, Sweep }
import ./words

// Two runs at one bound, which go down side by side.
pub type Tallies { coarse: Tally, fine: Tally }

pub fn Tallies.new(x: Ratio, quantity: Quantity, plans: Plans) -> Tallies {
  Tallies { coarse: Tally.new(x, quantity, plans.coarse), fine: Tally.new(x, quantity, plans.fine) }
}

// Returns how many of an order's positive zeros are below the bound, if both runs can tell and say
// the same. Orders have to be read from the highest down.
pub fn Tallies.read(edit self, order: Size) -> Int? {
  coarse = @coarse.read(order)
  if coarse == @fine.read(order) { coarse } else { none }
}

// One run. `changes` counts the changes of sign in the orders above the sweep's, and `difference`
// is the space to work out a slope in.
type Tally {
  quantity: Quantity,
  guard_bits: Size,
  start_order: Size,
  sweep: Sweep,
  changes: Size,
  difference: List<u64>,
} where difference.size == sweep.current.size

fn Tally.new(x: Ratio, quantity: Quantity, plan: Plan) -> Tally {
  sweep = Sweep.new(x, plan.start_order, plan.precision)
  difference = List.filled(sweep.current.size, u64(0))
  Tally {
    quantity,
    guard_bits: plan.guard_bits,
    start_order: plan.start_order,
    sweep,
    changes: 0,
    difference,
  }
}

// Returns this run's count, or none if one of the order's zeros is too near the bound to tell.
fn Tally.read(edit self, order: Size) -> Int? {
  // The run starts above x, and an order's zeros are all above the order.
  if order > @start_order { return 0 }

  // This leaves J(order) in `above`, between its two neighbors.
  while @sweep.order >= order {
    _ = @sweep.step()
    @changes += Int(differ_in_sign(@sweep.above, @sweep.two_above))
  }

  match @quantity {
    :value => {
      if not has_sure_sign(@sweep.above, @sweep.two_above, @guard_bits) { return none }
      @changes
    }
    :slope => {
      @difference.copy_from(@sweep.current)
      words.subtract(edit @difference, @sweep.two_above)
      if not has_sure_sign(@difference, @sweep.above, @guard_bits) { return none }

      // J turns once before each of its zeros, and has turned again if it's heading for the next.
      // Its own sign needn't be sure, as a wrong one would move both terms by one, opposite ways.
      // Order 0's first turn is at zero itself.
      @changes + Int(differ_in_sign(@difference, @sweep.above)) - Int(order == 0)
    }
  }
}

fn differ_in_sign(a: [u64], b: [u64]) -> Bool {
  require a.size > 0, b.size > 0

  words.sign_word(a) != words.sign_word(b)
}

// Says whether a number is too large for a run's error to have changed its sign, which takes about
// 2^-guard_bits of its neighbor. The two never vanish together.
fn has_sure_sign(number: [u64], neighbor: [u64], guard_bits: Size) -> Bool {
  require number.size > 0, neighbor.size > 0

  words.bit_length(number) > max(words.bit_length(neighbor) - guard_bits, 0)
}
