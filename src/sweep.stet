// The backward recurrence J(k-1) = (2k / x) J(k) - J(k+1).
//
// It starts from a made-up pair of values at a high order. The part of that pair that isn't J dies
// away on the way down, which leaves the true values times some unknown scale.
import big { Integer, Nat }
import ./words { Divisor, Exponent, fits, is_floor, magnitude, unsigned_value, value_of, weight }

part proofs/sweep

// From this precision up, dividing by a word takes less time than multiplying by a long fraction.
const min_words_to_divide = 8

// From this size up, the library's whole product takes less time than half of one made row by row.
const min_words_for_library = 128

// A positive argument.
pub data Ratio { numerator: Nat, denominator: Nat }
  where not numerator.is_zero() and not denominator.is_zero()

// No plan comes near either limit. They keep sums of orders, and counts of bits, inside an Int.
pub const max_start_order = 1 << 49
pub const max_precision = 1 << 40

pub type StartOrder = Int where 1 <= it <= max_start_order
pub type Precision = Int where 2 <= it <= max_precision

// The number 2k / x for the current order k, which is `factor / (2^(64 point) * divisor)`. Going
// down an order takes `decrement` off the factor exactly, so no error builds up in it.
type Coefficient { factor: List<u64>, decrement: List<u64>, point: Size, divisor: Divisor? }
  where decrement.size == factor.size and point < factor.size

// Says whether the decrement is 2 / x, either exactly or rounded down to all but a word of the
// precision, and the factor is `order` times that.
spec fn Coefficient.is_for(self, x: Ratio, order: Int, precision: Int) -> Bool {
  (top, bottom) = (2 * x.denominator.value(), x.numerator.value())
  (factor, decrement) = (unsigned_value(@factor), unsigned_value(@decrement))
  is_two_over_x = if @divisor is some(divisor) {
    @point == 0 and decrement == top and divisor.word() == bottom
  } else {
    @point == precision - 1 and is_floor(decrement, top * weight(@point), bottom)
  }

  is_two_over_x
    and (order < 0
      or (factor == order * decrement and factor + weight(@point) < weight(@factor.size)))
}

fn Coefficient.new(x: Ratio, order: StartOrder, precision: Precision) -> Coefficient {
  claim result.point < precision and result.is_for(x, order, precision)

  var decrement = x.denominator.shl(1), point = 0, divisor: Divisor? = none
  if precision >= min_words_to_divide and x.numerator.to_u64() is some(word) {
    divisor = Divisor.new(word)
  } else {
    point = precision - 1
    decrement = (decrement.shl(64 * point).div_rem(x.numerator) else never).quotient
  }

  // Leaving room to add one means that a product also has room to have a value subtracted.
  factor = decrement.mul(Nat.from_u64(u64(order)))
  room = factor.add(Nat.from_u64(1).shl(64 * point))
  size = room.limbs.size
  proof {
    big.limb_place_value(point)
    mul_monotonic(1, order, decrement.value())
    words.limbs_needed(room, point)
    words.limbs_needed(room, size)
    words.limbs_needed(factor, size)
    words.limbs_needed(decrement, size)
  }

  Coefficient {
    factor: words.from_nat(factor, size),
    decrement: words.from_nat(decrement, size),
    point,
    divisor,
  }
}

// The values at three neighboring orders, each of which is its words times 2^(64 exponent). The
// largest fills the lowest `precision` words, and the rest are room for one step's growth.
pub type Sweep {
  pub readonly order: Int,
  pub readonly current: List<u64>,
  pub readonly above: List<u64>,
  pub readonly two_above: List<u64>,
  pub readonly exponent: Exponent,
  pub readonly precision: Precision,
  pub readonly x: ProofOnly<Ratio>,
  pub readonly start_order: ProofOnly<StartOrder>,
  coefficient: Coefficient,
}
  where coefficient.point < precision
    and current.size == precision + coefficient.factor.size - coefficient.point
    and above.size == current.size
    and two_above.size == current.size
  claim -1 <= @order <= @start_order and @coefficient.is_for(@x, @order, @precision)
  claim fits(value_of(@current), @precision)
    and fits(value_of(@above), @precision)
    and fits(value_of(@two_above), @precision)
  // A sweep stays the one that it began as, and its values never take more room.
  claim every method { @continues(old self) }

pub spec fn Sweep.continues(self, earlier: Sweep) -> Bool {
  @is_from(earlier.x, earlier.start_order, earlier.precision)
    and @current.size == earlier.current.size
}

pub spec fn Sweep.is_from(self, x: Ratio, start_order: Int, precision: Int) -> Bool {
  @x == x and @start_order == start_order and @precision == precision
}

pub spec fn Sweep.is_finer_than(self, other: Sweep) -> Bool {
  @start_order > other.start_order and @precision > other.precision
}

// Says whether `next` is (2k / x) J(k) - J(k+1), to within `slack` units of the lowest word, plus
// k |J(k)| / 2^(64 (precision - 1)) for the rounding of 2 / x.
pub spec fn Sweep.leads_to(self, next: Int, slack: Int) -> Bool {
  (top, bottom) = (@x.numerator.value(), @x.denominator.value())
  (current, unit) = (value_of(@current), weight(@precision - 1))
  error = (next + value_of(@above)) * top - 2 * @order * bottom * current
  magnitude(error) * unit <= (slack * unit + @order * magnitude(current)) * top
}

// Says whether this is one step on from `before`, with just as many words dropped as had to be.
pub spec fn Sweep.follows(self, before: Sweep, dropped: Int) -> Bool {
  unit = weight(dropped)
  @order == before.order - 1
    and @exponent == before.exponent + dropped
    and before.leads_to(value_of(@current) * unit, 2 * @precision + unit)
    and is_floor(value_of(@above), value_of(before.current), unit)
    and is_floor(value_of(@two_above), value_of(before.above), unit)
    and (dropped == 0 or not fits(value_of(@current), @precision - 1))
}

pub fn Sweep.new(x: Ratio, start_order: StartOrder, precision: Precision) -> Sweep {
  claim result.is_from(x, start_order, precision) and result.order == start_order
  claim value_of(result.current) == weight(precision - 1) and value_of(result.above) == 0

  coefficient = Coefficient.new(x, start_order, precision)
  zero = List.filled(precision + coefficient.factor.size - coefficient.point, u64(0))
  var current = copy zero
  current[precision - 1] = 1
  proof {
    big.value_of_zeros(zero)
    big.value_after_store(zero, precision - 1, 1)
    words.weights_grow(precision, zero.size)
  }

  Sweep {
    order: start_order,
    current,
    above: zero,
    two_above: zero,
    exponent: 0,
    precision,
    x: proof_only(x),
    start_order: proof_only(start_order),
    coefficient,
  }
}

// Goes down one order, and returns how many words the values were rescaled by. The last step is
// from order 0 to order -1.
pub fn Sweep.step(edit self) -> Size {
  require @order >= 0
  claim @follows(old self, result) and @precision + result <= @current.size

  // The README promises that a step doesn't allocate below this many words.
  claim before words.multiply_by_library(_, _, _, point) { point >= 128 }

  if @coefficient.point < min_words_for_library { return @step_in_place() }
  @step_with(@precision, @coefficient.factor.size, @coefficient.point, words.multiply_by_library)
}

inline fn Sweep.step_in_place(edit self) -> Size {
  require @order >= 0
  claim @follows(old self, result) and @precision + result <= @current.size
  claim never allocates

  // Everyday precisions each get their own copy of the step, with its loops unrolled.
  is_usual = @coefficient.point == @precision - 1 and @coefficient.factor.size == @precision
  match @precision {
    3 if is_usual => @step_with(3, 3, 2, words.multiply_by_rows)
    4 if is_usual => @step_with(4, 4, 3, words.multiply_by_rows)
    5 if is_usual => @step_with(5, 5, 4, words.multiply_by_rows)
    6 if is_usual => @step_with(6, 6, 5, words.multiply_by_rows)
    7 if is_usual => @step_with(7, 7, 6, words.multiply_by_rows)
    else =>
      @step_with(@precision, @coefficient.factor.size, @coefficient.point, words.multiply_by_rows)
  }
}

inline fn Sweep.step_with(
  edit self,
  precision: Size,
  factor_size: Size,
  point: Size,
  multiply: fn(edit [u64], [u64], [u64], Size),
) -> Size {
  require @order >= 0, precision == @precision
  require factor_size == @coefficient.factor.size, point == @coefficient.point
  claim @follows(old self, result) and @precision + result <= @current.size

  // The oldest value is overwritten with the new one, and the three then change places.
  spec before = self
  size = precision + factor_size - point
  edit next = @two_above[..size]
  edit factor = @coefficient.factor[..factor_size]
  proof words.low_words(@current, precision)
  prove factor == before.coefficient.factor
    and @above[..size] == @above
    and @coefficient.decrement[..factor_size] == @coefficient.decrement
  multiply(edit next, @current[..precision], factor, point)
  spec product = value_of(next)
  if @coefficient.divisor is some(divisor) { words.divide(edit next, divisor) }
  proof new_value(before, product, value_of(next))
  words.subtract(edit next, @above[..size])
  words.subtract(edit factor, @coefficient.decrement[..factor_size])
  excess = words.excess(next, precision)
  spec grown = value_of(next)
  swap(edit @two_above, edit @above)
  swap(edit @above, edit @current)
  @order -= 1

  if excess > 0 {
    words.drop_words(edit @current, excess)
    words.drop_words(edit @above, excess)
    words.drop_words(edit @two_above, excess)
    @exponent = raised(@exponent, excess)
  }

  proof {
    lowered_coefficient(before.coefficient, @coefficient, @x, before.order, precision)
    after_dropping(grown, value_of(@current), precision, excess)
    after_dropping(value_of(before.current), value_of(@above), precision, excess)
    after_dropping(value_of(before.above), value_of(@two_above), precision, excess)
    words.weights_grow(precision, precision + excess)
    more_slack(before, grown, value_of(@current) * weight(excess), weight(excess))
  }

  excess
}

fn raised(exponent: Exponent, count: Int) -> Exponent {
  require -(1 << 62) <= count <= 1 << 62
  claim result == exponent + count

  Exponent.of(exponent + count) else panic("no sweep lasts long enough to grow by 2^60 words")
}

pub fn Sweep.descend_to(edit self, order: Int) {
  require order >= -1
  claim @order == min(order, old @order)

  for left in reverse min(order, @order)..@order {
    invariant @continues(old self) and @order == left

    _ = @step()
  }
}

// Multiplies the values by `factor * 2^(64 exponent)`, and rescales them to the same precision. The
// factor must be positive.
pub fn Sweep.scale(edit self, factor: Integer, exponent: Int) {
  require -(1 << 61) <= exponent <= 1 << 61
  claim @order == old @order
    and @is_scaled(old self, factor.value(), @exponent - old @exponent - exponent)

  current = words.to_integer(@current).mul(factor)
  above = words.to_integer(@above).mul(factor)
  two_above = words.to_integer(@two_above).mul(factor)
  bits = max(
    current.magnitude.bit_length(),
    max(above.magnitude.bit_length(), two_above.magnitude.bit_length()),
  )

  // There has to be a bit left over for the sign.
  excess = max(bits / 64 + 1 - @precision, 0)
  @current = shortened(current, excess, @precision, @current.size)
  @above = shortened(above, excess, @precision, @current.size)
  @two_above = shortened(two_above, excess, @precision, @current.size)
  @exponent = raised(@exponent, exponent + excess)
}

// Says whether each value is `factor` times what it was, with some words dropped, and whether the
// largest then still reaches the top word of the precision, if only by its sign.
pub spec fn Sweep.is_scaled(self, before: Sweep, factor: Int, dropped: Int) -> Bool {
  (current, above, two_above) = (value_of(@current), value_of(@above), value_of(@two_above))
  largest = max(magnitude(current), max(magnitude(above), magnitude(two_above)))
  dropped >= 0
    and is_floor(current, value_of(before.current) * factor, weight(dropped))
    and is_floor(above, value_of(before.above) * factor, weight(dropped))
    and is_floor(two_above, value_of(before.two_above) * factor, weight(dropped))
    and (dropped == 0 or 2 * largest >= weight(@precision - 1))
}

// Drops words from a value, and returns the rest in `size` words.
fn shortened(value: Integer, dropped: Size, precision: Precision, size: Size) -> List<u64> {
  spec bits = big.bit_size(value.magnitude.value())
  require precision <= size, dropped <= 1 << 49
  proved require bits < 64 * (precision + dropped)
  claim result.size == size and fits(value_of(result), precision)
  claim is_floor(value_of(result), value.value(), weight(dropped))
  claim if bits >= 64 * (precision + dropped - 1) {
    2 * magnitude(value_of(result)) >= weight(precision - 1)
  }

  kept = value.shr(64 * dropped)
  proof {
    big.limb_place_value(dropped)
    bits_and_words(value.magnitude.value(), precision + dropped)
    bits_and_words(value.magnitude.value(), precision + dropped - 1)
    after_dropping(value.value(), kept.value(), precision, dropped)
    words.weights_grow(precision, size)
    words.limbs_needed(kept.magnitude, size)
  }

  words.from_integer(kept, size)
}
