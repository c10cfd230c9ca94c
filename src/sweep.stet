// The backward recurrence J(k-1) = (2k / x) J(k) - J(k+1).
//
// It starts from a made-up pair of values at a high order. The part of that pair that isn't J dies
// away on the way down, which leaves the true values times some unknown scale.
import big { Integer, Nat }
import ./words { Divisor, multiply_by_library, multiply_by_rows }

// From this precision up, dividing by a word takes less time than multiplying by a long fraction.
const min_words_to_divide = 8

// From this size up, the library's whole product takes less time than half of one made row by row.
const min_words_for_library = 128

// A positive argument.
pub data Ratio { numerator: Nat, denominator: Nat }
  where not numerator.is_zero() and not denominator.is_zero()

// The number 2k / x for the current order k, which is `factor / (2^(64 point) * divisor)`. Going
// down an order takes `decrement` off the factor exactly, so no error builds up in it.
type Coefficient { factor: List<u64>, decrement: List<u64>, point: Size, divisor: Divisor? }

fn Coefficient.new(x: Ratio, order: Size, precision: Size) -> Coefficient {
  var decrement = x.denominator.shl(1), point = 0, divisor: Divisor? = none
  if precision >= min_words_to_divide and x.numerator.to_u64() is some(word) {
    divisor = Divisor.new(word)
  } else {
    point = precision - 1
    decrement = (decrement.shl(64 * point).div_rem(x.numerator) else panic("x isn't zero")).quotient
  }

  // Leaving room to add one means that a product also has room to have a value subtracted.
  factor = decrement.mul(Nat.from_u64(u64(order)))
  size = factor.add(Nat.from_u64(1).shl(64 * point)).limbs.size
  Coefficient {
    factor: factor.low_limbs(size),
    decrement: decrement.low_limbs(size),
    point,
    divisor,
  }
}

// The values at three neighboring orders, each of which is its words times 2^(64 exponent). The
// largest fills the lowest `precision` words, and the rest are room for one step's growth.
pub type Sweep {
  pub readonly order: Int,
  pub readonly current: List<u64>,
  pub readonly above: List<u64>,
  pub readonly two_above: List<u64>,
  pub readonly exponent: Int,
  precision: Size,
  coefficient: Coefficient,
}

pub fn Sweep.new(x: Ratio, start_order: Size, precision: Size) -> Sweep {
  require start_order >= 1, precision >= 2

  coefficient = Coefficient.new(x, start_order, precision)
  zero = List.filled(precision + coefficient.factor.size - coefficient.point, u64(0))
  var current = copy zero
  current[precision - 1] = 1
  Sweep {
    order: start_order,
    current,
    above: zero,
    two_above: zero,
    exponent: 0,
    precision,
    coefficient,
  }
}

// Goes down one order, and returns how many words the values were rescaled by. The last step is
// from order 0 to order -1.
pub fn Sweep.step(edit self) -> Size {
  require @order >= 0

  if @coefficient.point < min_words_for_library { return @step_in_place() }
  @step_with(@precision, @coefficient.factor.size, @coefficient.point, multiply_by_library)
}

fn Sweep.step_in_place(edit self) -> Size {
  claim never allocates

  // Everyday precisions each get their own copy of the step, with its loops unrolled.
  is_usual = @coefficient.point == @precision - 1 and @coefficient.factor.size == @precision
  match @precision {
    3 if is_usual => @step_with(3, 3, 2, multiply_by_rows)
    4 if is_usual => @step_with(4, 4, 3, multiply_by_rows)
    5 if is_usual => @step_with(5, 5, 4, multiply_by_rows)
    6 if is_usual => @step_with(6, 6, 5, multiply_by_rows)
    7 if is_usual => @step_with(7, 7, 6, multiply_by_rows)
    else => @step_with(@precision, @coefficient.factor.size, @coefficient.point, multiply_by_rows)
  }
}

inline fn Sweep.step_with(
  edit self,
  precision: Size,
  factor_size: Size,
  point: Size,
  multiply: fn(edit [u64], [u64], [u64], Size),
) -> Size {
  // The oldest value is overwritten with the new one, and the three then change places.
  size = precision + factor_size - point
  edit next = @two_above[..size]
  edit factor = @coefficient.factor[..factor_size]
  multiply(edit next, @current[..precision], factor, point)
  if @coefficient.divisor is some(divisor) { words.divide(edit next, divisor) }
  words.subtract(edit next, @above[..size])
  words.subtract(edit factor, @coefficient.decrement[..factor_size])
  excess = words.excess(next, precision)
  swap(edit @two_above, edit @above)
  swap(edit @above, edit @current)
  @order -= 1

  if excess > 0 {
    words.drop_words(edit @current, excess)
    words.drop_words(edit @above, excess)
    words.drop_words(edit @two_above, excess)
    @exponent += excess
  }

  excess
}

pub fn Sweep.descend_to(edit self, order: Int) {
  while @order > order { _ = @step() }
}

// Multiplies the values by `factor * 2^(64 exponent)`, and rescales them to the same precision. The
// factor must be positive.
pub fn Sweep.scale(edit self, factor: Integer, exponent: Int) {
  current = words.to_integer(@current).mul(factor)
  above = words.to_integer(@above).mul(factor)
  two_above = words.to_integer(@two_above).mul(factor)
  bits = max(
    current.magnitude.bit_length(),
    max(above.magnitude.bit_length(), two_above.magnitude.bit_length()),
  )

  // There has to be a bit left over for the sign.
  excess = max(bits / 64 + 1 - @precision, 0)
  @current = words.from_integer(current.shr(64 * excess), @current.size)
  @above = words.from_integer(above.shr(64 * excess), @current.size)
  @two_above = words.from_integer(two_above.shr(64 * excess), @current.size)
  @exponent += exponent + excess
}
