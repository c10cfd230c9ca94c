// Lemmas about one step of a sweep.
part of sweep

// The multiple of the current value is close enough, and leaves room to subtract the one above.
proof fn new_value(sweep: Sweep, product: Int, multiple: Int) {
  spec coefficient = sweep.coefficient
  spec next = multiple - value_of(sweep.above)

  require sweep.order >= 0
  require words.is_close(
    product,
    value_of(sweep.current) * unsigned_value(coefficient.factor),
    coefficient.point,
  )
  require if coefficient.divisor is some(divisor) {
    is_floor(multiple, product, divisor.word())
  } else {
    multiple == product
  }

  claim fits(next, sweep.current.size) and sweep.leads_to(next, 2 * sweep.precision)

  (current, above) = (value_of(sweep.current), value_of(sweep.above))
  (top, bottom) = (sweep.x.numerator.value(), sweep.x.denominator.value())
  (factor, decrement) = (unsigned_value(coefficient.factor), unsigned_value(coefficient.decrement))
  unit = weight(sweep.precision - 1)
  error = multiple * top - 2 * sweep.order * bottom * current
  room_to_subtract(
    product, current, factor, sweep.precision, coefficient.factor.size, coefficient.point,
  )
  if coefficient.divisor is not none {
    prove -top < error <= 0
    words.nearer_zero(multiple, product, top)
    mul_monotonic(magnitude(error), top, unit)
    mul_monotonic(1, 2 * sweep.precision, unit * top)
    mul_nonnegative(sweep.order, magnitude(current))
    mul_nonnegative(sweep.order * magnitude(current), top)
  } else {
    fraction_error(
      product,
      current,
      sweep.order,
      decrement,
      top,
      bottom,
      unit,
      2 * coefficient.point,
    )
    mul_nonnegative(unit, top)
  }
}

proof fn room_to_subtract(
  product: Int,
  value: Int,
  factor: Int,
  size: Int,
  factor_size: Int,
  point: Int,
) {
  spec room = weight(size + factor_size - point) - weight(size)

  require 0 <= point < size, point < 1 << 62, point < factor_size, fits(value, size)
  require 0 <= factor,
    factor + weight(point) < weight(factor_size),
    words.is_close(product, value * factor, point)

  claim -room <= 2 * product < room and room > 0

  unit = weight(point)
  words.weights_multiply(size, factor_size)
  words.weights_multiply(size + factor_size - point, point)
  words.weights_grow(point, size)
  mul_monotonic(-weight(size), 2 * value, factor)
  mul_monotonic(factor + unit, weight(factor_size) - 1, weight(size))
}

// The error from multiplying by `order * decrement / unit`, in place of `2 order bottom / top`.
proof fn fraction_error(
  product: Int,
  value: Int,
  order: Int,
  decrement: Int,
  top: Int,
  bottom: Int,
  unit: Int,
  slack: Int,
) {
  spec error = product * top - 2 * order * bottom * value
  spec loss = value * order * decrement - product * unit

  require order >= 0, top > 0, unit > 0, is_floor(decrement, 2 * bottom * unit, top)
  require 0 <= loss <= slack * unit

  claim magnitude(error) * unit <= (slack * unit + order * magnitude(value)) * top

  // One part comes from cutting the product short, and the other from rounding the decrement.
  prove error * unit == -loss * top - order * value * (2 * bottom * unit - decrement * top)
  product_grows(loss, top, slack * unit, top)
}

proof fn lowered_coefficient(
  before: Coefficient,
  after: Coefficient,
  x: Ratio,
  order: Int,
  precision: Int,
) {
  spec lowered = unsigned_value(before.factor) - unsigned_value(before.decrement)

  require order >= 0,
    before.is_for(x, order, precision),
    lowered < 0 or unsigned_value(after.factor) == lowered
  require after.decrement == before.decrement,
    after.point == before.point,
    after.divisor == before.divisor

  claim after.is_for(x, order - 1, precision)
}

// Dropping words takes just that many off what a value needs.
proof fn after_dropping(value: Int, kept: Int, size: Int, dropped: Int) {
  require size >= 2, dropped >= 0, is_floor(kept, value, weight(dropped))
  claim fits(kept, size) == fits(value, size + dropped)
  claim fits(kept, size - 1) == fits(value, size + dropped - 1)
  claim if 2 * magnitude(value) >= weight(size + dropped - 1) {
    2 * magnitude(kept) >= weight(size - 1)
  }

  compare_with_half(value, kept, size, dropped)
  compare_with_half(value, kept, size - 1, dropped)
}

proof fn compare_with_half(value: Int, kept: Int, size: Int, dropped: Int) {
  require size >= 1, dropped >= 0, is_floor(kept, value, weight(dropped))
  claim fits(kept, size) == fits(value, size + dropped)
  claim if 2 * value <= -weight(size + dropped) { 2 * kept <= -weight(size) }

  half = (1 << 63) * weight(size - 1)
  words.next_weight(size - 1)
  words.weights_multiply(size, dropped)
  scaling_keeps_order(kept, half, weight(dropped))
  scaling_keeps_order(kept, -half, weight(dropped))
}

proof fn more_slack(sweep: Sweep, next: Int, near: Int, gap: Int) {
  require sweep.leads_to(next, 2 * sweep.precision), 0 <= next - near <= gap
  claim sweep.leads_to(near, 2 * sweep.precision + gap)

  (top, unit) = (sweep.x.numerator.value(), weight(sweep.precision - 1))
  error = (next + value_of(sweep.above)) * top
    - 2 * sweep.order * sweep.x.denominator.value() * value_of(sweep.current)
  mul_monotonic(magnitude(error - (next - near) * top), magnitude(error) + gap * top, unit)
}

proof fn bits_and_words(value: Int, size: Int) {
  require value >= 0, size >= 1
  claim (big.bit_size(value) < 64 * size) == (2 * value < weight(size))

  big.limb_place_value(size)
  if big.bit_size(value) < 64 * size {
    big.bit_size_upper_bound(value)
    big.power_of_two_is_monotonic(big.bit_size(value), 64 * size - 1)
  } else {
    big.bit_size_lower_bound(value)
  }
}
