// Checks large arguments, orders and counts of digits against mpmath's answers, and then some whole
// runs that are too long to store.
import bessel { Argument, Fixed, Wall }
import big { Integer }
import ../tests/helpers { blank_mode, fraction, mode_of, zero_of }

const cases: Str = embed "reference/cases.txt"

fn parse_int(text: Str) -> Int { text.to_int() else panic("cases.txt has a bad number") }

// The mode is written as "ORDER,NUMBER".
fn height(wall: Wall, name: Str, position: Str, digits: Size) -> List<Fixed> {
  [order, number] = name.split(',').map(parse_int) else panic("cases.txt has a bad mode")
  bessel.shape(blank_mode(wall, order, number), wall, [Argument.parse(position)], digits)
}

fn matches_reference(line: Str) -> Bool {
  [kind, first, second, places, units] = line.words().list() else panic("cases.txt has a bad line")
  digits = parse_int(places)
  found = match kind {
    "value" => bessel.values(Argument.parse(first), 1, digits, first: parse_int(second))
    "slope" => bessel.slopes(Argument.parse(first), 1, digits, first: parse_int(second))
    "zero" => bessel.zeros(parse_int(first), 1, digits, first: parse_int(second))
    "slope_zero" => bessel.slope_zeros(parse_int(first), 1, digits, first: parse_int(second))
    "soft" => height(:soft, first, second, digits)
    "rigid" => height(:rigid, first, second, digits)
    else => panic("cases.txt has a bad kind")
  }

  "{found[0].units}" == units
}

// J0² + 2 J1² + 2 J2² + … is 1. The package normalizes by a different sum.
fn squares_add_up(x: Int, count: Size, digits: Size) -> Bool {
  var sum = Integer.from_int(0)
  for order, value in bessel.values(Argument.from_int(x), count, digits) {
    sum = sum.add(value.units.mul(value.units).mul_int(if order == 0 { 1 } else { 2 }))
  }

  // The rounding errors add up to a standard deviation of under one last digit.
  unit = Integer.from_int(10).pow(digits)
  sum.sub(unit.mul(unit)).abs().compare(unit.mul_int(5)) < 0
}

// The gaps between the zeros of an order above 0 shrink toward pi.
fn gaps_shrink(zeros: [Fixed]) -> Bool {
  gaps = List.filled_by(zeros.size - 1, i => zeros[i + 1].units.sub(zeros[i].units))
  for i in 1..gaps.size {
    if gaps[i].compare(gaps[i - 1]) >= 0 { return false }
  }

  true
}

// By Sturm's theorem, J_n has as many zeros below x as J_n(x), J_n+1(x), … has changes of sign.
fn has_its_number(order: Size, number: Size) -> Bool {
  x = parse_int("{bessel.zeros(order, 1, 0, first: number)[0]}") + 1
  values = bessel.values(Argument.from_int(x), x - order + 1, 20, first: order)
  var changes = 0
  for i in 1..values.size {
    changes += Int(values[i].units.negative != values[i - 1].units.negative)
  }

  changes == number
}

// A band's modes are chosen by counting, and their zeros are found from guesses. If either had the
// wrong number, a zero would fall outside the band, or the one after an order's last inside it.
fn is_whole_band(wall: Wall, upper: Int) -> Bool {
  modes = bessel.modes(wall, Argument.from_int(upper), 12)
  var counts = List.filled(upper + 1, 0), previous = 0.0
  for mode in modes {
    counts[mode.order] += 1
    zero = mode.zero.to_float()
    if mode.number != counts[mode.order] or not (previous < zero < F64(upper)) { return false }
    previous = zero
  }

  for order, count in counts {
    if zero_of(wall, order, count + 1, 12).to_float() < F64(upper) { return false }
  }

  true
}

// A band around one zero has that mode, and nothing that lies outside it.
fn is_found_in_band(order: Size, number: Size) -> Bool {
  zero = bessel.slope_zeros(order, 1, 9, first: number)[0]
  (lower, upper) = (zero.units.sub_int(5_000), zero.units.add_int(5_000))
  modes = bessel.modes(
    :rigid,
    Argument.from_fixed(Fixed { ..zero, units: upper }),
    9,
    lower: Argument.from_fixed(Fixed { ..zero, units: lower }),
  )

  modes.has(bessel.Mode { order, number, zero, wall: :rigid })
    and modes.all(mode => lower.compare(mode.zero.units) <= 0 <= upper.compare(mode.zero.units))
}

// Between the center and the wall, a soft wall's mode crosses zero once for each lower mode of its
// order.
fn has_its_rings(order: Size, number: Size, steps: Size) -> Bool {
  positions = List.filled_by(steps + 1, step => fraction(step, steps))
  heights = bessel.shape(mode_of(:soft, order, number), :soft, positions, 20)
  var changes = 0
  for i in 1..steps {
    changes += Int(heights[i].units.negative != heights[i - 1].units.negative)
  }

  changes == number - 1 and heights[steps].units.is_zero()
}

fn report(name: Str, has_passed: Bool) -> Size {
  Console.print("{if has_passed { "ok" } else { "WRONG" }}: {name}")
  Int(not has_passed)
}

fn main() -> u8 {
  var wrong = 0
  for line in cases.lines() {
    wrong += report(line.first_bytes(60), matches_reference(line))
  }

  wrong += report("a million orders", squares_add_up(1_000_000, 1_002_000, 30))
  wrong += report("a run to 1,000 digits", squares_add_up(2_000, 4_000, 1_000))
  wrong += report("1,000 zeros", gaps_shrink(bessel.zeros(2, 1_000, 30)))
  wrong += report("zeros of order a billion", gaps_shrink(bessel.zeros(1_000_000_000, 50, 30)))
  wrong += report("the first zero of order a million", has_its_number(1_000_000, 1))
  wrong += report("its 100,000th zero", has_its_number(1_000_000, 100_000))
  wrong += report("a soft wall up to 500", is_whole_band(:soft, 500))
  wrong += report("a rigid wall up to 500", is_whole_band(:rigid, 500))
  wrong += report("a narrow band above a million", is_found_in_band(1_000_000, 100_000))
  wrong += report("a shape at 100,001 positions", has_its_rings(37, 47, 100_000))
  u8(wrong > 0)
}
