import ./fixed { Fixed, Order, power_of_ten }
import ./ratios { ratio }
import ./roots

fn count_below(x: Ratio, quantity: Quantity, order: Size, guard_bits: Size) -> Int? {
  var tallies = Tallies.new(x, quantity, Plans.new(x, :ratio, 0, guard_bits))
  tallies.read(order)
}

// Returns a bound that's 10^-places past a zero, or short of it if the side is -1.
fn beside(zero: Fixed, side: Int, places: Size) -> Ratio {
  offset = power_of_ten(zero.digits - places).mul_int(side)
  Ratio {
    numerator: zero.units.add(offset).magnitude,
    denominator: power_of_ten(zero.digits).magnitude,
  }
}

// The counts are from Abramowitz and Stegun's table 9.5.
test "one pair of runs counts the zeros of every order" {
  (quantity, expected) = each(
    (Quantity.value, [3, 2, 2, 2, 1, 1, 1, 0, 0]),
    (Quantity.slope, [2, 3, 3, 2, 2, 1, 1, 1, 1]),
  )

  x = ratio(10, 1)
  var tallies = Tallies.new(x, quantity, Plans.new(x, :ratio, 0, 32))
  for order in reverse 0..100 { expect tallies.read(order) == (expected.get(order) else 0) }
}

type Low = Int where 0 <= it <= 300
type Places = Int where 0 <= it <= 70

test "a count goes up by one at a zero, or is held back if the bound is too near it" (
  order: u16,
  skipped: Low,
  places: Places,
) {
  (quantity, side) = (each(Quantity.all), each(-1, 1))
  x = beside(roots.zero(quantity, order, skipped + 1, 80, 8), side, places)
  expected = skipped + Int(side > 0)
  expect count_below(x, quantity, order, 256) == expected

  // 2^-32 is about 10^-10, and near a high order a slope is held back from further away.
  hasty = count_below(x, quantity, order, 32)
  expect hasty == expected or hasty is none
  if places <= 5 { expect hasty == expected }
  if places >= 11 { expect hasty is none }
}

test "a bound at a zero of the value doesn't hold back the count for the slope" (
  below: u8,
  skipped: Low,
) {
  order = Int(below) + 1
  x = beside(roots.zero(:value, order, skipped + 1, 80, 8), each(-1, 1), each(15, 40, 70))
  expect count_below(x, :slope, order, 32) == skipped + 1
}

// Agreeing is a check only if each run is sound by itself, also where it has the least to spare.
test "a run alone is right or holds back, at every distance from a zero of a high order" {
  (quantity, order, side) = (each(Quantity.all), each(1_000, 1 << 20, 1 << 30), each(-1, 1))
  zero = roots.zero(quantity, order, 1, 40, 8)
  for places in 0..30 {
    x = beside(zero, side, places)
    var tally = Tally.new(x, quantity, Plan.new(x, :ratio, 0, 32))
    expect tally.read(order) != Int(side < 0)
  }
}

test "no count is given if a run starts too low" {
  x = ratio(100, 1)
  sound = Plans.new(x, :ratio, 0, 32)
  spoiled = Plans.of(Plan { ..sound.coarse, start_order: 50 }, sound.fine)
  var tallies = Tallies.new(x, each(Quantity.all), spoiled)
  expect tallies.read(each(0, 60)) is none
}
