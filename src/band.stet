// Lists every mode between two bounds.
//
// Counting each order's zeros below both bounds says which ones lie between, so only those are
// found, and no rounded zero is ever compared with a bound.
import big { Integer, Nat }
import ./argument { Argument }
import ./fixed { Digits, Fixed, Order, ZeroNumber }
import ./mode { Mode }
import ./plan { Plans }
import ./run { Quantity }
import ./settling { Attempts, GuardBits, NotSettled }
import ./sweep { Ratio }
import ./tally { Tallies }

pub fn modes(
  quantity: Quantity,
  lower: Argument,
  upper: Argument,
  digits: Digits,
  attempts: Attempts,
) -> List<Mode> fails NotSettled {
  if upper.numerator.sign() <= 0 or not is_below(lower, upper) { return [] }

  var found = settling.settle(attempts, guard_bits => members(quantity, lower, upper, guard_bits))

  // Modes near x are about 4 / x apart, so with this many digits only a few print alike.
  sorting_digits = max(digits, u64(highest_order(upper)).bit_width() / 3 + 2)
  mode.find_zeros(edit found, quantity, sorting_digits, attempts)
  mode.sort(edit found, quantity, attempts)

  // Rounding a rounded zero again could give the wrong digit.
  if digits < sorting_digits { mode.find_zeros(edit found, quantity, digits, attempts) }
  found
}

// Returns the band's modes with their zeros left blank, if two runs agree on each order's count at
// each bound.
fn members(
  quantity: Quantity,
  lower: Argument,
  upper: Argument,
  guard_bits: GuardBits,
) -> List<Mode>? {
  var at_lower = tallies_at(lower, quantity, guard_bits)
  var at_upper = tallies_at(upper, quantity, guard_bits)
  var found = List<Mode>()
  for order in reverse 0..highest_order(upper) + 1 {
    skipped = try at_lower.read(order)
    last = try at_upper.read(order)
    for below in skipped..last {
      number = ZeroNumber.of(below + 1) else panic("a zero's number is from 1 to the zero itself")
      found.push(Mode { order, number, zero: Fixed { units: Integer.from_int(0), digits: 0 } })
    }
  }

  found
}

// No mode is below 1, so a smaller bound is counted at 1. The recurrence divides by x, and at a
// tiny one, order 0's slope would seem too near its zero at 0.
fn tallies_at(bound: Argument, quantity: Quantity, guard_bits: GuardBits) -> Tallies {
  x = if bound.numerator.compare(bound.denominator.to_integer()) < 0 {
    Ratio { numerator: Nat.from_u64(1), denominator: Nat.from_u64(1) }
  } else {
    Ratio { numerator: bound.numerator.magnitude, denominator: bound.denominator }
  }

  Tallies.new(x, quantity, Plans.new(x, :ratio, 0, guard_bits))
}

// An order's zeros are all above the order, so none past the bound's whole part has one below it.
fn highest_order(bound: Argument) -> Order {
  whole = (bound.numerator.magnitude.div_rem(bound.denominator) else never).quotient
  Int(whole.to_u64() else never)
}

fn is_below(a: Argument, b: Argument) -> Bool {
  a.numerator.mul(b.denominator.to_integer()).compare(b.numerator.mul(a.denominator.to_integer()))
    < 0
}
