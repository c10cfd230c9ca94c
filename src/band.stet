// Lists every mode between two bounds.
//
// Counting each order's zeros below both bounds says which ones lie between, so only those are
// found, and no rounded zero is ever compared with a bound.
import big { Nat }
import ./argument { Argument }
import ./fixed { Digits, Order }
import ./mode {
  Mode, Pending, TooWide, Wall, has_found_zeros, has_wall, max_modes, times_listed, vanishing_at,
  was_found_rising,
}
import ./plan { Plans }
import ./settling { Attempts, GuardBits, NotSettled }
import ./sweep { Ratio }
import ./tally { Tallies }

// With these, under one mode in a hundred is tied with a neighbor, and has to be found again.
const spare_sorting_digits = 2

// Says whether the upper bound is 0 or less, or isn't above the lower one.
pub spec fn is_empty(lower: Argument, upper: Argument) -> Bool {
  upper.numerator.value() <= 0
    or upper.numerator.value() * lower.denominator.value()
      <= lower.numerator.value() * upper.denominator.value()
}

// Says whether the list has each mode that was counted below the upper bound and not the lower one,
// just once, and no other.
pub spec fn has_counted_modes(
  listed: [Mode],
  wall: Wall,
  lower: Argument,
  upper: Argument,
) -> Bool {
  has_counted_from(0, listed, wall, lower, upper)
}

// Says the same of the orders from `lowest` up, and that the list has no lower one.
spec fn has_counted_from(
  lowest: Int,
  listed: [Mode],
  wall: Wall,
  lower: Argument,
  upper: Argument,
) -> Bool {
  highest = upper.numerator.value() / upper.denominator.value()
  (every order: Int {
    lowest <= order <= highest or has_numbers(listed, order, 0, 0)
  }) and every order in lowest..highest + 1 { has_counted_order(listed, wall, lower, upper, order) }
}

spec fn has_counted_order(
  listed: [Mode],
  wall: Wall,
  lower: Argument,
  upper: Argument,
  order: Int,
) -> Bool {
  any Tallies.read(at_lower, _) returned some(skipped) {
    counts(at_lower, lower, wall, order, skipped)
      and any Tallies.read(at_upper, _) returned some(last) {
        counts(at_upper, upper, wall, order, last) and has_numbers(listed, order, skipped, last)
      }
  }
}

// Says whether over a million modes were counted between the bounds, at one order and those above
// it. `higher` holds the ones above, once each.
spec fn counted_over_a_million(wall: Wall, lower: Argument, upper: Argument) -> Bool {
  any Pending.add(higher, order, skipped, last) failed _ {
    higher.listed().size + last - skipped > 1_000_000
      and has_counted_from(order + 1, higher.listed(), wall, lower, upper)
      and was_counted(lower, wall, order, skipped)
      and was_counted(upper, wall, order, last)
  }
}

spec fn was_counted(bound: Argument, wall: Wall, order: Int, count: Int) -> Bool {
  any Tallies.read(tallies, _) returned some(read) {
    read == count and counts(tallies, bound, wall, order, count)
  }
}

// Says whether both runs at this bound show this count at this order.
spec fn counts(tallies: Tallies, bound: Argument, wall: Wall, order: Int, count: Int) -> Bool {
  is_at(tallies, bound, wall) and tallies.both_show(order, count)
}

// Says whether the runs count this wall's modes at exactly this bound, or at 1 if it's less.
spec fn is_at(tallies: Tallies, bound: Argument, wall: Wall) -> Bool {
  (top, bottom) = (bound.numerator.value(), bound.denominator.value())
  quantity = vanishing_at(wall)
  if top < bottom { tallies.is_for(1, 1, quantity) } else { tallies.is_for(top, bottom, quantity) }
}

// Says whether an order's listed modes are those after `skipped` and up to `last`, once each.
spec fn has_numbers(listed: [Mode], order: Int, skipped: Int, last: Int) -> Bool {
  every number: Int {
    times_listed(listed, order, number) == Int(skipped < number <= last)
  }
}

// Says whether the modes were counted this many times, and the runs never agreed on them all.
pub spec fn gave_up_after(attempts: Int) -> Bool {
  count_modes.calls.size == attempts and every count_modes returned listed { listed is none }
}

pub fn modes(
  wall: Wall,
  lower: Argument,
  upper: Argument,
  digits: Digits,
  attempts: Attempts,
) -> List<Mode> fails TooWide | NotSettled {
  claim if is_empty(lower, upper) { succeeds and result.is_empty() }
  claim if succeeds and not is_empty(lower, upper) { has_counted_modes(result, wall, lower, upper) }

  claim if succeeds { result.size <= max_modes and has_wall(result, wall) }
  claim if succeeds { has_found_zeros(result, digits) }
  claim if succeeds { was_found_rising(result) }

  if upper.numerator.sign() <= 0 or not has_width(lower, upper) { return [] }

  pending = settling.settle(attempts, guard_bits => count_modes(wall, lower, upper, guard_bits))
  pending.find_and_sort(digits, max(digits, digits_to_sort(upper)), attempts)
}

// Returns enough digits that only a few modes below a bound print alike. Modes near x are about
// 4 / x apart, so that takes as many as x has, and each spare one leaves a tenth as many ties.
fn digits_to_sort(upper: Argument) -> Digits {
  plan.digits_for(u64(highest_order(upper)).bit_width()) + spare_sorting_digits
}

// Returns which modes are in the band, if two runs agree on each order's count at each bound.
fn count_modes(wall: Wall, lower: Argument, upper: Argument, guard_bits: GuardBits) -> Pending?
    fails TooWide {
  require not upper.numerator.negative
  claim if succeeds and result is some(pending) {
    pending.wall == wall and has_counted_modes(pending.listed(), wall, lower, upper)
  }

  claim if fails { counted_over_a_million(wall, lower, upper) }

  var at_lower = tallies_at(lower, wall, guard_bits)
  var at_upper = tallies_at(upper, wall, guard_bits)
  var pending = Pending.new(wall)
  for order in reverse 0..highest_order(upper) + 1 {
    // The runs stay at their bounds, and go down with the loop.
    invariant is_at(at_lower, lower, wall) and at_lower.can_read(order - 1)
    invariant is_at(at_upper, upper, wall) and at_upper.can_read(order - 1)
    invariant pending.wall == wall and has_counted_from(order, pending.listed(), wall, lower, upper)

    skipped = try at_lower.read(order)
    last = try at_upper.read(order)

    // In a narrow band, nearly every order has no modes, and the call would only slow it down.
    if last > skipped { pending.add(order, skipped, last) }
  }

  pending
}

// No mode is below 1, so a smaller bound is counted at 1. The recurrence divides by x, and at a
// tiny one, order 0's slope would seem too near its zero at 0.
fn tallies_at(bound: Argument, wall: Wall, guard_bits: GuardBits) -> Tallies {
  x = if bound.numerator.compare(bound.denominator.to_integer()) < 0 {
    Ratio { numerator: Nat.from_u64(1), denominator: Nat.from_u64(1) }
  } else {
    Ratio { numerator: bound.numerator.magnitude, denominator: bound.denominator }
  }

  Tallies.new(x, wall.quantity(), Plans.new(x, :ratio, 0, guard_bits))
}

// An order's zeros are all above the order, so none past the bound's whole part has one below it.
fn highest_order(bound: Argument) -> Order {
  claim result == bound.numerator.magnitude.value() / bound.denominator.value()

  whole = (bound.numerator.magnitude.div_rem(bound.denominator) else never).quotient
  Int(whole.to_u64() else never)
}

// Says whether the upper bound is above the lower one.
fn has_width(lower: Argument, upper: Argument) -> Bool {
  scaled_lower = lower.numerator.mul(upper.denominator.to_integer())
  scaled_lower.compare(upper.numerator.mul(lower.denominator.to_integer())) < 0
}
