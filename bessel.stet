// Whole runs of Bessel functions of the first kind, their slopes, the zeros of both, and the modes
// of a round pipe with their shapes, to any number of decimal places.
//
// Each number is worked out twice, from different starting orders and at different precisions, and
// is returned only if both round to the same digits. If they don't, another attempt is made with
// more precision. A call that runs out of attempts fails with NotSettled.

pub module

must only panic explicitly

import big
import ./src/argument
import ./src/band { has_counted_modes }
import ./src/fixed { has_size_and_digits }
import ./src/heights { is_found_height, is_in_pipe }
import ./src/mode { has_found_zeros, has_wall, was_found_rising }
import ./src/orders { Request, gave_up_after, is_found_at, mirrored }
import ./src/roots { is_found_zero }
import ./src/settling

pub type Argument = argument.Argument
pub type InvalidArgument = argument.InvalidArgument
pub type Digits = fixed.Digits
pub type Fixed = fixed.Fixed
pub type Attempts = settling.Attempts
pub type NotSettled = settling.NotSettled

pub type Order = fixed.Order
pub type Count = fixed.Count
pub type ZeroNumber = fixed.ZeroNumber
pub type Mode = mode.Mode
pub type TooWide = mode.TooWide
pub type WrongWall = mode.WrongWall
pub type InvalidPosition = heights.InvalidPosition

// A `:soft` wall's modes are the zeros of the values, and a `:rigid` one's are those of the slopes.
pub type Wall = mode.Wall

// This many settle any number that isn't within about 10^-1200 of a last digit from a tie.
pub const default_attempts = 8

// Returns J(x) for `count` consecutive orders from `first` up, rounded to `digits` decimal places.
pub fn values(
  x: Argument,
  count: Count,
  digits: Digits,
  first: Order = 0,
  attempts: Attempts = default_attempts,
) -> List<Fixed> fails NotSettled {
  claim if succeeds { has_size_and_digits(result, count, digits) }
  claim terminates

  // At zero, order zero is exactly one and every higher order is exactly zero.
  claim if x.numerator.value() == 0 {
    succeeds and every i in 0..count {
      result[i].units.value() == if first + i == 0 { big.power(10, digits) } else { 0 }
    }
  }

  // Anywhere else, each is what two different runs gave at |x|, with J(-x) = (-1)^n J(x).
  claim if succeeds and x.numerator.value() != 0 {
    every i in 0..count {
      is_found_at(x, :value, digits, first + i, mirrored(result[i], x, first + i))
    }
  }

  claim if fails { gave_up_after(attempts) }

  orders.evaluate(x, Request { quantity: :value, first, count, digits }, attempts)
}

// Returns the derivative J'(x) for the same orders as `values`.
pub fn slopes(
  x: Argument,
  count: Count,
  digits: Digits,
  first: Order = 0,
  attempts: Attempts = default_attempts,
) -> List<Fixed> fails NotSettled {
  claim if succeeds { has_size_and_digits(result, count, digits) }
  claim terminates

  // At zero, order one has a slope of a half, rounded down, and the others have none.
  claim if x.numerator.value() == 0 {
    succeeds and every i in 0..count {
      result[i].units.value() == if first + i == 1 { big.power(10, digits) / 2 } else { 0 }
    }
  }

  // Anywhere else, each is what two different runs gave at |x|, with J'(-x) = (-1)^(n+1) J'(x).
  claim if succeeds and x.numerator.value() != 0 {
    every i in 0..count {
      is_found_at(x, :slope, digits, first + i, mirrored(result[i], x, first + i + 1))
    }
  }

  claim if fails { gave_up_after(attempts) }

  orders.evaluate(x, Request { quantity: :slope, first, count, digits }, attempts)
}

// Returns `count` consecutive positive zeros of J_order, rounded to `digits` decimal places.
// They're numbered from 1 in rising order, and `first` is the number of the first one that's
// wanted.
pub fn zeros(
  order: Order,
  count: Count,
  digits: Digits,
  first: ZeroNumber = 1,
  attempts: Attempts = default_attempts,
) -> List<Fixed> fails NotSettled {
  claim if succeeds { has_size_and_digits(result, count, digits) }
  claim terminates

  // Each is what two different runs gave at this order, in the search for the zero of its number.
  claim if succeeds {
    every i in 0..count { is_found_zero(:value, order, first + i, digits, result[i]) }
  }

  // It only fails when the search for one zero has used up the caller's attempts.
  claim if fails { roots.zero failed _ }
  claim before roots.zero(_, _, _, _, allowed) { allowed == attempts }

  roots.zeros(:value, order, first, count, digits, attempts)
}

// Returns positive zeros of the derivative J_order', which are asked for just as in `zeros`. Zero
// itself isn't counted, so the first for order 0 is 3.8317.
pub fn slope_zeros(
  order: Order,
  count: Count,
  digits: Digits,
  first: ZeroNumber = 1,
  attempts: Attempts = default_attempts,
) -> List<Fixed> fails NotSettled {
  claim if succeeds { has_size_and_digits(result, count, digits) }
  claim terminates

  // Each is what two different runs gave at this order, in the search for the zero of its number.
  claim if succeeds {
    every i in 0..count { is_found_zero(:slope, order, first + i, digits, result[i]) }
  }

  // It only fails when the search for one zero has used up the caller's attempts.
  claim if fails { roots.zero failed _ }
  claim before roots.zero(_, _, _, _, allowed) { allowed == attempts }

  roots.zeros(:slope, order, first, count, digits, attempts)
}

// Returns every mode of every order whose true zero is between `lower` and `upper`, in rising order
// of the true zeros. Each zero is rounded to `digits` decimal places, so it may print as just
// outside the band, or like its neighbor. Bounds aren't mirrored, so a negative one acts as 0. A
// band that holds more than a million modes fails with TooWide.
pub fn modes(
  wall: Wall,
  upper: Argument,
  digits: Digits,
  lower: Argument = Argument.zero(),
  attempts: Attempts = default_attempts,
) -> List<Mode> fails TooWide | NotSettled {
  claim terminates

  // It has just the modes that two different runs counted between the bounds, and each of them
  // once.
  claim if band.is_empty(lower, upper) {
    succeeds and result.is_empty()
  } else {
    fails or has_counted_modes(result, wall, lower, upper)
  }

  // It lists at most a million modes. It's only refused when counting this band has found more, and
  // before any zero is looked for.
  claim if succeeds { result.size <= 1_000_000 }
  claim if fails TooWide(_) {
    band.count_modes(wall, lower, upper) failed _ and roots.zero never called
  }

  // Each mode records the wall that it was listed for.
  claim if succeeds { has_wall(result, wall) }

  // Each zero is what two different runs gave, in the search for its wall, order and number.
  claim if succeeds { has_found_zeros(result, digits) }

  // To some count of digits, each zero was found to be less than the next.
  claim if succeeds { was_found_rising(result) }

  // It only fails to settle when the counts, a zero or a pair's order has used up the attempts.
  claim if fails NotSettled(_) {
    band.gave_up_after(attempts) or roots.zero failed _ or mode.true_zero_is_lower failed _
  }

  claim before roots.zero(_, _, _, _, allowed) { allowed == attempts }
  claim before mode.true_zero_is_lower(_, _, allowed) { allowed == attempts }

  band.modes(wall, lower, upper, digits, attempts)
}

// Returns a mode's height at each position, rounded to `digits` decimal places. That's J_order at
// the mode's true zero times the position, so the digits that its band had don't matter. `wall` has
// to be that band's wall, and a position is a fraction of the radius, from 0 at the center to 1.
pub fn shape(
  mode: Mode,
  wall: Wall,
  positions: [Argument],
  digits: Digits,
  attempts: Attempts = default_attempts,
) -> List<Fixed> fails WrongWall | InvalidPosition | NotSettled {
  claim if succeeds { has_size_and_digits(result, positions.size, digits) }
  claim terminates

  // It's refused just when the wall isn't the mode's, or else a position is outside the pipe.
  claim (fails WrongWall(_)) == (wall != mode.wall)
  claim (fails InvalidPosition(_))
    == (wall == mode.wall and any position in positions { not is_in_pipe(position) })

  // At the center, order zero is exactly one and every higher order is exactly zero. Anywhere else,
  // each height is what two different runs gave at its own position, for the mode's own wall.
  claim if succeeds {
    every i, position in positions {
      if position.numerator.value() == 0 {
        result[i].units.value() == if mode.order == 0 { big.power(10, digits) } else { 0 }
      } else {
        is_found_height(mode, position, digits, result[i].units.value())
      }
    }
  }

  // It only fails to settle when a height away from the center has used up the caller's attempts.
  claim if fails NotSettled(_) { heights.settled_height failed _ }
  claim before heights.settled_height(_, position, _, allowed, _) {
    position.numerator.value() > 0 and allowed == attempts
  }

  if wall != mode.wall { fail WrongWall { listed: mode.wall } }

  heights.evaluate(mode, positions, digits, attempts)
}
