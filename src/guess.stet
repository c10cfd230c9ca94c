// First guesses at zeros, in floats.
import math { pi }
import ./run { Quantity }

// Returns a guess at a positive zero of J_order or its slope, by its number from 1. It's off
// by less than a fiftieth of the gap to the next zero, or a tenth for a slope, which is what keeps
// any from being skipped or repeated.
//
// With x² = order² + w², Debye's approximation has J swing like cos(phase - pi/4), where the phase
// is w - order atan(w / order).
pub fn zero(quantity: Quantity, order: Size, number: Size) -> F64 {
  require number >= 1

  n = F64(order)
  half_turns = match quantity {
    :value => F64(number) - 0.25
    // Order 0 has its first peak at zero itself, which isn't counted.
    :slope => if order == 0 { F64(number) + 0.25 } else { F64(number) - 0.75 }
  }

  phase = half_turns * pi

  // The phase rises and is convex in w, so from above, Newton's method comes straight down. Each
  // step at the slowest takes a third off w, and it's there when rounding stops it from falling.
  var w = phase + n * pi / 2.0
  for _ in 0..100 {
    next = w - (w - n * w.atan2(n) - phase) * (1.0 + (n / w) * (n / w))
    if next >= w { break }
    w = next
  }

  n.hypot(w)
}
