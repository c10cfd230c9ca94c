// First guesses at zeros, in floats.
import math { pi }

// Returns a guess at the `index`th positive zero of J_order, counting from 1. It's off by less than
// a fiftieth of the gap to the next zero, which is what keeps any from being skipped or repeated.
//
// With x² = order² + w², Debye's approximation has J swing like cos(phase - pi/4), where the phase
// is w - order atan(w / order).
pub fn zero(order: Size, index: Size) -> F64 {
  require index >= 1

  n = F64(order)
  phase = (F64(index) - 0.25) * pi

  // The phase rises and is convex in w, so from above, Newton's method comes straight down. Each
  // step at the slowest takes a third off w, and it's there when rounding stops it from falling.
  var w = phase + n * pi / 2.0
  for _ in 0..100 {
    next = w - (w - n * w.atan2(n) - phase) * (1.0 + (n / w) * (n / w))
    if next >= w { break }
    w = next
  }

  n.hypot(w)
}
