// The modes of a pipe, and how to put them in the order of their true zeros.
import sorted
import ./fixed { Digits, Fixed, Order, ZeroNumber }
import ./roots
import ./run { Quantity }
import ./settling { Attempts, NotSettled }

// `number` counts from 1 among all of the order's positive zeros.
pub data Mode { order: Order, number: ZeroNumber, zero: Fixed }

// Gives each mode its zero, to these digits.
pub fn find_zeros(edit modes: [Mode], quantity: Quantity, digits: Digits, attempts: Attempts)
    fails NotSettled {
  for edit mode in modes {
    mode.zero = roots.zero(quantity, mode.order, mode.number, digits, attempts)
  }
}

// Sorts modes by their true zeros. Their rounded zeros do most of that, and the rest is slow if
// many of them print alike. It works in place, so that nothing is kept beyond the output.
pub fn sort(edit modes: [Mode], quantity: Quantity, attempts: Attempts) fails NotSettled {
  sorted.sort_unstable(edit modes, (a, b) => a.zero.units.compare(b.zero.units) < 0)
  for next in 1..modes.size {
    var at = next
    while at > 0 and not is_lower(modes[at - 1], modes[at], quantity, attempts) {
      modes.swap(at - 1, at)
      at -= 1
    }
  }
}

// Says whether a's true zero is below b's. No two modes of a wall share one, so enough digits
// always tell them apart.
fn is_lower(a: Mode, b: Mode, quantity: Quantity, attempts: Attempts) -> Bool fails NotSettled {
  if rounds_lower(a.zero, b.zero) is some(answer) { return answer }

  settling.settle(attempts, guard_bits => {
    digits = guard_bits / 3
    rounds_lower(
      roots.zero(quantity, a.order, a.number, digits, attempts),
      roots.zero(quantity, b.order, b.number, digits, attempts),
    )
  })
}

// Compares two zeros with the same digits, or returns none if they print alike. Rounding can make
// two numbers equal, but never reverses them.
fn rounds_lower(a: Fixed, b: Fixed) -> Bool? {
  side = a.units.compare(b.units)
  if side == 0 { none } else { side < 0 }
}
