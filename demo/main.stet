// Finds the frequencies at which ring-shaped sound waves begin to travel along a round pipe, and
// prints how their pressure varies from the pipe's center to its wall.
import bessel { Argument, Fixed }
import math { tau }

const radius_in_meters = 0.05
const speed_of_sound = 343.0

// The pressure of a mode is J0(zero * r / radius). This gives it at r = quarters / 4 of the radius.
fn pressure(zero: Fixed, quarters: Int) -> Fixed {
  x = Argument.from_fixed(Fixed {
    units: zero.units.mul_int(25 * quarters),
    digits: zero.digits + 2,
  })

  bessel.values(x, count: 1, digits: 3)[0]
}

fn main() {
  Console.print("zero                        cut-on  center     1/4     1/2     3/4    wall")

  // Air can't move through the wall, so J0 has no slope there. That happens where J1 is zero.
  for zero in bessel.zeros(order: 1, count: 3, digits: 20) {
    hertz = zero.to_float() * speed_of_sound / (tau * radius_in_meters)
    var line = "{zero}".pad_start(23) + "{hertz.to_fixed(0)} Hz".pad_start(11)
    for quarters in 0..=4 { line.add("{pressure(zero, quarters)}".pad_start(8)) }
    Console.print(line)
  }
}
