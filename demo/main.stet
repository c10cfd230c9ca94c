// Finds the frequencies at which sound waves begin to travel along a rigid round pipe, and prints
// how their pressure varies from the pipe's center to its wall. The plane wave, which travels at
// every frequency, isn't listed.
import bessel { Argument, Fixed, Mode }
import math { tau }

const radius_in_meters = 0.05
const speed_of_sound = 343.0
const highest_hertz = 6000.0

// A mode's cut-on frequency is its zero times this.
const hertz_per_unit = speed_of_sound / (tau * radius_in_meters)

// Along the radius where it's strongest, a mode's pressure is J_order(zero * r / radius). This
// gives it at r = quarters / 4 of the radius.
fn pressure(mode: Mode, quarters: Int) -> Fixed {
  x = Argument.from_fixed(Fixed {
    units: mode.zero.units.mul_int(25 * quarters),
    digits: mode.zero.digits + 2,
  })

  bessel.values(x, count: 1, digits: 3, first: mode.order)[0]
}

fn main() {
  Console.print(
    "order  number                    zero     cut-on  center     1/4     1/2     3/4    wall"
  )

  upper = Argument.from_float(highest_hertz / hertz_per_unit)
  for mode in bessel.modes(:rigid, upper, digits: 20) {
    hertz = mode.zero.to_float() * hertz_per_unit
    var line = "{mode.order}".pad_start(5) + "{mode.number}".pad_start(8)
    line.add("{mode.zero}".pad_start(24) + "{hertz.to_fixed(0)} Hz".pad_start(11))
    for quarters in 0..=4 { line.add("{pressure(mode, quarters)}".pad_start(8)) }
    Console.print(line)
  }
}
