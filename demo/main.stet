// Finds the frequencies at which sound waves begin to travel along a rigid round pipe, and prints
// how their pressure varies from the pipe's center to its wall. The plane wave, which travels at
// every frequency, isn't listed.
import bessel { Argument }
import math { tau }

const radius_in_meters = 0.05
const speed_of_sound = 343.0
const highest_hertz = 6000.0

// A mode's cut-on frequency is its zero times this.
const hertz_per_unit = speed_of_sound / (tau * radius_in_meters)

fn main() {
  Console.print(
    "order  number                    zero     cut-on  center     1/4     1/2     3/4    wall"
  )

  // The pressure is taken along the radius where it's strongest.
  positions = ["0", "0.25", "0.5", "0.75", "1"].map(text => Argument.parse(text))
  upper = Argument.from_float(highest_hertz / hertz_per_unit)
  for mode in bessel.modes(:rigid, upper, digits: 20) {
    hertz = mode.zero.to_float() * hertz_per_unit
    var line = "{mode.order}".pad_start(5) + "{mode.number}".pad_start(8)
    line.add("{mode.zero}".pad_start(24) + "{hertz.to_fixed(0)} Hz".pad_start(11))
    for pressure in bessel.shape(mode, :rigid, positions, digits: 3) {
      line.add("{pressure}".pad_start(8))
    }

    Console.print(line)
  }
}
