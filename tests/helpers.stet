// What the tests of the public calls share. It isn't a .tests file, so that test/large.stet and the
// benchmark can import it too.
import bessel { Argument, Fixed, Mode, Wall }
import big { Integer }

pub fn printed(numbers: [Fixed]) -> Text { numbers.map(number => "{number}").join(" ") }

// Returns the argument `top / bottom`.
pub fn fraction(top: Int, bottom: Int) -> Argument {
  Argument.from_ratio(Integer.from_int(top), Integer.from_int(bottom))
}

// Returns a mode's zero, by asking for its order and number.
pub fn zero_of(wall: Wall, order: Size, number: Size, digits: Size) -> Fixed {
  match wall {
    :soft => bessel.zeros(order, 1, digits, first: number)[0]
    :rigid => bessel.slope_zeros(order, 1, digits, first: number)[0]
  }
}

// Returns a mode as a band would list it, without listing the others.
pub fn mode_of(wall: Wall, order: Size, number: Size, digits: Size = 0) -> Mode {
  Mode { order, number, zero: zero_of(wall, order, number, digits), wall }
}

// Returns a mode without finding its zero. That's enough for `shape`, which doesn't read it.
pub fn blank_mode(wall: Wall, order: Size, number: Size) -> Mode {
  Mode { order, number, zero: Fixed { units: Integer.from_int(0), digits: 0 }, wall }
}
