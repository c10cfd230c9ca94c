import bessel { Argument, Fixed, NotSettled }
import big { Integer }
import ./helpers { fraction, printed }
import ./series

fn matches_series(x: Argument, first: Size, count: Size, digits: Size) -> Bool {
  bessel.values(x, count, digits, first) == List.filled_by(count, i => {
    Fixed {
      units: series.value(first + i, x.numerator, x.denominator.to_integer(), digits),
      digits,
    }
  })
}

test "the first orders at 1 and 10 are those of Abramowitz and Stegun's table 9.1" {
  expect printed(bessel.values(Argument.from_int(1), 3, 10))
    == "0.7651976866 0.4400505857 0.1149034849"
  expect printed(bessel.values(Argument.from_int(10), 3, 10))
    == "-0.2459357645 0.0434727462 0.2546303137"
}

test "at a negative argument, the odd orders change sign" {
  expect printed(bessel.values(Argument.parse("-2.5"), 3, 10, first: 3))
    == "-0.2166003910 0.0737818801 -0.0195016251"
}

test "the text 0.1 is a tenth, and the float isn't quite" {
  expect printed(bessel.values(Argument.parse("0.1"), 1, 20, first: 1)) == "0.04993752603624199756"
  expect printed(bessel.values(Argument.from_float(0.1), 1, 20, first: 1))
    == "0.04993752603624200032"
}

test "the lowest exponent gives the values at zero, and a longer one is refused even on a zero" {
  expect printed(bessel.values(Argument.parse("1e-9999"), 2, 3)) == "1.000 0.000"
  expect Argument.parse("0e10000") fails :exponent_too_long
}

test "at zero, order zero is exactly one and the others are exactly zero" {
  zero = Argument.parse(each("0", "-0.0"))
  expect printed(bessel.values(zero, 3, 4)) == "1.0000 0.0000 0.0000"
  expect printed(bessel.values(zero, 2, 0)) == "1 0"
  expect printed(bessel.values(zero, 2, 1, first: 1)) == "0.0 0.0"
}

test "asking for no orders gives none" {
  expect bessel.values(Argument.from_int(each(0, 3)), 0, 10).is_empty()
}

type Few = Int where 0 <= it <= 6
type Low = Int where 0 <= it <= 100

test "values agree with the power series" (
  top: i16,
  bottom: u8,
  first: Low,
  count: Few,
  digits: u8,
) {
  x = fraction(top, Int(bottom) * 7 + 200)
  expect matches_series(x, first, count, digits)
}

test "values agree with the power series at awkward arguments" {
  x = Argument.parse(
    each(
      "1e-40",
      "-3e-25",
      "0.001",
      "2",
      "2.404825557695772768621631879326454643124244909145967135707",
      "18.446744073709551611",
      "-75.5",
    )
  )
  expect matches_series(x, 0, 8, each(0, 1, 19, 58, 250))
}

test "orders fade to zero correctly, up to and past where the runs start" {
  expect matches_series(Argument.parse("7.3"), 0, 90, 20)
}

test "an order far beyond the argument is zero, and takes no time" {
  expect printed(bessel.values(Argument.from_int(5), 2, 3, first: 1 << 40)) == "0.000 0.000"
}

// J1(x) is x/2 - x³/16 + …, so at x = 10^-digits it's barely under half of the last digit.
test "a value near a tie takes more attempts, and the caller is told if they run out" {
  x = Argument.parse("1e-30")
  expect bessel.values(x, 2, 30, attempts: 3) fails NotSettled { attempts: 3 }
  expect bessel.values(x, 2, 30, attempts: 4)[1].units.is_zero()
  expect bessel.values(Argument.parse("3e-30"), 2, 30)[1].units == Integer.from_int(1)
}

test "the default attempts can run out too" {
  expect bessel.values(Argument.parse("1e-600"), 2, 600) succeeds

  x = Argument.parse("1e-700")
  expect bessel.values(x, 2, 700) fails NotSettled { attempts: 8 }
  expect bessel.values(x, 2, 700, attempts: 9)[1].units.is_zero()
}

expect "{NotSettled { attempts: 8 }}"
  == "the result didn't settle in 8 attempts, which is the limit"
