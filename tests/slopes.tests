import bessel { Argument, Fixed, NotSettled }
import ./helpers { fraction, printed }
import ./series

fn matches_series(x: Argument, first: Size, count: Size, digits: Size) -> Bool {
  bessel.slopes(x, count, digits, first) == List.filled_by(count, i => {
    units = series.slope(first + i, x.numerator, x.denominator.to_integer(), digits)
    Fixed { units, digits }
  })
}

test "the slope of order zero is minus the value of order one" (top: i16, digits: u8) {
  x = fraction(top, 100)
  expect bessel.slopes(x, 1, digits)[0].units == bessel.values(x, 2, digits)[1].units.neg()
}

test "at a negative argument, the even orders' slopes change sign" {
  expect printed(bessel.slopes(Argument.parse("-2.5"), 3, 10, first: 3))
    == "0.1861385892 -0.0985493830 0.0347786298"
}

test "the lowest exponent gives the slopes at zero" {
  expect printed(bessel.slopes(Argument.parse("1e-9999"), 3, 3)) == "0.000 0.500 0.000"
}

test "at zero, only order one has a slope, which is a half" {
  zero = Argument.from_int(0)
  expect printed(bessel.slopes(zero, 3, 2)) == "0.00 0.50 0.00"
  expect printed(bessel.slopes(zero, 2, 1, first: 1)) == "0.5 0.0"
  expect printed(bessel.slopes(zero, 2, 0)) == "0 0"
}

type Few = Int where 0 <= it <= 6
type Low = Int where 0 <= it <= 100

test "slopes agree with the power series" (top: i16, first: Low, count: Few, digits: u8) {
  x = fraction(2 * Int(top) + 1, 700)
  expect matches_series(x, first, count, digits)
}

test "slopes agree with the power series at awkward arguments" {
  x = Argument.parse(each("1e-40", "-3e-25", "1.84118378134065930264362951364444332", "-75.5"))
  expect matches_series(x, 0, 8, each(0, 1, 19, 58, 250))
}

test "slopes fade to zero correctly, up to and past where the runs start" {
  expect matches_series(Argument.parse("7.3"), 0, 90, 20)
}

test "a slope that's barely under a half doesn't settle until there are enough attempts" {
  x = Argument.parse("1e-12")
  expect bessel.slopes(x, 2, 0, attempts: 2) fails NotSettled { attempts: 2 }
  expect printed(bessel.slopes(x, 2, 0, attempts: 3)) == "0 0"
}
