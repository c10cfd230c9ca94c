import bessel { Argument, NotSettled }
import big { Integer }
import ./helpers { printed }
import ./series

test "the first zeros of slopes are the published ones, without zero itself" {
  expect printed(bessel.slope_zeros(1, 3, 10)) == "1.8411837813 5.3314427735 8.5363163663"
  expect printed(bessel.slope_zeros(0, 2, 10)) == "3.8317059702 7.0155866698"
  expect printed(bessel.slope_zeros(100, 1, 20)) == "103.76837768254226870724"
  expect printed(bessel.slope_zeros(100, 1, 20, first: 50)) == "294.66432787474582666950"
}

test "asking for no zeros of a slope gives none" { expect bessel.slope_zeros(3, 0, 10).is_empty() }

type Low = Int where 0 <= it <= 60
type Places = Int where 0 <= it <= 120

// Above order 0, the slope starts out positive, so it falls through its odd zeros.
test "the power series of the slope changes sign within half a digit of its zero" (
  order: Low,
  skipped: Low,
  digits: Places,
) {
  zero = bessel.slope_zeros(order, 1, digits, first: skipped + 1, attempts: 1)[0]
  halves = Integer.from_int(10).pow(digits).mul_int(2)
  (below, above) = (zero.units.mul_int(2).sub_int(1), zero.units.mul_int(2).add_int(1))
  sign_below = if (skipped % 2 == 0) == (order > 0) { 1 } else { -1 }
  expect series.slope(order, below, halves, digits + 30).sign() == sign_below
  expect series.slope(order, above, halves, digits + 30).sign() == -sign_below
}

test "the slope of order 0 has the zeros of order 1" (skipped: u8, digits: u8) {
  first = Int(skipped) + 1
  expect bessel.slope_zeros(0, 3, digits, first) == bessel.zeros(1, 3, digits, first)
}

type Wide = Int where 0 <= it <= 3_000

// J has one peak or trough between each two of its zeros, and one before the first.
test "a slope's zero lies between the value's zeros that its number says" (
  below: u16,
  skipped: Wide,
) {
  order = Int(below) + 1
  first = each(1, skipped + 1)
  values = bessel.zeros(order, 2, 8, first).map(zero => zero.to_float())
  slopes = bessel.slope_zeros(order, 2, 8, first).map(zero => zero.to_float())
  expect F64(order) < slopes[0] < values[0] < slopes[1] < values[1]
}

test "the slope is zero at its zero, to as many digits" {
  (order, digits) = (each(1, 9), each(15, 400))
  x = Argument.from_fixed(bessel.slope_zeros(order, 1, digits, first: each(1, 4))[0])
  expect bessel.slopes(x, 1, digits, first: order)[0].units.is_zero()
}

// The expected digits are from the first three terms of Olver's expansion, DLMF 10.21.40.
test "the first zero of the highest order's slope is right" {
  expect printed(bessel.slope_zeros(1 << 40, 1, 11)) == "1099511636121.95203075946"
  expect printed(bessel.slope_zeros(1 << 40, 1, 0)) == "1099511636122"
}

// By the same expansion, this first zero is 2828009076.499999999934…, within 2^-32 of a tie.
test "a slope's zero near a tie takes another attempt, and the caller is told if they run out" {
  order = 2_828_007_933
  expect bessel.slope_zeros(order, 3, 0, attempts: 1) fails NotSettled { attempts: 1 }
  expect printed(bessel.slope_zeros(order, 1, 0, attempts: 2)) == "2828009076"
}
