import bessel { Argument, NotSettled }
import big { Integer }
import ./helpers { printed }
import ./series

test "the first zeros are those of Abramowitz and Stegun's table 9.5" {
  expect printed(bessel.zeros(0, 3, 10)) == "2.4048255577 5.5200781103 8.6537279129"
  expect printed(bessel.zeros(1, 3, 5)) == "3.83171 7.01559 10.17347"
  expect printed(bessel.zeros(0, 2, 10, first: 19)) == "58.9069839261 62.0484691902"
  expect printed(bessel.zeros(0, 4, 0)) == "2 6 9 12"
}

test "asking for no zeros gives none" { expect bessel.zeros(3, 0, 10).is_empty() }

type Low = Int where 0 <= it <= 60
type Places = Int where 0 <= it <= 120

// J starts out positive, so it falls through its odd zeros and rises through its even ones.
test "the power series changes sign within half a digit of a zero" (
  order: Low,
  skipped: Low,
  digits: Places,
) {
  zero = bessel.zeros(order, 1, digits, first: skipped + 1, attempts: 1)[0]
  halves = Integer.from_int(10).pow(digits).mul_int(2)
  (below, above) = (zero.units.mul_int(2).sub_int(1), zero.units.mul_int(2).add_int(1))
  sign_below = if skipped % 2 == 0 { 1 } else { -1 }
  expect series.value(order, below, halves, digits + 30).sign() == sign_below
  expect series.value(order, above, halves, digits + 30).sign() == -sign_below
}

// Zeros are more than 3 apart, so a scan in steps of 1 meets each of them alone.
test "no zero is skipped or repeated" {
  order = each(0, 1, 7, 150)
  zeros = bessel.zeros(order, 20, 6).map(zero => zero.to_float())
  var crossed = 0, sign = 1
  for x in order + 1..400 {
    next = bessel.values(Argument.from_int(x), 1, 20, first: order)[0].units.sign()
    if next == sign { continue }

    expect F64(x - 1) < zeros[crossed] < F64(x)
    (crossed, sign) = (crossed + 1, next)
    if crossed == zeros.size { break }
  }

  expect crossed == 20
}

// By Sturm's theorem, J_n has as many zeros below x as J_n(x), J_n+1(x), … has changes of sign.
// From order x up, they're all positive.
fn zeros_below(order: Size, x: Size) -> Size {
  if x <= order { return 0 }

  values = bessel.values(Argument.from_int(x), x - order + 1, 20, first: order)
  is_negative = values.map(value => value.units.negative)
  var changes = 0
  for i in 1..is_negative.size { changes += Int(is_negative[i] != is_negative[i - 1]) }
  changes
}

type Wide = Int where 0 <= it <= 3_000

test "a zero has as many below it as its number says" (order: Wide, skipped: Wide) {
  zero = bessel.zeros(order, 1, 0, first: skipped + 1)[0].units.to_int() else panic("it's small")
  expect zeros_below(order, zero - 1) == skipped
  expect zeros_below(order, zero + 1) == skipped + 1
}

test "the zeros of neighboring orders take turns" (order: u16) {
  lower = bessel.zeros(order, 4, 8).map(zero => zero.to_float())
  upper = bessel.zeros(Int(order) + 1, 3, 8).map(zero => zero.to_float())
  for i in 0..3 { expect lower[i] < upper[i] < lower[i + 1] }
}

test "J is zero at a zero, to as many digits" {
  (order, digits) = (each(0, 9), each(15, 400))
  x = Argument.from_fixed(bessel.zeros(order, 1, digits, first: 4)[0])
  expect bessel.values(x, 1, digits, first: order)[0].units.is_zero()
}

// The expected digits are from the first four terms of Olver's expansion, DLMF 10.21.40.
test "the first zero of the highest order is right" {
  expect printed(bessel.zeros(1 << 40, 1, 20)) == "1099511646929.77600658552527527794"
  expect printed(bessel.zeros(1 << 40, 1, 0)) == "1099511646930"
}

test "that zero is too large to be an argument" {
  expect Argument.from_fixed(bessel.zeros(1 << 40, 1, 0)[0]) fails :too_large
}

// By the same expansion, these first zeros are 2142853636.4999999998973… and
// 15384837006.5000000002126…, which are both within 2^-32 of a tie.
test "a zero near a tie takes another attempt, and the caller is told if they run out" {
  (order, nearest) = each((2_142_851_244, "2142853636"), (15_384_832_391, "15384837007"))
  expect bessel.zeros(order, 1, 0, attempts: 1) fails NotSettled { attempts: 1 }
  expect printed(bessel.zeros(order, 1, 0, attempts: 2)) == nearest
}

test "one zero that doesn't settle fails the whole call" {
  order = 2_142_851_244
  expect bessel.zeros(order, 2, 0, first: 2, attempts: 1) succeeds
  expect bessel.zeros(order, 3, 0, attempts: 1) fails NotSettled { attempts: 1 }
}
