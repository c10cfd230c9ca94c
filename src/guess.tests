// Each row has an order, a zero's number, that zero and the next one, from mpmath.
test "a guess is within a fiftieth of the gap to the next zero" {
  for (order, number, true_zero, next) in [
    (0, 1, 2.4048, 5.5201),
    (0, 2, 5.5201, 8.6537),
    (0, 1000, 3140.8073, 3143.9489),
    (1, 1, 3.8317, 7.0156),
    (5, 3, 15.7002, 18.9801),
    (30, 1, 36.0983, 41.0928),
    (30, 40, 169.3386, 172.5297),
    (200, 1, 211.0292, 219.5141),
    (200, 2, 219.5141, 226.6075),
  ] {
    expect (zero(:value, order, number) - true_zero).abs() < (next - true_zero) / 50.0
  }
}

test "a guess at a slope's zero is within a tenth of the gap to the next" {
  for (order, number, true_zero, next) in [
    (0, 1, 3.8317, 7.0156),
    (0, 1000, 3142.3779, 3145.5195),
    (1, 1, 1.8412, 5.3314),
    (1, 2, 5.3314, 8.5363),
    (2, 1, 3.0542, 6.7061),
    (5, 3, 13.9872, 17.3128),
    (30, 1, 32.5342, 38.6361),
    (30, 40, 167.7391, 170.9313),
    (200, 1, 204.7410, 215.4106),
    (200, 2, 215.4106, 223.1181),
  ] {
    expect (zero(:slope, order, number) - true_zero).abs() < (next - true_zero) / 10.0
  }
}

// For a large order n, the first two zeros tend to n + 1.8557571 n^(1/3) and n + 3.2446076 n^(1/3).
// Those of its slope have 0.8086165 and 2.5780961.
test "a guess is as good at the largest orders" {
  order = 1 << each(20, 30, 40)
  scale = F64(order).cbrt()
  expect (zero(:value, order, 1) - F64(order) - 1.8557571 * scale).abs() < 1.3888505 * scale / 50.0
  expect (zero(:slope, order, 1) - F64(order) - 0.8086165 * scale).abs() < 1.7694796 * scale / 10.0
}

// For a large number s, the zeros tend to (s + n/2 - 1/4) pi, and a slope's are pi/2 lower.
test "a guess is as good at the largest number" {
  expect (zero(:value, 4, 1 << 40) - (F64(1 << 40) + 1.75) * pi).abs() < pi / 50.0
  expect (zero(:slope, 4, 1 << 40) - (F64(1 << 40) + 1.25) * pi).abs() < pi / 50.0
}
