import big { Nat }
import ./fixed { limit }
import ./ratios { decimal }

// The lowest orders with J below 2^-bits came from mpmath.
test "the starting order is high enough, and not much higher" {
  for (x, bits, lowest) in [
    (1e-30, 40, 1),
    (1e-30, 3000, 29),
    (0.001, 100, 8),
    (1.0, 40, 12),
    (1.0, 30000, 2734),
    (25.0, 140, 93),
    (1000.0, 40, 1087),
    (1000.0, 3000, 2777),
  ] {
    expect lowest <= negligible_order(x, bits) <= lowest + lowest / 16 + 2
  }
}

test "the two runs differ in starting order and precision, at the ends of every range" {
  x = each(decimal(1, 9999), decimal(1, 30), decimal(1, 0), decimal(u64(limit), 0))
  plans = Plans.new(x, each(Goal.all), each(0, 30, limit), each(32, 1 << 36))
  expect 1 <= plans.coarse.start_order < plans.fine.start_order
  expect 2 <= plans.coarse.precision < plans.fine.precision
}

test "there are enough bits for the digits" (digits: u8) {
  expect bits_for(digits) >= Nat.from_u64(10).pow(digits).bit_length() - Int(digits == 0)
}
