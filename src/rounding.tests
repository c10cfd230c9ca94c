// Rounds both ends of the range of doubt, with ties going up, and gives an answer if they're the
// same.
fn plain_nearest(number: Integer, point: Size, guard_bits: Size) -> Integer? {
  widened = number.shl(guard_bits)
  doubt = Integer.from_int(1).shl(64 * point)
  unit = doubt.shl(guard_bits)
  low = widened.sub(doubt).shl(1).add(unit).div_rounded(unit.shl(1), :floor)
  high = widened.add(doubt).shl(1).add(unit).div_rounded(unit.shl(1), :floor)
  if low == high { low } else { none }
}

test "rounding agrees with plain division on both sides of a tie" {
  whole = Integer.from_int(each(-2, -1, 0, 1)).shl(each(0, 64)).sub_int(each(0, 1))
  tie = whole.shl(192).add(Integer.from_int(1).shl(191))
  for guard_bits in [2, 32, 64, 65, 128, 192] {
    for distance in [0, 1, 63, 64, 126, 127, 128, 159, 160, 161, 190, 191] {
      for side in [-1, 0, 1] {
        for nudge in [-1, 0] {
          number = tie.add(Integer.from_int(side).shl(distance)).add_int(nudge)
          rounded = nearest(words.from_integer(number, 5), 3, guard_bits)
          expect rounded == plain_nearest(number, 3, guard_bits)
        }
      }
    }
  }
}

test "rounding agrees with plain division wherever the point is" (
  number: [u64; 3],
  is_negative: Bool,
) {
  signed = [number[0], number[1], if is_negative { ~number[2] } else { number[2] }]
  for point in 0..6 {
    expect nearest(signed, point, 32) == plain_nearest(words.to_integer(signed), point, 32)
  }
}

test "rounding up can carry out of the top word" {
  expect nearest([u64.max_value(), (1 << 63) - 1], 1, 32) == Integer.from_int(1).shl(63)
}
