// Rounds a run's number to the caller's last digit.
import big { Integer }
import ./words { Exponent, is_floor, magnitude, unsigned_value, value_of, weight, words_from }

part proofs/rounding

// An exact number, whose `bottom` is positive.
pub spec data Fraction { top: Int, bottom: Int }

// Returns `value / 2^(64 point)`.
pub spec fn with_point(value: Int, point: Int) -> Fraction {
  Fraction { top: value * weight(-point), bottom: weight(point) }
}

// Says whether `units` is within a half of the number, with at least 2^-guard_bits to spare. So
// it's also the nearest integer to any true value that's closer to the number than that.
pub spec fn Fraction.rounds_to(self, units: Int, guard_bits: Int) -> Bool {
  (@bottom - 2 * magnitude(@top - units * @bottom)) * big.power(2, guard_bits) >= 2 * @bottom
}

// Says whether no other integer is as near to the number as `units` is.
pub spec fn Fraction.has_nearest(self, units: Int) -> Bool {
  2 * magnitude(@top - units * @bottom) < @bottom
}

// Says whether the number is within 2^-guard_bits of halfway between two integers.
pub spec fn Fraction.is_near_tie(self, guard_bits: Int) -> Bool {
  require @bottom > 0

  magnitude(2 * (magnitude(@top) % @bottom) - @bottom) * big.power(2, guard_bits) <= 2 * @bottom
}

// Returns the integer nearest to `number / 2^(64 point)`, or none if that's within 2^-guard_bits of
// halfway between two. A run's error is less than that, but it could be enough to cross a tie.
pub fn nearest(number: [u64], point: Exponent, guard_bits: Size) -> Integer? {
  require number.size > 0

  spec exact = with_point(value_of(number), point)
  claim if result is some(units) {
    exact.rounds_to(units.value(), guard_bits)
  } else {
    exact.is_near_tie(guard_bits)
  }

  claim if result is some(units) { exact.has_nearest(units.value()) }

  proof decide_rounding(number, point, guard_bits)
  if is_near_tie(number, point, guard_bits) { return none }

  var whole = List.filled_by(max(number.size - point, 0) + 1, i => words.word_at(number, point + i))
  proof whole_part(number, point, whole)
  if words.word_at(number, point - 1) >> 63 == 1 { words.increment(edit whole) }
  prove value_of(whole) == rounded_half_up(number, point)
  words.into_integer(whole)
}

// Says whether the first `guard_bits` bits of the fraction are 1000… or 0111….
fn is_near_tie(number: [u64], point: Exponent, guard_bits: Size) -> Bool {
  require number.size > 0

  spec gap = tie_gap(number, point) * big.power(2, guard_bits)
  claim if result { gap <= 2 * weight(point) } else { gap >= 2 * weight(point) }

  // Either pattern turns to all zeros when it's flipped this way.
  first = words.word_at(number, point - 1) ^ (1 << 63)
  flip = words.sign_word([first])
  prove flip == if first >= 1 << 63 { u64.max_value() } else { 0 }
  for i in 0..guard_bits.ceil_div(64) {
    invariant i == 0 or past_tie(number, point, i) == if flip == 0 { 0 } else { -1 }

    word = flip ^ (if i == 0 { first } else { words.word_at(number, point - 1 - i) })
    proof {
      spec next = words.word_at(number, point - 1 - i)
      one_more_past_tie(number, point, i, next)
      flipped_word(next)
      compare_gap(number, point, i + 1, word, guard_bits)
      if word != 0 { compare_bits(word, i, guard_bits) }
    }

    if word != 0 { return 64 * i + word.leading_zeros() >= guard_bits }
  }

  proof all_bits_match(number, point, guard_bits.ceil_div(64), guard_bits)
  true
}
