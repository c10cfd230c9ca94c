// Lemmas about rounding.
part of rounding

// Returns how far the number is from the nearest tie, times twice the weight of the point.
spec fn tie_gap(number: [u64], point: Int) -> Int {
  exact = with_point(value_of(number), point)
  magnitude(2 * exact.top - (2 * words_from(number, point) + 1) * exact.bottom)
}

// Returns the first `count` words of the fraction as an integer, less those of a half.
spec fn past_tie(number: [u64], point: Int, count: Int) -> Int {
  words_from(number, point - count)
    - words_from(number, point) * weight(count)
    - (1 << 63) * weight(count - 1)
}

spec fn rounded_half_up(number: [u64], point: Int) -> Int {
  words_from(number, point) + if past_tie(number, point, 1) >= 0 { 1 } else { 0 }
}

proof fn one_more_past_tie(number: [u64], point: Int, count: Int, word: u64) {
  require count >= 0
  require words_from(number, point - 1 - count)
    == word + (1 << 64) * words_from(number, point - count)
  claim past_tie(number, point, count + 1)
    == word + if count == 0 { -(1 << 63) } else { (1 << 64) * past_tie(number, point, count) }

  words.next_weight(count)
}

proof fn flipped_word(word: u64) {
  spec (ones, top) = (u64.max_value(), u64(1) << 63)
  claim word ^ top == if word >= top { word - top } else { word + top }
  claim ones ^ word == ones - word and ones ^ (word ^ top) == ones - (word ^ top)
}

// Reading some words past the point multiplies the number by their weight, and rounds it down.
proof fn read_past_point(number: [u64], point: Int, count: Int) {
  spec exact = with_point(value_of(number), point)

  require count >= 0

  claim is_floor(words_from(number, point - count), exact.top * weight(count), exact.bottom)

  if point < 0 {
    words.weights_multiply(-point, count)
  } else if point < count {
    words.weights_multiply(count - point, point)
  } else {
    words.words_from_is_floor(number, point - count)
    words.weights_multiply(point - count, count)
  }
}

// The words that have been read put the gap between `word` and `word + 1` of their last place.
proof fn compare_gap(number: [u64], point: Int, count: Int, word: Int, guard_bits: Int) {
  spec (gap, scale) = (tie_gap(number, point), big.power(2, guard_bits))

  require count >= 1, word >= 0
  require past_tie(number, point, count) == word or past_tie(number, point, count) == -1 - word

  claim if (word + 1) * scale <= weight(count) { gap * scale <= 2 * weight(point) }
  claim if word * scale >= weight(count) { gap * scale >= 2 * weight(point) }

  (bottom, place) = (weight(point), weight(count))
  offset_from_words(number, point, count)
  prove 2 * word * bottom <= gap * place <= 2 * (word + 1) * bottom
  mul_monotonic(2 * word * bottom, gap * place, scale)
}

proof fn offset_from_words(number: [u64], point: Int, count: Int) {
  spec exact = with_point(value_of(number), point)
  spec offset = 2 * exact.top - (2 * words_from(number, point) + 1) * exact.bottom

  require count >= 1

  claim is_floor(past_tie(number, point, count), offset * weight(count), 2 * exact.bottom)
  claim (offset >= 0) == (past_tie(number, point, count) >= 0)

  read_past_point(number, point, count)
  words.next_weight(count - 1)
}

// Counting the zeros before the first bit that's set compares the gap with 2^-guard_bits.
proof fn compare_bits(word: u64, at: Int, guard_bits: Int) {
  spec scale = big.power(2, guard_bits)

  require word > 0, at >= 0, guard_bits >= 0

  claim if 64 * at + word.leading_zeros() >= guard_bits {
    (word + 1) * scale <= weight(at + 1)
  } else {
    word * scale >= weight(at + 1)
  }

  zeros = word.leading_zeros()
  words.shift_to_top(word)
  big.limb_place_value(at)
  big.power_of_two_is_shift(zeros)
  big.exponents_add(2, 64 * at, zeros)
  known = big.power(2, 64 * at + zeros)
  mul_monotonic(1 << 63, word * (1 << zeros), weight(at))
  mul_monotonic((word + 1) * (1 << zeros), 1 << 64, weight(at))
  if 64 * at + zeros >= guard_bits {
    big.power_of_two_is_monotonic(guard_bits, 64 * at + zeros)
    mul_monotonic(scale, known, word + 1)
  }
}

proof fn all_bits_match(number: [u64], point: Int, count: Int, guard_bits: Int) {
  require 0 <= guard_bits <= 64 * count, count == 0 or -1 <= past_tie(number, point, count) <= 0
  claim tie_gap(number, point) * big.power(2, guard_bits) <= 2 * weight(point)

  if count == 0 {
    read_past_point(number, point, 0)
  } else {
    big.limb_place_value(count)
    compare_gap(number, point, count, 0, guard_bits)
  }
}

proof fn decide_rounding(number: [u64], point: Int, guard_bits: Int) {
  spec exact = with_point(value_of(number), point)
  spec gap = tie_gap(number, point) * big.power(2, guard_bits)
  claim if gap <= 2 * exact.bottom { exact.is_near_tie(guard_bits) }
  claim if gap >= 2 * exact.bottom { exact.rounds_to(rounded_half_up(number, point), guard_bits) }

  claim if gap >= 2 * exact.bottom { exact.has_nearest(rounded_half_up(number, point)) }

  whole = words_from(number, point)
  left = exact.top - whole * exact.bottom
  read_past_point(number, point, 0)
  offset_from_words(number, point, 1)
  if exact.top >= 0 {
    division_is_unique(exact.top, exact.bottom, whole, left)
  } else if left > 0 {
    division_is_unique(-exact.top, exact.bottom, -whole - 1, exact.bottom - left)
  }

  prove exact.bottom - 2 * magnitude(exact.top - rounded_half_up(number, point) * exact.bottom)
    == tie_gap(number, point)
}

spec fn copies_words(whole: [u64], number: [u64], point: Int) -> Bool {
  every i in 0..whole.size {
    words_from(number, point + i) == whole[i] + (1 << 64) * words_from(number, point + i + 1)
  }
}

proof fn copied_words(number: [u64], point: Int, whole: [u64], count: Int) {
  require copies_words(whole, number, point), 0 <= count <= whole.size
  claim words_from(number, point)
    == unsigned_value(whole[..count]) + weight(count) * words_from(number, point + count)
  decreases count

  if count > 0 {
    at = count - 1
    copied_words(number, point, whole, at)
    words.one_more_word(whole, at)
  }
}

// The words from the point up, and one more for the sign, leave room to add one.
proof fn whole_part(number: [u64], point: Int, whole: [u64]) {
  require copies_words(whole, number, point), whole.size == max(number.size - point, 0) + 1
  claim value_of(whole) == words_from(number, point) and words.fits(value_of(whole) + 1, whole.size)

  copied_words(number, point, whole, whole.size)
  copied_words(number, point, whole, whole.size - 1)
  words.next_weight(whole.size - 1)
}
