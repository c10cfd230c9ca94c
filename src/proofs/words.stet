// Lemmas about numbers of several words.
part of words

pub proof fn weights_multiply(a: Int, b: Int) {
  require a >= 0, b >= 0
  claim weight(a + b) == weight(a) * weight(b)

  big.place_value_of_sum(2 * a, 2 * b)
}

pub proof fn next_weight(count: Int) {
  require count >= 0
  claim weight(count + 1) == (1 << 64) * weight(count)
}

pub proof fn weights_grow(a: Int, b: Int) {
  require 0 <= a <= b
  claim weight(a) <= weight(b)
  claim if a < b { (1 << 64) * weight(a) <= weight(b) }
  decreases b

  if a < b { weights_grow(a, b - 1) }
}

proof fn split(number: [u64], at: Int) {
  require 0 <= at <= number.size
  claim unsigned_value(number)
    == unsigned_value(number[..at]) + weight(at) * unsigned_value(number[at..])
}

pub proof fn one_more_word(number: [u64], at: Int) {
  require 0 <= at < number.size
  claim unsigned_value(number[..at + 1]) == unsigned_value(number[..at]) + weight(at) * number[at]
  claim weight(at + 1) == (1 << 64) * weight(at)
}

proof fn top_bit_is_sign(number: [u64]) {
  require number.size > 0
  claim (value_of(number) < 0) == (number[number.size - 1] >= 1 << 63)

  top = number.size - 1
  one_more_word(number, top)
}

proof fn complement(number: [u64], flipped: [u64]) {
  require flipped.size == number.size, every i in 0..number.size { flipped[i] == ~number[i] }
  claim unsigned_value(number) + unsigned_value(flipped) == weight(number.size) - 1

  if number.size > 0 { complement(number[1..], flipped[1..]) }
}

pub proof fn signed_split(number: [u64], at: Int) {
  require 0 <= at < number.size
  claim value_of(number) == unsigned_value(number[..at]) + weight(at) * value_of(number[at..])

  split(number, at)
  top_bit_is_sign(number)
  weights_multiply(at, number.size - at)
}

spec fn sign_of(number: [u64]) -> u64 {
  if value_of(number) < 0 { u64.max_value() } else { 0 }
}

// The top one of the lowest `size` words is spare just when it repeats the sign of those below.
proof fn spare_top_word(number: [u64], size: Int) {
  require 2 <= size <= number.size

  spec is_spare = number[size - 1] == sign_of(number[..size - 1])
  claim is_spare == fits(value_of(number[..size]), size - 1)
  claim if is_spare { value_of(number[..size]) == value_of(number[..size - 1]) }

  one_more_word(number, size - 1)
  (top, place) = (number[size - 1], weight(size - 1))
  scaling_keeps_order(top, u64.max_value(), place)
}

proof fn sign_extension(number: [u64], size: Int, end: Int) {
  require 1 <= size <= end <= number.size
  require every i in size..end { number[i] == sign_of(number[..size]) }
  claim value_of(number[..end]) == value_of(number[..size])
  decreases end

  if end > size {
    sign_extension(number, size, end - 1)
    spare_top_word(number, end)
  }
}

// A number that fits in its lowest words can be read from those alone.
pub proof fn low_words(number: [u64], size: Int) {
  require 1 <= size <= number.size, fits(value_of(number), size)
  claim value_of(number[..size]) == value_of(number)
  decreases number.size - size

  if size < number.size {
    low_words(number, size + 1)
    spare_top_word(number, size + 1)
  }
}

proof fn peel_word(number: [u64], position: Int) {
  require number.size > 0
  claim words_from(number, position) - (1 << 64) * words_from(number, position + 1)
    == if position < 0 {
      0
    } else if position < number.size {
      number[position]
    } else {
      sign_of(number)
    }

  if position == number.size - 1 { top_bit_is_sign(number) }
}

pub proof fn words_from_is_floor(number: [u64], position: Int) {
  require position >= 0
  claim is_floor(words_from(number, position), value_of(number), weight(position))

  if position < number.size { signed_split(number, position) }
}

pub proof fn limbs_needed(number: Nat, size: Int) {
  require size >= 0
  claim (number.limbs.size <= size) == (number.value() < weight(size))

  limbs = number.limbs
  prove number.value() == unsigned_value(limbs)
  if limbs.size <= size {
    weights_grow(limbs.size, size)
  } else {
    top = limbs.size - 1
    one_more_word(limbs, top)
    prove limbs[..top + 1] == limbs
    mul_monotonic(1, limbs[top], weight(top))
    weights_grow(size, top)
  }
}

// `word` is the highest word that's needed, flipped if the number is negative.
proof fn bits_of_top_word(number: [u64], top: Int, word: u64) {
  spec (value, bits) = (value_of(number), 64 * top + word.bit_width())

  require 0 <= top < number.size, word == number[top] ^ sign_of(number)
  require fits(value, top + 1), top == 0 or not fits(value, top)

  claim magnitude(value) <= big.power(2, bits)
  claim bits == 0 or magnitude(value) >= big.power(2, bits - 1)

  low_words(number, top + 1)
  one_more_word(number, top)
  width = word.bit_width()
  flipped_by_sign(number[top])
  prove word * weight(top) <= magnitude(value) <= (word + 1) * weight(top)
  big.limb_place_value(top)
  prove word + 1 <= big.power(2, width) by { cases width }
  mul_monotonic(word + 1, big.power(2, width), weight(top))
  if word > 0 {
    prove big.power(2, width - 1) <= word
    big.exponents_add(2, 64 * top, width - 1)
  }
}

proof fn flipped_by_sign(word: u64) {
  claim word ^ u64.max_value() == u64.max_value() - word and word ^ 0 == word
}
