// Arithmetic in place on numbers of several 64-bit words, with the lowest word first. Unless a
// function says otherwise, a number is in two's complement, so the recurrence can add and subtract
// without looking at signs.
import big { Integer, Nat }

part proofs/words, proofs/products, proofs/quotients

// A count of words to move a number by, either way. It leaves an Int room to add a few of them.
pub type Exponent = Int where -(1 << 60) <= it <= 1 << 60

// Returns 2^(64 position), or 1 if the position is negative.
pub spec fn weight(position: Int) -> Int {
  claim result > 0

  big.place_value(2 * position)
}

pub spec fn unsigned_value(number: [u64]) -> Int {
  claim 0 <= result < weight(number.size) by { big.value_upper_bound(number) }

  big.limbs_value(number)
}

// Returns the integer that these words stand for in two's complement.
pub spec fn value_of(number: [u64]) -> Int {
  unsigned = unsigned_value(number)
  if 2 * unsigned < weight(number.size) { unsigned } else { unsigned - weight(number.size) }
}

pub spec fn magnitude(value: Int) -> Int { max(value, -value) }

// Says whether an integer can be written in `size` words of two's complement.
pub spec fn fits(value: Int, size: Int) -> Bool { -weight(size) <= 2 * value < weight(size) }

// Says whether `quotient` is `dividend / divisor`, rounded down.
pub spec fn is_floor(quotient: Int, dividend: Int, divisor: Int) -> Bool {
  quotient * divisor <= dividend < quotient * divisor + divisor
}

// Returns the word that continues a number upward: all ones if it's negative, and else zero.
pub inline fn sign_word(number: [u64]) -> u64 {
  require number.size > 0
  claim result == if value_of(number) < 0 { u64.max_value() } else { 0 }

  proof top_bit_is_sign(number)
  0 -% (number[number.size - 1] >> 63)
}

// Returns the value of a number's words from any position up.
pub spec fn words_from(number: [u64], position: Int) -> Int {
  if position < 0 { return value_of(number) * weight(-position) }
  if position < number.size { return value_of(number[position..]) }
  if value_of(number) < 0 { -1 } else { 0 }
}

// Returns a word of the number at any position. Those below its end are zero.
pub inline fn word_at(number: [u64], position: Int) -> u64 {
  require number.size > 0
  claim words_from(number, position) == result + (1 << 64) * words_from(number, position + 1)

  proof peel_word(number, position)
  if position < 0 {
    0
  } else if position < number.size {
    number[position]
  } else {
    sign_word(number)
  }
}

// Returns how many words have to be dropped before the number fits in `size` words.
pub inline fn excess(number: [u64], size: Size) -> Size {
  require 1 <= size <= number.size
  claim size + result <= number.size and fits(value_of(number), size + result)
  claim result == 0 or not fits(value_of(number), size + result - 1)

  var needed = number.size
  while needed > size and number[needed - 1] == sign_word(number[..needed - 1]) {
    invariant size <= needed <= number.size and value_of(number[..needed]) == value_of(number)

    proof spare_top_word(number, needed)
    needed -= 1
  }

  proof if needed > size { spare_top_word(number, needed) }
  needed - size
}

// Returns how many bits the number takes, without those that only repeat its sign.
pub inline fn bit_length(number: [u64]) -> Size {
  require number.size > 0
  claim magnitude(value_of(number)) <= big.power(2, result)
  claim result == 0 or magnitude(value_of(number)) >= big.power(2, result - 1)

  top = excess(number, 1)
  proof bits_of_top_word(number, top, number[top] ^ sign_word(number))
  64 * top + (number[top] ^ sign_word(number)).bit_width()
}

// Adds numbers of the same size, and drops the last carry.
pub inline fn add(edit total: [u64], term: [u64]) {
  require term.size == total.size

  spec sum = value_of(old total) + value_of(term)
  claim if fits(sum, total.size) { value_of(total) == sum }

  var carry: u64 = 0
  for i in 0..total.size {
    invariant carry <= 1 and total[i..] == (old total)[i..]
    invariant unsigned_value(total[..i]) + weight(i) * carry
      == unsigned_value((old total)[..i]) + unsigned_value(term[..i])

    spec carried = carry
    (total[i], carry) = add_with_carry(total[i], term[i], carry)
    proof {
      one_more_word(total, i)
      one_more_word(old total, i)
      one_more_word(term, i)
      multiply_both_sides(
        total[i] + (1 << 64) * carry,
        (old total)[i] + term[i] + carried,
        weight(i),
      )
    }
  }

  prove total[..total.size] == total
    and (old total)[..total.size] == old total
    and term[..total.size] == term
}

// Subtracts numbers of the same size, and drops the last borrow.
pub inline fn subtract(edit total: [u64], term: [u64]) {
  require term.size == total.size

  spec difference = value_of(old total) - value_of(term)
  spec unsigned = unsigned_value(old total) - unsigned_value(term)
  claim if fits(difference, total.size) { value_of(total) == difference }
  claim unsigned_value(total)
    == if unsigned >= 0 { unsigned } else { unsigned + weight(total.size) }

  var carry: u64 = 1
  for i in 0..total.size {
    invariant carry <= 1 and total[i..] == (old total)[i..]
    invariant unsigned_value(total[..i]) + weight(i) * carry
      == unsigned_value((old total)[..i]) - unsigned_value(term[..i]) + weight(i)

    spec (before, carried) = (total, carry)
    (total[i], carry) = add_with_carry(total[i], ~term[i], carry)
    proof {
      prove total[..i] == before[..i]
      one_more_word(total, i)
      one_more_word(old total, i)
      one_more_word(term, i)
      multiply_both_sides(
        total[i] + (1 << 64) * carry,
        (old total)[i] - term[i] + (1 << 64) - 1 + carried,
        weight(i),
      )
    }
  }

  prove carry == 0 or carry == 1
}

// Divides by 2^(64 count), rounding down.
pub fn drop_words(edit number: [u64], count: Size) {
  require count < number.size
  claim is_floor(value_of(number), value_of(old number), weight(count))

  sign = sign_word(number)
  kept = number.size - count
  number.copy_items(count, 0, kept)
  number[kept..].fill(sign)
  proof {
    signed_split(old number, count)
    sign_extension(number, kept, number.size)
  }
}

// Says whether `product` is `exact / 2^(64 point)`, or too low by at most 2 * point.
pub spec fn is_close(product: Int, exact: Int, point: Int) -> Bool {
  0 <= exact - product * weight(point) <= 2 * point * weight(point)
}

// Sets `product` to `number * factor / 2^(64 point)`, for an unsigned factor. It's exact if the
// point is 0. The part below the point isn't worked out, which saves up to half the time.
pub inline fn multiply_by_rows(edit product: [u64], number: [u64], factor: [u64], point: Size) {
  require point < number.size, point < factor.size
  require product.size == number.size + factor.size - point
  claim is_close(value_of(product), value_of(number) * unsigned_value(factor), point)

  kept = number.size - point
  product[..kept].fill(0)
  proof big.value_of_zeros(product[..kept])
  for j in 0..point {
    invariant has_rows(product[..kept + j], number, factor[..j], point)

    spec before = product
    skipped = point - j
    carry = number[skipped - 1].mul_high(factor[j])
    product[kept + j] = add_row(edit product[..kept + j], number[skipped..], factor[j], carry)
    proof {
      one_more_word(product, kept + j)
      short_row(before[..kept + j], product[..kept + j + 1], number, factor, point, j)
    }
  }

  for j in point..factor.size {
    invariant has_rows(product[..kept + j], number, factor[..j], point)

    spec before = product
    product[kept + j] = add_row(edit product[j - point..kept + j], number, factor[j], 0)
    proof {
      one_more_word(product[j - point..], number.size)
      whole_row(before[..kept + j], product[..kept + j + 1], number, factor, point, j)
    }
  }

  correct_sign(edit product, number, factor, point)
}

// The same, to within the same error. It's faster for long numbers, but allocates.
pub fn multiply_by_library(edit product: [u64], number: [u64], factor: [u64], point: Size) {
  require point < number.size, point < factor.size
  require product.size == number.size + factor.size - point
  claim is_close(value_of(product), value_of(number) * unsigned_value(factor), point)

  whole = Nat.from_limbs(number).mul(Nat.from_limbs(factor))
  product.copy_from(whole.shr(64 * point).low_limbs(product.size))
  proof top_of_product(number, factor, point, product)
  correct_sign(edit product, number, factor, point)
}

// An unsigned product takes a negative number to be 2^(64 size) more than it is.
inline fn correct_sign(edit product: [u64], number: [u64], factor: [u64], point: Size) {
  require point < number.size, product.size == number.size + factor.size - point
  proved require is_close(
    unsigned_value(product),
    unsigned_value(number) * unsigned_value(factor),
    point,
  )
  claim is_close(value_of(product), value_of(number) * unsigned_value(factor), point)

  if sign_word(number) != 0 { subtract(edit product[number.size - point..], factor) }
  proof signed_product(old product, product, number, factor, point)
}

// Adds `number * word + carry` to `total`, all unsigned, and returns the word that's carried out.
inline fn add_row(edit total: [u64], number: [u64], word: u64, carry: u64) -> u64 {
  require number.size == total.size
  claim unsigned_value(total) + weight(total.size) * result
    == unsigned_value(old total) + unsigned_value(number) * word + carry

  var high = carry
  for i in 0..total.size {
    invariant total[i..] == (old total)[i..]
    invariant unsigned_value(total[..i]) + weight(i) * high
      == unsigned_value((old total)[..i]) + unsigned_value(number[..i]) * word + carry

    spec (before, carried) = (total, high)
    (partial, first_carry) = add_with_carry(number[i] *% word, total[i], 0)
    (low, second_carry) = add_with_carry(partial, high, 0)
    total[i] = low
    high = number[i].mul_high(word) +% first_carry +% second_carry
    proof {
      big.word_product_splits(number[i], word)
      prove total[..i] == before[..i]
      one_more_word(total, i)
      one_more_word(old total, i)
      one_more_word(number, i)
      multiply_both_sides(
        low + (1 << 64) * high,
        (old total)[i] + number[i] * word + carried,
        weight(i),
      )
      multiply_both_sides(
        unsigned_value(number[..i + 1]),
        unsigned_value(number[..i]) + weight(i) * number[i],
        word,
      )
    }
  }

  high
}

inline fn add_with_carry(a: u64, b: u64, carry: u64) -> (u64, u64) {
  claim if carry <= 1 {
    result.1 <= 1 and result.0 + (1 << 64) * result.1 == a + b + carry
  }

  partial = a +% b
  sum = partial +% carry
  (sum, u64(partial < b) | u64(sum < carry))
}

// A word that's been prepared for dividing by multiplication, as in Möller and Granlund's "Improved
// division by invariant integers". `shifted` is the word moved left until its top bit is set.
pub type Divisor { shifted: u64, shift: Shift, reciprocal: u64 }
  claim @shifted >= 1 << 63 and @shifted == (@shifted >> @shift) * (1 << @shift)
  claim is_floor((1 << 64) + @reciprocal, (1 << 128) - 1, @shifted)

pub spec fn Divisor.word(self) -> Int { @shifted >> @shift }

type Shift = Int where 0 <= it < 64

pub fn Divisor.new(word: u64) -> Divisor {
  require word > 0
  claim result.word() == word

  shift = word.leading_zeros()
  shifted = word << shift
  (reciprocal, _) = (~shifted).div_wide(u64.max_value(), shifted)
  Divisor { shifted, shift, reciprocal }
}

// Divides, rounding down.
pub inline fn divide(edit number: [u64], divisor: Divisor) {
  require number.size > 0
  claim is_floor(value_of(number), value_of(old number), divisor.word())

  // The remainder is kept shifted too. The ones above a negative number leave the largest one.
  var remainder = sign_word(number) & (divisor.shifted -% (u64(1) << divisor.shift))
  spec ones = if value_of(number) < 0 { 1 } else { 0 }
  spec scale = 1 << divisor.shift
  spec var left = ones * (divisor.word() - 1)
  for i in reverse 0..number.size {
    invariant number[..i] == (old number)[..i]

    // `left` is the true remainder of the words that are done.
    invariant 0 <= left < divisor.word() and remainder == left * scale
    invariant extended(number[i..], ones) * divisor.word() + left
      == extended((old number)[i..], ones)

    spec (before, carried) = (number, left)
    high = remainder | ((number[i] >> 1) >> (63 - divisor.shift))
    proof shifted_pair(remainder, number[i], divisor.shift, left, divisor.word())
    (number[i], remainder) = divisor.divide_pair(high, number[i] <<% divisor.shift)
    spec left = (1 << 64) * carried + before[i] - number[i] * divisor.word()
    proof {
      unshifted_remainder(
        (1 << 64) * carried + before[i],
        number[i],
        divisor.word(),
        scale,
        remainder,
      )
      prove number[i + 1..] == before[i + 1..]
      extend_down(number, i, ones)
      extend_down(old number, i, ones)
    }
  }

  proof nearer_zero(extended(number, ones), value_of(old number), divisor.word())
}

// Returns the quotient and the remainder of two words by `shifted`, which must be above `high`.
inline fn Divisor.divide_pair(self, high: u64, low: u64) -> (u64, u64) {
  proved require high < @shifted
  claim result.0 * @shifted + result.1 == (1 << 64) * high + low and result.1 < @shifted

  (fraction, carry) = add_with_carry(@reciprocal *% high, low, 0)
  guess = @reciprocal.mul_high(high) +% high +% carry +% 1
  left = low -% guess *% @shifted

  spec whole = @reciprocal.mul_high(high) + high + carry
  spec exact = (1 << 64) * high + low - (whole + 1) * @shifted
  proof {
    guess_is_close(@shifted, @reciprocal, high, low, whole, fraction)
    if whole + 1 == 1 << 64 {
      multiply_both_sides(whole + 1, 1 << 64, @shifted)
      prove left == low and exact < 0
    } else {
      multiply_both_sides(guess, whole + 1, @shifted)
    }

    prove left == if exact < 0 { exact + (1 << 64) } else { exact }
  }

  // The guess is often one too high, at random, so that's mended without a branch.
  too_high = 0 -% u64(left > fraction)
  quotient = guess +% too_high
  remainder = left +% (too_high & @shifted)
  proof {
    prove quotient == if left > fraction { whole } else { whole + 1 }
    prove remainder == if left > fraction { exact + @shifted } else { exact }
    prove quotient * @shifted + remainder == (1 << 64) * high + low
  }

  if remainder >= @shifted { (quotient +% 1, remainder -% @shifted) } else { (quotient, remainder) }
}

pub fn to_integer(number: [u64]) -> Integer {
  require number.size > 0
  claim result.value() == value_of(number)

  into_integer(copy number)
}

pub fn into_integer(take number: List<u64>) -> Integer {
  require number.size > 0
  claim result.value() == value_of(old number)

  is_negative = sign_word(number) != 0
  if is_negative { negate(edit number) }
  while number.last() == 0 {
    proof one_more_word(number, number.size - 1)
    _ = number.pop()
  }

  Integer.from_sign_and_magnitude(is_negative, Nat { limbs: number })
}

// Returns a number as `size` words, which must have room for its magnitude.
pub fn from_integer(number: Integer, size: Size) -> List<u64> {
  require number.magnitude.limbs.size <= size
  claim result.size == size
  claim if fits(number.value(), size) { value_of(result) == number.value() }

  var words = from_nat(number.magnitude, size)
  if number.negative { negate(edit words) }
  words
}

// Returns an unsigned number as `size` words, which must have room for it.
pub fn from_nat(number: Nat, size: Size) -> List<u64> {
  require number.limbs.size <= size
  claim result.size == size and unsigned_value(result) == number.value()

  var words = List.filled(size, u64(0))
  words[..number.limbs.size].copy_from(number.limbs)
  proof {
    split(words, number.limbs.size)
    big.value_of_zeros(words[number.limbs.size..])
  }

  words
}

fn negate(edit number: [u64]) {
  spec was = unsigned_value(old number)
  claim unsigned_value(number) == if was == 0 { 0 } else { weight(number.size) - was }

  for edit word in number { word = ~word }
  proof complement(old number, number)
  increment(edit number)
}

// Adds one, and drops the last carry.
pub fn increment(edit number: [u64]) {
  spec next = unsigned_value(old number) + 1
  claim unsigned_value(number) == if next == weight(number.size) { 0 } else { next }

  for i in 0..number.size {
    invariant unsigned_value(number) + weight(i) == next

    proof {
      big.value_after_store(number, i, number[i] +% 1)
      next_weight(i)
    }

    number[i] = number[i] +% 1
    if number[i] != 0 { return }
  }
}
