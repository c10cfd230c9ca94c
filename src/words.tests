// Each operation is compared with the same one on big integers.

// Carries and corrections only go wrong near the edges of a word, so most words are drawn there.
type Word = zero | one | ones | top_bit | below_top_bit | scrambled(u64)
type Words = List<Word> where 1 <= it.size <= 8

fn Word.bits(self) -> u64 {
  match self {
    :zero => 0
    :one => 1
    :ones => u64.max_value()
    :top_bit => 1 << 63
    :below_top_bit => (1 << 63) - 1
    :scrambled(seed) => seed *% 0x9e37_79b9_7f4a_7c15
  }
}

fn bits_of(words: [Word]) -> List<u64> { words.map(word => word.bits()) }

fn unsigned(number: [u64]) -> Integer { Nat.from_limbs(number).to_integer() }

fn signed(number: [u64]) -> Integer {
  unsigned(number).sub(Integer.from_int(Int(number[number.size - 1] >> 63)).shl(64 * number.size))
}

test "words convert to an integer and back" (words: Words) {
  number = bits_of(words)
  expect to_integer(number) == signed(number)
  expect from_integer(signed(number), number.size) == number
}

test "sums and differences are exact, given a word to spare" (left: Words, right: Words) {
  (a, b) = (signed(bits_of(left)), signed(bits_of(right)))
  size = max(left.size, right.size) + 1
  var sum = from_integer(a, size), difference = from_integer(a, size)
  add(edit sum, from_integer(b, size))
  subtract(edit difference, from_integer(b, size))
  expect signed(sum) == a.add(b)
  expect signed(difference) == a.sub(b)
}

test "a bit length leaves out just the bits that repeat the sign" (words: Words) {
  value = signed(bits_of(words))
  plain = if value.negative { value.bit_not() } else { value }
  expect bit_length(bits_of(words)) == plain.magnitude.bit_length()
}

test "dropping words rounds down" (words: Words) {
  for count in 0..words.size {
    var number = bits_of(words)
    drop_words(edit number, count)
    expect signed(number) == signed(bits_of(words)).shr(64 * count)
  }
}

test "the excess is the fewest further words that keep a number's value" (words: Words) {
  number = bits_of(words)
  for size in 1..=number.size {
    needed = size + excess(number, size)
    expect signed(number[..needed]) == signed(number)
    expect needed == size or signed(number[..needed - 1]) != signed(number)
  }
}

test "a number reads as zeros below its end, and as its sign above" {
  number: List<u64> = [5, 1 << 63]
  expect [-1, 0, 1, 2].map(at => word_at(number, at)) == [0, 5, 1 << 63, u64.max_value()]
  expect word_at(number[..1], 1) == 0
}

fn is_close_product(number: [u64], factor: [u64], point: Size) -> Bool {
  var by_rows = List.filled(number.size + factor.size - point, u64(0xdead))
  var by_library = copy by_rows
  multiply_by_rows(edit by_rows, number, factor, point)
  multiply_by_library(edit by_library, number, factor, point)
  exact = signed(number).mul(unsigned(factor)).shr(64 * point)
  [by_rows, by_library].all(product => {
    exact.sub(signed(product)).to_int() is some(error) and 0 <= error <= 2 * point
  })
}

test "a product is exact, or too low by at most twice the point" (left: Words, right: Words) {
  for point in 0..min(left.size, right.size) {
    expect is_close_product(bits_of(left), bits_of(right), point)
  }
}

test "a long product is within the same error, by rows or by the library" (
  left: Words,
  right: Words,
) {
  point = each(127, 128)
  number = List.filled_by(point + 1, i => left[i % left.size].bits())
  factor = List.filled_by(point + each(1, 3), i => right[i % right.size].bits())
  expect is_close_product(number, factor, point)
}

test "a quotient is rounded down" (words: Words, word: Word, shift: Shift) {
  divisor = max(word.bits() >> shift, 1)
  var number = bits_of(words)
  divide(edit number, Divisor.new(divisor))
  expect signed(number) == signed(bits_of(words)).div_rounded(unsigned([divisor]), :floor)
}

test "dividing two words agrees with the library, even where the guess is too low" {
  var word: u64 = 1
  for i in 0..20_000 {
    word = word *% 0x5851_f42d_4c95_7f2d +% 1
    shifted = (1 << 63) | (word >> (1 + i % 8))
    (high, low) = (shifted - 1 - (word >> 5), ~(word >> (i % 64)))
    expect Divisor.new(shifted).divide_pair(high, low) == high.div_wide(low, shifted)
  }
}
