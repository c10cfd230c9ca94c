// Lemmas about multiplying numbers of several words.
part of words

// Says whether `product` has a row for each word of `factor`. Each row below the point may be too
// low by 2.
spec fn has_rows(product: [u64], number: [u64], factor: [u64], point: Int) -> Bool {
  shortfall =
    unsigned_value(number) * unsigned_value(factor) - unsigned_value(product) * weight(point)
  0 <= shortfall <= 2 * min(factor.size, point) * weight(point)
}

// A row that starts at word `skipped`, with the high half of the product before it, loses less
// than 2.
proof fn skipped_words(number: [u64], word: u64, skipped: Int) {
  require 1 <= skipped < number.size

  spec row = unsigned_value(number[skipped..]) * word + number[skipped - 1].mul_high(word)
  claim 0 <= unsigned_value(number) * word - row * weight(skipped) <= 2 * weight(skipped)

  (low, last, place) =
    (unsigned_value(number[..skipped - 1]), number[skipped - 1], weight(skipped - 1))
  split(number, skipped)
  one_more_word(number, skipped - 1)
  multiply_both_sides(last * word, (1 << 64) * last.mul_high(word) + (last *% word), place)
  multiply_both_sides(weight(skipped), (1 << 64) * place, last.mul_high(word))
  product_grows(low, word, place, 1 << 64)
}

proof fn short_row(before: [u64], after: [u64], number: [u64], factor: [u64], point: Int, j: Int) {
  spec skipped = point - j
  spec row = unsigned_value(number[skipped..]) * factor[j] + number[skipped - 1].mul_high(factor[j])

  require 0 <= j < point, point < number.size, point < factor.size
  require has_rows(before, number, factor[..j], point)
  require unsigned_value(after) == unsigned_value(before) + row

  claim has_rows(after, number, factor[..j + 1], point)

  skipped_words(number, factor[j], skipped)
  one_more_word(factor, j)
  weights_multiply(skipped, j)
  loss = unsigned_value(number) * factor[j] - row * weight(skipped)
  product_grows(loss, weight(j), 2 * weight(skipped), weight(j))
  multiply_both_sides(
    unsigned_value(factor[..j + 1]),
    unsigned_value(factor[..j]) + weight(j) * factor[j],
    unsigned_value(number),
  )
}

proof fn whole_row(before: [u64], after: [u64], number: [u64], factor: [u64], point: Int, j: Int) {
  spec at = j - point
  spec row = unsigned_value(number) * factor[j]

  require 0 <= point <= j < factor.size, at <= before.size, at <= after.size
  require has_rows(before, number, factor[..j], point), after[..at] == before[..at]
  require unsigned_value(after[at..]) == unsigned_value(before[at..]) + row

  claim has_rows(after, number, factor[..j + 1], point)

  split(before, at)
  split(after, at)
  one_more_word(factor, j)
  weights_multiply(at, point)
  multiply_both_sides(weight(j), weight(at) * weight(point), row)
}

// The words of a product from the point up are enough to hold it.
proof fn top_of_product(number: [u64], factor: [u64], point: Int, product: [u64]) {
  spec exact = unsigned_value(number) * unsigned_value(factor)

  require 0 <= point < number.size, product.size == number.size + factor.size - point
  require unsigned_value(product) == exact / big.power(2, 64 * point) % pow256(8 * product.size)

  claim is_close(unsigned_value(product), exact, point)

  big.limb_place_value(point)
  big.limb_place_value(product.size)
  weights_multiply(number.size, factor.size)
  weights_multiply(product.size, point)
  product_grows(
    unsigned_value(number),
    unsigned_value(factor),
    weight(number.size),
    weight(factor.size) - 1,
  )
  quotient_bound(exact, weight(point), weight(product.size))
  prove unsigned_value(product) == exact / weight(point)
}

// Even when it's too low, a product fits in the words that it's given.
proof fn product_fits(
  product: Int,
  number: Int,
  factor: Int,
  size: Int,
  factor_size: Int,
  point: Int,
) {
  require 0 <= point < size, point < 1 << 62, 0 <= factor_size
  require fits(number, size),
    0 <= factor < weight(factor_size),
    is_close(product, number * factor, point)
  claim fits(product, size + factor_size - point)

  (unit, room) = (weight(point), weight(size + factor_size - point))
  weights_multiply(size, factor_size)
  weights_multiply(size + factor_size - point, point)
  weights_grow(point, size)
  scaling_keeps_order(2 * product, room, unit)
}

proof fn signed_product(before: [u64], after: [u64], number: [u64], factor: [u64], point: Int) {
  spec at = number.size - point
  spec top = unsigned_value(before[at..]) - unsigned_value(factor)

  require 0 <= point < number.size, point < 1 << 62
  require before.size == at + factor.size, after.size == before.size, after[..at] == before[..at]
  require is_close(unsigned_value(before), unsigned_value(number) * unsigned_value(factor), point)
  require if value_of(number) >= 0 {
    after == before
  } else {
    unsigned_value(after[at..]) == if top >= 0 { top } else { top + weight(factor.size) }
  }

  claim is_close(value_of(after), value_of(number) * unsigned_value(factor), point)

  if value_of(number) >= 0 {
    product_fits(
      unsigned_value(before),
      value_of(number),
      unsigned_value(factor),
      number.size,
      factor.size,
      point,
    )
  } else {
    product = unsigned_value(before) - weight(at) * unsigned_value(factor)
    weights_multiply(at, point)
    weights_multiply(at, factor.size)
    product_fits(product, value_of(number), unsigned_value(factor), number.size, factor.size, point)
    split(before, at)
    split(after, at)
  }
}
