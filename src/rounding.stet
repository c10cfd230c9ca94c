// Rounds a run's number to the caller's last digit.
import big { Integer }
import ./words

// Returns the integer nearest to `number / 2^(64 point)`, or none if that's within 2^-guard_bits of
// halfway between two. A run's error is less than that, but it could be enough to cross a tie.
pub fn nearest(number: [u64], point: Int, guard_bits: Size) -> Integer? {
  if is_near_tie(number, point, guard_bits) { return none }

  var whole = List.filled_by(max(number.size - point, 0) + 1, i => words.word_at(number, point + i))
  if words.word_at(number, point - 1) >> 63 == 1 { words.increment(edit whole) }
  words.into_integer(whole)
}

// Says whether the first `guard_bits` bits of the fraction are 1000… or 0111….
fn is_near_tie(number: [u64], point: Int, guard_bits: Size) -> Bool {
  // Either pattern turns to all zeros when it's flipped this way.
  first = words.word_at(number, point - 1) ^ (1 << 63)
  flip = words.sign_word([first])
  for i in 0..guard_bits.ceil_div(64) {
    word = flip ^ (if i == 0 { first } else { words.word_at(number, point - 1 - i) })
    if word != 0 { return 64 * i + word.leading_zeros() >= guard_bits }
  }

  true
}
