// Lemmas about lists of modes.
part of mode

proof fn places_keep_modes(a: [Mode], b: [Mode]) {
  require has_same_places(a, b)
  claim has_same_modes(a, b)
}

proof fn sorting_keeps_modes(a: [Mode], b: [Mode]) {
  require is_permutation(a, b)
  claim has_same_modes(a, b)
}
