// Lemmas about lists of modes.
part of mode

proof fn places_keep_modes(a: [Mode], b: [Mode]) {
  require has_same_places(a, b)
  claim has_same_modes(a, b)

  prove every order: Int {
    every number: Int {
      times_listed(a, order, number) == times_listed(b, order, number)
    }
  } by {
    places_keep_count(a, b, order, number)
  }
}

proof fn places_keep_count(a: [Mode], b: [Mode], order: Int, number: Int) {
  require has_same_places(a, b)
  claim times_listed(a, order, number) == times_listed(b, order, number)

  if a.size > 0 {
    places_keep_count(a[..a.size - 1], b[..b.size - 1], order, number)
  }
}

proof fn sorting_keeps_modes(a: [Mode], b: [Mode]) {
  require is_permutation(a, b)
  claim has_same_modes(a, b)
}
