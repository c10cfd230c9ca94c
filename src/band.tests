// Finding their zeros would take minutes, so that's left to slow/million.stet.
test "a band of exactly a million modes isn't too wide" {
  (wall, quantity, upper) =
    each((Wall.rigid, Quantity.slope, "2826.7743"), (Wall.soft, Quantity.value, "2828.779"))

  expect members(wall, quantity, Argument.zero(), Argument.parse(upper), 32)?.size == 1_000_000
}
