// Finding their zeros would take minutes, so that's left to slow/million.stet.
test "a band of exactly a million modes isn't too wide" {
  (wall, upper) = each((Wall.rigid, "2826.7743"), (Wall.soft, "2828.779"))
  expect count_modes(wall, Argument.zero(), Argument.parse(upper), 32)?.size() == 1_000_000
}
