fn found(labels: [(Order, ZeroNumber)], wall: Wall, digits: Digits) -> List<Mode> {
  var pending = Pending.new(wall)
  for (order, number) in labels { pending.add(order, number - 1, number) }
  var modes = take pending.modes
  find_zeros(edit modes, digits, 8)
  modes
}

type Low = Int where 0 <= it <= 7

// With no decimal places, many of these print alike. To 30 places, none do.
test "modes are sorted by their true zeros, however many print alike" (drawn: List<(Low, Low)>) {
  wall = each(Wall.all)
  var labels = List<(Order, ZeroNumber)>()
  for (order, skipped) in drawn { labels.push_unique((order, skipped + 1)) }

  var modes = found(labels, wall, 0)
  sort(edit modes, 8)
  expected = found(labels, wall, 30).sorted_by(mode => mode.zero.to_float())
  expect modes == found(expected.map(mode => (mode.order, mode.number)), wall, 0)
}

test "zeros that can't be told apart aren't given a place" {
  var modes = found([(3, 2), (3, 2)], :soft, 5)
  expect sort(edit modes, 3) fails NotSettled { attempts: 3 }
}
