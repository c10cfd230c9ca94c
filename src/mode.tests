import big { Integer }

fn found(labels: [(Order, ZeroNumber)], quantity: Quantity, digits: Digits) -> List<Mode> {
  blank = Fixed { units: Integer.from_int(0), digits: 0 }
  wall = if quantity is :slope { Wall.rigid } else { Wall.soft }
  var modes = labels.map(((order, number)) => Mode { order, number, zero: blank, wall })
  find_zeros(edit modes, quantity, digits, 8)
  modes
}

type Low = Int where 0 <= it <= 7

// With no decimal places, many of these print alike. To 30 places, none do.
test "modes are sorted by their true zeros, however many print alike" (drawn: List<(Low, Low)>) {
  quantity = each(Quantity.all)
  var labels = List<(Order, ZeroNumber)>()
  for (order, skipped) in drawn { labels.push_unique((order, skipped + 1)) }

  var modes = found(labels, quantity, 0)
  sort(edit modes, quantity, 8)
  expected = found(labels, quantity, 30).sorted_by(mode => mode.zero.to_float())
  expect modes == found(expected.map(mode => (mode.order, mode.number)), quantity, 0)
}

test "zeros that can't be told apart aren't given a place" {
  var modes = found([(3, 2), (3, 2)], :value, 5)
  expect sort(edit modes, :value, 3) fails NotSettled { attempts: 3 }
}
