import ./plan { Plan }

test "nothing is returned if a run starts too low, or has too few words" {
  request = Request { quantity: each(Quantity.all), first: 0, count: 5, digits: 60 }
  ten = Argument.from_int(10)
  sound = Plans.new(distance(ten), :values, 60, 32)
  expect compare_runs(ten, request, sound) is not none

  spoiled = each(Plan { ..sound.coarse, start_order: 40 }, Plan { ..sound.coarse, precision: 3 })
  expect compare_runs(ten, request, Plans.of(spoiled, sound.fine)) is none
}
