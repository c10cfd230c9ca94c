// This is 2.40625, and the first zero of J0 is 2.40482….
const start = Estimate { scaled: Integer.from_int(77).shl(59), point: 1 }

test "no zero is returned if a run starts too low, or has too few words" {
  rough = approach(0, start, 100)
  sound = Plans.new(rough.ratio(), :ratio, 60, 32)
  expect compare_runs(0, rough, 60, sound) is not none

  spoiled = each(Plan { ..sound.coarse, start_order: 15 }, Plan { ..sound.coarse, precision: 3 })
  expect compare_runs(0, rough, 60, Plans.of(spoiled, sound.fine)) is none
}

test "no zero is returned from an estimate that hasn't converged" {
  expect compare_runs(0, start, 20, Plans.new(start.ratio(), :ratio, 20, 32)) is none
}
