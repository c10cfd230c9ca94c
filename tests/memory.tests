// However high the recurrence starts, a call keeps only a few working values beyond its output.
import bessel { Argument, Fixed, Mode, TooWide, Wall }
import sim
import tasks { Limits, StopReport }

type Call = values | slopes | zeros | slope_zeros | shape

// Returns three numbers, from a recurrence that starts above the order `whole`.
fn Call.make(self, whole: Size, digits: Size, fraction: Str = "") -> List<Fixed> {
  x = Argument.parse("{whole}.{fraction}")
  match self {
    :values => bessel.values(x, 3, digits)
    :slopes => bessel.slopes(x, 3, digits, first: whole / 2)
    :zeros => bessel.zeros(0, 3, digits, first: whole / 3)
    :slope_zeros => bessel.slope_zeros(0, 3, digits, first: whole / 3)
    :shape => {
      mode = Mode { order: 0, number: whole / 3, zero: Call.zeros.make(whole, 0)[0], wall: :soft }
      positions = ["0.5", "0.9{fraction}", "1"].map(text => Argument.parse(text))
      bessel.shape(mode, :soft, positions, digits)
    }
  }
}

// The runtime only enforces a limit to within some tens of KB, so each call below takes enough
// steps that keeping a little from each would use ten times this.
const little_room = Limits { memory: 64 << 10 }

test "a call of 100,000 steps needs little room" {
  call = each(Call.all)
  expect tasks.isolated(little_room, () => call.make(100_000, 15).size) == 3
}

// This is the one kind of step that allocates. Each of its numbers takes 1 KB.
test "a call needs little room when its products are long enough to go to the library" {
  call = each(Call.all)
  expect tasks.isolated(little_room, () => call.make(30, 2_500, "7".repeat(30)).size) == 3
}

test "that room is too little for a call that does keep a number for each order" {
  sim.allow_panics(1)
  x = Argument.from_int(5_000)
  expect tasks.isolated(little_room, () => bessel.values(x, 5_000, 15).size) fails StopReport {
    reason: :memory,
    ..,
  }
}

test "at everyday precisions, a hundred times the steps ask the heap for little more" {
  (call, digits) = (each(Call.all), each(15, 150))
  short = sim.bytes_allocated(() => { _ = call.make(100, digits) })
  long = sim.bytes_allocated(() => { _ = call.make(10_000, digits) })
  expect long <= short * 5 / 4
}

// Returns the few modes just above a whole number.
fn narrow_band(wall: Wall, whole: Size) -> List<Mode> {
  upper = Argument.from_float(F64(whole) + 20.0 / F64(whole))
  bessel.modes(wall, upper, 3, lower: Argument.from_int(whole))
}

test "a narrow band above 100,000 orders needs little room" {
  wall = each(Wall.all)
  expect tasks.isolated(little_room, () => narrow_band(wall, 100_000).size) > 0
}

// Finding any zero asks the heap for something, so this also shows that none below is found.
test "a narrow band that's a hundred times as high asks the heap for little more for each mode" {
  wall = each(Wall.all)
  low = sim.bytes_allocated(() => { _ = narrow_band(wall, 100) }) / narrow_band(wall, 100).size
  high =
    sim.bytes_allocated(() => { _ = narrow_band(wall, 10_000) }) / narrow_band(wall, 10_000).size
  expect high <= 2 * low
}

// A height asks the heap for about as much as its zero does. So a hundred of them ask for about 50
// times what one does, and would ask for 100 times if each found the zero again.
test "a shape's positions share one search for its zero" {
  mode = bessel.modes(:soft, Argument.from_int(3), 5)[0]
  half = Argument.parse("0.5")
  many = List.filled(100, half)
  for_one = sim.bytes_allocated(() => { _ = bessel.shape(mode, :soft, [half], 15) })
  for_many = sim.bytes_allocated(() => { _ = bessel.shape(mode, :soft, many, 15) })
  expect for_many <= 75 * for_one
}

test "a band that's far too wide is refused, in the room that a list of a million modes takes" {
  (wall, upper) = (each(Wall.all), Argument.from_int(each(20_000, 1_000_000, 1 << 40)))
  mode = narrow_band(wall, 100)[0]
  room = Limits { memory: sim.bytes_allocated(() => { _ = List.filled(1_000_000, mode) }) }
  expect tasks.isolated(room, () => bessel.modes(wall, upper, 3).size) fails TooWide {}
}
