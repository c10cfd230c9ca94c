// Times the package, from everyday sizes up to large ones.
import bessel { Argument, InvalidPosition, NotSettled, TooWide, WrongWall }
import ../tests/helpers { mode_of }

const min_time = 300ms

fn time<T: Owned>(
  name: Str,
  work: fn() -> List<T> fails TooWide | WrongWall | InvalidPosition | NotSettled,
) {
  start = Clock.monotonic()
  var calls = 0, numbers = 0
  while calls == 0 or Clock.monotonic() - start < min_time {
    numbers += work().size
    calls += 1
  }

  each_call = (Clock.monotonic() - start) / calls
  Console.print("{name.pad_end(52)} {"{each_call}".pad_start(12)} for {numbers / calls}")
}

fn time_values(label: Str, x: Argument, count: Size, digits: Size) {
  time("values at {label}, {digits} digits", () => bessel.values(x, count, digits))
}

fn time_zeros(order: Size, count: Size, digits: Size) {
  time("zeros of order {order}, {digits} digits", () => bessel.zeros(order, count, digits))
}

fn time_modes(lower: Str, upper: Str, digits: Size) {
  (from, to) = (Argument.parse(lower), Argument.parse(upper))
  time(
    "modes from {lower} to {upper}, {digits} digits",
    () => bessel.modes(:rigid, to, digits, from),
  )
}

fn time_shape(order: Size, number: Size, count: Size, digits: Size) {
  mode = mode_of(:rigid, order, number)
  positions = List.filled_by(count, i => Argument.parse("{F64(i + 1) / F64(count)}"))
  time(
    "shape of ({order}, {number}), {digits} digits",
    () => bessel.shape(mode, :rigid, positions, digits),
  )
}

fn main() {
  short = Argument.parse("12.345")
  for digits in [15, 50, 100, 150, 200, 1_000, 10_000] { time_values("12.345", short, 50, digits) }

  for digits in [1_000, 10_000] {
    long = Argument.parse("12." + "345".repeat(digits / 3))
    time_values("an argument as long", long, 50, digits)
  }

  time_values("1000000", Argument.from_int(1_000_000), 1, 30)
  time_values("1000000", Argument.from_int(1_000_000), 1_000_000, 30)
  time_values("10000", Argument.from_int(10_000), 10_000, 1_000)
  time("slopes at 12.345, 15 digits", () => bessel.slopes(short, 50, 15))

  time_zeros(0, 20, 15)
  time_zeros(0, 1_000, 30)
  time_zeros(1_000_000, 10, 30)
  time_zeros(0, 1, 1_000)
  time_zeros(0, 1, 10_000)
  time("zeros of order 1's slope, 15 digits", () => bessel.slope_zeros(1, 20, 15))

  time_modes("0", "200", 10)
  time_modes("0", "200", 0)
  time_modes("0", "1000", 10)
  time_modes("2000", "2000.008", 12)
  time_modes("1000000", "1000000.00004", 12)

  time_shape(1, 1, 100, 10)
  time_shape(37, 47, 1_000, 10)
  time_shape(1, 1, 100, 1_000)
  time_shape(0, 300_000, 100, 10)
}
