import bessel { Argument, Fixed, InvalidPosition, Mode, Wall }
import big { Integer }

fn printed(numbers: [Fixed]) -> Text { numbers.map(number => "{number}").join(" ") }

fn positions(text: Str) -> List<Argument> { text.words().map(word => Argument.parse(word)) }

fn ratio(top: Int, bottom: Int) -> Argument {
  Argument.from_ratio(Integer.from_int(top), Integer.from_int(bottom))
}

fn listed(wall: Wall, order: Size, number: Size, upper: Size = 200, digits: Size = 20) -> Mode {
  modes = bessel.modes(wall, Argument.from_int(upper), digits)
  modes.first_where(mode => mode.order == order and mode.number == number)
    else panic("the band has that mode")
}

test "a rigid wall's modes are level at the wall, and aren't scaled" {
  expect printed(bessel.shape(listed(:rigid, 1, 1), :rigid, positions("0 0.25 0.5 0.75 1"), 6))
    == "0.000000 0.224106 0.413226 0.538441 0.581865"
  expect printed(bessel.shape(listed(:rigid, 0, 1), :rigid, positions("0 0.5 1"), 10))
    == "1.0000000000 0.2726087779 -0.4027593957"
}

test "a soft wall's mode is zero at the wall" {
  expect printed(bessel.shape(listed(:soft, 0, 2), :soft, positions("0 0.2 0.5 0.9 1"), 8))
    == "1.00000000 0.71772871 -0.16840167 -0.18799732 0.00000000"
}

test "positions may come in any order, and may repeat" {
  across = [ratio(9, 10), ratio(1, 3), ratio(0, 1), ratio(1, 3)]
  expect printed(bessel.shape(listed(:soft, 2, 1), :soft, across, 12))
    == "0.177144891356 0.284660966871 0.000000000000 0.284660966871"
}

test "a high order is nearly flat around the center" {
  expect printed(bessel.shape(listed(:rigid, 37, 47), :rigid, positions("0.1 0.2 0.5 1"), 10))
    == "0.0000000473 0.1985545195 -0.0522072773 0.0569144106"
}

test "no positions give no heights" {
  expect bessel.shape(listed(:soft, 0, 1), :soft, [], 10).is_empty()
}

test "a position outside the pipe refuses the whole call" {
  expect bessel.shape(
    listed(:soft, 0, 1),
    :soft,
    positions("0.5 -0.001"),
    10,
  ) fails InvalidPosition { index: 1 }

  beyond = positions("0.5 1.000000000000000000000000000001")
  expect bessel.shape(listed(:rigid, 1, 1), :rigid, beyond, 10) fails InvalidPosition { index: 1 }
}

expect "{InvalidPosition { index: 1 }}" == "the position at index 1 isn't from 0 to 1"
