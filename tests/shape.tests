import bessel { Argument, Fixed, InvalidPosition, Mode, NotSettled, Wall, WrongWall }
import big { Integer }
import ./helpers { blank_mode, fraction, mode_of, printed, zero_of }
import ./series

fn positions(text: Str) -> List<Argument> { text.words().map(word => Argument.parse(word)) }

fn listed(wall: Wall, order: Size, number: Size, upper: Size = 200, digits: Size = 20) -> Mode {
  modes = bessel.modes(wall, Argument.from_int(upper), digits)
  modes.first_where(mode => mode.order == order and mode.number == number)
    else panic("the band has that mode")
}

test "a rigid wall's modes are level at the wall, and aren't scaled" {
  expect printed(bessel.shape(listed(:rigid, 1, 1), :rigid, positions("0 0.25 0.5 0.75 1"), 6))
    == "0.000000 0.224106 0.413226 0.538441 0.581865"
  expect printed(bessel.shape(listed(:rigid, 0, 1), :rigid, positions("0 0.5 1"), 10))
    == "1.0000000000 0.2726087779 -0.4027593957"
}

test "a soft wall's mode is zero at the wall" {
  expect printed(bessel.shape(listed(:soft, 0, 2), :soft, positions("0 0.2 0.5 0.9 1"), 8))
    == "1.00000000 0.71772871 -0.16840167 -0.18799732 0.00000000"
}

test "positions may come in any order, and may repeat" {
  across = [fraction(9, 10), fraction(1, 3), fraction(0, 1), fraction(1, 3)]
  expect printed(bessel.shape(listed(:soft, 2, 1), :soft, across, 12))
    == "0.177144891356 0.284660966871 0.000000000000 0.284660966871"
}

test "a high order is nearly flat around the center" {
  expect printed(bessel.shape(listed(:rigid, 37, 47), :rigid, positions("0.1 0.2 0.5 1"), 10))
    == "0.0000000473 0.1985545195 -0.0522072773 0.0569144106"
}

test "a rigid wall's mode is refused with the soft wall" {
  (mode, across) = (listed(:rigid, 1, 1, 2, digits: 4), positions("0 0.5 1"))
  expect printed(bessel.shape(mode, :rigid, across, 6)) == "0.000000 0.413226 0.581865"
  expect bessel.shape(mode, :soft, across, 6) fails WrongWall { listed: :rigid }
}

test "a soft wall's mode is refused with the rigid wall" {
  (mode, across) = (listed(:soft, 0, 1, 3, digits: 4), positions("0 0.5 1"))
  expect printed(bessel.shape(mode, :soft, across, 6)) == "1.000000 0.669930 0.000000"
  expect bessel.shape(mode, :rigid, across, 6) fails WrongWall { listed: :soft }
}

expect "{WrongWall { listed: :rigid }}"
  == "the wall is wrong, as the mode was listed for a rigid one"

test "the wrong wall is refused whatever the positions are, and before a bad one" {
  (mode, across) = (listed(:soft, 0, 1, 3, digits: 4), positions(each("", "0", "0.5 1.5")))
  expect bessel.shape(mode, :rigid, across, 6) fails WrongWall { listed: :soft }
  expect bessel.shape(mode, :soft, positions("0.5 1.5"), 6) fails InvalidPosition { index: 1 }
}

test "the wrong wall is refused even if the listed zero could be either wall's" {
  (wall, other, order, number, height) =
    each((Wall.rigid, Wall.soft, 1, 2, "-0.346126"), (Wall.soft, Wall.rigid, 2, 1, "0.000000"))

  modes = bessel.modes(wall, Argument.parse("5.4"), 0, lower: Argument.from_int(5))
  mode = modes.first_where(found => found.order == order and found.number == number)
    else panic("the band has that mode")
  expect "{mode.zero}" == "5"
  expect bessel.shape(mode, other, positions("1"), 6) fails WrongWall { listed: wall }
  expect printed(bessel.shape(mode, wall, positions("1"), 6)) == height
}

test "two walls' modes that share a zero each keep their own wall and shape" {
  (wall, order, heights) = each(
    (Wall.soft, 1, "0.000000 0.580725 0.000000"),
    (Wall.rigid, 0, "1.000000 0.272609 -0.402759"),
  )

  modes = bessel.modes(wall, Argument.parse("3.9"), 6, lower: Argument.parse("3.8"))
  zero = Fixed { units: Integer.from_int(3_831_706), digits: 6 }
  expect modes == [Mode { order, number: 1, zero, wall }]
  expect printed(bessel.shape(modes[0], wall, positions("0 0.5 1"), 6)) == heights
}

test "no positions give no heights" {
  expect bessel.shape(listed(:soft, 0, 1), :soft, [], 10).is_empty()
}

test "a position outside the pipe refuses the whole call" {
  expect bessel.shape(
    listed(:soft, 0, 1),
    :soft,
    positions("0.5 -0.001"),
    10,
  ) fails InvalidPosition { index: 1 }

  beyond = positions("0.5 1.000000000000000000000000000001")
  expect bessel.shape(listed(:rigid, 1, 1), :rigid, beyond, 10) fails InvalidPosition { index: 1 }
}

expect "{InvalidPosition { index: 1 }}" == "the position at index 1 isn't from 0 to 1"

test "a bad position is refused even after one that wouldn't settle, and the first is named" {
  across = positions("{before_half} 1 {each("-1e-9999", "-1", "2", "1099511627776")} 0 -5")
  expect bessel.shape(listed(:soft, 0, 1, 3), :soft, across, 0, attempts: 1) fails InvalidPosition {
    index: 2,
  }
}

// A soft wall's (0, 1) falls through a half between these, which is a tie with no decimal places.
const before_half = "0.632538211680633051984523618075528018518438294575"
const after_half = "0.632538211680633051984523618075528018518438294576"

test "a height near a tie takes more attempts, and the whole call is told if they run out" {
  mode = listed(:soft, 0, 1, 3)
  across = positions("0 0.9 {before_half} 0.1 {after_half} 1")
  expect bessel.shape(mode, :soft, across, 0, attempts: 3) fails NotSettled { attempts: 3 }
  expect printed(bessel.shape(mode, :soft, across, 0, attempts: 4)) == "1 0 1 1 0 0"
  expect printed(bessel.shape(mode, :soft, across, 0)) == "1 0 1 1 0 0"
}

test "the wrong wall is refused even at a position that wouldn't settle" {
  (mode, across) = (listed(:soft, 0, 1, 3), positions(before_half))
  expect bessel.shape(mode, :soft, across, 0, attempts: 1) fails NotSettled { attempts: 1 }
  expect bessel.shape(mode, :rigid, across, 0, attempts: 1) fails WrongWall { listed: :soft }
}

test "the digits that a mode was listed to don't change its heights" {
  (wall, across) = (each(Wall.all), positions("0.3 0.99 1"))
  expect bessel.shape(listed(wall, 2, 3, 12, digits: each(0, 3, 20)), wall, across, 60)
    == bessel.shape(listed(wall, 2, 3, 12, digits: 100), wall, across, 60)
}

test "at a soft wall, every mode is zero to any digits, with no minus sign" (
  order: u8,
  skipped: u8,
  digits: u8,
) {
  mode = mode_of(:soft, order, Int(skipped) + 1)
  expect printed(bessel.shape(mode, :soft, positions("1"), digits, attempts: 1))
    == if digits == 0 { "0" } else { "0." + "0".repeat(digits) }
}

test "a negative height that rounds to zero has no minus sign" {
  (mode, across) = (listed(:soft, 0, 2, 6), positions("0.99999"))
  expect printed(bessel.shape(mode, :soft, across, 5)) == "-0.00002"
  expect printed(bessel.shape(mode, :soft, across, 4)) == "0.0000"
}

// Finding either of these zeros would take hours.
test "the center, an empty list and a refusal take no time, however high the mode is" {
  (order, center) = each((0, "1.000"), (1, "0.000"))
  wall = each(Wall.all)
  mode = blank_mode(wall, order, 1 << 38)
  expect printed(bessel.shape(mode, wall, positions("0 -0.0"), 3)) == "{center} {center}"
  expect bessel.shape(mode, wall, [], 3).is_empty()
  expect bessel.shape(mode, wall, positions("0.5 2"), 3) fails InvalidPosition { index: 1 }
}

// The plain version: the power series, at the position times a zero with digits to spare.
fn by_series(wall: Wall, order: Size, number: Size, position: Argument, digits: Size) -> Fixed {
  zero = zero_of(wall, order, number, digits + 60)
  top = zero.units.mul(position.numerator)
  bottom = Integer.from_int(10).pow(zero.digits).mul(position.denominator.to_integer())
  Fixed { units: series.value(order, top, bottom, digits), digits }
}

type Low = Int where 0 <= it <= 40
type Number = Int where 1 <= it <= 12
type Places = Int where 0 <= it <= 80

test "each height agrees with the power series" (
  wall: Wall,
  order: Low,
  number: Number,
  tops: [u8; 4],
  digits: Places,
) {
  across = tops.map(top => fraction(top, 255))
  expect bessel.shape(mode_of(wall, order, number), wall, across, digits)
    == across.map(position => by_series(wall, order, number, position, digits))
}

test "heights agree with the power series at awkward positions" {
  (wall, order, digits) = (each(Wall.all), each(0, 1, 9), each(0, 19, 250))
  across = positions("1e-9999 1e-240 1e-18 0.{"142857".repeat(60)} 0.{"9".repeat(200)} 1")
  expect bessel.shape(mode_of(wall, order, 2), wall, across, digits)
    == across.map(position => by_series(wall, order, 2, position, digits))
}
