import bessel { Argument, Fixed, Mode, NotSettled, TooWide, Wall }
import big { Integer }
import ./helpers { mode_of, zero_of }

fn band(wall: Wall, lower: Str, upper: Str, digits: Size, attempts: Size = 8) -> List<Mode> {
  bessel.modes(wall, Argument.parse(upper), digits, Argument.parse(lower), attempts)
}

fn listing(modes: [Mode]) -> Text {
  modes.map(mode => "({mode.order}, {mode.number}) {mode.zero}").join(", ")
}

test "a rigid wall's first modes come in the same order when they print alike" {
  six = Argument.from_int(6)
  expect listing(bessel.modes(:rigid, six, 4))
    == "(1, 1) 1.8412, (2, 1) 3.0542, (0, 1) 3.8317, (3, 1) 4.2012, (4, 1) 5.3176, (1, 2) 5.3314"
  expect listing(bessel.modes(:rigid, six, 1))
    == "(1, 1) 1.8, (2, 1) 3.1, (0, 1) 3.8, (3, 1) 4.2, (4, 1) 5.3, (1, 2) 5.3"
}

test "a mode is numbered among all its order's zeros, and not just those in the band" {
  expect listing(band(:soft, "5", "9", 6))
    == "(2, 1) 5.135622, (0, 2) 5.520078, (3, 1) 6.380162, (1, 2) 7.015587, "
      + "(4, 1) 7.588342, (2, 2) 8.417244, (0, 3) 8.653728, (5, 1) 8.771484"
}

const just_below = "2.404825557695772768621631879326454643124244909145"
const just_above = "2.404825557695772768621631879326454643124244909146"

test "the true zero decides its side of a bound" {
  expect band(:soft, "0", just_below, 2).is_empty()
  expect listing(band(:soft, "0", just_above, 2)) == "(0, 1) 2.40"
  expect band(:soft, just_above, "3", 2).is_empty()
  expect listing(band(:soft, just_below, just_above, 2)) == "(0, 1) 2.40"
}

test "the call fails if the attempts run out before a zero's side of either bound is settled" {
  (lower, upper) = each(("0", just_below), ("0", just_above), (just_below, "9"), (just_above, "9"))
  expect band(:soft, lower, upper, 2, attempts: 3) fails NotSettled { attempts: 3 }
  expect band(:soft, lower, upper, 2, attempts: 4) succeeds
}

test "each wall has thousands of modes up to 200" {
  (wall, count, last) = each(
    (Wall.rigid, 5_078, "(37, 47) 199.9835160499"),
    (Wall.soft, 4_984, "(57, 38) 199.9503315334"),
  )

  modes = bessel.modes(wall, Argument.from_int(200), 10)
  expect modes.size == count
  expect listing(modes.last_items(1)) == last
}

test "a narrow band high up has just its own modes" {
  expect listing(band(:rigid, "2000", "2000.008", 12)) == "(1486, 80) 2000.006451328514"
  expect listing(band(:soft, "2000", "2000.008", 12))
    == "(815, 283) 2000.007079872925, (143, 567) 2000.007161406415"
}

test "a band that's far too wide is refused, and the caller can go on to ask for another" {
  expect band(:rigid, "0", "20000", 3) fails TooWide {}
  expect band(:soft, "0", "1000000", 3) fails TooWide {}

  modes = band(:rigid, "0", "200", 10)
  expect modes.size == 5_078
  expect listing(modes.last_items(1)) == "(37, 47) 199.9835160499"
}

expect "{TooWide {}}" == "the band holds more than 1,000,000 modes, which is the limit"

// These hold 1,000,159 and 1,000,150 modes, and then 1,000,001 each.
test "a band that's only just too wide is refused" {
  (wall, upper) = each(
    (Wall.rigid, "2827"),
    (Wall.soft, "2829"),
    (Wall.rigid, "2826.775"),
    (Wall.soft, "2828.782"),
  )

  expect band(wall, "0", upper, 3) fails TooWide {}
}

test "a band that's too wide is refused at once, however many digits are asked for" {
  expect band(:soft, "-5", "20000", 100_000, attempts: 1) fails TooWide {}
}

test "a band that's too wide doesn't settle if the attempts run out before it's counted" {
  upper = "{bessel.zeros(3_000, 1, 20)[0]}"
  expect upper == "3026.83628170504223268137"
  expect band(:soft, "0", upper, 3, attempts: 1) fails NotSettled { attempts: 1 }
  expect band(:soft, "0", upper, 3, attempts: 2) fails NotSettled { attempts: 2 }
  expect band(:soft, "0", upper, 3, attempts: 3) fails TooWide {}
}

test "only the modes in a band count toward its limit, and not those below it" {
  expect band(:soft, "2999", "3000", 6).size == 745
  expect band(:soft, "1000000", "1000010", 3) fails TooWide {}

  modes = band(:rigid, "1000000", "1000000.00004", 12)
  expect modes.size == 8
  expect listing(modes.first_items(1)) == "(795358, 28077) 1000000.000011903129"
}

test "a band that's backward, has no width or is below every mode is empty" {
  (lower, upper) = each(
    ("0", "0"),
    ("0", "-10"),
    ("0", "1.8"),
    ("9", "5"),
    ("5", "5"),
    ("-20", "-10"),
    ("0", "1e-9999"),
    ("1e-9999", "1"),
    (just_below, just_below),
    ("1099511627776", "1099511627776"),
  )

  expect band(each(Wall.all), lower, upper, 5, attempts: 1).is_empty()
}

test "a lower bound that's negative or tiny acts as 0" {
  lower = each("-10", "-1099511627776", "1e-9999", "0.999")
  expect listing(band(:rigid, lower, "2", 3, attempts: 1)) == "(1, 1) 1.841"
}

// These are 60164.619104318936… and 60164.619104318941…, which are the same to 11 places.
test "a close pair takes another attempt to be placed, and the caller is told if they run out" {
  (lower, upper) = ("60164.6191", "60164.61911")
  expect band(:soft, lower, upper, 3, attempts: 1) fails NotSettled { attempts: 1 }
  expect listing(band(:soft, lower, upper, 3, attempts: 2))
    == "(28442, 7113) 60164.619, (2767, 17788) 60164.619"
}

// The plain version: ask for each order's zeros one by one, and sort them by hand.
fn by_hand(wall: Wall, lower: F64, upper: F64, digits: Size) -> List<Mode> {
  var found = List<(F64, Mode)>()
  for order in 0..upper.to_int_clamped(0, 1_000) + 5 {
    for number in 1..1_000 {
      zero = zero_of(wall, order, number, 30).to_float()
      if zero > upper { break }
      if zero < lower { continue }

      found.push((zero, mode_of(wall, order, number, digits)))
    }
  }

  found.sorted_by(pair => pair.0).map(pair => pair.1)
}

type Hundredths = Int where -500 <= it <= 4_000
type Places = Int where 0 <= it <= 25

test "a band is what asking by order and number gives" (
  wall: Wall,
  lower: Hundredths,
  upper: Hundredths,
  digits: Places,
) {
  expect band(wall, "{lower}e-2", "{upper}e-2", digits)
    == by_hand(wall, F64(lower) / 100.0, F64(upper) / 100.0, digits)
}

test "so is a large band, where dozens of modes print alike" {
  (wall, digits) = (each(Wall.all), each(0, 3, 4))
  expect band(wall, "-1", "150", digits) == by_hand(wall, 0.0, 150.0, digits)
}

type WholePart = Int where 1 <= it <= 5_000

// Modes near x are about 4 / x apart.
test "two bands that meet give the list of the whole" (wall: Wall, whole: WholePart, offset: u8) {
  middle = F64(whole) + F64(offset) / 256.0
  (lower, upper) = (middle - 20.0 / middle, middle + 20.0 / middle)
  expect band(wall, "{lower}", "{middle}", 2) + band(wall, "{middle}", "{upper}", 2)
    == band(wall, "{lower}", "{upper}", 2)
}

test "a bound that's a hair from a zero has it on just one side" (
  wall: Wall,
  order: u8,
  skipped: u8,
  places: u8,
) {
  (number, digits) = (Int(skipped) + 1, Int(places) + 12)
  zero = zero_of(wall, order, number, digits)
  lower = "{Fixed { ..zero, units: zero.units.sub_int(1) }}"
  upper = "{Fixed { ..zero, units: zero.units.add_int(1) }}"
  expected = mode_of(wall, order, number, 1)
  expect band(wall, lower, upper, 1) == [expected]

  finer = zero_of(wall, order, number, digits + 30)
  is_rounded_up = zero.units.mul(Integer.from_int(10).pow(30)).compare(finer.units) > 0
  expect band(wall, lower, "{zero}", 1).has(expected) == is_rounded_up
  expect band(wall, "{zero}", upper, 1).has(expected) != is_rounded_up
}
