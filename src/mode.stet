// The modes of a pipe, and how to gather them, find their zeros and put them in order.
import big { Integer }
import sorted
import ./fixed { Digits, Fixed, Order, ZeroNumber }
import ./plan
import ./roots { is_found_zero }
import ./run { Quantity }
import ./settling { Attempts, NotSettled }
import ./tally { Counted }

part proofs/mode

// The most modes that a band may hold.
pub const max_modes = 1_000_000

// A soft wall's modes are the zeros of the values, and a rigid wall's are the zeros of the slopes.
pub type Wall = soft | rigid

// Returns the quantity whose zeros are this wall's modes.
internal fn Wall.quantity(self) -> Quantity {
  match self {
    :soft => :value
    :rigid => :slope
  }
}

// Returns the quantity that has to be zero at a wall. The claims use this and not `Wall.quantity`,
// so that a slip there would break them.
pub spec fn vanishing_at(wall: Wall) -> Quantity {
  if wall is :rigid { :slope } else { :value }
}

// `number` counts from 1 among all of the order's positive zeros. The same order and number name
// another mode at the other wall.
pub data Mode { order: Order, number: ZeroNumber, zero: Fixed, wall: Wall }

// A shape was asked for with the other wall than the one that its mode was listed for.
pub data WrongWall { listed: Wall }

pub WrongWall is Shown {
  fn text(self) -> Text {
    "the wall is wrong, as the mode was listed for a {@listed.name} one"
  }
}

pub data TooWide {}

pub TooWide is Shown {
  fn text(self) -> Text {
    "the band holds more than {max_modes.with_commas()} modes, which is the limit"
  }
}

// A band's modes, by order and number. No zero is looked for until they've all been counted, since
// the band may yet be too wide, or need counting again.
//
// They wait in the very list that the caller will get, as a call may keep only a few values beyond
// its output. So each has a blank for its zero, which stays private: the only way to get the list
// is `find_and_sort`, which fills them in.
pub type Pending { pub readonly wall: Wall, modes: List<Mode> }
  claim @modes.size <= max_modes and has_wall(@modes, @wall)

pub spec fn Pending.listed(self) -> [Mode] { @modes }

pub fn Pending.new(wall: Wall) -> Pending { Pending { wall, modes: [] } }

pub fn Pending.size(self) -> Size { @modes.size }

// Adds an order's modes after number `skipped` and up to `last`, unless they'd go over the limit.
pub fn Pending.add(edit self, order: Order, skipped: Counted, last: Counted) fails TooWide {
  claim fails == ((old @modes).size + last - skipped > max_modes)
  claim @wall == old @wall and (succeeds or @modes == old @modes)
  claim if succeeds { has_added(@modes, old @modes, order, skipped, last) }

  if last - skipped > max_modes - @modes.size { fail TooWide {} }

  for below in skipped..last {
    number = ZeroNumber.of(below + 1) else panic("a zero's number is from 1 to the zero itself")
    blank = Fixed { units: Integer.from_int(0), digits: 0 }
    @modes.push(Mode { order, number, zero: blank, wall: @wall })
  }
}

// Says whether a list has gained an order's modes after `skipped` and up to `last`, once each, and
// has gained or lost no other.
spec fn has_added(now: [Mode], before: [Mode], order: Int, skipped: Int, last: Int) -> Bool {
  every other: Int {
    every number: Int {
      times_listed(now, other, number)
        == times_listed(before, other, number) + Int(other == order and skipped < number <= last)
    }
  }
}

// Returns how many times a list has the mode of this order and number.
pub spec fn times_listed(modes: [Mode], order: Int, number: Int) -> Int {
  modes.count(mode => mode.order == order and mode.number == number)
}

pub spec fn has_same_modes(a: [Mode], b: [Mode]) -> Bool {
  every order: Int {
    every number: Int {
      times_listed(a, order, number) == times_listed(b, order, number)
    }
  }
}

pub spec fn has_wall(modes: [Mode], wall: Wall) -> Bool {
  every mode in modes { mode.wall == wall }
}

// Says whether each place has the same mode in both lists, whatever its zero.
spec fn has_same_places(a: [Mode], b: [Mode]) -> Bool {
  a.size == b.size and every i in 0..a.size {
    a[i].order == b[i].order and a[i].number == b[i].number and a[i].wall == b[i].wall
  }
}

// Says whether each zero is what two runs gave, in the search for its wall, order and number.
pub spec fn has_found_zeros(modes: [Mode], digits: Int) -> Bool {
  every mode in modes {
    mode.zero.digits == digits
      and is_found_zero(vanishing_at(mode.wall), mode.order, mode.number, digits, mode.zero)
  }
}

// Says whether, to some count of digits, a's zero has been found to be less than b's.
spec fn was_found_lower(a: Mode, b: Mode) -> Bool {
  any roots.zero(of, order, number, _, _) returned low {
    of == vanishing_at(a.wall)
      and order == a.order
      and number == a.number
      and any roots.zero(next_of, next_order, next_number, _, _) returned high {
        next_of == vanishing_at(b.wall)
          and next_order == b.order
          and next_number == b.number
          and high.digits == low.digits
          and low.units.value() < high.units.value()
      }
  }
}

pub spec fn was_found_rising(modes: [Mode]) -> Bool {
  every i in 1..modes.size { was_found_lower(modes[i - 1], modes[i]) }
}

// Says whether a's zero is less than b's, as they stand or as they were found again.
spec fn is_known_lower(a: Mode, b: Mode) -> Bool {
  a.zero.units.value() < b.zero.units.value() or was_found_lower(a, b)
}

spec fn is_known_rising(modes: [Mode]) -> Bool {
  every i in 1..modes.size { is_known_lower(modes[i - 1], modes[i]) }
}

// Returns the modes with their zeros to `digits`, in the order of their true zeros. They're sorted
// with `sorting_digits`, which is faster the fewer of them then print alike.
pub fn Pending.find_and_sort(
  take self,
  digits: Digits,
  sorting_digits: Digits,
  attempts: Attempts,
) -> List<Mode> fails NotSettled {
  require digits <= sorting_digits
  claim if succeeds {
    has_same_modes(result, old @modes) and result.size == (old @modes).size
  }

  claim if succeeds { has_wall(result, old @wall) }
  claim if succeeds { has_found_zeros(result, digits) }
  claim if succeeds { was_found_rising(result) }

  var modes = take @modes
  find_zeros(edit modes, sorting_digits, attempts)
  spec unsorted = modes
  sort(edit modes, attempts)
  spec rising = modes
  proof {
    places_keep_modes(unsorted, old @modes)
    sorting_keeps_modes(rising, unsorted)
  }

  prove has_found_zeros(rising, sorting_digits)
  prove was_found_rising(rising)

  // Rounding a rounded zero again could give the wrong digit.
  if digits < sorting_digits { find_zeros(edit modes, digits, attempts) }
  proof places_keep_modes(modes, rising)
  modes
}

// Works out a mode's zero afresh, whatever digits it has now.
fn Mode.find_zero(self, digits: Digits, attempts: Attempts) -> Fixed fails NotSettled {
  roots.zero(@wall.quantity(), @order, @number, digits, attempts)
}

// Gives each mode its zero, to these digits.
fn find_zeros(edit modes: [Mode], digits: Digits, attempts: Attempts) fails NotSettled {
  claim if succeeds { has_found_zeros(modes, digits) }
  claim has_same_places(modes, old modes)

  for i in 0..modes.size {
    invariant has_same_places(modes, old modes) and has_found_zeros(modes[..i], digits)

    modes[i].zero = modes[i].find_zero(digits, attempts)
  }
}

// Sorts modes by their true zeros. Their rounded zeros do most of that, and the rest is slow if
// many of them print alike. It works in place, so that nothing is kept beyond the output.
fn sort(edit modes: [Mode], attempts: Attempts) fails NotSettled {
  claim is_permutation(modes, old modes)
  claim if succeeds { is_known_rising(modes) }

  sorted.sort_unstable(edit modes, (a, b) => a.zero.units.compare(b.zero.units) < 0)
  for next in 1..modes.size {
    invariant is_permutation(modes, old modes) and is_known_rising(modes[..min(next, modes.size)])

    var at = next
    while at > 0 and not true_zero_is_lower(modes[at - 1], modes[at], attempts) {
      invariant 0 <= at <= next and is_permutation(modes, old modes)
      invariant every i in 1..next + 1 { i == at or is_known_lower(modes[i - 1], modes[i]) }
      invariant at == 0 or at == next or is_known_lower(modes[at - 1], modes[at + 1])

      modes.swap(at - 1, at)
      at -= 1
    }
  }
}

// Says whether a's true zero is below b's. No two modes of a wall share one, so enough digits
// always tell them apart.
fn true_zero_is_lower(a: Mode, b: Mode, attempts: Attempts) -> Bool fails NotSettled {
  claim if succeeds {
    if result { is_known_lower(a, b) } else { is_known_lower(b, a) }
  }

  // It only gives up once it has found both zeros again at each attempt, or one doesn't settle.
  claim if fails { roots.zero failed _ or roots.zero.calls.size == 2 * attempts }

  if rounded_zero_is_lower(a.zero, b.zero) is some(answer) { return answer }

  settling.settle(attempts, guard_bits => {
    // Each attempt tells apart zeros about as close as that attempt at a bound would.
    digits = plan.digits_for(guard_bits)
    rounded_zero_is_lower(a.find_zero(digits, attempts), b.find_zero(digits, attempts))
  })
}

// Compares two zeros with the same digits, or returns none if they print alike. Rounding can make
// two numbers equal, but never reverses them.
fn rounded_zero_is_lower(a: Fixed, b: Fixed) -> Bool? {
  side = a.units.compare(b.units)
  if side == 0 { none } else { side < 0 }
}
