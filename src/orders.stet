// Works out a run of consecutive orders at one argument.
import big { Integer }
import ./argument { Argument }
import ./fixed { Count, Digits, Fixed, Order, has_size_and_digits, power_of_ten }
import ./plan { Plans }
import ./rounding { Fraction }
import ./run { Answer, Quantity, Run, two_runs_gave }
import ./settling { Attempts, NotSettled }
import ./sweep { Ratio }

// The orders from `first` to `first + count - 1`, and how many decimal places each should have.
pub data Request { quantity: Quantity, first: Order, count: Count, digits: Digits }

// Says whether two runs, both at the size of x, have given these units at this order.
pub spec fn is_found_at(
  x: Argument,
  quantity: Quantity,
  digits: Int,
  order: Int,
  units: Int,
) -> Bool {
  size = Fraction { top: x.numerator.magnitude.value(), bottom: x.denominator.value() }
  any guard_bits: Size {
    two_runs_gave(Answer { quantity, order, digits, units }, size, size, guard_bits)
  }
}

// Returns a number's units, times (-1)^power if x is negative.
pub spec fn mirrored(number: Fixed, x: Argument, power: Int) -> Int {
  if x.numerator.value() < 0 and power % 2 == 1 {
    -number.units.value()
  } else {
    number.units.value()
  }
}

// Says whether this many pairs of runs were compared, and none agreed.
pub spec fn gave_up_after(attempts: Int) -> Bool {
  compare_runs.calls.size == attempts and every compare_runs returned numbers { numbers is none }
}

pub fn evaluate(x: Argument, request: Request, attempts: Attempts) -> List<Fixed> fails NotSettled {
  claim if succeeds { has_size_and_digits(result, request.count, request.digits) }
  claim if x.numerator.value() == 0 {
    succeeds and every i in 0..request.count {
      result[i].units == units_at_zero(request.quantity, request.first + i, request.digits)
    }
  }

  claim if succeeds and x.numerator.value() != 0 {
    every i in 0..request.count {
      order = request.first + i
      power = if request.quantity is :slope { order + 1 } else { order }
      is_found_at(x, request.quantity, request.digits, order, mirrored(result[i], x, power))
    }
  }

  claim if fails { gave_up_after(attempts) }

  if request.count == 0 { return [] }

  // The recurrence divides by x.
  if x.numerator.is_zero() { return at_zero(request) }

  var numbers = settling.settle(attempts, guard_bits => {
    compare_runs(x, request, Plans.new(distance(x), :values, request.digits, guard_bits))
  })

  if x.numerator.negative { reflect(edit numbers, request) }
  numbers
}

fn distance(x: Argument) -> Ratio {
  require not x.numerator.is_zero()

  Ratio { numerator: x.numerator.magnitude, denominator: x.denominator }
}

fn at_zero(request: Request) -> List<Fixed> {
  List.filled_by(request.count, i => {
    Fixed {
      units: units_at_zero(request.quantity, request.first + i, request.digits),
      digits: request.digits,
    }
  })
}

pub fn units_at_zero(quantity: Quantity, order: Size, digits: Digits) -> Integer {
  match (quantity, order) {
    (:value, 0) => power_of_ten(digits)
    // This is a half. With no decimal places it rounds to 0, as the slopes on both sides of it do.
    (:slope, 1) => power_of_ten(digits).shr(1)
    else => Integer.from_int(0)
  }
}

// Turns the numbers at x into those at -x, where odd values and even slopes change sign.
fn reflect(edit numbers: [Fixed], request: Request) {
  flipped_parity = match request.quantity {
    :value => 1
    :slope => 0
  }

  for i, edit number in numbers {
    if (request.first + i) % 2 == flipped_parity { number.units = number.units.neg() }
  }
}

// Returns the numbers if both runs give the same ones. The runs go side by side, so that neither
// has to store its own.
fn compare_runs(x: Argument, request: Request, plans: Plans) -> List<Fixed>? {
  require not x.numerator.is_zero(), request.count > 0
  claim if result is some(numbers) { has_size_and_digits(numbers, request.count, request.digits) }

  claim if result is some(numbers) {
    every i in 0..request.count {
      is_found_at(x, request.quantity, request.digits, request.first + i, numbers[i].units.value())
    }
  }

  claim if result is none { last settling.agreed returned none }

  highest_order = request.first + request.count - 1
  var coarse = Run.new(distance(x), request.quantity, highest_order, request.digits, plans.coarse)
  var fine = Run.new(distance(x), request.quantity, highest_order, request.digits, plans.fine)
  var numbers = List<Fixed>()
  for order in reverse request.first..highest_order + 1 {
    invariant numbers.size == highest_order + 1 - order
    invariant every i, number in numbers {
      is_found_at(x, request.quantity, request.digits, highest_order - i, number.units.value())
    }

    units = try settling.agreed(coarse.read(order), fine.read(order))
    numbers.push(Fixed { units, digits: request.digits })
  }

  numbers.reverse()
  numbers
}
