// Works out a run of consecutive orders at one argument.
import big { Integer }
import ./argument { Argument }
import ./fixed { Digits, Fixed, has_shape, power_of_ten }
import ./plan { Plan, Plans }
import ./run { Quantity, Run }
import ./settling { Attempts, NotSettled }
import ./sweep { Ratio }

// The orders from `first` to `first + count - 1`, and how many decimal places each should have.
pub data Request { quantity: Quantity, first: Size, count: Size, digits: Digits }

pub fn evaluate(x: Argument, request: Request, attempts: Attempts) -> List<Fixed> fails NotSettled {
  claim if succeeds { has_shape(result, request.count, request.digits) }
  claim if x.numerator.value() == 0 {
    succeeds and every i in 0..request.count {
      result[i].units == units_at_zero(request.quantity, request.first + i, request.digits)
    }
  }

  // Away from zero, the numbers are those that two runs agreed on, but for the signs at a negative
  // x.
  claim if succeeds and request.count > 0 and x.numerator.value() != 0 {
    last compare_runs returned some(agreed)
      and (x.numerator.negative or result == agreed)
      and every i in 0..request.count { result[i].units.magnitude == agreed[i].units.magnitude }
  }

  if request.count == 0 { return [] }

  // The recurrence divides by x.
  if x.numerator.is_zero() { return at_zero(request) }

  distance = Ratio { numerator: x.numerator.magnitude, denominator: x.denominator }
  var numbers = settling.settle(attempts, guard_bits => {
    compare_runs(distance, request, Plans.new(distance, :values, request.digits, guard_bits))
  })

  if x.numerator.negative { reflect(edit numbers, request) }
  numbers
}

fn at_zero(request: Request) -> List<Fixed> {
  List.filled_by(request.count, i => {
    Fixed {
      units: units_at_zero(request.quantity, request.first + i, request.digits),
      digits: request.digits,
    }
  })
}

fn units_at_zero(quantity: Quantity, order: Size, digits: Digits) -> Integer {
  match (quantity, order) {
    (:value, 0) => power_of_ten(digits)
    // This is a half. With no decimal places it rounds to 0, as the slopes on both sides of it do.
    (:slope, 1) => power_of_ten(digits).shr(1)
    else => Integer.from_int(0)
  }
}

// Turns the numbers at x into those at -x, where odd values and even slopes change sign.
fn reflect(edit numbers: [Fixed], request: Request) {
  flipped_parity = match request.quantity {
    :value => 1
    :slope => 0
  }

  for i, edit number in numbers {
    if (request.first + i) % 2 == flipped_parity { number.units = number.units.neg() }
  }
}

// Returns the numbers if both runs give the same ones. The runs go side by side, so that neither
// has to store its own.
fn compare_runs(x: Ratio, request: Request, plans: Plans) -> List<Fixed>? {
  claim if result is some(numbers) { has_shape(numbers, request.count, request.digits) }

  claim if result is some(numbers) {
    every i in 0..request.count { both_read(plans, request.first + i, numbers[i].units) }
  }

  highest_order = request.first + request.count - 1
  var coarse = Run.new(x, request.quantity, highest_order, request.digits, plans.coarse)
  var fine = Run.new(x, request.quantity, highest_order, request.digits, plans.fine)
  var numbers = List<Fixed>()
  for order in reverse request.first..highest_order + 1 {
    invariant coarse.can_read(order - 1) and fine.can_read(order - 1)
    invariant coarse.plan == plans.coarse and fine.plan == plans.fine
    invariant numbers.size == highest_order + 1 - order
    invariant every i, number in numbers { both_read(plans, highest_order - i, number.units) }

    units = try settling.agreed(coarse.read(order), fine.read(order))
    numbers.push(Fixed { units, digits: request.digits })
  }

  numbers.reverse()
  numbers
}

// Says whether a run to each of the two plans has read these units at this order.
spec fn both_read(plans: Plans, order: Int, units: Integer) -> Bool {
  was_read(plans.coarse, order, units) and was_read(plans.fine, order, units)
}

spec fn was_read(plan: Plan, order: Int, units: Integer) -> Bool {
  any Run.read(run, at) returned found { run.plan == plan and at == order and found == units }
}
