// The plain version: the power series that defines J, summed in big integers. It's slow, and shares
// no code with the package.
import big { Integer }

// The sum carries this many extra digits, besides those that its terms cancel.
const spare_digits = 200

// Returns J_order(numerator / denominator) in units of 10^-digits.
pub fn value(order: Size, numerator: Integer, denominator: Integer, digits: Size) -> Integer {
  // The terms reach about e^x.
  extra = spare_digits + (divide(numerator.abs(), denominator).to_int() else panic("x is small"))
  var term = Integer.from_int(10).pow(digits + extra)
  for k in 1..=order {
    term = divide(term.mul(numerator), denominator.mul_int(2 * k))
  }

  var sum = Integer.from_int(0), k = 0
  while not term.is_zero() {
    sum = sum.add(term)
    k += 1
    term = divide(term.mul(numerator.pow(2)), denominator.pow(2).mul_int(-4 * k * (order + k)))
  }

  sum.div_rounded(Integer.from_int(10).pow(extra), :half_even) else panic("10^extra isn't zero")
}

fn divide(a: Integer, b: Integer) -> Integer { a.div_rounded(b, :down) else panic("b is zero") }
