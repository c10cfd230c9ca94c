// The plain version: the power series that defines J, summed in big integers. It's slow, and shares
// no code with the package.
import big { Integer }

// Returns J_order(numerator / denominator) in units of 10^-digits.
pub fn value(order: Size, numerator: Integer, denominator: Integer, digits: Size) -> Integer {
  extra = spare_for(numerator, denominator)
  var sum = Integer.from_int(0)
  for term in terms(order, numerator, denominator, digits + extra) { sum = sum.add(term) }
  drop_digits(sum, extra)
}

// Returns J_order'(numerator / denominator) in units of 10^-digits, by differentiating each term.
// The argument can't be zero.
pub fn slope(order: Size, numerator: Integer, denominator: Integer, digits: Size) -> Integer {
  // Dividing by a small x magnifies the terms' errors.
  extra = spare_for(numerator, denominator) + denominator.magnitude.bit_length()
  var sum = Integer.from_int(0)
  for k, term in terms(order, numerator, denominator, digits + extra) {
    sum = sum.add(term.mul_int(order + 2 * k))
  }

  drop_digits(divide(sum.mul(denominator), numerator), extra)
}

// Term k is (-1)^k (x/2)^(order + 2k) / (k! (order + k)!).
fn terms(order: Size, numerator: Integer, denominator: Integer, digits: Size) -> List<Integer> {
  var term = Integer.from_int(10).pow(digits)
  for k in 1..=order {
    term = divide(term.mul(numerator), denominator.mul_int(2 * k))
  }

  var found = List<Integer>()
  while not term.is_zero() {
    found.push(term)
    k = found.size
    term = divide(term.mul(numerator.pow(2)), denominator.pow(2).mul_int(-4 * k * (order + k)))
  }

  found
}

// Returns how many extra digits to carry. The terms reach about e^x before they cancel.
fn spare_for(numerator: Integer, denominator: Integer) -> Size {
  200 + (divide(numerator.abs(), denominator).to_int() else panic("x is small"))
}

fn drop_digits(number: Integer, count: Size) -> Integer {
  number.div_rounded(Integer.from_int(10).pow(count), :half_even) else panic("10^count isn't zero")
}

fn divide(a: Integer, b: Integer) -> Integer { a.div_rounded(b, :down) else panic("b is zero") }
