// The numbers that the package returns.
import big { Integer }

// Starting orders and first guesses at zeros are worked out in floats, which need some bits to
// spare after the point. A recurrence of this many steps already takes hours.
pub const limit = 1 << 40

// A count of decimal places.
pub type Digits = Int where 0 <= it <= limit

pub type Order = Int where 0 <= it <= limit
pub type Count = Int where 0 <= it <= limit
pub type ZeroNumber = Int where 1 <= it <= limit

// The number `units / 10^digits`.
pub data Fixed { units: Integer, digits: Digits }

// Prints every decimal place, as in "-0.2500".
pub Fixed is Shown {
  fn text(self) -> Text {
    sign = if @units.negative { "-" } else { "" }
    figures = @units.magnitude.decimal().pad_start(@digits + 1, '0')
    if @digits == 0 { return "{sign}{figures}" }

    point = figures.size - @digits
    "{sign}{figures[..point]}.{figures[point..]}"
  }
}

// Returns the nearest float, which is infinite if the number is beyond them all.
pub fn Fixed.to_float(self) -> F64 {
  @units.divide_to_float(power_of_ten(@digits)) else F64.infinity() * F64(@units.sign())
}

pub fn power_of_ten(exponent: Size) -> Integer {
  claim result.value() == big.power(10, exponent)

  Integer.from_int(10).pow(exponent)
}

// Says whether there are `count` numbers, each with this many decimal places.
pub spec fn has_size_and_digits(numbers: [Fixed], count: Int, digits: Int) -> Bool {
  numbers.size == count and every number in numbers { number.digits == digits }
}
