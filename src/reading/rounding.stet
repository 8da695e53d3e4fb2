// Rounds a number by its digits as written. A float would move some of them across a half.
import decimal

// The largest magnitude that an Int can have, which is that of the lowest one.
const max_magnitude: i128 = 1 << 63

spec fn power_of_ten(exponent: Int) -> Int {
  claim result >= 1

  if exponent <= 0 { 1 } else { 10 * power_of_ten(exponent - 1) }
}

pub spec data Fraction { numerator: Int, denominator: Int }

// The value of the digits, if the point comes after `point` of them.
spec fn value_with_point(digits: [u8], point: Int) -> Fraction {
  Fraction {
    numerator: value_of_digits(digits, 10) * power_of_ten(point - digits.size),
    denominator: power_of_ten(digits.size - point),
  }
}

// Whether `whole` is within a half of `exact`, and is the further from zero of two that are.
pub spec fn rounds_to(exact: Fraction, whole: Int) -> Bool {
  twice_the_error = 2 * (whole * exact.denominator - exact.numerator)
  if exact.numerator >= 0 {
    -exact.denominator < twice_the_error <= exact.denominator
  } else {
    -exact.denominator <= twice_the_error < exact.denominator
  }
}

spec fn are_digits(text: [u8]) -> Bool {
  every digit in text { '0' <= digit <= '9' }
}

// The digits after the first `count` are worth less than one in the last place that's kept.
proof fn rest_is_less_than_one(digits: [u8], count: Int) {
  require are_digits(digits), 0 <= count <= digits.size
  decreases digits.size

  spec kept = value_of_digits(digits[..count], 10)
  spec unit = power_of_ten(digits.size - count)
  claim kept * unit <= value_of_digits(digits, 10) < (kept + 1) * unit

  if count < digits.size { rest_is_less_than_one(digits[..digits.size - 1], count) }
}

proof fn power_grows(low: Int, high: Int) {
  require low <= high
  decreases high - low

  claim power_of_ten(low) <= power_of_ten(high)

  if low < high { power_grows(low, high - 1) }
}

// A number is no less than the first `count` digits before its point.
proof fn large_start_is_large(digits: [u8], count: Int, point: Int) {
  require are_digits(digits), 0 <= count <= digits.size, count <= point

  spec exact = value_with_point(digits, point)
  claim exact.numerator >= value_of_digits(digits[..count], 10) * exact.denominator

  rest_is_less_than_one(digits, count)
  power_grows(digits.size - point, digits.size - count)
}

// Rounds to a whole number, with a half going up. The point comes after `point` of the digits, and
// may be beyond either end of them. Returns none once the number is too large for any Int.
fn round_digits(digits: [u8], point: Int) -> i128? {
  proved require are_digits(digits)

  claim never panics
  claim terminates
  claim if result is some(whole) { rounds_to(value_with_point(digits, point), whole) }
  claim if result is none {
    spec exact = value_with_point(digits, point)
    exact.numerator >= (max_magnitude + 1) * exact.denominator
  }

  if point < 0 {
    proof rest_is_less_than_one(digits, 0)
    prove power_of_ten(digits.size - point) >= 10 * power_of_ten(digits.size) by {
      power_grows(digits.size, digits.size - point - 1)
    }

    return 0
  }

  var whole: i128 = 0
  for at, digit in digits.first_items(point) {
    invariant whole == value_of_digits(digits[..at], 10) and whole <= max_magnitude

    whole = whole * 10 + (digit - '0')
    if whole > max_magnitude {
      proof large_start_is_large(digits, at + 1, point)
      return none
    }
  }

  if point < digits.size {
    proof rest_is_less_than_one(digits, point + 1)
    return if digits[point] >= '5' { whole + 1 } else { whole }
  }

  // An exponent can be huge, and only 0 would get to the end of it.
  if whole == 0 { return 0 }
  for place in digits.size..point {
    invariant whole == value_of_digits(digits, 10) * power_of_ten(place - digits.size)

    whole *= 10
    if whole > max_magnitude {
      proof power_grows(place + 1 - digits.size, point - digits.size)
      return none
    }
  }

  whole
}

// Exactly how many thousandths the number is.
pub spec fn thousandths_in(number: decimal.Written) -> Fraction {
  digits = number.whole.bytes + number.fraction.bytes
  exact = value_with_point(digits, number.whole.size + number.exponent + 3)
  if number.is_negative { Fraction { ..exact, numerator: -exact.numerator } } else { exact }
}

// The nearest whole number of thousandths, or none if that doesn't fit in an Int. An exact half
// goes away from zero.
pub fn to_thousandths(number: decimal.Written) -> Int? {
  proved require are_digits(number.whole.bytes + number.fraction.bytes)

  claim if result is some(count) { rounds_to(thousandths_in(number), count) }
  claim every count in Int.min_value()..=Int.max_value() {
    if rounds_to(thousandths_in(number), count) { result == count }
  }

  magnitude = try round_digits(number.digits(), number.whole.size + number.exponent + 3)
  Int.of(if number.is_negative { -magnitude } else { magnitude })
}
