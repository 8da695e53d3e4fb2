// Rounds a number by its digits as written. A float would move some of them across a half.
import decimal

// The largest magnitude that an Int can have, which is that of the lowest one.
const max_magnitude: i128 = 1 << 63

// Rounds to a whole number, with a half going up. The point comes after `point` of the digits, and
// may be beyond either end of them. Returns none once the number is too large for any Int.
fn round_digits(digits: [u8], point: Int) -> i128? {
  if point < 0 { return 0 }

  var whole: i128 = 0
  for digit in digits.first_items(point) {
    whole = whole * 10 + (digit - '0')
    if whole > max_magnitude { return none }
  }

  if point < digits.size {
    return if digits[point] >= '5' { whole + 1 } else { whole }
  }

  // An exponent can be huge, and only 0 would get to the end of it.
  if whole == 0 { return 0 }
  for _ in digits.size..point {
    whole *= 10
    if whole > max_magnitude { return none }
  }

  whole
}

// The nearest whole number of thousandths, or none if that doesn't fit in an Int. An exact half
// goes away from zero.
pub fn to_thousandths(number: decimal.Written) -> Int? {
  magnitude = try round_digits(number.digits(), number.whole.size + number.exponent + 3)
  Int.of(if number.is_negative { -magnitude } else { magnitude })
}
