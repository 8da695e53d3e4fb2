fn rounded(text: Str) -> Int? {
  to_thousandths(decimal.split(text) else panic("the tests only round numbers"))
}

test "a number goes to the nearest thousandth" {
  expect rounded("10.000000000000002") == 10_000
  expect rounded("9.999999999999998") == 10_000
  expect rounded("137.48291015625") == 137_483
  expect rounded("6.123233995736766e-17") == 0
  expect rounded("-2.5001") == -2500
  expect rounded("-0.0004") == 0
  expect rounded("12E+2") == 1_200_000
}

test "an exact half goes away from zero" {
  expect rounded("1.0005") == 1001
  expect rounded("-1.0005") == -1001
  expect rounded("9.995e-1") == 1000
  expect rounded("5e-4") == 1
  expect rounded("5e-5") == 0
}

test "it goes by digits that a float would lose, and rounds only once" {
  expect rounded("1.0004999") == 1000
  expect rounded("1.000{"4" + "9".repeat(500)}") == 1000
  expect rounded("9007199254740.9925") == 9_007_199_254_740_993
}

test "zeros and exponents may be of any length" {
  zeros = "0".repeat(2000)
  expect rounded("0.{zeros}15e2001") == 1500
  expect rounded("15{zeros}e-2001") == 1500
  expect rounded("0e99999999999999999999999") == 0
  expect rounded("9e-99999999999999999999999") == 0
  expect rounded("1e99999999999999999999999") is none
}

test "a number is too large just when its thousandths don't fit once they're rounded" {
  expect rounded("9223372036854775.8074") == Int.max_value()
  expect rounded("9223372036854775.8075") is none
  expect rounded("-9223372036854775.8084") == Int.min_value()
  expect rounded("-9223372036854775.8085") is none
  expect rounded("1e30") is none
  expect rounded("9".repeat(50)) is none
}

type Shift = Int where -25 <= it <= 18

test "it agrees with exact division, wherever the point is written" (
  count: Int,
  places: decimal.Places,
  shift: Shift,
) {
  // This is count times 10^shift thousandths.
  text = "{decimal.text(count, places)}e{places + shift - 3}"
  expected = if shift >= 0 {
    count.checked_mul(10.pow(shift))
  } else if shift >= -18 {
    count.mul_div(1, 10.pow(-shift), :half_up)
  } else if shift == -19 {
    count / 5_000_000_000_000_000_000
  } else {
    0
  }

  expect rounded(text) == expected
}
