// Exact positions and lengths on the map. Floats can't say whether a cell's center is on a sheet's
// edge, since they hold neither 0.1 nor most other decimals.
import big { Integer }

// Each is a count of units, with this many decimal places. That's more than any float prints with,
// so half of a written number is exact too.
const places = 401

// Returns the decimal that a finite float prints as. That's the one it was read from, if that had
// up to 15 digits.
pub fn of(number: F64) -> Integer {
  (digits, exponent) = number.decimal_digits() else panic("a position or a length is finite")
  power_of_ten(places + exponent).mul_int(digits)
}

pub fn half(length: Integer) -> Integer { length.shr(1) }

pub fn to_float(length: Integer) -> F64 {
  length.divide_to_float(power_of_ten(places)) else panic("a position or a length fits in a float")
}

fn power_of_ten(exponent: Size) -> Integer { Integer.from_int(10).pow(exponent) }

expect of(0.1).mul_int(3) == of(0.3)
expect half(of(-0.7)) == of(-0.35)
expect to_float(of(5e-324)) == 5e-324

test "any finite float comes back unchanged" (number: F64) {
  if number.is_finite() { expect to_float(of(number)) == number }
}
