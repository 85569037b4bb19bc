// Exact positions and lengths on the map. Floats can't say whether a cell's center is on a sheet's
// edge, since they hold neither 0.1 nor most other decimals.
import big { Integer }
import decimal

// Each is a count of units, with this many decimal places. That's more than any float prints with,
// so half of a written number is exact too.
const places = 401

pub type Finite = F64 where it.is_finite()

// Reads numbers that have commas between them.
pub fn read_numbers(text: Str) -> List<Finite>? {
  var numbers = List<Finite>()
  for word in text.split(',') { numbers.push(try Finite.of(try word.trim().to_float())) }
  numbers
}

// Returns the decimal that a finite float prints as. That's the one it was read from, if that had
// up to 15 digits.
pub fn of(number: F64) -> Integer {
  (digits, exponent) = number.decimal_digits() else panic("a position or a length is finite")
  power_of_ten(places + exponent).mul_int(digits)
}

pub fn half(length: Integer) -> Integer { length.shr(1) }

pub fn to_float(length: Integer) -> F64 {
  length.divide_to_float(power_of_ten(places)) else panic("a position or a length fits in a float")
}

// Rounds to this many decimals, and writes them all. The length has to be under 1e20.
pub fn to_fixed(length: Integer, decimals: decimal.Places) -> Text {
  rounded = length.div_rounded(power_of_ten(places - decimals), :half_even)
  decimal.text(rounded?.to_i128() else panic("a place on the map is under 1e20"), decimals)
}

fn power_of_ten(exponent: Size) -> Integer { Integer.from_int(10).pow(exponent) }

expect of(0.1).mul_int(3) == of(0.3)
expect half(of(-0.7)) == of(-0.35)
expect to_fixed(of(5_100_235.1), 10) == "5100235.1000000000"
expect to_fixed(of(-0.00083333336), 10) == "-0.0008333334"
expect to_fixed(of(-1e-11), 10) == "0.0000000000"
expect to_float(of(5e-324)) == 5e-324

test "any finite float comes back unchanged" (number: F64) {
  if number.is_finite() { expect to_float(of(number)) == number }
}
