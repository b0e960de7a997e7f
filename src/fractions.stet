// Rounds an exact fraction from 0 to 1 to a float.
//
// big's `divide_to_float` does that too, but it has no claims, so no proof could reach past it to
// the shares that users read.

import big { Integer }

const digit = 1 << 53  // A float holds every whole number up to this one exactly.

// Returns the nearest float, for a fraction that's 0 or at least 2^-52.
internal fn to_float(part: Integer, whole: Integer) -> F64 {
  claim if is_fraction(part.value(), whole.value()) {
    identical(result, rounded(part.value(), whole.value()))
  }

  division = part.shl(105).div_rem_floor(whole) else panic("a whole isn't 0")
  places = division.quotient.magnitude
  high = places.shr(52).to_u64() else panic("a part is at most its whole")
  low = places.low_bits(52).to_u64() else panic("52 bits fit in a u64")
  from_digits(Int(high), 2 * Int(low) + if division.remainder.is_zero() { 0 } else { 1 })
}

// Only the sum rounds.
fn from_digits(high: Int, low: Int) -> F64 { (F64(high) + F64(low) / F64(digit)) / F64(digit) }

// The claims are written in terms of these definitions.

pub spec fn is_fraction(part: Int, whole: Int) -> Bool { 0 <= part <= whole and whole > 0 }

// The float for `part / whole`.
pub spec fn rounded(part: Int, whole: Int) -> F64 {
  opaque

  claim 0.0 <= result <= 1.0

  places = binary_places(part, whole)
  from_digits(places / digit, places % digit)
}

// A fraction's first 105 binary places, and then one that says whether any others are set.
spec fn binary_places(part: Int, whole: Int) -> Int {
  claim 0 <= result <= digit * digit

  if not is_fraction(part, whole) { return 0 }
  2 * ((part << 105) / whole) + if (part << 105) % whole == 0 { 0 } else { 1 }
}

// So equal fractions also have equal floats, however they're written.
pub proof fn rounding_keeps_order(part: Int, whole: Int, other_part: Int, other_whole: Int) {
  require is_fraction(part, whole), is_fraction(other_part, other_whole)
  require part * other_whole <= other_part * whole

  claim rounded(part, whole) <= rounded(other_part, other_whole)

  places_keep_order(part, whole, other_part, other_whole)
  digits_keep_order(binary_places(part, whole), binary_places(other_part, other_whole))
}

proof fn places_keep_order(part: Int, whole: Int, other_part: Int, other_whole: Int) {
  require is_fraction(part, whole), is_fraction(other_part, other_whole)
  require part * other_whole <= other_part * whole

  claim binary_places(part, whole) <= binary_places(other_part, other_whole)

  quotients_keep_order(part << 105, whole, other_part << 105, other_whole)
}

proof fn quotients_keep_order(a: Int, b: Int, c: Int, d: Int) {
  require a >= 0, b > 0, c >= 0, d > 0, a * d <= c * b

  claim a / b <= c / d
  claim if a / b == c / d and c % d == 0 { a % b == 0 }
}

proof fn digits_keep_order(less: Int, more: Int) {
  require 0 <= less <= more <= digit * digit

  claim from_digits(less / digit, less % digit) <= from_digits(more / digit, more % digit)

  prove F64(less % digit) / F64(digit) <= 1.0

  if less / digit < more / digit {
    prove F64(less / digit) + 1.0 == F64(less / digit + 1)
    prove F64(less / digit) + F64(less % digit) / F64(digit) <= F64(less / digit) + 1.0
    prove F64(less / digit + 1) <= F64(more / digit)
  }
}

pub proof fn rounding_keeps_the_ends(part: Int, whole: Int) {
  require is_fraction(part, whole)

  claim (rounded(part, whole) > 0.0) == (part > 0)
  claim if part == whole { rounded(part, whole) == 1.0 }
}
