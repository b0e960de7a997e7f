// Exact arithmetic on the decimals that floats print as, so that 0.7 is seven tenths.

import big { Integer }

// Stands for `digits` times ten to the `power`.
internal type Numeral { pub readonly digits: Integer, pub readonly power: Int }

// The shortest decimal that reads back as this float.
internal fn Numeral.new(value: F64) -> Numeral {
  claim value.decimal_digits() is some((places, exponent))
    and result.digits.value() == places
    and result.power == exponent

  (digits, power) = value.decimal_digits() else panic("only a finite float has digits")
  Numeral { digits: Integer.from_int(digits), power }
}

internal fn Numeral.add(self, other: Numeral) -> Numeral {
  power = min(@power, other.power)
  Numeral { digits: @in_units_of(power).add(other.in_units_of(power)), power }
}

internal fn Numeral.sub(self, other: Numeral) -> Numeral {
  @add(Numeral { digits: other.digits.neg(), power: other.power })
}

internal fn Numeral.mul(self, other: Numeral) -> Numeral {
  Numeral { digits: @digits.mul(other.digits), power: @power + other.power }
}

// Returns a numerator and a denominator.
internal fn Numeral.to_fraction(self) -> (Integer, Integer) {
  claim result.0.value() == @digits.value() * big.power(10, max(@power, 0))
  claim result.1.value() == big.power(10, max(-@power, 0))

  power = min(@power, 0)
  (@in_units_of(power), ten_to(-power))
}

// Returns the nearest float, with a tie going to the even one, or none if that's infinite.
internal fn Numeral.to_float(self) -> F64? {
  (above, below) = @to_fraction()
  value = try above.divide_to_float(below)
  if value == 0.0 { 0.0 } else { value }  // A -0 would print oddly.
}

fn Numeral.in_units_of(self, power: Int) -> Integer { @digits.mul(ten_to(@power - power)) }

fn ten_to(power: Size) -> Integer { Integer.from_int(10).pow(power) }
