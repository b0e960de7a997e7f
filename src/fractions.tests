fn agrees_with_big(part: Integer, whole: Integer) -> Bool {
  to_float(part, whole) == part.divide_to_float(whole)
}

test "a small fraction is what dividing floats gives" {
  for whole in 1..=60 {
    for part in 0..=whole {
      expect to_float(Integer.from_int(part), Integer.from_int(whole)) == F64(part) / F64(whole)
    }
  }
}

type Factor = Int where 1 <= it <= 1 << 51

test "a fraction with a long denominator rounds to the nearest float" (
  a: Factor,
  b: Factor,
  factors: [Factor; 3],
) {
  var part = Integer.from_int(min(a, b)), whole = Integer.from_int(max(a, b))
  for factor in factors {
    expect agrees_with_big(part, whole)
    part = part.mul_int(factor)
    whole = whole.mul_int(factor).add_int(1)
  }

  expect agrees_with_big(part, whole)
}

test "a fraction at or just beside halfway between two floats rounds to the nearest" {
  halfway = Integer.from_int(digit + each(1, 3, digit - 1)).shl(200)
  whole = Integer.from_int(1).shl(254 + each(0, 1, 30, 51))
  expect agrees_with_big(halfway.add_int(each(-1, 0, 1)), whole)
}
