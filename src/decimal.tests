import random

test "every power of ten gives the floats that the library does" (seed: u32) {
  var rng = random.new(seed)
  for exponent in -max_exponent - 2..=max_exponent + 2 {
    for digits in [0, 1, Int.max_value(), rng.below(Int.max_value()) >> rng.below(63)] {
      expect nearest_float(digits, exponent) == F64.from_decimal(digits, exponent)
    }
  }
}

test "a number near halfway between two floats is rounded as the library does" (seed: u32) {
  var rng = random.new(seed)
  halfway = (1 << 53) + 2 * rng.below(1 << 52) + 1
  for (scale, exponent) in [(1, 0), (256, 0), (5, -1), (10, -1), (25, -2), (125, -3)] {
    for digits in halfway * scale - 2..=halfway * scale + 2 {
      expect nearest_float(digits, exponent) == F64.from_decimal(digits, exponent)
    }
  }
}
