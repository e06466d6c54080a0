// Turns a decimal number into the nearest float, usually with one multiplication.
import big { Nat }

// Within this range, neither a float nor its scale can overflow or lose digits to underflow.
const max_exponent = 250

// A power of ten is at least `leading_bits` times 2^`shift`, and below the next such multiple.
data Power { leading_bits: u64, shift: i16 }

fn power_of_ten(exponent: Int) -> Power {
  fraction_bits = 1024
  (one, power) = (Nat.from_u64(1), Nat.from_u64(10).pow(exponent.abs()))
  (above, below) = if exponent >= 0 { (power, one) } else { (one, power) }
  scaled = (above.shl(fraction_bits).div_rem(below) else panic("no power of ten is 0")).quotient
  dropped = scaled.bit_length() - 64
  Power { leading_bits: scaled.shr(dropped).limbs[0], shift: i16(dropped - fraction_bits) }
}

const powers: List<Power> =
  List.filled_by(2 * max_exponent + 1, at => power_of_ten(at - max_exponent))

// Returns `digits` times 10^`exponent`, as `F64.from_decimal` does.
pub inline fn nearest_float(digits: Int, exponent: Int) -> F64 {
  require digits >= 0

  if digits > 0 and powers.get(exponent + max_exponent) is some(power) {
    // With the bits that were cut off, the product is from `least` up to `least + 2`.
    spare_bits = u64(digits).leading_zeros()
    least = Int((u64(digits) <<% spare_bits).mul_high(power.leading_bits) >> 2)
    if F64(least) == F64(least + 2) {
      return F64(least) * power_of_two(Int(power.shift) + 66 - spare_bits)
    }
  }

  F64.from_decimal(digits, exponent)
}

inline fn power_of_two(exponent: Int) -> F64 { F64.from_bits(u64(1023 + exponent) << 52) }
