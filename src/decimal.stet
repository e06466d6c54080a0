// Converts between floats and decimal numbers, usually with one multiplication.
import big { Nat }
import hint

// Within this range, neither a float nor its scale can overflow or lose digits to underflow.
const max_exponent = 250

// A power of ten is at least `leading_bits` times 2^`shift`, and below the next such multiple.
data Power { leading_bits: u64, shift: i16 }

fn power_of_ten(exponent: Int) -> Power {
  fraction_bits = 1024
  (one, power) = (Nat.from_u64(1), Nat.from_u64(10).pow(exponent.abs()))
  (above, below) = if exponent >= 0 { (power, one) } else { (one, power) }
  scaled = (above.shl(fraction_bits).div_rem(below) else panic("no power of ten is 0")).quotient
  dropped = scaled.bit_length() - 64
  Power { leading_bits: scaled.shr(dropped).limbs[0], shift: i16(dropped - fraction_bits) }
}

const powers: List<Power> =
  List.filled_by(2 * max_exponent + 1, at => power_of_ten(at - max_exponent))

// Returns `digits` times 10^`exponent`, as `F64.from_decimal` does.
pub inline fn nearest_float(digits: Int, exponent: Int) -> F64 {
  require digits >= 0

  if digits > 0 and powers.get(exponent + max_exponent) is some(power) {
    // With the bits that were cut off, the product is from `least` up to `least + 2`.
    spare_bits = u64(digits).leading_zeros()
    least = Int((u64(digits) <<% spare_bits).mul_high(power.leading_bits) >> 2)
    if F64(least) == F64(least + 2) {
      return F64(least) * power_of_two(Int(power.shift) + 66 - spare_bits)
    }
  }

  careful_float(digits, exponent)
}

inline fn power_of_two(exponent: Int) -> F64 { F64.from_bits(u64(1023 + exponent) << 52) }

fn careful_float(digits: Int, exponent: Int) -> F64 {
  hint.no_inline()
  F64.from_decimal(digits, exponent)
}

// Returns the digits that a float's size prints as, with zeros added to make 16 or 17, and the
// power of ten to multiply them by. Returns none for about one float in 200, whose digits it can't
// be sure of, and for extreme ones, zero and powers of two.
pub inline fn shortest_digits(value: F64) -> (Int, Int)? {
  fraction = value.bits() & ((1 << 52) - 1)
  binary_exponent = Int((value.bits() >> 52) & 0x7ff) - 1075

  // Times 10^-`exponent`, the gap between this float and the next is from 1 up to 10.
  exponent = (binary_exponent * 78_913) >> 18
  power = try powers.get(max_exponent - exponent - 1)
  if fraction == 0 { return none }

  // `tens` counts tens, with `point` bits after its binary point, and may be up to 2 too low. The
  // numbers that round to this float are within `reach` of it, which may be up to 1 too low.
  tens = ((fraction | (1 << 52)) << 11).mul_high(power.leading_bits)
  point = -53 - binary_exponent - power.shift
  one = 1 << point
  reach = Int(power.leading_bits >> 54)
  below = Int.wrap(tens) & (one - 1)
  rounded = 10 * below + one / 2

  // A whole number of tens is shortest, if one is in reach. Otherwise the nearest digit is added.
  is_in_doubt = (u64.wrap(reach - below) <= 1)
    | (u64.wrap(one - below - reach) <= 2)
    | (((rounded + 20) & (one - 1)) <= 20)
  if is_in_doubt { return none }
  (goes_down, goes_up) = (below < reach, one - below < reach)
  last = Int(not (goes_down | goes_up)) * (rounded >> point) + 10 * Int(goes_up)
  (10 * Int(tens >> point) + last, exponent)
}
