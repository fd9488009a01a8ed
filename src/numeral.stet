// Numbers as they're written in a formula or a hull file. The digits are kept, so that the shadow
// can read 0.1 as a tenth, and not as the double that's nearest to a tenth.
import big { Nat }
import ./limbs
import ./rounding
import ./wide { Wide }

// The double is kept as its bits, so that numerals are only equal if they're the same in every way.
pub type Numeral { pub readonly text: Text, bits: u64 }

pub fn Numeral.ordinary(self) -> F64 { F64.from_bits(@bits) }

// Returns none unless the text is a decimal number within the range of a double.
pub fn nearest_double(text: Str) -> F64? {
  ordinary = try text.to_float()
  if ordinary == 0.0
      and text[..text.find_in(exponent_marks) else text.size].bytes.any(c => c is '1'..='9') {
    return none
  }

  ordinary
}

pub fn parse(text: Str) -> Numeral? { Numeral { text, bits: (try nearest_double(text)).bits() } }

pub fn whole(n: Int) -> Numeral { Numeral { text: "{n}", bits: F64(n).bits() } }

// Returns the nearest wide float.
pub fn Numeral.wide(self) -> Wide {
  if @ordinary() == 0.0 { return wide.from_float(@ordinary()) }

  lower = @text.lower_ascii()
  (mantissa, exponent_text) = lower.cut('e')
  (before, after) = mantissa.trim_chars(signs).cut('.')
  fraction = after else ""
  joined = "{before}{fraction}"
  written = (exponent_text else "0").to_int() else panic("a double's exponent is small")
  (is_negative, exponent) = (@ordinary() < 0.0, written - fraction.size)
  if joined.to_u64() is some(few) { return decimal(is_negative, few, exponent) }
  digits = Nat.parse_decimal(joined, joined.size) else panic("a numeral has digits")
  long_decimal(is_negative, digits, exponent)
}

// Sets the wide float to the nearest to the digits that a double prints as.
pub simd fn set_as_printed(edit value: Wide, x: F64) -> F64 {
  claim identical(result, rounding.double_of(value))

  (digits, exponent) = x.decimal_digits() else panic("a written number is finite")
  if digits == 0 { return value.set(wide.from_float(x)) }
  set_decimal(edit value, digits < 0, u64(digits.abs()), exponent)
}

const signs = ascii_set("+-")
const exponent_marks = ascii_set("eE")

// The first 576 bits of a power of ten, which is about bits × 2^exponent.
data Power { bits: wide.Unrounded, exponent: Int }

// These cover every number of up to 20 digits that's within a double's range.
const least_power = -344
const powers: List<Power> = List.filled_by(309 - least_power, at => power_of_ten(least_power + at))

fn power_of_ten(power: Int) -> Power {
  (top, bottom) = (ten_to(max(power, 0)), ten_to(max(-power, 0)))
  shift = 640 + bottom.bit_length()
  whole_part = (top.shl(shift).div_rem(bottom) else panic("10^n isn't 0")).quotient
  extra = whole_part.bit_length() - 576
  var bits = [u64(0); 9]
  bits.copy_from(whole_part.shr(extra).limbs)
  Power { bits, exponent: extra - shift }
}

fn ten_to(power: Size) -> Nat { Nat.from_u64(10).pow(power) }

fn decimal(is_negative: Bool, digits: u64, exponent: Int) -> Wide {
  var value = wide.zero
  _ = set_decimal(edit value, is_negative, digits, exponent)
  value
}

// Rounds digits × 10^exponent, which is within a double's range and isn't 0.
inline fn set_decimal(edit value: Wide, is_negative: Bool, digits: u64, exponent: Int) -> F64 {
  require digits > 0

  claim identical(result, rounding.double_of(value))

  power = powers[exponent - least_power]
  shift = digits.leading_zeros()
  var all = [u64(0); 10]
  limbs.multiply_by_limb(edit all, power.bits, digits <<% shift)
  product = limbs.without_lowest(all)
  if wide.is_near_tie(product) {
    return value.set(long_decimal(is_negative, Nat.from_u64(digits), exponent))
  }

  value.set_rounded_product(is_negative, power.exponent - shift + 128, product)
}

// Rounds digits × 10^exponent, from the first 575 or 576 bits of a quotient.
fn long_decimal(is_negative: Bool, digits: Nat, exponent: Int) -> Wide {
  (top, bottom) = (digits.mul(ten_to(max(exponent, 0))), ten_to(max(-exponent, 0)))
  shift = 575 + bottom.bit_length() - top.bit_length()
  division = top.shl(max(shift, 0)).div_rem(bottom.shl(max(-shift, 0))) else panic("10^n isn't 0")
  var number = [u64(0); 9]
  number.copy_from(division.quotient.limbs)
  number[0] |= u64(not division.remainder.is_zero())
  wide.rounded(is_negative, 64 - shift, number)
}
