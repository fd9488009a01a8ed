// Numbers as they're written in a formula or a hull file. The digits are kept, so that the shadow
// can read 0.1 as a tenth, and not as the double that's nearest to a tenth.
import big { Nat }
import ./wide { Wide }

// The double is kept as its bits, so that numerals are only equal if they're the same in every way.
pub type Numeral { pub readonly text: Text, bits: u64 }

pub fn Numeral.ordinary(self) -> F64 { F64.from_bits(@bits) }

// Returns none unless the text is a decimal number within the range of a double.
pub fn parse(text: Str) -> Numeral? {
  ordinary = try text.to_float()
  if ordinary == 0.0 and text.lower_ascii().cut('e').0.bytes.any(c => c is '1'..='9') {
    return none
  }

  Numeral { text, bits: ordinary.bits() }
}

pub fn whole(n: Int) -> Numeral { Numeral { text: "{n}", bits: F64(n).bits() } }

// Returns the nearest wide float.
pub fn Numeral.wide(self) -> Wide {
  if @ordinary() == 0.0 { return wide.from_float(@ordinary()) }

  lower = @text.lower_ascii()
  (mantissa, exponent_text) = lower.cut('e')
  (before, after) = mantissa.trim_chars(signs).cut('.')
  fraction = after else ""
  joined = "{before}{fraction}"
  digits = Nat.parse_decimal(joined, joined.size) else panic("a numeral has digits")
  written = (exponent_text else "0").to_int() else panic("a double's exponent is small")
  exponent = written - fraction.size
  scale = Nat.from_u64(10).pow(exponent.abs())
  size = if exponent >= 0 {
    ratio(digits.mul(scale), Nat.from_u64(1))
  } else {
    ratio(digits, scale)
  }

  if @ordinary() < 0.0 { size.negated() } else { size }
}

const signs = ascii_set("+-")

// Rounds a positive fraction, from the first 575 or 576 bits of its quotient.
fn ratio(top: Nat, bottom: Nat) -> Wide {
  shift = 575 + bottom.bit_length() - top.bit_length()
  division = top.shl(max(shift, 0)).div_rem(bottom.shl(max(-shift, 0))) else panic("10^n isn't 0")
  var number = [u64(0); 9]
  number.copy_from(division.quotient.limbs)
  number[0] |= u64(not division.remainder.is_zero())
  wide.rounded(false, 64 - shift, number)
}
