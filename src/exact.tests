// Slow, exact working in whole numbers of any size, for the wide float to be compared with. It
// calls none of the wide float's code.
import big { Integer, Nat }
import ./wide { Wide }

// The number digits × 2^exponent.
pub data Exact { digits: Integer, exponent: Int }

pub fn of(x: Wide) -> Exact {
  digits = Integer.from_sign_and_magnitude(x.is_negative, Nat.from_limbs(x.significand))
  Exact { digits, exponent: x.exponent }
}

pub fn Exact.plus(self, other: Exact) -> Exact {
  exponent = min(@exponent, other.exponent)
  digits = @digits.shl(@exponent - exponent).add(other.digits.shl(other.exponent - exponent))
  Exact { digits, exponent }
}

pub fn Exact.minus(self, other: Exact) -> Exact {
  @plus(Exact { digits: other.digits.neg(), exponent: other.exponent })
}

pub fn Exact.times(self, other: Exact) -> Exact {
  Exact { digits: @digits.mul(other.digits), exponent: @exponent + other.exponent }
}

// A quotient or a root may go on forever. This many extra bits are worked out, and then one more
// that says whether anything is left, which is all that rounding to 512 bits can depend on.
const extra_bits = 1024

fn cut_off(is_negative: Bool, whole: Nat, is_exact: Bool, exponent: Int) -> Exact {
  digits = whole.shl(1).add(Nat.from_u64(if is_exact { 0 } else { 1 }))
  Exact { digits: Integer.from_sign_and_magnitude(is_negative, digits), exponent: exponent - 1 }
}

pub fn Exact.rounded_quotient(self, other: Exact) -> Wide {
  shift = extra_bits + other.digits.magnitude.bit_length()
  division = @digits.magnitude.shl(shift).div_rem(other.digits.magnitude) else panic("divided by 0")
  is_negative = @digits.negative != other.digits.negative
  exponent = @exponent - other.exponent - shift
  cut_off(is_negative, division.quotient, division.remainder.is_zero(), exponent).rounded()
}

pub fn Exact.rounded_root(self) -> Wide {
  shift = 2 * extra_bits + @exponent.floor_mod(2)
  square = @digits.magnitude.shl(shift)
  root = square.sqrt()
  cut_off(false, root, root.mul(root) == square, (@exponent - shift) / 2).rounded()
}

// Returns the nearest 512-bit number, or the even one of two that are equally near.
pub fn Exact.rounded(self) -> Wide {
  if @digits.is_zero() { return Wide { kind: :zero } }
  padded = @digits.magnitude.shl(513)
  dropped = padded.bit_length() - 512
  against_half = padded.low_bits(dropped).compare(Nat.from_u64(1).shl(dropped - 1))
  var kept = padded.shr(dropped), exponent = @exponent - 513 + dropped
  if against_half > 0 or (against_half == 0 and kept.is_odd()) { kept = kept.add(Nat.from_u64(1)) }
  if kept.bit_length() > 512 { (kept, exponent) = (kept.shr(1), exponent + 1) }

  var significand = [u64(0); 8]
  significand.copy_from(kept.limbs)
  Wide { kind: :finite, is_negative: @digits.negative, exponent, significand }
}

// Returns none if the nearest double is infinite.
pub fn Exact.nearest_double(self) -> F64? {
  @digits.shl(max(@exponent, 0)).divide_to_float(Integer.from_int(1).shl(max(-@exponent, 0)))
}
