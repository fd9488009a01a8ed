// A software float with a 512-bit significand. Each operation rounds once, to nearest with ties to
// even. Zeros, infinities and NaN behave as in IEEE 754, but there are no subnormal numbers.
import ./limbs { top_bit }

pub const precision = 512

// Past this, a result overflows to infinity or underflows to zero.
pub const max_exponent = 1 << 40

pub type Kind = zero | finite | infinite | nan
pub type Exponent = Int where -max_exponent <= it <= max_exponent

// A finite number is significand × 2^exponent. The other kinds keep both at 0.
pub data Wide {
  kind: Kind,
  is_negative: Bool = false,
  exponent: Exponent = 0,
  significand: [u64; 8] = [0; 8],
} where (kind is :finite) == (significand[7] >= top_bit)

pub const zero = Wide { kind: :zero }
pub const nan = Wide { kind: :nan }

// A significand with one more limb below it. The lowest bit is set if any bits were dropped.
pub type Unrounded = [u64; 9]

inline fn Wide.unrounded(self) -> Unrounded {
  var number = [u64(0); 9]
  number[1..].copy_from(@significand)
  number
}

// Rounds number × 2^(exponent - 64). If bits were dropped from the number, it must have at most a
// few leading zeros, or normalizing would shift its sticky bit up to where it counts.
pub inline fn rounded(is_negative: Bool, exponent: Int, take number: Unrounded) -> Wide {
  shift = limbs.normalize(edit number) else return zero
  var significand = [u64(0); 8], scale = exponent - shift
  significand.copy_from(number[1..])
  rounds_up = number[0] > top_bit or (number[0] == top_bit and (significand[0] & 1) == 1)
  if rounds_up and limbs.increment(edit significand) {
    significand[7] = top_bit
    scale += 1
  }

  if scale > max_exponent { return Wide { kind: :infinite, is_negative } }
  if scale < -max_exponent { return Wide { kind: :zero, is_negative } }
  Wide { kind: :finite, is_negative, exponent: scale, significand }
}

// Every double is converted exactly.
pub fn from_float(x: F64) -> Wide {
  if x.is_nan() { return nan }
  is_negative = x.bits() >= top_bit
  if x == 0.0 { return Wide { kind: :zero, is_negative } }
  if not x.is_finite() { return Wide { kind: :infinite, is_negative } }

  biased = Int((x.bits() >> 52) & 0x7ff)
  fraction = x.bits() & ((1 << 52) - 1)
  digits = if biased == 0 { fraction } else { fraction | (1 << 52) }
  shift = digits.leading_zeros()
  var significand = [u64(0); 8]
  significand[7] = digits << shift
  Wide { kind: :finite, is_negative, exponent: max(biased, 1) - 1075 - shift - 448, significand }
}

// Returns the nearest double.
pub fn Wide.to_float(self) -> F64 {
  size = match @kind {
    :nan => return F64.nan()
    :zero => 0.0
    :infinite => F64.infinity()
    :finite => @nearest_size()
  }

  if @is_negative { -size } else { size }
}

fn Wide.nearest_size(self) -> F64 {
  power = @exponent + precision - 1  // The number is at least 2^power, and less than twice that.
  if power > 1023 { return F64.infinity() }
  if power < -1075 { return 0.0 }

  // A subnormal double keeps fewer than 53 bits. What isn't kept moves into the lower limb.
  var parts = [u64(0), @significand[7] | u64(not limbs.is_zero(@significand[..7]))]
  limbs.shift_right_sticky(edit parts, 11 + max(-1022 - power, 0))
  rounds_up = parts[0] > top_bit or (parts[0] == top_bit and (parts[1] & 1) == 1)

  // The leading bit, and any carry from rounding, add themselves to the exponent's field.
  F64.from_bits((u64(max(power + 1022, 0)) << 52) + parts[1] + u64(rounds_up))
}

pub fn Wide.negated(self) -> Wide {
  if @kind is :nan { nan } else { Wide { ..self, is_negative: not @is_negative } }
}

pub fn Wide.abs(self) -> Wide { Wide { ..self, is_negative: false } }

// Compares the sizes of two numbers that aren't NaN, ignoring their signs.
inline fn compare_sizes(a: Wide, b: Wide) -> Int {
  if a.kind != b.kind { return (Int(a.kind) - Int(b.kind)).sign() }
  if a.exponent != b.exponent { return (a.exponent - b.exponent).sign() }
  limbs.compare(a.significand, b.significand)
}

// Returns -1, 0 or 1 as this number is less than, equal to or greater than `other`, or none if
// either is NaN.
pub fn Wide.compare(self, other: Wide) -> Int? {
  if @kind is :nan or other.kind is :nan { return none }
  if @kind is :zero and other.kind is :zero { return 0 }
  order = if @is_negative == other.is_negative { compare_sizes(self, other) } else { 1 }
  if @is_negative { -order } else { order }
}

pub fn Wide.add(self, other: Wide) -> Wide {
  match (@kind, other.kind) {
    (:finite, :finite) => {
      if compare_sizes(self, other) >= 0 {
        add_smaller(self, other)
      } else {
        add_smaller(other, self)
      }
    }
    (:nan, _) | (_, :nan) => nan
    (:infinite, :infinite) => if @is_negative == other.is_negative { self } else { nan }
    (:zero, :zero) => Wide { kind: :zero, is_negative: @is_negative and other.is_negative }
    (:infinite, _) | (_, :zero) => self
    (_, :infinite) | (:zero, _) => other
  }
}

pub fn Wide.subtract(self, other: Wide) -> Wide { @add(other.negated()) }

// Bits are only dropped when the exponents are over 64 apart, and then at most one bit can cancel.
fn add_smaller(large: Wide, small: Wide) -> Wide {
  var total = large.unrounded(), aligned = small.unrounded(), exponent: Int = large.exponent
  limbs.shift_right_sticky(edit aligned, large.exponent - small.exponent)
  if large.is_negative != small.is_negative {
    limbs.subtract(edit total, aligned)
  } else if limbs.add(edit total, aligned) {
    limbs.shift_right_sticky(edit total, 1)
    total[8] |= top_bit
    exponent += 1
  }

  rounded(large.is_negative, exponent, total)
}

pub fn Wide.multiply(self, other: Wide) -> Wide {
  is_negative = @is_negative != other.is_negative
  match (@kind, other.kind) {
    (:finite, :finite) => {}
    (:nan, _) | (_, :nan) | (:zero, :infinite) | (:infinite, :zero) => return nan
    (:infinite, _) | (_, :infinite) => return Wide { kind: :infinite, is_negative }
    (:zero, _) | (_, :zero) => return Wide { kind: :zero, is_negative }
  }

  var product = [u64(0); 16], top = [u64(0); 9]
  limbs.multiply(edit product, @significand, other.significand)
  top.copy_from(product[7..])
  top[0] |= u64(not limbs.is_zero(product[..7]))
  rounded(is_negative, @exponent + other.exponent + precision, top)
}

pub fn Wide.divide(self, other: Wide) -> Wide {
  is_negative = @is_negative != other.is_negative
  match (@kind, other.kind) {
    (:finite, :finite) => {}
    (:nan, _) | (_, :nan) | (:zero, :zero) | (:infinite, :infinite) => return nan
    (:infinite, _) | (_, :zero) => return Wide { kind: :infinite, is_negative }
    (:zero, _) | (_, :infinite) => return Wide { kind: :zero, is_negative }
  }

  // The dividend is scaled by 2^575, so that the quotient has 575 or 576 bits.
  var rest = [u64(0); 17], quotient = [u64(0); 9]
  rest[9..].copy_from(@significand)
  limbs.shift_right_sticky(edit rest[8..], 1)
  limbs.divide(edit quotient, edit rest, other.significand)
  quotient[0] |= u64(not limbs.is_zero(rest[..8]))
  rounded(is_negative, @exponent - other.exponent - (precision - 1), quotient)
}

pub fn Wide.sqrt(self) -> Wide {
  if @kind is :zero { return self }
  if @is_negative { return nan }
  if @kind is not :finite { return self }

  // The significand is scaled by 2^512 or 2^511, whichever leaves an even exponent.
  odd = @exponent & 1
  var rest = [u64(0); 16], number = [u64(0); 9]
  rest[8..].copy_from(@significand)
  limbs.shift_right_sticky(edit rest[7..], odd)
  root = limbs.square_root(edit rest)
  number[1..].copy_from(root)

  // (root + 1/2)² is root² + root + 1/4, so the remainder says which side of a half the true root
  // is on. It's never exactly a half.
  if rest[8] != 0 or limbs.compare(rest[..8], root) > 0 { number[0] = top_bit + 1 }
  rounded(false, (@exponent + odd - precision) / 2, number)
}
