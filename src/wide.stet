// A software float with a 512-bit significand. Each operation rounds once, to nearest with ties to
// even. Zeros, infinities and NaN behave as in IEEE 754, but there are no subnormal numbers.
import ./limbs { top_bit, value }
import ./rounding { digits, double_of, rounds }

pub const precision = 512

// Past this, a result overflows to infinity or underflows to zero.
pub const max_exponent = 1 << 40

pub type Kind = zero | finite | infinite | nan
pub type Exponent = Int where -max_exponent <= it <= max_exponent

// A finite number is significand × 2^exponent. The other kinds keep both at 0.
pub data Wide {
  kind: Kind,
  is_negative: Bool = false,
  exponent: Exponent = 0,
  significand: [u64; 8] = [0; 8],
} where (kind is :finite) == (significand[7] >= top_bit)

pub const zero = Wide { kind: :zero }
pub const nan = Wide { kind: :nan }

// A significand with one more limb below it. The lowest bit is set if any bits were dropped.
pub type Unrounded = [u64; 9]

inline fn Wide.unrounded(self) -> Unrounded {
  claim value(result) == digits(self) * (1 << 64)

  var number = [u64(0); 9]
  number[1..].copy_from(@significand)
  number
}

// Rounds number × 2^(exponent - 64). If bits were dropped from the number, it must have at most a
// few leading zeros, or normalizing would shift its sticky bit up to where it counts.
pub fn rounded(is_negative: Bool, exponent: Int, take number: Unrounded) -> Wide {
  claim if value(number) == 0 {
    result == zero
  } else {
    any shift in 0..576 {
      rounds(result, is_negative, value(number) * (1 << shift), exponent - shift)
    }
  }

  claim if value(number) >= 1 << 574 { rounds(result, is_negative, value(number), exponent) }

  spec given = value(number)
  shift = limbs.normalize(edit number) else return zero
  prove if given >= 1 << 574 { shift <= 1 } by {
    if shift >= 2 {
      shift_of_sum(2, shift - 2)
      mul_monotonic(4, 1 << shift, given)
    }
  }

  rounded_in_full(is_negative, exponent - shift, number)
}

inline fn rounded_in_full(is_negative: Bool, exponent: Int, number: Unrounded) -> Wide {
  proved require number[8] >= top_bit
  claim value(number) >= 1 << 575 and rounds(result, is_negative, value(number), exponent)

  var significand = [u64(0); 8], scale = exponent
  significand.copy_from(number[1..])
  prove value(number) == value(significand) * (1 << 64) + number[0]
  proof limbs.parity(significand, 8)
  rounds_up = number[0] > top_bit or (number[0] == top_bit and (significand[0] & 1) == 1)
  if rounds_up and limbs.increment(edit significand) {
    significand[7] = top_bit
    scale += 1
  }

  if scale > max_exponent { return Wide { kind: :infinite, is_negative } }
  if scale < -max_exponent { return Wide { kind: :zero, is_negative } }
  Wide { kind: :finite, is_negative, exponent: scale, significand }
}

// Each `set_` method works in place, since a value that has just been written is slow to copy. It
// returns the nearest double, while the top limb is at hand.
pub fn Wide.set(edit self, other: Wide) -> F64 {
  claim identical(result, double_of(self))
  claim self == other

  self = other
  other.to_float()
}

inline fn Wide.set_finite(
  edit self,
  is_negative: Bool,
  exponent: Exponent,
  significand: limbs.Row,
) -> F64 {
  claim identical(result, double_of(self))

  self = Wide { kind: :finite, is_negative, exponent, significand }
  @quick_or_any_float(is_negative, exponent, significand[7])
}

// These round as `rounded` does, but the top bit is set. They're quick if only one limb changes.
inline fn Wide.set_rounded_limbs(
  edit self,
  is_negative: Bool,
  exponent: Int,
  number: Unrounded,
) -> F64 {
  claim identical(result, double_of(self))
  claim if number[8] >= top_bit { rounds(self, is_negative, value(number), exponent) }

  [guard, l0, l1, l2, l3, l4, l5, l6, l7] = number
  lowest = l0 +% u64((guard | (l0 & 1)) > top_bit)
  if lowest < l0 or not -max_exponent <= exponent <= max_exponent {
    return @set(rounded(is_negative, exponent, [guard, l0, l1, l2, l3, l4, l5, l6, l7]))
  }

  nearest = @set_finite(is_negative, exponent, [lowest, l1, l2, l3, l4, l5, l6, l7])
  proof rounding.rounds_in_lowest_limb(self, [l0, l1, l2, l3, l4, l5, l6, l7], guard)
  nearest
}

inline fn Wide.set_rounded_row(
  edit self,
  is_negative: Bool,
  exponent: Int,
  row: limbs.Row,
  guard: u64,
) -> F64 {
  proved require row[7] >= top_bit
  claim identical(result, double_of(self))
  claim rounds(self, is_negative, value(row) * (1 << 64) + guard, exponent)

  if row[0] == u64.max_value() or not -max_exponent <= exponent <= max_exponent {
    return @set(rounded_row(is_negative, exponent, row, guard))
  }

  step = u64((guard | (row[0] & 1)) > top_bit)
  var significand = [u64(0); 8]
  for k in 0..8 {
    significand[k] = row[k] +% if k == 0 { step } else { 0 }
  }

  nearest = @set_finite(is_negative, exponent, significand)
  proof rounding.rounds_in_lowest_limb(self, row, guard)
  nearest
}

fn rounded_row(is_negative: Bool, exponent: Int, take row: limbs.Row, guard: u64) -> Wide {
  spec whole = value(old row) * (1 << 64) + guard
  claim if whole == 0 {
    result == zero
  } else {
    any shift in 0..576 {
      rounds(result, is_negative, whole * (1 << shift), exponent - shift)
    }
  }

  claim if whole >= 1 << 574 { rounds(result, is_negative, whole, exponent) }

  var number = [guard; 9]
  number[1..].copy_from(row)
  rounded(is_negative, exponent, number)
}

// Rounds a number that has one of its top two bits set, as a product of significands has.
pub inline fn Wide.set_rounded_product(
  edit self,
  is_negative: Bool,
  exponent: Int,
  number: Unrounded,
) -> F64 {
  claim identical(result, double_of(self))
  claim if value(number) >= 1 << 574 { rounds(self, is_negative, value(number), exponent) }

  if number[8] >= top_bit { return @set_rounded_limbs(is_negative, exponent, number) }
  var doubled = number
  _ = limbs.add(edit doubled, number)
  @set_rounded_limbs(is_negative, exponent - 1, doubled)
}

// Returns true if such a number, which may be off by up to 16, could be on the wrong side of a tie.
pub inline fn is_near_tie(number: Unrounded) -> Bool {
  claim result or rounding.is_clear_of_ties(value(number))

  guard = number[0] <<% Int(1 - (number[8] >> 63))
  prove (value(number) >= 1 << 575) == (number[8] >= top_bit)
  prove value(number) % (1 << 64) == number[0] by { limbs.splits(number, 1) }
  prove value(number) % (1 << 63) == number[0] % (1 << 63)
  prove guard == if number[8] >= top_bit { number[0] } else { 2 * (number[0] % (1 << 63)) }
  guard -% (top_bit - 32) <= 64
}

// Every double is converted exactly.
pub fn from_float(x: F64) -> Wide {
  claim identical(double_of(result), x) by { unfold double_of(result) }

  if x.is_nan() { return nan }
  is_negative = x.bits() >= top_bit
  if x == 0.0 { return Wide { kind: :zero, is_negative } }
  if not x.is_finite() { return Wide { kind: :infinite, is_negative } }

  biased = Int((x.bits() >> 52) & 0x7ff)
  fraction = x.bits() & ((1 << 52) - 1)
  whole = if biased == 0 { fraction } else { fraction | (1 << 52) }
  shift = whole.leading_zeros()
  var significand = [u64(0); 8]
  significand[7] = whole << shift
  Wide { kind: :finite, is_negative, exponent: max(biased, 1) - 1075 - shift - 448, significand }
}

pub inline fn Wide.set_small(edit self, n: i32) -> F64 {
  claim identical(result, double_of(self))

  if n == 0 { return @set(zero) }
  size = u64(Int(n).abs())
  shift = size.leading_zeros()
  @set_finite(n < 0, -448 - shift, [0, 0, 0, 0, 0, 0, 0, size << shift])
}

// Returns how far the double is above this number.
pub simd fn Wide.shortfall(self, x: F64) -> F64 {
  var difference = zero
  difference.set_sum(from_float(x), self, not @is_negative)
}

// Returns the nearest double.
pub inline fn Wide.to_float(self) -> F64 {
  claim identical(result, double_of(self))

  if @kind is not :finite { return @to_any_float() }
  @quick_or_any_float(@is_negative, @exponent, @significand[7])
}

// The parts are this number's own, which a caller that has just written them still has at hand.
inline fn Wide.quick_or_any_float(self, is_negative: Bool, exponent: Exponent, top: u64) -> F64 {
  proved require @kind is :finite
    and is_negative == @is_negative
    and exponent == @exponent
    and top == @significand[7]
  claim identical(result, double_of(self))

  // It's quick if the double is normal, and the top limb alone says which way to round.
  power = exponent + precision - 1
  if not -1022 <= power <= 1023 or (top & 0x7ff) == 0x400 { return @to_any_float() }
  size = (u64(power + 1022) << 52) + (top >> 11) + ((top >> 10) & 1)
  prove size == rounding.size_bits(power, rounding.sticky_top(self))
  proof unfold double_of(self)
  F64.from_bits(size | (u64(is_negative) << 63))
}

fn Wide.to_any_float(self) -> F64 {
  claim identical(result, double_of(self))

  proof unfold double_of(self)
  size = match @kind {
    :nan => return F64.nan()
    :zero => 0.0
    :infinite => F64.infinity()
    :finite => F64.from_bits(@nearest_bits())
  }

  if @is_negative { -size } else { size }
}

fn Wide.nearest_bits(self) -> u64 {
  claim result == rounding.size_bits(@exponent + 511, rounding.sticky_top(self))

  power = @exponent + precision - 1  // The number is at least 2^power, and less than twice that.
  if power > 1023 { return F64.infinity().bits() }
  if power < -1075 { return 0 }

  // A subnormal double keeps fewer than 53 bits.
  top = @significand[7] | u64(not limbs.is_zero(@significand[..7]))
  prove top == rounding.sticky_top(self) by { limbs.splits(@significand, 7) }
  kept = without_bits(top, 11 + max(-1022 - power, 0))

  // The leading bit, and any carry from rounding, add themselves to the exponent's field.
  (u64(max(power + 1022, 0)) << 52) + kept
}

// Rounds off a limb's lowest bits.
inline fn without_bits(limb: u64, count: Int) -> u64 {
  require 1 <= count <= 64

  claim result == rounding.nearest_whole(limb, 1 << count) by { cases count }

  (kept, rest) = ((limb >> 1) >> (count - 1), limb <<% (64 - count))
  kept + u64(rest > top_bit or (rest == top_bit and (kept & 1) == 1))
}

pub fn Wide.negated(self) -> Wide {
  if @kind is :nan { nan } else { Wide { ..self, is_negative: not @is_negative } }
}

pub fn Wide.abs(self) -> Wide { Wide { ..self, is_negative: false } }

// Compares the sizes of two numbers that aren't NaN, ignoring their signs.
inline fn compare_sizes(a: Wide, b: Wide) -> Int {
  claim if a.kind is :finite and b.kind is :finite {
    (result >= 0) == rounding.is_no_smaller(a, b) and (result <= 0) == rounding.is_no_smaller(b, a)
  }

  if a.kind != b.kind { return (Int(a.kind) - Int(b.kind)).sign() }
  if a.kind is not :finite { return 0 }
  if a.exponent != b.exponent { return (a.exponent - b.exponent).sign() }
  limbs.compare(a.significand, b.significand)
}

// Returns -1, 0 or 1 as this number is less than, equal to or greater than `other`, or none if
// either is NaN.
pub inline fn Wide.compare(self, other: Wide) -> Int? {
  claim result == rounding.order(self, other) by {
    if @kind is :finite and other.kind is :finite {
      rounding.sizes_in_order(self, other)
      rounding.sizes_in_order(other, self)
    }
  }

  if @kind is :nan or other.kind is :nan { return none }
  if @kind is :zero and other.kind is :zero { return 0 }
  order = if @is_negative == other.is_negative { compare_sizes(self, other) } else { 1 }
  if @is_negative { -order } else { order }
}

inline fn made_by(set: fn(edit Wide) -> F64) -> Wide {
  var made = zero
  _ = set(edit made)
  made
}

pub simd fn Wide.add(self, other: Wide) -> Wide {
  claim rounding.is_sum(result, self, other, other.is_negative)

  made_by((edit sum) => sum.set_sum(self, other, other.is_negative))
}

pub fn Wide.subtract(self, other: Wide) -> Wide {
  claim rounding.is_sum(result, self, other, not other.is_negative)

  @add(other.negated())
}

pub simd fn Wide.multiply(self, other: Wide) -> Wide {
  claim rounding.is_product(result, self, other)

  made_by((edit product) => product.set_product(self, other))
}

pub fn Wide.divide(self, other: Wide) -> Wide {
  claim rounding.is_quotient(result, self, other)

  made_by((edit quotient) => quotient.set_quotient(self, other))
}

pub fn Wide.sqrt(self) -> Wide {
  claim rounding.is_root(result, self)

  made_by((edit root) => root.set_root(self))
}

// Adds b to a, taking b to have the given sign.
pub simd fn Wide.set_sum(edit self, a: Wide, b: Wide, is_b_negative: Bool) -> F64 {
  claim identical(result, double_of(self))
  claim rounding.is_sum(self, a, b, is_b_negative)

  gap = a.exponent - b.exponent
  if a.kind is :finite and b.kind is :finite and -64 < gap < 64 {
    is_difference = a.is_negative != is_b_negative
    proof {
      rounding.has_512_bits(a)
      rounding.has_512_bits(b)
    }

    if gap > 0 or (gap == 0 and (not is_difference or a.significand[7] > b.significand[7])) {
      return @set_close_sum(a, b, gap, a.is_negative, is_difference)
    }

    if gap < 0 or a.significand[7] < b.significand[7] {
      return @set_close_sum(b, a, -gap, is_b_negative, is_difference)
    }
  }

  @set(any_sum(a, if is_b_negative == b.is_negative { b } else { b.negated() }))
}

// The exponents are less than a limb apart, so no bit of the smaller number is dropped.
inline fn Wide.set_close_sum(
  edit self,
  large: Wide,
  small: Wide,
  gap: Int,
  is_negative: Bool,
  is_difference: Bool,
) -> F64 {
  require 0 <= gap < 64

  proved require large.kind is :finite
    and small.kind is :finite
    and gap == large.exponent - small.exponent
  proved require not is_difference or rounding.is_no_smaller(large, small)
  claim identical(result, double_of(self))
  claim rounding.is_combined(self, is_negative, large, small, is_difference)

  aligned = limbs.row_shifted_down(small.significand, 0, gap)
  dropped = limbs.shifted_down(small.significand[0], 0, gap)
  spec moved = value(aligned) * (1 << 64) + dropped
  prove moved * (1 << gap) == digits(small) * (1 << 64)
  proof rounding.has_512_bits(large)
  if is_difference {
    proof rounding.aligned_size(moved, large, small)
    rest = limbs.row_difference(large.significand, aligned, dropped != 0)
    guard = 0 -% dropped
    prove value(rest) * (1 << 64) + guard == digits(large) * (1 << 64) - moved
    nearest = @set_rounded_rest(is_negative, large.exponent, rest, guard)
    proof rounding.exact_combination(
      self,
      is_negative,
      large,
      small,
      true,
      digits(large) * (1 << 64) - moved,
    )
    return nearest
  }

  (total, has_carried) = limbs.row_sum(large.significand, aligned)
  if not has_carried {
    nearest = @set_rounded_row(is_negative, large.exponent, total, dropped)
    proof rounding.sticky_combination(
      self,
      is_negative,
      large,
      small,
      false,
      digits(large) * (1 << 64) + moved,
      0,
    )
    return nearest
  }

  halved = limbs.row_shifted_down(total, 1, 1)
  guard = limbs.shifted_down(total[0], dropped, 1)
  prove dropped % 2 == 0 by { cases gap }
  spec half = value(halved) * (1 << 64) + guard
  prove 2 * half == digits(large) * (1 << 64) + moved
  proof multiply_both_sides(2 * half, digits(large) * (1 << 64) + moved, 1 << gap)
  nearest = @set_rounded_row(is_negative, large.exponent + 1, halved, guard)
  proof rounding.sticky_combination(self, is_negative, large, small, false, half, 1)
  nearest
}

// Rounds what a subtraction has left, which may have any number of leading zeros.
inline fn Wide.set_rounded_rest(
  edit self,
  is_negative: Bool,
  exponent: Int,
  rest: limbs.Row,
  guard: u64,
) -> F64 {
  spec whole = value(rest) * (1 << 64) + guard
  claim identical(result, double_of(self))
  claim if whole == 0 {
    self == zero
  } else {
    any shift in 0..576 {
      rounds(self, is_negative, whole * (1 << shift), exponent - shift)
    }
  }

  if rest[7] == 0 { return @set(rounded_row(is_negative, exponent, rest, guard)) }
  shift = rest[7].leading_zeros()
  proof limbs.fills_limb(rest[7])
  shifted = limbs.row_shifted_up(rest, guard, shift)
  lowest = limbs.shifted_up(guard, 0, shift)
  prove value(shifted) * (1 << 64) + lowest == whole * (1 << shift)
  @set_rounded_row(is_negative, exponent - shift, shifted, lowest)
}

fn any_sum(a: Wide, b: Wide) -> Wide {
  claim rounding.is_sum(result, a, b, b.is_negative)

  match (a.kind, b.kind) {
    (:finite, :finite) => if compare_sizes(a, b) >= 0 {
      add_smaller(a, b)
    } else {
      add_smaller(b, a)
    }
    (:nan, _) | (_, :nan) => nan
    (:infinite, :infinite) => if a.is_negative == b.is_negative { a } else { nan }
    (:zero, :zero) => Wide { kind: :zero, is_negative: a.is_negative and b.is_negative }
    (:infinite, _) | (_, :zero) => a
    (_, :infinite) | (:zero, _) => b
  }
}

// Bits are only dropped when the exponents are over 64 apart, and then at most one bit can cancel.
fn add_smaller(large: Wide, small: Wide) -> Wide {
  proved require rounding.is_no_smaller(large, small)
  claim rounding.is_combined(
    result,
    large.is_negative,
    large,
    small,
    large.is_negative != small.is_negative,
  )

  var total = large.unrounded(), aligned = small.unrounded()
  gap = large.exponent - small.exponent
  limbs.shift_right_sticky(edit aligned, gap)
  proof {
    rounding.has_512_bits(large)
    rounding.aligned_size(value(aligned), large, small)
    rounding.sticky_offset(value(total), value(aligned), digits(small) * (1 << 64), 1 << gap)
  }

  if large.is_negative != small.is_negative {
    limbs.subtract(edit total, aligned)
    difference = rounded(large.is_negative, large.exponent, total)
    proof if value(total) >= 1 << 574 {
      rounding.sticky_combination(
        difference,
        large.is_negative,
        large,
        small,
        true,
        value(total),
        0,
      )
    } else {
      multiply_both_sides(value(total), digits(large) * (1 << 64) - value(aligned), 1 << gap)
      rounding.exact_combination(difference, large.is_negative, large, small, true, value(total))
    }

    return difference
  }

  spec whole = value(total) + value(aligned)
  has_carried = limbs.add(edit total, aligned)
  if has_carried {
    halve_with_carry(edit total)
    proof rounding.sticky_half(
      value(total),
      whole,
      rounding.combined(large, small, false) * (1 << 64),
      1 << gap,
    )
  }

  sum = rounded(large.is_negative, large.exponent + Int(has_carried), total)
  proof rounding.sticky_combination(
    sum,
    large.is_negative,
    large,
    small,
    false,
    value(total),
    Int(has_carried),
  )
  sum
}

inline fn halve_with_carry(edit total: Unrounded) {
  claim limbs.is_sticky(value(total), value(old total) + (1 << 576), 2)

  spec whole = value(total)
  limbs.shift_right_sticky(edit total, 1)
  spec (halved, half) = (total, value(total))
  prove half < 1 << 575
  total[8] += top_bit
  proof limbs.same_below(total, halved, 8)
  prove value(total) == half + (1 << 575)
  proof rounding.sticky_offset(1 << 575, half, whole, 2)
}

// Returns true if only the top limb is in use, as in a whole number or one from a double.
inline fn Wide.is_short(self) -> Bool {
  claim if result { digits(self) == @significand[7] * (1 << 448) }

  low = @significand
  low[6] == 0 and (low[0] | low[1] | low[2] | low[3] | low[4] | low[5]) == 0
}

pub simd fn Wide.set_product(edit self, a: Wide, b: Wide) -> F64 {
  claim identical(result, double_of(self))
  claim rounding.is_product(self, a, b)

  if a.kind is not :finite or b.kind is not :finite { return @set(a.any_product(b)) }
  is_negative = a.is_negative != b.is_negative
  exponent = a.exponent + b.exponent + precision
  if b.is_short() {
    proof multiply_both_sides(digits(b), b.significand[7] * (1 << 448), digits(a))
    return @set_short_product(is_negative, exponent, a, b.significand[7])
  }

  if a.is_short() {
    proof multiply_both_sides(digits(a), a.significand[7] * (1 << 448), digits(b))
    return @set_short_product(is_negative, exponent, b, a.significand[7])
  }

  @set_long_product(is_negative, exponent, a, b)
}

inline fn Wide.set_short_product(
  edit self,
  is_negative: Bool,
  exponent: Int,
  long: Wide,
  limb: u64,
) -> F64 {
  proved require long.kind is :finite and limb >= top_bit
  claim identical(result, double_of(self))
  claim rounding.is_rounded(
    self,
    is_negative,
    digits(long) * limb * (1 << 448),
    1,
    exponent - precision,
  )

  if limb == top_bit {
    nearest = @set_rounded_row(is_negative, exponent - 1, long.significand, 0)
    proof rounding.sticky_rounds(
      self,
      is_negative,
      digits(long) * (1 << 64),
      digits(long) * limb * (1 << 448),
      1,
      exponent - precision,
      0,
      447,
    )
    return nearest
  }

  @set_limb_product(is_negative, exponent, long, limb)
}

simd fn Wide.set_limb_product(
  edit self,
  is_negative: Bool,
  exponent: Int,
  long: Wide,
  limb: u64,
) -> F64 {
  proved require long.kind is :finite and limb >= top_bit
  claim identical(result, double_of(self))
  claim rounding.is_rounded(
    self,
    is_negative,
    digits(long) * limb * (1 << 448),
    1,
    exponent - precision,
  )

  var product = [u64(0); 9]
  limbs.multiply_by_limb(edit product, long.significand, limb)
  nearest = @set_rounded_product(is_negative, exponent, product)
  proof {
    rounding.has_512_bits(long)
    mul_monotonic(top_bit, limb, digits(long))
    rounding.sticky_rounds(
      self,
      is_negative,
      value(product),
      digits(long) * limb * (1 << 448),
      1,
      exponent - precision,
      0,
      448,
    )
  }

  nearest
}

simd fn Wide.set_long_product(
  edit self,
  is_negative: Bool,
  exponent: Int,
  a: Wide,
  b: Wide,
) -> F64 {
  proved require a.kind is :finite
    and b.kind is :finite
    and is_negative == (a.is_negative != b.is_negative)
  proved require exponent == a.exponent + b.exponent + precision
  claim identical(result, double_of(self))
  claim rounding.is_product(self, a, b)

  product = limbs.multiply_roughly(a.significand, b.significand)
  if is_near_tie(product) { return @set(a.any_product(b)) }
  nearest = @set_rounded_product(is_negative, exponent, product)
  proof {
    rounding.has_512_bits(a)
    mul_monotonic(top_bit, b.significand[7], digits(a))
    rounding.rough_rounds(
      self,
      is_negative,
      value(product),
      digits(a) * digits(b),
      1,
      a.exponent + b.exponent,
      0,
      448,
    )
  }

  nearest
}

fn Wide.any_product(self, other: Wide) -> Wide {
  claim rounding.is_product(result, self, other)

  is_negative = @is_negative != other.is_negative
  match (@kind, other.kind) {
    (:finite, :finite) => {}
    (:nan, _) | (_, :nan) | (:zero, :infinite) | (:infinite, :zero) => return nan
    (:infinite, _) | (_, :infinite) => return Wide { kind: :infinite, is_negative }
    (:zero, _) | (_, :zero) => return Wide { kind: :zero, is_negative }
  }

  var product = [u64(0); 16], top = [u64(0); 9]
  limbs.multiply(edit product, @significand, other.significand)
  top.copy_from(product[7..])
  proof {
    limbs.splits(product, 7)
    limbs.same_below(top, product[7..], 9)
    rounding.has_512_bits(self)
    rounding.has_512_bits(other)
    mul_monotonic(1 << 511, digits(other), digits(self))
  }

  limbs.mark_inexact(edit top, not limbs.is_zero(product[..7]))
  answer = rounded(is_negative, @exponent + other.exponent + precision, top)
  proof rounding.sticky_rounds(
    answer,
    is_negative,
    value(top),
    digits(self) * digits(other),
    1,
    @exponent + other.exponent,
    0,
    448,
  )
  answer
}

pub simd fn Wide.set_quotient(edit self, a: Wide, b: Wide) -> F64 {
  claim identical(result, double_of(self))
  claim rounding.is_quotient(self, a, b)

  if a.kind is not :finite or b.kind is not :finite { return @set(a.any_quotient(b)) }
  is_negative = a.is_negative != b.is_negative
  exponent = a.exponent - b.exponent - (precision - 1)
  proof {
    rounding.has_512_bits(a)
    rounding.has_512_bits(b)
  }

  if b.is_short() and b.significand[7] == top_bit {
    nearest = @set_rounded_row(is_negative, exponent, a.significand, 0)
    proof {
      multiply_both_sides(digits(b), 1 << 511, digits(a))
      rounding.sticky_rounds(
        self,
        is_negative,
        digits(a) * (1 << 64),
        digits(a),
        digits(b),
        a.exponent - b.exponent,
        575,
        0,
      )
    }

    return nearest
  }

  quotient = limbs.divide_roughly(a.significand, b.significand) else return @set(a.any_quotient(b))
  if is_near_tie(quotient) { return @set(a.any_quotient(b)) }
  nearest = @set_rounded_product(is_negative, exponent, quotient)
  proof {
    rounding.quotient_has_575_bits(value(quotient), a, b)
    rounding.rough_rounds(
      self,
      is_negative,
      value(quotient),
      digits(a),
      digits(b),
      a.exponent - b.exponent,
      575,
      0,
    )
  }

  nearest
}

fn Wide.any_quotient(self, other: Wide) -> Wide {
  claim rounding.is_quotient(result, self, other)

  is_negative = @is_negative != other.is_negative
  match (@kind, other.kind) {
    (:finite, :finite) => {}
    (:nan, _) | (_, :nan) | (:zero, :zero) | (:infinite, :infinite) => return nan
    (:infinite, _) | (_, :zero) => return Wide { kind: :infinite, is_negative }
    (:zero, _) | (_, :infinite) => return Wide { kind: :zero, is_negative }
  }

  proof {
    rounding.has_512_bits(self)
    rounding.has_512_bits(other)
  }

  quotient = sticky_quotient(@significand, other.significand)
  answer = rounded(is_negative, @exponent - other.exponent - (precision - 1), quotient)
  proof {
    rounding.quotient_has_575_bits(value(quotient), self, other)
    rounding.sticky_rounds(
      answer,
      is_negative,
      value(quotient),
      digits(self),
      digits(other),
      @exponent - other.exponent,
      575,
      0,
    )
  }

  answer
}

// The dividend is scaled by 2^575, so that the quotient has 575 or 576 bits.
inline fn sticky_quotient(a: limbs.Row, b: limbs.Row) -> Unrounded {
  proved require value(a) < 2 * value(b)
  claim limbs.is_sticky(value(result), value(a) * (1 << 575), value(b))

  var rest = [u64(0); 17], quotient = [u64(0); 9]
  limbs.multiply_by_limb(edit rest[8..], a, top_bit)
  proof limbs.splits(rest, 8)
  prove value(rest) == value(a) * (1 << 575) by { limbs.zero_limbs(rest, 8) }
  limbs.divide(edit quotient, edit rest, b)
  proof limbs.splits(rest, 8)
  spec whole = value(quotient)
  limbs.mark_inexact(edit quotient, not limbs.is_zero(rest[..8]))
  proof if value(quotient) == whole {
    multiply_both_sides(value(quotient), whole, value(b))
  } else {
    multiply_both_sides(value(quotient), whole + 1, value(b))
  }

  quotient
}

pub simd fn Wide.set_root(edit self, square: Wide) -> F64 {
  claim identical(result, double_of(self))
  claim rounding.is_root(self, square)

  if square.kind is :zero { return @set(square) }
  if square.is_negative { return @set(nan) }
  if square.kind is not :finite { return @set(square) }

  // The significand is scaled by 2^512 or 2^511, whichever leaves an even exponent.
  odd = square.exponent & 1
  var rest = scaled_for_root(square.significand, odd)
  root = limbs.square_root(edit rest)
  guard = if is_over_half(rest, root) { top_bit + 1 } else { 0 }
  [l0, l1, l2, l3, l4, l5, l6, l7] = root
  number = [guard, l0, l1, l2, l3, l4, l5, l6, l7]
  prove value(number) == value(root) * (1 << 64) + guard
  nearest = @set_rounded_limbs(false, (square.exponent + odd - precision) / 2, number)
  proof rounding.root_rounds(self, square, odd, value(root), limbs.lowest(rest, 9))
  nearest
}

inline fn scaled_for_root(row: limbs.Row, odd: Int) -> [u64; 16] {
  require 0 <= odd <= 1

  claim value(result) == value(row) * (1 << (512 - odd))

  [l0, l1, l2, l3, l4, l5, l6, l7] = limbs.row_shifted_down(row, 0, odd)
  scaled = [0, 0, 0, 0, 0, 0, 0, limbs.shifted_down(row[0], 0, odd), l0, l1, l2, l3, l4, l5, l6, l7]
  prove value(scaled) == value(row) * (1 << (512 - odd)) by { cases odd == 0 }
  scaled
}

// Says if the true root is more than a half above the whole one, which left this remainder.
inline fn is_over_half(rest: [u64; 16], root: limbs.Row) -> Bool {
  claim result == (limbs.lowest(rest, 9) > value(root))

  remainder = [rest[0], rest[1], rest[2], rest[3], rest[4], rest[5], rest[6], rest[7]]
  proof limbs.same_below(remainder, rest, 8)
  rest[8] != 0 or rest[7] > root[7] or (rest[7] == root[7] and limbs.compare(remainder, root) > 0)
}
