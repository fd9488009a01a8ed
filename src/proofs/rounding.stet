// Why rounding nine limbs gives what rounding the exact answer would.
part of rounding

// x is number × 2^(exponent - 64), rounded. The number has 575 or 576 bits.
pub spec fn rounds(x: Wide, is_negative: Bool, number: Int, exponent: Int) -> Bool {
  if number >= 1 << 575 {
    is_rounded_at(x, is_negative, number, 1 << 64, exponent)
  } else {
    is_rounded_at(x, is_negative, number, 1 << 63, exponent - 1)
  }
}

// A fraction that's between two halves rounds to the whole number between them.
proof fn between_halves(whole: Int, top: Int, bottom: Int) {
  require bottom > 0, whole >= 1
  require (2 * whole - 1) * bottom <= 2 * top <= (2 * whole + 1) * bottom
  require whole % 2 == 0 or (2 * whole - 1) * bottom < 2 * top < (2 * whole + 1) * bottom

  claim nearest_whole(top, bottom) == whole

  mul_monotonic(1, whole, bottom)
  if top >= whole * bottom {
    division_is_unique(top, bottom, whole, top - whole * bottom)
  } else {
    division_is_unique(top, bottom, whole - 1, top - (whole - 1) * bottom)
  }
}

proof fn scaled(
  x: Wide,
  is_negative: Bool,
  top: Int,
  bottom: Int,
  exponent: Int,
  scaling: Scaling,
) {
  require scaling.up >= 0, scaling.down >= 0
  require is_rounded_at(
    x,
    is_negative,
    top * (1 << scaling.up),
    bottom * (1 << scaling.down),
    exponent - scaling.up + scaling.down,
  )

  claim is_rounded(x, is_negative, top, bottom, exponent)

  unfold is_rounded(x, is_negative, top, bottom, exponent)
}

// No half, and no power of two, is between a fraction and its sticky whole number.
proof fn sticky_at(
  x: Wide,
  is_negative: Bool,
  number: Int,
  exponent: Int,
  top: Int,
  bottom: Int,
  bits: Int,
) {
  require bits == 63 or bits == 64, bottom > 0, limbs.is_sticky(number, top, bottom)
  require is_rounded_at(x, is_negative, number, 1 << bits, exponent)

  claim is_rounded_at(x, is_negative, top, bottom * (1 << bits), exponent)

  cases bits == 63
  whole = nearest_whole(number, 1 << bits)
  (half, slack) = (1 << (bits - 1), number % 2)
  mul_monotonic((1 << bits) * (1 << 511), number - slack, bottom)
  mul_monotonic(number + 1, (1 << bits) * (1 << 512), bottom)
  mul_monotonic((2 * whole - 1) * half + max(slack, whole % 2), number, bottom)
  mul_monotonic(number, (2 * whole + 1) * half - max(slack, whole % 2), bottom)
  between_halves(whole, top, bottom * (1 << bits))
}

// The number stands for the exact answer, top / bottom × 2^exponent, once that has been scaled.
pub proof fn sticky_rounds(
  x: Wide,
  is_negative: Bool,
  number: Int,
  top: Int,
  bottom: Int,
  exponent: Int,
  up: Int,
  down: Int,
) {
  require up >= 0, down >= 0, bottom > 0
  require limbs.is_sticky(number, top * (1 << up), bottom * (1 << down))
  require rounds(x, is_negative, number, exponent - up + down + 64)

  claim is_rounded(x, is_negative, top, bottom, exponent)

  bits = if number >= 1 << 575 { 64 } else { 63 }
  mul_monotonic(1, bottom, 1 << down)
  sticky_at(
    x,
    is_negative,
    number,
    exponent - up + down + bits,
    top * (1 << up),
    bottom * (1 << down),
    bits,
  )
  shift_of_sum(down, bits)
  multiply_both_sides(1 << (down + bits), (1 << down) * (1 << bits), bottom)
  scaled(x, is_negative, top, bottom, exponent, Scaling { up, down: down + bits })
}

// The same, for a number that's exact, and was shifted left before it was rounded.
pub proof fn exact_rounds(
  x: Wide,
  is_negative: Bool,
  number: Int,
  shift: Int,
  top: Int,
  exponent: Int,
  up: Int,
  down: Int,
) {
  require up >= 0, down >= 0, shift >= 0, number * (1 << down) == top * (1 << up)
  require rounds(x, is_negative, number * (1 << shift), exponent - up + down + 64 - shift)

  claim is_rounded(x, is_negative, top, 1, exponent)

  shift_of_sum(up, shift)
  multiply_both_sides(1 << (up + shift), (1 << up) * (1 << shift), top)
  multiply_both_sides(number * (1 << down), top * (1 << up), 1 << shift)
  sticky_rounds(x, is_negative, number * (1 << shift), top, 1, exponent, up + shift, down)
}

// Rounding only changes the lowest limb, unless that carries.
pub proof fn rounds_in_lowest_limb(x: Wide, row: limbs.Row, guard: u64) {
  require row[7] >= limbs.top_bit, x.kind is :finite
  require every k in 1..8 { x.significand[k] == row[k] }
  require x.significand[0] == row[0] + Int((guard | (row[0] & 1)) > limbs.top_bit)

  claim rounds(x, x.is_negative, limbs.value(row) * (1 << 64) + guard, x.exponent)

  is_up = guard > 1 << 63 or (guard == 1 << 63 and row[0] % 2 == 1)
  prove is_up == ((guard | (row[0] & 1)) > limbs.top_bit)
  prove digits(x) == limbs.value(row) + Int(is_up)
  limbs.parity(row, 8)
  has_512_bits(x)
  division_is_unique(limbs.value(row) * (1 << 64) + guard, 1 << 64, limbs.value(row), guard)
  prove nearest_whole(limbs.value(row) * (1 << 64) + guard, 1 << 64) == digits(x)
}

// The sum or the difference of two sizes, in units of the smaller one's last place.
pub spec fn combined(large: Wide, small: Wide, is_difference: Bool) -> Int {
  require large.exponent >= small.exponent

  digits(large) * (1 << (large.exponent - small.exponent)) + signed_digits(small, is_difference)
}

pub spec fn is_combined(
  x: Wide,
  is_negative: Bool,
  large: Wide,
  small: Wide,
  is_difference: Bool,
) -> Bool {
  require large.exponent >= small.exponent

  exact = combined(large, small, is_difference)
  if exact == 0 {
    x == wide.zero
  } else {
    exact > 0 and is_rounded(x, is_negative, exact, 1, small.exponent)
  }
}

pub spec fn is_no_smaller(large: Wide, small: Wide) -> Bool {
  large.kind is :finite
    and small.kind is :finite
    and (large.exponent > small.exponent
      or (large.exponent == small.exponent and digits(large) >= digits(small)))
}

pub proof fn has_512_bits(x: Wide) {
  require x.kind is :finite

  claim 1 << 511 <= digits(x) < 1 << 512
  claim x.significand[7] * (1 << 448) <= digits(x) < (x.significand[7] + 1) * (1 << 448)
}

// A number that's exact may have lost any of its leading bits, or all of them.
pub proof fn exact_combination(
  x: Wide,
  is_negative: Bool,
  large: Wide,
  small: Wide,
  is_difference: Bool,
  number: Int,
) {
  require large.exponent >= small.exponent, number >= 0
  require number * (1 << (large.exponent - small.exponent))
    == combined(large, small, is_difference) * (1 << 64)
  require if number == 0 {
    x == wide.zero
  } else {
    any shift in 0..576 {
      rounds(x, is_negative, number * (1 << shift), large.exponent - shift)
    }
  }

  claim is_combined(x, is_negative, large, small, is_difference)

  (exact, gap) = (combined(large, small, is_difference), large.exponent - small.exponent)
  if number > 0 {
    mul_monotonic(1, number, 1 << gap)
    prove every shift in 0..576 {
      if rounds(x, is_negative, number * (1 << shift), large.exponent - shift) {
        is_rounded(x, is_negative, exact, 1, small.exponent)
      }
    } by {
      exact_rounds(x, is_negative, number, shift, exact, small.exponent, 64, gap)
    }
  }
}

// `halvings` is 1 if the sum carried out of the top, and so was halved.
pub proof fn sticky_combination(
  x: Wide,
  is_negative: Bool,
  large: Wide,
  small: Wide,
  is_difference: Bool,
  number: Int,
  halvings: Int,
) {
  require large.exponent >= small.exponent, halvings == 0 or halvings == 1
  require limbs.is_sticky(
    number,
    combined(large, small, is_difference) * (1 << 64),
    (1 + halvings) * (1 << (large.exponent - small.exponent)),
  )
  require rounds(x, is_negative, number, large.exponent + halvings)

  claim is_combined(x, is_negative, large, small, is_difference)

  (exact, gap) = (combined(large, small, is_difference), large.exponent - small.exponent)
  shift_of_sum(gap, halvings)
  prove 1 << (gap + halvings) == (1 + halvings) * (1 << gap)
  mul_monotonic(2, number, 1 << (gap + halvings))
  sticky_rounds(x, is_negative, number, exact, 1, small.exponent, 64, gap + halvings)
}

// An even number can be added to a sticky one, or have it taken away.
pub proof fn sticky_offset(even: Int, whole: Int, top: Int, bottom: Int) {
  require even >= 0, even % 2 == 0, whole >= 0, limbs.is_sticky(whole, top, bottom)

  claim limbs.is_sticky(even + whole, even * bottom + top, bottom)
  claim if whole <= even { limbs.is_sticky(even - whole, even * bottom - top, bottom) }
}

pub proof fn sticky_half(half: Int, whole: Int, top: Int, bottom: Int) {
  require bottom > 0,
    half >= 0,
    limbs.is_sticky(whole, top, bottom),
    limbs.is_sticky(half, whole, 2)

  claim limbs.is_sticky(half, top, 2 * bottom)

  cases whole - 2 * half == 0, whole - 2 * half == 1
  multiply_both_sides(whole, 2 * half + (whole - 2 * half).sign(), bottom)
}

// Aligning the smaller number is exact if it moves by no more than a limb. Otherwise it's so small
// that taking it away can only cancel one bit.
pub proof fn aligned_size(aligned: Int, large: Wide, small: Wide) {
  require is_no_smaller(large, small), aligned >= 0
  require limbs.is_sticky(
    aligned,
    digits(small) * (1 << 64),
    1 << (large.exponent - small.exponent),
  )

  claim aligned <= digits(large) * (1 << 64)
  claim aligned * (1 << (large.exponent - small.exponent)) == digits(small) * (1 << 64)
    or aligned <= 1 << 574

  gap = large.exponent - small.exponent
  has_512_bits(large)
  has_512_bits(small)
  if gap >= 2 {
    shift_of_sum(2, gap - 2)
    prove 1 << gap >= 4
    prove (aligned - 1) * (1 << gap) < 1 << 576
    if aligned >= 1 { mul_monotonic(4, 1 << gap, aligned - 1) }
    prove aligned <= 1 << 574
  } else if gap == 1 {
    prove aligned == digits(small) * (1 << 63)
  } else {
    prove aligned == digits(small) * (1 << 64)
  }
}

// The number, of 575 or 576 bits, is more than 16 from any tie.
pub spec fn is_clear_of_ties(number: Int) -> Bool {
  if number >= 1 << 575 {
    (number % (1 << 64) - (1 << 63)).abs() > 16
  } else {
    (number % (1 << 63) - (1 << 62)).abs() > 16
  }
}

// The fraction may be just past a power of two that the number is just short of. Both round to it.
proof fn rough_at(
  x: Wide,
  is_negative: Bool,
  number: Int,
  exponent: Int,
  top: Int,
  bottom: Int,
  bits: Int,
) {
  require bits == 63 or bits == 64, bottom > 0, number * bottom <= top <= (number + 16) * bottom
  require is_rounded_at(x, is_negative, number, 1 << bits, exponent)
  require (number % (1 << bits) - (1 << (bits - 1))).abs() > 16

  claim is_rounded_at(x, is_negative, top, bottom * (1 << bits), exponent)
    or is_rounded_at(x, is_negative, top, 2 * bottom * (1 << bits), exponent + 1)

  cases bits == 63
  (whole, half) = (nearest_whole(number, 1 << bits), 1 << (bits - 1))
  mul_monotonic((1 << bits) * (1 << 511), number, bottom)
  mul_monotonic((2 * whole - 1) * half + 1, number, bottom)
  mul_monotonic(number + 17, (2 * whole + 1) * half, bottom)
  if top < bottom * (1 << bits) * (1 << 512) {
    between_halves(whole, top, bottom * (1 << bits))
  } else {
    mul_monotonic(number + 1, (1 << bits) * (1 << 512), bottom)
    if number + 17 <= (1 << bits) * (1 << 512) {
      mul_monotonic(number + 17, (1 << bits) * (1 << 512), bottom)
    }

    prove whole == 1 << 512
    between_halves(1 << 511, top, 2 * bottom * (1 << bits))
  }
}

// The number is at most 16 short of the exact answer, once that has been scaled.
pub proof fn rough_rounds(
  x: Wide,
  is_negative: Bool,
  number: Int,
  top: Int,
  bottom: Int,
  exponent: Int,
  up: Int,
  down: Int,
) {
  require up >= 0, down >= 0, bottom > 0, is_clear_of_ties(number)
  require number * (bottom * (1 << down))
    <= top * (1 << up)
    <= (number + 16) * (bottom * (1 << down))
  require rounds(x, is_negative, number, exponent - up + down + 64)

  claim is_rounded(x, is_negative, top, bottom, exponent)

  bits = if number >= 1 << 575 { 64 } else { 63 }
  mul_monotonic(1, bottom, 1 << down)
  rough_at(
    x,
    is_negative,
    number,
    exponent - up + down + bits,
    top * (1 << up),
    bottom * (1 << down),
    bits,
  )
  more = if is_rounded_at(
    x,
    is_negative,
    top * (1 << up),
    bottom * (1 << down) * (1 << bits),
    exponent - up + down + bits,
  ) {
    bits
  } else {
    bits + 1
  }

  prove 1 << (bits + 1) == 2 * (1 << bits)
  shift_of_sum(down, more)
  multiply_both_sides(1 << (down + more), (1 << down) * (1 << more), bottom)
  prove is_rounded_at(
    x,
    is_negative,
    top * (1 << up),
    bottom * (1 << (down + more)),
    exponent - up + down + more,
  ) by {
    cases bits == 63, more == bits
  }

  scaled(x, is_negative, top, bottom, exponent, Scaling { up, down: down + more })
}

// A quotient of significands is more than 1/2 by far more than a rough one can be short.
pub proof fn quotient_has_575_bits(quotient: Int, a: Wide, b: Wide) {
  require a.kind is :finite,
    b.kind is :finite,
    digits(a) * (1 << 575) <= (quotient + 16) * digits(b)

  claim quotient >= 1 << 574

  has_512_bits(a)
  has_512_bits(b)
  if quotient < 1 << 574 { mul_monotonic(quotient + 16, (1 << 574) + 16, digits(b)) }
}

// (root + 1/2)² is root² + root + 1/4, so the remainder says which side of a half the true root is
// on.
pub proof fn root_rounds(x: Wide, a: Wide, odd: Int, root: Int, remainder: Int) {
  require a.kind is :finite, not a.is_negative, 0 <= odd <= 1, (a.exponent + odd) % 2 == 0
  require root >= 1 << 511, 0 <= remainder <= 2 * root
  require digits(a) * (1 << (512 - odd)) == root * root + remainder
  require rounds(
    x,
    false,
    root * (1 << 64) + if remainder > root { (1 << 63) + 1 } else { 0 },
    (a.exponent + odd - 512) / 2,
  )

  claim is_root(x, a)

  has_512_bits(a)
  square = root * root + remainder
  if odd == 0 {
    prove square == digits(a) * (1 << 512)
  } else {
    prove square == digits(a) * (1 << 511)
  }

  whole = root + Int(remainder > root)
  prove (2 * whole - 1) * (2 * whole - 1) < 4 * square < (2 * whole + 1) * (2 * whole + 1) by {
    cases remainder > root
  }

  if whole >= 1 << 512 {
    product_grows((1 << 513) - 1, (1 << 513) - 1, 2 * whole - 1, 2 * whole - 1)
  }

  prove x.kind is :finite and digits(x) == whole and a.exponent - 2 * x.exponent == 512 - odd
  limbs.equal_squares(2 * digits(x) - 1, 2 * whole - 1)
  limbs.equal_squares(2 * digits(x) + 1, 2 * whole + 1)
}
