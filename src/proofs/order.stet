// Why two wide floats are in the order of their doubles, wherever those differ.
part of rounding

const infinite_bits = 0x7ff0_0000_0000_0000

// The top limb, with its lowest bit set if any other limb isn't 0.
pub spec fn sticky_top(x: Wide) -> Int {
  claim x.significand[7] <= result < 1 << 64

  x.significand[7] + Int(limbs.lowest(x.significand, 7) != 0 and x.significand[7] % 2 == 0)
}

// The bits of the double that a top limb rounds to, if its top bit is worth 2^power.
pub spec fn size_bits(power: Int, top: Int) -> Int {
  if power > 1023 { return infinite_bits }
  if power < -1075 { return 0 }
  if power >= -1022 {
    return (power + 1022) * (1 << 52) + nearest_whole(top, 1 << 11)
  }

  nearest_whole(top, 1 << (-1011 - power))
}

spec fn bits_of(x: Wide) -> Int {
  claim 0 <= result <= infinite_bits by {
    if x.kind is :finite { between_powers(x.exponent + 511, sticky_top(x)) }
  }

  match x.kind {
    :zero => 0
    :finite => size_bits(x.exponent + 511, sticky_top(x))
    :infinite | :nan => infinite_bits
  }
}

// The double that stands for a wide float.
pub spec fn double_of(x: Wide) -> F64 {
  opaque

  if x.kind is :nan { return F64.nan() }
  size = F64.from_bits(u64(bits_of(x)))
  if x.is_negative { -size } else { size }
}

// The bits of 2^power, or of 0 or infinity if it's out of range.
spec fn power_bits(power: Int) -> Int {
  claim 0 <= result <= infinite_bits

  if power > 1023 { return infinite_bits }
  if power < -1074 { return 0 }
  if power >= -1022 { (power + 1023) * (1 << 52) } else { 1 << (power + 1074) }
}

proof fn between_powers(power: Int, top: Int) {
  require 1 << 63 <= top < 1 << 64

  claim power_bits(power) <= size_bits(power, top) <= power_bits(power + 1)

  if -1075 <= power < -1022 {
    prove power_bits(power) <= size_bits(power, top) <= power_bits(power + 1) by { cases power }
  }
}

proof fn powers_grow(low: Int, high: Int) {
  require low <= high
  decreases high - low

  claim power_bits(low) <= power_bits(high)

  if low < high { powers_grow(low + 1, high) }
}

proof fn nearest_grows(low: Int, high: Int, bottom: Int) {
  require 0 <= low <= high, bottom > 0

  claim nearest_whole(low, bottom) <= nearest_whole(high, bottom)

  if low / bottom > high / bottom { mul_monotonic(high / bottom + 1, low / bottom, bottom) }
  if low / bottom == high / bottom { multiply_both_sides(low / bottom, high / bottom, bottom) }
}

proof fn bits_grow(large: Wide, small: Wide) {
  require is_no_smaller(large, small)

  claim bits_of(large) >= bits_of(small)

  (high, low) = (large.exponent + 511, small.exponent + 511)
  if high > low {
    between_powers(high, sticky_top(large))
    between_powers(low, sticky_top(small))
    powers_grow(low + 1, high)
  } else {
    prove sticky_top(large) >= sticky_top(small)
    nearest_grows(sticky_top(small), sticky_top(large), 1 << max(-1011 - high, 11))
  }
}

// A larger exponent makes a larger size, whatever the digits are.
pub proof fn sizes_in_order(large: Wide, small: Wide) {
  require large.kind is :finite, small.kind is :finite

  claim if large.exponent > small.exponent {
    digits(large) * (1 << (large.exponent - small.exponent)) > digits(small) > 0
  }

  claim digits(large) > 0

  has_512_bits(large)
  has_512_bits(small)
  if large.exponent > small.exponent {
    shift_of_sum(1, large.exponent - small.exponent - 1)
    mul_monotonic(2, 1 << (large.exponent - small.exponent), digits(large))
  }
}

// Rounding to a double never reverses an order.
pub proof fn doubles_keep_order(a: Wide, b: Wide) {
  claim if double_of(a) < double_of(b) { order(a, b) == -1 }
  claim if double_of(a) > double_of(b) { order(a, b) == 1 }

  unfold double_of(a)
  unfold double_of(b)
  if a.kind is :finite and b.kind is :finite {
    sizes_in_order(a, b)
    sizes_in_order(b, a)
    if is_no_smaller(a, b) { bits_grow(a, b) }
    if is_no_smaller(b, a) { bits_grow(b, a) }
  }

  floats_grow(u64(bits_of(a)), u64(bits_of(b)))
  floats_grow(u64(bits_of(b)), u64(bits_of(a)))
}

proof fn floats_grow(low: u64, high: u64) {
  require low <= infinite_bits, high <= infinite_bits

  claim F64.from_bits(low) >= 0.0
  claim if low <= high { F64.from_bits(low) <= F64.from_bits(high) }
}
