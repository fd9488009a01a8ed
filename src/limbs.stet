// Whole numbers as fixed runs of 64-bit limbs, with the lowest limb first.

pub const top_bit: u64 = 1 << 63

// Adds `other` to `total`, and returns true if that carries out of the top.
pub inline fn add(edit total: [u64], other: [u64]) -> Bool {
  require total.size == other.size

  var carry: u64 = 0
  for i in 0..total.size {
    partial = total[i] +% other[i]
    total[i] = partial +% carry
    carry = u64(partial < other[i]) | u64(total[i] < partial)
  }

  carry != 0
}

// Subtracts `other` from `total`, which must be at least as large.
pub inline fn subtract(edit total: [u64], other: [u64]) {
  require total.size == other.size

  var borrow: u64 = 0
  for i in 0..total.size {
    before = total[i]
    partial = before -% other[i]
    total[i] = partial -% borrow
    borrow = u64(before < other[i]) | u64(partial < borrow)
  }
}

// Adds 1, and returns true if that carries out of the top.
pub inline fn increment(edit number: [u64]) -> Bool {
  for edit limb in number {
    limb = limb +% 1
    if limb != 0 { return false }
  }

  true
}

// Returns -1, 0 or 1 as `a` is less than, equal to or greater than `b`.
pub inline fn compare(a: [u64], b: [u64]) -> Int {
  require a.size == b.size

  for i in reverse 0..a.size {
    if a[i] != b[i] {
      return if a[i] < b[i] { -1 } else { 1 }
    }
  }

  0
}

pub inline fn is_zero(number: [u64]) -> Bool { number.all(limb => limb == 0) }

// Shifts right. If any 1 falls off the end, the lowest bit is set, so that a later rounding can
// tell an exact half from a little more than half.
pub inline fn shift_right_sticky(edit number: [u64], distance: Int) {
  require distance >= 0, number.size > 0

  whole = min(distance / 64, number.size)
  bits = distance % 64
  var lost: u64 = 0
  if whole > 0 {
    for i in 0..whole { lost |= number[i] }
    for i in 0..number.size {
      number[i] = if i + whole < number.size { number[i + whole] } else { 0 }
    }
  }

  if bits > 0 {
    lost |= number[0] <<% (64 - bits)
    for i in 1..number.size {
      number[i - 1] = (number[i - 1] >> bits) | (number[i] <<% (64 - bits))
    }

    number[number.size - 1] >>= bits
  }

  number[0] |= u64(lost != 0)
}

// Shifts left until the top bit is set, and returns the distance. Returns none for zero.
pub inline fn normalize(edit number: [u64]) -> Int? {
  highest = try number.find_last_where(limb => limb != 0)
  whole = number.size - 1 - highest
  bits = number[highest].leading_zeros()
  if whole > 0 {
    for i in reverse 0..number.size {
      number[i] = if i >= whole { number[i - whole] } else { 0 }
    }
  }

  if bits > 0 {
    for i in reverse 1..number.size {
      number[i] = (number[i] <<% bits) | (number[i - 1] >> (64 - bits))
    }

    number[0] = number[0] <<% bits
  }

  64 * whole + bits
}
