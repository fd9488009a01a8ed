// Whole numbers as fixed runs of 64-bit limbs, with the lowest limb first.

pub const top_bit: u64 = 1 << 63

// Adds `other` to `total`, and returns true if that carries out of the top.
pub inline fn add(edit total: [u64], other: [u64]) -> Bool {
  require total.size == other.size

  var carry: u64 = 0
  for i in 0..total.size {
    partial = total[i] +% other[i]
    total[i] = partial +% carry
    carry = u64(partial < other[i]) | u64(total[i] < partial)
  }

  carry != 0
}

// Subtracts `other` from `total`, which must be at least as large.
pub inline fn subtract(edit total: [u64], other: [u64]) {
  require total.size == other.size

  var borrow: u64 = 0
  for i in 0..total.size {
    before = total[i]
    partial = before -% other[i]
    total[i] = partial -% borrow
    borrow = u64(before < other[i]) | u64(partial < borrow)
  }
}

// Adds 1, and returns true if that carries out of the top.
pub inline fn increment(edit number: [u64]) -> Bool {
  for edit limb in number {
    limb = limb +% 1
    if limb != 0 { return false }
  }

  true
}

// Returns -1, 0 or 1 as `a` is less than, equal to or greater than `b`.
pub inline fn compare(a: [u64], b: [u64]) -> Int {
  require a.size == b.size

  for i in reverse 0..a.size {
    if a[i] != b[i] {
      return if a[i] < b[i] { -1 } else { 1 }
    }
  }

  0
}

pub inline fn is_zero(number: [u64]) -> Bool { number.all(limb => limb == 0) }

// Shifts right. If any 1 falls off the end, the lowest bit is set, so that a later rounding can
// tell an exact half from a little more than half.
pub inline fn shift_right_sticky(edit number: [u64], distance: Int) {
  require distance >= 0, number.size > 0

  whole = min(distance / 64, number.size)
  bits = distance % 64
  var lost: u64 = 0
  if whole > 0 {
    for i in 0..whole { lost |= number[i] }
    for i in 0..number.size {
      number[i] = if i + whole < number.size { number[i + whole] } else { 0 }
    }
  }

  if bits > 0 {
    lost |= number[0] <<% (64 - bits)
    for i in 1..number.size {
      number[i - 1] = (number[i - 1] >> bits) | (number[i] <<% (64 - bits))
    }

    number[number.size - 1] >>= bits
  }

  number[0] |= u64(lost != 0)
}

// Shifts left until the top bit is set, and returns the distance. Returns none for zero.
pub inline fn normalize(edit number: [u64]) -> Int? {
  highest = try number.find_last_where(limb => limb != 0)
  whole = number.size - 1 - highest
  bits = number[highest].leading_zeros()
  if whole > 0 {
    for i in reverse 0..number.size {
      number[i] = if i >= whole { number[i - whole] } else { 0 }
    }
  }

  if bits > 0 {
    for i in reverse 1..number.size {
      number[i] = (number[i] <<% bits) | (number[i - 1] >> (64 - bits))
    }

    number[0] = number[0] <<% bits
  }

  64 * whole + bits
}

// Sets `product` to a × b.
pub inline fn multiply(edit product: [u64], a: [u64], b: [u64]) {
  require product.size == a.size + b.size

  product.fill(0)
  for i, factor in b {
    if factor == 0 { continue }  // A number that came from a double has only one limb in use.
    var carry: u64 = 0
    for j in 0..a.size {
      (high, low) = multiply_add(a[j], factor, carry)
      product[i + j] = product[i + j] +% low
      carry = high +% u64(product[i + j] < low)
    }

    product[i + a.size] = carry
  }
}

// Returns the high and low limbs of a × b + extra.
inline fn multiply_add(a: u64, b: u64, extra: u64) -> (u64, u64) {
  low = (a *% b) +% extra
  (a.mul_high(b) +% u64(low < extra), low)
}

// Subtracts other × factor from `total`, which has one limb more than `other`. Returns true if the
// result is negative, and so has wrapped around.
inline fn subtract_multiple(edit total: [u64], other: [u64], factor: u64) -> Bool {
  require total.size == other.size + 1

  var borrow: u64 = 0
  for i in 0..other.size {
    (high, low) = multiply_add(other[i], factor, borrow)
    borrow = high +% u64(total[i] < low)
    total[i] = total[i] -% low
  }

  top = total[other.size]
  total[other.size] = top -% borrow
  top < borrow
}

// Adds `other` to a total that has wrapped around, and returns true if it's no longer negative.
inline fn add_back(edit total: [u64], other: [u64]) -> Bool {
  require total.size == other.size + 1

  add(edit total[..other.size], other) and increment(edit total[other.size..])
}

// Guesses a quotient's next limb from the leading limbs. The guess is never too small, and since
// the divisor's top bit is set, it's at most a few too large (Knuth, TAOCP 4.3.1).
inline fn guess_limb(high: u64, low: u64, divisor: u64) -> u64 {
  if high >= divisor { u64.max_value() } else { high.div_wide(low, divisor).0 }
}

// Long division, which leaves the remainder in `rest`. The quotient has to fit.
pub inline fn divide(edit quotient: [u64], edit rest: [u64], divisor: [u64]) {
  require divisor.size > 0, rest.size == quotient.size + divisor.size

  size = divisor.size
  for at in reverse 0..quotient.size {
    var limb = guess_limb(rest[at + size], rest[at + size - 1], divisor[size - 1])
    var is_too_large = subtract_multiple(edit rest[at..at + size + 1], divisor, limb)
    while is_too_large {
      limb -= 1
      is_too_large = not add_back(edit rest[at..at + size + 1], divisor)
    }

    quotient[at] = limb
  }
}

// Returns the whole square root of a two-limb number, by Newton's method from above.
fn root_of_two_limbs(high: u64, low: u64) -> u64 {
  var root = (high.isqrt() << 32) | 0xffff_ffff
  while high < root {
    quotient = high.div_wide(low, root).0
    if quotient >= root { break }
    root = quotient + (root - quotient) / 2
  }

  root
}

// Returns the whole square root of `rest`, and leaves the remainder there. This is the longhand
// method, with a limb for each digit: to add a limb to the root, take away (2 root + limb) × limb.
pub fn square_root(edit rest: [u64; 16]) -> [u64; 8] {
  require rest[15] >= 1 << 62

  var root = [u64(0); 8], twice = [u64(0); 9]
  root[7] = root_of_two_limbs(rest[15], rest[14])
  _ = subtract_multiple(edit rest[14..], root[7..], root[7])
  (twice[7], twice[8]) = (root[7] <<% 1, 1)
  for at in reverse 0..7 {
    half_high = (rest[at + 9] << 63) | (rest[at + 8] >> 1)
    half_low = (rest[at + 8] <<% 63) | (rest[at + 7] >> 1)
    var limb = guess_limb(half_high, half_low, root[7])
    edit window = rest[2 * at..at + 10]
    twice[at] = limb
    var is_too_large = subtract_multiple(edit window, twice[at..], limb)
    above = twice[at + 1]
    while is_too_large {
      // (root + 1)² is root² + (2 root + 1).
      limb -= 1
      (twice[at], twice[at + 1]) = ((limb <<% 1) | 1, above | (limb >> 63))
      is_too_large = not add_back(edit window, twice[at..])
    }

    root[at] = limb
    (twice[at], twice[at + 1]) = (limb <<% 1, above | (limb >> 63))
  }

  root
}
