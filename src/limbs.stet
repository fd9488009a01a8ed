// Whole numbers as fixed runs of 64-bit limbs, with the lowest limb first.
part proofs/limbs

import u128 { U128 }

pub const top_bit: u64 = 1 << 63

// What a 1 in limb n is worth.
pub spec fn weight(n: Int) -> Int {
  claim result >= 1

  if n <= 0 { 1 } else { (1 << 64) * weight(n - 1) }
}

// The number that the lowest n limbs make.
pub spec fn lowest(number: [u64], n: Int) -> Int {
  require n <= number.size

  claim 0 <= result < weight(n)

  if n <= 0 { 0 } else { lowest(number, n - 1) + number[n - 1] * weight(n - 1) }
}

pub spec fn value(number: [u64]) -> Int { lowest(number, number.size) }

// The whole number is exactly top / bottom, or else it's the odd one of the two on either side.
pub spec fn is_sticky(whole: Int, top: Int, bottom: Int) -> Bool {
  whole * bottom == top or (whole % 2 == 1 and (whole - 1) * bottom < top < (whole + 1) * bottom)
}

// Returns a + b + carry, and the carry out. The compiler turns a run of these into add-with-carry.
inline fn add_carrying(a: u64, b: u64, carry: u64) -> (u64, u64) {
  claim result.1 <= 1
  claim if carry <= 1 { result.0 + result.1 * (1 << 64) == a + b + carry }

  partial = a +% b
  total = partial +% carry
  (total, u64(partial < a) | u64(total < partial))
}

// Adds `other` to `total`, and returns true if that carries out of the top.
pub inline fn add(edit total: [u64], other: [u64]) -> Bool {
  require total.size == other.size

  claim value(total) + Int(result) * weight(total.size) == value(old total) + value(other)

  var carry: u64 = 0
  for i in 0..total.size {
    invariant carry <= 1 and every j in i..total.size { total[j] == (old total)[j] }
    invariant lowest(total, i) + carry * weight(i) == lowest(old total, i) + lowest(other, i)

    (total[i], carry) = add_carrying(total[i], other[i], carry)
  }

  carry != 0
}

// Subtracts `other` from `total`, which must be at least as large.
pub inline fn subtract(edit total: [u64], other: [u64]) {
  require total.size == other.size

  claim if value(old total) >= value(other) { value(total) == value(old total) - value(other) }

  var borrow: u64 = 0
  for i in 0..total.size {
    invariant borrow <= 1 and every j in i..total.size { total[j] == (old total)[j] }
    invariant lowest(total, i) - borrow * weight(i) == lowest(old total, i) - lowest(other, i)

    spec owed = borrow
    before = total[i]
    partial = before -% other[i]
    total[i] = partial -% borrow
    borrow = u64(before < other[i]) | u64(partial < borrow)
    prove total[i] - borrow * (1 << 64) == before - other[i] - owed
  }
}

// Adds 1, and returns true if that carries out of the top.
pub inline fn increment(edit number: [u64]) -> Bool {
  claim value(number) + Int(result) * weight(number.size) == value(old number) + 1

  for i in 0..number.size {
    invariant every j in i..number.size { number[j] == (old number)[j] }
    invariant lowest(number, i) + weight(i) == lowest(old number, i) + 1

    number[i] +%= 1
    if number[i] != 0 {
      proof same_above(number, old number, i + 1, number.size)
      return false
    }
  }

  true
}

// Returns -1, 0 or 1 as `a` is less than, equal to or greater than `b`.
pub inline fn compare(a: [u64], b: [u64]) -> Int {
  require a.size == b.size

  claim result == (value(a) - value(b)).sign()

  for i in reverse 0..a.size {
    if a[i] != b[i] {
      return if a[i] < b[i] { -1 } else { 1 }
    }
  }

  0
}

pub inline fn is_zero(number: [u64]) -> Bool {
  claim result == (value(number) == 0)

  proof zero_limbs(number, number.size)
  number.all(limb => limb == 0)
}

// Shifts right. If any 1 falls off the end, the lowest bit is set, so that a later rounding can
// tell an exact half from a little more than half.
pub inline fn shift_right_sticky(edit number: [u64], distance: Int) {
  require distance >= 0, number.size > 0

  claim is_sticky(value(number), value(old number), 1 << distance)

  whole = min(distance / 64, number.size)
  has_lost_limbs = whole > 0 and drop_limbs(edit number, whole)
  spec moved = value(number)
  bits = distance % 64
  has_lost_bits = bits > 0 and drop_bits(edit number, bits)
  proof two_drops(
    value(old number),
    moved,
    value(number),
    distance,
    whole,
    number.size,
    has_lost_limbs,
    has_lost_bits,
  )
  mark_inexact(edit number, has_lost_limbs or has_lost_bits)
}

// Sets the lowest bit, if the number has been cut short.
pub inline fn mark_inexact(edit number: [u64], is_inexact: Bool) {
  require number.size > 0

  claim value(number) == value(old number) + Int(is_inexact and value(old number) % 2 == 0)

  number[0] |= u64(is_inexact)
  proof {
    same_above(number, old number, 1, number.size)
    parity(old number, number.size)
  }
}

// The whole number is top / bottom, rounded down, and `is_inexact` says if that left anything.
spec fn is_quotient(whole: Int, is_inexact: Bool, top: Int, bottom: Int) -> Bool {
  whole * bottom <= top < (whole + 1) * bottom and is_inexact == (whole * bottom != top)
}

// These two shift right, and return true if any 1 falls off the end.
inline fn drop_limbs(edit number: [u64], whole: Size) -> Bool {
  require whole <= number.size

  claim is_quotient(value(number), result, value(old number), weight(whole))

  has_lost = not is_zero(number[..whole])
  for i in 0..number.size {
    invariant every j in 0..number.size {
      number[j]
        == if j >= i {
          (old number)[j]
        } else if j + whole < number.size {
          (old number)[j + whole]
        } else {
          0
        }
    }

    number[i] = if i + whole < number.size { number[i + whole] } else { 0 }
  }

  proof {
    moved_by_limbs(number, old number, whole, number.size)
    same_below(old number, (old number)[..whole], whole)
  }

  has_lost
}

inline fn drop_bits(edit number: [u64], bits: Int) -> Bool {
  require number.size > 0, 0 <= bits < 64

  claim is_quotient(value(number), result, value(old number), 1 << bits)

  lost = shifted_down(number[0], 0, bits)
  for i in 0..number.size {
    invariant every j in i..number.size { number[j] == (old number)[j] }
    invariant lowest(number, i) * (1 << bits) + (old number)[0] % (1 << bits)
      == lowest(old number, i) + ((old number).get(i) else 0) % (1 << bits) * weight(i)

    above = if i + 1 < number.size { number[i + 1] } else { 0 }
    spec limb = number[i]
    number[i] = shifted_down(above, number[i], bits)
    proof multiply_both_sides(
      number[i] * (1 << bits) + limb % (1 << bits),
      limb + above % (1 << bits) * (1 << 64),
      weight(i),
    )
  }

  lost != 0
}

// Returns the lower limb of a pair that's shifted right.
pub inline fn shifted_down(high: u64, low: u64, bits: Int) -> u64 {
  require 0 <= bits < 64

  claim result * (1 << bits) + low % (1 << bits) == low + high % (1 << bits) * (1 << 64) by {
    cases bits
  }

  (low >> bits) | ((high <<% 1) <<% (63 - bits))
}

// What a shift to the left pushes out of a limb.
pub spec fn spill(limb: u64, bits: Int) -> Int {
  require 0 <= bits < 64

  limb * (1 << bits) / (1 << 64)
}

// Returns the upper limb of a pair that's shifted left.
pub inline fn shifted_up(high: u64, low: u64, bits: Int) -> u64 {
  require 0 <= bits < 64

  claim result + spill(high, bits) * (1 << 64) == high * (1 << bits) + spill(low, bits) by {
    cases bits
  }

  (high <<% bits) | ((low >> 1) >> (63 - bits))
}

// A row of eight limbs fits in vector registers, so these work on all of its limbs at once.
pub type Row = [u64; 8]

// Shifts right, bringing in bits from the limb `above`.
pub inline fn row_shifted_down(row: Row, above: u64, bits: Int) -> Row {
  require 0 <= bits < 64

  claim value(result) * (1 << bits) + row[0] % (1 << bits)
    == value(row) + above % (1 << bits) * (1 << 512)
  claim result[7] == shifted_down(above, row[7], bits)

  var next = [u64(0); 8], shifted = [u64(0); 8]
  for k in 0..8 { next[k] = row[(k + 1) & 7] }
  for k in 0..8 {
    next[k] = if k == 7 { above } else { next[k] }
  }

  for k in 0..8 { shifted[k] = shifted_down(next[k], row[k], bits) }
  proof each_shifted_down(shifted, row, above, bits, 8)
  shifted
}

// Shifts left, bringing in bits from the limb `below`.
pub inline fn row_shifted_up(row: Row, below: u64, bits: Int) -> Row {
  require 0 <= bits < 64

  claim result[7] == shifted_up(row[7], row[6], bits)

  claim value(result) + spill(row[7], bits) * (1 << 512)
    == value(row) * (1 << bits) + spill(below, bits)

  var previous = [u64(0); 8], shifted = [u64(0); 8]
  for k in 0..8 { previous[k] = row[(k + 7) & 7] }
  for k in 0..8 {
    previous[k] = if k == 0 { below } else { previous[k] }
  }

  for k in 0..8 { shifted[k] = shifted_up(row[k], previous[k], bits) }
  proof each_shifted_up(shifted, row, below, bits, 8)
  shifted
}

const limb_bits: Row = [1, 2, 4, 8, 16, 32, 64, 128]

// Returns a + b, and true if that carries out of the top.
pub inline fn row_sum(a: Row, b: Row) -> (Row, Bool) {
  claim value(result.0) + Int(result.1) * (1 << 512) == value(a) + value(b)

  var total = [u64(0); 8]
  for k in 0..8 { total[k] = a[k] +% b[k] }
  spec partial = total
  carries = carries_into(
    limbs_where(k => total[k] < a[k]),
    limbs_where(k => total[k] == u64.max_value()),
    false,
  )
  for k in 0..8 {
    invariant every j in 0..8 {
      total[j] == if j < k and has_limb(carries, j) { partial[j] +% 1 } else { partial[j] }
    }

    total[k] = if (carries & limb_bits[k]) != 0 { total[k] +% 1 } else { total[k] }
  }

  proof carried(total, a, b, carries, 8)
  (total, carries >= 256)
}

// Returns a - b, less 1 more if `has_borrowed`. The result mustn't be negative.
pub inline fn row_difference(a: Row, b: Row, has_borrowed: Bool) -> Row {
  claim if value(a) >= value(b) + Int(has_borrowed) {
    value(result) == value(a) - value(b) - Int(has_borrowed)
  }

  var rest = [u64(0); 8]
  for k in 0..8 { rest[k] = a[k] -% b[k] }
  spec partial = rest
  borrows =
    carries_into(limbs_where(k => a[k] < b[k]), limbs_where(k => a[k] == b[k]), has_borrowed)
  for k in 0..8 {
    invariant every j in 0..8 {
      rest[j] == if j < k and has_limb(borrows, j) { partial[j] -% 1 } else { partial[j] }
    }

    rest[k] = if (borrows & limb_bits[k]) != 0 { rest[k] -% 1 } else { rest[k] }
  }

  proof carried(a, rest, b, borrows, 8)
  rest
}

spec fn has_limb(set: u64, k: Int) -> Bool {
  require 0 <= k <= 8

  ((set >> k) & 1) == 1
}

inline fn limbs_where(is_in: fn(Size) -> Bool) -> u32 {
  claim result < 256 and every k in 0..8 { has_limb(result, k) == is_in(k) }

  var set: u32 = 0
  for k in 0..8 {
    set |= if is_in(k) { u32(1) << k } else { 0 }
  }

  set
}

// There's a bit for each limb that starts a carry and for each that would pass one on, so one small
// addition finds every limb that gets one.
inline fn carries_into(starts: u32, passes: u32, has_carry_in: Bool) -> u64 {
  proved require starts < 256 and passes < 256
  proved require every k in 0..8 { not (has_limb(starts, k) and has_limb(passes, k)) }
  claim has_limb(result, 0) == has_carry_in and has_limb(result, 8) == (result >= 256)
  claim every k in 0..8 {
    has_limb(result, k + 1)
      == (has_limb(starts, k) or (has_limb(passes, k) and has_limb(result, k)))
  }

  u64(((starts <<% 1) +% u32(has_carry_in) +% passes) ^ passes)
}

// Shifts left until the top bit is set, and returns the distance. Returns none for zero.
pub inline fn normalize(edit number: [u64]) -> Int? {
  claim (result is none) == (value(old number) == 0)
  claim if result is some(distance) {
    0 <= distance < 64 * number.size
      and value(number) == value(old number) * (1 << distance)
      and number[number.size - 1] >= top_bit
  }

  proof zero_limbs(number, number.size)
  highest = try number.find_last_where(limb => limb != 0)
  whole = number.size - 1 - highest
  if whole > 0 { raise_limbs(edit number, whole) }
  bits = raise_bits(edit number)
  proof {
    weight_is_shift(whole)
    shift_of_sum(64 * whole, bits)
  }

  64 * whole + bits
}

inline fn raise_limbs(edit number: [u64], whole: Size) {
  proved require whole < number.size
    and every i in number.size - whole..number.size { number[i] == 0 }
  claim value(number) == value(old number) * weight(whole)
  claim number[number.size - 1] == (old number)[number.size - 1 - whole]

  for i in reverse 0..number.size {
    invariant every j in 0..number.size {
      number[j]
        == if j < i { (old number)[j] } else if j >= whole { (old number)[j - whole] } else { 0 }
    }

    number[i] = if i >= whole { number[i - whole] } else { 0 }
  }

  proof {
    moved_by_limbs(old number, number, whole, number.size)
    zero_limbs(number, whole)
  }
}

inline fn raise_bits(edit number: [u64]) -> Int {
  proved require number.size > 0 and number[number.size - 1] != 0
  claim 0 <= result < 64 and value(number) == value(old number) * (1 << result)
  claim number[number.size - 1] >= top_bit

  bits = number[number.size - 1].leading_zeros()
  proof fills_limb(number[number.size - 1])
  var below: u64 = 0
  for i in 0..number.size {
    invariant every j in i..number.size { number[j] == (old number)[j] }
    invariant if i > 0 { below == (old number)[i - 1] }
    invariant if i == number.size { number[i - 1] >= top_bit }
    invariant lowest(number, i) + spill(below, bits) * weight(i)
      == lowest(old number, i) * (1 << bits)

    limb = number[i]
    number[i] = shifted_up(limb, below, bits)
    proof multiply_both_sides(
      number[i] + spill(limb, bits) * (1 << 64),
      limb * (1 << bits) + spill(below, bits),
      weight(i),
    )
    below = limb
  }

  bits
}

// Sets `product` to a × b.
pub inline fn multiply(edit product: [u64], a: [u64], b: [u64]) {
  require product.size == a.size + b.size

  claim value(product) == value(a) * value(b)

  product.fill(0)
  proof zero_limbs(product, a.size)
  for i, factor in b {
    invariant lowest(product, i + a.size) == value(a) * lowest(b, i)

    spec before = product
    above = add_product(edit product[i..i + a.size], a, factor)
    spec added = product
    product[i + a.size] = above
    proof {
      window(before, i, i + a.size)
      window(added, i, i + a.size)
      same_below(before, added, i)
      same_below(product, added, i + a.size)
      weight_of_sum(i, a.size)
      multiply_both_sides(weight(i + a.size), weight(i) * weight(a.size), above)
      multiply_both_sides(
        value(added[i..i + a.size]) + above * weight(a.size),
        value(before[i..i + a.size]) + value(a) * factor,
        weight(i),
      )
      multiply_both_sides(lowest(b, i + 1), lowest(b, i) + factor * weight(i), value(a))
    }
  }
}

// Adds number × factor to the total, and returns the limb above it.
inline fn add_product(edit total: [u64], number: [u64], factor: u64) -> u64 {
  require total.size == number.size

  claim value(total) + result * weight(total.size) == value(old total) + value(number) * factor

  if factor == 0 { return 0 }  // A number that came from a double has only one limb in use.
  var carry: u64 = 0
  for i in 0..number.size {
    invariant every j in i..total.size { total[j] == (old total)[j] }
    invariant lowest(total, i) + carry * weight(i)
      == lowest(old total, i) + lowest(number, i) * factor

    spec owed = total[i] + number[i] * factor + carry
    (high, low) = multiply_add(number[i], factor, carry)
    total[i] +%= low
    carry = high +% u64(total[i] < low)
    proof {
      multiply_both_sides(total[i] + carry * (1 << 64), owed, weight(i))
      multiply_both_sides(lowest(number, i + 1), lowest(number, i) + number[i] * weight(i), factor)
    }
  }

  carry
}

// Sets `product`, which has one limb more than `number`, to number × factor.
pub inline fn multiply_by_limb(edit product: [u64], number: [u64], factor: u64) {
  require product.size == number.size + 1

  claim value(product) == value(number) * factor

  above = set_low_product(edit product[..number.size], number, factor)
  spec low = product
  product[number.size] = above
  proof same_below(product, low[..number.size], number.size)
}

// Sets the low limbs of number × factor, and returns the one above them.
inline fn set_low_product(edit product: [u64], number: [u64], factor: u64) -> u64 {
  require product.size == number.size

  claim value(product) + result * weight(number.size) == value(number) * factor
  claim result < u64.max_value()

  var carry: u64 = 0, high: u64 = 0
  for i in 0..number.size {
    invariant carry <= 1
    invariant lowest(product, i) + (high + carry) * weight(i) == lowest(number, i) * factor

    spec owed = number[i] * factor + high + carry
    both = u128.mul_wide(number[i], factor)
    (product[i], carry) = add_carrying(both.low, high, carry)
    high = both.high
    proof {
      multiply_both_sides(product[i] + (high + carry) * (1 << 64), owed, weight(i))
      multiply_both_sides(lowest(number, i + 1), lowest(number, i) + number[i] * weight(i), factor)
    }
  }

  proof {
    mul_monotonic(factor, u64.max_value(), value(number))
    if high + carry >= u64.max_value() {
      mul_monotonic(u64.max_value(), high + carry, weight(number.size))
    }
  }

  high +% carry
}

// Returns the top nine limbs of a × b, less at most 8, by leaving out the products of low limbs.
pub inline fn multiply_roughly(a: [u64; 8], b: [u64; 8]) -> [u64; 9] {
  claim value(result) * (1 << 448) <= value(a) * value(b) <= (value(result) + 8) * (1 << 448)
  claim value(result) >= value(a) * b[7]

  var sum = [u64(0); 10]  // limbs 6 to 15
  add_row<2>(edit sum, a, b[0], 0)
  add_row<3>(edit sum, a, b[1], 0)
  add_row<4>(edit sum, a, b[2], 0)
  add_row<5>(edit sum, a, b[3], 0)
  add_row<6>(edit sum, a, b[4], 0)
  add_row<7>(edit sum, a, b[5], 0)
  add_row<8>(edit sum, a, b[6], 0)
  add_row<8>(edit sum, a, b[7], 1)
  proof {
    left_out(a, 6, b[0])
    left_out(a, 5, b[1])
    left_out(a, 4, b[2])
    left_out(a, 3, b[3])
    left_out(a, 2, b[4])
    left_out(a, 1, b[5])
    left_out(a, 0, b[6])
    left_out(a, 0, b[7])
    times_row(value(a), b)
  }

  without_lowest(sum)
}

pub inline fn without_lowest(number: [u64; 10]) -> [u64; 9] {
  claim value(result) * (1 << 64) + number[0] == value(number)

  [_, l0, l1, l2, l3, l4, l5, l6, l7, l8] = number
  [l0, l1, l2, l3, l4, l5, l6, l7, l8]
}

// The number that a row makes without its lowest n limbs.
spec fn upper(number: Row, n: Int) -> Int {
  opaque

  require 0 <= n <= 8

  claim result >= 0

  value(number[n..])
}

// Adds factor × the top n limbs of `number` to a sum that has only n limbs from `at` on.
inline fn add_row<n>(edit sum: [u64; 10], number: [u64; 8], factor: u64, at: Size) {
  proved require at <= 1 and 1 <= n <= 8 and every i in at + n..10 { sum[i] == 0 }
  claim value(sum) == value(old sum) + upper(number, 8 - n) * factor * weight(at)
  claim every i in at + n + 1..10 { sum[i] == 0 }

  above = add_multiple<n>(edit sum, at, number, factor)
  spec added = sum
  sum[at + n] = above
  proof changed_limb(sum, added, at + n)
}

// Adds factor × the top n limbs of `number` to n limbs of the sum, and returns the limb above them.
inline fn add_multiple<n>(edit sum: [u64; 10], at: Size, number: [u64; 8], factor: u64) -> u64 {
  proved require at <= 1 and 1 <= n <= 8
  claim value(sum) + result * weight(at + n)
    == value(old sum) + upper(number, 8 - n) * factor * weight(at)
  claim every i in at + n..10 { sum[i] == (old sum)[i] }

  var row = [u64(0); n]
  high = set_low_product(edit row, number[8 - n..], factor)
  has_carried = add(edit sum[at..at + n], row)
  proof {
    unfold upper(number, 8 - n)
    changed_window(sum, old sum, at, at + n)
  }

  prove value(sum) + (high + Int(has_carried)) * weight(at + n)
      == value(old sum) + upper(number, 8 - n) * factor * weight(at) by {
    cases at == 0
  }

  high +% u64(has_carried)
}

inline fn multiply_by_pair(number: [u64; 8], factor: U128) -> [u64; 10] {
  claim value(result) == value(number) * factor.value()

  var product = [u64(0); 10]
  add_row<8>(edit product, number, factor.low, 0)
  add_row<8>(edit product, number, factor.high, 1)
  proof {
    left_out(number, 0, factor.low)
    left_out(number, 0, factor.high)
  }

  product
}

// Returns a little less than 2^639 / number, right to 120 bits, by one step of Newton's method.
inline fn reciprocal(number: [u64; 8]) -> U128 {
  require number[7] >= top_bit

  guess = (top_bit - 1).div_wide(u64.max_value(), number[7]).0 - 2
  reached = u128.mul_wide(number[7], guess).wrapping_add(U128 { low: number[6].mul_high(guess) })
  shortfall = U128 { high: top_bit - 1, low: u64.max_value() }.wrapping_sub(reached).shr(2).low
  step = u128.mul_wide(guess, shortfall).shr(61)
  U128 { high: guess }.wrapping_add(step).wrapping_sub(U128 { low: 3 })
}

// Returns 2^575 × a / b, less at most 16. Both have their top bits set. Nothing is proved of the
// reciprocal, so this returns none if it turns out too poor.
//
// Multiplying both by b's reciprocal leaves a divisor of 1 - e, where e is under 2^-64. So the
// quotient q is the dividend plus q × e, and each of its limbs, from the top, adds to those below.
pub inline fn divide_roughly(a: [u64; 8], b: [u64; 8]) -> [u64; 9]? {
  proved require value(a) < 2 * value(b)
  claim if result is some(quotient) {
    value(quotient) * value(b) <= value(a) * (1 << 575) <= (value(quotient) + 16) * value(b)
  }

  scale = reciprocal(b)
  e = try short_of_one(multiply_by_pair(b, scale))
  var q = multiply_by_pair(a, scale)
  proof mul_monotonic(value(a), 2 * value(b), scale.value())
  prove slack(q, e, 10) == -value(a) * scale.value() * (1 << 576)
  spread_limb<8>(edit q, e)
  spread_limb<7>(edit q, e)
  spread_limb<6>(edit q, e)
  spread_limb<5>(edit q, e)
  spread_limb<4>(edit q, e)
  spread_limb<3>(edit q, e)
  spread_limb<2>(edit q, e)
  spread_limb<1>(edit q, e)
  quotient = without_lowest(q)
  proof spread_is_quotient(
    value(a),
    value(b),
    scale.value(),
    value(e),
    value(q),
    lowest(q, 2),
    value(quotient),
  )
  quotient
}

// Returns how far twice this number is below 2^640, without the lowest limb.
inline fn short_of_one(half: [u64; 10]) -> Row? {
  claim if result is some(e) {
    1 <= (1 << 640) - 2 * value(half) - value(e) * (1 << 64) <= 1 << 64
  }

  var divisor = half
  if add(edit divisor, half) or divisor[9] != u64.max_value() { return none }
  [_, l1, l2, l3, l4, l5, l6, l7, l8, _] = divisor
  [~l1, ~l2, ~l3, ~l4, ~l5, ~l6, ~l7, ~l8]
}

// Adds e × limb n + 1 to the limbs below that one.
inline fn spread_limb<n>(edit q: [u64; 10], e: [u64; 8]) {
  proved require 1 <= n <= 8 and slack(q, e, n + 2) > value(e) * (1 << 640) - (1 << 1216)
  claim 0 <= slack(q, e, n + 1) - slack(old q, e, n + 2) <= 1 << 640

  spec (start, limb) = (q, q[n + 1])
  above = add_multiple<n>(edit q, 0, e, q[n + 1])
  spec added = q
  q[n] +%= above
  proof {
    changed_limb(q, added, n)
    same_above(q, start, n + 1, 10)
    left_out_of_spread(e, n, limb)
  }

  prove spread(q, n + 1) == spread(start, n + 2) + limb * weight(n + 1)
  if q[n] >= above {
    proof multiply_both_sides(
      spread(q, n + 1),
      spread(start, n + 2) + limb * weight(n + 1),
      value(e),
    )
    return
  }

  // The carry adds 1 to a limb that has been spread already, so that 1 is spread too.
  spec wrapped = q
  has_overflowed = spread_carry<n>(edit q, e)
  proof {
    left_out_of_spread(e, n, limb + 1)
    multiply_both_sides(
      spread(q, n + 1) + Int(has_overflowed) * (1 << 640),
      spread(start, n + 2) + (limb + 1) * weight(n + 1),
      value(e),
    )
  }

  prove value(q) + Int(has_overflowed) * (1 << 640) == value(start) + (limb + 1) * upper(e, 8 - n)
  prove not has_overflowed by {
    if has_overflowed { prove spread(q, n + 1) == 0 }
  }
}

inline fn spread_carry<n>(edit q: [u64; 10], e: [u64; 8]) -> Bool {
  proved require 1 <= n <= 8 and q[n] < u64.max_value()
  claim spread(q, n + 1) + Int(result) * (1 << 640) == spread(old q, n + 1) + weight(n + 1)
  claim lowest(q, n + 1) == lowest(old q, n + 1) + upper(e, 8 - n)
  claim if result { spread(q, n + 1) == 0 }

  has_overflowed = increment(edit q[n + 1..])
  spec raised = q
  proof {
    window(q, n + 1, 10)
    window(old q, n + 1, 10)
    same_below(q, old q, n + 1)
    unfold upper(e, 8 - n)
  }

  has_carried = add(edit q[..n], e[8 - n..])
  spec added = q
  q[n] += u64(has_carried)
  proof {
    same_below(q, added[..n], n)
    same_below(raised, raised[..n], n)
    same_above(q, raised, n + 1, 10)
  }

  has_overflowed
}

// Returns the high and low limbs of a × b + extra.
inline fn multiply_add(a: u64, b: u64, extra: u64) -> (u64, u64) {
  claim result.0 * (1 << 64) + result.1 == a * b + extra
  claim result.0 < u64.max_value() or result.1 == 0

  low = (a *% b) +% extra
  (a.mul_high(b) +% u64(low < extra), low)
}

// Subtracts other × factor from `total`, which has one limb more than `other`. Returns true if the
// result is negative, and so has wrapped around.
inline fn subtract_multiple(edit total: [u64], other: [u64], factor: u64) -> Bool {
  require total.size == other.size + 1

  claim value(total) - Int(result) * weight(total.size) == value(old total) - value(other) * factor

  var borrow: u64 = 0
  for i in 0..other.size {
    invariant every j in i..total.size { total[j] == (old total)[j] }
    invariant lowest(total, i) - borrow * weight(i)
      == lowest(old total, i) - lowest(other, i) * factor

    spec owed = total[i] - other[i] * factor - borrow
    (high, low) = multiply_add(other[i], factor, borrow)
    borrow = high +% u64(total[i] < low)
    total[i] = total[i] -% low
    proof {
      multiply_both_sides(total[i] - borrow * (1 << 64), owed, weight(i))
      multiply_both_sides(lowest(other, i + 1), lowest(other, i) + other[i] * weight(i), factor)
    }
  }

  top = total[other.size]
  total[other.size] = top -% borrow
  proof multiply_both_sides(
    total[other.size] - Int(top < borrow) * (1 << 64),
    top - borrow,
    weight(other.size),
  )
  top < borrow
}

// Adds `other` to a total that has wrapped around, and returns true if it's no longer negative.
inline fn add_back(edit total: [u64], other: [u64]) -> Bool {
  require total.size == other.size + 1

  claim value(total) + Int(result) * weight(total.size) == value(old total) + value(other)

  top = total[other.size]
  has_carried = add(edit total[..other.size], other)
  spec added = total
  total[other.size] = top +% u64(has_carried)
  is_restored = has_carried and top == u64.max_value()
  proof {
    same_below(total, added[..other.size], other.size)
    same_below(old total, (old total)[..other.size], other.size)
    multiply_both_sides(
      total[other.size] + Int(is_restored) * (1 << 64),
      top + Int(has_carried),
      weight(other.size),
    )
  }

  is_restored
}

// Guesses a quotient's next limb from the leading limbs. The guess is never too small, and since
// the divisor's top bit is set, it's at most a few too large (Knuth, TAOCP 4.3.1).
inline fn guess_limb(high: u64, low: u64, divisor: u64) -> u64 {
  claim result == u64.max_value() or high * (1 << 64) + low < (result + 1) * divisor

  if high >= divisor { u64.max_value() } else { high.div_wide(low, divisor).0 }
}

// Long division, which leaves the remainder in `rest`. The quotient has to fit.
pub inline fn divide(edit quotient: [u64], edit rest: [u64], divisor: [u64]) {
  require divisor.size > 0, rest.size == quotient.size + divisor.size

  proved require value(rest) < value(divisor) * weight(quotient.size)
  claim value(old rest) == value(quotient) * value(divisor) + lowest(rest, divisor.size)
  claim lowest(rest, divisor.size) < value(divisor)

  size = divisor.size
  for at in reverse 0..quotient.size {
    invariant lowest(rest, at + size) < value(divisor) * weight(at)
    invariant value(old rest)
      == (value(quotient) - lowest(quotient, at)) * value(divisor) + lowest(rest, at + size)

    spec (before, earlier) = (rest, quotient)
    proof {
      window(rest, at, at + size + 1)
      cancel_factor(value(rest[at..at + size + 1]), value(divisor) * (1 << 64), weight(at))
    }

    limb = quotient_limb(edit rest[at..at + size + 1], divisor)
    quotient[at] = limb
    spec left = value(rest[at..at + size + 1])
    proof {
      same_below(rest, before, at)
      window(rest, at, at + size + 1)
      top_is_clear(rest[at..at + size + 1])
      same_above(quotient, earlier, at + 1, quotient.size)
      mul_monotonic(left + 1, value(divisor), weight(at))
      multiply_both_sides(
        value(before[at..at + size + 1]),
        limb * value(divisor) + left,
        weight(at),
      )
      multiply_both_sides(
        value(quotient) - lowest(quotient, at),
        value(earlier) - lowest(earlier, at + 1) + limb * weight(at),
        value(divisor),
      )
    }
  }
}

// One step of long division, whose quotient is a single limb.
inline fn quotient_limb(edit rest: [u64], divisor: [u64]) -> u64 {
  require divisor.size > 0, rest.size == divisor.size + 1

  proved require value(rest) < value(divisor) * (1 << 64)
  claim value(old rest) == result * value(divisor) + value(rest) and value(rest) < value(divisor)

  size = divisor.size
  var limb = guess_limb(rest[size], rest[size - 1], divisor[size - 1])
  prove value(rest) < (limb + 1) * value(divisor) by {
    if limb < u64.max_value() {
      mul_monotonic(
        rest[size] * (1 << 64) + rest[size - 1] + 1,
        (limb + 1) * divisor[size - 1],
        weight(size - 1),
      )
      mul_monotonic(divisor[size - 1] * weight(size - 1), value(divisor), limb + 1)
      prove value(rest)
        == lowest(rest, size - 1) + (rest[size] * (1 << 64) + rest[size - 1]) * weight(size - 1)
    }
  }

  var is_too_large = subtract_multiple(edit rest, divisor, limb)
  while is_too_large {
    invariant value(rest) - Int(is_too_large) * weight(size + 1)
      == value(old rest) - limb * value(divisor)
    invariant value(old rest) < (limb + 1) * value(divisor)

    limb -= 1
    is_too_large = not add_back(edit rest, divisor)
  }

  limb
}

// Returns the whole square root of a two-limb number. A double's root is right to 50 bits, so one
// step of Newton's method from there leaves it at most 1 out.
inline fn root_of_two_limbs(square: U128) -> u64 {
  require square.high >= 1 << 62

  claim result * result <= square.value() < (result + 1) * (result + 1)

  var root = estimated_root(square.high, square.low)
  while square.less(u128.mul_wide(root, root)) { root -= 1 }
  while root < u64.max_value() and not square.less(u128.mul_wide(root + 1, root + 1)) {
    invariant root * root <= square.value()

    root += 1
  }

  root
}

inline fn estimated_root(high: u64, low: u64) -> u64 {
  require high >= 1 << 62

  if high == u64.max_value() { return u64.max_value() }
  estimate = (F64(Int(high >> 2)).sqrt() * 2147483648.0).to_int() else panic("it's about 2^62")
  above = u64(estimate + 4096).saturating_mul(4)
  quotient = high.div_wide(low, above).0
  if quotient >= above { above } else { quotient + (above - quotient) / 2 }
}

// Returns the whole square root of `rest`, and leaves the remainder there. This is the longhand
// method, with a limb for each digit: to add a limb to the root, take away (2 root + limb) × limb.
pub inline fn square_root(edit rest: [u64; 16]) -> [u64; 8] {
  require rest[15] >= 1 << 62

  claim value(old rest) == value(result) * value(result) + lowest(rest, 9)
  claim lowest(rest, 9) <= 2 * value(result) and result[7] >= top_bit

  var twice = [u64(0); 9]
  top = first_root_limb(edit rest, edit twice)
  l6 = root_limb<6>(edit rest, edit twice, top)
  l5 = root_limb<5>(edit rest, edit twice, top)
  l4 = root_limb<4>(edit rest, edit twice, top)
  l3 = root_limb<3>(edit rest, edit twice, top)
  l2 = root_limb<2>(edit rest, edit twice, top)
  l1 = root_limb<1>(edit rest, edit twice, top)
  root = [root_limb<0>(edit rest, edit twice, top), l1, l2, l3, l4, l5, l6, top]
  prove value(twice) == 2 * value(root)
  proof {
    equal_squares(value(twice), 2 * value(root))
    unfold is_rooted(rest, twice, top, 0)
    unfold square_of(rest, twice, 0)
  }

  root
}

inline fn first_root_limb(edit rest: [u64; 16], edit twice: [u64; 9]) -> u64 {
  require rest[15] >= 1 << 62

  claim is_rooted(rest, twice, result, 7) and square_of(rest, twice, 7) == 4 * value(old rest)
  claim value(twice) == 2 * result * weight(7) and result >= top_bit

  square = U128 { high: rest[15], low: rest[14] }
  top = root_of_two_limbs(square)
  proof if top < top_bit { product_grows(top + 1, top + 1, top_bit, top_bit) }
  left = square.wrapping_sub(u128.mul_wide(top, top))
  (rest[14], rest[15]) = (left.low, left.high)
  twice = [0, 0, 0, 0, 0, 0, 0, top <<% 1, 1]
  prove value(twice) == 2 * top * (1 << 448)
  proof {
    same_below(rest, old rest, 14)
    equal_squares(value(twice), 2 * top * (1 << 448))
    unfold is_rooted(rest, twice, top, 7)
    unfold square_of(rest, twice, 7)
  }

  top
}

inline fn root_limb<at>(edit rest: [u64; 16], edit twice: [u64; 9], top: u64) -> u64 {
  proved require at <= 6 and is_rooted(rest, twice, top, at + 1)
  claim is_rooted(rest, twice, top, at)
  claim square_of(rest, twice, at) == square_of(old rest, old twice, at + 1)
  claim value(twice) == value(old twice) + 2 * result * weight(at)

  proof root_window(rest, twice, top, at)
  limb = next_root_limb(edit rest[2 * at..at + 10], edit twice[at..], top)
  proof root_stepped(rest, twice, old rest, old twice, top, at, limb)
  limb
}

// `twice` is twice the root so far, with an empty limb below it, and `top` is the root's top limb.
inline fn next_root_limb(edit rest: [u64], edit twice: [u64], top: u64) -> u64 {
  require twice.size >= 3, rest.size == twice.size + 1

  proved require twice[0] == 0
    and twice[1] % 2 == 0
    and value(twice) >= 2 * top * weight(twice.size - 2)
  proved require value(rest) < (value(twice) + (1 << 64)) * (1 << 64)
  claim value(old rest) == (value(old twice) + result) * result + value(rest)
  claim value(twice) == value(old twice) + 2 * result and twice[0] % 2 == 0
  claim value(rest) <= value(twice)

  size = twice.size
  half_high = (rest[size] << 63) | (rest[size - 1] >> 1)
  half_low = shifted_down(rest[size - 1], rest[size - 2], 1)
  var limb = guess_limb(half_high, half_low, top)
  proof guess_is_enough(rest, value(twice), half_high * (1 << 64) + half_low, top, limb)
  twice[0] = limb
  proof changed_limb(twice, old twice, 0)
  var is_too_large = subtract_multiple(edit rest, twice, limb)
  proof multiply_both_sides(value(twice), value(old twice) + limb, limb)
  above = twice[1]
  while is_too_large {
    invariant every i in 2..size { twice[i] == (old twice)[i] }
    invariant value(rest) - Int(is_too_large) * weight(size + 1)
      == value(old rest) - (value(old twice) + limb) * limb
    invariant value(old rest) < (value(old twice) + limb + 1) * (limb + 1)

    // (root + 1)² is root² + (2 root + 1).
    limb -= 1
    (twice[0], twice[1]) = ((limb <<% 1) | 1, above | (limb >> 63))
    proof same_above(twice, old twice, 2, size)
    prove value(twice) == value(old twice) + 2 * limb + 1
    is_too_large = not add_back(edit rest, twice)
  }

  (twice[0], twice[1]) = (limb <<% 1, above | (limb >> 63))
  proof same_above(twice, old twice, 2, size)
  limb
}
