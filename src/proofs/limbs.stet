// Facts about the numbers that runs of limbs make.
part of limbs

pub proof fn weight_is_shift(n: Int) {
  require n >= 0

  claim weight(n) == 1 << (64 * n)

  if n > 0 {
    weight_is_shift(n - 1)
    shift_of_sum(64 * (n - 1), 64)
  }
}

proof fn weight_of_sum(m: Int, n: Int) {
  require m >= 0, n >= 0

  claim weight(m + n) == weight(m) * weight(n)

  if m > 0 { weight_of_sum(m - 1, n) }
}

pub proof fn same_below(a: [u64], b: [u64], n: Int) {
  require n <= a.size, n <= b.size, every i in 0..n { a[i] == b[i] }

  claim lowest(a, n) == lowest(b, n)
}

proof fn same_above(a: [u64], b: [u64], from: Int, n: Int) {
  require 0 <= from <= n, n <= a.size, n <= b.size, every i in from..n { a[i] == b[i] }

  claim lowest(a, n) - lowest(a, from) == lowest(b, n) - lowest(b, from)

  if n > from { same_above(a, b, from, n - 1) }
}

pub proof fn zero_limbs(number: [u64], n: Int) {
  require 0 <= n <= number.size

  claim (lowest(number, n) == 0) == every i in 0..n { number[i] == 0 }

  if n > 0 { zero_limbs(number, n - 1) }
}

pub proof fn parity(number: [u64], n: Int) {
  require 1 <= n <= number.size

  claim lowest(number, n) % 2 == number[0] % 2

  if n > 1 {
    parity(number, n - 1)
    prove lowest(number, n) == lowest(number, n - 1) + (1 << 64) * (number[n - 1] * weight(n - 2))
  }
}

proof fn moved_by_limbs(small: [u64], large: [u64], whole: Int, n: Int) {
  require 0 <= whole <= large.size, 0 <= n <= small.size
  require every i in 0..n {
    small[i] == if i + whole < large.size { large[i + whole] } else { 0 }
  }

  claim lowest(small, n) * weight(whole) + lowest(large, whole)
    == lowest(large, min(n + whole, large.size))

  if n > 0 {
    moved_by_limbs(small, large, whole, n - 1)
    weight_of_sum(n - 1, whole)
    multiply_both_sides(weight(n - 1 + whole), weight(n - 1) * weight(whole), small[n - 1])
  }
}

// Shifting out a limb's leading zeros sets its top bit, and loses nothing.
pub proof fn fills_limb(limb: u64) {
  require limb != 0

  claim limb.leading_zeros() < 64
  claim top_bit <= limb * (1 << limb.leading_zeros()) < 1 << 64
  claim spill(limb, limb.leading_zeros()) == 0
}

// Dropping whole limbs and then bits divides by 2^distance, even if that's more than there are.
proof fn two_drops(
  before: Int,
  moved: Int,
  after: Int,
  distance: Int,
  whole: Int,
  size: Int,
  has_lost_limbs: Bool,
  has_lost_bits: Bool,
) {
  require distance >= 0, size >= 0, whole == min(distance / 64, size), 0 <= before < weight(size)
  require is_quotient(moved, has_lost_limbs, before, weight(whole))
  require is_quotient(after, has_lost_bits, moved, 1 << (distance % 64))

  claim is_quotient(after, has_lost_limbs or has_lost_bits, before, 1 << distance)

  weight_is_shift(whole)
  shift_of_sum(64 * whole, distance - 64 * whole)
  if whole == size {
    prove moved == 0 and after == 0
    mul_monotonic(1, 1 << (distance - 64 * whole), weight(whole))
  } else {
    mul_monotonic(after * (1 << (distance % 64)) + Int(has_lost_bits), moved, weight(whole))
    mul_monotonic(moved + 1, (after + 1) * (1 << (distance % 64)), weight(whole))
  }
}

proof fn each_shifted_down(shifted: Row, row: Row, above: u64, bits: Int, n: Int) {
  require 0 <= bits < 64, 0 <= n <= 8
  require every k in 0..8 {
    shifted[k] == shifted_down(row.get(k + 1) else above, row[k], bits)
  }

  claim lowest(shifted, n) * (1 << bits) + row[0] % (1 << bits)
    == lowest(row, n) + (row.get(n) else above) % (1 << bits) * weight(n)

  if n > 0 {
    each_shifted_down(shifted, row, above, bits, n - 1)
    multiply_both_sides(
      shifted[n - 1] * (1 << bits) + row[n - 1] % (1 << bits),
      row[n - 1] + (row.get(n) else above) % (1 << bits) * (1 << 64),
      weight(n - 1),
    )
  }
}

proof fn each_shifted_up(shifted: Row, row: Row, below: u64, bits: Int, n: Int) {
  require 0 <= bits < 64, 0 <= n <= 8
  require every k in 0..8 {
    shifted[k] == shifted_up(row[k], row.get(k - 1) else below, bits)
  }

  claim lowest(shifted, n) + spill(row.get(n - 1) else below, bits) * weight(n)
    == lowest(row, n) * (1 << bits) + spill(below, bits)

  if n > 0 {
    each_shifted_up(shifted, row, below, bits, n - 1)
    multiply_both_sides(
      shifted[n - 1] + spill(row[n - 1], bits) * (1 << 64),
      row[n - 1] * (1 << bits) + spill(row.get(n - 2) else below, bits),
      weight(n - 1),
    )
  }
}

// Limbs that each add up, with their carries, make numbers that do.
proof fn carried(total: Row, a: Row, b: Row, carries: u64, n: Int) {
  require 0 <= n <= 8
  require every k in 0..8 {
    total[k] + Int(has_limb(carries, k + 1)) * (1 << 64) == a[k] + b[k] + Int(has_limb(carries, k))
  }

  claim lowest(total, n) + Int(has_limb(carries, n)) * weight(n)
    == lowest(a, n) + lowest(b, n) + Int(has_limb(carries, 0))

  if n > 0 {
    carried(total, a, b, carries, n - 1)
    multiply_both_sides(
      total[n - 1] + Int(has_limb(carries, n)) * (1 << 64),
      a[n - 1] + b[n - 1] + Int(has_limb(carries, n - 1)),
      weight(n - 1),
    )
  }
}

proof fn window(number: [u64], from: Int, to: Int) {
  require 0 <= from <= to <= number.size

  claim lowest(number, to) == lowest(number, from) + value(number[from..to]) * weight(from)

  moved_by_limbs(number[from..to], number, from, to - from)
}

proof fn changed_window(after: [u64], before: [u64], from: Int, to: Int) {
  require 0 <= from <= to <= after.size, after.size == before.size
  require every i in 0..after.size { from <= i < to or after[i] == before[i] }

  claim value(after) - value(before)
    == (value(after[from..to]) - value(before[from..to])) * weight(from)

  window(after, from, to)
  window(before, from, to)
  same_below(after, before, from)
  same_above(after, before, to, after.size)
}

proof fn changed_limb(after: [u64], before: [u64], at: Int) {
  require 0 <= at < after.size, after.size == before.size
  require every i in 0..after.size { i == at or after[i] == before[i] }

  claim value(after) - value(before) == (after[at] - before[at]) * weight(at)

  same_below(after, before, at)
  same_above(after, before, at + 1, after.size)
}

// Leaving out n limbs of a number takes less than weight(n + 1) from its product with a limb.
proof fn left_out(number: Row, n: Int, factor: u64) {
  require 0 <= n <= 8

  claim 0 <= value(number) * factor - upper(number, n) * factor * weight(n) <= weight(n + 1)
  claim if n == 0 { upper(number, n) * factor == value(number) * factor }
  claim upper(number, n) * factor >= 0

  unfold upper(number, n)
  window(number, n, 8)
  multiply_both_sides(value(number), lowest(number, n) + upper(number, n) * weight(n), factor)
  mul_monotonic(factor, 1 << 64, lowest(number, n))
  mul_nonnegative(factor, lowest(number, n))
  mul_nonnegative(upper(number, n), factor)
}

proof fn times_row(factor: Int, row: Row) {
  claim factor * value(row)
    == factor * row[0]
      + factor * row[1] * (1 << 64)
      + factor * row[2] * (1 << 128)
      + factor * row[3] * (1 << 192)
      + factor * row[4] * (1 << 256)
      + factor * row[5] * (1 << 320)
      + factor * row[6] * (1 << 384)
      + factor * row[7] * (1 << 448)

  multiply_both_sides(
    value(row),
    row[0]
      + row[1] * (1 << 64)
      + row[2] * (1 << 128)
      + row[3] * (1 << 192)
      + row[4] * (1 << 256)
      + row[5] * (1 << 320)
      + row[6] * (1 << 384)
      + row[7] * (1 << 448),
    factor,
  )
}

pub proof fn splits(number: [u64], n: Int) {
  require 0 <= n <= number.size

  claim value(number) == value(number[..n]) + value(number[n..]) * weight(n)
  claim value(number[..n]) == lowest(number, n)

  window(number, n, number.size)
  same_below(number, number[..n], n)
}

// The part of a quotient that's in its limbs from n up.
spec fn spread(q: [u64; 10], n: Int) -> Int {
  require n <= 10

  value(q) - lowest(q, n)
}

// 2^576 times what rounding has taken from q, less the dividend, once limbs from n up are spread.
spec fn slack(q: [u64; 10], e: Row, n: Int) -> Int {
  require n <= 10

  spread(q, n) * value(e) - value(q) * (1 << 576)
}

proof fn left_out_of_spread(e: Row, n: Int, limb: Int) {
  require 1 <= n <= 8, 0 <= limb <= 1 << 64

  claim 0 <= limb * weight(n + 1) * value(e) - limb * upper(e, 8 - n) * (1 << 576) <= 1 << 640

  unfold upper(e, 8 - n)
  window(e, 8 - n, 8)
  weight_of_sum(8 - n, n + 1)
  dropped = lowest(e, 8 - n) * weight(n + 1)
  multiply_both_sides(value(e), lowest(e, 8 - n) + upper(e, 8 - n) * weight(8 - n), weight(n + 1))
  multiply_both_sides(weight(8 - n) * weight(n + 1), 1 << 576, upper(e, 8 - n))
  multiply_both_sides(weight(n + 1) * value(e) - upper(e, 8 - n) * (1 << 576), dropped, limb)
  mul_monotonic(lowest(e, 8 - n), weight(8 - n), weight(n + 1))
  product_grows(limb, dropped, 1 << 64, 1 << 576)
}

// q solves q = a × scale + q × e, but for what was dropped and its two lowest limbs.
proof fn spread_is_quotient(
  a: Int,
  b: Int,
  scale: Int,
  e: Int,
  q: Int,
  unspread: Int,
  quotient: Int,
) {
  require b > 0, scale >= 0, 0 <= e < 1 << 512, 0 <= q < 1 << 640, 0 <= unspread < 1 << 128
  require 1 <= (1 << 640) - 2 * b * scale - e * (1 << 64) <= 1 << 64
  require 0 <= a * scale * (1 << 576) + (q - unspread) * e - q * (1 << 576) <= 8 * (1 << 640)
  require quotient * (1 << 64) <= q < (quotient + 1) * (1 << 64)

  claim quotient * b <= a * (1 << 575) <= (quotient + 16) * b

  (rest, gap) = ((1 << 640) - 2 * b * scale - e * (1 << 64), a * (1 << 639) - q * b)
  product_grows(unspread, e, 1 << 128, 1 << 512)
  product_grows(q, rest, 1 << 640, 1 << 64)
  prove 0 <= 2 * gap * scale <= 10 * (1 << 704)
  prove scale >= 1
  if gap < 0 { mul_monotonic(gap, -1, scale) }
  if gap > 11 * (1 << 64) * b { mul_monotonic(11 * (1 << 64) * b, gap, scale) }
  prove 0 <= gap <= 11 * (1 << 64) * b
  mul_monotonic(quotient * (1 << 64), q, b)
  mul_monotonic(q, (quotient + 1) * (1 << 64), b)
}

pub proof fn cancel_factor(a: Int, b: Int, factor: Int) {
  require factor >= 0, a * factor < b * factor

  claim a < b

  if a >= b { mul_monotonic(b, a, factor) }
}

proof fn top_is_clear(number: [u64]) {
  require number.size > 0, value(number) < weight(number.size - 1)

  claim number[number.size - 1] == 0

  if number[number.size - 1] > 0 {
    mul_monotonic(1, number[number.size - 1], weight(number.size - 1))
  }
}

pub proof fn equal_squares(a: Int, b: Int) {
  require a == b

  claim a * a == b * b
}

// The root's limbs from `at` up are right: one more in the lowest of them would be too much.
spec fn is_rooted(rest: [u64; 16], twice: [u64; 9], top: u64, at: Int) -> Bool {
  opaque

  require 0 <= at <= 7

  lowest(twice, at) == 0
    and twice[at] % 2 == 0
    and value(twice) >= 2 * top * weight(7)
    and lowest(rest, at + 9) < (value(twice) + weight(at)) * weight(at)
}

// Four times the number whose root is being taken.
spec fn square_of(rest: [u64; 16], twice: [u64; 9], at: Int) -> Int {
  opaque

  require 0 <= at <= 7

  value(twice) * value(twice) + 4 * lowest(rest, at + 9)
}

proof fn root_window(rest: [u64; 16], twice: [u64; 9], top: u64, at: Int) {
  require 0 <= at <= 6, is_rooted(rest, twice, top, at + 1)

  claim twice[at] == 0 and twice[at + 1] % 2 == 0 and lowest(twice, at) == 0
  claim value(twice[at..]) >= 2 * top * weight(7 - at)
  claim value(rest[2 * at..at + 10]) < (value(twice[at..]) + (1 << 64)) * (1 << 64)

  unfold is_rooted(rest, twice, top, at + 1)
  zero_limbs(twice, at + 1)
  zero_limbs(twice, at)
  window(twice, at, 9)
  window(rest, 2 * at, at + 10)
  cases at
}

proof fn root_stepped(
  rest: [u64; 16],
  twice: [u64; 9],
  rest_before: [u64; 16],
  twice_before: [u64; 9],
  top: u64,
  at: Int,
  limb: u64,
) {
  require 0 <= at <= 6,
    is_rooted(rest_before, twice_before, top, at + 1),
    lowest(twice_before, at) == 0
  require every i in 0..2 * at { rest[i] == rest_before[i] }
  require every i in 0..at { twice[i] == twice_before[i] }
  require value(rest_before[2 * at..at + 10])
    == (value(twice_before[at..]) + limb) * limb + value(rest[2 * at..at + 10])
  require value(twice[at..]) == value(twice_before[at..]) + 2 * limb, twice[at] % 2 == 0
  require value(rest[2 * at..at + 10]) <= value(twice[at..])

  claim is_rooted(rest, twice, top, at)
  claim square_of(rest, twice, at) == square_of(rest_before, twice_before, at + 1)
  claim value(twice) == value(twice_before) + 2 * limb * weight(at)

  unfold is_rooted(rest_before, twice_before, top, at + 1)
  unfold is_rooted(rest, twice, top, at)
  unfold square_of(rest, twice, at)
  unfold square_of(rest_before, twice_before, at + 1)
  same_below(rest, rest_before, 2 * at)
  same_below(twice, twice_before, at)
  window(twice, at, 9)
  window(twice_before, at, 9)
  window(rest, 2 * at, at + 10)
  window(rest_before, 2 * at, at + 10)
  top_is_clear(rest[2 * at..at + 10])
  prove lowest(rest, at + 10) == lowest(rest, at + 9)
  weight_of_sum(at, at)
  longhand_step(
    value(twice_before[at..]),
    limb,
    weight(at),
    value(rest[2 * at..at + 10]),
    lowest(rest, 2 * at),
  )
  equal_squares(value(twice), (value(twice_before[at..]) + 2 * limb) * weight(at))
  equal_squares(value(twice_before), value(twice_before[at..]) * weight(at))
  cases at
}

proof fn longhand_step(twice: Int, limb: Int, unit: Int, left: Int, below: Int) {
  require unit >= 1, left <= twice + 2 * limb, below < unit * unit

  claim below + left * (unit * unit) < ((twice + 2 * limb) * unit + unit) * unit

  mul_nonnegative(unit, unit)
  mul_monotonic(left, twice + 2 * limb, unit * unit)
}

// Dividing by twice the top limb alone can't give too small a limb.
proof fn guess_is_enough(rest: [u64], twice: Int, half: Int, top: u64, limb: u64) {
  require rest.size >= 4,
    twice >= 2 * top * weight(rest.size - 3),
    value(rest) < (twice + (1 << 64)) * (1 << 64)
  require rest[rest.size - 1] * (1 << 128) + rest[rest.size - 2] * (1 << 64) + rest[rest.size - 3]
    <= 2 * half + 1
  require limb == u64.max_value() or half < (limb + 1) * top

  claim value(rest) < (twice + limb + 1) * (limb + 1)

  if limb < u64.max_value() {
    (size, unit) = (rest.size, weight(rest.size - 3))
    leading = rest[size - 1] * (1 << 128) + rest[size - 2] * (1 << 64) + rest[size - 3]
    prove weight(size - 2) == (1 << 64) * unit and weight(size - 1) == (1 << 128) * unit
    prove value(rest) == lowest(rest, size - 3) + leading * unit
    mul_monotonic(leading + 1, 2 * (limb + 1) * top, unit)
    mul_monotonic(2 * top * unit, twice + limb + 1, limb + 1)
  }
}
