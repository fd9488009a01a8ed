import random { Rng }
import ./exact

// Uniform bits almost never make a tie or a long carry, so most limbs are special ones.
fn awkward_limb(edit rng: Rng) -> u64 {
  match rng.below(8) {
    0 | 1 => 0
    2 | 3 => u64.max_value()
    4 => u64(1) << rng.below(64)
    5 => u64.max_value() >> rng.below(64)
    6 => u64.max_value() <<% rng.below(64)
    else => rng.next()
  }
}

fn awkward(edit rng: Rng) -> Wide {
  var significand = [awkward_limb(edit rng); 8]
  changes = rng.below(12)
  for _ in 0..changes { significand[rng.below(8)] = awkward_limb(edit rng) }
  significand[7] |= top_bit
  exponent = match rng.below(4) {
    0 => 0
    1 => rng.between(-2, 2)
    2 => 64 * rng.between(-10, 10) + rng.between(-2, 2)
    else => rng.between(-700, 700)
  }

  Wide { kind: :finite, is_negative: rng.chance(0.5), exponent, significand }
}

// The second number often shares its leading limbs with the first.
fn awkward_pair(edit rng: Rng) -> (Wide, Wide) {
  a = awkward(edit rng)
  b = awkward(edit rng)
  if rng.chance(0.7) { return (a, b) }
  var significand = b.significand
  from = rng.below(8)
  significand[from..].copy_from(a.significand[from..])
  (a, Wide { ..b, exponent: a.exponent, significand })
}

fn is_same_double(a: F64, b: F64) -> Bool { a.bits() == b.bits() or (a.is_nan() and b.is_nan()) }

fn power_of_two(power: Int) -> Wide { Wide { ..from_float(1.0), exponent: power - 511 } }

const special = [0.0, -0.0, 1.0, -1.0, 4.0, F64.infinity(), -F64.infinity(), F64.nan()]

test "sums, differences and order agree with exact working" (seed: u64) {
  var rng = random.new(seed)
  for _ in 0..300 {
    (a, b) = awkward_pair(edit rng)
    difference = exact.of(a).minus(exact.of(b))
    expect a.add(b) == exact.of(a).plus(exact.of(b)).rounded()
    expect a.subtract(b) == difference.rounded()
    expect a.compare(b) == difference.digits.sign()
  }
}

test "a tie goes to the even neighbor, and the least bit more breaks it" {
  one = from_float(1.0)
  odd = one.add(power_of_two(-511))
  half = power_of_two(-512)
  expect odd != one and one.add(half) == one
  expect odd.add(half) == one.add(power_of_two(-510))
  expect one.add(half.add(power_of_two(-1023))) == odd
  expect one.subtract(power_of_two(-513)) == one
  expect one.subtract(power_of_two(-513).add(power_of_two(-1024))) == one.subtract(half)
  expect one.subtract(power_of_two(-1_000_000_000)) == one
}

test "every double comes back unchanged" (bits: u64) {
  x = F64.from_bits(bits)
  expect is_same_double(from_float(x).to_float(), x)
  if x.is_finite() { expect exact.of(from_float(x)).nearest_double() == x }
}

test "to_float gives the nearest double, at both ends of their range too" (seed: u64) {
  var rng = random.new(seed)
  for power in [-1076, -1075, -1074, -1073, -1050, -1023, -1022, 0, 1023, 1024] {
    for _ in 0..20 {
      x = Wide { ..awkward(edit rng), exponent: power - 511 }
      infinity = if x.is_negative { -F64.infinity() } else { F64.infinity() }
      expect is_same_double(x.to_float(), exact.of(x).nearest_double() else infinity)
    }
  }
}

test "zeros, infinities and NaN behave as doubles do" {
  for x in special {
    for y in special {
      (a, b) = (from_float(x), from_float(y))
      expect is_same_double(a.add(b).to_float(), x + y)
      expect is_same_double(a.subtract(b).to_float(), x - y)
      expect is_same_double(a.multiply(b).to_float(), x * y)
      expect is_same_double(a.divide(b).to_float(), x / y)
      expect is_same_double(a.sqrt().to_float(), x.sqrt())
      expect is_same_double(a.abs().to_float(), x.abs())
      expect is_same_double(a.negated().to_float(), -x)
      order = a.compare(b)
      expect (order == -1, order == 0, order == 1) == (x < y, x == y, x > y)
    }
  }
}

test "products, quotients and roots agree with exact working" (seed: u64) {
  var rng = random.new(seed)
  for _ in 0..200 {
    (a, b) = awkward_pair(edit rng)
    expect a.multiply(b) == exact.of(a).times(exact.of(b)).rounded()
    expect a.divide(b) == exact.of(a).rounded_quotient(exact.of(b))
    expect a.abs().sqrt() == exact.of(a).rounded_root()
  }
}

// Undoing a product leaves a remainder near 0 or near the divisor, where a guessed limb is wrong
// most often. The square of a number plus half a step has a root that's as near a tie as can be.
test "quotients and roots that are nearly exact, or nearly ties" (seed: u64) {
  var rng = random.new(seed)
  for _ in 0..50 {
    (a, b) = awkward_pair(edit rng)
    halfway = exact.of(a).plus(exact.of(power_of_two(a.exponent - 1)))
    for target in [exact.of(a), halfway] {
      product = target.times(exact.of(b)).rounded()
      expect product.divide(b) == exact.of(product).rounded_quotient(exact.of(b))
      square = target.times(target).rounded()
      step = power_of_two(square.exponent)
      for near in [square, square.add(step), square.subtract(step)] {
        expect near.sqrt() == exact.of(near).rounded_root()
      }
    }
  }
}

test "results beyond the exponent's range become infinity or zero" {
  huge = Wide { ..from_float(-1.0), exponent: max_exponent }
  tiny = Wide { ..from_float(1.0), exponent: -max_exponent }
  expect huge.add(huge) == from_float(-F64.infinity())
  expect huge.multiply(huge) == from_float(F64.infinity())
  expect tiny.divide(huge) == from_float(-0.0)
  expect tiny.multiply(from_float(0.5)) == zero
  expect huge.add(tiny) == huge
}

// The quick product leaves out low limbs, which only matter when the rest lands beside a tie.
test "products that are nearly ties" (seed: u64) {
  var rng = random.new(seed)
  for _ in 0..100 {
    a = awkward(edit rng)
    for bits in [510, 511, 512] {
      step = power_of_two(-bits)
      for b in [
        from_float(1.0).add(step),
        from_float(1.0).subtract(step),
        from_float(1.5).add(step),
      ] {
        expect a.multiply(b) == exact.of(a).times(exact.of(b)).rounded()
      }
    }
  }
}

// The proof allows it to give up, which would only be slow.
test "the quick quotient doesn't give up" (seed: u64) {
  var rng = random.new(seed)
  for _ in 0..200 {
    (a, b) = awkward_pair(edit rng)
    expect limbs.divide_roughly(a.significand, b.significand) is not none
  }
}
