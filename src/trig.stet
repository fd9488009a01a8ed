// The circular functions and their inverses, each the exact value rounded once.
//
// A value is worked out in whole numbers, to more bits than it needs and with a known limit on its
// error. If both ends of that range round to the same number, so does the exact value. If they
// don't, it's worked out again to twice as many bits.
import big { Integer, Nat }
import ./wide { Wide }

pub type Function = sin | cos | tan | asin | acos | atan

pub table Unit | in_radians: F64 {
  radians      | 1.0
  degrees      | 0.017453292519943295
}

pub fn in_wide(function: Function, unit: Unit, x: Wide) -> Wide {
  if without_working(function, unit, x) is some(value) { return value }
  for bits in precisions {
    if bounds(function, unit, x, bits)?.rounded(bits) is some(value) { return value }
  }

  panic("no angle is within 2^-3000 of a tie")
}

// The second is for a result that's far below 1, such as the sine of the wide float nearest to π.
const precisions: [Size; 4] = [576, 1152, 2304, 4608]

// There's no sine, cosine or tangent from 2^1024 on.
const max_power = 1024

// Below 2^-260, x^2 is too small to change a 512-bit number.
const least_power = -260

const wide_one = wide.from_float(1.0)

// A finite number's size is less than 2 to this power, and at least half that.
fn power_of(x: Wide) -> Int { x.exponent + wide.precision }

// The results that are undefined, exact or all but exact. Any other is irrational, or as short as
// the sine of 30 degrees, and so isn't a tie.
fn without_working(function: Function, unit: Unit, x: Wide) -> Wide? {
  is_defined = match function {
    :sin | :cos | :tan => x.kind is :zero or (x.kind is :finite and power_of(x) <= max_power)
    :asin | :acos => x.abs().compare(wide_one) is some(-1 | 0)
    :atan => x.kind is not :nan
  }

  if not is_defined { return wide.nan }
  is_tiny = x.kind is :zero or (x.kind is :finite and power_of(x) <= least_power)
  match function {
    :sin | :tan | :asin | :atan if x.kind is :zero or (is_tiny and unit is :radians) => x
    :cos if is_tiny => wide_one
    :acos if x == wide_one => wide.zero
    :sin | :cos | :tan if unit is :degrees and not is_tiny => on_an_axis(function, x)
    else => none
  }
}

// Returns none unless the angle, in degrees, is some whole right angles. The zeros and infinities
// have the signs that IEEE 754 gives to sinPi, cosPi and tanPi.
fn on_an_axis(function: Function, x: Wide) -> Wide? {
  turn = Turn.of(x, :degrees, precisions[0])
  if not turn.rest.is_zero() { return none }
  (level, at) = (if x.is_negative { -0.0 } else { 0.0 }, turn.quarters.floor_mod(4))
  (sine, cosine) = ([level, 1.0, level, -1.0][at], [1.0, 0.0, -1.0, 0.0][at])
  wide.from_float(
    if function is :sin { sine } else if function is :cos { cosine } else { sine / cosine }
  )
}

// From here on, an Integer counts units of 2^-bits. Each step is out by a unit or two, and no
// series has 1,000 terms, so a sine, a cosine or an angle is out by far less than this.
const slack = 1 << 16

// The exact value's size is from `low` to `high`, times 2^power.
data Bounds { is_negative: Bool, low: Nat, high: Nat, power: Int = 0 }

// Returns none if even the sign is in doubt.
fn around(value: Integer) -> Bounds? {
  margin = Nat.from_u64(slack)
  low = try value.magnitude.checked_sub(margin)
  if low.is_zero() { return none }
  Bounds { is_negative: value.negative, low, high: value.magnitude.add(margin) }
}

fn Bounds.over(self, divisor: Bounds, bits: Size) -> Bounds {
  Bounds {
    is_negative: @is_negative != divisor.is_negative,
    low: quotient(@low.shl(bits), divisor.high),
    high: quotient(@high.shl(bits), divisor.low).add(Nat.from_u64(1)),
    power: @power - divisor.power,
  }
}

fn Bounds.rounded(self, bits: Size) -> Wide? {
  value = nearest(@is_negative, @low, bits - @power)
  if value == nearest(@is_negative, @high, bits - @power) { value } else { none }
}

fn nearest(is_negative: Bool, size: Nat, bits: Int) -> Wide {
  extra = max(size.bit_length() - 576, 0)
  var number = [u64(0); 9]
  top = size.shr(extra).limbs
  number[..top.size].copy_from(top)
  number[0] |= u64(not size.low_bits(extra).is_zero())
  wide.rounded(is_negative, extra - bits + 64, number)
}

fn bounds(function: Function, unit: Unit, x: Wide, bits: Size) -> Bounds? {
  is_straight = function is not :cos | :acos and x.kind is :finite and 2 * power_of(x) <= -bits
  found = try if is_straight {
    straight(function, unit, x, bits)
  } else {
    curved(function, unit, x, bits)
  }

  if unit is :radians or function is :sin | :cos | :tan { return found }
  found.over(try around(degree(bits)), bits)
}

// Where x^2 is less than a unit, an angle in radians is as good as its sine or its tangent. It's
// scaled up, so that it keeps all its bits however tiny it is.
fn straight(function: Function, unit: Unit, x: Wide, bits: Size) -> Bounds? {
  scaled = fixed(x, bits - power_of(x))
  is_in_degrees = unit is :degrees and function is :sin | :tan
  found = try around(if is_in_degrees { to_radians(scaled, bits) } else { scaled })
  Bounds { ..found, power: power_of(x) }
}

// Here and in `straight`, an angle is taken in `unit`, but an inverse gives radians.
fn curved(function: Function, unit: Unit, x: Wide, bits: Size) -> Bounds? {
  match function {
    :sin | :cos => around(Turn.of(x, unit, bits).sine(Int(function is :cos), bits))
    :tan => {
      turn = Turn.of(x, unit, bits)
      (try around(turn.sine(0, bits))).over(try around(turn.sine(1, bits)), bits)
    }
    :asin => around(angle(fixed(x, bits), other_side(fixed(x, bits), bits), bits))
    :acos => around(angle(other_side(fixed(x, bits), bits), fixed(x, bits), bits))
    :atan if x.kind is :infinite => around(signed(x.is_negative, right_angle(bits).magnitude))
    :atan => {
      // A tall triangle is scaled down, until its longer side is from 1/2 to 1.
      scale = bits - max(power_of(x), 0)
      around(angle(fixed(x, scale), fixed(wide_one, scale), bits))
    }
  }
}

fn signed(is_negative: Bool, size: Nat) -> Integer {
  Integer.from_sign_and_magnitude(is_negative, size)
}

// Drops whatever is less than a unit.
fn fixed(x: Wide, bits: Int) -> Integer {
  (digits, shift) = (Nat.from_limbs(x.significand), x.exponent + bits)
  signed(x.is_negative, if shift >= 0 { digits.shl(shift) } else { digits.shr(-shift) })
}

fn quotient(top: Nat, bottom: Nat) -> Nat {
  (top.div_rem(bottom) else panic("the divisor isn't 0")).quotient
}

// An angle, as some right angles and a rest of at most π/4 radians either way.
data Turn { quarters: Int, rest: Integer }

fn Turn.of(x: Wide, unit: Unit, bits: Size) -> Turn {
  // The error in π/2 is multiplied by the number of right angles, which these bits make up for.
  extra = max(power_of(x), 0)
  whole = fixed(x, bits + extra)
  quarter = match unit {
    :radians => right_angle(bits + extra)
    :degrees => Integer.from_int(90).shl(bits + extra)
  }

  count = whole.div_rounded(quarter, :half_even) else panic("π isn't 0")
  quarters = Int(count.magnitude.low_limbs(1)[0] % 4)
  rest = whole.sub(count.mul(quarter)).shr(extra)
  Turn {
    quarters: if count.negative { -quarters } else { quarters },
    rest: if unit is :degrees { to_radians(rest, bits) } else { rest },
  }
}

// Returns the sine after turning by some more right angles, so that 1 gives the cosine.
fn Turn.sine(self, more: Int, bits: Size) -> Integer {
  quarters = (@quarters + more).floor_mod(4)
  is_odd = quarters % 2 == 1
  square = @rest.magnitude.mul(@rest.magnitude).shr(bits)
  var term = if is_odd { Nat.from_u64(1).shl(bits) } else { copy @rest.magnitude }
  var total = copy term
  for pass in 1..bits {
    power = 2 * pass + Int(not is_odd)
    term = quotient(term.mul(square).shr(bits), Nat.from_u64(u64(power * (power - 1))))
    if term.is_zero() { break }
    total = alternated(total, term, pass)
  }

  signed((quarters >= 2) != (@rest.negative and not is_odd), total)
}

fn alternated(total: Nat, term: Nat, pass: Int) -> Nat {
  if pass % 2 == 0 { total.add(term) } else { total.checked_sub(term) else panic("terms shrink") }
}

// Returns the root of 1 - side^2. A side near 1 has lost no bits, so nothing cancels but exactly.
fn other_side(side: Integer, bits: Size) -> Integer {
  square = Nat.from_u64(1).shl(2 * bits).checked_sub(side.magnitude.mul(side.magnitude))
    else panic("a sine or a cosine is at most 1")
  square.sqrt().to_integer()
}

// Returns the direction of a point that's from 1/2 to 2 away. The point is turned back by a guess,
// which leaves a small angle whose series is short.
fn angle(y: Integer, x: Integer, bits: Size) -> Integer {
  guess = wide.from_float(roughly(y, bits).atan2(roughly(x, bits)))
  turn = Turn.of(guess, :radians, bits)
  (sine, cosine) = (turn.sine(0, bits), turn.sine(1, bits))
  (across, along) = (y.mul(cosine).sub(x.mul(sine)), x.mul(cosine).add(y.mul(sine)).shr(bits))
  rest = small_arctangent(quotient(across.magnitude, along.magnitude), bits)
  if along.negative { panic("the guess is close") }
  fixed(guess, bits).add(signed(across.negative, rest))
}

fn roughly(value: Integer, bits: Size) -> F64 {
  value.shr(bits - 64).to_float() else panic("it's at most 1")
}

fn small_arctangent(slope: Nat, bits: Size) -> Nat {
  require slope.bit_length() <= bits - 2

  square = slope.mul(slope).shr(bits)
  var power = copy slope, total = copy slope
  for pass in 1..bits {
    power = power.mul(square).shr(bits)
    if power.is_zero() { break }
    total = alternated(total, quotient(power, Nat.from_u64(u64(2 * pass + 1))), pass)
  }

  total
}

// Enough for the largest angle at the highest precision, with 64 to spare for its own error.
const pi_bits = precisions[3] + max_power + 64

// By Machin's formula, π/4 is 4 atan(1/5) - atan(1/239).
const long_pi: Nat = arctangent_of_one_over(5)
    .shl(4)
    .checked_sub(arctangent_of_one_over(239).shl(2))
  else panic("π is positive")

fn arctangent_of_one_over(n: u64) -> Nat {
  var power = quotient(Nat.from_u64(1).shl(pi_bits), Nat.from_u64(n)), total = copy power
  for pass in 1..pi_bits {
    power = quotient(power, Nat.from_u64(n * n))
    if power.is_zero() { break }
    total = alternated(total, quotient(power, Nat.from_u64(u64(2 * pass + 1))), pass)
  }

  total
}

fn right_angle(bits: Size) -> Integer { long_pi.shr(pi_bits - bits + 1).to_integer() }

// A degree, in radians.
const long_degree: Nat = quotient(long_pi, Nat.from_u64(180))

fn degree(bits: Size) -> Integer { long_degree.shr(pi_bits - bits).to_integer() }

fn to_radians(degrees: Integer, bits: Size) -> Integer { degrees.mul(degree(bits)).shr(bits) }

pub const pi: Wide = nearest(false, long_pi, pi_bits)
