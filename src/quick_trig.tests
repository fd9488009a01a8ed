import random { Rng }

fn printed(function: Function, x: F64) -> Text { printed_in(:radians, function, x) }
fn in_degrees(function: Function, x: F64) -> Text { printed_in(:degrees, function, x) }

fn printed_in(unit: Unit, function: Function, x: F64) -> Text {
  value = in_double(function, unit, x)
  if value == 0.0 and 1.0 / value < 0.0 { "-0" } else { "{value}" }
}

test printed {
  :sin, 3.141592653589793               => "1.2246467991473532e-16"
  :tan, 1.5707963267948966              => "16331239353195370"
  :sin, 1e22                            => "-0.8522008497671888"
  :cos, F64.max_value()                 => "-0.9999876894265599"
  // No double is nearer than this to a multiple of a right angle.
  :tan, (6381956970095103.0).ldexp(797) => "-2133485385753704000"
  :sin, 5e-324                          => "5e-324"
  :asin, -1.0                           => "-1.5707963267948966"
  :acos, -1.0                           => "3.141592653589793"
  :acos, 1.0                            => "0"
  :acos, -5e-324                        => "1.5707963267948966"
  :acos, 0.9999999999999999             => "1.4901161193847656e-8"
  :acos, 1.0000000000000002             => "NaN"
  :asin, -1.0000000000000002            => "NaN"
  :cos, F64.infinity()                  => "NaN"
  :atan, -F64.infinity()                => "-1.5707963267948966"
  :atan, F64.nan()                      => "NaN"
}

// 1e22 degrees is 280 more than some whole turns, and the largest double is 128 more.
test in_degrees {
  :sin, 30.0                => "0.5"
  :sin, -180.0              => "-0"
  :cos, 90.0                => "0"
  :tan, 45.0                => "1"
  :tan, 90.0                => "Infinity"
  :sin, 1e22                => "-0.984807753012208"
  :cos, F64.max_value()     => "-0.6156614753256583"
  :sin, 1e-310              => "1.745329251995e-312"
  :sin, -5e-324             => "-0"
  :asin, 5e-324             => "2.8e-322"
  :asin, -1.0               => "-90"
  :acos, 0.5                => "60"
  :acos, -5e-324            => "90"
  :acos, 1.0000000000000002 => "NaN"
  :cos, F64.infinity()      => "NaN"
  :atan, -F64.infinity()    => "-90"
  :atan, F64.nan()          => "NaN"
}

test "the sine, the tangent and their inverses keep a zero's sign, at both precisions" {
  (function, unit, zero) = (each(Function.sin, :tan, :asin, :atan), each(Unit.all), each(0.0, -0.0))
  expect in_double(function, unit, zero).bits() == zero.bits()
  expect trig.in_wide(function, unit, wide.from_float(zero)) == wide.from_float(zero)
}

// Ordinary, tiny or huge, or else a few steps from 1 or from a multiple of a right angle.
fn argument(edit rng: Rng, unit: Unit) -> F64 {
  quarter = if unit is :degrees { 90.0 } else { right_angle[0] }
  sign = if rng.chance(0.5) { 1.0 } else { -1.0 }
  sign * match rng.below(6) {
    0 => (1.0 + rng.float()).ldexp(rng.between(-1074, 1023))
    1 => (1.0 + rng.float()).ldexp(rng.between(-35, 35))
    2 => 1.0 - rng.float().ldexp(-rng.below(54))
    3 => {
      count = 1 + rng.below(1 << rng.below(31))
      F64.from_bits((F64(count) * quarter).bits() + u64(rng.below(5)) - 2)
    }
    4 => rng.float()
    else => rng.float() * if unit is :degrees { 400.0 } else { 7.0 }
  }
}

// An estimate that's out by more than the tolerance would still give the right double nearly
// always.
test "an estimate is well within its tolerance, and the double is the wide float's nearest" (
  seed: u64,
  function: Function,
  unit: Unit,
) {
  set_time_limit(120s)
  var rng = random.new(seed)
  for _ in 0..20 {
    x = argument(edit rng, unit)
    truth = trig.in_wide(function, unit, wide.from_float(x))
    expect in_double(function, unit, x).bits() == truth.to_float().bits()
    found = estimate(function, unit, x) else continue
    if found.high.is_nan() or (unit is :radians and x.abs() < least_size) { continue }
    error = wide.from_float(found.high).add(wide.from_float(found.low)).subtract(truth)
    expect error.to_float().abs() <= found.high.abs() * tolerance / 256.0
  }
}

test "an estimate that's too near a tie is passed on" {
  half_step = F64.epsilon() / 2.0
  expect Pair { high: 1.5, low: half_step * 0.999 }.rounded() == 1.5
  expect Pair { high: 1.5, low: each(half_step, -half_step) * (1.0 - 1e-9) }.rounded() is none

  // The second term of each series is just 4.5 last places, and the third decides the rounding.
  (x, last_place) = ((3.0).ldexp(-26), (1.0).ldexp(-77))
  expect estimate(each(:tan, :atan), :radians, x)?.rounded() is none
  expect in_double(:tan, :radians, x) == x + 5.0 * last_place
    and in_double(:atan, :radians, x) == x - 4.0 * last_place
}

test "everyday angles are settled without a wide float" (function: Function, unit: Unit) {
  expect every step in 1..100 {
    estimate(function, unit, F64(step) / 101.0)?.rounded() is not none
  }
}

// Halfway between two right angles, the count of them may be rounded either way.
test "every whole degree, and the doubles beside it, gets the wide float's nearest" {
  set_time_limit(120s)
  function = each(Function.sin, :cos, :tan)
  for whole in -360..=360 {
    for x in [-1.0, 0.0, 1.0].map(step => F64(whole) * (1.0 + step * F64.epsilon() * 0.6)) {
      truth = trig.in_wide(function, :degrees, wide.from_float(x))
      expect in_double(function, :degrees, x).bits() == truth.to_float().bits()
    }
  }
}
