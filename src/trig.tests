import random { Rng }
import ./exact { Exact }
import ./numeral

// A slow model, which calls none of the code above. Its numbers count units of 2^-model_bits. It
// has no inverses: it halves an angle until it's small, and then doubles it back. It takes off no
// right angles either, and only needs π to turn degrees into radians.
const model_bits = 3200

fn units(x: Exact) -> Integer {
  shift = x.exponent + model_bits
  if shift >= 0 { x.digits.shl(shift) } else { x.digits.shr(-shift) }
}

fn times(a: Integer, b: Integer) -> Integer { a.mul(b).shr(model_bits) }

// Each doubling loses a bit, which leaves over 2,000.
fn sine_and_cosine(x: Exact) -> (Integer, Integer) {
  halvings = max(x.digits.magnitude.bit_length() + x.exponent + 40, 0)
  small = units(Exact { ..x, exponent: x.exponent - halvings })
  var term = Integer.from_int(1).shl(model_bits), sums = List.filled(4, Integer.from_int(0))
  for n in 0..=model_bits / 40 {
    sums[n % 4] = sums[n % 4].add(term)
    term = (times(term, small).div_rem_truncated(Integer.from_int(n + 1))
      else panic("n + 1 > 0")).quotient
  }

  var sine = sums[1].sub(sums[3]), cosine = sums[0].sub(sums[2])
  for _ in 0..halvings {
    (sine, cosine) = (times(sine, cosine).shl(1), times(cosine.sub(sine), cosine.add(sine)))
  }

  (sine, cosine)
}

// If x is near π, then x + sin(x) has three times as many of its bits. This ends with over 3,000.
fn model_pi() -> Exact {
  var near = Exact { digits: Integer.from_int(3), exponent: 0 }
  for _ in 0..7 {
    near = near.plus(Exact { digits: sine_and_cosine(near).0, exponent: -model_bits })
  }

  near
}

const model_degree = Exact {
  digits: (units(model_pi()).div_rem_truncated(Integer.from_int(180))
    else panic("180 > 0")).quotient,
  exponent: -model_bits,
}

// Says which side of the exact value a number is on, as -1 for below and 1 for above.
fn side(function: Function, unit: Unit, x: Wide, number: Exact) -> Int {
  turned = if function is :sin | :cos | :tan { exact.of(x) } else { number }
  (sine, cosine) =
    sine_and_cosine(if unit is :degrees { turned.times(model_degree) } else { turned })
  (given, found) = (units(exact.of(x)), units(number))
  match function {
    :sin => found.compare(sine)
    :cos => found.compare(cosine)
    :tan => times(found, cosine).compare(sine) * cosine.sign()
    // Beyond an inverse's range, the function has turned back.
    :asin | :atan if cosine.negative => found.sign()
    :acos if sine.negative => found.sign()
    :asin => sine.compare(given)
    :acos => given.compare(cosine)
    :atan => sine.compare(times(given, cosine))
  }
}

// Returns true if the exact value is nearer to `found` than to the numbers on either side of it.
fn is_nearest(function: Function, unit: Unit, x: Wide, found: Wide, precision: Int = 512) -> Bool {
  middle = exact.of(found)
  is_power_of_two = middle.digits.magnitude.count_ones() == 1
  half = found.exponent + 511 - precision
  (below, above) = match (is_power_of_two, found.is_negative) {
    (false, _) => (half, half)
    (true, false) => (half - 1, half)
    (true, true) => (half, half - 1)
  }

  one = Integer.from_int(1)
  found.kind is :finite
    and (function is :sin | :cos | :tan
      or found.to_float().abs() < 1.018 * half_turn(unit).to_float())
    and side(function, unit, x, middle.minus(Exact { digits: one, exponent: below })) == -1
    and side(function, unit, x, middle.plus(Exact { digits: one, exponent: above })) == 1
}

fn number(text: Str) -> Wide { (numeral.parse(text) else panic("it's a number")).wide() }

fn half_turn(unit: Unit) -> Wide {
  if unit is :degrees { number("180") } else { pi }
}

fn two_to(power: Int) -> Wide { Wide { ..wide_one, exponent: power - 511 } }

// A number from 2^(power - 1) to 2^power in size, with all its bits in use or only some.
fn sized(edit rng: Rng, power: Int) -> Wide {
  var significand = [u64(0); 8]
  for at in [0, 0, 7][rng.below(3)]..8 {
    significand[at] = (u64(rng.below(1 << 32)) << 32) | u64(rng.below(1 << 32))
  }

  significand[7] |= 1 << 63
  Wide { kind: :finite, is_negative: rng.chance(0.5), exponent: power - 512, significand }
}

// Ordinary, tiny or huge, or else near where the function is 0, infinite or steep.
fn argument(edit rng: Rng, function: Function, unit: Unit) -> Wide {
  is_bounded = function is :asin | :acos
  match rng.below(5) {
    0 => sized(edit rng, rng.between(if unit is :degrees { -1100 } else { -300 }, 0))
    1 => sized(edit rng, if is_bounded { 0 } else { rng.between(0, 1024) })
    2 if is_bounded => {
      near_one = wide_one.subtract(sized(edit rng, rng.between(-510, -1)).abs())
      if rng.chance(0.5) { near_one } else { near_one.negated() }
    }
    2 => half_turn(unit)
      .multiply(wide.from_float(F64(rng.between(-9, 9)) / 2.0))
      .add(sized(edit rng, rng.between(-530, -1)))
    else => sized(
      edit rng,
      rng.between(-4, if is_bounded { 0 } else if unit is :degrees { 10 } else { 4 }),
    )
  }
}

fn is_zero_or_pole(function: Function, degrees: Wide, kind: wide.Kind) -> Bool {
  turns =
    units(exact.of(degrees)).div_rem_floor(units(exact.of(number("180")))) else panic("180 > 0")
  match (function, kind) {
    (:sin | :tan, :zero) => turns.remainder.is_zero()
    (:cos, :zero) | (:tan, :infinite) => turns.remainder == units(exact.of(number("90")))
    else => false
  }
}

test "each function is the exact value, rounded once to 512 bits" (
  seed: u64,
  function: Function,
  unit: Unit,
) {
  set_time_limit(120s)
  var rng = random.new(seed)
  x = argument(edit rng, function, unit)
  found = in_wide(function, unit, x)

  // The model can't tell an exact 0 or a pole from something near one.
  if found.kind is :zero | :infinite {
    expect unit is :degrees and is_zero_or_pole(function, x, found.kind)
  } else {
    expect is_nearest(function, unit, x, found)
  }
}

// A short, tiny number's series has a second term that may come to just half of the last place.
test "a call is rounded once on either side of the size that's too tiny to work out" {
  set_time_limit(120s)
  (function, power) = (each(Function.all), each(-262..=-253))
  for x in [two_to(power), two_to(power).multiply(wide.from_float(-1.5))] {
    expect is_nearest(function, :radians, x, in_wide(function, :radians, x))
  }
}

// No angle is too tiny to work out in degrees, but from 2^-288 down, the curve is taken as
// straight.
test "in degrees, a call is rounded once on either side of the sizes that count as tiny" {
  set_time_limit(120s)
  (function, power) = (each(Function.all), each(-290, -289, -288, -287, -262, -261, -260, -253))
  for x in [two_to(power), two_to(power).multiply(number("-1.7"))] {
    expect is_nearest(function, :degrees, x, in_wide(function, :degrees, x))
  }
}

fn in_degrees(function: Function, x: Str) -> Text {
  found = in_wide(function, :degrees, number(x))
  expect found == wide.from_float(found.to_float())
  if found == wide.from_float(-0.0) { "-0" } else { "{found.to_float()}" }
}

test in_degrees {
  :sin, "30"    => "0.5"
  :sin, "-90"   => "-1"
  :sin, "180"   => "0"
  :sin, "-360"  => "-0"
  :sin, "36000000000000000000000000000000000000000000000000210" => "-0.5"
  :cos, "60"    => "0.5"
  :cos, "90"    => "0"
  :cos, "-270"  => "0"
  :cos, "540"   => "-1"
  :tan, "135"   => "-1"
  :tan, "180"   => "-0"
  :tan, "90"    => "Infinity"
  :tan, "-90"   => "-Infinity"
  :tan, "270"   => "-Infinity"
  :asin, "-0.5" => "-30"
  :asin, "1"    => "90"
  :acos, "-1"   => "180"
  :acos, "-0.5" => "120"
  :acos, "0"    => "90"
  :acos, "1"    => "0"
  :atan, "1"    => "45"
}

test "a call is rounded once at the ends of each function's range" {
  last = Wide { ..two_to(1023), significand: [u64.max_value(); 8] }
  below_one = Wide { ..last, exponent: -512 }
  (function, x): (Function, Wide) = each(
    (Function.sin, last),
    (Function.cos, last.negated()),
    (Function.sin, pi),
    (Function.tan, pi.divide(two_to(1))),
    (Function.asin, wide_one),
    (Function.asin, below_one),
    (Function.acos, below_one),
    (Function.acos, wide_one.negated()),
    (Function.acos, wide.zero),
    (Function.atan, wide_one),
    (Function.atan, two_to(1500)),
  )
  expect is_nearest(function, :radians, x, in_wide(function, :radians, x))
}

test "in degrees, a call is rounded once at the largest angle, and one step from a zero or a pole" {
  last = Wide { ..two_to(1023), significand: [u64.max_value(); 8] }
  function = each(Function.sin, :cos, :tan)
  x = each(last, number("90").add(two_to(-505)), number("-180").add(two_to(-504)))
  expect is_nearest(function, :degrees, x, in_wide(function, :degrees, x))
}

test "the model refuses a neighbor of the right value" (
  function: Function,
  unit: Unit,
  is_above: Bool,
) {
  x = number("0.3")
  found = in_wide(function, unit, x)
  step = Wide { ..two_to(found.exponent), is_negative: not is_above }
  expect not is_nearest(function, unit, x, found.add(step))
}

test "π is the nearest wide float to its published digits" {
  expect pi == number(
    "3.14159265358979323846264338327950288419716939937510582097494459230781640628620899862803482534211706798214808651328230664709384460955058223172535940812848111745028410270193852110555964462294895493038196"
  )
}

test "the farthest exponents take no longer than any other" {
  (tiny, huge) = (two_to(511 - wide.max_exponent), two_to(511 + wide.max_exponent))
  right = pi.divide(two_to(1))
  expect Function.all.map(function => in_wide(function, :radians, tiny))
    == [tiny, wide_one, tiny, tiny, right, tiny]
  expect Function.all.map(function => in_wide(function, :radians, huge.negated()))
    == List.filled(5, wide.nan) + [right.negated()]
  expect in_wide(:sin, each(Unit.all), two_to(1024)) == wide.nan
}

// A degree is 2^-5.8 radians, so the least angle's sine underflows.
test "in degrees, the farthest exponents take no longer than any other" {
  (tiny, huge) = (two_to(511 - wide.max_exponent), two_to(511 + wide.max_exponent))
  radian = Wide { ..in_wide(:asin, :degrees, two_to(-1000)), exponent: 5 - wide.max_exponent }
  expect Function.all.map(function => in_wide(function, :degrees, tiny))
    == [wide.zero, wide_one, wide.zero, radian, number("90"), radian]
  expect Function.all.map(function => in_wide(function, :degrees, huge.negated()))
    == List.filled(5, wide.nan) + [number("-90")]
}

// A result would seldom be wrong even if the slack were too small, so this looks at the working.
test "the working is out by a small part of the slack, at every precision" (seed: u64, unit: Unit) {
  set_time_limit(120s)
  var rng = random.new(seed)
  function = [Function.sin, :cos, :asin, :acos, :atan][rng.below(5)]
  (x, bits) = (argument(edit rng, function, unit), precisions[rng.below(precisions.size)])
  rough = curved(function, unit, x, bits - 32) else return
  fine = curved(function, unit, x, bits) else panic("it's no less sure")
  middle = rough.low.add(rough.high).shr(1).to_integer()
  expect middle.sub(fine.low.shr(32).to_integer()).abs().compare(Integer.from_int(slack / 64)) < 0
}

test "a curve that's taken as straight is out by a small part of the slack" (
  seed: u64,
  unit: Unit,
) {
  var rng = random.new(seed)
  (function, bits) = ([Function.sin, :tan, :asin, :atan][rng.below(4)], precisions[rng.below(2)])
  x = sized(edit rng, -bits / 2 - rng.below(4))
  rough = straight(function, unit, x, bits) else panic("it's scaled up")
  fine = curved(function, unit, x, bits - rough.power) else panic("it has as many bits")
  gap = rough.low.add(rough.high).to_integer().sub(fine.low.add(fine.high).to_integer())
  expect gap.abs().compare(Integer.from_int(slack / 64)) < 0
}
