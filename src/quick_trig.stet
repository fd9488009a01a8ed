// The circular functions and their inverses, each the exact value rounded once to a double.
//
// Pairs of doubles give over 80 bits, which settle nearly every result in a small part of the time
// that a wide float takes.
import ./trig { Function, Unit }
import ./wide { Wide }

// Rounding twice could only go wrong if the 459 bits between the two precisions were just those of
// a tie, and there are too few doubles for such a coincidence.
pub fn in_double(function: Function, unit: Unit, x: F64) -> F64 {
  if unit is :radians and x.abs() < least_size and function is not :acos {
    return if function is :cos { 1.0 } else { x }
  }

  estimate(function, unit, x)?.rounded()
    else trig.in_wide(function, unit, wide.from_float(x)).to_float()
}

// Below this, x^2 is too small to change a double.
const least_size = (1.0).ldexp(-30)

// Degrees have no such shortcut, and far below this, a pair's low half would underflow.
const least_in_degrees = (1.0).ldexp(-400)

// Larger angles need more of π than three doubles hold.
const max_size = (1.0).ldexp(30)

// An estimate's relative error is far less than this.
const tolerance = (1.0).ldexp(-75)

// The number high + low, where `high` is the nearest double to that. Each operation on these has a
// relative error of about 2^-102.
data Pair { high: F64, low: F64 = 0.0 }

fn Pair.rounded(self) -> F64? {
  margin = @high.abs() * tolerance
  if @high + (@low - margin) == @high + (@low + margin) { @high } else { none }
}

inline fn exact_sum(a: F64, b: F64) -> Pair {
  high = a + b
  kept = high - a
  Pair { high, low: (a - (high - kept)) + (b - kept) }
}

inline fn exact_product(a: F64, b: F64) -> Pair {
  Pair { high: a * b, low: a.mul_add(b, -(a * b)) }
}

inline fn Pair.negated(self) -> Pair { Pair { high: -@high, low: -@low } }

inline fn Pair.plus(self, other: Pair) -> Pair {
  (highs, lows) = (exact_sum(@high, other.high), exact_sum(@low, other.low))
  most = exact_sum(highs.high, highs.low + lows.high)
  exact_sum(most.high, most.low + lows.low)
}

inline fn Pair.minus(self, other: Pair) -> Pair { @plus(other.negated()) }

inline fn Pair.times(self, other: Pair) -> Pair {
  most = exact_product(@high, other.high)
  exact_sum(most.high, most.low + (@high * other.low + @low * other.high))
}

inline fn Pair.over(self, divisor: Pair) -> Pair {
  most = @high / divisor.high
  exact_sum(most, @minus(divisor.times(Pair { high: most })).high / divisor.high)
}

inline fn Pair.root(self) -> Pair {
  most = @high.sqrt()
  exact_sum(most, @minus(exact_product(most, most)).high / (2.0 * most))
}

// Returns none, or else NaN, where it can't keep within the tolerance.
simd fn estimate(function: Function, unit: Unit, x: F64) -> Pair? {
  if not x.abs() <= max_size { return none }
  if unit is :degrees and x.abs() < least_in_degrees and function is not :acos { return none }
  if function is :asin | :acos | :atan {
    radians = try inverse(function, x)
    return if unit is :degrees { radians.over(degree) } else { radians }
  }

  (sine, cosine) = try if unit is :degrees {
    sine_and_cosine_of_degrees(x)
  } else {
    sine_and_cosine(x)
  }

  if function is :sin { sine } else if function is :cos { cosine } else { sine.over(cosine) }
}

inline fn inverse(function: Function, x: F64) -> Pair? {
  if function is :atan { return angle(Pair { high: x }, Pair { high: 1.0 }) }
  other = exact_sum(1.0, x).times(exact_sum(1.0, -x)).root()
  if function is :asin { angle(Pair { high: x }, other) } else { angle(other, Pair { high: x }) }
}

// The three doubles add up to π/2, to within 2^-160.
const right_angle: [F64; 3] = pieces(trig.pi.divide(wide.from_float(2.0)))

// A degree, in radians.
const degree: Pair = Pair { high: right_angle[0], low: right_angle[1] }.over(Pair { high: 90.0 })

fn pieces(whole: Wide) -> [F64; 3] {
  rest = whole.subtract(wide.from_float(whole.to_float()))
  [whole.to_float(), rest.to_float(), -rest.shortfall(rest.to_float())]
}

// Each series has this many terms, and the first that's left out is below 2^-87.
const terms = 12
const inverse_factorials: List<Pair> = List.filled_by(2 * terms, n => inverse_factorial(n))

fn inverse_factorial(n: Int) -> Pair {
  var value = Pair { high: 1.0 }
  for factor in 2..=n { value = value.over(Pair { high: F64(factor) }) }
  value
}

simd fn sine_and_cosine(x: F64) -> (Pair, Pair)? {
  count = (x / right_angle[0]).round()
  rest = Pair { high: x }
    .minus(exact_product(count, right_angle[0]))
    .minus(exact_product(count, right_angle[1]))
    .minus(exact_product(count, right_angle[2]))

  // Each right angle that's taken off may put the rest out by 2^-155.
  if rest.high.abs() < count.abs() * (1.0).ldexp(-70) { return none }
  turned(count, rest)
}

// Right angles come off exactly. If nothing is left, a wide float gives the zeros their signs.
simd fn sine_and_cosine_of_degrees(x: F64) -> (Pair, Pair)? {
  count = (x / 90.0).round()
  rest = x - count * 90.0
  if rest == 0.0 { none } else { turned(count, Pair { high: rest }.times(degree)) }
}

// Returns the sine and the cosine of `count` right angles, and up to about π/4 radians either way.
inline fn turned(count: F64, rest: Pair) -> (Pair, Pair)? {
  square = rest.times(rest)
  var sine = Pair { high: 0.0 }, cosine = Pair { high: 0.0 }
  for term in reverse 0..terms {
    sine = inverse_factorials[2 * term + 1].minus(sine.times(square))
    cosine = inverse_factorials[2 * term].minus(cosine.times(square))
  }

  sine = sine.times(rest)
  match (try count.to_int()).floor_mod(4) {
    0 => (sine, cosine)
    1 => (cosine, sine.negated())
    2 => (sine.negated(), cosine.negated())
    else => (cosine.negated(), sine)
  }
}

// Returns the direction of a point. Turning it back by a guess leaves an angle so small that it's
// as good as its own tangent.
inline fn angle(y: Pair, x: Pair) -> Pair? {
  guess = y.high.atan2(x.high)
  (sine, cosine) = try sine_and_cosine(guess)
  rest = y.times(cosine).minus(x.times(sine)).high / x.times(cosine).plus(y.times(sine)).high
  if rest.abs() <= guess.abs() * (1.0).ldexp(-40) { exact_sum(guess, rest) } else { none }
}
