// What one operation does to an error: how much of each operand's it passes on, and what it adds.
import ./culprits { Magnification }
import ./program { Arithmetic, SiteId }
import ./quick_trig
import ./trig { Function, Unit }
import ./wide { Wide }

// One value, and the double that's nearest to its shadow.
pub data Pair { ordinary: F64, shadow: F64 }

// The result's error is the operands' errors times their weights, plus the rounding. The weights
// are slopes between the two values, and not derivatives at one of them, so they hold even when an
// operand has no digits left.
pub data Effect {
  value: F64,  // the double that's nearest to the result's shadow
  weights: (F64, F64),
  rounding: F64 = 0.0,  // how far the ordinary result is from the exact one for its own operands
  magnification: Magnification? = none,
}

// The pairs are the two operands, a and b, and the result, c. Only a call needs the whole of a's
// and c's shadows, so those are fetched when they're wanted.
pub inline fn of(
  kind: Arithmetic,
  site: SiteId,
  pairs: [Pair; 3],
  shadows: fn() -> (Wide, Wide),
) -> Effect {
  (a, b, c) = (pairs[0], pairs[1], pairs[2])
  match kind {
    :add => of_sum(site, a, b, 1.0, c)
    :subtract => of_sum(site, a, b, -1.0, c)
    :multiply => Effect {
      value: c.shadow,
      weights: (b.ordinary / 2.0 + b.shadow / 2.0, a.ordinary / 2.0 + a.shadow / 2.0),
      rounding: (-a.ordinary).mul_add(b.ordinary, c.ordinary),
    }
    :divide => Effect {
      value: c.shadow,
      weights: (1.0 / b.ordinary, -c.shadow / b.ordinary),
      rounding: c.ordinary.mul_add(b.ordinary, -a.ordinary) / b.ordinary,
    }
    :sqrt => Effect {
      value: c.shadow,
      weights: (1.0 / (c.ordinary + c.shadow), 0.0),
      rounding: rounding_of_root(a.ordinary, c.ordinary),
    }
    :negate => Effect { value: c.shadow, weights: (-1.0, 0.0) }
    :abs => Effect {
      value: c.shadow,
      weights: ((a.ordinary + a.shadow) / (c.ordinary + c.shadow), 0.0),
    }
    :call(function, unit) => of_call(site, function, unit, a, c, shadows())
  }
}

// The effect of a + sign × b.
inline fn of_sum(site: SiteId, a: Pair, b: Pair, sign: F64, c: Pair) -> Effect {
  (left, right) = (a.ordinary, sign * b.ordinary)
  gain = max(a.shadow.abs(), b.shadow.abs()) / c.shadow.abs()
  Effect {
    value: c.shadow,
    weights: (1.0, sign),
    rounding: rounding_of_sum(left, right, c.ordinary),
    magnification: culprits.magnification(:sum(site, left, right), gain),
  }
}

inline fn rounding_of_sum(a: F64, b: F64, c: F64) -> F64 {
  if a.abs() >= b.abs() { (c - a) - b } else { (c - b) - a }
}

inline fn rounding_of_root(a: F64, c: F64) -> F64 {
  if c == 0.0 { 0.0 } else { c.mul_add(c, -a) / (2.0 * c) }
}

fn of_call(
  site: SiteId,
  function: Function,
  unit: Unit,
  a: Pair,
  c: Pair,
  shadows: (Wide, Wide),
) -> Effect {
  (operand, result) = shadows
  given = wide.from_float(a.ordinary)
  unrounded = if given == operand { result } else { trig.in_wide(function, unit, given) }
  (rise, run) = (unrounded.subtract(result), given.subtract(operand))

  // The slope between the two values passes on the whole error, however large. If they're so close
  // that it would be lost in the shadow's rounding, the derivative halfway between is as good.
  weight = if is_slight(rise, result, 400) and is_slight(run, wide.from_float(1.0), 200) {
    derivative_below(function, unit, a.ordinary, run.to_float() / 2.0)
  } else {
    rise.divide(run).to_float()
  }

  gain = (weight * operand.divide(result).to_float()).abs()
  Effect {
    value: c.shadow,
    weights: (weight, 0.0),
    rounding: unrounded.shortfall(c.ordinary),
    magnification: culprits.magnification(:call(site, function, unit, a.ordinary), gain),
  }
}

fn is_slight(part: Wide, whole: Wide, bits: Int) -> Bool {
  part.kind is :zero or part.divide(whole).to_float().abs() < (1.0).ldexp(-bits)
}

// Returns how many times larger a call makes a slight relative error in its operand.
pub fn gain_of_call(function: Function, unit: Unit, a: F64) -> F64 {
  (derivative(function, unit, a) * a / quick_trig.in_double(function, unit, a)).abs()
}

// In degrees, `a` can be the very crest of a wave. A gap that's too slight to change a double then
// makes all of the slope.
fn derivative_below(function: Function, unit: Unit, a: F64, gap: F64) -> F64 {
  slope = derivative(function, unit, a - gap)
  is_on_crest = function is :sin | :cos and slope == 0.0 and a - gap == a
  if not is_on_crest { return slope }
  quick_trig.in_double(function, unit, a) * unit.in_radians.powi(2) * gap
}

fn derivative(function: Function, unit: Unit, a: F64) -> F64 {
  size = unit.in_radians
  match function {
    :sin => quick_trig.in_double(:cos, unit, a) * size
    :cos => -quick_trig.in_double(:sin, unit, a) * size
    :tan => (1.0 + quick_trig.in_double(:tan, unit, a).powi(2)) * size
    :asin => 1.0 / ((1.0 - a) * (1.0 + a)).sqrt() / size
    :acos => -1.0 / ((1.0 - a) * (1.0 + a)).sqrt() / size
    :atan => 1.0 / (1.0 + a * a) / size
  }
}
