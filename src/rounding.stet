// What it means for the wide float's arithmetic to round correctly, in exact whole numbers. It's
// only for proofs, and calls none of the wide float's code.
part proofs/order
part proofs/rounding

import ./limbs
import ./program { Arithmetic }
import ./wide { Wide }

// A finite wide float is ±digits × 2^exponent.
pub spec fn digits(x: Wide) -> Int { limbs.value(x.significand) }

// The whole number that's nearest to top / bottom, or the even one of two that are equally near.
pub spec fn nearest_whole(top: Int, bottom: Int) -> Int {
  require bottom > 0

  (below, rest) = (top / bottom, top % bottom)
  if 2 * rest > bottom or (2 * rest == bottom and below % 2 == 1) { below + 1 } else { below }
}

// x is ±whole × 2^exponent, or infinity or zero if that's beyond the exponent's range. The whole
// number has 512 bits, unless it has been rounded up to 2^512.
pub spec fn is_written(x: Wide, is_negative: Bool, whole: Int, exponent: Int) -> Bool {
  (kept, scale) = if whole == 1 << 512 { (whole / 2, exponent + 1) } else { (whole, exponent) }
  x.is_negative == is_negative
    and if scale > 1 << 40 {
      x.kind is :infinite
    } else if scale < -(1 << 40) {
      x.kind is :zero
    } else {
      x.kind is :finite and x.exponent == scale and digits(x) == kept
    }
}

// The fraction has 512 bits before its point, and x is what's left once the rest is rounded off.
pub spec fn is_rounded_at(
  x: Wide,
  is_negative: Bool,
  top: Int,
  bottom: Int,
  exponent: Int,
) -> Bool {
  bottom > 0
    and bottom * (1 << 511) <= top < bottom * (1 << 512)
    and is_written(x, is_negative, nearest_whole(top, bottom), exponent)
}

// How many times a fraction's top and bottom are doubled.
pub spec data Scaling { up: Int, down: Int }

// x is ±top / bottom × 2^exponent, rounded once to 512 bits, with a tie going to the even number.
pub spec fn is_rounded(x: Wide, is_negative: Bool, top: Int, bottom: Int, exponent: Int) -> Bool {
  opaque

  any scaling: Scaling {
    scaling.up >= 0
      and scaling.down >= 0
      and is_rounded_at(
        x,
        is_negative,
        top * (1 << scaling.up),
        bottom * (1 << scaling.down),
        exponent - scaling.up + scaling.down,
      )
  }
}

spec fn signed_digits(x: Wide, is_negative: Bool) -> Int {
  if is_negative { -digits(x) } else { digits(x) }
}

// x is a + b, rounded, taking b to have the given sign.
pub spec fn is_sum(x: Wide, a: Wide, b: Wide, is_b_negative: Bool) -> Bool {
  if a.kind is :finite and b.kind is :finite {
    unit = min(a.exponent, b.exponent)
    exact = signed_digits(a, a.is_negative) * (1 << (a.exponent - unit))
      + signed_digits(b, is_b_negative) * (1 << (b.exponent - unit))
    return if exact == 0 { x == wide.zero } else { is_rounded(x, exact < 0, exact.abs(), 1, unit) }
  }

  match (a.kind, b.kind) {
    (:nan, _) | (_, :nan) => x.kind is :nan
    (:infinite, :infinite) if a.is_negative != is_b_negative => x.kind is :nan
    (:zero, :zero) => x.kind is :zero and x.is_negative == (a.is_negative and is_b_negative)
    (:infinite, _) | (_, :zero) => x == a
    else => x == Wide { ..b, is_negative: is_b_negative }
  }
}

// x is a × b, rounded.
pub spec fn is_product(x: Wide, a: Wide, b: Wide) -> Bool {
  is_negative = a.is_negative != b.is_negative
  match (a.kind, b.kind) {
    (:finite, :finite) =>
      is_rounded(x, is_negative, digits(a) * digits(b), 1, a.exponent + b.exponent)
    (:nan, _) | (_, :nan) | (:zero, :infinite) | (:infinite, :zero) => x.kind is :nan
    (:infinite, _) | (_, :infinite) => x.kind is :infinite and x.is_negative == is_negative
    else => x.kind is :zero and x.is_negative == is_negative
  }
}

// x is a / b, rounded.
pub spec fn is_quotient(x: Wide, a: Wide, b: Wide) -> Bool {
  is_negative = a.is_negative != b.is_negative
  match (a.kind, b.kind) {
    (:finite, :finite) => is_rounded(x, is_negative, digits(a), digits(b), a.exponent - b.exponent)
    (:nan, _) | (_, :nan) | (:zero, :zero) | (:infinite, :infinite) => x.kind is :nan
    (:infinite, _) | (_, :zero) => x.kind is :infinite and x.is_negative == is_negative
    else => x.kind is :zero and x.is_negative == is_negative
  }
}

// x is the square root of a, rounded. A root is never a tie, and never leaves the range.
pub spec fn is_root(x: Wide, a: Wide) -> Bool {
  if a.kind is :zero or (a.kind is :infinite and not a.is_negative) { return x == a }
  if a.kind is :nan or a.is_negative { return x.kind is :nan }

  // In units of x's last place, a is this square, and its root has 512 bits before the point.
  shift = a.exponent - 2 * x.exponent
  if x.kind is not :finite or x.is_negative or shift < 0 { return false }
  square = digits(a) * (1 << shift)
  (below, above) = (2 * digits(x) - 1, 2 * digits(x) + 1)
  1 << 1022 <= square < 1 << 1024 and below * below < 4 * square < above * above
}

// x is what the operation should give, if it's one that rounds. Calls are only tested.
pub spec fn is_result(x: Wide, kind: Arithmetic, a: Wide, b: Wide) -> Bool {
  match kind {
    :add => is_sum(x, a, b, b.is_negative)
    :subtract => is_sum(x, a, b, not b.is_negative)
    :multiply => is_product(x, a, b)
    :divide => is_quotient(x, a, b)
    :sqrt => is_root(x, a)
    :negate | :abs | :call(_, _) => true
  }
}

// -1, 0 or 1 as a is less than, equal to or greater than b, or none if either is NaN.
pub spec fn order(a: Wide, b: Wide) -> Int? {
  if a.kind is :nan or b.kind is :nan { return none }
  if a.kind is not :finite or b.kind is not :finite { return (region(a) - region(b)).sign() }
  unit = min(a.exponent, b.exponent)
  (
    signed_digits(a, a.is_negative) * (1 << (a.exponent - unit))
      - signed_digits(b, b.is_negative) * (1 << (b.exponent - unit))
  ).sign()
}

spec fn region(x: Wide) -> Int {
  size = if x.kind is :zero { 0 } else if x.kind is :finite { 1 } else { 2 }
  if x.is_negative { -size } else { size }
}
