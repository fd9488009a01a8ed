import big { Integer, Nat }
import random
import ./exact { Exact }

fn size_of(x: Exact) -> Exact { Exact { ..x, digits: x.digits.abs() } }

fn are_exactly_that_close(left: Wide, right: Wide) -> Bool {
  power = Nat.parse_decimal("1" + "0".repeat(120), 121) else panic("it's a number")
  scale = Exact { digits: Integer.from_sign_and_magnitude(false, power), exponent: 0 }
  scaled_gap = size_of(exact.of(left).minus(exact.of(right))).times(scale)
  [left, right].any(side => scaled_gap.minus(size_of(exact.of(side))).digits.negative)
}

// The gap is within a few of the shadow's last places of the limit, or else of any size.
test "sides count as equal just when exact working says so" (seed: u64) {
  var rng = random.new(seed)
  for _ in 0..20 {
    digits = [1.0, rng.float() - 0.5][rng.below(2)]
    left = Wide { ..wide.from_float(digits), exponent: rng.between(-2000, 1000) }
    last_places = wide.from_float(F64(rng.between(-3, 3)).ldexp(-512)).multiply(left)
    part = [1.0, -1.0, rng.float().ldexp(rng.between(-120, 420))][rng.below(3)]
    right = left.add(left.divide(closeness).multiply(wide.from_float(part))).add(last_places)
    expect count_as_equal(left, right) == are_exactly_that_close(left, right)
    expect count_as_equal(right, left) == count_as_equal(left, right)
  }
}

test "a gap of just the limit isn't a tie, and nor is one from 0, an infinity or a NaN" {
  expect not count_as_equal(closeness, closeness.subtract(wide.from_float(1.0)))
  expect count_as_equal(closeness, closeness.add(wide.from_float(1.0)))
  other = wide.from_float(each(0.0, F64.infinity(), F64.nan()))
  side = Wide { ..closeness, exponent: each(-5000, 5000) }
  expect not count_as_equal(side, other) and not count_as_equal(other, side)
}
