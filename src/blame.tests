import random { Rng }
import ./effects { Pair }
import ./evidence { Evidence }
import ./machine { Precision }
import ./program { Arithmetic }
import ./trig { Function, Unit }
import ./wide

type Amounts = List<(u8, i8)>

fn blame_of(amounts: Amounts) -> Blame {
  var blame = Blame {}
  for (origin, amount) in amounts { blame.add_rounding(origin % 20, F64(amount)) }
  blame
}

fn total_for(amounts: Amounts, origin: Int) -> Int {
  amounts.sum(((each_origin, amount)) => if each_origin % 20 == origin { Int(amount) } else { 0 })
}

test "each origin's share is the weighted total of its roundings" (left: Amounts, right: Amounts) {
  var blame = Blame {}
  blame.combine(blame_of(left), 3.0, blame_of(right), -2.0)
  expected = List.filled_by(
    20,
    origin => (origin, F64(3 * total_for(left, origin) - 2 * total_for(right, origin))),
  )
  expect blame.shares.map(share => (Int(share.origin), share.amount))
    == expected.filter(pair => pair.1 != 0.0)
}

test "when there are too many shares, the smallest are pooled and none is lost" {
  var even = Blame {}, odd = Blame {}, both = Blame {}
  for origin in 0..100 {
    if origin % 2 == 0 {
      even.add_rounding(u32(origin), F64(origin))
    } else {
      odd.add_rounding(u32(origin), F64(origin))
    }
  }

  both.combine(even, 1.0, odd, -1.0)
  expect both.shares.map(share => Int(share.origin))
    == List.filled_by(31, i => 69 + i) + [Int(pooled)]
  expect both.shares.sum(share => share.amount) == -50.0
}

test "it's the smallest share that's pooled, and not the oldest or one of the latest" {
  var blame = Blame {}
  for origin in 0..=max_shares {
    amount = match origin {
      5 => -0.5
      17 => 0.25
      30 => 0.125
      else => -1.0
    }

    blame.add_rounding(u32(origin), amount)
  }

  kept = List.filled_by(max_shares + 1, origin => origin).filter(origin => origin is not (5 | 17))
  expect blame.shares.map(share => Int(share.origin)) == kept + [Int(pooled)]
  expect blame.shares.last()?.amount == -0.25
}

// Takes the blame through a sum that leaves its amounts as they are, and whose result is `value`.
fn Blame.cancel_to(edit self, value: F64, site: SiteId, gain: F64) {
  earlier = copy self
  @combine(earlier, 1.0, Blame {}, 0.0, value, culprits.magnification(:sum(site, 0.0, 0.0), gain))
}

test "the strongest cancellation is the culprit, until the value grows again" {
  var blame = Blame {}
  blame.add_rounding(1, 1e-16)
  blame.cancel_to(1e-6, site: 2, gain: 1e6)
  blame.cancel_to(1e-7, site: 3, gain: 10.0)
  expect blame.culprit(blame.shares[0]) is some(culprit)
    and culprit.step.site() == 2
    and culprit.gain > 1e5
  blame.cancel_to(5.0, site: 4, gain: 1.0)
  expect blame.culprit(blame.shares[0]) is none
}

// This is the example at the top of culprits.stet.
test "getting a share back to its peak isn't charged, and making it small again forgives" {
  var blame = Blame {}
  blame.add_rounding(1, 1e-16)
  steps = [(0.001, 1000.0), (0.1, 0.99), (0.001, 100.0), (5.001, 0.9998)]
  sites = List.filled_by(steps.size, at => {
    blame.cancel_to(steps[at].0, site: u32(2 + at), gain: steps[at].1)
    blame.culprit(blame.shares[0])?.step.site()
  })

  expect sites == [2, 2, 2, none]
}

test "a total that would overflow keeps what it had, and the rest is untraced" {
  var blame = Blame {}
  blame.add_rounding(1, 1e308)
  blame.add_rounding(1, 1e308)
  expect blame.shares.map(share => share.amount) == [1e308]
}

// A value of any size, whose error is anything from a rounding to far more than itself.
fn erring(edit rng: Rng, power: Int, origin: SiteId) -> Evidence {
  ordinary = (rng.float() - 0.5).ldexp(power)
  error = if rng.chance(0.2) { 0.0 } else { (rng.float() - 0.5).ldexp(power + rng.between(-70, 8)) }
  var blame = Blame {}
  blame.add_rounding(origin, error)
  Evidence { ordinary, shadow: wide.from_float(ordinary).subtract(wide.from_float(error)), blame }
}

fn Evidence.pair(self) -> Pair { Pair { ordinary: @ordinary, shadow: @shadow.to_float() } }

// Does one operation at both precisions, at site 2. One that has a single operand ignores b.
fn result_of(kind: Arithmetic, a: Evidence, b: Evidence) -> Evidence {
  var c = Evidence {
    ordinary: a.ordinary.apply(kind, b.ordinary),
    shadow: a.shadow.apply(kind, b.shadow),
    blame: Blame {},
  }

  effect = effects.of(kind, 2, [a.pair(), b.pair(), c.pair()], () => (a.shadow, c.shadow))
  c.blame.set_to_result(2, effect, a.blame, b.blame)
  c
}

// The double x, with an error that has these shares.
fn with_shares(x: F64, amounts: [F64]) -> Evidence {
  var blame = Blame {}
  for origin, amount in amounts { blame.add_rounding(u32(origin), amount) }
  shadow = wide.from_float(x).subtract(wide.from_float(amounts.sum()))
  Evidence { ordinary: x, shadow, blame }
}

// With the proof of `merge`, this is why a whole formula's shares add up.
test "one operation's shares add up to its error" (seed: u64, kind: Arithmetic) {
  var rng = random.new(seed)
  for _ in 0..100 {
    power = if kind is :call(_, _) and rng.chance(0.7) {
      rng.between(-3, 4)
    } else {
      rng.between(-200, 200)
    }

    a = erring(edit rng, power, 0)
    b = erring(edit rng, if rng.chance(0.5) { power } else { rng.between(-200, 200) }, 1)
    c = result_of(kind, a, b)
    if c.ordinary.is_nan() or c.shadow.kind is :nan { continue }  // the root of a negative number
    expect c.untraced().abs() <= 1e-13 * c.blame.shares.sum(share => share.amount.abs())
  }
}

// The operand's two shares add up to 0, so there's no slope between its two values to go by.
test "shares that offset each other pass through a call as a lone one would" (
  function: Function,
  unit: Unit,
) {
  x = if unit is :degrees and function is :sin | :cos | :tan { 36.0 } else { 0.625 }
  error = (1.0).ldexp(-80)
  weights = [0.0, error].map(gap => {
    a = with_shares(x, [error, gap - error])
    result_of(:call(function, unit), a, a).blame.shares[0].amount / error
  })

  expect weights[0].is_near(weights[1], 1e-14) and weights[0].abs() > 0.5 * unit.in_radians
}

// In degrees a double can be just on a crest or a zero, with its shadow any distance away.
test "an error passes whole through a call at some right angles" {
  (function, x) = (each(Function.sin, :cos), each(0.0, 90.0, -180.0, 270.0))
  error = each(1.0, -1.0).ldexp(each(-30, -150, -205, -220))
  a = with_shares(x, [error])
  c = result_of(:call(function, :degrees), a, a)
  expect c.error() != 0.0 and c.untraced().abs() <= 1e-13 * c.error().abs()
}
