// Checks each rule exactly, by multiplying both sides out as fractions of polynomials. This shares
// no code with the matching of rules.

// A monomial is a sorted list of unknowns, and maps to its coefficient, which is never 0.
type Polynomial = Map<List<Text>, Int>
data Fraction { top: Polynomial, bottom: Polynomial }

fn plus(a: Polynomial, b: Polynomial) -> Polynomial {
  var total = copy a
  for monomial, coefficient in b { total.get_or_insert(monomial, 0) += coefficient }
  total.retain((_, coefficient) => coefficient != 0)
  total
}

fn times(a: Polynomial, b: Polynomial) -> Polynomial {
  var total = Polynomial()
  for left, m in a {
    for right, n in b { total.get_or_insert((left + right).sorted(), 0) += m * n }
  }

  total.retain((_, coefficient) => coefficient != 0)
  total
}

fn single(coefficient: Int, unknowns: List<Text> = []) -> Polynomial {
  plus(Polynomial(), Map.of_pairs([(unknowns, coefficient)]))
}

fn whole(top: Polynomial) -> Fraction { Fraction { top, bottom: single(1) } }

fn Fraction.plus(self, other: Fraction, sign: Int) -> Fraction {
  top = plus(times(@top, other.bottom), times(single(sign), times(other.top, @bottom)))
  Fraction { top, bottom: times(@bottom, other.bottom) }
}

fn Fraction.times(self, other: Fraction) -> Fraction {
  Fraction { top: times(@top, other.top), bottom: times(@bottom, other.bottom) }
}

// A point on the unit circle, as two polynomials over a third.
data Direction { cosine: Polynomial, sine: Polynomial, radius: Polynomial }

// Counts how many halves of each named angle there are in the expression, times `weight`.
fn count_halves(angle: Expr, weight: Int, edit halves: Map<Text, Int>) {
  match angle.head {
    :name(name) => halves.get_or_insert(name, 0) += weight
    :apply(:add | :subtract) => {
      count_halves(angle.parts[0], weight, edit halves)
      count_halves(
        angle.parts[1],
        if angle.head is :apply(:add) { weight } else { -weight },
        edit halves,
      )
    }
    :apply(:divide) if angle.parts[1].source() == "2" and weight % 2 == 0 =>
      count_halves(angle.parts[0], weight / 2, edit halves)
    else => panic("no rule has the angle {angle.source()}")
  }
}

// With t for the tangent of a quarter of an angle, its half is at (1 - t^2, 2t) / (1 + t^2). That
// reaches all but one point of the circle, so an identity in t holds in every quadrant.
fn direction(angle: Expr) -> Direction {
  var halves = Map<Text, Int>()
  count_halves(angle, 2, edit halves)
  var total = Direction { cosine: single(1), sine: single(0), radius: single(1) }
  for name, count in halves {
    t = "tangent for {name}"
    (cosine, sine) = (plus(single(1), single(-1, [t, t])), single(2 * count.sign(), [t]))
    for _ in 0..count.abs() {
      total = Direction {
        cosine: plus(times(total.cosine, cosine), times(single(-1), times(total.sine, sine))),
        sine: plus(times(total.sine, cosine), times(total.cosine, sine)),
        radius: times(total.radius, plus(single(1), single(1, [t, t]))),
      }
    }
  }

  total
}

// Each name is taken to be the square of an unknown, so that it has a square root. An identity that
// holds for all squares holds for all numbers. A sum has three terms, each with its own unknowns.
fn expanded(expression: Expr, pass: Str = "") -> Fraction {
  if expression.head is :series(_) {
    var total = whole(single(0))
    for count in ["1", "2", "3"] { total = total.plus(expanded(expression.parts[2], count), 1) }
    return total
  }

  if expression.head is :call(function) {
    Direction { cosine, sine, radius } = direction(expression.parts[0])
    return match function {
      :sin => Fraction { top: sine, bottom: radius }
      :cos => Fraction { top: cosine, bottom: radius }
      :tan => Fraction { top: sine, bottom: cosine }
      else => panic("no rule has an inverse")
    }
  }

  parts = expression.parts.map(part => expanded(part, pass))
  match expression.head {
    :number(number) => whole(single(number.text.to_int() else panic("rules have whole numbers")))
    :name("x_first") => whole(single(1, ["x1", "x1"]))
    :name(name) => whole(single(1, ["{name}{pass}", "{name}{pass}"]))
    :apply(:sqrt) => whole(single(1, ["{expression.parts[0].source()}{pass}"]))
    :apply(:add) => parts[0].plus(parts[1], 1)
    :apply(:subtract) => parts[0].plus(parts[1], -1)
    :apply(:negate) => parts[0].times(whole(single(-1)))
    :apply(:multiply) => parts[0].times(parts[1])
    :apply(:divide) => parts[0].times(Fraction { top: parts[1].bottom, bottom: parts[1].top })
    :power(exponent) => {
      var product = whole(single(1))
      for _ in 0..exponent { product = product.times(parts[0]) }
      product
    }
    else => panic("no rule has {expression.source()}")
  }
}

fn is_identity(checked: Rule) -> Bool {
  difference = expanded(checked.before).plus(expanded(checked.after), -1)
  difference.top.is_empty() and not difference.bottom.is_empty()
}

test "every rule is an identity" {
  set_time_limit(120s)
  expect (book().tidying + book().moves).filter(checked => not is_identity(checked)).is_empty()
}

test "the check refuses rules that are slightly wrong" {
  expect not is_identity(rule("a^2 - b^2", "(a - b) * (a - b)", ""))
  expect not is_identity(rule("sqrt(a) - b", "(a - b) / (sqrt(a) + b)", ""))
  expect not is_identity(rule("sum(i in p..q: a * b)", "a * sum(i in p..q: b)", ""))
  expect not is_identity(rule("1 - cos(a)", "2 * sin(a)^2", ""))
  expect not is_identity(rule("cos(a) - cos(b)", "2 * sin((a + b) / 2) * sin((a - b) / 2)", ""))
  expect not is_identity(rule("a", "a * (b - b) / (b - b)", ""))
}
