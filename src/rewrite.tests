import random { Rng }
import ./compiler
import ./hull { Hull }
import ./layout
import ./machine
import ./parser
import ./samples
import ./trig { Unit }
import ./wide { Wide }

fn results(text: Str, purpose: Str) -> Text {
  book = rules.book()
  steps =
    steps_from(parser.parse_expression(text), book).filter(step => step.purpose.contains(purpose))
  steps.map(step => tidied(step.result, book).source()).join("; ")
}

test results {
  "1 + (b * a - a * c)", "common factor"                     => "1 + a * (b - c)"
  "(x + h)^2 - x^2", "differs"                               => "h * (x + h + x)"
  "3 * sqrt(x + h) - 3 * sqrt(x)", "differs"                 => "3 * (h / (sqrt(x + h) + sqrt(x)))"
  "1 / (x + h) - 1 / x", "differs"                           => "-h / ((x + h) * x)"
  "-b + sqrt(b * b - c)", "conjugate"                        => "-c / (sqrt(b^2 - c) + b); -c / (sqrt(b^2 - c) - -b)"
  "sum(i in 1..n: t[i] * (x + h)) - sum(j in 1..n: t[j] * x)", "differs" => "sum(i in 1..n: t[i] * h)"
  "sum(i in 1..n: t[i]) - sum(i in 2..n: t[i])", "merge"     => ""
  "sum(i in 1..n: i) - sum(j in 1..n: sum(i in 1..j: j))", "merge" => ""
  "g + 3 * sin(x + h) - (g + 3 * sin(x))", "differs"         => "3 * (2 * cos((x + h + x) / 2) * sin(h / 2))"
  "(1.0 - cos(x)) * (1 - sin(y)^2) * 10.0", "angle and"      => "2 * sin(x / 2)^2 * cos(y)^2 * 10"
  "cos(x) - 2 + 1 / cos(x)", "half angle"                    => "4 * sin(x / 2)^4 / cos(x)"
  "t[1 - cos(x)] * sum(i in 1..1 - cos(x): i)", "half angle" => ""
  "t[1.0] * sum(i in 1.0..2.0: 1.0 - cos(i))", "half angle"  => "t[1.0] * sum(i in 1.0..2.0: 2 * sin(i / 2)^2)"
  "g + (x + h)^2 - (g + x^2)", "differs"                     => "(x + h)^2 - x^2"
  "t[a * b - a * c]", ""                                     => ""
}

test "moments are moved to the first point, and the distant origin drops out" {
  about = "sum(i in 1..n: w[i] * X^2) - sum(i in 1..n: w[i] * X)^2 / sum(i in 1..n: w[i])"
  expect results(about.replace("X", "(far + x[i])"), "moments")
    == about.replace("X", "(x[i] - x[1])")
}

// Returns none if the value isn't defined. The numbers are unrelated, so little cancels by chance.
fn worth(expression: Expr, unit: Unit = :radians) -> Wide? {
  text = "angles in {unit.name}  a = 1.37  b = 0.591  c = 2.83  table t = [0.713, 1.19, 3.07]  r = {expression.source()}  show r"
  program = compiler.compile(text) catch _ { return none }
  var is_defined = true
  finished = machine.run_watched<Wide>(
    program,
    layout.of(program, Hull {}),
    Int.max_value(),
    (event, cells) => {
      if event is :computed(step) and cells[step.to].kind is :infinite | :nan { is_defined = false }
    },
  )

  if is_defined { finished.figures(program)[0] } else { none }
}

test "a division by 0 leaves a value undefined, even if a min passes over it" {
  expect worth(parser.parse_expression("min(b / (a + c - (a + c)), 0.1)")) is none
}

// Changes one name, so that the difference of the two has much in common.
fn nudged_difference(edit rng: Rng) -> Expr {
  tree = samples.expression(edit rng, 3)
  nudged = tree.substituted("a", parser.parse_expression("a + c"))
  expr.binary(:subtract, nudged, tree)
}

test "every step, and its tidied form, has the same value in wide floats" (seed: u64) {
  set_time_limit(120s)
  var rng = random.new(seed)
  book = rules.book()
  tree = if rng.chance(0.5) { samples.expression(edit rng, 4) } else { nudged_difference(edit rng) }
  before = worth(tree) else return
  for step in steps_from(tree, book) {
    for result in [step.result, tidied(step.result, book)] {
      after = worth(result) else continue
      gap = after.subtract(before).to_float().abs()
      expect gap <= 1e-40 * max(before.to_float().abs(), 1.0)
    }
  }
}

test "a limit on the steps keeps the first ones" (seed: u64, most: u8) {
  var rng = random.new(seed)
  (tree, book) = (nudged_difference(edit rng), rules.book())
  expect steps_from(tree, book, most) == steps_from(tree, book).first_items(most)
}

test "the quick test never rules out a pattern that fits" (seed: u64) {
  var rng = random.new(seed)
  book = rules.book()
  tree = if rng.chance(0.5) { samples.expression(edit rng, 3) } else { nudged_difference(edit rng) }
  for rule in book.tidying + book.differences + book.moves {
    expect may_fit(rule.before, tree) or fits(rule.before, tree, Bindings()).is_empty()
  }
}

// Random trees seldom have the shapes of the longer rules, so each is built here on purpose.
test "each rule is applied where it fits, and keeps the value" {
  set_time_limit(120s)
  book = rules.book()
  fillings = each(
    [("a", "a"), ("b", "b"), ("c", "c"), ("d", "t[1]"), ("w", "a"), ("x", "b + k")],
    [
      ("a", "a + b"),
      ("b", "c - b"),
      ("c", "a * c"),
      ("d", "b / c"),
      ("w", "t[k]"),
      ("x", "t[k] * k"),
    ],
  )
  ends = each([("p", "1"), ("q", "3")], [("p", "2"), ("q", "3")])
  var known = Bindings()
  for (name, text) in fillings[..] + ends[..] + [("i", "k")] {
    known[name] = parser.parse_expression(text)
  }

  for rule in book.moves + book.tidying {
    tree = filled(rule.before, known)
    before = worth(tree) else panic("{tree.source()} has a value")
    steps = steps_from(tree, book)
    expect rule.purpose == "tidy" or steps.any(step => step.result == filled(rule.after, known))
    for result in [tidied(tree, book)]
        + steps.filter(step => step.purpose == rule.purpose).map(step => step.result) {
      after = worth(result) else panic("{result.source()} has a value")
      expect after.subtract(before).to_float().abs() <= 1e-140
    }
  }
}

// A rule that only held over part of a turn would pass on the small angles that a formula is tried
// on.
test "every step on angles has the same value in every quadrant" (seed: u64, unit: Unit) {
  set_time_limit(120s)
  var rng = random.new(seed)
  book = rules.book()
  shapes = book.moves.map(rule => rule.before.source()).filter(text => text.contains("(a)"))
    + ["asin(sin(a))", "acos(cos(a))", "atan(tan(a))", "sqrt(1 - sin(a)^2)", "sqrt(1 - cos(a)^2)"]
  (first, second) = (shapes[rng.below(shapes.size)], shapes[rng.below(shapes.size)])
  reach = if unit is :degrees { 2000 } else { 40 }
  tree = parser.parse_expression("{first} {["+", "-", "*"][rng.below(3)]} ({second})")
    .substituted("a", parser.parse_expression("a + {rng.between(-reach, reach)}"))
    .substituted("b", parser.parse_expression("b + {rng.between(-reach, reach)}"))
  before = worth(tree, unit) else return
  for step in steps_from(tree, book) {
    after = worth(tidied(step.result, book), unit) else continue
    expect after.subtract(before).to_float().abs() <= 1e-100
  }
}
