// The identities that rearrangements are made from. In a rule, a name stands for any expression.
// Inside a sum that may depend on the counter, and `x_first` is x at the sum's first count.
import ./expr { Expr }
import ./parser

pub data Rule { before: Expr, after: Expr, purpose: Text }

fn rule(before: Str, after: Str, purpose: Str) -> Rule {
  Rule { before: pattern(before), after: pattern(after), purpose }
}

fn pattern(text: Str) -> Expr {
  parser.parse_expression(text) catch e { panic("a rule can't be read: {e.message}") }
}

// These are applied wherever they fit, after every other change. Each makes an expression smaller.
fn tidying() -> List<Rule> {
  [
    rule("0 * a", "0", "tidy"),
    rule("1 * a", "a", "tidy"),
    rule("0 / a", "0", "tidy"),
    rule("a / 1", "a", "tidy"),
    rule("a / a", "1", "tidy"),
    rule("a * b / a", "b", "tidy"),
    rule("a * a", "a^2", "tidy"),
    rule("a * b * b", "a * b^2", "tidy"),
    rule("(-a)^2", "a^2", "tidy"),
    rule("sum(i in p..q: 0)", "0", "tidy"),
  ]
}

// Each turns a difference of two like things into differences of their parts. The more special
// rules come first, since a search for what the two sides share takes the first that fits.
fn differences() -> List<Rule> {
  [
    rule("a * b - a * c", "a * (b - c)", "take out a common factor"),
    rule("a / c - b / c", "(a - b) / c", "divide after subtracting"),
    rule("a^2 - b^2", "(a - b) * (a + b)", "factor a difference of squares"),
    rule("a^3 - b^3", "(a - b) * (a^2 + a * b + b^2)", "factor a difference of cubes"),
    rule("a^4 - b^4", "(a - b) * (a + b) * (a^2 + b^2)", "factor a difference of fourth powers"),
    rule("sqrt(a) - sqrt(b)", "(a - b) / (sqrt(a) + sqrt(b))", "multiply by the conjugate"),
    rule("sin(a) - sin(b)", "2 * cos((a + b) / 2) * sin((a - b) / 2)", "subtract the angles"),
    rule("cos(a) - cos(b)", "2 * sin((a + b) / 2) * sin((b - a) / 2)", "subtract the angles"),
    rule("tan(a) - tan(b)", "sin(a - b) / (cos(a) * cos(b))", "subtract the angles"),
    rule("a / b - a / c", "a * (c - b) / (b * c)", "use a common denominator"),
    rule("a * b - c * d", "(a - c) * b + c * (b - d)", "subtract factor by factor"),
    rule("a / b - c / d", "((a - c) * d - c * (b - d)) / (b * d)", "use a common denominator"),
    rule("a + b - (c + d)", "(a - c) + (b - d)", "subtract term by term"),
    rule("a - b - (c - d)", "(a - c) - (b - d)", "subtract term by term"),
    rule("sum(i in p..q: a) - sum(i in p..q: b)", "sum(i in p..q: a - b)", "merge two sums"),
  ]
}

fn others() -> List<Rule> {
  [
    rule("sqrt(a) - b", "(a - b^2) / (sqrt(a) + b)", "multiply by the conjugate"),
    rule("a - sqrt(b)", "(a^2 - b) / (a + sqrt(b))", "multiply by the conjugate"),
    rule("-a + sqrt(b)", "(b - a^2) / (sqrt(b) + a)", "multiply by the conjugate"),
    rule("a + sqrt(b)", "(b - a^2) / (sqrt(b) - a)", "multiply by the conjugate"),
    rule("a^2 - 1", "(a - 1) * (a + 1)", "factor a difference of squares"),
    rule("1 - a^2", "(1 - a) * (1 + a)", "factor a difference of squares"),
    rule("a * b + a * c", "a * (b + c)", "take out a common factor"),
    rule("a * b - a", "a * (b - 1)", "take out a common factor"),
    rule("a - a * b", "a * (1 - b)", "take out a common factor"),
    rule("a * (b + c)", "a * b + a * c", "multiply out"),
    rule("a * (b - c)", "a * b - a * c", "multiply out"),
    rule("(a + b)^2", "a^2 + 2 * a * b + b^2", "multiply out"),
    rule("(a - b)^2", "a^2 - 2 * a * b + b^2", "multiply out"),
    rule("(a + b) / c", "a / c + b / c", "divide each term"),
    rule("(a - b) / c", "a / c - b / c", "divide each term"),
    rule("a / b - c", "(a - b * c) / b", "use a common denominator"),
    rule("c - a / b", "(b * c - a) / b", "use a common denominator"),
    rule("a / b + c / d", "(a * d + c * b) / (b * d)", "use a common denominator"),
    rule("a * b * c", "a * (b * c)", "regroup a product"),
    rule("a * b / c", "a * (b / c)", "regroup a product"),
    rule("sum(i in p..q: a) + sum(i in p..q: b)", "sum(i in p..q: a + b)", "merge two sums"),
  ]
}

// Each holds at every angle where both sides are defined. So none takes a root, which would lose a
// sign, or undoes a function by its inverse, which only works over part of a turn.
fn angles() -> List<Rule> {
  (halving, squares) = ("use the half angle", "use sin^2 + cos^2 = 1")
  [
    rule("1 - cos(a)", "2 * sin(a / 2)^2", halving),
    rule("cos(a) - 1", "-2 * sin(a / 2)^2", halving),
    rule("-cos(a) + 1", "2 * sin(a / 2)^2", halving),
    rule("c - c * cos(a)", "2 * c * sin(a / 2)^2", halving),
    rule("c * cos(a) - c", "-2 * c * sin(a / 2)^2", halving),
    rule("c / cos(a) - c", "2 * c * sin(a / 2)^2 / cos(a)", halving),
    rule("c - c / cos(a)", "-2 * c * sin(a / 2)^2 / cos(a)", halving),
    rule("1 / cos(a) + cos(a) - 2", "4 * sin(a / 2)^4 / cos(a)", halving),
    rule("1 / cos(a) - cos(a)", "sin(a) * tan(a)", squares),
    rule("1 - sin(a)^2", "cos(a)^2", squares),
    rule("sin(a)^2 - 1", "-cos(a)^2", squares),
    rule("1 - cos(a)^2", "sin(a)^2", squares),
    rule("cos(a)^2 - 1", "-sin(a)^2", squares),
  ]
}

// By the parallel-axis theorem, a second moment about the centroid is the same whichever origin
// the moments were taken about. One that's near the body leaves far less to cancel.
fn axis_shifts() -> List<Rule> {
  var shifts = List<Rule>()
  for scale in ["", "c * "] {
    for form in ["INERTIA - MOMENT^2 / AREA", "INERTIA - AREA * (MOMENT / AREA)^2"] {
      before = form
        .replace("INERTIA", "({scale}sum(i in p..q: w * x^2))")
        .replace("MOMENT", "({scale}sum(i in p..q: w * x))")
        .replace("AREA", "({scale}sum(i in p..q: w))")
      shifts.push(
        rule(before, before.replace("x", "(x - x_first)"), "take moments about the first point")
      )
    }
  }

  shifts
}

// `moves` has every rule that's tried as one step of a search.
pub data Rulebook {
  tidying: List<Rule>,
  differences: List<Rule>,
  angles: List<Rule>,
  moves: List<Rule>,
}

pub fn book() -> Rulebook {
  Rulebook {
    tidying: tidying(),
    differences: differences(),
    angles: angles(),
    moves: angles() + axis_shifts() + differences() + others(),
  }
}
