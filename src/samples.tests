// Made-up expressions for other modules' tests.
import random { Rng }
import ./expr { Expr, Operator, Series }
import ./numeral

fn leaf(edit rng: Rng, counters: Int) -> Expr {
  if counters > 0 and rng.chance(0.4) {
    counter = Expr { head: :name("i{rng.below(counters)}") }
    return if rng.chance(0.5) { counter } else { expr.of(:cell("t"), [counter]) }
  }

  if rng.chance(0.7) { return Expr { head: :name(["a", "b", "c"][rng.below(3)]) } }
  number = numeral.parse(["0", "1", "2", "0.1", "2.5e3"][rng.below(5)]) else panic("it's a number")
  Expr { head: :number(number) }
}

// Returns an expression in the names a, b and c, and a table t of three numbers.
pub fn expression(edit rng: Rng, depth: Int, counters: Int = 0) -> Expr {
  if depth <= 0 or rng.chance(0.1) { return leaf(edit rng, counters) }
  if rng.chance(0.1) {
    series = Series {
      counter: "i{counters}",
      is_reversed: rng.chance(0.3),
      is_careful: rng.chance(0.2),
    }

    ends = [1, rng.between(2, 3)].map(n => Expr { head: :number(numeral.whole(n)) })
    return expr.of(:series(series), [
      ends[0],
      ends[1],
      expression(edit rng, depth - 1, counters + 1),
    ])
  }

  first = expression(edit rng, depth - 1, counters)
  if rng.chance(0.1) { return expr.of(:power(rng.below(5)), [first]) }
  operator = Operator.all[rng.below(if rng.chance(0.7) { 4 } else { Operator.all.size })]
  if operator.arity == 1 { return expr.unary(operator, first) }
  expr.binary(operator, first, expression(edit rng, depth - 1, counters))
}

// Gives values to the names that `expression` uses. Two of them are nearly equal.
pub const values = "a = 1.7  b = 1.700001  c = -3e7  table t = [0.3, 7.1, 0.30001]\n"

// Returns a formula with a loop, a branch and a table that's written to.
pub fn formula(edit rng: Rng) -> Text {
  parts = List.filled_by(7, _ => expression(edit rng, 3).source())
  """
    {values}
    c = {parts[5]}
    for k in 1..3 \{
      a = {parts[0]}
      if {parts[1]} < {parts[2]} \{ t[k] = {parts[3]} } else \{ b = a }
    }
    b = {parts[6]}
    r = {parts[4]}
    show a, b, r
    """
}
