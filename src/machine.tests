import random
import ./compiler
import ./expr { Expr }
import ./hull
import ./samples

const barge = "beam = 12  table x = [0, 10, 30]  table y = [[1, 2], [3, 4], [5, 6]]"

fn figures<N: Precision + Plain>(text: Str) -> List<F64> {
  program = compiler.compile(text)
  run<N>(program, layout.of(program, hull.parse(barge))).figures(program).map(x => x.nearest())
}

fn outcome(text: Str) -> Text {
  "{figures<F64>(text)}" catch e { "line {e.line}: {e.message}" }
}

test outcome {
  `a = 1 - 2 - 3 * -2^2 / 8 show a`                       => "[0.5]"
  `a = 1 show a a = 2 b = a show b`                       => "[1, 2]"
  `input beam, x[n], y[n, m] a = y[2, m] * x[n] + beam show a, n, m` => "[132, 3, 2]"
  `table t[2, 3] t[2, 1] = 5 t[1, 3] = 7 a = t[2, 1] b = t[2, 3] show a, b` => "[5, 0]"
  `a = 0 for i in 1..3 { a = 10 * a + i } show a`         => "[123]"
  `a = 0 for i in reverse 1..3 { a = 10 * a + i } show a` => "[321]"
  `a = 0 for i in 2..1 { a = 1 } for i in reverse 2..1 { a = 2 } show a` => "[0]"
  `n = 2 for i in 1..n { n = n + 1 } show n`              => "[4]"
  `a = 1 while a < 100 and a != 16 { a = 2 * a } show a`  => "[16]"
  `if 1 > 2 and 1 < 2 or 2 >= 2 { a = 1 } else { a = 2 } show a` => "[1]"
  `if 2 <= 1 or 1 == 2 { a = 1 } else if 0 / 0 != 1 { a = 2 } else { a = 3 } show a` => "[2]"
  `table t = [1, 1e100, 1, -1e100] a = sum(i in 1..4: t[i]) b = careful_sum(i in 1..4: t[i]) show a, b` => "[0, 2]"
  // What one careful sum has lost isn't carried into the next.
  `table t = [1, 1e100, -1e100] a = 0 for k in 1..3 { a = careful_sum(i in 1..3: t[i]) } show a` => "[1]"
  `table tan = [2, 5] sin = sin(1.57) a = tan[2] * tan (1) + sin show sin, a` => "[0.9999996829318346, 8.787038306206346]"
  `a = asin(2) b = acos(0.5) c = atan(1) d = cos(2^1024) show a, b, c, d` => "[NaN, 1.0471975511965979, 0.7853981633974483, NaN]"
  `a = sin(pi) show a, pi`                                => "[1.2246467991473532e-16, 3.141592653589793]"
  `pi = 3.14 a = 2 * pi show a`                           => "[6.28]"
  `input x[n] a = x[pi] show a`                           => "line 1: `pi` is 3.141592653589793, which can't be used as a count or an index"
  `input x[n], y[n, m] y[2, 1] = 9 show x, y y[1, 1] = 7 x[1] = 7` => "[0, 10, 30, 1, 2, 9, 4, 5, 6]"
  `n = 2 table t[n, n + 1] n = 5 t[2, 1] = 4 show t, n`   => "[0, 0, 0, 4, 0, 0, 5]"
  `table t = [[1, 2, 3], [4, 5, 6]] table u[0, 1e15] table v[1e15, 0] show u, t, v` => "[1, 2, 3, 4, 5, 6]"
  `input x[n] a = x[n + 1] show a`                        => "line 1: `x[n + 1]` has the index 4, which is outside 1..3"
  `input y[n, m] y[1, 0] = 1 show n`                      => "line 1: `y[1, 0]` has the index 0, which is outside 1..2"
  `a = sum(i in 1..3 / 2: i) show a`                      => "line 1: `3 / 2` is 1.5, which can't be used as a count or an index"
  `a = 0 / 0 table t[a] show a`                           => "line 1: `a` is NaN, which can't be used as a count or an index"
  `a = -1 table t[a] show a`                              => "line 1: `t[a]` can't have a negative size"
  `a = 1e15 table t[a, a] show a`                         => "line 1: `t[a, a]` has more cells than can be held in memory"
  `input keel show keel`                                  => "line 1: the hull has no `keel`"
  `input x show x`                                        => "line 1: the hull's `x` takes 1 index, not 0"
  `input x[n], y[m, n] show n`                            => "line 1: the hull's `y` has 2 for `n`, which is already 3"
}

test "wide floats keep what doubles lose, and take their own branches" {
  text = `a = (1e30 + 0.1) - 1e30  if a > 0 { b = 1 } else { b = 2 }  show a, b`
  expect figures<F64>(text) == [0.0, 2.0] and figures<Wide>(text) == [0.1, 1.0]
}

test "wide floats have all 512 bits of pi" {
  expect figures<Wide>(`a = pi - 3.141592653589793 b = sin(pi) * 2^510 show a, b`) is [a, b]
    and a == 2.384626433832795e-16
    and 0.0 < b.abs() <= 0.5
}

// Works out an expression straight from its tree.
fn walked(expression: Expr, unit: trig.Unit, names: Map<Text, F64>) -> F64 {
  if expression.head is :series(series) { return walked_series(series, expression, unit, names) }
  values = expression.parts.map(part => walked(part, unit, names))
  match expression.head {
    :number(number) => number.ordinary()
    :name(name) => names[name]
    :cell(_) => [0.3, -7.1, 1e9][whole(values[0]) - 1]
    :power(exponent) => {
      x = values[0]
      [1.0, x, x * x, x * x * x, (x * x) * (x * x)][exponent]
    }
    :apply(:add) => values[0] + values[1]
    :apply(:subtract) => values[0] - values[1]
    :apply(:multiply) => values[0] * values[1]
    :apply(:divide) => values[0] / values[1]
    :apply(:negate) => -values[0]
    :apply(:sqrt) => values[0].sqrt()
    :apply(:abs) => values[0].abs()
    :apply(:min) => if values[0] <= values[1] { values[0] } else { values[1] }
    :apply(:max) => if values[0] >= values[1] { values[0] } else { values[1] }
    :call(function) => trig.in_wide(function, unit, wide.from_float(values[0])).to_float()
    :series(_) => panic("handled above")
  }
}

fn walked_series(
  series: expr.Series,
  expression: Expr,
  unit: trig.Unit,
  names: Map<Text, F64>,
) -> F64 {
  var inner = copy names, total = 0.0, lost = 0.0
  last = whole(walked(expression.parts[1], unit, names))
  for pass in 1..=last {
    inner[series.counter] = F64(if series.is_reversed { last + 1 - pass } else { pass })
    term = walked(expression.parts[2], unit, inner)
    next = total + term
    lost += if total.abs() >= term.abs() { (total - next) + term } else { (term - next) + total }
    total = next
  }

  if series.is_careful { total + lost } else { total }
}

test "the machine agrees with a walk of the tree" (seed: u64, unit: trig.Unit) {
  var rng = random.new(seed)
  tree = samples.expression(edit rng, 5)
  expected = walked(tree, unit, Map.of_pairs([("a", 1.7), ("b", -0.03), ("c", 1e7)]))
  text = "angles in {unit.name} a = 1.7 b = -0.03 c = 1e7 table t = [0.3, -7.1, 1e9] r = {tree.source()} show r"
  found = figures<F64>(text)[0]
  expect found == expected or (found.is_nan() and expected.is_nan())
}
