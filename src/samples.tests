// Made-up formulas and hulls for other modules' tests, and helpers that several of those share.
import random { Rng }
import ./compiler
import ./expr { Expr, Operator, Series }
import ./hull { Hull }
import ./layout
import ./machine
import ./numeral
import ./trig { Function }
import ./wide { Wide }

fn leaf(edit rng: Rng, counters: Int) -> Expr {
  if counters > 0 and rng.chance(0.4) {
    counter = Expr { head: :name("i{rng.below(counters)}") }
    return if rng.chance(0.5) { counter } else { expr.of(:cell("t"), [counter]) }
  }

  if rng.chance(0.7) { return Expr { head: :name(["a", "b", "c"][rng.below(3)]) } }
  number = numeral.parse(["0", "1", "2", "0.1", "2.5e3"][rng.below(5)]) else panic("it's a number")
  Expr { head: :number(number) }
}

fn any_function(edit rng: Rng) -> Function { Function.all[rng.below(Function.all.size)] }

// Returns an expression in the names a, b and c, and a table t of three numbers.
pub fn expression(edit rng: Rng, depth: Int, counters: Int = 0) -> Expr {
  if depth <= 0 or rng.chance(0.1) { return leaf(edit rng, counters) }
  if rng.chance(0.1) {
    series = Series {
      counter: "i{counters}",
      is_reversed: rng.chance(0.3),
      is_careful: rng.chance(0.2),
    }

    ends = [1, rng.between(2, 3)].map(n => Expr { head: :number(numeral.whole(n)) })
    return expr.of(:series(series), [
      ends[0],
      ends[1],
      expression(edit rng, depth - 1, counters + 1),
    ])
  }

  first = expression(edit rng, depth - 1, counters)
  if rng.chance(0.1) { return expr.of(:power(rng.below(5)), [first]) }
  if rng.chance(0.06) { return expr.of(:call(any_function(edit rng)), [first]) }
  operator = Operator.all[rng.below(if rng.chance(0.7) { 4 } else { Operator.all.size })]
  if operator.arity == 1 { return expr.unary(operator, first) }
  expr.binary(operator, first, expression(edit rng, depth - 1, counters))
}

// Gives values to the names that `expression` uses. Two of them are nearly equal.
pub const values = "a = 1.7  b = 1.700001  c = -3e7  table t = [0.3, 7.1, 0.30001]\n"

// The start of a formula in either unit.
fn opening(edit rng: Rng) -> Str {
  if rng.chance(0.5) { "angles in degrees  " } else { "" }
}

// Returns a formula with a loop, a branch and a table that's written to.
pub fn formula(edit rng: Rng) -> Text {
  parts = List.filled_by(7, _ => expression(edit rng, 3).source())
  """
    {opening(edit rng)}{values}
    c = {parts[5]}
    for k in 1..3 \{
      a = {parts[0]}
      if {parts[1]} < {parts[2]} \{ t[k] = {parts[3]} } else \{ b = a }
    }
    b = {parts[6]}
    r = {parts[4]}
    show a, b, r
    """
}

// The inputs of a `tangle`. Its counts differ from one hull to the next, and so do its branches.
pub fn tangle_hull(edit rng: Rng) -> Hull {
  numbers = List.filled_by(
    14,
    _ => [
      "0.1",
      "0.3",
      "1",
      "-2",
      "-0.0",
      "1e16",
      "{rng.float()}",
      "{rng.below(900)}.07",
    ][rng.below(8)],
  )
  rows = numbers[2..].chunks(3).map(row => "[{row.join(", ")}]")
  hull.parse(
    "a0 = {numbers[0]}  b0 = {numbers[1]}  p = {rng.between(1, 3)}  q = {rng.between(1, 3)}  table y = [{rows.join(", ")}]"
  )
}

pub fn tangle_hulls(edit rng: Rng, most: Int) -> List<Hull> {
  List.filled_by(rng.between(1, most), _ => tangle_hull(edit rng))
}

fn one_of(edit rng: Rng, choices: [Text]) -> Text { choices[rng.below(choices.size)] }

// A count that's nearly always from 1 to 3, written in any of the ways that a plan tells apart.
fn small_count(edit rng: Rng, counters: Int) -> Text {
  if rng.chance(0.004) {
    return one_of(edit rng, ["0", "n + 1", "1.5", "-0", "min(abs(a), 5)", "1e16 + 1 - 1e16 + 1"])
  }

  if counters == 0 or rng.chance(0.4) {
    return one_of(edit rng, [
      "1", "2", "3", "m", "n - 2", "2 * m - 5", "p", "q", "4 - p", "0.1 * 10",
    ])
  }

  counter = "i{rng.below(counters)}"
  one_of(edit rng, [counter, counter, "{counter} + 1 - 1", "4 - {counter}", "max({counter}, p)"])
}

fn tangled_cell(edit rng: Rng, counters: Int) -> Text {
  (row, column) = (small_count(edit rng, counters), small_count(edit rng, counters))
  one_of(edit rng, [
    "y[{row}, {column}]",
    "y[{row} + 1, {column}]",
    "t[{row}]",
    "w[2 * ({row}) - 1]",
  ])
}

fn tangled_range(edit rng: Rng, counters: Int) -> Text {
  first = if rng.chance(0.6) { "1" } else { small_count(edit rng, counters) }
  "i{counters} in {if rng.chance(0.3) { "reverse " } else { "" }}{first}..{small_count(edit rng, counters)}"
}

fn tangled_value(edit rng: Rng, depth: Int, counters: Int) -> Text {
  if depth == 0 or rng.chance(0.15) {
    if rng.chance(0.4) { return tangled_cell(edit rng, counters) }
    if counters > 0 and rng.chance(0.2) { return "i{rng.below(counters)}" }
    return one_of(edit rng, [
      "a", "b", "c", "a0", "b0", "n", "0", "1", "3", "0.1", "40000", "1e16", "1e-200",
    ])
  }

  if rng.chance(0.1) {
    word = one_of(edit rng, ["sum", "sum", "careful_sum"])
    return "{word}({tangled_range(edit rng, counters)}: {tangled_value(edit rng, depth - 1, counters + 1)})"
  }

  if rng.chance(0.04) {
    return "{any_function(edit rng).name}({tangled_value(edit rng, depth - 1, counters)})"
  }

  (x, y) =
    (tangled_value(edit rng, depth - 1, counters), tangled_value(edit rng, depth - 1, counters))
  one_of(edit rng, [
    "({x} + {y})",
    "({x} + {y})",
    "({x} - {y})",
    "({x} - {y})",
    "({x} * {y})",
    "({x} * {y})",
    "({x} / ({y} + 0.7))",
    "min({x}, {y})",
    "max({x}, {y})",
    "sqrt(abs({x}))",
    "(-{x})",
    "({x}^{rng.below(4)})",
  ])
}

fn tangled_condition(edit rng: Rng, counters: Int) -> Text {
  relation = one_of(edit rng, ["<", "<=", ">", ">=", "==", "!="])
  first = "{tangled_value(edit rng, 1, counters)} {relation} {tangled_value(edit rng, 2, counters)}"
  if rng.chance(0.7) { return first }
  "{first} {one_of(edit rng, ["and", "or"])} {tangled_condition(edit rng, counters)}"
}

fn tangled_block(edit rng: Rng, depth: Int, counters: Int) -> Text {
  List.filled_by(rng.between(1, 3), _ => tangled_statement(edit rng, depth, counters)).join("\n")
}

pub fn tangled_statement(edit rng: Rng, depth: Int, counters: Int = 0) -> Text {
  match rng.below(if depth == 0 { 3 } else { 8 }) {
    0 | 1 => "{one_of(edit rng, ["a", "b", "c"])} = {tangled_value(edit rng, 2, counters)}"
    2 => {
      target = if rng.chance(0.1) {
        tangled_cell(edit rng, counters)
      } else {
        "t[{small_count(edit rng, counters)}]"
      }

      "{target} = {tangled_value(edit rng, 2, counters)}"
    }
    3 | 4 => "for {tangled_range(edit rng, counters)} \{\n{tangled_block(edit rng, depth - 1, counters + 1)}\n}"
    5 => "if {tangled_condition(edit rng, counters)} \{\n{tangled_block(edit rng, depth - 1, counters)}\n}"
    6 => {
      (first, second) =
        (tangled_block(edit rng, depth - 1, counters), tangled_block(edit rng, depth - 1, counters))
      "if {tangled_condition(edit rng, counters)} \{\n{first}\n} else \{\n{second}\n}"
    }
    else => {
      // Every alternative has the limit, or the loop might never end.
      limit = "k{depth} < 0.1 * p"
      rest = tangled_condition(edit rng, counters).replace(" or ", " or {limit} and ")
      extra = if rng.chance(0.5) { " and {rest}" } else { "" }
      body = tangled_block(edit rng, depth - 1, counters)
      "k{depth} = 0 while {limit}{extra} \{\nk{depth} = k{depth} + 0.1\n{body}\n}"
    }
  }
}

// Returns the parts of a formula that has every kind of statement, nested in every way. A few fail.
pub fn tangle(edit rng: Rng) -> List<Text> {
  size = one_of(edit rng, ["3", "m", "m", "p + 2"])
  start = "{opening(edit rng)}input a0, b0, p, q, y[n, m]  table t[{size}]  table w = [0.5, 1, -3, 0.7, 1e9]  a = a0  b = b0  c = 1.1"
  middle = List.filled_by(rng.between(1, 4), _ => tangled_statement(edit rng, 3))
  early = one_of(edit rng, ["", "", "  show w", "  show t, y"])
  late = if early.ends_with("y") { "w" } else { one_of(edit rng, ["n", "t", "y"]) }
  [start + early] + middle + ["last = t[1] + t[2] + t[3]  show a, b, {late}, c, last"]
}

// Returns a tangle with long loops, and the same with one part changed or added.
pub fn tangle_and_form(edit rng: Rng) -> (Text, Text) {
  var parts = tangle(edit rng)
  for at in 1..parts.size - 1 {
    long = "for long in 1..{one_of(edit rng, ["400", "300 * p"])} \{ a = a / 3 + b  {tangled_statement(edit rng, 0)} }"
    parts[at] = one_of(edit rng, [
      "{long}\n{parts[at]}",
      "for again in 1..q \{ {parts[at]}\n{long} }",
      "if p < 3 \{ {parts[at]}\n{long} }",
      "z = 0 while z < 2 \{ z = z + 1  {long} } {long}\n{parts[at]}",
    ])
  }

  original = parts.join("\n")
  at = rng.between(1, parts.size - 1)
  parts[at] = "{tangled_statement(edit rng, 0)}\n{parts[at]}"
  (original, parts.join("\n"))
}

fn plain_value(edit rng: Rng, depth: Int) -> Text {
  if depth == 0 {
    if rng.chance(0.03) { return one_of(edit rng, ["a", "b"]) }
    return one_of(edit rng, [
      "u[i]", "u[i]", "u[2 * i - 1]", "y[k, 2]", "w[k + 1]", "i", "h", "h", "g", "a0", "b0", "2",
      "0.1", "1e16", "1e200",
    ])
  }

  if rng.chance(0.06) {
    return "{any_function(edit rng).name}({plain_value(edit rng, depth - 1)})"
  }

  (x, y) = (plain_value(edit rng, depth - 1), plain_value(edit rng, rng.below(depth)))
  one_of(edit rng, [
    "({x} + {y})",
    "({x} - {y})",
    "{x} * {y}",
    "{x} / {y}",
    "min({x}, {y})",
    "max({x}, {y})",
    "sqrt(abs({x}))",
    "(-{x})",
  ])
}

fn plain_statement(edit rng: Rng, depth: Int) -> Text {
  value = plain_value(edit rng, rng.below(3))
  if depth == 0 or rng.chance(0.6) {
    return one_of(edit rng, [
      "a = a + {value}",
      "b = b - {value} + 0.1",
      "c = max(c, {value})",
      "c = {value}",
      "h = {value}",
      "if i > 1 \{ g = u[i - 1] }",
    ])
  }

  relation = one_of(edit rng, ["<", "<=", ">", ">=", "==", "!="])
  more = one_of(edit rng, ["", "", " and i > p", " or u[i] * 3 == 0.3"])
  otherwise = if rng.chance(0.5) { "else \{ {plain_statement(edit rng, depth - 1)} }" } else { "" }
  "if {value} {relation} {plain_value(edit rng, 1)}{more} \{ {plain_statement(edit rng, depth - 1)} } {otherwise}"
}

// Returns a formula for a `tangle_hull`, whose inner loop is long and can usually be batched.
fn batchable(edit rng: Rng) -> Text {
  numbers = List.filled_by(139, _ => one_of(edit rng, [
    "0.1",
    "0.3",
    "1",
    "0",
    "-2.5",
    "{rng.below(90)}.7",
  ]))
  body = List.filled_by(rng.between(1, 4), _ => plain_statement(edit rng, 2)).join("\n")
  range = one_of(edit rng, [
    "1..70", "reverse 1..70", "1..9", "p..20 * q", "reverse p..9 * q", "k + 1..30", "60..71",
  ])
  """
    {tangle(edit rng)[0]}
    table u = [{numbers.join(", ")}]
    for k in 1..3 \{ for i in {range} \{
      h = u[i] / 3  g = 0
      {body}
    } }
    show a, b, c
    """
}

pub type Kind = tangle | batchable

fn formula_of(edit rng: Rng, kind: Kind) -> Text {
  match kind {
    :tangle => tangle(edit rng).join("\n")
    :batchable => batchable(edit rng)
  }
}

// Returns a formula of that kind, and a hull to run it on.
pub fn with_hull(seed: u64, kind: Kind) -> (Text, Hull) {
  var rng = random.new(seed)
  (formula_of(edit rng, kind), tangle_hull(edit rng))
}

// Returns a formula of that kind, and up to `most` hulls to run it on.
pub fn with_hulls(seed: u64, kind: Kind, most: Int) -> (Text, List<Hull>) {
  var rng = random.new(seed)
  (formula_of(edit rng, kind), tangle_hulls(edit rng, most))
}

fn whole_value(edit rng: Rng, depth: Int, counters: Int) -> Text {
  counter: Text = if counters > 0 { "i{rng.below(counters)}" } else { "2" }
  factor = one_of(edit rng, [counter, "w[{counter}]", "3"])
  if depth == 0 {
    return one_of(edit rng, ["a", "b", "c", "d", "d", "t[{counter}]", factor, factor])
  }

  (x, y) =
    (whole_value(edit rng, depth - 1, counters), whole_value(edit rng, rng.below(depth), counters))
  one_of(edit rng, ["{x} + {y}", "{x} - ({y})", "({x}) * {factor}", "min({x}, {y})", x])
}

fn whole_block(edit rng: Rng, depth: Int, counters: Int) -> Text {
  List.filled_by(rng.between(1, 3), _ => whole_statement(edit rng, depth, counters)).join("\n")
}

fn whole_statement(edit rng: Rng, depth: Int, counters: Int) -> Text {
  (name, value) = (one_of(edit rng, ["a", "b", "c"]), whole_value(edit rng, rng.below(3), counters))
  if depth == 0 or rng.chance(0.4) {
    return one_of(edit rng, [
      "{name} = {name} + {value}",
      "{name} = {name} - ({value})",
      "{name} = {value}",
      "d = {value}",
      "t[{rng.between(1, 3)}] = {value}",
      "n = {rng.between(0, 3)}",
    ])
  }

  range = one_of(edit rng, ["1..3", "reverse 1..3", "1..n"])
  match rng.below(5) {
    0 => "if {value} < b \{\n{whole_block(edit rng, depth - 1, counters)}\n} else \{\n{whole_block(edit rng, 0, counters)}\n}"
    1 => "k{depth} = 0\nwhile k{depth} < 2 \{\nk{depth} = k{depth} + 1\n{whole_block(edit rng, depth - 1, counters)}\n}"
    else => "for i{counters} in {range} \{\n{whole_block(edit rng, depth - 1, counters + 1)}\n}"
  }
}

// Returns a formula with loops that add up totals, and loops that nearly do. All its values are
// whole, and far too few are multiplied for a wide float to round, so equal forms agree exactly.
pub fn whole_formula(edit rng: Rng) -> Text {
  """
    table t = [5, -7, 2]  table w = [2, -3, 5]
    a = 11
    b = -4
    c = 0
    d = a + b
    n = 3
    {one_of(edit rng, ["", "for i0 in 1..3 \{ c = c + w[i0] }"])}
    {whole_block(edit rng, 2, 0)}
    {whole_block(edit rng, 1, 0)}
    r = a - 2 * b + 3 * c + d
    last = t[1] + t[2] + t[3]
    show r, a, b, c, d, last
    """
}

// Runs a formula that has no inputs in wide floats, on the plain machine.
pub fn wide_figures(text: Str) -> List<Wide> {
  program = compiler.compile(text)
  machine.run<Wide>(program, layout.of(program, Hull {})).figures(program)
}

// Edits the formula as a reader of one of the report's suggestions would, a whole line at a time.
pub fn edited_by_hand(formula: Str, suggestion: Str) -> Text {
  heading = suggestion.lines()[0]
  numbers = heading.words().filter_map(word => word.trim_suffix(",").to_int())
  (first, last) = (numbers[0], numbers[numbers.size - 1])
  typed = suggestion.lines().filter(line => line.starts_with("     ")).map(line => line.trim())
  lines = formula.lines()
  kept = if heading.contains("After") { first } else { first - 1 }
  (lines[..kept] + typed + lines[last..]).join("\n")
}

// Returns a formula for a `tangle_hull` that lands on zeros and poles, at one precision or both.
// A loop that stores isn't batched.
pub fn right_angles(function: Function, is_batched: Bool) -> Text {
  """
    angles in degrees
    input p
    table t[1]  a = 0  b = 0  c = 0
    for i in 1..80 \{
      a = a + atan({function.name}((i - 40) * 30 * p))
      b = b + atan({function.name}((i - 40) * 1.1 * 300 / 11))
      c = c + (1 - abs({function.name}(i * 180 - 90 * p + 1e-70)))
      {if is_batched { "" } else { "t[1] = a" }}
    }
    show a, b, c
    """
}
