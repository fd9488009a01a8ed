import random
import ./samples

fn reprinted(text: Str) -> Text {
  (parse_expression(text) catch e { return "line {e.line}: {e.message}" }).source()
}

test reprinted {
  "((a - b)) - (c - d)"                => "a - b - (c - d)"
  "(a*b)/(c*d) + (-(x^2)) # a comment" => "a * b / (c * d) + -x^2"
  "(-x)^2 - -(a*b)"                    => "(-x)^2 - -(a * b)"
  "sum(i in reverse 1..n-1:y[i,2.50])" => "sum(i in reverse 1..n - 1: y[i, 2.50])"
  "summit + minute"                    => "summit + minute"
  "sin (cos) - tan[atan(sin)]^2"       => "sin(cos) - tan[atan(sin)]^2"
  "sin(a, b)"                          => "line 1: `sin` takes 1 value"
  "sine(a)"                            => "line 1: expected the end, but found `(a)`"
  "a +\n"                              => "line 1: expected a value, but found the end"
  "a +\n\n* b"                         => "line 3: expected a value, but found `*`"
  "min(a)"                             => "line 1: `min` takes 2 values"
  "a^0.5"                              => "line 1: a power has to be a plain whole number, as in x^2"
  "1e999"                              => "line 1: `1e999` isn't a number that ordinary precision can hold"
  "2 * while"                          => "line 1: expected a value, but found `while`"
}

test "an expression reads back as the same tree" (seed: u64) {
  var rng = random.new(seed)
  tree = samples.expression(edit rng, 5)
  expect parse_expression(tree.source()) == tree
}

test "an expression that would overflow the stack is refused" {
  expect reprinted(each("(", "-", "a+").repeat(100_000)).contains("split it up")
}

fn complaint(text: Str) -> Text {
  _ = parse(text) catch e { return "line {e.line}: {e.message}" }
  "none"
}

test complaint {
  `input a, y[n, m] table t[n] t[1] = a show a`       => "none"
  `if a < b and b <= c or a != c {} else if a > c {}` => "none"
  "table t = [[1, 2],\n[3]]"                          => "line 2: this row's length is 1, but the first row's is 2"
  `table t = [1 2]`                                   => "line 1: expected `,` or `]`, but found `2]`"
  `table t = []`                                      => "line 1: expected a number, but found `]`"
  `while a { }`                                       => "line 1: expected a comparison such as `<`, but found `\{`"
  `for i in 1..2 { a = 1`                             => "line 1: expected `}`, but found the end"
  `if a < b {} else iffy = 1`                         => "line 1: expected `\{`, but found `iffy`"
  "angles # of heel\n in\n degrees angles = 1 angles[1] = 2" => "none"
  "for angles in 1..2 \{ a = angles } input degrees, radians" => "none"
  "angles in degreesx = 1"                            => "line 1: expected `degrees` or `radians`, but found `degreesx`"
  "angles in\n\na = 1"                                => "line 1: expected `degrees` or `radians`, but found `a`"
  "angles input"                                      => "line 1: expected `=`, but found `input`"
  "a = 1\n2 = a"                                      => "line 2: expected a statement, but found `2`"
}

test "a grid is read row by row" {
  [statement] = parse("table t = [[1, -2.5, 3], [4, 5, 6e1],]") else panic("one statement")
  :written_table("t", grid) = statement.action else panic("a table")
  expect grid.shape == [2, 3]
  expect grid.numbers.list() == [1.0, -2.5, 3.0, 4.0, 5.0, 60.0]
}

test "an assignment knows just where its value is written" {
  value =
    each("a", "2", "(a + 1)", "t[1]", "a -\n b^2", "sqrt(a)", "sin(a)", "sin", "sum(i in 1..2: i)")
  text = "\n x =  {value}  # why\n y = 1"
  first = parse(text)[0]
  :assign(assignment) = first.action else panic("an assignment")
  expect text[assignment.value_span.start..assignment.value_span.end] == value
  expect first.line == 2 and first.end == assignment.value_span.end
}

test "blocks that would overflow the stack are refused" {
  expect complaint(each(`if a < b {`, `if a < b {} else `).repeat(10_000)).contains("nested over")
}
