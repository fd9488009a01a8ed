import random
import ./samples

fn reprinted(text: Str) -> Text {
  (parse_expression(text) catch e { return "line {e.line}: {e.message}" }).source()
}

test reprinted {
  "((a - b)) - (c - d)"                => "a - b - (c - d)"
  "(a*b)/(c*d) + (-(x^2)) # a comment" => "a * b / (c * d) + -x^2"
  "(-x)^2 - -(a*b)"                    => "(-x)^2 - -(a * b)"
  "sum(i in reverse 1..n-1:y[i,2.50])" => "sum(i in reverse 1..n - 1: y[i, 2.50])"
  "summit + minute"                    => "summit + minute"
  "a +\n"                              => "line 1: expected a value, but found the end"
  "a +\n\n* b"                         => "line 3: expected a value, but found `*`"
  "min(a)"                             => "line 1: `min` takes 2 values"
  "a^0.5"                              => "line 1: a power has to be a plain whole number, as in x^2"
  "1e999"                              => "line 1: `1e999` isn't a number that ordinary precision can hold"
  "2 * while"                          => "line 1: expected a value, but found `while`"
}

test "an expression reads back as the same tree" (seed: u64) {
  var rng = random.new(seed)
  tree = samples.expression(edit rng, 5)
  expect parse_expression(tree.source()) == tree
}

test "an expression that would overflow the stack is refused" {
  expect reprinted(each("(", "-", "a+").repeat(100_000)).contains("split it up")
}
