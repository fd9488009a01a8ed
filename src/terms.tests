import ./parser

fn simplest(text: Str) -> Text {
  join(canceled(split(parser.parse_expression(text)))).source()
}

test simplest {
  "a + h - a"          => "h"
  "a - (b - -(c + a))" => "-b - c"
  "a * b + 0 - a * b"  => "0"
  "a + a - a"          => "a"
  "a * b - b"          => "a * b - b"
}

test "each pair of terms gets a turn at being added first" {
  orders = reorderings(parser.parse_expression("a - (b - c)")).map(order => order.source())
  expect orders == ["c - b + a", "a + (-b + c)", "a - b + c", "a + c - b", "c - b + a"]
}
