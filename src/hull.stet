// A hull is the numbers that a formula's inputs are taken from. Its file is in the formula
// language, but may only give names to numbers and tables.
import ./expr { Expr }
import ./mistake { Mistake }
import ./numeral { Numeral }
import ./parser
import ./syntax { Action, Quantity }

pub data Hull { quantities: Map<Text, Quantity> = Map() }

pub fn parse(text: Str) -> Hull {
  var hull = Hull {}
  for statement in parser.parse(text) {
    line = statement.line
    (name, quantity) = named_quantity(statement.action) else fail Mistake {
      line,
      message: "a hull file may only have `name = 1.5` and `table name = [...]`",
    }

    if hull.quantities.has(name) { fail Mistake { line, message: "`{name}` is given twice" } }
    hull.quantities[name] = quantity
  }

  hull
}

fn named_quantity(action: Action) -> (Text, Quantity)? {
  if action is :written_table(name, quantity) { return (name, quantity) }
  :assign(assignment) = action else return none
  :name(name) = assignment.target.head else return none
  (name, syntax.single(try signed_number(assignment.value)))
}

fn signed_number(value: Expr) -> Numeral? {
  if value.head is :number(number) { return number }
  if value.head is :apply(:negate) and value.parts[0].head is :number(number) {
    return numeral.parse("-{number.text}")
  }

  none
}

test "a hull file has numbers and tables, and nothing else" {
  hull = parse("trim = -0.25  table z = [0, 1.5]")
  expect hull.quantities["trim"].numbers.ordinary(0) == -0.25 and hull.quantities["z"].shape == [2]
  expect parse(
    each("a = 1 + 1", "a[1] = 1", "show a", "angles in degrees", "a = 1 a = 2")
  ) fails Mistake { line: 1, .. }
}
