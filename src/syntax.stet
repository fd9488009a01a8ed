// The statements of the formula language.
import ./expr { Expr }
import ./numbers { Numbers }
import ./numeral { Numeral }
import ./trig { Unit }

// One number has the shape [], a list has [count], and a grid has [rows, columns].
pub data Quantity { shape: List<Int>, numbers: Numbers }

pub fn single(number: Numeral) -> Quantity {
  Quantity { shape: [], numbers: numbers.single(number) }
}

// A symbol comes before any that it starts with, since they're tried in this order.
pub table Relation | symbol: Str {
  at_most          | "<="
  at_least         | ">="
  less             | "<"
  greater          | ">"
  equal            | "=="
  unequal          | "!="
}

pub data Comparison { relation: Relation, left: Expr, right: Expr }

pub fn Comparison.source(self) -> Text { "{@left.source()} {@relation.symbol} {@right.source()}" }

// It holds if all the comparisons of any one alternative do.
pub data Condition { alternatives: List<List<Comparison>> }

// The counts of a loop or a sum. They include both ends.
pub data Range { counter: Text, is_reversed: Bool, first: Expr, last: Expr }

// `input y[n, m]` takes y from the hull, and gives its sizes the names n and m.
pub data Input { name: Text, sizes: List<Text> }

// A run of bytes in the formula's text.
pub data Span { start: Size, end: Size }

// The target is a name or a table's cell.
pub data Assignment { target: Expr, value: Expr, value_span: Span }

pub type Action =
  | angles(Unit)
  | input(List<Input>)
  | written_table(Text, Quantity)
  | blank_table(Text, List<Expr>)
  | assign(Assignment)
  | count(Range, List<Statement>)
  | repeat(Condition, List<Statement>)
  | choose(Condition, List<Statement>, List<Statement>)
  | show(List<Text>)

// `end` is where the latest value or block ended, and so where a loop does.
pub data Statement { line: Int, action: Action, end: Size }
