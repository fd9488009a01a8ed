// Expressions as trees. They hold no positions, so two that read the same are equal.
import ./numeral { Numeral }
import ./trig { Function }

// How tightly an expression holds together, from loosest to tightest.
pub type Grip = sum | product | sign | power | atom

pub table Operator | symbol: Str | arity: Int | grip: Grip {
  add              | "+"         | 2          | :sum
  subtract         | "-"         | 2          | :sum
  multiply         | "*"         | 2          | :product
  divide           | "/"         | 2          | :product
  negate           | "-"         | 1          | :sign
  sqrt             | "sqrt"      | 1          | :atom
  abs              | "abs"       | 1          | :atom
  min              | "min"       | 2          | :atom
  max              | "max"       | 2          | :atom
}

// A careful series also adds up what each of its additions rounded away.
pub data Series { counter: Text, is_reversed: Bool = false, is_careful: Bool = false }

pub type Head =
  | number(Numeral)
  | name(Text)
  | cell(Text)  // The parts are the indexes.
  | apply(Operator)
  | call(Function)
  | power(Size)
  | series(Series)  // The parts are the first count, the last count and the term.

pub data Expr { head: Head, parts: List<Frozen<Expr>> = [] } where has_room(head, parts.size)

fn has_room(head: Head, count: Int) -> Bool {
  match head {
    :number(_) | :name(_) => count == 0
    :cell(_) => count >= 1
    :apply(operator) => count == operator.arity
    :call(_) | :power(_) => count == 1
    :series(_) => count == 3
  }
}

pub fn of(take head: Head, parts: [Expr]) -> Expr {
  Expr { head, parts: parts.map(part => Frozen.of(part)) }
}

pub fn zero() -> Expr { Expr { head: :number(numeral.whole(0)) } }

pub fn unary(operator: Operator, take operand: Expr) -> Expr {
  Expr { head: :apply(operator), parts: [Frozen.of(operand)] }
}

pub fn binary(operator: Operator, take left: Expr, take right: Expr) -> Expr {
  Expr { head: :apply(operator), parts: [Frozen.of(left), Frozen.of(right)] }
}

fn Expr.grip(self) -> Grip {
  match @head {
    :apply(operator) => operator.grip
    :power(_) => :power
    :number(_) | :name(_) | :cell(_) | :call(_) | :series(_) => :atom
  }
}

fn Expr.operand_text(self, least_grip: Int) -> Text {
  if Int(@grip()) >= least_grip { @source() } else { "({@source()})" }
}

// Writes the expression so that it reads back as the same tree, and so rounds in the same order.
pub fn Expr.source(self) -> Text {
  grip = Int(@grip())
  match @head {
    :number(number) => number.text
    :name(name) => name
    :cell(table_name) => "{table_name}[{@listed_parts()}]"
    :call(function) => "{function.name}({@listed_parts()})"
    :power(exponent) => "{@parts[0].operand_text(grip + 1)}^{exponent}"
    :apply(operator) => match operator.grip {
      :sum | :product => {
        "{@parts[0].operand_text(grip)} {operator.symbol} {@parts[1].operand_text(grip + 1)}"
      }
      :sign => "-{@parts[0].operand_text(grip)}"
      :power | :atom => "{operator.symbol}({@listed_parts()})"
    }
    :series(series) => {
      word = if series.is_careful { "careful_sum" } else { "sum" }
      order = if series.is_reversed { "reverse " } else { "" }
      range = "{order}{@parts[0].source()}..{@parts[1].source()}"
      "{word}({series.counter} in {range}: {@parts[2].source()})"
    }
  }
}

fn Expr.listed_parts(self) -> Text { @parts.map(part => part.source()).join(", ") }

pub fn named(name: Str) -> Expr { Expr { head: :name(name) } }

pub fn Expr.size(self) -> Int { 1 + @parts.sum(part => part.size()) }

// Returns true if the name appears anywhere, as a value, a table or a counter.
pub fn Expr.mentions(self, name: Str) -> Bool {
  is_here = match @head {
    :name(own) | :cell(own) => own == name
    :series(series) => series.counter == name
    :number(_) | :apply(_) | :call(_) | :power(_) => false
  }

  is_here or @parts.any(part => part.mentions(name))
}

pub fn Expr.has_call(self) -> Bool { @head is :call(_) or @parts.any(part => part.has_call()) }

pub inline fn Expr.with_parts(self, change: fn(Expr) -> Expr) -> Expr {
  // A part that comes back the same is shared, since the search keeps many forms that are alike.
  parts = @parts.map(part => {
    changed = change(part)
    if changed == part.value { part } else { Frozen.of(changed) }
  })

  Expr { head: @head, parts }
}

// Puts `value` wherever the name is used, except in a sum that has it as its own counter.
pub fn Expr.substituted(self, name: Str, value: Expr) -> Expr {
  if @head is :name(own) and own == name { return copy value }
  if @head is :series(series) and series.counter == name { return self }
  @with_parts(part => part.substituted(name, value))
}
