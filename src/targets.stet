// Finds the expressions that a rearrangement may replace, and what's known at each about the names
// in it. A loss of digits often spans several lines, which have to be seen as one expression.
import ./expr { Expr, Series }
import ./syntax { Assignment, Range, Span, Statement }
import ./terms

// A name, and an expression that would give the same value if it were written in the name's place.
pub data Definition { name: Text, value: Expr }

// A rearrangement replaces `span`. The total of a loop has an empty span just after the loop, where
// a new line works it out again.
pub data Target { name: Text, span: Span, value: Expr, known: List<Definition> }

// These keep the search's work in proportion to the formula's length.
const max_definitions = 64
const max_expansions = 12
const max_expanded_size = 400

pub fn Target.is_after_loop(self) -> Bool { @span.start == @span.end }

// Returns the whole formula, with `value` in the target's place.
pub fn Target.edited(self, text: Str, value: Expr) -> Text {
  (before, after) = (text[..@span.start], text[@span.end..])
  if not @is_after_loop() { return "{before}{value.source()}{after}" }

  last_line = before.cut_last('\n').1 else before
  indent = last_line[..last_line.size - last_line.trim_start().size]
  "{before}\n{indent}{@name} = {value.source()}{after}"
}

// Whole lines that take the place of those from `first` to `last`. If that's none, they go after
// `last`.
pub data Retyping { first: Int, last: Int, lines: List<Text> }

// Returns the same edit for someone to make by hand. A line may hold other statements too, and an
// assignment may take several lines.
pub fn Target.retyping(self, text: Str, value: Expr) -> Retyping {
  (before, after) = (text[..@span.start], text[@span.end..])
  (first, last) = (1 + before.count("\n"), 1 + text[..@span.end].count("\n"))
  (start, rest) = (before.cut_last('\n').1 else before, after.cut('\n').0)
  if @is_after_loop() and rest.cut('#').0.is_blank() {
    return Retyping { first: last + 1, last, lines: ["{@name} = {value.source()}"] }
  }

  changed = @edited(text[..@span.end + rest.size], value)
  lines = changed[before.size - start.size..].lines().map(line => "{line.trim()}")
  Retyping { first, last, lines }
}

// Returns the target's value, and then that with more and more of its names spelled out, starting
// with the latest. A name for a plain number is left as it is.
pub fn Target.expansions(self) -> List<Expr> {
  var forms: List<Expr> = [@value], latest = @value
  for definition in reverse @known {
    if definition.value.head is :number(_) or not latest.mentions(definition.name) { continue }
    latest = latest.substituted(definition.name, definition.value)
    if forms.size > max_expansions or latest.size() > max_expanded_size { break }
    forms.push(latest)
  }

  forms
}

// Puts names back for the parts of an expression that still match their definitions.
pub fn Target.folded(self, expression: Expr) -> Expr {
  inner = expression.with_parts(part => @folded(part))
  if inner.parts.is_empty() { return inner }
  found = @known.last_where(
    definition => definition.value == inner or definition.value == expression
  ) else return inner
  expr.named(found.name)
}

// Returns the targets on the given lines.
pub fn find(statements: [Statement], lines: Set<Int>) -> List<Target> {
  var found = List<Target>()
  walk(statements, [], lines, edit found)
  found
}

fn walk(
  statements: [Statement],
  take known: List<Definition>,
  lines: Set<Int>,
  edit found: List<Target>,
) {
  for statement in statements {
    changed = names_set_by(statement)
    before = copy known
    known.retain(
      definition => not changed.has(definition.name) and not mentions_any(definition.value, changed)
    )
    match statement.action {
      :assign(assignment) => {
        Assignment { target, value, value_span: span } = assignment
        if lines.has(statement.line) {
          found.push(Target { name: target.source(), span, value, known: before })
        }

        if target.head is :name(name) { define(edit known, name, value, before, changed) }
      }
      :count(range, body) => {
        walk(body, copy known, lines, edit found)
        is_suspect = body.any(inner => lines.has(inner.line))
        span = Span { start: statement.end, end: statement.end }
        for total in totals(range, body, changed) {
          define(edit known, total.name, total.value, before, changed)
          if is_suspect and known.last() is some(last) and last.name == total.name {
            others = known[..known.size - 1]
            found.push(Target { name: total.name, span, value: last.value, known: copy others })
          }
        }
      }
      :repeat(_, body) => walk(body, copy known, lines, edit found)
      :choose(_, body, otherwise) => {
        walk(body, before, lines, edit found)
        walk(otherwise, before, lines, edit found)
      }
      :angles(_) | :input(_) | :written_table(_, _) | :blank_table(_, _) | :show(_) => {}
    }
  }
}

// Records a name's new value, which may refer to its old one, unless it depends on what has
// changed.
fn define(
  edit known: List<Definition>,
  name: Str,
  value: Expr,
  before: [Definition],
  changed: [Text],
) {
  var whole = copy value
  if before.last_where(definition => definition.name == name) is some(earlier) {
    whole = value.substituted(name, earlier.value)
  }

  if whole.head is :apply(:add) and whole.parts[0].head == expr.zero().head {
    whole = copy whole.parts[1]
  }

  if whole.size() > max_expanded_size or mentions_any(whole, changed) { return }
  if known.size == max_definitions { _ = known.remove(0) }
  known.push(Definition { name, value: whole })
}

fn mentions_any(expression: Expr, names: [Text]) -> Bool {
  names.any(name => expression.mentions(name))
}

// Lists a variable or a table once for each assignment to it.
fn names_set_by(statement: Statement) -> List<Text> {
  match statement.action {
    :assign(assignment) => if assignment.target.head is :name(name) | :cell(name) {
      [name]
    } else {
      []
    }
    :count(_, body) | :repeat(_, body) => body.flat_map(inner => names_set_by(inner))
    :choose(_, body, otherwise) => (body + otherwise).flat_map(inner => names_set_by(inner))
    :angles(_) | :input(_) | :written_table(_, _) | :blank_table(_, _) | :show(_) => []
  }
}

// Finds each variable that the loop only adds to, once in each pass, with a term that doesn't
// depend on earlier passes. Its value is given as its old value plus a sum.
fn totals(range: Range, body: [Statement], changed: [Text]) -> List<Definition> {
  var found = List<Definition>(), in_this_pass = List<Definition>()
  if mentions_any(range.first, changed) or mentions_any(range.last, changed) { return found }
  for statement in body {
    var defined: Definition? = none
    if statement.action is :assign(assignment) and assignment.target.head is :name(name) {
      var value = assignment.value
      for local in in_this_pass { value = value.substituted(local.name, local.value) }
      if value.size() <= max_expanded_size { defined = Definition { name, value } }
    }

    set_here = names_set_by(statement)
    in_this_pass.retain(local => not set_here.has(local.name))
    definition = defined else continue
    if not mentions_any(definition.value, changed) {
      in_this_pass.push(definition)
    } else if added_term(definition, changed) is some(term) {
      series = Series { counter: range.counter, is_reversed: range.is_reversed }
      sum = expr.of(:series(series), [copy range.first, copy range.last, term])
      found.push(Definition {
        ..definition,
        value: expr.binary(:add, expr.named(definition.name), sum),
      })
    }
  }

  found
}

fn added_term(step: Definition, changed: [Text]) -> Expr? {
  if changed.count(name => name == step.name) != 1 { return none }
  var parts = terms.split(step.value)
  _ = parts.remove(try parts.find(terms.Term { is_negative: false, value: expr.named(step.name) }))
  term = terms.join(parts)
  if mentions_any(term, changed) { none } else { term }
}
