// Reads the formula language. Line breaks mean no more than spaces, and # starts a comment.
import scan
import ./expr { Expr, Operator, Series }
import ./mistake { Mistake }
import ./numbers { Builder }
import ./numeral { Numeral }
import ./syntax {
  Action, Assignment, Comparison, Condition, Input, Quantity, Range, Relation, Span, Statement,
}
import ./trig { Function, Unit }

// Everything that walks a tree is recursive, so a tree mustn't be deeper than the stack.
const max_expression_size = 2000
const max_block_depth = 500

const digits = ascii_set("0123456789")
const name_bytes = ascii_set_where(c => c is 'a'..='z' | 'A'..='Z' | '0'..='9' | '_')

const reserved: List<Text> = [
  "abs", "and", "careful_sum", "else", "for", "if", "in", "input", "max", "min", "or", "reverse",
  "show", "sqrt", "sum", "table", "while",
]

type Parser {
  text: Str,
  input: scan.Scanner,
  lines: scan.LineIndex,
  operands: Int = 0,    // in the expression that's being read
  value_end: Size = 0,  // before any space or comment that follows it
  blocks: Int = 0,      // that are open
}

fn Parser.new(text: Str) -> Parser {
  Parser {
    text,
    input: scan.new(text, scan.Comments { line: "#" }),
    lines: scan.LineIndex.new(text),
  }
}

// Returns where the next token starts.
fn Parser.offset(edit self) -> Size {
  _ = @input.skip_to_token()
  @input.offset()
}

fn Parser.line(edit self) -> Int {
  at = @offset()
  @lines.line_at(min(at, @text.trim_end().size))
}

fn Parser.mistake(edit self, message: Str) -> Mistake { Mistake { line: @line(), message } }

fn Parser.expected(edit self, what: Str) -> Mistake {
  at = @offset()
  found = if @text[at..].words().first() is some(word) {
    "`{word.first_bytes(20)}`"
  } else {
    "the end"
  }

  @mistake("expected {what}, but found {found}")
}

fn Parser.eat(edit self, token: Str) -> Bool { @input.eat_token(token) }
fn Parser.eat_keyword(edit self, word: Str) -> Bool { @input.eat_keyword(word, name_bytes) }

fn Parser.require_token(edit self, token: Str) {
  if not @eat(token) { fail @expected("`{token}`") }
}

fn Parser.name(edit self, what: Str = "a name") -> Text {
  if @input.skip_to_token() is not some('a'..='z' | 'A'..='Z' | '_') { fail @expected(what) }
  line = @line()
  name: Text = @input.eat_while(name_bytes)
  if reserved.has(name) {
    fail Mistake { line, message: "expected {what}, but found `{name}`" }
  }

  name
}

// Reads a number, which may have a minus sign. The dots of `1..n` aren't part of one.
fn Parser.number_span(edit self) -> Span {
  start = @offset()
  _ = @input.eat("-")
  if @input.eat_while(digits).is_empty() { fail @expected("a number") }
  if not @text[@input.offset()..].starts_with("..") and @input.eat(".") {
    @input.skip_while(digits)
  }

  if @input.eat("e") or @input.eat("E") {
    _ = @input.eat("-") or @input.eat("+")
    @input.skip_while(digits)
  }

  Span { start, end: @input.offset() }
}

fn Parser.out_of_range(self, span: Span) -> Mistake {
  Mistake {
    line: @lines.line_at(span.start),
    message: "`{@text[span.start..span.end]}` isn't a number that ordinary precision can hold",
  }
}

fn Parser.numeral(edit self) -> Numeral {
  span = @number_span()
  numeral.parse(@text[span.start..span.end]) else fail @out_of_range(span)
}

fn Parser.table_number(edit self, edit builder: Builder) {
  span = @number_span()
  text = @text[span.start..span.end]
  builder.add(text, numeral.nearest_double(text) else fail @out_of_range(span))
}

fn Parser.whole_expression(edit self) -> Expr {
  @operands = 0
  @expression()
}

fn Parser.expression(edit self) -> Expr {
  var left = @product()
  while @operator([:add, :subtract]) is some(operator) {
    left = expr.binary(operator, left, @product())
  }

  left
}

fn Parser.product(edit self) -> Expr {
  var left = @operand()
  while @operator([:multiply, :divide]) is some(operator) {
    left = expr.binary(operator, left, @operand())
  }

  left
}

fn Parser.operator(edit self, choices: [Operator]) -> Operator? {
  for operator in choices {
    if @eat(operator.symbol) { return operator }
  }

  none
}

fn Parser.operand(edit self) -> Expr {
  @operands += 1
  if @operands > max_expression_size {
    fail @mistake("this expression has over {max_expression_size} parts, so split it up")
  }

  if @eat("-") { return expr.unary(:negate, @operand()) }
  base = @atom()
  if not @eat("^") { return base }

  line = @line()
  written = @numeral()
  exponent = Size.of(written.text.to_int() else -1)
    else fail Mistake { line, message: "a power has to be a plain whole number, as in x^2" }

  @value_end = @input.offset()
  expr.of(:power(exponent), [base])
}

fn Parser.atom(edit self) -> Expr {
  if @input.skip_to_token() is some('0'..='9') {
    number = @numeral()
    @value_end = @input.offset()
    return Expr { head: :number(number) }
  }

  if @eat("(") {
    inner = @expression()
    @close(")")
    return inner
  }

  if @eat_keyword("sum") { return @series(is_careful: false) }
  if @eat_keyword("careful_sum") { return @series(is_careful: true) }
  for operator in Operator.all {
    if operator.grip is :atom and @eat_keyword(operator.symbol) {
      return expr.of(:apply(operator), @arguments(operator.symbol, operator.arity))
    }
  }

  name = @name("a value")
  @value_end = @input.offset()

  // These words aren't reserved, so it's the bracket that makes one a call.
  if @input.skip_to_token() == '(' and Function.from_name(name) is some(function) {
    return expr.of(:call(function), @arguments(name, 1))
  }

  if @eat("[") { expr.of(:cell(name), @list("]")) } else { Expr { head: :name(name) } }
}

fn Parser.close(edit self, bracket: Str) {
  @require_token(bracket)
  @value_end = @input.offset()
}

fn Parser.list(edit self, bracket: Str) -> List<Expr> {
  var items: List<Expr> = [@expression()]
  while @eat(",") { items.push(@expression()) }
  @close(bracket)
  items
}

fn Parser.arguments(edit self, word: Str, count: Int) -> List<Expr> {
  line = @line()
  @require_token("(")
  arguments = @list(")")
  if arguments.size != count {
    fail Mistake { line, message: "`{word}` takes {count.with_noun("value", "values")}" }
  }

  arguments
}

fn Parser.range(edit self) -> Range {
  counter = @name()
  if not @eat_keyword("in") { fail @expected("`in`") }
  is_reversed = @eat_keyword("reverse")
  first = @expression()
  @require_token("..")
  Range { counter, is_reversed, first, last: @expression() }
}

fn Parser.series(edit self, is_careful: Bool) -> Expr {
  @require_token("(")
  Range { counter, is_reversed, first, last } = @range()
  @require_token(":")
  term = @expression()
  @close(")")
  expr.of(:series(Series { counter, is_reversed, is_careful }), [first, last, term])
}

pub fn parse_expression(text: Str) -> Expr {
  var parser = Parser.new(text)
  expression = parser.whole_expression()
  if parser.input.skip_to_token() is not none { fail parser.expected("the end") }
  expression
}

fn Parser.comparison(edit self) -> Comparison {
  left = @whole_expression()
  for relation in Relation.all {
    if @eat(relation.symbol) {
      return Comparison { relation, left, right: @whole_expression() }
    }
  }

  fail @expected("a comparison such as `<`")
}

fn Parser.condition(edit self) -> Condition {
  var alternatives = List<List<Comparison>>()
  loop {
    var all: List<Comparison> = [@comparison()]
    while @eat_keyword("and") { all.push(@comparison()) }
    alternatives.push(all)
    if not @eat_keyword("or") { return Condition { alternatives } }
  }
}

fn Parser.names(edit self) -> List<Text> {
  var names: List<Text> = [@name()]
  while @eat(",") { names.push(@name()) }
  names
}

fn Parser.inputs(edit self) -> List<Input> {
  var inputs = List<Input>()
  loop {
    var input = Input { name: @name(), sizes: [] }
    if @eat("[") {
      input.sizes = @names()
      @close("]")
    }

    inputs.push(input)
    if not @eat(",") { return inputs }
  }
}

// Reads the rest of a list whose `[` has been read, and returns how many items it had. It may end
// with a comma.
fn Parser.items(edit self, read_item: fn(edit Parser) fails Mistake) -> Int {
  var count = 0
  loop {
    read_item(edit self)
    count += 1
    has_comma = @eat(",")
    if @eat("]") { return count }
    if not has_comma { fail @expected("`,` or `]`") }
  }
}

// Reads a list of numbers, or a list of rows that are all as long as each other.
fn Parser.written_table(edit self) -> Quantity {
  var builder = Builder.new(), width: Int? = none
  @require_token("[")
  is_grid = @input.skip_to_token() == '['
  count = @items(parser => {
    if not is_grid { return parser.table_number(edit builder) }
    line = parser.line()
    parser.require_token("[")
    size = parser.items(row => row.table_number(edit builder))
    if width is some(first) and size != first {
      fail Mistake { line, message: "this row's length is {size}, but the first row's is {first}" }
    }

    width = size
  })

  shape: List<Int> = if width is some(columns) { [count, columns] } else { [count] }
  Quantity { shape, numbers: builder.finished() }
}

fn Parser.table_declaration(edit self) -> Action {
  name = @name()
  if @eat("[") { return :blank_table(name, @list("]")) }
  @require_token("=")
  :written_table(name, @written_table())
}

fn Parser.assignment(edit self) -> Assignment {
  name = @name("a statement")
  target = if @eat("[") { expr.of(:cell(name), @list("]")) } else { Expr { head: :name(name) } }
  @require_token("=")
  start = @offset()
  value = @whole_expression()
  Assignment { target, value, value_span: Span { start, end: @value_end } }
}

fn Parser.block(edit self) -> List<Statement> {
  @require_token("\{")
  var statements = List<Statement>()
  while not @eat("}") {
    if @input.is_at_end() { fail @expected("`}`") }
    statements.push(@inner_statement())
  }

  @value_end = @input.offset()
  statements
}

fn Parser.inner_statement(edit self) -> Statement {
  if @blocks == max_block_depth {
    fail @mistake("blocks are nested over {max_block_depth} deep")
  }

  @blocks += 1
  statement = @statement()
  @blocks -= 1
  statement
}

fn Parser.choice(edit self) -> Action {
  condition = @condition()
  body = @block()
  if not @eat_keyword("else") { return :choose(condition, body, []) }
  var ahead = copy @input
  if ahead.eat_keyword("if", name_bytes) { return :choose(condition, body, [@inner_statement()]) }
  :choose(condition, body, @block())
}

// `angles` isn't reserved, so it's the `in` that makes this a statement of the unit.
fn Parser.angle_unit(edit self) -> Unit? {
  line = @line()
  var ahead = copy @input
  if not (ahead.eat_keyword("angles", name_bytes) and ahead.eat_keyword("in", name_bytes)) {
    return none
  }

  @input = ahead
  for unit in Unit.all {
    if @eat_keyword(unit.name) { return unit }
  }

  fail Mistake { ..@expected("`degrees` or `radians`"), line }
}

fn Parser.action(edit self) -> Action {
  if @angle_unit() is some(unit) { return :angles(unit) }
  if @eat_keyword("input") { return :input(@inputs()) }
  if @eat_keyword("table") { return @table_declaration() }
  if @eat_keyword("for") { return :count(@range(), @block()) }
  if @eat_keyword("while") { return :repeat(@condition(), @block()) }
  if @eat_keyword("if") { return @choice() }
  if @eat_keyword("show") { return :show(@names()) }
  :assign(@assignment())
}

fn Parser.statement(edit self) -> Statement {
  @operands = 0
  Statement { line: @line(), action: @action(), end: @value_end }
}

pub fn parse(text: Str) -> List<Statement> {
  var parser = Parser.new(text), statements = List<Statement>()
  while parser.input.skip_to_token() is not none { statements.push(parser.statement()) }
  statements
}
