// Turns statements into instructions, and checks that each name is used as what it is.
import ./expr { Expr, Operator, Series }
import ./mistake { Mistake }
import ./numbers { Numbers }
import ./numeral { Numeral }
import ./parser
import ./program {
  Address, Arithmetic, Count, Figure, Given, Instruction, NamedSize, Operation, Place, Program,
  Site, SiteId, Subject, Test,
}
import ./syntax { Assignment, Condition, Input, Quantity, Range, Statement }
import ./trig

type Binding =
  | variable(Address)
  | input(Address)
  | whole(Address)  // a counter or a size
  | table_of(id: u32, rank: Int)

// A formula that names its own `pi`, anywhere, has no built-in one.
type Pi = unmentioned | built_in(first_line: Int) | own

type Compiler {
  program: Program = Program {},
  scope: Map<Text, Binding> = Map(),      // the names that are sure to have a value here
  variables: Map<Text, Address> = Map(),  // so that both arms of an `if` use the same slot
  line: Int = 1,
  depth: Int = 0,
  pi: Pi = :unmentioned,
}

pub fn compile(text: Str) -> Program {
  var compiler = Compiler {}
  for at, statement in parser.parse(text) {
    if at == 0 and statement.action is :angles(unit) {
      compiler.program.unit = unit
    } else {
      compiler.statement(statement)
    }
  }

  if compiler.program.figures.is_empty() {
    fail compiler.mistake("the formula has no result, so end it with a line such as `show gm`")
  }

  take compiler.program
}

fn Compiler.mistake(self, message: Str) -> Mistake { Mistake { line: @line, message } }

fn Compiler.new_slot(edit self) -> Address {
  @program.slot_count += 1
  @program.slot_count - 1
}

fn Compiler.site(edit self, take subject: Subject) -> SiteId {
  @program.sites.push(Site { line: @line, subject })
  u32(@program.sites.size - 1)
}

fn Compiler.emit(edit self, instruction: Instruction) { @program.code.push(instruction) }
fn Compiler.here(self) -> Size { @program.code.size }

// Leaves room for a jump whose target isn't known yet, and returns where it is.
fn Compiler.reserve(edit self) -> Size {
  @emit(:jump(0))
  @here() - 1
}

fn Compiler.jump_here_from(edit self, at: Size) { @program.code[at] = :jump(@here()) }

fn Compiler.declare(edit self, name: Str, binding: Binding) {
  if @scope.has(name) { fail @mistake("`{name}` is already in use") }
  @scope[name] = binding
  if name != "pi" { return }
  if @pi is :built_in(line) {
    fail Mistake {
      line,
      message: "`pi` hasn't been set, since line {@line} names the formula's own",
    }
  }

  @pi = :own
}

fn Compiler.lookup(self, name: Str) -> Binding {
  if @scope.get(name) is some(binding) { return binding }
  if @variables.has(name) {
    fail @mistake("`{name}` may not have been set, so set it earlier")
  }

  fail @mistake("`{name}` hasn't been set")
}

// Expressions. Each returns the slot that will hold its value.

fn Compiler.constant(edit self, number: Numeral) -> Address {
  @given(number.text, numbers.single(number))
}

fn Compiler.given(edit self, text: Str, take number: Numbers) -> Address {
  slot = @new_slot()
  site = @site(:given(text))
  @program.givens.push(Given {
    destination: :slot(slot),
    supply: :written(Quantity { shape: [], numbers: number }),
    site,
  })

  slot
}

fn Compiler.compute(
  edit self,
  kind: Arithmetic,
  left: Address,
  right: Address,
  site: SiteId,
) -> Address {
  to = @new_slot()
  @emit(:compute(Operation { kind, to, left, right, site }))
  to
}

fn Compiler.is_built_in(self, name: Str) -> Bool { name == "pi" and @pi is not :own }

fn Compiler.scalar(edit self, name: Str) -> Address {
  if @is_built_in(name) {
    if @pi is :unmentioned { @pi = :built_in(@line) }
    return @given(name, numbers.irrational(trig.pi))
  }

  match @lookup(name) {
    :variable(slot) | :input(slot) | :whole(slot) => slot
    :table_of(_, _) => fail @mistake("`{name}` is a table, so it needs an index")
  }
}

fn Compiler.value(edit self, expression: Expr) -> Address {
  match expression.head {
    :number(number) => @constant(number)
    :name(name) => @scalar(name)
    :cell(name) => {
      place = @place(name, expression)
      to = @new_slot()
      @emit(:load(to, place))
      to
    }
    :apply(operator) => @application(operator, expression)
    :call(function) => {
      operand = @value(expression.parts[0])
      @compute(:call(function, @program.unit), operand, operand, @site(:value(expression)))
    }
    :power(exponent) => {
      base = @value(expression.parts[0])
      @power(base, exponent, @site(:value(expression)))
    }
    :series(series) => @series(series, expression)
  }
}

fn Compiler.application(edit self, operator: Operator, expression: Expr) -> Address {
  left = @value(expression.parts[0])
  right = if operator.arity == 2 { @value(expression.parts[1]) } else { left }
  site = @site(:value(expression))
  kind: Arithmetic = match operator {
    :add => :add
    :subtract => :subtract
    :multiply => :multiply
    :divide => :divide
    :negate => :negate
    :sqrt => :sqrt
    :abs => :abs
    :min => return @pick(Test { relation: :at_most, left, right, site })
    :max => return @pick(Test { relation: :at_least, left, right, site })
  }

  @compute(kind, left, right, site)
}

// min and max are branches, so that the shadow notes it if it would pick the other value.
fn Compiler.pick(edit self, choice: Test) -> Address {
  to = @new_slot()
  @emit(:move(to, choice.left))
  @emit(:branch(choice, @here() + 2, @here() + 1))
  @emit(:move(to, choice.right))
  to
}

fn Compiler.power(edit self, base: Address, exponent: Size, site: SiteId) -> Address {
  if exponent == 0 { return @constant(numeral.whole(1)) }
  if exponent == 1 { return base }
  half = @power(base, exponent / 2, site)
  square = @compute(:multiply, half, half, site)
  if exponent % 2 == 0 { square } else { @compute(:multiply, square, base, site) }
}

fn Compiler.series(edit self, series: Series, expression: Expr) -> Address {
  [first, last, term] = expression.parts else panic("a series has three parts")
  site = @site(:value(expression))
  zero = @constant(numeral.whole(0))
  (total, lost) = (@new_slot(), @new_slot())
  @emit(:move(total, zero))
  @emit(:move(lost, zero))
  range = Range { counter: series.counter, is_reversed: series.is_reversed, first, last }
  pass = @open_loop(range)
  addend = @value(term)
  next = @compute(:add, total, addend, site)
  if series.is_careful {
    // Knuth's two-sum, which finds just what that addition rounded away.
    kept = @compute(:subtract, next, total, site)
    total_lost = @compute(:subtract, total, @compute(:subtract, next, kept, site), site)
    both_lost = @compute(:add, total_lost, @compute(:subtract, addend, kept, site), site)
    @emit(:move(lost, @compute(:add, lost, both_lost, site)))
  }

  @emit(:move(total, next))
  @close_loop(pass)
  _ = @scope.swap_remove(series.counter)
  if series.is_careful { @compute(:add, total, lost, site) } else { total }
}

// Returns a slot that nothing else writes, which holds the expression's value as a whole number.
fn Compiler.counted(edit self, expression: Expr) -> Address {
  from = @value(expression)
  count = Count { to: @new_slot(), from, site: @site(:value(expression)) }
  @emit(:count(count))
  count.to
}

fn Compiler.index(edit self, expression: Expr) -> Address {
  if expression.head is :name(name) and @scope.get(name) is some(:whole(slot)) { return slot }
  @counted(expression)
}

fn Compiler.place(edit self, name: Str, cell: Expr) -> Place {
  if @is_built_in(name) { fail @mistake("`{name}` isn't a table") }
  :table_of(table_id, rank) = @lookup(name) else fail @mistake("`{name}` isn't a table")
  if cell.parts.size != rank {
    fail @mistake("`{name}` takes {rank.with_noun("index", "indexes")}")
  }

  @place_in(table_id, cell)
}

fn Compiler.place_in(edit self, table_id: u32, cell: Expr) -> Place {
  row = @index(cell.parts[0])
  column = if cell.parts.size > 1 { @index(cell.parts[1]) } else { @constant(numeral.whole(1)) }
  Place { table_id, row, column, site: @site(:value(cell)) }
}

// Loops and branches.

data OpenLoop { counter: Address, last: Address, step: i8, start: Size }

fn Compiler.open_loop(edit self, range: Range) -> OpenLoop {
  (low, high) = (@counted(range.first), @counted(range.last))
  (counter, last, step) = if range.is_reversed { (high, low, i8(-1)) } else { (low, high, i8(1)) }
  @declare(range.counter, :whole(counter))
  OpenLoop { counter, last, step, start: @reserve() }
}

fn Compiler.close_loop(edit self, pass: OpenLoop) {
  @emit(:next_pass(pass.counter, pass.last, pass.step, pass.start + 1))
  @program.code[pass.start] = :start_loop(pass.counter, pass.last, pass.step, @here())
}

// The code goes straight on if the condition holds. Returns the jump that it takes if it doesn't.
fn Compiler.condition(edit self, condition: Condition) -> Size {
  var passed = List<Size>()
  for comparisons in condition.alternatives {
    var tests = List<(Size, Test)>()
    for comparison in comparisons {
      (left, right) = (@value(comparison.left), @value(comparison.right))
      site = @site(:comparison(comparison))
      choice = Test { relation: comparison.relation, left, right, site, is_condition: true }
      tests.push((@reserve(), choice))
    }

    passed.push(@reserve())
    for (at, each_test) in tests { @program.code[at] = :branch(each_test, at + 1, @here()) }
  }

  failed = @reserve()
  for at in passed { @jump_here_from(at) }
  failed
}

// Returns the scope at the end of the block, and puts back the one from before it.
fn Compiler.block(edit self, statements: [Statement]) -> Map<Text, Binding> {
  outer = copy @scope
  @depth += 1
  for statement in statements { @statement(statement) }
  @depth -= 1
  replace(edit @scope, outer)
}

// Statements.

fn Compiler.statement(edit self, statement: Statement) {
  @line = statement.line
  if @depth > 0
      and statement.action is :input(_) | :written_table(_, _) | :blank_table(_, _) | :show(_) {
    fail @mistake("`input`, `table` and `show` can't be inside a loop or an `if`")
  }

  match statement.action {
    :angles(unit) =>
      fail @mistake("`angles in {unit.name}` can only be a formula's first statement")
    :input(inputs) => for input in inputs { @input(input) }
    :written_table(name, quantity) => {
      table_id = @new_table(name, quantity.shape.size)
      site = @site(:given(name))
      @program.givens.push(Given {
        destination: :table_id(table_id),
        supply: :written(quantity),
        site,
      })
    }
    :blank_table(name, sizes) => {
      last_cell = expr.of(:cell(name), sizes)
      @emit(:allocate(@place_in(@program.table_count, last_cell)))
      _ = @new_table(name, sizes.size)
    }
    :assign(assignment) => @assign(assignment)
    :count(range, body) => {
      pass = @open_loop(range)
      _ = @block(body)
      @close_loop(pass)
      _ = @scope.swap_remove(range.counter)
    }
    :repeat(condition, body) => {
      start = @here()
      failed = @condition(condition)
      _ = @block(body)
      @emit(:jump(start))
      @jump_here_from(failed)
    }
    :choose(condition, body, otherwise) => {
      failed = @condition(condition)
      after_body = @block(body)
      done = @reserve()
      @jump_here_from(failed)
      @scope = @block(otherwise)
      @scope.retain((name, _) => after_body.has(name))
      @jump_here_from(done)
    }
    :show(names) => for name in names { @show(name) }
  }
}

fn Compiler.new_table(edit self, name: Str, rank: Int) -> u32 {
  if rank > 2 { fail @mistake("a table has one or two indexes") }
  @declare(name, :table_of(@program.table_count, rank))
  @program.table_count += 1
  @program.table_count - 1
}

fn Compiler.input(edit self, input: Input) {
  var sizes = List<NamedSize>()
  for name in input.sizes {
    if @scope.get(name) is not some(:whole(_)) { @declare(name, :whole(@new_slot())) }
    sizes.push(NamedSize { name, slot: @scalar(name) })
  }

  if sizes.is_empty() { @declare(input.name, :input(@new_slot())) }
  given = Given {
    destination: if sizes.is_empty() {
      :slot(@scalar(input.name))
    } else {
      :table_id(@new_table(input.name, sizes.size))
    },
    supply: :input(input.name, sizes),
    site: @site(:given(input.name)),
  }

  @program.givens.push(given)
}

fn Compiler.assign(edit self, assignment: Assignment) {
  from = @value(assignment.value)
  if assignment.target.head is :cell(name) {
    return @emit(:store(@place(name, assignment.target), from))
  }

  name = assignment.target.source()
  if not @variables.has(name) { @variables[name] = @new_slot() }
  if not @scope.has(name) { @declare(name, :variable(@variables[name])) }
  match @lookup(name) {
    :variable(to) => @emit(:move(to, from))
    :input(_) | :whole(_) =>
      fail @mistake("`{name}` is an input, a size or a counter, so it can't be set")
    :table_of(_, _) => fail @mistake("`{name}` is a table, so it needs an index")
  }
}

fn Compiler.show(edit self, name: Str) {
  if @program.figures.any(figure => figure.name == name) {
    fail @mistake("`{name}` is shown twice")
  }

  figure = if @scope.get(name) is some(:table_of(id, rank)) {
    Figure { name, home: :table_id(@copy_of_table(id, name)), rank }
  } else {
    Figure { name, home: :slot(@copy_of(@scalar(name))) }
  }

  @program.figures.push(figure)
}

fn Compiler.copy_of(edit self, from: Address) -> Address {
  to = @new_slot()
  @emit(:move(to, from))
  to
}

// Makes a table that has no name, and fills it from this one, a column at a time.
fn Compiler.copy_of_table(edit self, from: u32, name: Str) -> u32 {
  (one, site) = (@constant(numeral.whole(1)), @site(:value(expr.named(name))))
  sizes = @sizes_of(from)
  (to, rows, columns) = (@program.table_count, sizes[0], sizes.get(1) else one)
  @program.table_count += 1
  @emit(:allocate(Place { table_id: to, row: rows, column: columns, site }))

  // A table with no rows may have any number of columns.
  guard = @reserve()
  across = @open_count(one, columns)
  down = @open_count(one, rows)
  cell = Place { table_id: from, row: down.counter, column: across.counter, site }
  value = @new_slot()
  @emit(:load(value, cell))
  @emit(:store(Place { ..cell, table_id: to }, value))
  @close_loop(down)
  @close_loop(across)
  has_rows = Test { relation: :at_least, left: rows, right: one, site }
  @program.code[guard] = :branch(has_rows, guard + 1, @here())
  to
}

// The ends are copied, since a plan takes whatever works out a loop's end to be the loop's alone.
fn Compiler.open_count(edit self, first: Address, last: Address) -> OpenLoop {
  OpenLoop { counter: @copy_of(first), last: @copy_of(last), step: 1, start: @reserve() }
}

// Returns slots that hold the table's number of rows, and of columns unless that's sure to be 1.
fn Compiler.sizes_of(edit self, id: u32) -> List<Address> {
  for instruction in @program.code {
    if instruction is :allocate(place) and place.table_id == id { return [place.row, place.column] }
  }

  given = @program.givens.first_where(each => each.destination == :table_id(id))
    else panic("a table that isn't made is given")
  match copy given.supply {
    :written(quantity) => quantity.shape.map(size => @constant(numeral.whole(size)))
    :input(_, sizes) => sizes.map(size => size.slot)
  }
}
