// Runs a program, in doubles or in wide floats.
import ./layout { Extent, Layout }
import ./mistake { Mistake }
import ./numbers { Numbers }
import ./program { Arithmetic, Count, Operation, Place, Program, SiteId, Test, max_shown_cells }
import ./quick_trig
import ./rounding
import ./shown { Shape }
import ./syntax { Relation }
import ./ties
import ./trig
import ./wide { Wide }

pub trait Precision {
  read(numbers: Numbers, at: Size) -> Self
  exactly(x: F64) -> Self
  nearest(self) -> F64
  apply(self, kind: Arithmetic, right: Self) -> Self
  order(self, right: Self, choice: Test) -> Int?
}

pub F64 is Precision {
  fn read(numbers: Numbers, at: Size) -> F64 { numbers.ordinary(at) }
  fn exactly(x: F64) -> F64 { x }
  fn nearest(self) -> F64 { self }

  // If this is `inline`, the proofs about runs get lost in `quick_trig`. It's as fast without.
  fn apply(self, kind: Arithmetic, right: F64) -> F64 {
    match kind {
      :add => self + right
      :subtract => self - right
      :multiply => self * right
      :divide => self / right
      :negate => -self
      :sqrt => @sqrt()
      :abs => @abs()
      :call(function, unit) => quick_trig.in_double(function, unit, self)
    }
  }

  fn order(self, right: F64, _choice: Test) -> Int? {
    if self < right { -1 } else if self > right { 1 } else if self == right { 0 } else { none }
  }
}

pub Wide is Precision {
  fn read(numbers: Numbers, at: Size) -> Wide { numbers.wide(at) }
  fn exactly(x: F64) -> Wide { wide.from_float(x) }
  fn nearest(self) -> F64 { @to_float() }

  fn order(self, right: Wide, choice: Test) -> Int? {
    claim result
      == if choice.is_condition and ties.count_as_equal(self, right) {
        0
      } else {
        rounding.order(self, right)
      }

    exactly = @compare(right)
    if exactly != 0 and choice.is_condition and ties.count_as_equal(self, right) {
      0
    } else {
      exactly
    }
  }

  inline fn apply(self, kind: Arithmetic, right: Wide) -> Wide {
    claim rounding.is_result(result, kind, self, right)

    match kind {
      :add => @add(right)
      :subtract => @subtract(right)
      :multiply => @multiply(right)
      :divide => @divide(right)
      :negate => @negated()
      :sqrt => @sqrt()
      :abs => @abs()
      :call(function, unit) => trig.in_wide(function, unit, self)
    }
  }
}

// Only `!=` holds of a NaN, which has no order.
pub inline fn holds(relation: Relation, order: Int?) -> Bool {
  sign = order else return relation is :unequal
  match relation {
    :less => sign < 0
    :at_most => sign <= 0
    :greater => sign > 0
    :at_least => sign >= 0
    :equal => sign == 0
    :unequal => sign != 0
  }
}

// What one step did, which is all that an onlooker needs in order to keep up.
pub type Event =
  | computed(Operation)
  | moved(to: Size, from: Size)
  | counted(Count)
  | advanced(counter: Size)
  | tested(Test, outcome: Bool)
  | grew
  | jumped

// Adding 1 to a double is exact up to here.
pub const max_count = 9007199254740991.0

pub type Machine<N: Precision + Plain> {
  pub readonly cells: List<N>,
  pub readonly steps: Int = 0,
  tables: List<Extent>,
  next: Size = 0,
}

pub fn start<N: Precision + Plain>(layout: Layout) -> Machine<N> {
  var cells = List.filled(layout.size, N.exactly(0.0))
  for block in layout.blocks {
    for at in 0..block.numbers.size() { cells[block.start + at] = N.read(block.numbers, at) }
  }

  Machine { cells, tables: layout.tables }
}

pub fn Machine.is_finished(self, program: Program) -> Bool { @next >= program.code.size }

// What a run took. An ordinary run's sets the limits on runs in wide floats, and of other forms.
pub data Effort { steps: Int = 0, largest_table: Int = 0 }

// Another precision or another form of a formula may need more passes of a `while`, or never stop.
pub fn Effort.step_allowance(self) -> Int { 50 * @steps + 100_000 }

// It may also size a table differently, and so use up memory that the ordinary run never needed.
pub fn Effort.table_allowance(self) -> Int { 2 * @largest_table + 1_000_000 }

pub fn Machine.effort(self) -> Effort {
  largest_table = @tables.map(extent => extent.rows * extent.columns).max() else 0
  Effort { steps: @steps, largest_table }
}

pub fn Machine.figures(self, program: Program) -> List<N> {
  @shown_cells(program).map(cell => @cells[cell])
}

pub fn Machine.shown_cells(self, program: Program) -> List<Size> {
  shown.cells(program, @tables.map(extent => extent.grid()))
}

pub fn Machine.shapes(self, program: Program) -> List<Shape> {
  shown.shapes(program, @tables.map(extent => extent.grid()))
}

inline fn Machine.step(edit self, program: Program) -> Event {
  instruction = program.code[@next]
  @next += 1
  @steps += 1
  match instruction {
    :compute(operation) => {
      @cells[operation.to] = @cells[operation.left].apply(operation.kind, @cells[operation.right])
      :computed(operation)
    }
    :move(to, from) => @move(to, from)
    :load(to, place) => @move(to, @address(place, program))
    :store(place, from) => @move(@address(place, program), from)
    :count(count) => {
      value = @cells[count.from].nearest()
      if value != value.trunc() or value.abs() > max_count {
        fail mistake(program, count.site, "is {value}, which can't be used as a count or an index")
      }

      @cells[count.to] = N.exactly(value)
      :counted(count)
    }
    :allocate(place) => @allocate(place, program)
    :branch(choice, if_true, if_false) => {
      outcome = holds(choice.relation, @cells[choice.left].order(@cells[choice.right], choice))
      @next = if outcome { if_true } else { if_false }
      :tested(choice, outcome)
    }
    :jump(target) => {
      @next = target
      :jumped
    }
    :start_loop(counter, last, step, exit) => {
      if (@cells[last].nearest() - @cells[counter].nearest()) * F64(step) < 0.0 { @next = exit }
      :jumped
    }
    :next_pass(counter, last, step, body) => {
      count = @cells[counter].nearest()
      if count != @cells[last].nearest() { @next = body }
      @cells[counter] = N.exactly(count + F64(step))
      :advanced(counter)
    }
  }
}

inline fn Machine.move(edit self, to: Size, from: Size) -> Event {
  @cells[to] = @cells[from]
  :moved(to, from)
}

inline fn Machine.indexes(self, place: Place) -> (Int, Int) {
  (whole(@cells[place.row].nearest()), whole(@cells[place.column].nearest()))
}

inline fn whole(count: F64) -> Int { count.to_int() else panic("an index has been counted") }

inline fn Machine.address(self, place: Place, program: Program) -> Size {
  extent = @tables[place.table_id]
  (row, column) = @indexes(place)
  if not 1 <= row <= extent.rows { fail out_of_range(program, place, row, extent.rows) }
  if not 1 <= column <= extent.columns { fail out_of_range(program, place, column, extent.columns) }
  extent.start + (row - 1) * extent.columns + (column - 1)
}

// `simd` keeps this out of the loop that runs a program, where it would slow every other step.
simd fn Machine.allocate(edit self, place: Place, program: Program) -> Event {
  (rows, columns) = @indexes(place)
  if rows < 0 or columns < 0 {
    fail mistake(program, place.site, "can't have a negative size")
  }

  if i128(rows) * columns > u32.max_value() {
    fail mistake(program, place.site, "has more cells than can be held in memory")
  }

  if program.is_too_large_to_show(place.table_id, rows * columns) {
    (cells, most) = ((rows * columns).with_commas(), max_shown_cells.with_commas())
    fail mistake(program, place.site, "has {cells} cells, but at most {most} can be shown")
  }

  @tables[place.table_id] = Extent { start: @cells.size, rows, columns }
  @cells.grow_by(rows * columns, N.exactly(0.0))
  :grew
}

fn mistake(program: Program, id: SiteId, problem: Str) -> Mistake {
  site = program.sites[id]
  Mistake { line: site.line, message: "`{site.source()}` {problem}" }
}

fn out_of_range(program: Program, place: Place, index: Int, size: Size) -> Mistake {
  mistake(program, place.site, "has the index {index}, which is outside 1..{size}")
}

// Runs the program to its end, or until it has taken `max_steps`. After each step, `watch` is told
// what happened and may read the memory, but has no way to change it.
pub inline fn run_watched<N: Precision + Plain>(
  program: Program,
  layout: Layout,
  max_steps: Int,
  watch: fn(Event, [N]),
) -> Machine<N> {
  // Whatever is watching, the run takes the same steps and stops at the same one.
  claim if succeeds {
    identical(state_after<N>(program, layout, result.steps), result)
  }

  claim if succeeds { stops_after<N>(program, layout, max_steps, result.steps) }
  claim if fails problem { ends_in<N>(program, layout, max_steps, problem) }

  var machine = start<N>(layout)
  while not machine.is_finished(program) and machine.steps < max_steps {
    invariant machine.steps >= 0
      and identical(state_after<N>(program, layout, machine.steps), machine)
    invariant every earlier in 0..machine.steps { goes_on<N>(program, layout, max_steps, earlier) }

    event = machine.step(program)
    watch(event, machine.cells)
  }

  machine
}

pub fn run<N: Precision + Plain>(
  program: Program,
  layout: Layout,
  max_steps: Int = Int.max_value(),
) -> Machine<N> {
  claim if succeeds {
    identical(state_after<N>(program, layout, result.steps), result)
  }

  claim if succeeds { stops_after<N>(program, layout, max_steps, result.steps) }
  claim if fails problem { ends_in<N>(program, layout, max_steps, problem) }

  run_watched<N>(program, layout, max_steps, (_, _) => {})
}

// Returns false if doubles don't reach the end in `max_steps`, or would first make a table of more
// than `max_table` cells.
pub fn finishes_within(program: Program, layout: Layout, max_steps: Int, max_table: Int) -> Bool {
  var machine = start<F64>(layout)
  while not machine.is_finished(program) {
    if machine.steps >= max_steps { return false }
    if program.code[machine.next] is :allocate(place) {
      // A size that no table can have is left for the step to report as a mistake.
      (rows, columns) = machine.indexes(place)
      if rows > 0 and max_table < i128(rows) * columns <= u32.max_value() { return false }
    }

    _ = machine.step(program)
  }

  true
}

// Takes up to this many more steps of a run that has no limit.
pub fn Machine.advance(edit self, program: Program, layout: Layout, steps: Size) {
  proved require is_on_course<N>(program, layout, self)
  claim if succeeds { is_on_course<N>(program, layout, self) }
  claim if succeeds {
    @steps > old @steps or steps == 0 or (old self).is_finished(program)
  }

  claim if fails problem { ends_in<N>(program, layout, Int.max_value(), problem) }

  limit = @steps + steps
  while not @is_finished(program) and @steps < limit {
    invariant is_on_course<N>(program, layout, self)
    invariant @steps > old @steps or identical(self, old self)

    _ = @step(program)
  }
}

// The rest is for proofs, and describes a run with nothing watching it.

// The machine after this many steps, or none if one of them fails.
pub spec fn state_after<N: Precision + Plain>(
  program: Program,
  layout: Layout,
  steps: Int,
) -> Machine<N>? {
  if steps <= 0 { return started<N>(layout) }
  stepped(try state_after<N>(program, layout, steps - 1), program)
}

fn started<N: Precision + Plain>(layout: Layout) -> Machine<N>? { start<N>(layout) }

fn stepped<N: Precision + Plain>(before: Machine<N>, program: Program) -> Machine<N>? {
  var machine = copy before
  _ = machine.step(program) catch _ { return none }
  machine
}

fn mistake_in_step<N: Precision + Plain>(before: Machine<N>, program: Program) -> Mistake? {
  var machine = copy before
  _ = machine.step(program) catch problem { return problem }
  none
}

pub spec fn goes_on<N: Precision + Plain>(
  program: Program,
  layout: Layout,
  max_steps: Int,
  steps: Int,
) -> Bool {
  steps < max_steps
    and state_after<N>(program, layout, steps) is some(machine)
    and not machine.is_finished(program)
}

pub spec fn stops_after<N: Precision + Plain>(
  program: Program,
  layout: Layout,
  max_steps: Int,
  steps: Int,
) -> Bool {
  steps >= 0
    and not goes_on<N>(program, layout, max_steps, steps)
    and every earlier in 0..steps { goes_on<N>(program, layout, max_steps, earlier) }
}

// A run with no limit passes through this very state.
pub spec fn is_on_course<N: Precision + Plain>(
  program: Program,
  layout: Layout,
  machine: Machine<N>,
) -> Bool {
  machine.steps >= 0
    and identical(state_after<N>(program, layout, machine.steps), machine)
    and every earlier in 0..machine.steps { goes_on<N>(program, layout, Int.max_value(), earlier) }
}

// The run comes to a step that fails with this mistake.
pub spec fn ends_in<N: Precision + Plain>(
  program: Program,
  layout: Layout,
  max_steps: Int,
  problem: Mistake,
) -> Bool {
  any steps in 0..max_steps {
    state_after<N>(program, layout, steps) is some(machine)
      and state_after<N>(program, layout, steps + 1) is none
      and mistake_in_step(machine, program) == problem
      and every earlier in 0..steps + 1 { goes_on<N>(program, layout, max_steps, earlier) }
  }
}
