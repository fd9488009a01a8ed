// Repeats each step of an ordinary run in wide floats, and keeps the blame for their difference.
// The shadow stays on the ordinary run's path, and only ever reads that run's memory.
import ./blame { Blame, Cancellation }
import ./layout { Layout }
import ./machine { Event, Precision }
import ./program { Arithmetic, Operation, Program }
import ./wide { Wide }

// One value, as each precision has it.
pub data Evidence { ordinary: F64, shadow: Wide, blame: Blame }

pub fn Evidence.error(self) -> F64 { wide.from_float(@ordinary).subtract(@shadow).to_float() }

// The part of the error that no share accounts for.
pub fn Evidence.untraced(self) -> F64 { @error() - @blame.shares.sum(share => share.amount) }

// `near` is the double nearest to `value`.
type Cell { value: Wide = wide.zero, near: F64 = 0.0, blame: Blame = blame.empty() }

type Shadow { cells: List<Cell>, scratch: Blame = blame.empty(), operations: Int = 0 }

fn Shadow.new(layout: Layout) -> Shadow {
  var cells = List.filled(layout.size, Cell {})
  for block in layout.blocks {
    for at, number in block.numbers {
      value = number.wide()
      var reading = blame.empty()
      reading.add_rounding(block.site, wide.from_float(number.ordinary).subtract(value).to_float())
      cells[block.start + at] = Cell { value, near: value.to_float(), blame: reading }
    }
  }

  Shadow { cells }
}

// `ordinary` is the ordinary run's memory, just after the event.
inline fn Shadow.follow(edit self, event: Event, ordinary: [F64]) {
  match event {
    :computed(operation) => @compute(operation, ordinary)
    :moved(to, from) => if to != from {
      @cells.edit_two(to, from, (target, source) => {
        (target.value, target.near) = (source.value, source.near)
        target.blame.copy_from(source.blame)
      })
    }
    :counted(count) => @set_exactly(count.to, ordinary[count.to])
    :advanced(counter) => @set_exactly(counter, ordinary[counter])
    :grew => @cells.grow_to(ordinary.size, Cell {})
    :tested(_, _) | :jumped => {}
  }
}

fn Shadow.set_exactly(edit self, at: Size, count: F64) {
  edit cell = @cells[at]
  (cell.value, cell.near) = (wide.from_float(count), count)
  cell.blame.clear()
}

fn Shadow.compute(edit self, operation: Operation, ordinary: [F64]) {
  @operations += 1
  (left, right) = (operation.left, operation.right)
  value = @cells[left].value.apply(operation.kind, @cells[right].value)
  a = Pair { ordinary: ordinary[left], shadow: @cells[left].near }
  b = Pair { ordinary: ordinary[right], shadow: @cells[right].near }
  c = Pair { ordinary: ordinary[operation.to], shadow: value.to_float() }

  (left_weight, right_weight) = weights(operation.kind, a, b, c)
  @scratch.combine(@cells[left].blame, left_weight, @cells[right].blame, right_weight)
  if operation.kind is :add | :subtract {
    gain = max(a.shadow.abs(), b.shadow.abs()) / c.shadow.abs()
    step = Cancellation {
      site: operation.site,
      gain,
      left: a.ordinary,
      right: b.ordinary * right_weight,
    }

    @scratch.pass_through(step, c.shadow)
  }

  @scratch.add_rounding(
    operation.site,
    rounding(operation.kind, a.ordinary, b.ordinary, c.ordinary),
  )
  edit cell = @cells[operation.to]
  (cell.value, cell.near) = (value, c.shadow)
  swap(edit cell.blame, edit @scratch)
}

data Pair { ordinary: F64, shadow: F64 }

// Returns how much of each operand's error reaches the result c. These are slopes between the two
// values, and not derivatives at one of them, so they hold even when an operand has no digits left.
inline fn weights(kind: Arithmetic, a: Pair, b: Pair, c: Pair) -> (F64, F64) {
  match kind {
    :add => (1.0, 1.0)
    :subtract => (1.0, -1.0)
    :multiply => (b.ordinary / 2.0 + b.shadow / 2.0, a.ordinary / 2.0 + a.shadow / 2.0)
    :divide => (1.0 / b.ordinary, -c.shadow / b.ordinary)
    :negate => (-1.0, 0.0)
    :sqrt => (1.0 / (c.ordinary + c.shadow), 0.0)
    :abs => ((a.ordinary + a.shadow) / (c.ordinary + c.shadow), 0.0)
  }
}

// Returns how far the ordinary result c is from the exact result for its own operands.
inline fn rounding(kind: Arithmetic, a: F64, b: F64, c: F64) -> F64 {
  match kind {
    :add => rounding_of_sum(a, b, c)
    :subtract => rounding_of_sum(a, -b, c)
    :multiply => (-a).mul_add(b, c)
    :divide => c.mul_add(b, -a) / b
    :sqrt => if c == 0.0 { 0.0 } else { c.mul_add(c, -a) / (2.0 * c) }
    :negate | :abs => 0.0
  }
}

inline fn rounding_of_sum(a: F64, b: F64, c: F64) -> F64 {
  if a.abs() >= b.abs() { (c - a) - b } else { (c - b) - a }
}

fn Shadow.evidence(self, at: Size, ordinary: [F64]) -> Evidence {
  Evidence { ordinary: ordinary[at], shadow: @cells[at].value, blame: @cells[at].blame }
}

pub data Trace { figures: List<Evidence>, operations: Int, steps: Int }

pub fn follow(program: Program, layout: Layout) -> Trace {
  var shadow = Shadow.new(layout)
  finished = machine.run_watched<F64>(
    program,
    layout,
    Int.max_value(),
    (event, ordinary) => shadow.follow(event, ordinary),
  )
  figures = program.figures.map(figure => shadow.evidence(figure.slot, finished.cells))
  Trace { figures, operations: shadow.operations, steps: finished.steps }
}
