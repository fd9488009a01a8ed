// The plain version of shadow.follow, which the tests compare it with. The tool doesn't use it.
//
// It repeats each step of an ordinary run in wide floats, and keeps the blame for their difference.
// The shadow stays on the ordinary run's path, and only ever reads that run's memory.
import ./blame { Blame }
import ./culprits { Magnification }
import ./evidence { CloseCalls, Evidence, Incident, Parting, Trace }
import ./layout { Layout }
import ./machine { Event, Precision }
import ./program { Arithmetic, Count, Operation, Program, SiteId, Test }
import ./ties
import ./trig { Function, Unit }
import ./wide { Wide }

// `near` is the double nearest to `value`.
type Cell { value: Wide = wide.zero, near: F64 = 0.0, blame: Blame = blame.empty() }

type Shadow {
  cells: List<Cell>,
  scratch: Blame = blame.empty(),
  operations: Int = 0,
  incidents: Map<SiteId, Incident> = Map(),
  close_calls: CloseCalls = Set(),
}

fn Shadow.new(layout: Layout) -> Shadow {
  var cells = List.filled(layout.size, Cell {})
  for block in layout.blocks {
    for at in 0..block.numbers.size() {
      value = block.numbers.wide(at)
      var reading = blame.empty()
      reading.reset(value.to_float())
      reading.add_rounding(
        block.site,
        wide.from_float(block.numbers.ordinary(at)).subtract(value).to_float(),
      )
      cells[block.start + at] = Cell { value, near: value.to_float(), blame: reading }
    }
  }

  Shadow { cells }
}

// `ordinary` is the ordinary run's memory, just after the event.
inline fn Shadow.follow(edit self, event: Event, ordinary: [F64]) {
  match event {
    :computed(operation) => @compute(operation, ordinary)
    :moved(to, from) => if to != from {
      @cells.edit_two(to, from, (target, source) => {
        (target.value, target.near) = (source.value, source.near)
        target.blame.copy_from(source.blame)
      })
    }
    :counted(count) => @count(count, ordinary)
    :tested(choice, outcome) => @retest(choice, outcome, ordinary)
    :advanced(counter) => @set_exactly(counter, ordinary[counter])
    :grew => @cells.grow_to(ordinary.size, Cell {})
    :jumped => {}
  }
}

fn Shadow.set_exactly(edit self, at: Size, count: F64) {
  edit cell = @cells[at]
  (cell.value, cell.near) = (wide.from_float(count), count)
  cell.blame.reset(count)
}

// Counts the incident, and returns true if it's the site's first, which the caller then describes.
fn Shadow.is_first_at(edit self, site: SiteId) -> Bool {
  edit incident = @incidents.get(site) else return true
  incident.times += 1
  false
}

fn Shadow.count(edit self, count: Count, ordinary: [F64]) {
  if @cells[count.from].near != ordinary[count.from] and @is_first_at(count.site) {
    @incidents[count.site] = Incident { parting: :count, evidence: @evidence(count.from, ordinary) }
  }

  @set_exactly(count.to, ordinary[count.to])
}

fn Shadow.retest(edit self, choice: Test, outcome: Bool, ordinary: [F64]) {
  (a, b) = (@cells[choice.left].value, @cells[choice.right].value)
  if choice.is_condition and ties.are_too_close_to_call(a, b) { _ = @close_calls.add(choice.site) }
  order = a.order(b, choice)
  if machine.holds(choice.relation, order) == outcome or not @is_first_at(choice.site) { return }

  (left, right) = (@evidence(choice.left, ordinary), @evidence(choice.right, ordinary))
  var gap = Evidence {
    ordinary: left.ordinary - right.ordinary,
    shadow: left.shadow.subtract(right.shadow),
    blame: blame.empty(),
  }

  size = max(@cells[choice.left].near.abs(), @cells[choice.right].near.abs())
  gap.blame.combine(left.blame, 1.0, right.blame, -1.0, size)
  @incidents[choice.site] = Incident { parting: :branch(outcome), evidence: gap }
}

// Shares are doubles, so they can only follow a value that's within a double's normal range.
inline fn Cell.is_in_range(self, ordinary: F64) -> Bool {
  ordinary.is_finite()
    and (@value.kind is :zero or F64.smallest_normal() <= @near.abs() <= F64.max_value())
}

// Notes a result that's out of range, unless an operand already was. A call that gives NaN where
// the shadow doesn't is always noted.
fn Shadow.leave_range(edit self, operation: Operation, ordinary: [F64]) {
  operands = [operation.left, operation.right]
  is_lone_nan = operation.kind is :call(_, _)
    and ordinary[operation.to].is_nan()
    and @cells[operation.to].value.kind is not :nan
  if not is_lone_nan and not operands.all(at => @cells[at].is_in_range(ordinary[at])) { return }
  if not @is_first_at(operation.site) { return }

  (left, right) = (@evidence(operation.left, ordinary), @evidence(operation.right, ordinary))
  evidence = if right.digits() < left.digits() { right } else { left }
  parting = Parting.range(ordinary[operation.to], @cells[operation.to].value)
  @incidents[operation.site] = Incident { parting, evidence }
}

fn Shadow.compute(edit self, operation: Operation, ordinary: [F64]) {
  @operations += 1
  (left, right) = (operation.left, operation.right)
  value = @cells[left].value.apply(operation.kind, @cells[right].value)
  a = Pair { ordinary: ordinary[left], shadow: @cells[left].near }
  b = Pair { ordinary: ordinary[right], shadow: @cells[right].near }
  c = Pair { ordinary: ordinary[operation.to], shadow: value.to_float() }

  (left_weight, right_weight) = if operation.kind is :call(function, unit) {
    (slope(function, unit, a.ordinary, @cells[left].value), 0.0)
  } else {
    weights(operation.kind, a, b, c)
  }

  magnification: Magnification? = match operation.kind {
    :add | :subtract => culprits.magnification(
      :sum(operation.site, a.ordinary, b.ordinary * right_weight),
      max(a.shadow.abs(), b.shadow.abs()) / c.shadow.abs(),
    )
    :call(function, unit) => culprits.magnification(
      :call(operation.site, function, unit, a.ordinary),
      (left_weight * @cells[left].value.divide(value).to_float()).abs(),
    )
    :multiply | :divide | :negate | :sqrt | :abs => none
  }

  @scratch.combine(
    @cells[left].blame,
    left_weight,
    @cells[right].blame,
    right_weight,
    c.shadow,
    magnification,
  )
  @scratch.add_rounding(
    operation.site,
    rounding(operation.kind, a.ordinary, b.ordinary, c.ordinary),
  )
  edit cell = @cells[operation.to]
  (cell.value, cell.near) = (value, c.shadow)
  swap(edit cell.blame, edit @scratch)
  if not cell.is_in_range(c.ordinary) { @leave_range(operation, ordinary) }
}

data Pair { ordinary: F64, shadow: F64 }

// Returns how much of each operand's error reaches the result c. These are slopes between the two
// values, and not derivatives at one of them, so they hold even when an operand has no digits left.
inline fn weights(kind: Arithmetic, a: Pair, b: Pair, c: Pair) -> (F64, F64) {
  match kind {
    :add => (1.0, 1.0)
    :subtract => (1.0, -1.0)
    :multiply => (b.ordinary / 2.0 + b.shadow / 2.0, a.ordinary / 2.0 + a.shadow / 2.0)
    :divide => (1.0 / b.ordinary, -c.shadow / b.ordinary)
    :negate => (-1.0, 0.0)
    :sqrt => (1.0 / (c.ordinary + c.shadow), 0.0)
    :abs => ((a.ordinary + a.shadow) / (c.ordinary + c.shadow), 0.0)
    :call(_, _) => panic("it has a `slope`")
  }
}

// The slope between a call's two results, or its derivative if the shadow can hardly tell them
// apart.
fn slope(function: Function, unit: Unit, a: F64, shadow: Wide) -> F64 {
  (given, result) = (wide.from_float(a), trig.in_wide(function, unit, shadow))
  (rise, run) = (trig.in_wide(function, unit, given).subtract(result), given.subtract(shadow))
  is_level = rise.kind is :zero or rise.divide(result).to_float().abs() < (1.0).ldexp(-400)
  if not (is_level and run.to_float().abs() < (1.0).ldexp(-200)) {
    return rise.divide(run).to_float()
  }

  middle = a - run.to_float() / 2.0
  per_radian = match function {
    :sin => middle.apply(:call(:cos, unit), middle)
    :cos => -middle.apply(:call(:sin, unit), middle)
    :tan => 1.0 + middle.apply(:call(:tan, unit), middle).powi(2)
    :asin => 1.0 / ((1.0 - middle) * (1.0 + middle)).sqrt()
    :acos => -1.0 / ((1.0 - middle) * (1.0 + middle)).sqrt()
    :atan => 1.0 / (1.0 + middle * middle)
  }

  radians = if unit is :degrees { (1.0).to_radians() } else { 1.0 }
  if function is :asin | :acos | :atan { return per_radian / radians }
  if per_radian != 0.0 or middle != a { return per_radian * radians }

  // At its crest, a wave is a parabola.
  a.apply(:call(function, unit), a) * radians.powi(2) * (run.to_float() / 2.0)
}

// Returns how far the ordinary result c is from the exact result for its own operands.
inline fn rounding(kind: Arithmetic, a: F64, b: F64, c: F64) -> F64 {
  match kind {
    :add => rounding_of_sum(a, b, c)
    :subtract => rounding_of_sum(a, -b, c)
    :multiply => (-a).mul_add(b, c)
    :divide => c.mul_add(b, -a) / b
    :sqrt => if c == 0.0 { 0.0 } else { c.mul_add(c, -a) / (2.0 * c) }
    :negate | :abs => 0.0
    :call(function, unit) =>
      wide.from_float(c).subtract(trig.in_wide(function, unit, wide.from_float(a))).to_float()
  }
}

inline fn rounding_of_sum(a: F64, b: F64, c: F64) -> F64 {
  if a.abs() >= b.abs() { (c - a) - b } else { (c - b) - a }
}

fn Shadow.evidence(self, at: Size, ordinary: [F64]) -> Evidence {
  Evidence { ordinary: ordinary[at], shadow: @cells[at].value, blame: @cells[at].blame }
}

pub fn follow(program: Program, layout: Layout) -> Trace {
  var shadow = Shadow.new(layout)
  finished = machine.run_watched<F64>(
    program,
    layout,
    Int.max_value(),
    (event, ordinary) => shadow.follow(event, ordinary),
  )
  figures = finished.shown_cells(program).map(cell => shadow.evidence(cell, finished.cells))
  Trace {
    figures,
    shapes: finished.shapes(program),
    incidents: shadow.incidents,
    close_calls: shadow.close_calls,
    operations: shadow.operations,
    effort: finished.effort(),
  }
}
