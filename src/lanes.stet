// Runs a plan in doubles on a whole squad at once, with a hull in each lane of a vector.
//
// When lanes take different branches, those that are earliest in the code go on, and the others
// wait to be caught up with. So the lanes in a loop are always on the same pass.
part lane_batches

import ./batch { Batch, Task, View }
import ./layout { Grid }
import ./machine { Effort, max_count }
import ./notebook { Notebook }
import ./plan { Access, Edge, Loop, Plan, Register, Work }
import ./program { Address, Place, Program }
import ./quick_trig
import ./shown { Shape }
import ./syntax { Relation }
import ./squad { Row, Scaled, Squad, row_of, width }
import ./trig { Function, Unit }

// A set of lanes, with a bit for each.
type Mask = u32

const lane_bits: [u64; width] = [1, 2, 4, 8, 16, 32, 64, 128]

inline fn has(mask: Mask, lane: Size) -> Bool { (u64(mask) & lane_bits[lane]) != 0 }

inline fn lanes_where(is_in: fn(Size) -> Bool) -> Mask {
  var mask: Mask = 0
  for lane in 0..width {
    mask |= if is_in(lane) { u32(1) << lane } else { 0 }
  }

  mask
}

// The place of a lane that isn't waiting for anything in the code.
const nowhere = u32.max_value()

// Where the lanes have got to. The active ones are all at `next`.
data Progress {
  next: u32 = 0,
  active: Mask,
  meeting: u32 = nowhere,  // the earliest place where others wait
  places: [u32; width] = [nowhere; width],
  steps: [Int; width] = [0; width],  // from edges and picks, as in plan.Edge
}

inline fn Progress.add_steps(edit self, mask: Mask, steps: Int) {
  for lane in 0..width {
    @steps[lane] += if has(mask, lane) { steps } else { 0 }
  }
}

inline fn Progress.send(edit self, mask: Mask, place: u32) {
  for lane in 0..width {
    @places[lane] = if (mask & (u32(1) << lane)) != 0 { place } else { @places[lane] }
  }
}

// Goes on with the earliest lanes. Every lane's place has to be up to date.
inline fn Progress.choose_lanes(edit self) {
  places = @places
  var earliest = nowhere, meeting = nowhere
  for lane in 0..width { earliest = min(earliest, places[lane]) }
  for lane in 0..width {
    meeting = min(meeting, if places[lane] == earliest { nowhere } else { places[lane] })
  }

  (@next, @meeting, @active) = (earliest, meeting, lanes_where(lane => places[lane] == earliest))
}

type Run {
  cells: List<Row>,
  registers: List<Register>,
  grids: List<Grid>,
  // a table that's only read may stay with the hulls, and not be in the cells
  shared: List<Scaled?>,
  members: List<Mask>,  // by its counter, the lanes that haven't finished a counted loop
  progress: Progress,
  workspace: Workspace,
  max_table: Int,
}

// Lanes can share everything but a table whose size differs among them.
type Stop = failed | uneven

fn start(program: Program, planned: Plan, crew: Squad, max_table: Int) -> Run {
  _ = layout.of(program, crew.hulls[0]) catch _ { fail Stop.failed }
  var cells = List.filled(program.slot_count, [0.0; width])
  workspace = Workspace.new(planned.batches, edit cells)
  var run = Run {
    cells,
    workspace,
    max_table: min(max_table, u32.max_value()),
    registers: List.filled(program.slot_count, 0),
    grids: List.filled(program.table_count, Grid {}),
    shared: List.filled(program.table_count, none),
    members: List.filled(program.slot_count, 0),
    progress: Progress { active: (u32(1) << crew.hulls.size) - 1 },
  }

  for given in program.givens {
    match (given.supply, given.destination) {
      (:written(quantity), :slot(slot)) => run.cells[slot] = [quantity.numbers.ordinary(0); width]
      (:written(quantity), :table_id(id)) => {
        rows = squad.Cells.rows(quantity.numbers.list().map(x => [x; width]))
        run.add_table(id, quantity.shape, rows, planned)
      }
      (:input(name, _), :slot(slot)) => run.cells[slot] = match crew.inputs[name] {
        :rows(rows) => rows[0]
        :scaled(scaled) => scaled.row(0)
      }
      (:input(name, sizes), :table_id(id)) => {
        shape = crew.hulls[0].quantities[name].shape
        for at, size in sizes {
          (run.registers[size.slot], run.cells[size.slot]) = (shape[at], [F64(shape[at]); width])
        }

        run.add_table(id, shape, crew.inputs[name], planned)
      }
    }
  }

  run
}

// A table of fewer cells than this is quicker to read from a copy, and costs little to copy.
const least_shared = 512

fn Run.add_table(edit self, id: u32, shape: [Int], cells: squad.Cells, planned: Plan) {
  @grids[id] = Grid { start: @cells.size, rows: u32(shape[0]), columns: u32(shape.get(1) else 1) }
  if cells is :scaled(scaled)
      and scaled.unscaled.size >= least_shared
      and not planned.is_stored[id] {
    @shared[id] = scaled
  } else {
    cells.add_rows_to(edit @cells)
  }
}

inline fn offset(grid: Grid, access: Access, registers: [Register]) -> Int {
  grid.offset(access.row.value(registers), access.column.value(registers)) else fail Stop.failed
}

inline fn put(edit cells: [Row], to: Size, active: Mask, value: Row) {
  before = cells[to]
  cells[to] = row_of(lane => if has(active, lane) { value[lane] } else { before[lane] })
}

inline fn compute(edit cells: [Row], work: Work, active: Mask, f: fn(F64, F64) -> F64) {
  (left, right) = (cells[work.left], cells[work.right])
  value = row_of(lane => f(left[lane], right[lane]))
  put(edit cells, work.to, active, value)
}

// An angle is often the same on every hull, and is then only worked on once.
fn call(edit cells: [Row], function: Function, unit: Unit, to: Size, from: Size, active: Mask) {
  var given = F64.nan(), value = F64.nan()
  for lane in 0..width {
    if not has(active, lane) { continue }
    if cells[from][lane].bits() != given.bits() {
      given = cells[from][lane]
      value = quick_trig.in_double(function, unit, given)
    }

    cells[to][lane] = value
  }
}

inline fn holding(relation: Relation, left: Row, right: Row) -> Mask {
  match relation {
    :less => lanes_where(lane => left[lane] < right[lane])
    :at_most => lanes_where(lane => left[lane] <= right[lane])
    :greater => lanes_where(lane => left[lane] > right[lane])
    :at_least => lanes_where(lane => left[lane] >= right[lane])
    :equal => lanes_where(lane => left[lane] == right[lane])
    :unequal => lanes_where(lane => left[lane] != right[lane])
  }
}

// Reads a table at indexes that may differ among the lanes.
inline fn gathered(grid: Grid, shared: Scaled?, cells: [Row], place: Place, active: Mask) -> Row {
  (rows, columns) = (cells[place.row], cells[place.column])
  (height, breadth) = (F64(grid.rows), F64(grid.columns))
  inside = lanes_where(lane => (rows[lane] >= 1.0) & (rows[lane] <= height))
    & lanes_where(lane => (columns[lane] >= 1.0) & (columns[lane] <= breadth))
  if (active & inside) != active { fail Stop.failed }
  offsets = row_of(lane => if has(active, lane) {
    (rows[lane] - 1.0) * breadth + (columns[lane] - 1.0)
  } else {
    0.0
  })

  if shared is some(scaled) {
    scaled.times(row_of(lane => scaled.unscaled[whole(offsets[lane])]))
  } else {
    row_of(lane => cells[grid.start + whole(offsets[lane])][lane])
  }
}

// After this many passes of loops, the lanes' steps are held up against their limits.
const passes_per_check = 4096

// Takes the common steps. It returns on reaching any other, or when a check is due.
simd fn advance(
  planned: Plan,
  grids: [Grid],
  shared: [Scaled?],
  edit cells: [Row],
  edit registers: [Register],
  edit progress: Progress,
  edit workspace: Workspace,
) {
  code = planned.code[..]
  var next: Size = progress.next, meeting: Size = progress.meeting, active = progress.active
  var steps = 0, passes_left = passes_per_check
  loop {
    if next >= meeting {
      progress.add_steps(active, steps)
      progress.send(active, u32(next))
      progress.choose_lanes()
      (next, meeting, active, steps) = (progress.next, progress.meeting, progress.active, 0)
    }

    var batched: u32? = none
    match code[next] {
      :add(work) => compute(edit cells, work, active, (a, b) => a + b)
      :subtract(work) => compute(edit cells, work, active, (a, b) => a - b)
      :multiply(work) => compute(edit cells, work, active, (a, b) => a * b)
      :divide(work) => compute(edit cells, work, active, (a, b) => a / b)
      :unary(work) => match work.kind {
        :sqrt => compute(edit cells, work, active, (a, _) => a.sqrt())
        :abs => compute(edit cells, work, active, (a, _) => a.abs())
        :call(function, unit) => call(edit cells, function, unit, work.to, work.left, active)
        else => compute(edit cells, work, active, (a, _) => -a)
      }
      :move(to, from) => put(edit cells, to, active, cells[from])
      :pick(to, choice) => {
        (left, right) = (cells[choice.left], cells[choice.right])
        held = holding(choice.relation, left, right)
        value = row_of(lane => if has(held, lane) { left[lane] } else { right[lane] })
        put(edit cells, to, active, value)
        progress.add_steps(active & held, -1)
      }
      :count(count) => {
        value = cells[count.from]
        whole = lanes_where(
          lane => (value[lane] == value[lane].trunc()) & (value[lane].abs() <= max_count)
        )
        if (active & whole) != active { fail Stop.failed }
        put(edit cells, count.to, active, value)
      }
      :load(to, access) => {
        grid = grids[access.table_id]
        at = offset(grid, access, registers)
        if shared[access.table_id] is some(scaled) {
          put(edit cells, to, active, scaled.row(at))
        } else {
          put(edit cells, to, active, cells[grid.start + at])
        }
      }
      :gather(to, place) => {
        value = gathered(grids[place.table_id], shared[place.table_id], cells, place, active)
        put(edit cells, to, active, value)
      }
      :store(access, from) => {
        grid = grids[access.table_id]
        put(edit cells, grid.start + offset(grid, access, registers), active, cells[from])
      }
      :branch(choice, if_true, if_false) => {
        held = holding(choice.relation, cells[choice.left], cells[choice.right]) & active
        if held == active {
          (next, steps) = (if_true.target, steps + if_true.steps)
        } else if held == 0 {
          (next, steps) = (if_false.target, steps + if_false.steps)
        } else {
          // The others go on from the true edge, and so come to the meeting if it's earlier.
          progress.add_steps(active ^ held, steps + if_false.steps)
          progress.send(active ^ held, if_false.target)
          meeting = min(meeting, if_false.target)
          (next, steps, active) = (if_true.target, steps + if_true.steps, held)
        }

        continue
      }
      :jump(edge) => {
        (next, steps) = (edge.target, steps + edge.steps)
        continue
      }
      :repeat(edge) => {
        if passes_left == 0 { break }
        (next, steps, passes_left) = (edge.target, steps + edge.steps, passes_left - 1)
        continue
      }
      :enter(counting, first, last, exit) => {
        (from, to) = (first.value(registers), last.value(registers))
        if not (plan.is_count(from) and plan.is_count(to)) { fail Stop.failed }
        (registers[counting.counter], registers[counting.last]) = (from, to)
        if counting.is_read { cells[counting.counter] = [F64(from); width] }
        if (to - from) * counting.step < 0 {
          (next, steps) = (exit.target, steps + exit.steps)
          continue
        }

        batched = counting.batch
      }
      :next(counting, body) => if registers[counting.counter] != registers[counting.last] {
        if passes_left == 0 { break }
        count = registers[counting.counter] + counting.step
        registers[counting.counter] = count
        if counting.is_read { cells[counting.counter] = [F64(count); width] }
        (next, steps, passes_left) = (body.target - 1, steps + body.steps, passes_left - 1)
        batched = counting.batch
      }
      :next_counted(counting, body) => {
        if registers[counting.counter] == registers[counting.last] or passes_left == 0 { break }
        count = registers[counting.counter] + counting.step
        registers[counting.counter] = count
        put(edit cells, counting.counter, active, [F64(count); width])
        (next, steps, passes_left) = (body.target - 1, steps + body.steps, passes_left - 1)
        batched = counting.batch
      }
      :scatter(_, _) | :allocate(_) | :enter_counted(_, _) | :open(_, _) | :close(_) | :finish =>
        break
    }

    next += 1
    if batched is some(id) {
      found = planned.batches[id]
      passes = workspace.run(
        id,
        found,
        grids,
        shared,
        edit cells,
        edit registers,
        edit progress.steps,
        active,
      )
      if passes > 0 {
        (next, steps) = (found.end, steps + (passes - 1) * found.again.steps)
      }
    }
  }

  progress.add_steps(active, steps)
  (progress.next, progress.meeting, progress.active) = (u32(next), u32(meeting), active)
}

inline fn whole(count: F64) -> Int { count.to_int() else panic("it has been counted") }

inline fn Run.offset(self, place: Place, lane: Size) -> Size {
  @grids[place.table_id].offset(whole(@cells[place.row][lane]), whole(@cells[place.column][lane]))
    else fail Stop.failed
}

fn Run.scatter(edit self, place: Place, from: Address) {
  for lane in 0..width {
    if not has(@progress.active, lane) { continue }
    at = @grids[place.table_id].start + @offset(place, lane)
    @cells[at][lane] = @cells[from][lane]
  }
}

// A table is made outside any block, so the first lane is active.
fn Run.allocate(edit self, place: Place, program: Program) {
  (rows, columns) = (@cells[place.row], @cells[place.column])
  alike = lanes_where(lane => rows[lane] == rows[0] and columns[lane] == columns[0])
  if (@progress.active & alike) != @progress.active { fail Stop.uneven }
  if rows[0] < 0.0 or columns[0] < 0.0 or rows[0] * columns[0] > F64(@max_table) {
    fail Stop.failed
  }

  // One side may be enormous if the other is 0, and then no index is in range.
  size = whole(rows[0] * columns[0])
  if program.is_too_large_to_show(place.table_id, size) { fail Stop.failed }
  @grids[place.table_id] = if size == 0 {
    Grid {}
  } else {
    Grid { start: @cells.size, rows: u32(whole(rows[0])), columns: u32(whole(columns[0])) }
  }

  @cells.grow_by(size, [0.0; width])
}

// In a counted loop, each lane has its own counter and its own end. This sends on the lanes that
// are past their ends, and starts the earliest pass that any other has left. The loop's `last`
// register becomes the last pass before a lane has to join or leave.
fn Run.regroup(edit self, counting: Loop, body: u32, exit: Edge) {
  direction = Int(counting.step)
  (counters, lasts) = (@cells[counting.counter], @cells[counting.last])
  members = @members[counting.counter]
  done = members & lanes_where(lane => (lasts[lane] - counters[lane]) * F64(direction) < 0.0)
  going = members ^ done
  @members[counting.counter] = going
  @progress.add_steps(done, exit.steps)
  @progress.send(done, exit.target)
  @progress.send(going, nowhere)
  if going != 0 {
    var earliest = Int.max_value(), until = Int.max_value()
    for lane in 0..width {
      if has(going, lane) { earliest = min(earliest, whole(counters[lane]) * direction) }
    }

    for lane in 0..width {
      if not has(going, lane) { continue }
      count = whole(counters[lane]) * direction
      until = min(until, if count == earliest { whole(lasts[lane]) * direction } else { count - 1 })
      if count == earliest { @progress.places[lane] = body }
    }

    @registers[counting.counter] = earliest * direction
    @registers[counting.last] = until * direction
  }

  @progress.choose_lanes()
}

fn Run.end_pass(edit self, counting: Loop, body: Edge) {
  active = @progress.active
  count = @registers[counting.counter] + counting.step
  put(edit @cells, counting.counter, active, [F64(count); width])

  // Every lane is charged for the way back, and those that leave are repaid.
  @progress.add_steps(active, body.steps)
  @regroup(counting, body.target, Edge {
    target: @progress.next + 1,
    steps: -body.steps,
    operations: 0,
  })
}

// Takes a step that `advance` doesn't, and returns false if it's the last.
fn Run.take_rare_step(edit self, step: plan.Step, program: Program) -> Bool {
  match step {
    :scatter(place, from) => @scatter(place, from)
    :allocate(place) => @allocate(place, program)
    :enter_counted(counting, exit) => {
      @members[counting.counter] = @progress.active
      @regroup(counting, @progress.next + 1, exit)
      return true
    }
    :next_counted(counting, body) => {
      @end_pass(counting, body)
      return true
    }
    :finish => return false
    else => return true
  }

  @progress.next += 1
  true
}

// A note only serves the lanes that it was taken on.
pub data Cost { active: Mask, steps: [Int; width] }
pub type Notes = Notebook<Row, Cost>

// Skips the marked loop that's next, if there's a note of it. Returns false if there isn't.
fn Run.recall(edit self, program: Program, found: notebook.Footprint, notes: Notes) -> Bool {
  active = @progress.active
  note = notes.find(
    program,
    found,
    @grids,
    cost => cost.active == active,
    (cell, row) => {
      now = @cells[cell]
      (active & lanes_where(lane => now[lane].bits() != row[lane].bits())) == 0
    },
  ) else return false

  for at, cell in found.outputs(@grids) { put(edit @cells, cell, active, note.after[at]) }
  for lane in 0..width { @progress.steps[lane] += note.cost.steps[lane] }
  true
}

pub data Outcome { figures: List<F64>, shapes: List<Shape>, effort: Effort }

// `at_mark` is given each open and close, and returns the step to go on from.
inline fn run_together(
  program: Program,
  planned: Plan,
  crew: Squad,
  max_steps: [Int],
  max_table: Int,
  at_mark: fn(edit Run, plan.Step) -> u32,
) -> List<Outcome> {
  var run = start(program, planned, crew, max_table)
  loop {
    advance(
      planned,
      run.grids,
      run.shared,
      edit run.cells,
      edit run.registers,
      edit run.progress,
      edit run.workspace,
    )
    for lane, limit in max_steps {
      if run.progress.steps[lane] > limit { fail Stop.failed }
    }

    step = planned.code[run.progress.next]
    if step is :open(_, _) | :close(_) {
      run.progress.next = at_mark(edit run, step)
    } else if not run.take_rare_step(step, program) {
      break
    }
  }

  largest_table = run.grids.map(grid => grid.size()).max() else 0
  shown_cells = shown.cells(program, run.grids)
  List.filled_by(crew.hulls.size, lane => {
    steps = run.progress.steps[lane] + planned.steps
    if steps > max_steps[lane] { fail Stop.failed }
    Outcome {
      figures: shown_cells.map(cell => run.cells[cell][lane]),
      shapes: shown.shapes(program, run.grids),
      effort: Effort { steps, largest_table },
    }
  })
}

// Returns none if the program fails on any of the hulls, takes more than that hull's steps, or
// would make a table of more than `max_table` cells. The notes have to be from the same squad.
pub fn run(
  program: Program,
  crew: Squad,
  max_steps: [Int],
  notes: Notes,
  max_table: Int = Int.max_value(),
) -> List<Outcome>? {
  require max_steps.size == crew.hulls.size

  planned = plan.of(program, notes.known_loops(program))
  run_together(program, planned, crew, max_steps, max_table, (edit run, step) => {
    if step is :open(mark, past) and run.recall(program, planned.marked[mark], notes) {
      past
    } else {
      run.progress.next + 1
    }
  }) catch stop {
    if stop is :failed { none } else { run_apart(program, crew, max_steps, max_table) }
  }
}

fn run_apart(program: Program, crew: Squad, max_steps: [Int], max_table: Int) -> List<Outcome>? {
  var outcomes = List<Outcome>()
  for at in 0..crew.hulls.size {
    alone = squad.of(crew.hulls[at..at + 1])
    no_notes = notebook.empty<Row, Cost>()
    outcomes.append(try run(program, alone, max_steps[at..at + 1], no_notes, max_table))
  }

  outcomes
}

// Runs the program with the same limits on every hull, and takes notes on its loops.
pub fn run_noting(
  program: Program,
  crew: Squad,
  max_steps: Int = Int.max_value(),
  max_table: Int = Int.max_value(),
) -> (List<Outcome>, Notes)? {
  planned = plan.of(program, notebook.loops(program))
  limits = List.filled(crew.hulls.size, max_steps)
  var writer = notebook.writer<Row, Cost>(planned.marked.size), earlier = List<[Int; width]>()
  outcomes = run_together(program, planned, crew, limits, max_table, (edit run, step) => {
    :open(mark, _) | :close(mark) = step else panic("it's a mark")
    found = planned.marked[mark]
    if not writer.wants(mark, found, run.grids) { return run.progress.next + 1 }
    if step is :open(_, _) {
      writer.begin(found.inputs(run.grids).map(cell => run.cells[cell]))
      earlier.push(run.progress.steps)
    } else {
      var cost = Cost {
        active: run.progress.active,
        steps: earlier.pop() else panic("it was opened"),
      }

      for lane in 0..width {
        cost.steps[lane] = run.progress.steps[lane] - cost.steps[lane]
      }

      after = found.outputs(run.grids).map(cell => run.cells[cell])
      writer.end(mark, found, run.grids, after, cost.steps.max() else 0, cost)
    }

    run.progress.next + 1
  }) catch stop {
    if stop is :failed { return none }
    return (try run_apart(program, crew, limits, max_table), notebook.empty<Row, Cost>())
  }

  (outcomes, writer.finished(planned.marked))
}
