// Runs a plan in wide floats, on a ledger. A shadow follows the doubles' branches and notes where
// it would have left them. A run that's alone takes its own.
part tracer_batches
part tracer_notes
part tracer_upkeep

import ./batch { Batch, Task, View, Way }
import ./blame
import ./evidence { CloseCalls, Evidence, Incident, Parting }
import ./layout { Grid, Layout }
import ./ledger { Id, Ledger, Room }
import ./liveness
import ./machine { Precision, max_count }
import ./notebook { Footprint, Notebook }
import ./numbers { Numbers }
import ./plan { Access, Edge, Loop, Plan, Register, Work }
import ./program { Address, Arithmetic, Count, Place, Program, SiteId, Test }
import ./rounding
import ./shown { Shape }
import ./ties
import ./wide { Wide }

// The plain machine can say what the mistake was.
pub type Failed {}

// A given table's cell is only entered in the ledger when it's first read.
const unread: Id = i32.min_value()

data Source { numbers: Numbers, site: SiteId, is_swept: Bool = false }

// Where a run has got to. The counts are from edges and picks, as in plan.Edge. Each lap
// back to an earlier place takes at least a step, so a limit on steps is one on laps too. That
// stops a run even if a faulty plan has the steps wrong.
data Position { next: Size = 0, steps: Int = 0, operations: Int = 0, laps: Int = 0 }

inline fn Position.is_past(self, max_steps: Int) -> Bool { @steps > max_steps or @laps > max_steps }

spec fn Position.is_beyond(self, earlier: Position) -> Bool {
  @laps > earlier.laps or (@laps == earlier.laps and @next > earlier.next)
}

pub type Tracer {
  is_shadow: Bool,
  ledger: Ledger = no_ledger(),
  cells: List<Id>,
  registers: List<Register>,
  grids: List<Grid>,
  sources: List<Source?>,
  lent: [List<Size>; 2] = [[], []],  // the cells of unchanging tables that each book has
  is_sweep: List<Bool>,  // by its counter, for each loop
  clearing: Clearing? = none,  // only worked out if it's wanted
  sweep: Address? = none,  // the counter of the one that's under way
  sweep_size: Size = 0,  // the most values that one may make
  settling_size: Size = 0,  // if the passing book is this large as a sweep starts, it's settled
  is_settling_due: Bool = false,
  columns_start: Size = 0,
  position: Position = Position {},
  pub readonly incidents: Map<SiteId, Incident> = Map(),
  pub readonly close_calls: CloseCalls = Set(),
  parting: Box<Tracer>? = none,  // a run that goes on alone from where the shadow first differed
  has_parted: Bool = false,
  pub max_table: Int = Int.max_value(),  // it waits rather than make a table with more cells
  least_room: Size,
  margin: Size,          // the plan's length
  most_swept: Size = 0,  // the most values that its sweeps, of the tables so far, may make
}
  // However long a loop runs, the ledger has a limit that's set by the formula and its tables.
  claim @ledger.size() <= 20 + 2 * @least_room + 2 * @margin + 5 * @cells.size + 4 * @most_swept
  claim @ledger.blame_room <= @least_room + 3 * @cells.size + @most_swept / 32
  claim @ledger.passing_blames() <= @cells.size
  claim @sweep_size <= @most_swept <= 1 << 19
  claim @ledger.margin <= @margin
  claim @ledger.passing_start()
    <= 20 + @least_room / 4 + @margin + 2 * @cells.size + 2 * @most_swept
  // An incident is never forgotten, and nor is a close call.
  claim every method {
    every site, _ in old @incidents { @incidents.has(site) }
  }
  claim every method {
    every site in old @close_calls { @close_calls.has(site) }
  }

fn no_ledger() -> Ledger { Ledger.new(Room { lasting: 0, passing: 0, margin: 0 }) }

// A ledger this small stays in the processor's nearest caches.
pub const usual_room = 1024

pub fn start(
  planned: Plan,
  memory: Layout,
  is_shadow: Bool,
  least_room: Size = usual_room,
) -> Tracer {
  slot_count = memory.tables.filter(extent => extent.rows > 0).first()?.start else memory.size
  var tracer = Tracer {
    is_shadow,
    cells: List.filled(slot_count, ledger.zero),
    registers: List.filled(slot_count, 0),
    grids: memory.tables.map(extent => extent.grid()),
    sources: List.filled(memory.tables.size, none),
    is_sweep: List.filled(slot_count, false),
    least_room,
    margin: planned.code.size,
  }

  tracer.cells.grow_to(memory.size, unread)
  tracer.columns_start = memory.size
  tracer.cells.grow_by(
    batch_length * (planned.batches.map(each => each.columns).max() else 0),
    ledger.zero,
  )
  for block in memory.blocks {
    if block.table_id is some(id) {
      tracer.sources[id] = Source { numbers: block.numbers, site: block.site }
    }
  }

  tracer.renew(planned)
  for block in memory.blocks {
    if block.table_id is not none { continue }
    tracer.cells[block.start] = tracer.ledger.read(block.numbers, 0, block.site, true)
    tracer.registers[block.start] = block.numbers.ordinary(0).to_int(0, 1 << 53) else 0
  }

  tracer
}

simd fn Tracer.read(edit self, table_id: u32, offset: Size, planned: Plan) -> Id {
  at = @grids[table_id].start + offset
  some(source) = @sources[table_id] else panic("only a given table has unread cells")
  id = @ledger.read(source.numbers, offset, source.site, source.is_swept)
  @cells[at] = id
  if id >= 0 and not planned.is_stored[table_id] { @lent[Int(@ledger.is_passing(id))].push(at) }
  id
}

inline fn Tracer.load(edit self, to: Address, table_id: u32, row: Int, column: Int, planned: Plan) {
  grid = @grids[table_id]
  offset = grid.offset(row, column) else fail Failed {}
  id = @cells[grid.start + offset]
  @cells[to] = if id == unread { @read(table_id, offset, planned) } else { id }
}

inline fn Tracer.store(edit self, table_id: u32, row: Int, column: Int, from: Address) {
  grid = @grids[table_id]
  @cells[grid.start + (grid.offset(row, column) else fail Failed {})] = @cells[from]
}

inline fn Tracer.whole(self, slot: Address) -> Int {
  id = @cells[slot]
  if id < 0 { return ledger.small_value(id) }
  @ledger.pair(id).shadow.to_int() else panic("it has been counted")
}

// Returns false if the table is too large to be made for now.
fn Tracer.allocate(edit self, place: Place, program: Program) -> Bool {
  claim @cells.size <= old @cells.size + max(@max_table, 0)

  (rows, columns) = (@whole(place.row), @whole(place.column))
  if rows < 0 or columns < 0 or i128(rows) * columns > u32.max_value() { fail Failed {} }
  if program.is_too_large_to_show(place.table_id, rows * columns) { fail Failed {} }

  // One side may be enormous if the other is 0, and then no index is in range.
  if rows * columns == 0 { return true }
  if rows * columns > @max_table { return false }
  @grids[place.table_id] = Grid { start: @cells.size, rows: u32(rows), columns: u32(columns) }
  @cells.grow_by(rows * columns, ledger.zero)
  true
}

inline fn Tracer.compute(edit self, kind: Arithmetic, work: Work) {
  (left, right) = (@cells[work.left], @cells[work.right])
  @cells[work.to] = @ledger.find(kind, ledger.label_of(kind, work.site), left, right)
    else match kind {
      :add => @work_out<0>(work.site, left, right)
      :subtract => @work_out<1>(work.site, left, right)
      :multiply => @work_out<2>(work.site, left, right)
      else => @work_out_any(kind, work.site, left, right)
    }
}

// The cheap operations each get their own copy of the code.
simd fn Tracer.work_out<kind>(edit self, site: SiteId, left: Id, right: Id) -> Id {
  @enter_result(
    if kind == 0 { :add } else if kind == 1 { :subtract } else { :multiply },
    site,
    left,
    right,
  )
}

simd fn Tracer.work_out_any(edit self, kind: Arithmetic, site: SiteId, left: Id, right: Id) -> Id {
  @enter_result(kind, site, left, right)
}

inline fn Tracer.enter_result(
  edit self,
  kind: Arithmetic,
  site: SiteId,
  left: Id,
  right: Id,
) -> Id {
  (id, is_in_range) = @ledger.compute(kind, ledger.label_of(kind, site), left, right)
  if not is_in_range and @is_shadow { @leave_range(kind, site, [left, right], id) }
  id
}

// Counts the incident, and returns true if it's the site's first, which the caller then describes.
fn Tracer.is_first_at(edit self, site: SiteId) -> Bool {
  edit incident = @incidents.get(site) else return true
  incident.times += 1
  false
}

fn Tracer.evidence(edit self, ids: [Id]) -> List<Evidence> {
  blames = @ledger.blames(ids)
  List.filled_by(ids.size, at => Evidence {
    ordinary: @ledger.pair(ids[at]).ordinary,
    shadow: @ledger.value(ids[at]),
    blame: blames[at],
  })
}

// Notes a result that's out of range, unless an operand already was. A call that gives NaN where
// the shadow doesn't is always noted.
fn Tracer.leave_range(edit self, kind: Arithmetic, site: SiteId, operands: [Id; 2], result: Id) {
  pair = @ledger.pair(result)
  is_lone_nan = kind is :call(_, _) and pair.ordinary.is_nan() and not pair.shadow.is_nan()
  is_news = is_lone_nan or operands.all(id => @ledger.is_in_range(id))
  if not is_news or not @is_first_at(site) { return }
  [left, right] = @evidence(operands) else panic("there are two operands")
  @incidents[site] = Incident {
    parting: :range(pair.ordinary, @ledger.value(result)),
    evidence: if right.digits() < left.digits() { right } else { left },
  }
}

// Until now the shadow has done just what wide floats would alone, so a run that takes their own
// branches can start from here.
fn Tracer.part(edit self, at: Position, planned: Plan) {
  claim identical(@incidents, old @incidents) and identical(@close_calls, old @close_calls)

  if @has_parted { return }
  @has_parted = true
  var alone = Tracer {
    ..self,
    is_shadow: false,
    ledger: no_ledger(),
    position: at,
    incidents: Map(),
  }

  (ranges, room) = alone.prepare_to_renew(planned)
  kept = ledger.in_use(alone.cells, ranges, 0)
  alone.ledger = @ledger.renewed(edit alone.cells, ranges, kept, [], room)
  @parting = Box.of(alone)
}

// What a comparison gives in wide floats.
spec fn Tracer.own_outcome(self, choice: Test, left: Id, right: Id) -> Bool {
  machine.holds(choice.relation, @ledger.value(left).order(@ledger.value(right), choice))
}

// What it gives in this run. A shadow goes by the doubles.
spec fn Tracer.outcome(self, choice: Test, left: Id, right: Id) -> Bool {
  if not @is_shadow { return @own_outcome(choice, left, right) }
  machine.holds(
    choice.relation,
    @ledger.pair(left).ordinary.order(@ledger.pair(right).ordinary, choice),
  )
}

spec fn Tracer.differs(self, choice: Test, left: Id, right: Id) -> Bool {
  @outcome(choice, left, right) != @own_outcome(choice, left, right)
}

fn Tracer.is_close_call(self, choice: Test, left: Id, right: Id) -> Bool {
  claim result
    == (choice.is_condition
      and ties.are_too_close_to_call(@ledger.value(left), @ledger.value(right)))

  choice.is_condition
    and left != right
    and ties.are_too_close_to_call(@ledger.value(left), @ledger.value(right))
}

spec fn Tracer.times_at(self, site: SiteId) -> Int {
  if @incidents.get(site) is some(incident) { incident.times } else { 0 }
}

// Says if the left is plainly less than the right, and if it's plainly greater, at each precision
// that matters. Rounding never reverses an order, so doubles that are far apart settle it.
inline fn Tracer.plain_order(self, left: Id, right: Id) -> (Bool, Bool) {
  claim every choice: Test {
    if result.0 or result.1 {
      not @differs(choice, left, right)
        and not @is_close_call(choice, left, right)
        and @outcome(choice, left, right)
          == machine.holds(choice.relation, if result.0 { -1 } else { 1 })
    }
  }

  claim not (result.0 and result.1)

  (a, b) = (@ledger.pair(left), @ledger.pair(right))
  proof rounding.doubles_keep_order(@ledger.value(left), @ledger.value(right))
  (is_alone, are_apart) = (not @is_shadow, ties.are_far_apart(a.shadow, b.shadow))
  (
    are_apart & (a.shadow < b.shadow) & ((a.ordinary < b.ordinary) | is_alone),
    are_apart & (a.shadow > b.shadow) & ((a.ordinary > b.ordinary) | is_alone),
  )
}

// Returns the outcome that this run follows, and the one that wide floats give.
fn Tracer.outcomes(self, choice: Test, left: Id, right: Id) -> (Bool, Bool) {
  claim result == (@outcome(choice, left, right), @own_outcome(choice, left, right))

  own = machine.holds(choice.relation, @ledger.order(left, right, choice))
  if not @is_shadow { return (own, own) }
  order = @ledger.pair(left).ordinary.order(@ledger.pair(right).ordinary, choice)
  (machine.holds(choice.relation, order), own)
}

// Each time that wide floats would have gone the other way is counted, and no other time is.
inline fn Tracer.holds(edit self, choice: Test, at: Position, planned: Plan) -> Bool {
  spec sides = ((old @cells)[choice.left], (old @cells)[choice.right])
  claim result == (old self).outcome(choice, sides.0, sides.1)
  claim @times_at(choice.site)
    == (old self).times_at(choice.site) + Int((old self).differs(choice, sides.0, sides.1))
  claim @close_calls.has(choice.site)
    == ((old @close_calls).has(choice.site) or (old self).is_close_call(choice, sides.0, sides.1))

  (is_less, is_greater) = @plain_order(@cells[choice.left], @cells[choice.right])
  if is_less { return choice.relation is :less | :at_most | :unequal }
  if is_greater { return choice.relation is :greater | :at_least | :unequal }
  @holds_closely(choice, at.next, at.steps, planned)
}

fn Tracer.holds_closely(edit self, choice: Test, next: Size, steps: Int, planned: Plan) -> Bool {
  spec sides = ((old @cells)[choice.left], (old @cells)[choice.right])
  claim result == (old self).outcome(choice, sides.0, sides.1)
  claim @times_at(choice.site)
    == (old self).times_at(choice.site) + Int((old self).differs(choice, sides.0, sides.1))
  claim @close_calls.has(choice.site)
    == ((old @close_calls).has(choice.site) or (old self).is_close_call(choice, sides.0, sides.1))

  (left_id, right_id) = (@cells[choice.left], @cells[choice.right])
  (outcome, own) = @outcomes(choice, left_id, right_id)
  if @is_close_call(choice, left_id, right_id) { _ = @close_calls.add(choice.site) }
  if own == outcome or not @is_first_at(choice.site) { return outcome }

  [left, right] = @evidence([left_id, right_id]) else panic("there are two sides")
  var gap = Evidence {
    ordinary: left.ordinary - right.ordinary,
    shadow: left.shadow.subtract(right.shadow),
    blame: blame.empty(),
  }

  // Comparing the sides magnifies nothing, so the shares keep their sizes.
  size = max(left.shadow.to_float().abs(), right.shadow.to_float().abs())
  gap.blame.combine(left.blame, 1.0, right.blame, -1.0, size)
  @incidents[choice.site] = Incident { parting: :branch(outcome), evidence: gap }
  @part(Position { next, steps }, planned)
  outcome
}

// Counts a value that isn't a small whole number at both precisions.
fn Tracer.count_closely(edit self, count: Count, next: Size, steps: Int, planned: Plan) -> Id {
  spec given = (old @ledger).pair((old @cells)[count.from])
  claim if succeeds {
    @times_at(count.site)
      == (old self).times_at(count.site) + Int(old @is_shadow and given.shadow != given.ordinary)
  }

  id = @cells[count.from]
  pair = @ledger.pair(id)
  value = if @is_shadow { pair.ordinary } else { pair.shadow }
  if value != value.trunc() or value.abs() > max_count { fail Failed {} }
  if pair.shadow != value and @is_first_at(count.site) {
    @incidents[count.site] = Incident { parting: :count, evidence: @evidence([id])[0] }
    @part(Position { next, steps }, planned)
  }

  whole = value.to_int() else panic("it's whole")
  if F64(whole).bits() == value.bits() {
    @ledger.count(whole)
  } else {
    @ledger.exact(wide.from_float(value))
  }
}

inline fn Position.along(self, edge: Edge) -> Position {
  require edge.target > @next

  Position { ..@back_along(edge), laps: @laps }
}

inline fn Position.back_along(self, edge: Edge) -> Position {
  Position {
    next: edge.target,
    steps: @steps + edge.steps,
    operations: @operations + edge.operations,
    laps: @laps + 1,
  }
}

// Takes steps until the end or a new table, or until the ledger needs settling or the steps are
// used up.
simd fn Tracer.advance(edit self, edit space: Workspace, planned: Plan, max_steps: Int) {
  proved require not @position.is_past(max_steps)
  claim if succeeds {
    @position.is_beyond(old @position)
      or planned.code.get(old @position.next)
        is some(:allocate(_) | :open(_, _) | :close(_) | :finish)
  }

  code = planned.code[..]
  var at = @position
  loop {
    invariant at.laps <= max_steps and (at == old @position or at.is_beyond(old @position))
    decreases (max_steps - at.laps, max(code.size - at.next, 0))

    match code[at.next] {
      :add(work) => @compute(:add, work)
      :subtract(work) => @compute(:subtract, work)
      :multiply(work) => @compute(:multiply, work)
      :divide(work) => @compute(:divide, work)
      :unary(work) => @compute(work.kind, work)
      :move(to, from) => @cells[to] = @cells[from]
      :pick(to, choice) => if @holds(choice, at, planned) {
        @cells[to] = @cells[choice.left]
        at.steps -= 1
      } else {
        @cells[to] = @cells[choice.right]
      }
      :count(count) => {
        id = @cells[count.from]
        @cells[count.to] = if id < 0 {
          id
        } else {
          @count_closely(count, at.next, at.steps, planned)
        }
      }
      :load(to, access) => @load(
        to,
        access.table_id,
        access.row.value(@registers),
        access.column.value(@registers),
        planned,
      )
      :store(access, from) =>
        @store(access.table_id, access.row.value(@registers), access.column.value(@registers), from)
      :gather(to, place) =>
        @load(to, place.table_id, @whole(place.row), @whole(place.column), planned)
      :scatter(place, from) => @store(place.table_id, @whole(place.row), @whole(place.column), from)
      :branch(choice, if_true, if_false) => {
        if @holds(choice, at, planned) { at = at.along(if_true) } else { at = at.along(if_false) }
        continue
      }
      :jump(edge) => {
        at = at.along(edge)
        continue
      }
      :repeat(edge) => {
        at = at.back_along(edge)
        if @ledger.is_full() or at.is_past(max_steps) { break }
        continue
      }
      :enter(counting, first, last, exit) => {
        (from, to) = (first.value(@registers), last.value(@registers))
        if not (plan.is_count(from) and plan.is_count(to)) { fail Failed {} }
        if counting.is_read { @cells[counting.counter] = @ledger.count(from) }
        if not @enter(counting, from, to) {
          at = at.along(exit)
          continue
        }

        at.next += 1
        if @is_settling_due { break }
        at = @batched(edit space, counting, at, planned)
        continue
      }
      :enter_counted(counting, exit) => {
        if not @enter(counting, @whole(counting.counter), @whole(counting.last)) {
          at = at.along(exit)
          continue
        }

        at.next += 1
        if @is_settling_due { break }
        at = @batched(edit space, counting, at, planned)
        continue
      }
      :next(counting, body) | :next_counted(counting, body) => if @registers[counting.counter]
          == @registers[counting.last] {
        if @sweep == counting.counter { (@sweep, @ledger.is_sweeping) = (none, false) }
      } else {
        count = @registers[counting.counter] + counting.step
        @registers[counting.counter] = count
        if counting.is_read { @cells[counting.counter] = @ledger.count(count) }
        at = at.back_along(body)
        if @ledger.is_full() or at.is_past(max_steps) { break }
        at = @batched(edit space, counting, at, planned)
        continue
      }
      :allocate(_) | :open(_, _) | :close(_) | :finish => break
    }

    at.next += 1
  }

  @position = at
}

// Returns where the run is after any batch of passes that it can run from here.
inline fn Tracer.batched(
  edit self,
  edit space: Workspace,
  counting: Loop,
  at: Position,
  planned: Plan,
) -> Position {
  claim result.laps == at.laps and result.next >= at.next

  id = counting.batch else return at
  if not @run_batch(edit space, id, planned) { return at }
  end = planned.batches[id].end
  if end < at.next { panic("a loop ends after it starts") }
  Position {
    ..at,
    next: end,
    steps: at.steps + space.steps,
    operations: at.operations + space.operations,
  }
}

// Returns false if the loop has no passes.
inline fn Tracer.enter(edit self, counting: Loop, first: Int, last: Int) -> Bool {
  (@registers[counting.counter], @registers[counting.last]) = (first, last)
  if (last - first) * counting.step < 0 { return false }

  // Little is in use as a sweep starts, since its totals have just been cleared. So settling then
  // leaves little blame to work out.
  if @sweep is none and @is_sweep[counting.counter] {
    (@sweep, @ledger.is_sweeping) = (counting.counter, true)
    @is_settling_due = @ledger.passing_size() >= @settling_size
  }

  true
}

pub fn Tracer.is_finished(self, planned: Plan) -> Bool { planned.code[@position.next] is :finish }

pub fn Tracer.is_at_new_table(self, planned: Plan) -> Bool {
  planned.code[@position.next] is :allocate(_)
}

// Until the run has finished, this may be too few by up to the program's length.
pub fn Tracer.steps(self, planned: Plan) -> Int {
  @position.steps + if @is_finished(planned) { planned.steps } else { 0 }
}

pub fn Tracer.operations(self, planned: Plan) -> Int { @position.operations + planned.operations }

// Goes on to the end, to a mark or to a table that's too large, or until it's sure to have taken
// more than `max_steps`.
pub fn Tracer.run(edit self, program: Program, planned: Plan, max_steps: Int) {
  var space = Workspace.new(planned.batches, @columns_start)
  while planned.code[@position.next] is not (:finish | :open(_, _) | :close(_))
      and not @position.is_past(max_steps) {
    decreases (max(max_steps + 1 - @position.laps, 0), max(planned.code.size - @position.next, 0))

    cell_count = @cells.size
    if planned.code[@position.next] is :allocate(place) {
      if not @allocate(place, program) { return }
      @position.next += 1
    } else {
      @advance(edit space, planned, max_steps)
    }

    if @is_settling_due and @is_shadow { @clear_spent_slots(program, planned) }
    if (@cells.size > cell_count and @has_outgrown_ledger(planned))
        or not @ledger.has_lasting_room() {
      @renew(planned)
    } else if @ledger.is_full() or @is_settling_due {
      @settle(planned)
    }
  }
}

// Returns the run that has split off from the shadow, if one has since this was last called.
pub fn Tracer.take_parting(edit self) -> Tracer? { (try @parting.take()).value }

pub fn Tracer.figures(edit self, program: Program) -> List<Evidence> {
  @evidence(shown.cells(program, @grids).map(cell => @cells[cell]))
}

pub fn Tracer.wide_figures(self, program: Program) -> List<Wide> {
  shown.cells(program, @grids).map(cell => @ledger.value(@cells[cell]))
}

pub fn Tracer.shapes(self, program: Program) -> List<Shape> { shown.shapes(program, @grids) }
