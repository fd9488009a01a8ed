// An innermost loop, rearranged so that each of its steps is done for a batch of passes before the
// next step is. A runner then decodes each step once a batch, and the passes' work overlaps.
//
// A value that only lasts for a pass gets a column, with a cell for each pass. Whatever depends on
// an earlier pass, such as a total, is done afterward and in order.
import ./layout { Grid }
import ./plan { Access, Edge, Loop, Register, Step }
import ./program { Address, Arithmetic, SiteId, Test }

// Where an operand is on each pass. A `fixed` column has the same value on all of them.
pub type Place = slot(Address) | column(u32) | fixed(u32) | cells(Access)

// More cells than any memory holds.
type Stride = Int where -(1 << 48) <= it <= 1 << 48

// A runner's cell for a pass.
pub data View { start: Stride = 0, stride: Stride = 0 }

pub inline fn View.cell(self, pass: Int) -> Int {
  require 0 <= pass <= 64

  @start + pass * @stride
}

// A run of steps with no branch among them. Each is taken on some of the passes.
pub type Block = u32

pub data Way { block: Block, steps: i32 = 0, operations: i32 = 0 }

pub type Action =
  | compute(Arithmetic, SiteId)
  | move
  | pick(Test)
  | load(Access)
  | branch(Test, if_true: Way, if_false: Way)
  | go(Way)

// `to`, `left` and `right` are numbers of places. If the task `is_merged`, its target has to keep
// what it had on the passes that don't take the block. If it `is_fixed`, one pass is enough.
pub data Task {
  action: Action,
  block: Block,
  to: u32 = 0,
  left: u32 = 0,
  right: u32 = 0,
  is_merged: Bool = false,
  is_fixed: Bool = false,
}

// Each of `across` is done for all the passes. Then all of `in_turn` are done for each pass.
pub data Batch {
  counting: Loop,
  end: u32,  // where the loop's `next` is
  again: Edge,
  places: List<Place>,
  counter: u32?,  // the counter's place, if it's read
  loads: List<(u32, Access)>,
  across: List<Task>,
  in_turn: List<Task>,
  carried: List<Address>,  // the slots that outlast a pass
  blocks: Size,
  columns: Size,
}

// Longer loops would need too many columns.
const max_steps = 256

// A shorter batch isn't worth setting up.
pub const least_passes = 3

// Returns the target and the operands of a step that can be batched.
fn slots_of(step: Step) -> (Address?, List<Address>)? {
  match step {
    :add(work) | :subtract(work) | :multiply(work) | :divide(work) | :unary(work) =>
      (work.to, [work.left, work.right])
    :move(to, from) => (to, [from, from])
    :pick(to, choice) => (to, [choice.left, choice.right])
    :load(to, _) => (to, [])
    :branch(choice, _, _) => (none, [choice.left, choice.right])
    :jump(_) => (none, [])
    else => none
  }
}

// Returns none if the loop whose `next` is at `end` can't be batched. `outlasts` says if a slot's
// value at the end of a pass may be read later.
pub fn of(code: [Step], end: Size, outlasts: fn(Address) -> Bool) -> Batch? {
  :next(counting, again) | :next_counted(counting, again) = code[end] else return none
  body = code[again.target..end]
  if body.size > max_steps { return none }
  var uses = List<(Address?, List<Address>)>(), writers = Map<Address, Int>()
  for step in body {
    (target, operands) = try slots_of(step)
    if target is some(slot) { writers.increment(slot) }
    uses.push((target, operands))
  }

  carried = writers.keys().filter(slot => outlasts(slot))
  var builder = Builder {
    batch: Batch {
      counting,
      end: u32(end),
      again,
      places: [],
      counter: none,
      loads: [],
      across: [],
      in_turn: [],
      carried,
      blocks: 0,
      columns: 0,
    },
    ordered: ordered_slots(uses, carried),
    writers,
  }

  blocks = blocks_of(body, again.target)
  builder.batch.blocks = blocks[body.size] + 1
  var totals = List<Task>(), read_late = Set<Address>(), reached: Set<Block> = Set.of([0])
  for at, step in body {
    if not reached.has(blocks[at]) { continue }
    (target, operands) = uses[at]
    way = Way { block: blocks[at + 1] }
    task = builder.task(step, blocks[at], target, operands, edge => Way {
      block: blocks[edge.target - again.target],
      steps: edge.steps,
      operations: edge.operations,
    })

    if target is some(slot) and builder.ordered.has(slot) {
      read_late.extend(operands)

      // A total that nothing else looks at can be taken through all the passes by itself. A pick
      // can't, since a runner may make all its comparisons before it moves anything.
      is_alone = task.action is not :pick(_)
        and uses.count(use => use.0 == slot or use.1.has(slot)) == 1
        and operands.all(operand => operand == slot or not builder.ordered.has(operand))
      if is_alone { totals.push(task) } else { builder.batch.in_turn.push(task) }
    } else if operands.any(operand => builder.ordered.has(operand))
        or (target is some(slot) and read_late.has(slot)) {
      return none
    } else {
      builder.batch.across.push(task)
    }

    match task.action {
      :branch(_, first, second) => reached.extend([first.block, second.block])
      :go(onward) => _ = reached.add(onward.block)
      else => if way.block != blocks[at] and at + 1 < body.size {
        builder.batch.across.push(Task { action: :go(way), block: blocks[at] })
        _ = reached.add(way.block)
      }
    }
  }

  builder.batch.across.append(totals)
  take builder.batch
}

// Returns the slots that are carried from pass to pass, and those that are worked out from them.
fn ordered_slots(uses: [(Address?, List<Address>)], carried: [Address]) -> Set<Address> {
  var ordered = Set.of(carried)

  // Each round but the last adds a target.
  for _ in uses {
    before = ordered.size
    for (target, operands) in uses {
      if target is some(slot) and operands.any(operand => ordered.has(operand)) {
        _ = ordered.add(slot)
      }
    }

    if ordered.size == before { break }
  }

  ordered
}

// Returns each step's block, and then a last one for the end of the pass.
fn blocks_of(body: [Step], start: Size) -> List<Block> {
  var is_first = List.filled(body.size + 1, false)
  is_first[body.size] = true
  for at, step in body {
    edges: List<Edge> = match step {
      :branch(_, first, second) => [first, second]
      :jump(edge) => [edge]
      else => continue
    }

    is_first[at + 1] = true
    for edge in edges { is_first[edge.target - start] = true }
  }

  var block: Block = 0
  is_first.map(starts_one => {
    block += u32(starts_one)
    block
  })
}

type Builder {
  batch: Batch,
  ordered: Set<Address>,
  writers: Map<Address, Int>,
  numbers: Map<Address, u32> = Map(),
}

fn Builder.add_place(edit self, slot: Address, place: Place) -> u32 {
  number = u32(@batch.places.size)
  @numbers[slot] = number
  @batch.places.push(place)
  if place is :column(_) | :fixed(_) { @batch.columns += 1 }
  number
}

// A slot that gets a column is always set before it's read, so it has its place by now.
fn Builder.operand(edit self, slot: Address) -> u32 {
  if @numbers.get(slot) is some(number) { return number }
  if slot != @batch.counting.counter { return @add_place(slot, :slot(slot)) }
  number = @add_place(slot, :column(u32(@batch.columns)))
  @batch.counter = number
  number
}

fn Builder.is_fixed(self, number: u32) -> Bool {
  match @batch.places[number] {
    :slot(slot) => not @writers.has(slot)
    :column(_) => false
    :fixed(_) => true
    :cells(access) => [access.row, access.column].all(index => index.stride(@batch.counting) == 0)
  }
}

fn Builder.task(
  edit self,
  step: Step,
  block: Block,
  target: Address?,
  operands: [Address],
  way: fn(Edge) -> Way,
) -> Task {
  action: Action = match step {
    :add(work) | :subtract(work) | :multiply(work) | :divide(work) | :unary(work) =>
      :compute(work.kind, work.site)
    :pick(_, choice) => :pick(choice)
    :load(_, access) => :load(access)
    :branch(choice, if_true, if_false) => :branch(choice, way(if_true), way(if_false))
    :jump(edge) => :go(way(edge))
    else => :move
  }

  var task = Task { action, block }
  if operands is [left, right] { (task.left, task.right) = (@operand(left), @operand(right)) }
  slot = target else return task
  if action is :load(access) {
    task.to = @add_place(slot, :cells(access))
    @batch.loads.push((task.to, access))
  } else if @ordered.has(slot) {
    (task.to, task.is_merged) = (@operand(slot), true)
  } else {
    task.is_merged = @writers[slot] > 1
    task.is_fixed = action is :compute(_, _)
      and not task.is_merged
      and @is_fixed(task.left)
      and @is_fixed(task.right)
    column = u32(@batch.columns)
    task.to = @numbers.get(slot)
      else @add_place(slot, if task.is_fixed { :fixed(column) } else { :column(column) })
  }

  task
}

// Returns a view of each place, with the columns laid out from `start`. A load's is set later.
pub fn Batch.views(self, start: Size, length: Size) -> List<View> {
  @places.map(place => match place {
    :slot(slot) => View { start: slot }
    :column(number) => View { start: start + Int(number) * length, stride: 1 }
    :fixed(number) => View { start: start + Int(number) * length }
    :cells(_) => View {}
  })
}

// Points the loads' views at their tables, and returns how many passes can be batched from this one
// on. A pass in which an index is out of range is left to be run by itself, since the load may be
// in a branch that isn't taken.
pub inline fn Batch.aim(
  self,
  edit views: [View],
  grids: [Grid],
  registers: [Register],
  most: Int,
) -> Int {
  (counter, step) = (@counting.counter, Int(@counting.step))
  var passes = min((registers[@counting.last] - registers[counter]) * step + 1, most)
  if passes < least_passes { return 0 }
  for (number, access) in @loads {
    grid = grids[access.table_id]
    (row, column) = (access.row.value(registers), access.column.value(registers))
    first = grid.offset(row, column) else return 0
    (down, along) = (access.row.stride(@counting), access.column.stride(@counting))
    while passes > 1 and not grid.has(row + (passes - 1) * down, column + (passes - 1) * along) {
      passes -= 1
    }

    views[number] = View { start: grid.start + first, stride: down * grid.columns + along }
  }

  if passes < least_passes { 0 } else { passes }
}
