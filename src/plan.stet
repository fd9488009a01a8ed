// A program in the form that the fast runners take. It does what the program does in fewer steps:
// loop counters are integers, simple indexes are part of their loads, and a result goes straight to
// its variable. It still counts the program's own steps and operations, since reports depend on
// them.
import ./batch { Batch }
import ./notebook { Footprint }
import ./program { Address, Arithmetic, Count, Instruction, Place, Program, SiteId, Test }

// Each size and counter has a register, with the same number as its slot.
pub type Register = Int where -(1 << 53) <= it <= 1 << 53

// Returns true if the number may be the end of a loop.
pub inline fn is_count(n: Int) -> Bool { -(1 << 53) < n < 1 << 53 }

// The whole number register × scale + offset.
pub data Index { register: Address = 0, scale: u8 = 0, offset: i32 = 0 }

pub inline fn Index.value(self, registers: [Register]) -> Int {
  registers[@register] * Int(@scale) + Int(@offset)
}

// Returns how much the index grows from one pass of the loop to the next.
pub inline fn Index.stride(self, counting: Loop) -> Int {
  if @register == counting.counter { Int(@scale) * counting.step } else { 0 }
}

pub data Access { table_id: u32, row: Index, column: Index }

// Unlike an Operation, it may overwrite an operand.
pub data Work { kind: Arithmetic, to: Address, left: Address, right: Address, site: SiteId }

// A run has taken one step for each of the program's instructions before the place that it has
// reached, plus `steps` for each edge that it took. Operations are counted in the same way.
pub data Edge { target: u32, steps: i32, operations: i32 }

// The counter's slot is only kept up to date if something reads it.
pub data Loop { counter: Address, last: Address, step: i8, is_read: Bool, batch: u32? = none }

pub type Step =
  | add(Work)
  | subtract(Work)
  | multiply(Work)
  | divide(Work)
  | unary(Work)
  | move(to: Address, from: Address)
  | pick(to: Address, Test)  // takes the left side if the test holds, and otherwise the right
  | count(Count)
  | load(to: Address, Access)
  | store(Access, from: Address)
  | gather(to: Address, Place)  // These three find their indexes in slots.
  | scatter(Place, from: Address)
  | allocate(Place)
  | branch(Test, if_true: Edge, if_false: Edge)
  | jump(Edge)
  | repeat(Edge)  // the jump back to a `while`
  | enter(Loop, first: Index, last: Index, exit: Edge)
  | next(Loop, body: Edge)
  | enter_counted(Loop, exit: Edge)  // These two find the loop's ends in slots.
  | next_counted(Loop, body: Edge)
  | open(mark: u32, past: u32)  // These surround a marked loop. `past` is the step after its close.
  | close(mark: u32)
  | finish

// `steps` and `operations` are the counts for a run that takes no edge. A pick that takes its left
// side is one step shorter.
pub data Plan {
  code: List<Step>,
  steps: Int,
  operations: Int,
  is_stored: List<Bool>,
  sweeps: List<Sweep>,
  marked: List<Footprint>,
  batches: List<Batch>,
}

// A nest of loops that reads through a table, inside another loop that makes it do so again and
// again. `counter` is the nest's outermost, unless that's a `while`, and `start` is where its
// body is in the program. A pass of its innermost loop makes up to `length` values.
pub data Sweep {
  counter: Address?,
  start: Size,
  table_id: u32,
  by_row: Bool,
  by_column: Bool,
  length: Int,
}

// What a slot is known to hold.
type Content = unknown | whole(Int) | size | counter | made_at(Size)

type Planner {
  code: [Instruction],
  contents: List<Content>,
  is_stored: List<Bool>,
  is_dropped: List<Bool>,
  operations_before: List<Int>,
  readers: List<Int>,                          // for each slot
  indexes: Map<Size, (Index, Index)> = Map(),  // of a load or a store, or the ends of a loop
  opens: Map<Size, u32> = Map(),               // the marks, by where their loops start and end
  closes: Map<Size, (u32, Size)> = Map(),
  plain_counters: Set<Address> = Set(),
  sources: List<Address>,  // where each slot's value is to be read from
}

// A runner stops at each end of a marked loop, and there the loop's slots are all up to date.
pub fn of(program: Program, take marked: List<Footprint> = []) -> Plan {
  var planner = Planner.new(program)
  for mark, found in marked {
    (planner.opens[found.start], planner.closes[found.end]) = (u32(mark), (u32(mark), found.start))
    for slot in found.slots { planner.readers[slot] += 1 }
  }

  planner.fold_indexes()
  planner.share_loads()
  planner.count_readers()
  var code = planner.steps()
  batches = planner.batches(program, edit code)
  Plan {
    code,
    batches,
    steps: program.code.size,
    operations: planner.operations_before[program.code.size],
    sweeps: planner.sweeps(),
    is_stored: planner.is_stored,
    marked,
  }
}

// No sum of such offsets and scales can bring an inexact double back within a table's size.
const max_offset = 1 << 30

// A power reads each of its products twice, so following one could take exponential time.
const max_index_length = 12

fn Planner.new(program: Program) -> Planner {
  var contents = List.filled(program.slot_count, Content.unknown)
  for given in program.givens {
    match given.supply {
      :input(_, sizes) => for size in sizes { contents[size.slot] = :size }
      :written(quantity) => if given.destination is :slot(slot)
          and quantity.numbers.small_whole(0) is some(n) {
        contents[slot] = :whole(n)
      }
    }
  }

  var is_stored = List.filled(program.table_count, false), operations_before: List<Int> = [0]
  for at, instruction in program.code {
    match instruction {
      :compute(operation) => contents[operation.to] = :made_at(at)
      :count(count) => contents[count.to] = :made_at(at)
      :store(place, _) => is_stored[place.table_id] = true
      else => {}
    }

    operations_before.push(operations_before[at] + Int(instruction is :compute(_)))
  }

  Planner {
    code: program.code,
    contents,
    is_stored,
    is_dropped: List.filled(program.code.size, false),
    operations_before,
    readers: List.filled(program.slot_count, 0),
    sources: List.filled_by(program.slot_count, slot => u32(slot)),
  }
}

// Returns the slot's value as an index if it's one, and lists the instructions that work it out.
fn Planner.index(self, slot: Address, edit working: List<Size>) -> Index? {
  decreases max(max_index_length - working.size, 0)
  claim working.size >= old working.size

  match @contents[slot] {
    :unknown => none
    :whole(n) => Index { offset: i32(n) }
    :size | :counter => Index { register: slot, scale: 1 }
    :made_at(at) => {
      if working.size >= max_index_length { return none }
      working.push(at)
      match @code[at] {
        :count(count) => @index(count.from, edit working)
        :compute(operation) if operation.kind is :add | :subtract | :multiply => {
          left = try @index(operation.left, edit working)
          combined(operation.kind, left, try @index(operation.right, edit working))
        }
        else => none
      }
    }
  }
}

fn combined(kind: Arithmetic, left: Index, right: Index) -> Index? {
  decreases right.scale

  if right.scale != 0 {
    return if left.scale != 0 or kind is :subtract { none } else { combined(kind, right, left) }
  }

  (scale, offset, n) = (Int(left.scale), Int(left.offset), Int(right.offset))
  (new_scale, new_offset) = match kind {
    :add => (scale, offset + n)
    :subtract => (scale, offset - n)
    else => (scale * n, offset * n)
  }

  if new_offset.abs() > max_offset or (kind is :multiply and n <= 0) { return none }
  Index { register: left.register, scale: try u8.of(new_scale), offset: i32(new_offset) }
}

// Drops the instructions that work out a pair of indexes, if both are simple enough.
fn Planner.fold_indexes(edit self) {
  for at, instruction in @code {
    var working = List<Size>()
    match instruction {
      :load(_, place) | :store(place, _) => {
        row = @index(place.row, edit working) else continue
        @indexes[at] = (row, @index(place.column, edit working) else continue)
      }
      :start_loop(counter, last, _, _) => {
        ends = (@loop_end(counter, edit working), @loop_end(last, edit working))
        @contents[counter] = :counter
        (some(first), some(final)) = ends else continue
        if @opens.has(at) { continue }

        // Another loop's counter may be -0, which this one's would then have to start at.
        if first.scale != 0 and first.offset == 0 and @contents[first.register] is :counter {
          continue
        }

        @indexes[at] = (first, final)
        _ = @plain_counters.add(counter)
      }
      else => continue
    }

    for made_at in working { @is_dropped[made_at] = true }
  }
}

// An end may be far larger than any table, so it's only sure to be exact after one operation.
fn Planner.loop_end(self, slot: Address, edit working: List<Size>) -> Index? {
  before = working.size
  found = try @index(slot, edit working)
  if working.size - before <= 2 { found } else { none }
}

// Only this many earlier loads are looked through, so that planning takes linear time.
const max_shared_loads = 32

// Drops a load of a cell that never changes, if every way to it passes a load of the same cell.
fn Planner.share_loads(edit self) {
  var earlier = List<(Size, Access, Address)>()
  var first_way_in = List.filled_by(@code.size + 1, at => at)
  for at, instruction in @code {
    while earlier.last() is some(last) and last.0 > first_way_in[at] { _ = earlier.pop() }
    match instruction {
      :load(to, place) if not @is_stored[place.table_id] => {
        access = @access(at, place) else continue
        if earlier.last_items(max_shared_loads).last_where(load => load.1 == access) is some(load) {
          (@sources[to], @is_dropped[at]) = (load.2, true)
        } else {
          earlier.push((at, access, to))
        }
      }
      :branch(_, first, second) => for target in [first, second] {
        first_way_in[target] = min(first_way_in[target], at)
      }
      :jump(target) if target <= at => earlier.retain(load => load.0 < target)
      :jump(target) | :start_loop(_, _, _, target) =>
        first_way_in[target] = min(first_way_in[target], at)
      else => {}
    }
  }
}

fn Planner.access(self, at: Size, place: Place) -> Access? {
  (row, column) = try @indexes.get(at)
  Access { table_id: place.table_id, row, column }
}

fn Planner.count_readers(edit self) {
  for at, instruction in @code {
    if @is_dropped[at] or instruction is :next_pass(_, _, _, _) { continue }
    if not @indexes.has(at) {
      instruction.each_read(slot => { @readers[@sources[slot]] += 1 })
    } else if instruction is :store(_, from) {
      @readers[@sources[from]] += 1
    }
  }
}

// Batches the loops that can be, and gives each of their ends the batch's number.
fn Planner.batches(self, program: Program, edit code: [Step]) -> List<Batch> {
  var batches = List<Batch>(), ends = Map<Address, Size>(), variables = Set<Address>()
  for at, instruction in @code {
    if instruction is :next_pass(counter, _, _, _) { ends[counter] = at }
    if instruction is :move(to, _) { _ = variables.add(to) }
  }

  for end in 0..code.size {
    :next(counting, again) | :next_counted(counting, again) = code[end] else continue
    found = batch.of(
      code,
      end,
      slot => variables.has(slot) and program.needs(slot, ends[counting.counter]),
    ) else continue
    for at in [Size(again.target) - 1, end] {
      if edit code[at] is :enter(each, _, _, _)
          | :enter_counted(each, _)
          | :next(each, _)
          | :next_counted(each, _) {
        each.batch = u32(batches.size)
      }
    }

    batches.push(found)
  }

  batches
}

fn Planner.sweeps(self) -> List<Sweep> {
  var sweeps = List<Sweep>(), open = List<(Size, Address?, Int)>()
  for at, instruction in reverse @code {
    while open.last() is some((start, _, _)) and start > at { _ = open.pop() }
    match instruction {
      :next_pass(counter, _, _, start) => open.push((start, counter, @values_made(start, at)))
      :jump(start) if start <= at => open.push((start, none, @values_made(start, at)))
      :load(_, place) if not @is_dropped[at] => {
        (by_row, by_column) = (@varies(place.row), @varies(place.column))
        rank = Int(by_row) + Int(by_column)
        if rank == 0 or open.size <= rank { continue }
        ((start, counter, _), length) = (open[open.size - rank], open[open.size - 1].2)
        sweeps.push(Sweep { counter, start, table_id: place.table_id, by_row, by_column, length })
      }
      else => {}
    }
  }

  sweeps
}

fn Planner.varies(self, index: Address) -> Bool {
  source = if @contents[index] is :made_at(at) and @code[at] is :count(count) {
    count.from
  } else {
    index
  }

  @contents[source] is not (:whole(_) | :size)
}

fn Planner.values_made(self, start: Size, end: Size) -> Int {
  var count = 1
  for at in start..end {
    count += Int(@code[at] is :compute(_) and not @is_dropped[at])
  }

  count
}

// Each place in the program has three landings: before any close, before any open, and after both.
fn Planner.steps(self) -> List<Step> {
  var steps = List<Step>(), places = List<u32>(), opened = List<Size>(), at = 0
  loop {
    places.push(u32(steps.size))
    if @closes.get(at) is some((mark, _)) {
      steps.push(:close(mark))
      steps[opened.pop() else panic("it was opened")] = :open(mark, u32(steps.size))
    }

    places.push(u32(steps.size))
    if @opens.get(at) is some(mark) {
      opened.push(steps.size)
      steps.push(:open(mark, 0))
    }

    place = u32(steps.size)
    if at == @code.size { break }
    (step, length) = @step(at)
    if step is some(needed) { steps.push(needed) }
    places.grow_by(3 * length - 2, place)
    at += length
  }

  places.push(u32(steps.size))
  steps.push(:finish)
  for edit step in steps {
    match edit step {
      :branch(_, first, second) =>
        (first.target, second.target) = (places[first.target], places[second.target])
      :jump(edge)
        | :repeat(edge)
        | :enter(_, _, _, edge)
        | :next(_, edge)
        | :enter_counted(_, edge)
        | :next_counted(_, edge) => edge.target = places[edge.target]
      else => {}
    }
  }

  steps
}

// Returns the step for an instruction, if it needs one, and how many instructions that stands for.
fn Planner.step(self, at: Size) -> (Step?, Size) {
  if @is_dropped[at] { return (none, 1) }
  step: Step = match @code[at] {
    :compute(operation) => {
      variable = @sole_reader(operation.to, at + 1)
      work = Work {
        kind: operation.kind,
        to: variable else operation.to,
        left: @sources[operation.left],
        right: @sources[operation.right],
        site: operation.site,
      }

      return (step_for(work), if variable is none { 1 } else { 2 })
    }
    :move(to, from) => {
      if @code.get(at + 1) is some(:branch(choice, if_true, _)) and if_true == at + 3 {
        return (:pick(to, @sourced(choice)), 3)
      }

      :move(to, @sources[from])
    }
    :count(count) => :count(Count { ..count, from: @sources[count.from] })
    :load(to, place) => if @access(at, place) is some(access) {
      :load(to, access)
    } else {
      :gather(to, place)
    }
    :store(place, from) => if @access(at, place) is some(access) {
      :store(access, @sources[from])
    } else {
      :scatter(place, @sources[from])
    }
    :allocate(place) => :allocate(place)
    :branch(choice, if_true, if_false) =>
      :branch(@sourced(choice), @edge(at, if_true), @edge(at, if_false))
    :jump(target) => {
      if target == at + 1 { return (none, 1) }
      if target > at { :jump(@edge(at, target)) } else { :repeat(@edge(at, target)) }
    }
    :start_loop(counter, last, direction, exit) => {
      counting = Loop { counter, last, step: direction, is_read: @readers[counter] > 0 }
      if @indexes.get(at) is some((first, final)) {
        :enter(counting, first, final, @edge(at, exit))
      } else {
        :enter_counted(counting, @edge(at, exit))
      }
    }
    :next_pass(counter, last, direction, body) => {
      counting = Loop { counter, last, step: direction, is_read: @readers[counter] > 0 }
      if @plain_counters.has(counter) {
        :next(counting, @edge(at, body))
      } else {
        :next_counted(counting, @edge(at, body))
      }
    }
  }

  (step, 1)
}

fn step_for(work: Work) -> Step {
  match work.kind {
    :add => :add(work)
    :subtract => :subtract(work)
    :multiply => :multiply(work)
    :divide => :divide(work)
    :negate | :sqrt | :abs | :call(_, _) => :unary(work)
  }
}

// If all that reads the slot is a move at this place, returns where that puts it.
fn Planner.sole_reader(self, slot: Address, at: Size) -> Address? {
  :move(to, from) = try @code.get(at) else return none
  if from == slot and @readers[slot] == 1 { to } else { none }
}

fn Planner.sourced(self, choice: Test) -> Test {
  Test { ..choice, left: @sources[choice.left], right: @sources[choice.right] }
}

// The edge goes on through any forward jumps. Its target is a landing, for now.
fn Planner.edge(self, from: Size, to: Size) -> Edge {
  var source = from, target = to, steps = from + 1 - to
  var operations = @operations_before[from] - @operations_before[to]
  while @code.get(target) is some(:jump(further)) and further > target and not @closes.has(target) {
    steps += target + 1 - further
    operations += @operations_before[target] - @operations_before[further]
    (source, target) = (target, further)
  }

  landing = if target <= from { 2 } else { Int(not @leaves_marked_loop(source, target)) }
  Edge { target: u32(3 * target + landing), steps: i32(steps), operations: i32(operations) }
}

fn Planner.leaves_marked_loop(self, from: Size, to: Size) -> Bool {
  @closes.get(to) is some((_, start)) and start <= from
}
