// What the long loops of a formula did on some hulls. A rearrangement changes one line, so most of
// its loops are the original's. One that starts from the same values needn't be run again.
import ./layout { Grid }
import ./program { Address, Instruction, Program }

// Loops have the same shape if they differ only in which slots and tables they use. A hull's table
// that's never changed is known by its name, and any other by what it holds.
data Shape { code: List<Int> = [], names: List<Text> = [] }

// A loop, and what it shares with the rest of the program, in order of first use.
pub data Footprint {
  start: Size,
  end: Size,
  shape: Shape = Shape {},
  slots: List<Address> = [],
  tables: List<u32> = [],
  changed_slots: List<Address> = [],
  changed_tables: List<u32> = [],
}

// Loops that are deeper than this are run too often to be worth noting.
const max_depth = 4

// Returns the loops that may be long: those that aren't inside another, or have one inside them.
pub fn loops(program: Program) -> List<Footprint> {
  var names = List<Text?>.filled(program.table_count, none), spans = List<(Size, Size)>()
  for given in program.givens {
    if given.destination is :table_id(id) and given.supply is :input(name, _) { names[id] = name }
  }

  for at, instruction in reverse program.code {
    match instruction {
      :store(place, _) => names[place.table_id] = none
      :next_pass(_, _, _, body) => spans.push((body - 1, at + 1))
      :jump(target) if target <= at => spans.push((target, at + 1))
      else => {}
    }
  }

  var found = List<Footprint>(), outer_starts = List<Size>()
  for at, (start, end) in spans {
    while outer_starts.last() is some(outer) and outer >= end { _ = outer_starts.pop() }
    has_inner = spans.get(at + 1) is some(next) and next.1 > start
    if outer_starts.is_empty() or (has_inner and outer_starts.size < max_depth) {
      found.push(footprint(program, names, start, end))
    }

    outer_starts.push(start)
  }

  found
}

fn footprint(program: Program, names: [Text?], start: Size, end: Size) -> Footprint {
  var found = Footprint { start, end }, numbers = Map<Address, Int>(), table_ids = List<u32>()
  var changed = Set<Address>()
  for instruction in program.code[start..end] {
    found.shape.code.extend(outline(instruction, start))
    instruction.each_read(slot => {
      if not numbers.has(slot) { found.slots.push(slot) }
      found.shape.code.push(numbers.get_or_insert(slot, numbers.size))
    })

    // Only a move sets a slot that's used outside the loop.
    if instruction.target() is some(slot) {
      if instruction is :move(_, _) {
        if not numbers.has(slot) { found.slots.push(slot) }
        _ = changed.add(slot)
      }

      found.shape.code.push(numbers.get_or_insert(slot, numbers.size))
    }

    if instruction is :load(_, place) | :store(place, _) {
      id = place.table_id
      if not table_ids.has(id) {
        table_ids.push(id)
        found.shape.names.push(names[id] else "")
        if names[id] is none { found.tables.push(id) }
      }

      found.shape.code.push(table_ids.find(id) else panic("it was just listed"))
      if instruction is :store(_, _) { found.changed_tables.push_unique(id) }
    }
  }

  found.changed_slots = found.slots.filter(slot => changed.has(slot))
  found
}

// All that there is to an instruction, apart from its site, its slots and its table.
fn outline(instruction: Instruction, start: Size) -> [Int; 4] {
  match instruction {
    :compute(operation) => [0, operation.kind.number(), 0, 0]
    :move(_, _) => [1, 0, 0, 0]
    :count(_) => [2, 0, 0, 0]
    :load(_, _) => [3, 0, 0, 0]
    :store(_, _) => [4, 0, 0, 0]
    :allocate(_) => panic("a table is made outside any loop")
    :branch(choice, first, second) => [
      if choice.is_condition { 9 } else { 5 },
      Int(choice.relation),
      first - start,
      second - start,
    ]
    :jump(target) => [6, 0, target - start, 0]
    :start_loop(_, _, step, exit) => [7, step, exit - start, 0]
    :next_pass(_, _, step, body) => [8, step, body - start, 0]
  }
}

fn cells_of(slots: [Address], tables: [u32], grids: [Grid]) -> List<Size> {
  var cells = slots.map(slot => Size(slot))
  for id in tables {
    for at in 0..grids[id].size() { cells.push(grids[id].start + at) }
  }

  cells
}

// These list the cells that the loop may depend on, and those that it may change.
pub fn Footprint.inputs(self, grids: [Grid]) -> List<Size> { cells_of(@slots, @tables, grids) }

pub fn Footprint.outputs(self, grids: [Grid]) -> List<Size> {
  cells_of(@changed_slots, @changed_tables, grids)
}

fn Footprint.sizes(self, grids: [Grid]) -> List<(u32, u32)> {
  @tables.map(id => (grids[id].rows, grids[id].columns))
}

// One run of a loop. A value V is in whatever form the runner has it, and so is the `cost` in
// steps.
pub data Note<V, C> { sizes: List<(u32, u32)>, before: List<V>, after: List<V>, cost: C }

pub type Notebook<V: Copy + Owned, C: Copy + Owned> { pages: Map<Shape, List<Note<V, C>>> = Map() }

pub fn empty<V: Copy + Owned, C: Copy + Owned>() -> Notebook<V, C> { Notebook<V, C> {} }

// A notebook has room for this many values, and each note counts for some more.
const room = 1 << 15
const least_note = 256

// A loop isn't worth noting unless it takes this many steps for each value.
const least_steps_per_value = 32

// Takes notes during a run of the original formula.
pub type Writer<V: Copy + Owned, C: Copy + Owned> {
  notes: List<List<Note<V, C>>>,  // for each loop
  weights: List<Int>,
  is_ignored: List<Bool>,
  open: List<List<V>> = [],
}

pub fn writer<V: Copy + Owned, C: Copy + Owned>(loop_count: Size) -> Writer<V, C> {
  Writer<V, C> {
    notes: List.filled(loop_count, []),
    weights: List.filled(loop_count, 0),
    is_ignored: List.filled(loop_count, false),
  }
}

// Returns false if this loop isn't being noted, and otherwise `begin` and `end` have to be called.
pub fn Writer.wants(edit self, id: Size, found: Footprint, grids: [Grid]) -> Bool {
  if found.tables.sum(table_id => grids[table_id].size()) > room / 4 { @is_ignored[id] = true }
  not @is_ignored[id]
}

pub fn Writer.begin(edit self, take before: List<V>) { @open.push(before) }

pub fn Writer.end(
  edit self,
  id: Size,
  found: Footprint,
  grids: [Grid],
  take after: List<V>,
  steps: Int,
  take cost: C,
) {
  before = @open.pop() else panic("it has begun")
  size = before.size + after.size
  if steps < least_steps_per_value * size {
    @is_ignored[id] = @notes[id].is_empty()
    return
  }

  @notes[id].push(Note<V, C> { sizes: found.sizes(grids), before, after, cost })
  @weights[id] += size + least_note
  if @weights.sum() <= room { return }

  // A loop that's under way can't be ignored until it ends, so it only loses its notes so far.
  heaviest = @weights.find_max_by(weight => weight) else panic("there's a loop")
  (@notes[heaviest], @weights[heaviest]) = ([], 0)
  if heaviest == id { @is_ignored[id] = true }
}

pub fn Writer.finished(take self, all: [Footprint]) -> Notebook<V, C> {
  var book = empty<V, C>()
  for id, notes in take @notes {
    if not notes.is_empty() { book.pages.get_or_insert(all[id].shape, []).append(notes) }
  }

  book
}

// Returns those of a program's loops that there are notes on.
pub fn Notebook.known_loops(self, program: Program) -> List<Footprint> {
  if @pages.is_empty() { [] } else { loops(program).filter(found => @pages.has(found.shape)) }
}

// Returns a note of this loop that `fits`, and began with what `is_same` finds in each cell now. A
// slot that's sure to be set before it's read may hold anything.
pub fn Notebook.find(
  self,
  program: Program,
  found: Footprint,
  grids: [Grid],
  fits: fn(C) -> Bool,
  is_same: fn(Size, V) -> Bool,
) -> read Note<V, C>? {
  claim if result is some(note) {
    @pages.get(found.shape) is some(page)
      and (any filed in page { identical(filed, note) })
      and note.sizes == found.sizes(grids)
      and every at, cell in found.inputs(grids) {
        at < note.before.size and (is_same(cell, note.before[at]) or found.may_differ(at, program))
      }
  }

  (sizes, inputs) = (found.sizes(grids), found.inputs(grids))
  var is_needed = List<Bool?>.filled(found.slots.size, none)
  notes = try @pages.get(found.shape)
  for note in notes {
    invariant found.is_answered_by(is_needed, program)

    if note.sizes != sizes or not fits(note.cost) { continue }
    var at = 0
    while at < inputs.size {
      invariant found.is_answered_by(is_needed, program)
        and 0 <= at <= min(inputs.size, note.before.size)
      invariant every done in 0..at {
        is_same(inputs[done], note.before[done]) or found.may_differ(done, program)
      }

      if not is_same(inputs[at], note.before[at]) {
        if at >= found.slots.size { break }
        if is_needed[at] is none { is_needed[at] = program.needs(found.slots[at], found.start) }
        if is_needed[at] == true { break }
      }

      at += 1
    }

    if at == inputs.size { return note }
  }

  none
}

// This input is a slot that no way on from the loop's start reads before it's set.
spec fn Footprint.may_differ(self, input: Int, program: Program) -> Bool {
  @slots.get(input) is some(slot)
    and every way: List<Size> { not program.leads_to_read(slot, @start, way) }
}

spec fn Footprint.is_answered_by(self, is_needed: [Bool?], program: Program) -> Bool {
  every at, answer in is_needed {
    if answer == false { @may_differ(at, program) }
  }
}
