// A compiled formula. Each variable, number and intermediate result has a slot of its own in
// memory, and the tables follow the slots.
import ./expr { Expr }
import ./syntax { Comparison, Quantity, Relation }
import ./trig { Function, Unit }

pub type Address = u32

// A place in the formula that can be named in a report.
pub type SiteId = u32
pub data Site { line: Int, subject: Subject }
pub type Subject = value(Expr) | given(Text) | comparison(Comparison)

pub fn Site.source(self) -> Text {
  match @subject {
    :value(expression) => expression.source()
    :given(name) => name
    :comparison(comparison) => comparison.source()
  }
}

pub type Arithmetic =
  | add
  | subtract
  | multiply
  | divide
  | negate
  | sqrt
  | abs
  | call(Function, Unit)

pub const all_arithmetic: [Arithmetic; 19] = [
  :add,
  :subtract,
  :multiply,
  :divide,
  :negate,
  :sqrt,
  :abs,
  :call(:sin, :radians),
  :call(:cos, :radians),
  :call(:tan, :radians),
  :call(:asin, :radians),
  :call(:acos, :radians),
  :call(:atan, :radians),
  :call(:sin, :degrees),
  :call(:cos, :degrees),
  :call(:tan, :degrees),
  :call(:asin, :degrees),
  :call(:acos, :degrees),
  :call(:atan, :degrees),
]

pub inline fn Arithmetic.number(self) -> Size {
  claim result < all_arithmetic.size and all_arithmetic[result] == self

  match self {
    :add => 0
    :subtract => 1
    :multiply => 2
    :divide => 3
    :negate => 4
    :sqrt => 5
    :abs => 6
    :call(function, unit) => 7 + 6 * Int(unit) + Int(function)
  }
}

// An operation that has one operand has it as both `left` and `right`. It never overwrites an
// operand, so the shadow can still read those afterward.
pub data Operation { kind: Arithmetic, to: Address, left: Address, right: Address, site: SiteId }
  where to != left, to != right

// It `is_condition` if it's part of an `if` or a `while`, and not a `min` or a `max`.
pub data Test {
  relation: Relation,
  left: Address,
  right: Address,
  site: SiteId,
  is_condition: Bool = false,
}

// Copies a value that's used as a count or an index, and so has to be whole.
pub data Count { to: Address, from: Address, site: SiteId }

// A list is a grid with one column.
pub data Place { table_id: u32, row: Address, column: Address, site: SiteId }

pub type Instruction =
  | compute(Operation)
  | move(to: Address, from: Address)
  | count(Count)
  | load(to: Address, Place)
  | store(Place, from: Address)
  | allocate(Place)  // The place is the new table's last cell.
  | branch(Test, if_true: Size, if_false: Size)
  | jump(target: Size)
  | start_loop(counter: Address, last: Address, step: i8, exit: Size)
  | next_pass(counter: Address, last: Address, step: i8, body: Size)

// Passes each slot that the instruction reads to `visit`.
pub inline fn Instruction.each_read(self, visit: fn(Address)) {
  (first, second): (Address, Address) = match self {
    :compute(operation) => (operation.left, operation.right)
    :branch(choice, _, _) => (choice.left, choice.right)
    :load(_, place) | :allocate(place) => (place.row, place.column)
    :start_loop(counter, last, _, _) | :next_pass(counter, last, _, _) => (counter, last)
    :store(place, from) => {
      visit(from)
      (place.row, place.column)
    }
    :move(_, from) => return visit(from)
    :count(count) => return visit(count.from)
    :jump(_) => return
  }

  visit(first)
  visit(second)
}

pub type Destination = slot(Address) | table_id(u32)

// The hull has to supply an input, with a size for each of these names.
pub data NamedSize { name: Text, slot: Address }
pub type Supply = written(Quantity) | input(Text, List<NamedSize>)

// Numbers that are in memory before the program starts.
pub data Given { destination: Destination, supply: Supply, site: SiteId }

// A result that the formula shows, and where it's copied to. Its rank is how many indexes it takes.
pub data Figure { name: Text, home: Destination, rank: Int = 0 }

pub const max_shown_cells = 10_000

pub data Program {
  code: List<Instruction> = [],
  sites: List<Site> = [],
  givens: List<Given> = [],
  figures: List<Figure> = [],
  slot_count: Address = 0,
  table_count: u32 = 0,
  unit: Unit = :radians,  // of its angles
}

// Returns these sites in the order that they're written.
pub fn Program.sites_among(self, ids: Set<SiteId>) -> List<Site> {
  ids.keys().sorted().map(id => @sites[id])
}

pub fn Program.is_too_large_to_show(self, table_id: u32, cells: Int) -> Bool {
  cells > max_shown_cells and @figures.any(figure => figure.home == :table_id(table_id))
}

// Returns the slot that the instruction sets, if it sets one.
pub fn Instruction.target(self) -> Address? {
  match self {
    :compute(operation) => operation.to
    :count(count) => count.to
    :move(to, _) | :load(to, _) | :next_pass(to, _, _, _) => to
    :store(_, _) | :allocate(_) | :branch(_, _, _) | :jump(_) | :start_loop(_, _, _, _) => none
  }
}

// Returns true if a run that's at `from` may read the slot's value before it sets it again.
pub fn Program.needs(self, slot: Address, from: Size) -> Bool {
  claim every way: List<Size> {
    if @leads_to_read(slot, from, way) { result }
  }

  var pending: List<Size> = [from], is_seen = List.filled(@code.size + 1, false)
  while pending.pop() is some(at) {
    invariant is_seen.size == @code.size + 1 and (is_seen.get(from) == true or pending.has(from))
    invariant every done in 0..is_seen.size {
      if is_seen[done] { not @reads_at(done, slot) }
    }

    invariant every done in 0..@code.size {
      if is_seen[done] and @code[done].target() != slot {
        (first, second) = @code[done].onward(done)
        (is_seen.get(first) == true or pending.has(first))
          and (is_seen.get(second) == true or pending.has(second))
      }
    }

    decreases (is_seen.count(seen => not seen), pending.size)

    if replace(edit is_seen[at], true) { continue }
    if at == @code.size {
      if @figures.any(figure => figure.home == :slot(slot)) { return true }
      continue
    }

    var is_read = false
    @code[at].each_read(read => { is_read = is_read or read == slot })
    if is_read { return true }
    if @code[at].target() == slot { continue }
    (first, second) = @code[at].onward(at)
    pending.push(first)
    if second != first { pending.push(second) }
  }

  prove every way: List<Size> { not @leads_to_read(slot, from, way) } by {
    if @leads_to_read(slot, from, way) {
      prove every step in 0..way.size { is_seen.get(way[step]) == true }
    }
  }

  false
}

// Returns the places that a run may go on to, which may be the same one.
pub inline fn Instruction.onward(self, at: Size) -> (Int, Int) {
  match self {
    :branch(_, first, second) => (first, second)
    :start_loop(_, _, _, target) | :next_pass(_, _, _, target) => (target, at + 1)
    :jump(target) => (target, target)
    else => (at + 1, at + 1)
  }
}

// The way is a list of places that a run could pass in turn. It reads the slot at the last of them,
// and doesn't set it before that.
pub spec fn Program.leads_to_read(self, slot: Address, from: Size, way: [Size]) -> Bool {
  way.size > 0
    and way[0] == from
    and @reads_at(way[way.size - 1], slot)
    and every step in 1..way.size {
      @code.get(way[step - 1]) is some(instruction)
        and instruction.target() != slot
        and (way[step] == instruction.onward(way[step - 1]).0
          or way[step] == instruction.onward(way[step - 1]).1)
    }
}

// The figures are read at the end.
spec fn Program.reads_at(self, at: Int, slot: Address) -> Bool {
  instruction = @code.get(at)
    else return at == @code.size and any figure in @figures { figure.home == :slot(slot) }
  match instruction {
    :compute(operation) => slot == operation.left or slot == operation.right
    :move(_, from) => slot == from
    :count(count) => slot == count.from
    :load(_, place) | :allocate(place) => slot == place.row or slot == place.column
    :store(place, from) => slot == from or slot == place.row or slot == place.column
    :branch(choice, _, _) => slot == choice.left or slot == choice.right
    :start_loop(counter, last, _, _) | :next_pass(counter, last, _, _) =>
      slot == counter or slot == last
    :jump(_) => false
  }
}
