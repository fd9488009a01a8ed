// A compiled formula. Each variable, number and intermediate result has a slot of its own in
// memory, and the tables follow the slots.
import ./expr { Expr }
import ./syntax { Comparison, Quantity, Relation }

pub type Address = u32

// A place in the formula that can be named in a report.
pub type SiteId = u32
pub data Site { line: Int, subject: Subject }
pub type Subject = value(Expr) | given(Text) | comparison(Comparison)

pub fn Site.source(self) -> Text {
  match @subject {
    :value(expression) => expression.source()
    :given(name) => name
    :comparison(comparison) => comparison.source()
  }
}

pub type Arithmetic = add | subtract | multiply | divide | negate | sqrt | abs

// An operation that has one operand has it as both `left` and `right`. It never overwrites an
// operand, so the shadow can still read those afterward.
pub data Operation { kind: Arithmetic, to: Address, left: Address, right: Address, site: SiteId }
  where to != left, to != right

pub data Test { relation: Relation, left: Address, right: Address, site: SiteId }

// Copies a value that's used as a count or an index, and so has to be whole.
pub data Count { to: Address, from: Address, site: SiteId }

// A list is a grid with one column.
pub data Place { table_id: u32, row: Address, column: Address, site: SiteId }

pub type Instruction =
  | compute(Operation)
  | move(to: Address, from: Address)
  | count(Count)
  | load(to: Address, Place)
  | store(Place, from: Address)
  | allocate(Place)  // The place is the new table's last cell.
  | branch(Test, if_true: Size, if_false: Size)
  | jump(target: Size)
  | start_loop(counter: Address, last: Address, step: i8, exit: Size)
  | next_pass(counter: Address, last: Address, step: i8, body: Size)

// Passes each slot that the instruction reads to `visit`.
pub inline fn Instruction.each_read(self, visit: fn(Address)) {
  (first, second): (Address, Address) = match self {
    :compute(operation) => (operation.left, operation.right)
    :branch(choice, _, _) => (choice.left, choice.right)
    :load(_, place) | :allocate(place) => (place.row, place.column)
    :start_loop(counter, last, _, _) | :next_pass(counter, last, _, _) => (counter, last)
    :store(place, from) => {
      visit(from)
      (place.row, place.column)
    }
    :move(_, from) => return visit(from)
    :count(count) => return visit(count.from)
    :jump(_) => return
  }

  visit(first)
  visit(second)
}

pub type Destination = slot(Address) | table_id(u32)

// The hull has to supply an input, with a size for each of these names.
pub data NamedSize { name: Text, slot: Address }
pub type Supply = written(Quantity) | input(Text, List<NamedSize>)

// Numbers that are in memory before the program starts.
pub data Given { destination: Destination, supply: Supply, site: SiteId }

// A result that the formula shows.
pub data Figure { name: Text, slot: Address }

pub data Program {
  code: List<Instruction> = [],
  sites: List<Site> = [],
  givens: List<Given> = [],
  figures: List<Figure> = [],
  slot_count: Address = 0,
  table_count: u32 = 0,
}

// Returns the slot that the instruction sets, if it sets one.
pub fn Instruction.target(self) -> Address? {
  match self {
    :compute(operation) => operation.to
    :count(count) => count.to
    :move(to, _) | :load(to, _) | :next_pass(to, _, _, _) => to
    :store(_, _) | :allocate(_) | :branch(_, _, _) | :jump(_) | :start_loop(_, _, _, _) => none
  }
}

// Returns true if a run that's at `from` may read the slot's value before it sets it again.
pub fn Program.needs(self, slot: Address, from: Size) -> Bool {
  var starts: List<Size> = [from], seen = Set<Size>()
  while starts.pop() is some(start) {
    if not seen.add(start) { continue }
    if start == @code.size and @figures.any(figure => figure.slot == slot) { return true }
    for at in start..@code.size {
      var is_read = false
      @code[at].each_read(read => { is_read = is_read or read == slot })
      if is_read { return true }
      if @code[at].target() == slot { break }
      match @code[at] {
        :branch(_, first, second) => starts.extend([first, second])
        :start_loop(_, _, _, target) | :next_pass(_, _, _, target) =>
          starts.extend([target, at + 1])
        :jump(target) => starts.push(target)
        else => if at + 1 < @code.size { continue } else { starts.push(at + 1) }
      }

      break
    }
  }

  false
}
