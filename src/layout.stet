// Where a program's numbers and a hull's go in memory, before the program starts.
import ./hull { Hull }
import ./mistake { Mistake }
import ./numbers { Numbers }
import ./numeral
import ./program { NamedSize, Program, SiteId }
import ./syntax { Quantity }

pub data Extent { start: Size = 0, rows: Size = 0, columns: Size = 0 }
pub data Block { start: Size, numbers: Numbers, site: SiteId, table_id: u32? = none }
pub data Layout { size: Size, tables: List<Extent>, blocks: List<Block> = [] }

pub fn of(program: Program, hull: Hull) -> Layout {
  var layout = Layout {
    size: program.slot_count,
    tables: List.filled(program.table_count, Extent {}),
  }

  var known_sizes = Map<Text, Int>()
  for given in program.givens {
    line = program.sites[given.site].line
    quantity = match given.supply {
      :written(written) => written
      :input(name, sizes) => {
        found = hull.quantities.get(name)
          else fail Mistake { line, message: "the hull has no `{name}`" }
        if misfit(found.shape, sizes, edit known_sizes) is some(problem) {
          fail Mistake { line, message: "the hull's `{name}` {problem}" }
        }

        for at, size in sizes {
          count = numbers.single(numeral.whole(found.shape[at]))
          layout.blocks.push(Block { start: size.slot, numbers: count, site: given.site })
        }

        found
      }
    }

    (start, table_id): (Size, u32?) = match given.destination {
      :slot(slot) => (slot, none)
      :table_id(id) => (layout.add_table(id, quantity), id)
    }

    layout.blocks.push(Block { start, numbers: quantity.numbers, site: given.site, table_id })
  }

  layout
}

// Two tables that use the same name for a size have to agree on it.
fn misfit(shape: [Int], sizes: [NamedSize], edit known: Map<Text, Int>) -> Text? {
  if shape.size != sizes.size {
    return "takes {shape.size.with_noun("index", "indexes")}, not {sizes.size}"
  }

  for at, size in sizes {
    earlier = known.get_or_insert(size.name, shape[at])
    if earlier != shape[at] {
      return "has {shape[at]} for `{size.name}`, which is already {earlier}"
    }
  }

  none
}

fn Layout.add_table(edit self, id: u32, quantity: Quantity) -> Size {
  start = @size
  @tables[id] = Extent { start, rows: quantity.shape[0], columns: quantity.shape.get(1) else 1 }
  @size += quantity.numbers.size()
  start
}

// Where a table is among a runner's cells.
pub data Grid { start: Size = 0, rows: u32 = 0, columns: u32 = 0 }

// One side of an empty table may be enormous, so it's taken to have no rows and no columns.
pub fn Extent.grid(self) -> Grid {
  if @rows == 0 or @columns == 0 { return Grid {} }
  Grid { start: @start, rows: u32(@rows), columns: u32(@columns) }
}

pub inline fn Grid.has(self, row: Int, column: Int) -> Bool {
  1 <= row <= @rows and 1 <= column <= @columns
}

// Returns none if either index is out of range.
pub inline fn Grid.offset(self, row: Int, column: Int) -> Int? {
  if not @has(row, column) { return none }
  (row - 1) * @columns + (column - 1)
}

pub inline fn Grid.size(self) -> Int { Int(@rows) * @columns }
