// What a formula shows. A runner gives one list of values, in which a plain figure has one, and a
// table has its cells, row by row. The figures' shapes say which values are whose.
import ./layout { Grid }
import ./program { Figure, Program }

// A plain figure is 1 by 1, and every empty table is 0 by 0.
pub data Shape { rows: u32, columns: u32 }

pub fn Shape.size(self) -> Int { Int(@rows) * @columns }

fn grid_of(figure: Figure, tables: [Grid]) -> Grid {
  match figure.home {
    :slot(slot) => Grid { start: slot, rows: 1, columns: 1 }
    :table_id(id) => tables[id]
  }
}

pub fn shapes(program: Program, tables: [Grid]) -> List<Shape> {
  program.figures.map(figure => {
    grid = grid_of(figure, tables)
    Shape { rows: grid.rows, columns: grid.columns }
  })
}

// Returns where each value is among a runner's cells.
pub fn cells(program: Program, tables: [Grid]) -> List<Size> {
  var found = List<Size>()
  for figure in program.figures {
    grid = grid_of(figure, tables)
    for at in 0..grid.size() { found.push(grid.start + at) }
  }

  found
}

// Returns what each value is called, such as `gm` or `kn[1, 2]`.
pub fn labels(program: Program, all: [Shape]) -> List<Text> {
  var found = List<Text>()
  for at, figure in program.figures {
    for row in 1..=all[at].rows {
      for column in 1..=all[at].columns { found.push(label(figure, row, column)) }
    }
  }

  found
}

pub fn label(figure: Figure, row: Int, column: Int) -> Text {
  match figure.rank {
    0 => figure.name
    1 => "{figure.name}[{row}]"
    else => "{figure.name}[{row}, {column}]"
  }
}

// Returns where each figure's values start and end in the list.
pub fn spans(all: [Shape]) -> List<(Size, Size)> {
  var end: Size = 0
  all.map(shape => {
    end += shape.size()
    (end - shape.size(), end)
  })
}
