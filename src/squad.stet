// Up to eight hulls of the same shape, with their numbers side by side, one hull in each lane.
import ./hull { Hull }
import ./numbers { Numbers }

pub const width = 8
pub type Row = [F64; width]

// Sisters differ only in scale, so their tables are read from the model's, as Numbers does.
pub data Scaled { unscaled: Frozen<List<F64>>, scale: Row, zero: Row }
pub type Cells = rows(List<Row>) | scaled(Scaled)

pub type Squad { pub readonly hulls: List<Hull>, pub readonly inputs: Map<Text, Cells> }

// Any spare lanes repeat the last hull.
pub fn of(hulls: [Hull]) -> Squad {
  require 1 <= hulls.size <= width

  var inputs = Map<Text, Cells>()
  for name, quantity in hulls[0].quantities {
    lanes = List.filled_by(width, lane => hulls[min(lane, hulls.size - 1)].quantities[name])
    if lanes.any(other => other.shape != quantity.shape) { panic("a squad's hulls have one shape") }
    inputs[name] = side_by_side(lanes.map(other => other.numbers))
  }

  Squad { hulls: copy hulls, inputs }
}

pub fn side_by_side(lanes: [Numbers]) -> Cells {
  unscaled = lanes[0].unscaled
  if lanes[1..].any(other => not other.has_model_of(lanes[0])) {
    return :rows(List.filled_by(unscaled.size, at => row_of(lane => lanes[lane].ordinary(at))))
  }

  :scaled(Scaled {
    unscaled,
    scale: row_of(lane => lanes[lane].scale),
    zero: row_of(lane => lanes[lane].zero),
  })
}

pub inline fn row_of(value: fn(Size) -> F64) -> Row {
  var row = [0.0; width]
  for lane in 0..width { row[lane] = value(lane) }
  row
}

pub inline fn Scaled.times(self, values: Row) -> Row {
  row_of(lane => values[lane] * @scale[lane] + @zero[lane])
}

pub inline fn Scaled.row(self, at: Size) -> Row { @times([@unscaled[at]; width]) }

pub fn Cells.add_rows_to(self, edit rows: List<Row>) {
  match self {
    :rows(all) => rows.extend(all)
    :scaled(scaled) => for at in 0..scaled.unscaled.size { rows.push(scaled.row(at)) }
  }
}
