part of lanes

// Few enough passes that a batch's columns stay in the nearest cache.
const batch_length = 24

// For each set of lanes, a byte for each lane that's 1 if it's in the set.
const lane_bytes: List<u64> = List.filled_by(
  256,
  mask => List.filled_by(width, lane => u64((mask >> lane) & 1) << (8 * lane)).sum(),
)

// `masks` has the lanes that take each block on each pass, and `taken` has a bit for each pass on
// which any do.
type Workspace {
  views: List<List<View>>,
  spare_start: Size,
  masks: List<[u8; batch_length]>,
  taken: List<u32>,
}

// Puts the columns after the cells so far. There's one for each load too, in case it's of a shared
// table.
fn Workspace.new(batches: [Batch], edit cells: List<Row>) -> Workspace {
  start = cells.size
  spare_start = start + batch_length * (batches.map(each => each.columns).max() else 0)
  cells.grow_to(
    spare_start + batch_length * (batches.map(each => each.loads.size).max() else 0),
    [0.0; width],
  )
  blocks = batches.map(each => each.blocks).max() else 0
  Workspace {
    views: batches.map(each => each.views(start, batch_length)),
    spare_start,
    masks: List.filled(blocks, [u8(0); batch_length]),
    taken: List.filled(blocks, 0),
  }
}

// Runs as many passes as it can, and returns how many. It leaves the counter at the last of them.
simd fn Workspace.run(
  edit self,
  id: Size,
  found: Batch,
  grids: [Grid],
  shared: [Scaled?],
  edit cells: [Row],
  edit registers: [Register],
  edit steps: [Int; width],
  active: Mask,
) -> Int {
  edit views = @views[id][..]
  passes = found.aim(edit views, grids, registers, batch_length)
  if passes == 0 { return 0 }

  for at, (number, access) in found.loads {
    some(scaled) = shared[access.table_id] else continue
    from = View { ..views[number], start: views[number].start - grids[access.table_id].start }
    views[number] = View { start: @spare_start + at * batch_length, stride: Int(from.stride != 0) }
    for pass, edit row in cells[views[number].start..][
      ..if from.stride == 0 { 1 } else { passes }
    ] {
      row = scaled.row(from.cell(pass))
    }
  }

  (first, step) = (registers[found.counting.counter], Int(found.counting.step))
  if found.counter is some(number) {
    cells[views[number].start] = cells[found.counting.counter]
    for pass in 1..passes {
      cells[views[number].start + pass] = [F64(first + pass * step); width]
    }
  }

  for block in 1..found.blocks { (@masks[block], @taken[block]) = ([0; batch_length], 0) }
  (@masks[0], @taken[0]) = ([u8(active); batch_length], (u32(1) << passes) - 1)
  perform(found.across, views, u32.max_value(), edit @masks, edit @taken, edit cells, edit steps)
  if not found.in_turn.is_empty() {
    for pass in 0..passes {
      perform(
        found.in_turn,
        views,
        u32(1) << pass,
        edit @masks,
        edit @taken,
        edit cells,
        edit steps,
      )
    }
  }

  registers[found.counting.counter] = first + (passes - 1) * step
  passes
}

inline fn charge(edit steps: [Int; width], counts: u64, each: i32) {
  for lane in 0..width { steps[lane] += Int((counts >> (8 * lane)) & 255) * each }
}

// Does the tasks, for the passes whose bits are set in `wanted`.
simd fn perform(
  tasks: [Task],
  views: [View],
  wanted: u32,
  edit masks: [[u8; batch_length]],
  edit taken: [u32],
  edit cells: [Row],
  edit steps: [Int; width],
) {
  for task in tasks {
    passes = taken[task.block] & wanted
    if passes == 0 or task.action is :load(_) { continue }
    from = passes.trailing_zeros()
    until = if task.is_fixed { from + 1 } else { passes.bit_width() }
    if task.action is :go(way) {
      var counts: u64 = 0
      for pass in from..until {
        masks[way.block][pass] |= masks[task.block][pass]
        counts += lane_bytes[masks[task.block][pass]]
      }

      taken[way.block] |= passes
      charge(edit steps, counts, way.steps)
      continue
    }

    is_alone = masks[0][0] == 1 and not task.is_merged
    sides = Sides { left: views[task.left], right: views[task.right], from, until }
    match task.action {
      :compute(:add, _) if sides.is_total(task) => sides.add_up(masks[task.block], edit cells)
      :compute(:add, _) => sides.apply(task, views, masks, edit cells, (a, b) => a + b)
      :compute(:subtract, _) => sides.apply(task, views, masks, edit cells, (a, b) => a - b)
      :compute(:multiply, _) => sides.apply(task, views, masks, edit cells, (a, b) => a * b)
      :compute(:divide, _) if is_alone =>
        sides.apply_alone(views[task.to], edit cells, (a, b) => a / b)
      :compute(:divide, _) => sides.apply(task, views, masks, edit cells, (a, b) => a / b)
      :compute(:sqrt, _) if is_alone =>
        sides.apply_alone(views[task.to], edit cells, (a, _) => a.sqrt())
      :compute(:sqrt, _) => sides.apply(task, views, masks, edit cells, (a, _) => a.sqrt())
      :compute(:abs, _) => sides.apply(task, views, masks, edit cells, (a, _) => a.abs())
      :compute(:negate, _) => sides.apply(task, views, masks, edit cells, (a, _) => -a)
      :compute(:call(function, unit), _) => for pass in from..until {
        // A fixed value also serves the lanes that only take the block on a later pass.
        active = masks[if task.is_fixed { 0 } else { task.block }][pass]
        call(edit cells, function, unit, views[task.to].cell(pass), sides.left.cell(pass), active)
      }
      :move => sides.apply(task, views, masks, edit cells, (a, _) => a)
      :pick(choice) => {
        var counts: u64 = 0
        for pass in from..until {
          (left, right) = (cells[sides.left.cell(pass)], cells[sides.right.cell(pass)])
          (held, mask) = (holding(choice.relation, left, right), masks[task.block][pass])
          value = row_of(lane => if has(held, lane) { left[lane] } else { right[lane] })
          put(edit cells, views[task.to].cell(pass), if task.is_merged { mask } else { 255 }, value)
          counts += lane_bytes[held & mask]
        }

        charge(edit steps, counts, -1)
      }
      :branch(choice, if_true, if_false) => {
        var true_counts: u64 = 0, false_counts: u64 = 0, true_passes: u32 = 0, false_passes: u32 = 0
        for pass in from..until {
          mask = masks[task.block][pass]
          held = u8(
            holding(choice.relation, cells[sides.left.cell(pass)], cells[sides.right.cell(pass)])
              & mask
          )
          masks[if_true.block][pass] |= held
          masks[if_false.block][pass] |= mask ^ held
          true_passes |= u32(held != 0) << pass
          false_passes |= u32(held != mask) << pass
          true_counts += lane_bytes[held]
          false_counts += lane_bytes[mask ^ held]
        }

        taken[if_true.block] |= true_passes
        taken[if_false.block] |= false_passes
        charge(edit steps, true_counts, if_true.steps)
        charge(edit steps, false_counts, if_false.steps)
      }
      :load(_) | :go(_) => {}
    }
  }
}

data Sides { left: View, right: View, from: Int, until: Int }

inline fn Sides.is_total(self, task: Task) -> Bool {
  task.to == task.left and task.to != task.right and @left.stride == 0
}

// Keeps a running total in a register, so that each pass needn't wait for the last one's store.
inline fn Sides.add_up(self, masks: [u8], edit cells: [Row]) {
  var total = cells[@left.start], right = @right.cell(@from)
  for mask in masks[@from..@until] {
    term = cells[right]
    total = row_of(lane => if has(mask, lane) { total[lane] + term[lane] } else { total[lane] })
    right += @right.stride
  }

  cells[@left.start] = total
}

// A vector's quotient or root takes as long as several single ones. This does just the first lane.
inline fn Sides.apply_alone(self, to: View, edit cells: [Row], f: fn(F64, F64) -> F64) {
  for pass in @from..@until {
    cells[to.cell(pass)][0] = f(cells[@left.cell(pass)][0], cells[@right.cell(pass)][0])
  }
}

inline fn Sides.apply(
  self,
  task: Task,
  views: [View],
  masks: [[u8; batch_length]],
  edit cells: [Row],
  f: fn(F64, F64) -> F64,
) {
  to = views[task.to]
  var left = @left.cell(@from), right = @right.cell(@from), target = to.cell(@from)
  if task.is_merged {
    for mask in masks[task.block][@from..@until] {
      (a, b) = (cells[left], cells[right])
      put(edit cells, target, mask, row_of(lane => f(a[lane], b[lane])))
      (left, right, target) = (left + @left.stride, right + @right.stride, target + to.stride)
    }
  } else {
    for cell in target..target + @until - @from {
      (a, b) = (cells[left], cells[right])
      cells[cell] = row_of(lane => f(a[lane], b[lane]))
      (left, right) = (left + @left.stride, right + @right.stride)
    }
  }
}
