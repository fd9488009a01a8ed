// How large the tracer's ledger is, and what's done when it fills.
part of tracer

// Larger sweeps aren't kept. This many entries take 60 MB.
const max_sweep = 1 << 19

// Picks the largest sweeps that the ledger can keep, so that each can reuse the work of the last.
// Returns how many values they may make in all.
fn Tracer.choose_sweeps(edit self, planned: Plan) -> Size {
  claim result <= @most_swept and @most_swept >= old @most_swept

  var sizes = List.filled(@is_sweep.size, 0), largest = 0
  for sweep in planned.sweeps {
    grid = @grids[sweep.table_id]
    cells = (if sweep.by_row { Int(grid.rows) } else { 1 })
      * (if sweep.by_column { Int(grid.columns) } else { 1 })
    size = cells * sweep.length
    if size > max_sweep { continue }
    if edit @sources[sweep.table_id] is some(source) and cells == grid.size() {
      source.is_swept = true
    }

    if sweep.counter is some(counter) { sizes[counter] = max(sizes[counter], size) }
    largest = max(largest, size)
  }

  @sweep_size = largest
  @is_sweep = sizes.map(size => 4 * size > largest)
  total = min(sizes.sum(), max_sweep)
  @most_swept = max(@most_swept, max(largest, total))
  total
}

// The slots that may be cleared, and by where each sweep starts, those of them that it still needs.
data Clearing { slots: List<Address>, needed: Map<Size, List<Address>> }

// A load is left, since the plan may share it.
fn Clearing.new(program: Program, planned: Plan) -> Clearing {
  slots = Set.of(program.code.filter_map(instruction => if instruction is :load(_, _) {
    none
  } else {
    instruction.target()
  })).keys()

  Clearing {
    needed: liveness.needed_at(program, slots, planned.sweeps.map(sweep => sweep.start)),
    slots,
  }
}

// A slot may still hold a result of the last sweep that nothing will read, and whose blame would
// take as long to work out as that sweep took.
fn Tracer.clear_spent_slots(edit self, program: Program, planned: Plan) {
  counter = @sweep else return
  sweep = planned.sweeps.first_where(sweep => sweep.counter == counter) else panic("it was chosen")
  if @clearing is none { @clearing = Clearing.new(program, planned) }
  some(clearing) = @clearing else panic("it was just made")
  kept = clearing.needed[sweep.start].map(slot => (slot, @cells[slot]))
  for slot in clearing.slots { @cells[slot] = ledger.zero }
  for (slot, id) in kept { @cells[slot] = id }
}

// The slots, and the tables that may be changed.
fn Tracer.ranges(self, planned: Plan) -> List<(Size, Size)> {
  claim ledger.span(result) <= @cells.size

  var ranges: List<(Size, Size)> = [(0, @registers.size)]
  for id, grid in @grids {
    if planned.is_stored[id] { ranges.push((grid.start, grid.start + grid.size())) }
  }

  if ledger.cells_in(ranges) > @cells.size { panic("tables don't overlap") }
  ranges
}

fn Tracer.take_back_loans(edit self, is_passing: Bool) {
  // The list starts afresh at each settling, so it doesn't grow as a loop runs.
  claim @lent[Int(is_passing)].is_empty()

  for at in @lent[Int(is_passing)] { @cells[at] = unread }
  @lent[Int(is_passing)].clear()
}

// Settling takes time for each cell and each value that's kept, which the room has to pay for.
fn Tracer.least_passing_room(self, ranges: ledger.Ranges, kept: Size) -> Size {
  @least_room + ledger.cells_in(ranges) / 8 + kept
}

fn Tracer.settle(edit self, planned: Plan) {
  claim @ledger.passing_size() <= @cells.size

  ranges = @ranges(planned)
  @take_back_loans(true)
  earlier = @ledger.traced
  @ledger.settle(edit @cells, ranges, @is_shadow)
  least = @least_passing_room(ranges, @ledger.passing_size())
  @ledger.make_room(least + @sweep_size)

  // If blame is dear at one settling after another, it pays to settle less often.
  delay = min(4 * min(earlier, @ledger.traced), @sweep_size)
  @settling_size = @ledger.passing_size() + least / 2 + delay
  @is_settling_due = false
}

// Makes room for a value in each of this many cells. It settles first, or doing so on each pass of
// a loop would make the ledger grow and grow.
fn Tracer.make_room(edit self, values: Size, planned: Plan) {
  require values <= @cells.size

  if @ledger.spare_room(false) >= values { return }
  @settle(planned)
  @ledger.make_room(values)
}

// A ledger's room depends on the formula and its tables, and never on how many passes a loop makes.
fn Tracer.prepare_to_renew(edit self, planned: Plan) -> (List<(Size, Size)>, Room) {
  ranges = @ranges(planned)
  @take_back_loans(true)
  @take_back_loans(false)
  least = @least_passing_room(ranges, 0)
  (@settling_size, @is_settling_due) = (least / 2, false)
  (in_use, swept) = (ledger.cells_in(ranges), @choose_sweeps(planned))
  room = Room {
    lasting: @least_room / 4 + in_use + 2 * swept,
    passing: least + least / 4 + 2 * @sweep_size,
    margin: @margin,
    // A renewal forgets the sweeps' work, so it's put off for longer if there's more of that.
    blames: @least_room + 2 * in_use + swept / 32,
  }

  (ranges, room)
}

// A new table may bring larger sweeps. If it doesn't, what the ledger has is still of use.
fn Tracer.has_outgrown_ledger(edit self, planned: Plan) -> Bool {
  @choose_sweeps(planned) > @ledger.lasting_room() * 2 / 3
}

fn Tracer.renew(edit self, planned: Plan) {
  (ranges, room) = @prepare_to_renew(planned)
  kept = ledger.in_use(@cells, ranges, 0)
  blames = if @is_shadow { @ledger.blames(kept) } else { [] }
  @ledger = @ledger.renewed(edit @cells, ranges, kept, blames, room)
}
