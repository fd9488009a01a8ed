part of tracer

// A cell's value in a note. It has no blame, so only a run that's alone can use notes.
pub type Noted = small(Id) | other(Frozen<Wide>)
pub type Notes = Notebook<Noted, Int>

fn Tracer.noted(self, cells: [Size]) -> List<Noted> {
  cells.map(cell => {
    id = @cells[cell]
    if id < 0 and id != unread { return Noted.small(id) }
    Noted.other(Frozen.of(@value_in(cell)))
  })
}

fn Tracer.value_in(self, cell: Size) -> Wide {
  if @cells[cell] != unread { return @ledger.value(@cells[cell]) }
  table_id = @grids.find_where(grid => grid.start <= cell < grid.start + grid.size())
    else panic("it's in a table")
  some(source) = @sources[table_id] else panic("only a given table has unread cells")
  source.numbers.wide(cell - @grids[table_id].start)
}

// Like `run`, but it goes on past each mark, and takes notes there.
pub fn Tracer.run_noting(edit self, program: Program, planned: Plan, max_steps: Int) -> Notes {
  var writer = notebook.writer<Noted, Int>(planned.marked.size), earlier = List<Int>()
  loop {
    @run(program, planned, max_steps)
    step = planned.code[@position.next]
    :open(mark, _) | :close(mark) = step else return writer.finished(planned.marked)
    @position.next += 1
    found = planned.marked[mark]
    if not writer.wants(mark, found, @grids) { continue }
    if step is :open(_, _) {
      writer.begin(@noted(found.inputs(@grids)))
      earlier.push(@position.steps)
    } else {
      steps = @position.steps - (earlier.pop() else panic("it was opened"))
      writer.end(mark, found, @grids, @noted(found.outputs(@grids)), steps, steps)
    }
  }
}

// Like `run`, but it skips each marked loop that there's a note of.
pub fn Tracer.run_recalling(
  edit self,
  program: Program,
  planned: Plan,
  max_steps: Int,
  notes: Notes,
) {
  loop {
    @run(program, planned, max_steps)
    match planned.code[@position.next] {
      :open(mark, past) => if @recall(program, planned, planned.marked[mark], notes) {
        @position.next = past
      } else {
        @position.next += 1
      }
      :close(_) => @position.next += 1
      else => return
    }
  }
}

fn Tracer.recall(
  edit self,
  program: Program,
  planned: Plan,
  found: Footprint,
  notes: Notes,
) -> Bool {
  note = notes.find(
    program,
    found,
    @grids,
    _ => true,
    (cell, noted) => match noted {
      :small(id) => @cells[cell] == id
      :other(value) => @value_in(cell) == value.value
    },
  ) else return false

  @make_room(note.after.size, planned)
  for at, cell in found.outputs(@grids) {
    @cells[cell] = match note.after[at] {
      :small(id) => id
      :other(value) => @ledger.exact(value)
    }
  }

  @position.steps += note.cost
  true
}
