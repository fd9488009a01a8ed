part of tracer

// A set of a batch's passes, with a bit for each.
type Passes = u64
const batch_length = 64

type Workspace {
  views: List<List<View>>,
  taken: List<Passes>,         // for each block
  before: List<Id> = [],       // what the carried slots held
  repeats: List<SiteId> = [],  // where the shadow differed again
  steps: Int = 0,
  operations: Int = 0,
  plain_passes: Int = 0,  // how many passes are yet to be run singly, after a batch was given up
}

// The columns are among the tracer's cells, from `start` on. They only hold ids during a batch.
fn Workspace.new(batches: [Batch], start: Size) -> Workspace {
  Workspace {
    views: batches.map(each => each.views(start, batch_length)),
    taken: List.filled(batches.map(each => each.blocks).max() else 0, 0),
  }
}

// Incidents are described in the order that they happened, and a batch has another order. So one
// that meets a new incident, or a new close call, is given up, and its passes are run singly.
type Interrupted {}

// Runs as many passes as it can, and returns false if that's none. Otherwise it leaves the counter
// at the last of them, and the workspace has the steps and operations of the edges that it took.
simd fn Tracer.run_batch(edit self, edit space: Workspace, id: Size, planned: Plan) -> Bool {
  if space.plain_passes > 0 {
    space.plain_passes -= 1
    return false
  }

  found = planned.batches[id]
  room = @ledger.spare_room(@sweep_size > 0) / (found.across.size + found.in_turn.size + 1)
  passes = found.aim(edit space.views[id], @grids, @registers, min(room, batch_length))
  if passes == 0 { return false }

  (first, step) = (@registers[found.counting.counter], Int(found.counting.step))
  if found.counter is some(number) {
    start = space.views[id][number].start
    @cells[start] = @cells[found.counting.counter]
    for pass in 1..passes { @cells[start + pass] = @ledger.count(first + pass * step) }
  }

  space.before.clear()
  for slot in found.carried { space.before.push(@cells[slot]) }
  space.repeats.clear()
  space.taken[1..found.blocks].fill(0)
  space.taken[0] = u64.max_value() >> (64 - passes)
  (space.steps, space.operations) =
    ((passes - 1) * found.again.steps, (passes - 1) * found.again.operations)
  {
    @perform(edit space, id, found.across, u64.max_value(), planned)
    if not found.in_turn.is_empty() {
      for pass in 0..passes {
        @perform(edit space, id, found.in_turn, u64(1) << pass, planned)
      }
    }
  } catch _ {
    for at, slot in found.carried { @cells[slot] = space.before[at] }
    space.plain_passes = passes - 1
    return false
  }

  for site in space.repeats { _ = @is_first_at(site) }
  @registers[found.counting.counter] = first + (passes - 1) * step
  true
}

inline fn each_pass<E>(passes: Passes, visit: fn(Int) fails E) {
  var left = passes
  while left != 0 {
    visit(left.trailing_zeros())
    left &= left - 1
  }
}

inline fn Workspace.send(edit self, passes: Passes, way: Way) {
  @taken[way.block] |= passes
  @steps += passes.count_ones() * way.steps
  @operations += passes.count_ones() * way.operations
}

// Does the tasks, for the passes that are `wanted`.
simd fn Tracer.perform(
  edit self,
  edit space: Workspace,
  id: Size,
  tasks: [Task],
  wanted: Passes,
  planned: Plan,
) {
  for task in tasks {
    taken = space.taken[task.block] & wanted
    if taken == 0 { continue }
    if task.action is :go(way) {
      space.send(taken, way)
      continue
    }

    passes = if task.is_fixed { u64(1) << taken.trailing_zeros() } else { taken }
    (to, left, right) =
      (space.views[id][task.to], space.views[id][task.left], space.views[id][task.right])
    match task.action {
      :compute(kind, site) => match kind {
        :add => @compute_across<0>(kind, site, to, left, right, passes)
        :subtract => @compute_across<1>(kind, site, to, left, right, passes)
        :multiply => @compute_across<2>(kind, site, to, left, right, passes)
        else => @compute_across<3>(kind, site, to, left, right, passes)
      }
      :move => each_pass(passes, pass => { @cells[to.cell(pass)] = @cells[left.cell(pass)] })
      :load(access) => @read_across(access.table_id, to, passes, planned)
      :pick(choice) => {
        held = @holding(edit space.repeats, choice, left, right, passes)
        each_pass(held, pass => { @cells[to.cell(pass)] = @cells[left.cell(pass)] })
        each_pass(passes ^ held, pass => { @cells[to.cell(pass)] = @cells[right.cell(pass)] })
        space.steps -= held.count_ones()
      }
      :branch(choice, if_true, if_false) => {
        held = @holding(edit space.repeats, choice, left, right, passes)
        space.send(held, if_true)
        space.send(passes ^ held, if_false)
      }
      :go(_) => {}
    }
  }
}

inline fn Tracer.read_across(edit self, table_id: u32, cells: View, passes: Passes, planned: Plan) {
  each_pass(passes, pass => {
    at = cells.cell(pass)
    if @cells[at] == unread { _ = @read(table_id, at - @grids[table_id].start, planned) }
  })
}

// The cheap operations each get their own copy of the code.
simd fn Tracer.compute_across<variant>(
  edit self,
  given: Arithmetic,
  site: SiteId,
  to: View,
  left: View,
  right: View,
  passes: Passes,
) {
  kind: Arithmetic = if variant == 0 {
    :add
  } else if variant == 1 {
    :subtract
  } else if variant == 2 {
    :multiply
  } else {
    given
  }

  wanted = ledger.label_of(kind, site)
  each_pass(passes, pass => {
    (a, b) = (@cells[left.cell(pass)], @cells[right.cell(pass)])
    @cells[to.cell(pass)] = @ledger.find(kind, wanted, a, b) else {
      (id, is_in_range) = @ledger.compute(kind, wanted, a, b)
      if not is_in_range and @is_shadow { fail Interrupted {} }
      id
    }
  })
}

spec fn Tracer.differs_on(self, pass: Int, choice: Test, left: View, right: View) -> Bool {
  require 0 <= pass < 64

  @cells.get(left.cell(pass)) is some(a)
    and @cells.get(right.cell(pass)) is some(b)
    and @differs(choice, a, b)
}

spec fn Tracer.is_close_on(self, pass: Int, choice: Test, left: View, right: View) -> Bool {
  require 0 <= pass < 64

  @cells.get(left.cell(pass)) is some(a)
    and @cells.get(right.cell(pass)) is some(b)
    and @is_close_call(choice, a, b)
}

// Returns the passes on which the relation holds.
simd fn Tracer.holding(
  self,
  edit repeats: List<SiteId>,
  choice: Test,
  left: View,
  right: View,
  passes: Passes,
) -> Passes {
  // It gives up on a new incident, and lists the site if a pass repeats an old one.
  claim if succeeds {
    every pass in 0..64 {
      if has_bit(passes, pass) and @differs_on(pass, choice, left, right) {
        @incidents.has(choice.site) and repeats.has(choice.site)
      }
    }
  }

  // It also gives up on a new close call.
  claim if succeeds {
    every pass in 0..64 {
      if has_bit(passes, pass) and @is_close_on(pass, choice, left, right) {
        @close_calls.has(choice.site)
      }
    }
  }

  var less: Passes = 0, greater: Passes = 0
  each_pass(passes, pass => {
    invariant every done in 0..64 {
      if has_bit(less | greater, done) {
        not @differs_on(done, choice, left, right) and not @is_close_on(done, choice, left, right)
      }
    }

    (is_less, is_greater) = @plain_order(@cells[left.cell(pass)], @cells[right.cell(pass)])
    proof {
      set_bit_if(less, pass, is_less)
      set_bit_if(greater, pass, is_greater)
    }

    prove if is_less or is_greater {
      not @differs_on(pass, choice, left, right) and not @is_close_on(pass, choice, left, right)
    }

    less |= u64(is_less) << pass
    greater |= u64(is_greater) << pass
  })

  var held = (if machine.holds(choice.relation, -1) { less } else { 0 })
    | (if machine.holds(choice.relation, 1) { greater } else { 0 })
  var unsettled = passes & ~(less | greater)
  while unsettled != 0 {
    invariant every done in 0..64 {
      if has_bit(passes, done)
          and not has_bit(unsettled, done)
          and @differs_on(done, choice, left, right) {
        @incidents.has(choice.site) and repeats.has(choice.site)
      }
    }

    invariant every done in 0..64 {
      if has_bit(passes, done)
          and not has_bit(unsettled, done)
          and @is_close_on(done, choice, left, right) {
        @close_calls.has(choice.site)
      }
    }

    pass = unsettled.trailing_zeros()
    prove every other in 0..64 {
      has_bit(unsettled & (unsettled - 1), other) == (has_bit(unsettled, other) and other != pass)
    } by bits

    (a, b) = (@cells[left.cell(pass)], @cells[right.cell(pass)])
    if @is_close_call(choice, a, b) and not @close_calls.has(choice.site) { fail Interrupted {} }
    (outcome, own) = @outcomes(choice, a, b)
    prove @differs_on(pass, choice, left, right) == (own != outcome)
    if own != outcome {
      if not @incidents.has(choice.site) { fail Interrupted {} }
      repeats.push(choice.site)
    }

    held |= u64(outcome) << pass
    unsettled &= unsettled - 1
  }

  held
}
