// Repeats each operation of an ordinary run in wide floats, and finds the blame for their
// difference. The shadow stays on the ordinary run's path. If it would have left that, wide floats
// also go on alone from there, on another core.
//
// The ordinary run is the plain machine's, beside it on a core of its own. It alone decides
// the figures, any mistake and when a trace ends.
import parallel
import ./evidence { Ending, Evidence, OwnPath, Trace }
import ./layout { Layout }
import ./machine { Effort, Machine }
import ./notebook
import ./plan { Plan }
import ./program { Program }
import ./tracer { Notes, Tracer }
import ./wide { Wide }

// The runs wait for each other after each stretch of steps. Later ones are longer than this, since
// the shadow goes at an uneven pace.
const usual_stretch = 1 << 18

// Also returns the shadow's own path, if that isn't the ordinary one.
//
// It ends once the ordinary run has, since each of the escort's jobs is proved to end. Stet can't
// claim that of a function which uses two cores and may panic, so the claims are on those jobs.
pub fn follow(
  program: Program,
  layout: Layout,
  least_room: Size = tracer.usual_room,
  stretch: Size = usual_stretch,
) -> (Trace, OwnPath?) {
  require stretch > 0

  claim if succeeds and machine.run<F64>(program, layout) returns plain {
    result.0.has_figures(plain.figures(program)) and result.0.shapes == plain.shapes(program)
  }

  // It fails just when a plain run does, and with the same mistake.
  claim if machine.run<F64>(program, layout) returns _ { succeeds }
  claim if machine.run<F64>(program, layout) fails problem { fails own and own == problem }

  var ordinary = machine.start<F64>(layout), escort = Escort.new(program, layout, least_room)
  while not ordinary.is_finished(program) {
    invariant machine.is_on_course<F64>(program, layout, ordinary)
    decreases Int.max_value() - ordinary.steps

    steps = stretch + ordinary.steps / 2
    goal = Effort { ..ordinary.effort(), steps: ordinary.steps + steps }
    _ = parallel.both_complete(
      () => escort.catch_up(program, goal),
      () => ordinary.advance(program, layout, steps),
    )
  }

  escort.catch_up(program, ordinary.effort())
  found = escort.findings(program, ordinary)
  (found, escort.own_path(program, layout, ordinary.effort()))
}

// The runs in wide floats that go along with an ordinary one.
type Escort {
  planned: Plan,
  shadow: Tracer,
  alone: Tracer? = none,
  has_shadow_failed: Bool = false,
  has_alone_failed: Bool = false,
}

fn Escort.new(program: Program, layout: Layout, least_room: Size) -> Escort {
  claim terminates

  planned = plan.of(program)
  Escort { shadow: tracer.start(planned, layout, true, least_room), planned }
}

// Takes each run past the goal's steps. A mistake is only noted, and left for the ordinary run to
// report.
fn Escort.catch_up(edit self, program: Program, goal: Effort) {
  if @has_shadow_failed { return }
  if edit @alone is some(other) and not @has_alone_failed {
    other.max_table = goal.table_allowance()
    (@has_shadow_failed, @has_alone_failed) = parallel.both_complete(
      () => fails_by(edit @shadow, program, @planned, goal.steps),
      () => fails_by(edit other, program, @planned, goal.steps),
    )
  } else {
    @has_shadow_failed = fails_by(edit @shadow, program, @planned, goal.steps)
    if @shadow.take_parting() is some(other) { @alone = other }
  }
}

fn fails_by(edit run: Tracer, program: Program, planned: Plan, max_steps: Int) -> Bool {
  claim terminates

  run.run(program, planned, max_steps) catch _ { return true }
  false
}

fn Escort.findings(edit self, program: Program, ordinary: Machine<F64>) -> Trace {
  claim result.has_figures(ordinary.figures(program)) and result.shapes == ordinary.shapes(program)
  claim terminates

  values = ordinary.figures(program)
  shadowed = @figures_if_agreed(program, values, ordinary.steps)
    else panic("the shadow has strayed from the ordinary run")
  Trace {
    figures: List.filled_by(values.size, at => Evidence { ..shadowed[at], ordinary: values[at] }),
    shapes: ordinary.shapes(program),
    incidents: @shadow.incidents,
    close_calls: @shadow.close_calls,
    operations: @shadow.operations(@planned),
    effort: ordinary.effort(),
  }
}

// The shadow keeps doubles of its own, which its blame is worked out from. Unless those end just as
// the ordinary run did, it has been explaining some other run.
fn Escort.figures_if_agreed(
  edit self,
  program: Program,
  values: [F64],
  steps: Int,
) -> List<Evidence>? {
  if @has_shadow_failed or not @shadow.is_finished(@planned) or @shadow.steps(@planned) != steps {
    return none
  }

  shadowed = @shadow.figures(program)
  if every at, value in values { is_same_double(shadowed[at].ordinary, value) } {
    shadowed
  } else {
    none
  }
}

fn is_same_double(a: F64, b: F64) -> Bool { a.bits() == b.bits() or (a.is_nan() and b.is_nan()) }

fn Escort.own_path(edit self, program: Program, layout: Layout, ordinary: Effort) -> OwnPath? {
  claim terminates

  edit other = @alone else return none
  other.max_table = ordinary.table_allowance()
  has_failed =
    @has_alone_failed or fails_by(edit other, program, @planned, ordinary.step_allowance())
  ending = if has_failed {
    failure(program, layout, ordinary)
  } else {
    ending_of(other, program, @planned, ordinary)
  }

  OwnPath { ending, close_calls: other.close_calls }
}

fn start_alone(planned: Plan, layout: Layout, ordinary: Effort) -> Tracer {
  var alone = tracer.start(planned, layout, false)
  alone.max_table = ordinary.table_allowance()
  alone
}

// Runs wide floats alone from the start, and takes notes for `own_ending`.
pub fn own_path_noting(program: Program, layout: Layout, ordinary: Effort) -> (OwnPath, Notes) {
  planned = plan.of(program, notebook.loops(program))
  var alone = start_alone(planned, layout, ordinary)
  notes = alone.run_noting(program, planned, ordinary.step_allowance()) catch _ {
    ending = failure(program, layout, ordinary)
    return (OwnPath { ending, close_calls: alone.close_calls }, no_notes())
  }

  ending = ending_of(alone, program, planned, ordinary)
  (OwnPath { ending, close_calls: alone.close_calls }, notes)
}

pub fn no_notes() -> Notes { notebook.empty<tracer.Noted, Int>() }

// Runs wide floats alone from the start. It skips the loops that it has notes of, and so can't list
// the close calls. The notes have to be from the same hull.
pub fn own_ending(program: Program, layout: Layout, ordinary: Effort, notes: Notes) -> Ending {
  planned = plan.of(program, notes.known_loops(program))
  var alone = start_alone(planned, layout, ordinary)
  alone.run_recalling(program, planned, ordinary.step_allowance(), notes) catch _ {
    return failure(program, layout, ordinary)
  }

  ending_of(alone, program, planned, ordinary)
}

fn ending_of(alone: Tracer, program: Program, planned: Plan, ordinary: Effort) -> Ending {
  if alone.steps(planned) > ordinary.step_allowance() { return :too_long }
  if alone.is_at_new_table(planned) { return :too_large }
  if not alone.is_finished(planned) { return :too_long }
  :finished(alone.wide_figures(program), alone.shapes(program))
}

// Says how a run that's alone failed. It may have been just past its allowance by then.
fn failure(program: Program, layout: Layout, ordinary: Effort) -> Ending {
  _ = machine.run<Wide>(program, layout, ordinary.step_allowance()) catch e { return :failed(e) }
  :too_long
}
