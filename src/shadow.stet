// Repeats each operation of an ordinary run in wide floats, and finds the blame for their
// difference. The shadow stays on the ordinary run's path. If it would have left that, wide floats
// also go on alone from there, on another core.
import parallel
import ./evidence { Trace }
import ./layout { Layout }
import ./machine
import ./mistake { Mistake }
import ./notebook
import ./plan { Plan }
import ./program { Program }
import ./tracer { Notes, Tracer }
import ./wide { Wide }

// The figures that wide floats reach when they choose their own branches.
pub type OwnPath = finished(List<Wide>) | failed(Mistake) | too_long

// Another precision or another form of a formula may need more passes of a `while`, or never stop.
pub fn step_allowance(ordinary_steps: Int) -> Int { 50 * ordinary_steps + 100_000 }

// The shadow looks up after this many steps, to see if a run has split off from it.
const steps_per_look = 50_000

// Also returns the shadow's own path, if that isn't the ordinary one.
pub fn follow(
  program: Program,
  layout: Layout,
  least_room: Size = tracer.usual_room,
) -> (Trace, OwnPath?) {
  planned = plan.of(program)
  var shadow = tracer.start(planned, layout, true, least_room), alone: Tracer? = none
  var has_failed = false
  while not shadow.is_finished(planned) {
    steps = max(shadow.steps(planned), 0)
    {
      if edit alone is some(other) and not has_failed {
        // Neither waits long for the other, and the run that's alone stays within its allowance.
        limit = step_allowance(steps)
        (_, has_failed) = parallel.both_complete(
          () => shadow.run(program, planned, limit),
          () => {
            other.run(program, planned, limit) catch _ { return true }
            false
          },
        )
      } else {
        shadow.run(program, planned, steps + steps_per_look)
        if shadow.take_parting() is some(other) { alone = other }
      }
    } catch _ {
      _ = machine.run<F64>(program, layout)
      panic("the plain machine fails where the tracer does")
    }
  }

  found = Trace {
    figures: shadow.figures(program),
    incidents: shadow.incidents,
    operations: shadow.operations(planned),
    steps: shadow.steps(planned),
  }

  edit other = alone else return (found, none)
  if has_failed { return (found, failure(program, layout, found.steps)) }
  other.run(program, planned, step_allowance(found.steps)) catch _ {
    return (found, failure(program, layout, found.steps))
  }

  (found, outcome(other, program, planned, found.steps))
}

// Runs wide floats alone from the start, and takes notes for `own_path`.
pub fn own_path_noting(program: Program, layout: Layout, ordinary_steps: Int) -> (OwnPath, Notes) {
  planned = plan.of(program, notebook.loops(program))
  var alone = tracer.start(planned, layout, false)
  notes = alone.run_noting(program, planned, step_allowance(ordinary_steps)) catch _ {
    return (failure(program, layout, ordinary_steps), no_notes())
  }

  (outcome(alone, program, planned, ordinary_steps), notes)
}

pub fn no_notes() -> Notes { notebook.empty<tracer.Noted, Int>() }

// Runs wide floats alone from the start. The notes have to be from the same hull.
pub fn own_path(program: Program, layout: Layout, ordinary_steps: Int, notes: Notes) -> OwnPath {
  planned = plan.of(program, notes.known_loops(program))
  var alone = tracer.start(planned, layout, false)
  alone.run_recalling(program, planned, step_allowance(ordinary_steps), notes) catch _ {
    return failure(program, layout, ordinary_steps)
  }

  outcome(alone, program, planned, ordinary_steps)
}

fn outcome(alone: Tracer, program: Program, planned: Plan, ordinary_steps: Int) -> OwnPath {
  if not alone.is_finished(planned) or alone.steps(planned) > step_allowance(ordinary_steps) {
    return :too_long
  }

  :finished(alone.wide_figures(program))
}

// Says how a run that's alone failed. It may have been just past its allowance by then.
fn failure(program: Program, layout: Layout, ordinary_steps: Int) -> OwnPath {
  _ = machine.run<Wide>(program, layout, step_allowance(ordinary_steps)) catch e {
    return :failed(e)
  }

  :too_long
}
