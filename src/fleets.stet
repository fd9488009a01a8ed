// Chooses the hulls that `improve` measures on, and counts those that it has to leave out.
import parallel
import ./hull { Hull }
import ./lanes
import ./layout
import ./machine
import ./mistake { Mistake }
import ./program { Program }
import ./shipyard
import ./squad { Squad }
import ./trial { Fleet, Limits, Trial, Unusable }

const search_hulls = 8

pub data Fleets {
  search: Fleet,
  ranking: Fleet,
  left_out: LeftOut,  // of the hulls that were to be ranked on
  has_variety: Bool,
  unvaried: List<Text>,  // the inputs that are the same on every hull
}

// The hulls that were unusable, by reason. Each of the mistakes ruled out one rescaled copy.
pub data LeftOut { unfinished: Int = 0, resized: Int = 0, mistakes: List<Mistake> = [] }

// With a `model`, the hulls are that one and its sisters, instead of the shipyard's own. Any hull
// may take `least_steps`. If there's none to rank on, this fails with what was left out.
pub fn choose(program: Program, model: Hull?, hulls: Int, least_steps: Int) -> Fleets {
  inputs =
    program.givens.filter_map(given => if given.supply is :input(name, _) { name } else { none })
  unvaried = inputs
    .filter(name => model?.quantities.get(name) is some(given) and not shipyard.is_rescaled(given))
    .map(name => copy name)
  first = candidate(model, 1)
  limits = limits_from(program, first, model is not none, least_steps)

  // A formula with no inputs that vary is the same on every hull.
  if unvaried.size == inputs.size {
    (fleet, left_out) = for_search(program, [first], limits)
    return Fleets { search: fleet, ranking: fleet, left_out, has_variety: false, unvaried }
  }

  (ranking, left_out) =
    for_ranking(program, parallel.filled_by(hulls, at => candidate(model, at + 1)), limits)

  // If none of the search's own hulls is of use, it makes do with the first of the ranking's.
  own = parallel.filled_by(search_hulls, at => candidate(model, -at))
  (search, _) = for_search(program, own, limits) catch LeftOut(_) {
    for_search(program, [Candidate { hull: ranking.trials[0].hull }], limits)
  }

  Fleets { search, ranking, left_out, has_variety: true, unvaried }
}

// A user can run the formula on a hull that has a name, so a mistake there stops `improve`. There's
// no way to see a rescaled copy, so a mistake on one only leaves it out.
pub data Candidate { hull: Hull, name: Text? = none }

pub fn candidate(model: Hull?, number: Int) -> Candidate {
  given = model
    else return Candidate { hull: shipyard.made_up(number), name: "made-up hull {number}" }
  if number == 1 { return Candidate { hull: given, name: "the given hull" } }
  Candidate { hull: shipyard.sister(given, number) }
}

fn Candidate.located(self, mistake: Mistake) -> Mistake {
  name = @name else return mistake
  Mistake { ..mistake, message: "{mistake.message}, on {name}" }
}

// The first hull is the one that `run` takes. A loop that ends on it may never end on another, and
// a table that fits in memory there may not on a rescaled copy.
fn limits_from(program: Program, first: Candidate, is_copied: Bool, least_steps: Int) -> Limits {
  effort = machine.run<F64>(program, layout.of(program, first.hull)).effort() catch e {
    fail first.located(e)
  }

  steps = max(effort.step_allowance(), least_steps)
  if is_copied { Limits { steps, table_cells: effort.table_allowance() } } else { Limits { steps } }
}

// The search needs to know which lines to suspect, so each hull is traced.
pub fn for_search(program: Program, candidates: [Candidate], limits: Limits) -> (Fleet, LeftOut) {
  (trials, left_out) = sorted_out(
    parallel.map(candidates, each => attempt(each, () => trial.traced(program, each.hull, limits)))
  )
  if trials.is_empty() { fail left_out }
  (Fleet.new(program, trials), left_out)
}

// The ranking doesn't, so the doubles run a squad at a time. A squad stops as a whole, so if one
// does, its hulls are traced one by one, to find which of them stopped it and why.
pub fn for_ranking(program: Program, candidates: [Candidate], limits: Limits) -> (Fleet, LeftOut) {
  runs = parallel.map(candidates.chunks(squad.width).list(), members => {
    run_squad(program, squad.of(members.map(each => each.hull)), limits)
  })

  (trials, left_out) = sorted_out(parallel.filled_by(candidates.size, at => {
    attempt(candidates[at], () => match runs[at / squad.width] {
      :finished(outcomes, _) =>
        trial.untraced(program, candidates[at].hull, outcomes[at % squad.width])
      :stopped => trial.traced(program, candidates[at].hull, limits)
    })
  }))

  if trials.is_empty() { fail left_out }

  // The squads can be kept, unless a hull has been left out.
  if trials.size < candidates.size { return (Fleet.new(program, trials), left_out) }
  var squads = List<(Squad, lanes.Notes)>()
  for each_run in take runs {
    :finished(_, noted) = take each_run else return (Fleet.new(program, trials), left_out)
    squads.push(noted)
  }

  (Fleet.in_squads(trials, squads), left_out)
}

type SquadRun = finished(List<lanes.Outcome>, (Squad, lanes.Notes)) | stopped

fn run_squad(program: Program, take crew: Squad, limits: Limits) -> SquadRun {
  (outcomes, notes) =
    lanes.run_noting(program, crew, limits.steps, limits.table_cells) else return :stopped
  :finished(outcomes, (crew, notes))
}

type Attempt = usable(Trial) | unusable(Unusable)

fn attempt(on: Candidate, make: fn() -> Trial fails Unusable) -> Attempt {
  :usable(make()) catch reason {
    if reason is :mistaken(mistake) and on.name is not none { fail on.located(mistake) }
    :unusable(reason)
  }
}

fn sorted_out(take attempts: List<Attempt>) -> (List<Trial>, LeftOut) {
  // Every hull is either measured or counted as left out.
  claim result.0.size + result.1.unfinished + result.1.resized + result.1.mistakes.size
    == (old attempts).size

  var trials = List<Trial>(), left_out = LeftOut {}
  for each in take attempts {
    match take each {
      :usable(found) => trials.push(found)
      :unusable(:unfinished) => left_out.unfinished += 1
      :unusable(:resized) => left_out.resized += 1
      :unusable(:mistaken(mistake)) => left_out.mistakes.push(mistake)
    }
  }

  (trials, left_out)
}
