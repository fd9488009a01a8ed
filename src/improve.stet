// Finds rearrangements on one set of made-up hulls, and ranks them on another, so that a form which
// was only lucky in the search isn't suggested.
import parallel
import ./compiler
import ./hull { Hull }
import ./layout
import ./machine
import ./mistake { Mistake }
import ./program { Program, Site }
import ./search { Measured, average }
import ./shipyard
import ./trial { Fleet, Limits, Resized, Trial }

const search_hulls = 8
const max_finalists = 24
const max_suggestions = 5

// A suggestion has to halve the error, which is this many digits.
const least_digits_gained = 0.3

// With a `model`, the hulls are that one and its sisters, instead of the shipyard's own.
pub data Request {
  model: Hull?,
  hulls: Int,
  tries: Size,
  figure: Text?,
  least_steps: Int = 20_000_000,  // that any hull may take, which is a few million operations
}

pub type Refusal = no_such_figure(Text) | no_truth | resized

pub data Ranking {
  formula: Text,
  figure_names: List<Text>,
  is_table: List<Bool>,
  figure: Size,
  has_variety: Bool,
  unvaried: List<Text>,       // the inputs that are the same on every hull
  original: List<List<F64>>,  // its digits, on each hull and for each figure
  hulls_unfinished: Int,
  hulls_resized: Int,
  mistakes: List<Mistake>,   // one for each rescaled copy that it ruled out
  hulls_undefined: Int,      // of those that were ranked on
  hulls_at_zero: List<Int>,  // for each figure, how many of those it has a cell that counts as 0 on
  close_calls: List<Site>,   // the conditions that were too close to call on any of those
  tried: Int,
  unconfirmed: Int,
  suggestions: List<Measured>,
}

pub fn rank(text: Str, request: Request) -> Ranking {
  program = compiler.compile(text)
  figure_names = program.figures.map(figure => figure.name)
  if request.figure is some(name) and not figure_names.has(name) {
    fail Refusal.no_such_figure(name)
  }

  // A formula with no inputs that vary is the same on every hull.
  inputs =
    program.givens.filter_map(given => if given.supply is :input(name, _) { name } else { none })
  unvaried = inputs.filter(
    name => request.model?.quantities.get(name) is some(given) and not shipyard.is_rescaled(given)
  )
  has_variety = unvaried.size < inputs.size
  hulls = if has_variety { request.hulls } else { 1 }
  numbers = List.filled_by(hulls, at => at + 1)
  limits = hull_limits(program, request)
  sample = if has_variety {
    survey(program, request.model, numbers, limits)
  } else {
    trials(program, request.model, numbers, limits)
  }

  fleet = sample.fleet else fail if sample.resized > 0 { Refusal.resized } else { Refusal.no_truth }

  // If none of the search's own hulls is of use, it makes do with the first of the ranking's.
  training = if has_variety {
    trials(program, request.model, List.filled_by(search_hulls, at => -at), limits).fleet
      else Fleet.new(program, [
        (trial.prepare(program, fleet.trials[0].hull) catch Resized(_) { fail Refusal.resized })
          else fail Refusal.no_truth,
      ])
  } else {
    copy fleet
  }

  original = fleet.original_digits()
  figure = figure_names.find_where(name => request.figure == name) else fleet.least_accurate()
  found = search.explore(text, training, figure, request.tries)
  baseline = average(training.original_digits(), figure)
  finalists = search.shortlist(found, figure, baseline, least_digits_gained / 2.0)
  var results = search.Results()
  remeasured = search.measure(
    finalists.first_items(max_finalists).map(each => each.form),
    text,
    fleet,
    edit results,
  )

  shortlist = search.shortlist(remeasured, figure, average(original, figure), least_digits_gained)
  (suggestions, unconfirmed) = confirmed(shortlist, text, fleet)
  Ranking {
    formula: text,
    figure_names,
    is_table: program.figures.map(each => each.rank > 0),
    figure,
    has_variety,
    unvaried: unvaried.map(name => copy name),
    original,
    hulls_unfinished: hulls - fleet.trials.size - sample.mistakes.size - sample.resized,
    hulls_resized: sample.resized,
    mistakes: sample.mistakes,
    hulls_undefined: fleet.hulls_undefined(figure),
    hulls_at_zero: List.filled_by(figure_names.size, at => fleet.hulls_at_zero(at)),
    close_calls: program.sites_among(fleet.close_calls()),
    tried: found.size,
    unconfirmed,
    suggestions,
  }
}

// Returns the first few forms that pass the last check, and how many failed it on the way. As many
// are checked at once as there's still room for.
fn confirmed(shortlist: [Measured], text: Str, fleet: Fleet) -> (List<Measured>, Int) {
  claim if succeeds {
    every each in result.0 { is_confirmed(each, text, fleet) returns true }
  }

  // It only stops when it has enough, or has checked them all.
  claim if succeeds {
    result.0.size == 5 or result.0.size + result.1 == shortlist.size
  }

  var kept = List<Measured>(), checked = 0
  while checked < shortlist.size and kept.size < max_suggestions {
    wave = shortlist[checked..].first_items(max_suggestions - kept.size)
    checked += wave.size
    verdicts = parallel.map(wave, each => is_confirmed(each, text, fleet))
    for at, each in wave {
      if verdicts[at] { kept.push(each) }
    }
  }

  refused = checked - kept.size
  (kept, refused)
}

fn is_confirmed(measured: Measured, text: Str, fleet: Fleet) -> Bool {
  fleet.confirms(compiler.compile(measured.form.formula(text)), measured.digits)
}

// The first hull is the one that `run` takes. A loop that ends on it may never end on another, and
// a table that fits in memory there may not on a rescaled copy.
fn hull_limits(program: Program, request: Request) -> Limits {
  model = request.model
  first = machine.run<F64>(program, layout.of(program, numbered_hull(model, 1))) catch e {
    fail on_hull(e, model, 1)
  }

  steps = max(first.effort().step_allowance(), request.least_steps)
  if model is none { return Limits { steps } }
  Limits { steps, table_cells: first.effort().table_allowance() }
}

// The hulls that can be measured on, if there are any. One is left out if a run doesn't finish on
// it, if the shadow resizes a shown table, or if it's a rescaled copy on which the formula makes a
// mistake.
data Sample { fleet: Fleet?, mistakes: List<Mistake> = [], resized: Int = 0 }

fn survey(program: Program, model: Hull?, numbers: [Int], limits: Limits) -> Sample {
  hulls = parallel.map(numbers, number => numbered_hull(model, number))
  fleet = Fleet.surveyed(program, hulls, limits) else return trials(program, model, numbers, limits)
  Sample { fleet: if fleet.trials.is_empty() { none } else { fleet } }
}

type Attempt = finished(Trial) | unfinished | resized | mistaken(Mistake)

fn trials(program: Program, model: Hull?, numbers: [Int], limits: Limits) -> Sample {
  attempts = parallel.map(numbers, number => attempt(program, model, number, limits))
  var finished = List<Trial>(), mistakes = List<Mistake>(), resized = 0
  for each in take attempts {
    match take each {
      :finished(found) => finished.push(found)
      :unfinished => {}
      :resized => resized += 1
      :mistaken(mistake) => mistakes.push(mistake)
    }
  }

  Sample {
    fleet: if finished.is_empty() { none } else { Fleet.new(program, finished) },
    mistakes,
    resized,
  }
}

// A user can print a made-up hull and run the formula on it, but has no way to see a copy.
fn attempt(program: Program, model: Hull?, number: Int, limits: Limits) -> Attempt {
  prepared = trial.prepare(program, numbered_hull(model, number), limits) catch e {
    match e {
      Resized(_) => return :resized
      Mistake(mistake) if model is not none and number != 1 => return :mistaken(mistake)
      Mistake(mistake) => fail on_hull(mistake, model, number)
    }
  }

  if prepared is some(found) { :finished(found) } else { :unfinished }
}

fn on_hull(mistake: Mistake, model: Hull?, number: Int) -> Mistake {
  origin = if model is none { "made-up hull {number}" } else { "the given hull" }
  Mistake { ..mistake, message: "{mistake.message}, on {origin}" }
}

fn numbered_hull(model: Hull?, number: Int) -> Hull {
  given = model else return shipyard.made_up(number)
  if number == 1 { given } else { shipyard.sister(given, number) }
}
