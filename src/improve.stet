// Finds rearrangements on one set of made-up hulls, and ranks them on another, so that a form which
// was only lucky in the search isn't suggested.
import parallel
import ./compiler
import ./fleets { Fleets, LeftOut }
import ./hull { Hull }
import ./program { Site }
import ./search { Measured, average }
import ./trial { Fleet }

const max_finalists = 24
const max_suggestions = 5

// A suggestion has to halve the error, which is this many digits.
const least_digits_gained = 0.3

// With a `model`, the hulls are that one and its sisters, instead of the shipyard's own.
pub data Request {
  model: Hull?,
  hulls: Int,
  tries: Size,
  figure: Text?,
  least_steps: Int = 20_000_000,  // that any hull may take, which is a few million operations
}

pub type Refusal = no_such_figure(Text) | no_truth | resized

pub data Ranking {
  formula: Text,
  figure_names: List<Text>,
  is_table: List<Bool>,
  figure: Size,
  has_variety: Bool,
  unvaried: List<Text>,       // the inputs that are the same on every hull
  original: List<List<F64>>,  // its digits, on each hull and for each figure
  left_out: LeftOut,
  hulls_undefined: Int,      // of those that were ranked on
  hulls_at_zero: List<Int>,  // for each figure, how many of those it has a cell that counts as 0 on
  close_calls: List<Site>,   // the conditions that were too close to call on any of those
  tried: Int,
  unconfirmed: Int,
  suggestions: List<Measured>,
}

pub fn rank(text: Str, request: Request) -> Ranking {
  program = compiler.compile(text)
  figure_names = program.figures.map(figure => figure.name)
  if request.figure is some(name) and not figure_names.has(name) {
    fail Refusal.no_such_figure(name)
  }

  chosen = fleets.choose(
    program, request.model, request.hulls, request.least_steps,
  ) catch LeftOut(all) {
    fail if all.resized > 0 { Refusal.resized } else { Refusal.no_truth }
  }

  fleet = chosen.ranking
  original = fleet.original_digits()
  figure = figure_names.find_where(name => request.figure == name) else fleet.least_accurate()
  found = search.explore(text, chosen.search, figure, request.tries)
  shortlist = shortlisted(found, text, chosen, figure, average(original, figure))
  (suggestions, unconfirmed) = confirmed(shortlist, text, fleet)
  Ranking {
    formula: text,
    figure_names,
    is_table: program.figures.map(each => each.rank > 0),
    figure,
    has_variety: chosen.has_variety,
    unvaried: chosen.unvaried,
    original,
    left_out: chosen.left_out,
    hulls_undefined: fleet.hulls_undefined(figure),
    hulls_at_zero: List.filled_by(figure_names.size, at => fleet.hulls_at_zero(at)),
    close_calls: program.sites_among(fleet.close_calls()),
    tried: found.size,
    unconfirmed,
    suggestions,
  }
}

// Measures the search's best forms again on the ranking's hulls, where the original averages
// `baseline` digits. Returns those that still gain enough, with the most accurate first.
fn shortlisted(
  found: [Measured],
  text: Str,
  chosen: Fleets,
  figure: Size,
  baseline: F64,
) -> List<Measured> {
  search_baseline = average(chosen.search.original_digits(), figure)
  finalists = search.shortlist(found, figure, search_baseline, least_digits_gained / 2.0)
  forms = finalists.first_items(max_finalists).map(each => each.form)
  var results = search.Results()
  remeasured = search.measure(forms, text, chosen.ranking, edit results)
  search.shortlist(remeasured, figure, baseline, least_digits_gained)
}

// Returns the first few forms that pass the last check, and how many failed it on the way. As many
// are checked at once as there's still room for.
fn confirmed(shortlist: [Measured], text: Str, fleet: Fleet) -> (List<Measured>, Int) {
  claim if succeeds {
    every each in result.0 { is_confirmed(each, text, fleet) returns true }
  }

  // It only stops when it has enough, or has checked them all.
  claim if succeeds {
    result.0.size == 5 or result.0.size + result.1 == shortlist.size
  }

  var kept = List<Measured>(), checked = 0
  while checked < shortlist.size and kept.size < max_suggestions {
    wave = shortlist[checked..].first_items(max_suggestions - kept.size)
    checked += wave.size
    verdicts = parallel.map(wave, each => is_confirmed(each, text, fleet))
    for at, each in wave {
      if verdicts[at] { kept.push(each) }
    }
  }

  refused = checked - kept.size
  (kept, refused)
}

fn is_confirmed(measured: Measured, text: Str, fleet: Fleet) -> Bool {
  fleet.confirms(compiler.compile(measured.form.formula(text)), measured.digits)
}
