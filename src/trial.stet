// Measures a form of a formula on one hull, against the figures that wide floats give for the
// original.
import parallel
import ./accuracy
import ./blame
import ./evidence { CloseCalls, Evidence, OwnPath, Trace }
import ./hull { Hull }
import ./lanes
import ./layout
import ./machine { Effort }
import ./mistake { Mistake }
import ./notebook
import ./numeral
import ./program { Program }
import ./shadow
import ./shown { Shape }
import ./squad { Squad }
import ./tracer
import ./wide { Wide }

// One number that's shown.
pub data Cell { truth: Wide, ordinary: F64 }

fn Cell.is_defined(self) -> Bool { @truth.kind is :zero | :finite }

// The shadow rounds too, so where the true value is 0, it may give anything smaller than this.
const near_zero = (numeral.parse("1e-100") else panic("it's a number")).wide()

fn is_smaller(value: Wide, limit: Wide) -> Bool { value.abs().compare(limit) is some(-1) }

// A tiny figure is no mere rounding if doubles get some of its digits right too.
fn Cell.counts_as_zero(self) -> Bool {
  @truth.kind is :zero
    or (is_smaller(@truth, near_zero) and accuracy.digits(@ordinary, @truth) == 0.0)
}

// A NaN that matches the shadow's isn't right. The shadow's own rounding may be all that made it
// one.
fn Cell.right_digits(self, value: F64) -> F64 {
  if not @is_defined() { return 0.0 }
  accuracy.digits(value, if @counts_as_zero() { wide.zero } else { @truth })
}

fn Cell.may_gain_digits(self) -> Bool { @is_defined() and not @counts_as_zero() }

// A plain figure has one cell.
pub data Figure {
  cells: List<Cell>,
  suspect_lines: Set<Int> = Set(),  // where its error, or a branch's, was made or magnified
}

fn Figure.may_gain_digits(self) -> Bool { @cells.any(cell => cell.may_gain_digits()) }

// It has the digits of its worst cell. Those with none to gain are passed over, unless all are.
fn Figure.right_digits(self, value: fn(Size) -> F64) -> F64 {
  counts_all = not @may_gain_digits()
  var least = accuracy.full_digits
  for at, cell in @cells {
    if counts_all or cell.may_gain_digits() { least = min(least, cell.right_digits(value(at))) }
  }

  least
}

fn Figure.original_digits(self) -> F64 { @right_digits(at => @cells[at].ordinary) }

fn figures_of(shapes: [Shape], cell: fn(Size) -> Cell) -> List<Figure> {
  shown.spans(shapes)
    .map(((start, end)) => Figure { cells: List.filled_by(end - start, at => cell(start + at)) })
}

pub data Trial {
  hull: Hull,
  figures: List<Figure>,
  shapes: List<Shape>,
  effort: Effort,
  notes: tracer.Notes,
  close_calls: CloseCalls,  // on the path that gave its truths
}

// The most that the original's ordinary run may take on one hull.
pub data Limits { steps: Int = Int.max_value(), table_cells: Int = Int.max_value() }

// Why a hull can't be measured on.
pub type Unusable =
  | unfinished         // Doubles went over a limit, or wide floats didn't end on their own path.
  | resized            // That path gave a shown table another size, so its cells have no truths.
  | mistaken(Mistake)  // The ordinary run made this mistake.

// Makes a trial by tracing the original, which also finds the lines to suspect.
pub fn traced(original: Program, hull: Hull, limits: Limits = Limits {}) -> Trial {
  (found, own_path) = follow_within(original, hull, limits) catch Mistake(mistake) {
    fail Unusable.mistaken(mistake)
  }

  truths = if own_path is some(path) {
    truths_on(path, found.shapes)
  } else {
    found.figures.map(figure => figure.shadow)
  }

  var shared = Set<Int>()
  for site, incident in found.incidents {
    shared.add(original.sites[site].line)
    shared.add_all(blamed_lines(original, incident.evidence))
  }

  var figures =
    figures_of(found.shapes, at => Cell { truth: truths[at], ordinary: found.figures[at].ordinary })
  for at, (start, end) in shown.spans(found.shapes) {
    edit lines = figures[at].suspect_lines
    for cell in found.figures[start..end] { lines.add_all(blamed_lines(original, cell)) }
    lines.add_all(shared)
  }

  Trial {
    hull,
    figures,
    shapes: found.shapes,
    effort: found.effort,
    notes: shadow.no_notes(),
    close_calls: own_path?.close_calls else found.close_calls,
  }
}

fn follow_within(original: Program, hull: Hull, limits: Limits) -> (Trace, OwnPath?) {
  memory = layout.of(original, hull)
  if not machine.finishes_within(original, memory, limits.steps, limits.table_cells) {
    fail Unusable.unfinished
  }

  shadow.follow(original, memory)
}

// Makes a trial from an ordinary run that has finished. That's quicker, as wide floats only have to
// run alone, but it finds no lines to suspect.
pub fn untraced(original: Program, hull: Hull, ordinary: lanes.Outcome) -> Trial {
  memory = layout.of(original, hull) catch _ { panic("the original has run on this hull") }
  (shapes, effort) = (ordinary.shapes, ordinary.effort)
  (path, notes) = shadow.own_path_noting(original, memory, effort)
  truths = truths_on(path, shapes)
  figures = figures_of(shapes, at => Cell { truth: truths[at], ordinary: ordinary.figures[at] })
  Trial { hull, figures, shapes, effort, notes, close_calls: path.close_calls }
}

fn truths_on(path: OwnPath, ordinary_shapes: [Shape]) -> List<Wide> {
  :finished(truths, shapes) = path.ending else fail Unusable.unfinished
  if shapes != ordinary_shapes { fail Unusable.resized }
  truths
}

fn blamed_lines(program: Program, evidence: Evidence) -> Set<Int> {
  var lines = Set<Int>()
  for share in evidence.blame.shares {
    if share.origin != blame.pooled { lines.add(program.sites[share.origin].line) }
    if evidence.blame.roundings_in(share) > 1.0 and evidence.blame.culprit(share) is some(culprit) {
      lines.add(program.sites[culprit.step.site()].line)
    }
  }

  lines
}

pub fn Trial.original_digits(self) -> List<F64> { @figures.map(figure => figure.original_digits()) }

// Returns none if a table has another size than the original's.
fn Trial.digits(self, outcome: lanes.Outcome) -> List<F64>? {
  if outcome.shapes != @shapes { return none }
  spans = shown.spans(@shapes)
  List.filled_by(spans.size, figure => {
    @figures[figure].right_digits(at => outcome.figures[spans[figure].0 + at])
  })
}

// Trials, with their hulls set side by side so that a form runs on several at once.
pub type Fleet { pub readonly trials: List<Trial>, squads: List<(Squad, lanes.Notes)> }

pub fn Fleet.new(original: Program, take trials: List<Trial>) -> Fleet {
  squads = parallel.map(trials.chunks(squad.width).list(), some_trials => {
    crew = squad.of(some_trials.map(each => each.hull))
    (_, notes) = lanes.run_noting(original, crew) else panic("the original has run on each hull")
    (crew, notes)
  })

  Fleet { trials, squads }
}

// The same, where the original has already run on the squads. Their hulls are the trials', in
// order.
pub fn Fleet.in_squads(take trials: List<Trial>, take squads: List<(Squad, lanes.Notes)>) -> Fleet {
  require squads.sum(((crew, _)) => crew.hulls.size) == trials.size

  Fleet { trials, squads }
}

pub fn Fleet.original_digits(self) -> List<List<F64>> {
  @trials.map(each => each.original_digits())
}

pub fn Fleet.hulls_undefined(self, figure: Size) -> Int {
  @trials.count(each => {
    found = each.figures[figure]
    not found.may_gain_digits() and found.cells.any(cell => not cell.is_defined())
  })
}

pub fn Fleet.hulls_at_zero(self, figure: Size) -> Int {
  @trials.count(each => each.figures[figure].cells.any(cell => cell.counts_as_zero()))
}

pub fn Fleet.close_calls(self) -> CloseCalls {
  var sites = CloseCalls()
  for each in @trials { sites.add_all(each.close_calls) }
  sites
}

// Returns the figure that has the most digits to gain. It has none on a hull where it's undefined
// or counts as 0. A tie goes to the first.
pub fn Fleet.least_accurate(self) -> Size {
  kept = List.filled_by(@trials[0].figures.size, at => @trials.sum(each => {
    figure = each.figures[at]
    if figure.may_gain_digits() { figure.original_digits() } else { accuracy.full_digits }
  }))

  kept.find_min_by(digits => digits) else panic("a formula shows a figure")
}

// Returns how many digits of each figure are right at ordinary precision, on each hull. Returns
// none if the program fails on any, shows a table of another size, or takes far more time or
// memory than the original.
pub fn Fleet.digits(self, program: Program, may_skip: Bool = true) -> List<List<F64>>? {
  var digits = List<List<F64>>()
  no_notes = notebook.empty<squad.Row, lanes.Cost>()
  for (crew, notes) in @squads {
    trials = @trials[digits.size..digits.size + crew.hulls.size]
    limits = trials.map(each => each.effort.step_allowance())
    max_table = trials.map(each => each.effort.table_allowance()).max() else 0
    usable = if may_skip { notes } else { no_notes }
    for lane, outcome in try lanes.run(program, crew, limits, usable, max_table) {
      digits.push(try trials[lane].digits(outcome))
    }
  }

  digits
}

// The last check before a form is shown, with the digits that it was ranked by. Both precisions
// choose which loops to skip in the same way, so neither could catch the other's mistake. So the
// doubles are run again with none skipped. Digits can't show a change that's too small for a
// double, or one in a figure that has none right, so wide floats skip nothing on the first hull
// either.
pub fn Fleet.confirms(self, program: Program, digits: [List<F64>]) -> Bool {
  claim result
    == (@digits(program, may_skip: false) == digits
      and every at, each in @trials { each.confirms(program, may_skip: at > 0) })

  @digits(program, may_skip: false) is some(again)
    and again == digits
    and parallel
      .filled_by(@trials.size, at => @trials[at].confirms(program, may_skip: at > 0))
      .all(is_equal => is_equal)
}

// A check on the algebra, and on the text that was written for it. In wide floats, an equal formula
// differs from the original by far less than anything that a double can show.
fn Trial.confirms(self, program: Program, may_skip: Bool = true) -> Bool {
  memory = layout.of(program, @hull) catch _ { return false }
  no_notes = shadow.no_notes()
  notes = if may_skip { @notes } else { no_notes }
  :finished(values, shapes) = shadow.own_ending(program, memory, @effort, notes) else return false
  shapes == @shapes and every figure, span in shown.spans(shapes) {
    every at, cell in @figures[figure].cells { cell.is_matched_by(values[span.0 + at]) }
  }
}

// A balance check mustn't change by 1e-30. This is lower, to leave room for the shadow's rounding.
const real_change = wide.from_float(1e-31)

fn Cell.is_matched_by(self, value: Wide) -> Bool {
  if not @is_defined() { return true }
  if @counts_as_zero() and is_smaller(value, near_zero) { return true }

  change = value.subtract(@truth)
  if is_smaller(@truth, real_change) and not is_smaller(change, real_change) { return false }

  // The ordinary result gives the scale when the true one is 0.
  gap = change.abs().multiply(wide.from_float((1.0).ldexp(200)))
  scales = [@truth, if @ordinary.is_finite() { wide.from_float(@ordinary) } else { wide.zero }]
  scales.any(scale => gap.compare(scale.abs()) is some(-1 | 0))
}
