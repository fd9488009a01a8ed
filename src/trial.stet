// Measures a form of a formula on one hull, against the figures that wide floats give for the
// original.
import ./accuracy
import ./blame
import ./hull { Hull }
import ./layout
import ./machine
import ./program { Program }
import ./shadow { Evidence }
import ./wide { Wide }

pub data Figure {
  truth: Wide,
  ordinary: F64,
  suspect_lines: Set<Int>,  // where its error, or a branch's, was made or magnified
}

pub data Trial { hull: Hull, figures: List<Figure>, steps: Int }

// Returns none if wide floats, taking their own branches, don't reach the end of the formula.
pub fn prepare(original: Program, hull: Hull) -> Trial? {
  memory = layout.of(original, hull)
  found = shadow.follow(original, memory)
  var truths = found.figures.map(figure => figure.shadow)
  if found.has_parted() {
    :finished(figures) = shadow.own_path(original, memory, found.steps) else return none
    truths = figures
  }

  var shared = Set<Int>()
  for site, incident in found.incidents {
    shared.add(original.sites[site].line)
    shared.add_all(blamed_lines(original, incident.evidence))
  }

  figures = List.filled_by(truths.size, at => Figure {
    truth: truths[at],
    ordinary: found.figures[at].ordinary,
    suspect_lines: blamed_lines(original, found.figures[at]).union(shared),
  })

  Trial { hull, figures, steps: found.steps }
}

fn blamed_lines(program: Program, evidence: Evidence) -> Set<Int> {
  var lines = Set<Int>()
  for share in evidence.blame.shares {
    if share.origin != blame.pooled { lines.add(program.sites[share.origin].line) }
    if share.culprit.gain > 1.0 { lines.add(program.sites[share.culprit.site].line) }
  }

  lines
}

// Returns none if the program fails on this hull, or runs far longer than the original.
fn Trial.run<N: machine.Precision + Plain>(self, program: Program) -> List<N>? {
  finished = machine.run<N>(
    program,
    layout.of(program, @hull),
    shadow.step_allowance(@steps),
  ) catch _ {
    return none
  }

  if finished.is_finished(program) { finished.figures(program) } else { none }
}

pub fn Trial.original_digits(self) -> List<F64> {
  @figures.map(figure => accuracy.digits(figure.ordinary, figure.truth))
}

// Returns how many digits of each figure are right at ordinary precision.
pub fn Trial.digits(self, program: Program) -> List<F64>? {
  values = try @run<F64>(program)
  List.filled_by(values.size, at => accuracy.digits(values[at], @figures[at].truth))
}

// A last check on the algebra, and on the text that was written for it. In wide floats, an equal
// formula differs from the original by far less than anything that a double can show.
pub fn Trial.confirms(self, program: Program) -> Bool {
  values = @run<Wide>(program) else return false
  every at, figure in @figures { figure.is_matched_by(values[at]) }
}

fn Figure.is_matched_by(self, value: Wide) -> Bool {
  if @truth.kind is :nan | :infinite { return true }  // The original isn't defined here.

  // The ordinary result gives the scale when the true one is 0.
  gap = value.subtract(@truth).abs().multiply(wide.from_float((1.0).ldexp(200)))
  scales = [@truth, if @ordinary.is_finite() { wide.from_float(@ordinary) } else { wide.zero }]
  scales.any(scale => gap.compare(scale.abs()) is some(-1 | 0))
}
