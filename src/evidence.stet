// What a trace finds.
import math
import ./accuracy
import ./blame { Blame }
import ./machine { Effort }
import ./mistake { Mistake }
import ./program { SiteId }
import ./shown { Shape }
import ./wide { Wide }

// One value, as each precision has it.
pub data Evidence { ordinary: F64, shadow: Wide, blame: Blame }

pub fn Evidence.error(self) -> F64 { wide.from_float(@ordinary).subtract(@shadow).to_float() }

pub fn Evidence.digits(self) -> F64 { accuracy.digits(@ordinary, @shadow) }

// The part of the error that no share accounts for. Shares may be far larger than it is.
pub fn Evidence.untraced(self) -> F64 {
  math.exact_sum([@error()] + @blame.shares.map(share => -share.amount))
}

pub type Parting =
  | branch(outcome: Bool)  // The evidence is the comparison's left side minus its right.
  | count  // The evidence is the count or the index.
  | range(ordinary: F64, shadow: Wide)  // The evidence is the operand with the larger error.

// A site where the two runs disagreed about more than digits. Only the first time is described.
pub data Incident { parting: Parting, evidence: Evidence, times: Int = 1 }

// The conditions that were too close for the shadow to call, on one path through a formula.
pub type CloseCalls = Set<SiteId>

// What the shadow finds on the ordinary run's path.
pub data Trace {
  figures: List<Evidence>,  // with one for each cell of a table
  shapes: List<Shape>,
  incidents: Map<SiteId, Incident>,
  close_calls: CloseCalls,
  operations: Int,
  effort: Effort,  // of the ordinary run
}

// Returns true if the shadow would have left the ordinary run's path.
pub fn Trace.has_parted(self) -> Bool {
  @incidents.any((_, incident) => incident.parting is :branch(_) | :count)
}

// What wide floats find when they take their own branches. They may meet close calls however it
// ends.
pub data OwnPath { ending: Ending, close_calls: CloseCalls }

pub type Ending = finished(List<Wide>, List<Shape>) | failed(Mistake) | too_long | too_large

// The trace has just these ordinary figures, bit for bit.
pub spec fn Trace.has_figures(self, values: [F64]) -> Bool {
  @figures.size == values.size
    and every at, value in values { identical(@figures[at].ordinary, value) }
}
