// Finds the subtraction or call that did the most to magnify a share of an error.
//
// A share's size is its amount over that of the value which has it, and a step's gain is how many
// times larger it makes that. So `x * 1.0001 - x` has none for an error that x already had. A step
// is only charged if it takes the size past the most that it has been, which `x + large - large`
// doesn't.
import ./program { SiteId }
import ./trig { Function, Unit }

// The most that one rounding to a double can change a number by, relative to its size.
pub const unit_roundoff = F64.epsilon() / 2.0

// A cancellation or a call isn't named unless it magnified a share by this much.
pub const least_gain = 4.0

// A sum or a call, with the numbers that the ordinary run gave it. A subtraction is a sum with its
// right side negated.
pub type Step =
  | sum(site: SiteId, left: F64, right: F64)
  | call(site: SiteId, Function, Unit, operand: F64)

pub inline fn Step.site(self) -> SiteId {
  match self {
    :sum(site, _, _) | :call(site, _, _, _) => site
  }
}

// A step that made a relative error `gain` times larger.
pub data Magnification { step: Step, gain: F64 }

pub inline fn magnification(step: Step, gain: F64) -> Magnification? {
  if gain > 1.0 { Magnification { step, gain } } else { none }
}

// A running total may cancel a little in each pass, so `gain` is the product of all of one site's.
// Before the first, the share's size had reached `start`, and `shown` is the one with the most
// gain.
pub data Suspect { shown: Magnification, gain: F64, start: F64 }

// This leaves room for the strongest so far, and for a loop in which seven take turns.
pub const max_suspects = 8

// Most shares have few suspects or none, so a value keeps those of all its shares in one list. This
// share's are from `first` to `end`, with the earliest first.
pub data History {
  peak: F64,          // the greatest size that it's known to have had
  single: F32 = 1.0,  // how much of it counts toward its size, as piling up roundings isn't a gain
  part: F32 = 1.0,    // how much of it is the largest part, whose history this is
  first: u16 = 0,
  end: u16 = 0,
} where first <= end <= first + max_suspects

// One of two amounts that are being added to make a share.
pub data Addend { amount: F64, history: History }

inline fn Addend.single(self) -> F64 { @amount.abs() * @history.single }
inline fn Addend.part(self) -> F64 { @amount.abs() * @history.part }

// The fractions are rounded, so parts that are this near are a tie, which the earlier wins.
pub inline fn Addend.outweighs(self, earlier: Addend) -> Bool { @part() > 1.001 * earlier.part() }

inline fn fraction(part: F64, whole: F64) -> F32 { F32(min(part / whole.abs(), 1.0)) }

// Returns the history of the total, where the other is the same place's share of another operand.
pub inline fn Addend.joined_by(self, other: Addend) -> History {
  History {
    ..@history,
    single: fraction(@single() + other.single(), @amount.abs() + other.amount.abs()),
    part: fraction(@part(), @amount + other.amount),
  }
}

// The same, where the other is a new rounding at that place.
pub inline fn Addend.rounded_again(self, other: Addend) -> History {
  larger = if other.outweighs(self) { other } else { self }
  History {
    ..larger.history,
    single: fraction(max(@single(), other.single()), @amount + other.amount),
    part: fraction(larger.part(), @amount + other.amount),
  }
}

// Returns the history after a step that takes the share's amount from `before` to `after` times its
// value's, and adds its suspects to the result's list. `most` is the most that it can have
// magnified any share by.
pub inline fn History.passed(
  self,
  earlier: [Suspect],
  edit suspects: List<Suspect>,
  most: Magnification?,
  before: F64,
  after: F64,
) -> History {
  claim suspects.size <= old suspects.size + max_suspects

  (was, size, first) = (before * @single, after * @single, u16(suspects.size))
  var peak = @peak
  if @is_forgiven(earlier, was) {
    peak = earlier[@first].start
  } else {
    for at in @first..@end { suspects.push(earlier[at]) }
  }

  if was > peak { peak = was }
  if most is some(whole) and size > peak {
    // If it does little more than undo a dilution, only the rest counts.
    gain = min(whole.gain, size / if size < least_gain * peak { peak } else { was })
    charge(edit suspects, first, Magnification { ..whole, gain }, peak)
    peak = size
  }

  History { ..self, peak, first, end: u16(suspects.size) }
}

// Its suspects are forgiven once the value has grown enough to make the share small again.
inline fn History.is_forgiven(self, suspects: [Suspect], size: F64) -> Bool {
  @first < @end
    and 2.0 * size < @peak
    and size < least_gain * max(suspects[@first].start, unit_roundoff)
}

inline fn charge(edit suspects: List<Suspect>, first: Size, pass: Magnification, size: F64) {
  for edit suspect in suspects[first..] {
    if suspect.shown.step.site() != pass.step.site() { continue }
    suspect.gain *= pass.gain
    if pass.gain > suspect.shown.gain { suspect.shown = pass }
    return
  }

  // To make room, the earliest goes, unless it's the strongest.
  if suspects.size - first >= max_suspects {
    _ = suspects.remove(first + Int(suspects[first..].find_max_by(suspect => suspect.gain) == 0))
  }

  suspects.push(Suspect { shown: pass, gain: pass.gain, start: size })
}

// Returns the strongest suspect, for a share whose amount is now `relative` times its value's. One
// comes last if the value's growth has since undone its work. The gain is what's left of it.
pub fn History.culprit(self, suspects: [Suspect], relative: F64) -> Magnification? {
  size = relative * @single
  if @is_forgiven(suspects, size) { return none }
  strongest =
    try suspects[@first..@end].max_by(each => (size >= least_gain * each.start, each.gain))
  Magnification { ..strongest.shown, gain: min(strongest.gain, size / strongest.start) }
}
