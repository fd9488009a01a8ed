// Finds the subtraction or call that did the most to magnify a share of an error.
//
// A share's size is its amount over that of the value which has it, and a step's gain is how many
// times larger it makes that. So `x * 1.0001 - x` has none for an error that x already had. A step
// is only charged if it takes the size past its peak, which is the most that it has been. Say that
// x is 1, with a share of 1e-16:
//
//   Step            Value    Size     Peak     What becomes of the share's suspects
//   a = x - 0.999   0.001    1e-13    1e-13    This step is one, with a gain of 1,000.
//   b = a + 0.099   0.1      1e-15    1e-13    The share is diluted, but is still large.
//   c = b - 0.099   0.001    1e-13    1e-13    It only gets back to its peak, so this isn't one.
//   d = c + 5       5.001    2e-17    1e-16    It's as small as it began, so the first is forgiven.
import ./program { SiteId }
import ./trig { Function, Unit }

// The most that one rounding to a double can change a number by, relative to its size.
pub const unit_roundoff = F64.epsilon() / 2.0

// A cancellation or a call isn't named unless it made a share this many times larger.
pub const notable_factor = 4.0

// A sum or a call, with the numbers that the ordinary run gave it. A subtraction is a sum with its
// right side negated.
pub type Step =
  | sum(site: SiteId, left: F64, right: F64)
  | call(site: SiteId, Function, Unit, operand: F64)

pub inline fn Step.site(self) -> SiteId {
  match self {
    :sum(site, _, _) | :call(site, _, _, _) => site
  }
}

// A step that made a relative error `gain` times larger.
pub data Magnification { step: Step, gain: F64 }

pub inline fn magnification(step: Step, gain: F64) -> Magnification? {
  if gain > 1.0 { Magnification { step, gain } } else { none }
}

// A place that has magnified a share. A running total may cancel a little in each pass.
pub data Suspect {
  strongest_pass: Magnification,
  gain: F64,   // the product of all its passes' gains
  start: F64,  // the share's peak before the first of them
}

// This leaves room for the strongest so far, and for a loop in which seven take turns.
pub const max_suspects = 8

// What has happened to a share. All the passes of a loop add to the same one, so it may be made of
// many parts, and two fractions of its amount allow for that:
//
// - A place that rounds a total by 1e-16 in each of 1,000 passes has a share of 1e-13, though
//   nothing has magnified it. Only the largest rounding is `counted` toward its size, so that's
//   0.001.
// - A sum of terms with shares of 60, 30 and 10 can keep the suspects of just one. It keeps those
//   of the largest, so `leading` is 0.6. A fourth term takes over if it has more than 60, and
//   doesn't have to outweigh the whole 100.
//
// Most shares have few suspects or none, so a value keeps those of all its shares in one list. This
// share's are from `first` to `end`, with the earliest first.
pub data History { peak: F64, counted: F32 = 1.0, leading: F32 = 1.0, first: u16 = 0, end: u16 = 0 }
  where first <= end <= first + max_suspects

// One of two amounts that are being added to make a share.
pub data Addend { amount: F64, history: History }

inline fn Addend.counted_amount(self) -> F64 { @amount.abs() * @history.counted }
inline fn Addend.leading_amount(self) -> F64 { @amount.abs() * @history.leading }

// The fractions are rounded, so parts that are this near are a tie, which the earlier wins.
pub inline fn Addend.outweighs(self, earlier: Addend) -> Bool {
  @leading_amount() > 1.001 * earlier.leading_amount()
}

inline fn fraction(part: F64, whole: F64) -> F32 { F32(min(part / whole.abs(), 1.0)) }

// Returns the history of the total, where the other is the same place's share of another operand.
pub inline fn Addend.joined_by(self, other: Addend) -> History {
  History {
    ..@history,
    counted: fraction(
      @counted_amount() + other.counted_amount(),
      @amount.abs() + other.amount.abs(),
    ),
    leading: fraction(@leading_amount(), @amount + other.amount),
  }
}

// The same, where the other is a new rounding at that place.
pub inline fn Addend.rounded_again(self, other: Addend) -> History {
  larger = if other.outweighs(self) { other } else { self }
  History {
    ..larger.history,
    counted: fraction(max(@counted_amount(), other.counted_amount()), @amount + other.amount),
    leading: fraction(larger.leading_amount(), @amount + other.amount),
  }
}

// Returns the history after a step that takes the share's amount from `before` to `after` times its
// value's, and adds its suspects to the result's list. `most` is the most that the step can have
// magnified any share by.
pub inline fn History.passed(
  self,
  earlier: [Suspect],
  edit suspects: List<Suspect>,
  most: Magnification?,
  before: F64,
  after: F64,
) -> History {
  claim suspects.size <= old suspects.size + max_suspects

  (old_size, new_size, first) = (before * @counted, after * @counted, u16(suspects.size))
  var peak = @peak
  if @is_forgiven(earlier, old_size) {
    peak = earlier[@first].start
  } else {
    for at in @first..@end { suspects.push(earlier[at]) }
  }

  if old_size > peak { peak = old_size }
  if most is some(whole) and new_size > peak {
    gain = min(whole.gain, gain_past(peak, old_size, new_size))
    charge(edit suspects, first, Magnification { ..whole, gain }, peak)
    peak = new_size
  }

  History { ..self, peak, first, end: u16(suspects.size) }
}

// The gain of a step that takes a share past its peak. If it does little more than undo a dilution,
// only the rest counts. With a peak of 100, going from 1 to 200 is a gain of 2, but going from 1 to
// 500 is one of 500.
inline fn gain_past(peak: F64, old_size: F64, new_size: F64) -> F64 {
  new_size / if new_size < notable_factor * peak { peak } else { old_size }
}

// A share's suspects are forgiven once the value has grown enough to make it small again. That's
// not notably larger than it was before the first of them, or than one rounding.
//
// It also has to have fallen to under half its peak. A loop that gains 1% in each pass leaves it
// small for over a hundred passes, and would otherwise be forgiven after every one.
inline fn History.is_forgiven(self, suspects: [Suspect], size: F64) -> Bool {
  has_fallen = 2.0 * size < @peak
  @first < @end
    and has_fallen
    and size < notable_factor * max(suspects[@first].start, unit_roundoff)
}

// Adds a pass to the suspects from `first` on, which are one share's.
inline fn charge(edit suspects: List<Suspect>, first: Size, pass: Magnification, peak: F64) {
  for edit suspect in suspects[first..] {
    if suspect.strongest_pass.step.site() != pass.step.site() { continue }
    suspect.gain *= pass.gain
    if pass.gain > suspect.strongest_pass.gain { suspect.strongest_pass = pass }
    return
  }

  // To make room, the earliest goes, unless it's the strongest.
  if suspects.size - first >= max_suspects {
    _ = suspects.remove(first + Int(suspects[first..].find_max_by(suspect => suspect.gain) == 0))
  }

  suspects.push(Suspect { strongest_pass: pass, gain: pass.gain, start: peak })
}

// Returns the strongest suspect, for a share whose amount is now `relative` times its value's. One
// comes last if the value's growth has since undone its work. The gain is what's left of it.
pub fn History.culprit(self, suspects: [Suspect], relative: F64) -> Magnification? {
  size = relative * @counted
  if @is_forgiven(suspects, size) { return none }
  strongest =
    try suspects[@first..@end].max_by(each => (size >= notable_factor * each.start, each.gain))
  Magnification { ..strongest.strongest_pass, gain: min(strongest.gain, size / strongest.start) }
}
